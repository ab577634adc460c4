// Reads the animator's scene file, and refuses one that can't be played.
import json { Json }
import vectors { vec2 }
import ./cues { Cues }
import ./geometry { Segment, Vector }
import ./keeping_right
import ./light { Light, Signal }
import ./mistake { Mistake }
import ./route { Passage, Route }
import ./schedule { Schedule, Spell, is_time, nanoseconds }
import ./streams { Streams }
import ./street { Gate, Street }
import ./walker { Mark, Walker }

// These ranges are far beyond any street scene. They keep the arithmetic precise and finite.
type Meters = F64 where -100_000.0 <= it <= 100_000.0, "must be within 100,000 m of 0"
type Time = F64 where -86_400.0 <= it <= 86_400.0, "must be within a day of 0"
type Seconds = F64 where 0.0 <= it <= 86_400.0, "must be from 0 to 86,400 seconds"
pub type FrameRate = F64 where 1.0 <= it <= 1000.0, "must be from 1 to 1,000"
type Rate = F64 where 0.0 <= it <= 100_000.0, "must be from 0 to 100,000"
type Speed = F64 where 1.0 <= it <= 30.0, "must be from 1 to 30 meters a second"
type Length = F64 where 0.01 <= it <= 100.0, "must be from 0.01 to 100 m"

type Name = Text
  where not it.is_blank() and not it.char_list().any(c => c.is_unsafe_to_print()),
    "must be a printable name"

type Point = (Meters, Meters)
type Line = (Point, Point)
type Polygon = List<Point> where it.size >= 3, "needs at least 3 corners"

data StreetEntry { outline: Polygon, islands: List<Polygon> = [], gates: Map<Text, Line> }

// Its cues are checked by `read_cues`, so that a refusal can name the flow's gates.
data FlowEntry {
  from: Name,
  to: Name,
  via: List<Line> = [],
  per_minute: Rate,
  speed: Speed = 5.0,
  cues: List<F64> = [],
}

data WalkerEntry { name: Name, radius: Length = 0.3, path: List<(Time, Meters, Meters)> }

// Its times are checked by `read_schedule`, so that a refusal can name the light.
data LightEntry { name: Name, line: Line, from: List<Text>, red: List<(F64, F64)>, cycle: F64? }

data SceneFile is Json {
  seconds: Seconds,
  fps: FrameRate = 24.0,
  warm_up: Seconds = 0.0,
  seed: Int = 1,
  close_shave: Length = 0.25,
  street: StreetEntry,
  flows: List<FlowEntry>,
  walkers: List<WalkerEntry> = [],
  lights: List<LightEntry> = [],
}

// Scooters that arrive at one entrance and take one route. `entrance` is an index into the scene's.
pub data Flow { entrance: Size, route: Route, per_minute: F64, speed: F64, cues: Cues }

pub data Scene {
  fps: FrameRate,
  frame_count: Size,
  warm_up_frames: Size,
  seed: Int,
  close_shave: F64,
  street: Street,
  entrances: List<Gate>,
  flows: List<Flow>,
  streams: Streams,
  walkers: List<Walker>,
  lights: List<Light>,
}

// The time at which a frame is taken. The warm-up's frames have negative numbers.
pub fn Scene.time_of(self, frame: Int) -> F64 { F64(frame) / @fps }

pub fn Scene.duration(self) -> F64 { @time_of(@frame_count) }

// The indexes of the lights that bind this entrance's scooters.
pub fn Scene.lights_for(self, entrance: Size) -> List<Size> {
  claim every at, light in @lights { result.has(at) == light.entrances.has(entrance) }

  var binding = List<Size>()
  for at, light in @lights {
    if light.entrances.has(entrance) { binding.push(at) }
  }

  binding
}

pub fn Scene.signals(self, time: F64, tick: F64) -> List<Signal> {
  @lights.map(light => light.signal(time, tick, @fps))
}

// For claims: whether the walker has the entry's name, size and marks.
spec fn is_as_written(walker: Walker, entry: WalkerEntry) -> Bool {
  walker.name == entry.name
    and walker.radius == entry.radius
    and walker.marks.size == entry.path.size
    and every at, mark in walker.marks {
      identical((mark.time, mark.position.x, mark.position.y), entry.path[at])
    }
}

// For claims: whether the flow has the entry's entrance, rate, speed and cues.
spec fn flows_as_written(flow: Flow, entry: FlowEntry, entrances: [Gate]) -> Bool {
  flow.entrance < entrances.size
    and entrances[flow.entrance].name == entry.from
    and flow.per_minute == entry.per_minute
    and flow.speed == entry.speed
    and is_cued_as_written(flow.cues, entry)
}

spec fn is_cued_as_written(cued: Cues, entry: FlowEntry) -> Bool {
  cued.times.size == entry.cues.size
    and every at, time in cued.times { is_time(time, entry.cues[at]) }
}

// For claims: whether the light has the entry's name, line, entrances and times.
spec fn is_lit_as_written(light: Light, entry: LightEntry, entrances: [Gate]) -> Bool {
  light.name == entry.name
    and identical(light.line, to_segment(entry.line))
    and light.entrances.size == entry.from.size
    and (every at, bound in light.entrances {
      bound < entrances.size and entrances[bound].name == entry.from[at]
    })
    and is_timed_as_written(light.schedule, entry)
}

spec fn is_timed_as_written(timing: Schedule, entry: LightEntry) -> Bool {
  timing.red.size == entry.red.size
    and (every at, spell in timing.red {
      is_time(spell.start, entry.red[at].0) and is_time(spell.end, entry.red[at].1)
    })
    and match (timing.cycle, entry.cycle) {
      (some(length), some(seconds)) => is_time(length, seconds)
      (none, none) => true
      else => false
    }
}

pub fn read(source: [u8]) -> Scene uses nothing {
  // The scene has the file's frame rate, and each of its walkers as she's written there.
  claim if succeeds {
    json.decode_strict<SceneFile>(source) returns written
      and result.fps == written.fps
      and result.walkers.size == written.walkers.size
      and every at, entry in written.walkers { is_as_written(result.walkers[at], entry) }
  }

  // It has the file's length and warm-up, to the nearest frame, and its seed and close shave.
  claim if succeeds {
    json.decode_strict<SceneFile>(source) returns written
      and (F64(result.frame_count) - written.seconds * written.fps).abs() <= 0.500001
      and (F64(result.warm_up_frames) - written.warm_up * written.fps).abs() <= 0.500001
      and result.seed == written.seed
      and identical(result.close_shave, written.close_shave)
  }

  // Each flow is counted at the entrance that the file names, and has its rate, speed and cues.
  claim if succeeds {
    json.decode_strict<SceneFile>(source) returns written
      and result.flows.size == written.flows.size
      and every at, entry in written.flows {
        flows_as_written(result.flows[at], entry, result.entrances)
      }
  }

  // It has each of the file's lights, in order.
  claim if succeeds {
    json.decode_strict<SceneFile>(source) returns written
      and result.lights.size == written.lights.size
      and every at, entry in written.lights {
        is_lit_as_written(result.lights[at], entry, result.entrances)
      }
  }

  file = json.decode_strict<SceneFile>(source) catch e { fail Mistake("{e}") }
  frame_count = frames_in(file.seconds, file.fps)
  if frame_count == 0 { fail Mistake("the scene must last at least one frame") }

  street = read_street(file.street)
  var entrances = List<Gate>(), flows = List<Flow>()
  for at, flow in file.flows {
    flows.push(read_flow(flow, at, file.flows, street, edit entrances))
  }

  routes = keeping_right.guide(street, flows.map(flow => flow.route))
  flows = List.filled_by(flows.size, at => Flow { ..flows[at], route: routes[at] })

  var walkers = List<Walker>()
  for entry in file.walkers {
    if walkers.any(other => other.name == entry.name) {
      fail Mistake("two walkers are named {entry.name}")
    }

    walkers.push(read_walker(entry))
  }

  Scene {
    fps: file.fps,
    frame_count,
    warm_up_frames: frames_in(file.warm_up, file.fps),
    seed: file.seed,
    close_shave: file.close_shave,
    street,
    entrances,
    flows,
    streams: Streams.of(routes),
    walkers,
    lights: read_lights(file.lights, street, entrances),
  }
}

fn frames_in(seconds: Seconds, fps: FrameRate) -> Size {
  (seconds * fps).round().to_int() else panic("both numbers are in range")
}

fn to_vector(point: Point) -> Vector { vec2(point.0, point.1) }

fn to_segment(line: Line) -> Segment { Segment { from: to_vector(line.0), to: to_vector(line.1) } }

fn read_street(entry: StreetEntry) -> Street {
  Street.new(
    entry.outline.map(to_vector),
    entry.islands.map(island => island.map(to_vector)),
    entry.gates.map((name, line) => Gate { name, line: to_segment(line) }),
  )
}

fn find_gate(street: Street, name: Str) -> Gate {
  street.gates.first_where(gate => gate.name == name) else fail Mistake("no gate is named {name}")
}

// One side of the street may have several names.
fn passage(street: Street, gate: Gate, flows: [FlowEntry]) -> Passage {
  names = street.gates.filter(other => other.line == gate.line).map(other => other.name)
  is_two_way = flows.any(flow => names.has(flow.from)) and flows.any(flow => names.has(flow.to))
  Passage { gate, is_two_way }
}

// Adds the flow's entrance to `entrances`, unless an earlier flow has.
fn read_flow(
  entry: FlowEntry,
  index: Size,
  all: [FlowEntry],
  street: Street,
  edit entrances: List<Gate>,
) -> Flow {
  claim (old entrances).is_prefix_of(entrances)
  claim if succeeds { flows_as_written(result, entry, entrances) }

  from = find_gate(street, entry.from)
  to = find_gate(street, entry.to)
  if from.line == to.line and entry.via.is_empty() {
    fail Mistake("a flow that enters and leaves by {from.name} needs a via line to turn at")
  }

  via = entry.via.map(to_segment)
  route = Route.plan(street, passage(street, from, all), via, passage(street, to, all))
    else fail Mistake("a scooter can't get from {from.name} to {to.name}")
  entrances.push_unique(from)
  entrance = entrances.find(from) else panic("it was just added")
  Flow {
    entrance,
    route,
    per_minute: entry.per_minute,
    speed: entry.speed,
    cues: read_cues(entry, index),
  }
}

// Several flows may join the same two gates, so a refusal gives the flow's index too.
fn read_cues(entry: FlowEntry, index: Size) -> Cues {
  claim if succeeds { is_cued_as_written(result, entry) }

  subject = "the cues of flows[{index}], from {entry.from} to {entry.to},"
  if entry.cues.any(cue => Time.of(cue) is none) {
    fail Mistake("{subject} must be within a day of 0")
  }

  times = entry.cues.map(nanoseconds)
  if not cues.is_rising(times) { fail Mistake("{subject} must rise") }
  Cues { times }
}

// Whether the report calls a scooter or the kerb by this name.
fn is_reserved(name: Str) -> Bool {
  if name == "the kerb" { return true }
  name.strip_prefix("scooter ") is some(number) and number.to_u64() is not none
}

fn read_walker(entry: WalkerEntry) -> Walker {
  claim if succeeds { is_as_written(result, entry) }

  if is_reserved(entry.name) {
    fail Mistake("a walker can't be named {entry.name}, since the report uses that name")
  }

  marks = entry.path.map(((time, x, y)) => Mark { time, position: vec2(x, y) })
  if not walker.is_script(marks) {
    fail Mistake("{entry.name}'s path needs at least one mark, and times that rise")
  }

  Walker { name: entry.name, radius: entry.radius, marks }
}

fn read_lights(entries: [LightEntry], street: Street, entrances: [Gate]) -> List<Light> {
  claim if succeeds {
    result.size == entries.size
      and every at, entry in entries { is_lit_as_written(result[at], entry, entrances) }
  }

  var lights = List<Light>()
  for entry in entries {
    if lights.any(other => other.name == entry.name) {
      fail Mistake("two lights are named {entry.name}")
    }

    lights.push(read_light(entry, street, entrances))
  }

  lights
}

fn read_light(entry: LightEntry, street: Street, entrances: [Gate]) -> Light {
  claim if succeeds { is_lit_as_written(result, entry, entrances) }

  if entry.from.is_empty() {
    fail Mistake("light {entry.name} needs an entrance in its from")
  }

  bound: List<Size> = entry.from.map(name => {
    entrances.find_where(gate => gate.name == name)
      else fail Mistake("light {entry.name} is for {name}, but no flow enters by that gate")
  })

  line = to_segment(entry.line)
  if light.fault_in(line, street) is some(fault) {
    fail Mistake("light {entry.name}'s line {fault}")
  }

  Light { name: entry.name, line, entrances: bound, schedule: read_schedule(entry) }
}

fn read_schedule(entry: LightEntry) -> Schedule {
  claim if succeeds { is_timed_as_written(result, entry) }

  if entry.cycle is some(seconds) and not (seconds >= 1.0 and Time.of(seconds) is not none) {
    fail Mistake("light {entry.name}'s cycle must be from 1 second to a day")
  }

  if entry.red.any(((start, end)) => Time.of(start) is none or Time.of(end) is none) {
    fail Mistake("light {entry.name}'s times must be within a day of 0")
  }

  red = entry.red.map(((start, end)) => Spell { start: nanoseconds(start), end: nanoseconds(end) })
  cycle = entry.cycle.map(nanoseconds)
  if not schedule.is_rising(red) { fail Mistake("light {entry.name}'s times must rise") }
  if not schedule.fits_in(red, cycle) {
    fail Mistake("light {entry.name}'s times must be from 0 to its cycle")
  }

  Schedule { red, cycle }
}
