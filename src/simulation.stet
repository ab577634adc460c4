// Plays a scene: scooters arrive, enter when they can, ride and leave.
part proofs/simulation

import random { Rng }
import ./cues { Cue }
import ./detours { Detours }
import ./disc { Disc, is_gap_under }
import ./entering
import ./footage { Footage, Frame, Lamp, Pose }
import ./footage_rules {
  cues_between, entered, enters_by, follows, has_no_rate, has_room, is_counted, is_numbered,
  meets_cues, shows,
}
import ./holds { Holds }
import ./jams
import ./lookout { sight_range }
import ./scene { Flow, Scene }
import ./schedule { Nanoseconds, is_time, nanoseconds }
import ./steering
import ./surroundings { Overview }
import ./traffic { Sender, Traffic, footprint }

// Riders choose at least this often, whatever the frame rate.
const ticks_per_second = 48.0

// A waiting scooter tries this many places across its gate in each frame.
const entry_tries = 4

// A flow has one arrival at a random time in each interval, so it keeps to its rate without looking
// mechanical. `next` is counted in intervals from the start of the warm-up.
data Timetable { rng: Rng, next: F64 } where next >= 0.0

// Cued scooters draw from `cue_rng`, and leave `rng` to the others. `crossed` has a count for each
// light.
type Simulation {
  traffic: Traffic,
  timetables: List<Timetable>,
  rng: Rng,
  cue_rng: Rng,
  detours: Detours,
  crossed: List<Int>,
}

// It uses no clock, file or other port, so the same scene always gives the same frames.
pub fn film(scene: Scene) -> Footage uses nothing {
  claim result.frames.size == scene.frame_count
  claim every frame in result.frames { is_counted(scene, frame) and is_numbered(frame) }
  claim every frame in result.frames {
    every pose in frame.scooters { pose.disc.radius == 800 }
  }

  claim every number in 1..result.frames.size {
    follows(scene, result.frames[number - 1], result.frames[number])
  }

  // Each frame has the scene's walkers, where their scripts put them at that frame's time.
  claim every number, frame in result.frames {
    frame.walkers.size == scene.walkers.size and every at, walker in scene.walkers {
      frame.walkers[at] == Disc.new(walker.position_at(F64(number) / scene.fps), walker.radius)
    }
  }

  // A scooter that wasn't in the frame before has room. With no warm-up, all in frame 0 are new.
  claim every number in 1..result.frames.size {
    every at, pose in result.frames[number].scooters {
      shows(result.frames[number - 1], pose.number) or has_room(result.frames[number], at)
    }
  }

  claim if scene.warm_up_frames == 0 and result.frames.size > 0 {
    every at in 0..result.frames[0].scooters.size { has_room(result.frames[0], at) }
  }

  // By each frame, a scooter has arrived for each cue from the warm-up's first frame to that one.
  claim every number, frame in result.frames {
    every entrance, count in frame.counts {
      meets_cues(
        scene,
        entrance,
        count.arrived,
        nanoseconds(scene.time_of(-scene.warm_up_frames)),
        nanoseconds(scene.time_of(number)),
      )
    }
  }

  start = nanoseconds(scene.time_of(-scene.warm_up_frames))
  var cued_until: Int = start - 1
  var simulation = Simulation.new(scene), holds = Holds {}
  var lead_in = List<Frame>(), frames = List<Frame>()
  for frame in -scene.warm_up_frames..scene.frame_count {
    invariant frames.size == max(frame, 0) and is_booked(scene, simulation.traffic)
    invariant if frame == -scene.warm_up_frames { simulation.traffic.on_screen.size == 0 }
    invariant if frames.size > 0 { is_left_from(frames[frames.size - 1], simulation.traffic) }
    invariant F64(cued_until) <= scene.time_of(frame) * 1e9 and start - 1 <= cued_until
    invariant every at, entrance in simulation.traffic.entrances {
      meets_cues(scene, at, entrance.arrived, start, cued_until)
    }

    time = scene.time_of(frame)
    walkers = scene.walkers.map(walker => Disc.new(walker.position_at(time), walker.radius))
    simulation.queue_arrivals(scene, scene.time_of(frame + scene.warm_up_frames))
    simulation.queue_cues(scene, cued_until + 1, nanoseconds(time))
    proof cues_add_up(scene.flows, start, cued_until, nanoseconds(time))
    cued_until = nanoseconds(time)
    proof next_frame_is_later(scene, frame, cued_until)
    spec queued = simulation.traffic
    simulation.admit_waiting(scene, time, walkers)
    holds = holds.next(scene, simulation.traffic.on_screen, time)
    if frame >= -jams.lead_in_frames(scene.fps) {
      lights = List.filled_by(scene.lights.size, at => Lamp {
        is_red: scene.lights[at].schedule.is_red(time),
        held: holds.counts[at],
        crossed: simulation.crossed[at],
      })

      taken = snapshot(scene, simulation.traffic, walkers, holds, lights)
      proof if frames.size > 0 {
        next_follows(scene, frames[frames.size - 1], queued, simulation.traffic, taken)
      }

      if frame < 0 { lead_in.push(taken) } else { frames.push(taken) }
    }

    simulation.ride_frame(scene, time)
  }

  Footage { lead_in, frames }
}

// Each flow has its own random numbers, so a change to a walker doesn't change who arrives when.
fn Simulation.new(scene: Scene) -> Simulation {
  claim is_booked(scene, result.traffic) and result.traffic.on_screen.size == 0
  claim every entrance in result.traffic.entrances { entrance.arrived == 0 }

  timetables = List.filled_by(scene.flows.size, flow => {
    var rng = random.stream(scene.seed, flow + 1)
    next = rng.float()
    Timetable { rng, next }
  })

  Simulation {
    traffic: Traffic.new(scene.entrances.size),
    timetables,
    rng: random.stream(scene.seed, 0),
    cue_rng: random.stream(scene.seed, -1),
    detours: Detours.at(scene, scene.time_of(-scene.warm_up_frames)),
    crossed: List.filled(scene.lights.size, 0),
  }
}

fn Simulation.queue_arrivals(edit self, scene: Scene, elapsed: F64) {
  proved require is_booked(scene, @traffic)
  claim is_booked(scene, @traffic) and has_queued(old @traffic, @traffic)
  claim has_kept_to_rates(scene, old @traffic, @traffic)

  for at, flow in scene.flows {
    edit timetable = @timetables[at]
    while timetable.next < elapsed * flow.per_minute / 60.0 {
      invariant is_booked(scene, @traffic) and has_queued(old @traffic, @traffic)
      invariant has_kept_to_rates(scene, old @traffic, @traffic)

      prove flow.per_minute != 0.0
      @traffic.arrive(flow.entrance, :rate(at))
      timetable.next = timetable.next.floor() + 1.0 + timetable.rng.float()
    }
  }
}

// Sends a scooter for each cue from one nanosecond to another, including both.
fn Simulation.queue_cues(edit self, scene: Scene, first: Int, last: Int) {
  proved require is_booked(scene, @traffic)
  claim is_booked(scene, @traffic) and has_queued(old @traffic, @traffic)
  claim every at, entrance in @traffic.entrances {
    entrance.arrived
      == (old @traffic).entrances[at].arrived + cues_between(scene.flows, at, first, last)
  }

  for at, flow in scene.flows {
    spec before = @traffic
    for sent, time in flow.cues.between(first, last) {
      invariant every gate, entrance in @traffic.entrances {
        entrance.arrived
          == before.entrances[gate].arrived + (if gate == flow.entrance { sent } else { 0 })
      }

      @traffic.arrive(flow.entrance, :cue(Cue { flow: at, time }))
    }
  }
}

// Every entrance's cued scooters go first, since two entrances may share their room.
fn Simulation.admit_waiting(edit self, scene: Scene, time: F64, walkers: [Disc]) {
  proved require is_booked(scene, @traffic)
  claim is_booked(scene, @traffic)
  claim has_admitted(old @traffic, @traffic)
  claim have_room_from(old @traffic.on_screen.size, @traffic, walkers)

  @admit_all(scene, :cue, time, walkers)
  @admit_all(scene, :rate, time, walkers)
}

fn Simulation.admit_all(edit self, scene: Scene, sender: Sender, time: F64, walkers: [Disc]) {
  proved require is_booked(scene, @traffic)
  claim is_booked(scene, @traffic)
  claim has_admitted(old @traffic, @traffic)
  claim have_room_from(old @traffic.on_screen.size, @traffic, walkers)

  for entrance in 0..scene.entrances.size {
    invariant has_admitted(old @traffic, @traffic)
    invariant have_room_from(old @traffic.on_screen.size, @traffic, walkers)

    while @admit_next(scene, entrance, sender, time, walkers) {
      invariant has_admitted(old @traffic, @traffic)
      invariant have_room_from(old @traffic.on_screen.size, @traffic, walkers)
    }
  }
}

// Returns false if it isn't the turn of one of the sender's scooters, or that one found no room.
fn Simulation.admit_next(
  edit self,
  scene: Scene,
  entrance: Size,
  sender: Sender,
  time: F64,
  walkers: [Disc],
) -> Bool {
  proved require is_booked(scene, @traffic)
  claim is_booked(scene, @traffic)
  claim has_admitted(old @traffic, @traffic)
  claim have_room_from(old @traffic.on_screen.size, @traffic, walkers)

  first = @traffic.entrances[entrance].next_from(sender) else return false
  @detours.update(scene, time)
  overview = Overview.of(scene, @detours.loiterers, @traffic.on_screen, time, tick: 0.0)
  around = overview.among(overview.bodies)
  way = @detours.routes[first]
  if sender is :cue {
    lanes = entering.lanes_for_cue(scene, @traffic, entrance, way, walkers)
    rider = entering.propose_on_cue(scene, scene.flows[first], way, lanes, around, edit @cue_rng)
      else return false
    return @traffic.admit(entrance, rider, walkers)
  }

  for _ in 0..entry_tries {
    rider = entering.propose(scene, scene.flows[first], way, around, edit @rng) else continue
    if @traffic.admit(entrance, rider, walkers) { return true }
  }

  false
}

fn Simulation.ride_frame(edit self, scene: Scene, time: F64) {
  proved require is_booked(scene, @traffic)
  claim is_booked(scene, @traffic) and has_ridden(old @traffic, @traffic)

  ticks = (ticks_per_second / scene.fps).ceil().to_int() else panic("the frame rate is in range")
  tick = 1.0 / scene.fps / F64(ticks)
  for done in 0..ticks { @ride(scene, time + F64(done) * tick, tick) }
}

// All the riders choose from the same view of the street, so none gains by going first.
fn Simulation.ride(edit self, scene: Scene, time: F64, tick: F64) {
  proved require is_booked(scene, @traffic)
  claim is_booked(scene, @traffic) and has_ridden(old @traffic, @traffic)

  if @traffic.on_screen.is_empty() { return }
  @detours.update(scene, time)
  overview = Overview.of(scene, @detours.loiterers, @traffic.on_screen, time, tick)
  fastest = overview.bodies.max_by(body => body.velocity.length()) else panic("there's a scooter")
  range = sight_range(fastest.velocity.length())
  for at in reverse 0..overview.bodies.size {
    var rider = copy @traffic.on_screen[at].rider
    way = @detours.routes[@traffic.on_screen[at].origin.flow()]
    others = overview.neighbors(at, range)
    around = overview.among(others)
    rider.heed_lights(scene.street, way, around)
    chosen = steering.choose_velocity(rider, scene.street, way, around, tick)
    rider.advance(scene.street, way, around.signals, chosen, tick)

    // This leaves a change only where a light has stopped binding her, or binds her again.
    for light in @traffic.on_screen[at].rider.lights { @crossed[light] += 1 }
    for light in rider.lights { @crossed[light] -= 1 }

    if rider.has_left(way) { @traffic.depart(at) } else { @traffic.move(at, rider) }
  }
}

fn snapshot(scene: Scene, now: Traffic, walkers: [Disc], holds: Holds, lights: [Lamp]) -> Frame {
  proved require is_booked(scene, now)
  claim is_counted(scene, result) and result.walkers == walkers
  claim is_taken_of(result, now) and is_numbered(result)
  claim every at, scooter in now.on_screen { result.scooters[at].disc == footprint(scooter.rider) }

  scooters = now.on_screen.map(scooter => Pose {
    number: scooter.number,
    origin: scooter.origin,
    disc: footprint(scooter.rider),
    heading: scooter.rider.heading.to_degrees(),
    since_held: holds.since_held.get(scooter.number),
  })

  counts = List.filled_by(scene.entrances.size, entrance => now.count_at(entrance))
  Frame { scooters, walkers, counts, lights }
}
