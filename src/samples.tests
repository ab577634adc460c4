// Small scenes that several modules' tests share.
import ./disc { Disc }
import ./footage { Frame, Pose }
import ./geometry { Vector }
import ./report
import ./review { Review }
import ./scene { Scene }
import ./simulation
import ./street { describe }

// A straight road from the gate west to the gate east, with one kerb along y = 0. `islands` and
// `more_gates` are JSON, without the brackets round them.
pub data Road { length: F64 = 40.0, width: F64, islands: Text = "", more_gates: Text = "" }

// A scene file for this road. `rest` has the other fields.
pub fn Road.json(self, rest: Str) -> Text {
  (east, far) = (@length, @width)
  more_gates = if @more_gates.is_empty() { "" } else { "{@more_gates}, " }
  """
    \{"street": \{
      "outline": [[0, 0], [{east}, 0], [{east}, {far}], [0, {far}]], "islands": [{@islands}],
      "gates": \{{more_gates}"west": [[0, 0], [0, {far}]], "east": [[{east}, 0], [{east}, {far}]]}
    }, {rest}}
    """
}

pub fn Road.scene(self, rest: Str) -> Scene { scene.read(@json(rest)) }

// Shorthands for the two plain roads that most tests use.
pub fn short_road(width: F64, rest: Str) -> Scene { Road { length: 20.0, width }.scene(rest) }

pub fn long_road(width: F64, fields: [Str]) -> Scene { Road { width }.scene(fields.join(", ")) }

// A scene on a road that follows the line `middle`, from the gate west to the gate east.
pub fn winding_road(middle: [Vector], width: F64, rest: Str) -> Scene {
  var left = List<Text>(), right = List<Text>()
  for at, point in middle {
    before = (point - middle[max(at - 1, 0)]).normalize_or_zero()
    after = (middle[min(at + 1, middle.size - 1)] - point).normalize_or_zero()
    miter = (before + after).perpendicular() * (width / 2.0 / (1.0 + before.dot(after)))
    left.push(describe(point - miter))
    right.push(describe(point + miter))
  }

  end = middle.size - 1
  scene.read("""
    \{"street": \{
      "outline": [{(left + right.reversed()).join(", ")}],
      "gates": \{"west": [{left[0]}, {right[0]}], "east": [{left[end]}, {right[end]}]}
    }, {rest}}
    """)
}

// One flow, as JSON. `cues` and `via` are JSON lists. What isn't given is left to its default.
pub fn flow(
  from: Str,
  to: Str,
  per_minute: Int,
  cues: Str? = none,
  via: Str? = none,
  speed: Int? = none,
) -> Text {
  var fields = "\"from\": \"{from}\", \"to\": \"{to}\", \"per_minute\": {per_minute}"
  if cues is some(times) { fields += ", \"cues\": {times}" }
  if via is some(lines) { fields += ", \"via\": {lines}" }
  if speed is some(pace) { fields += ", \"speed\": {pace}" }
  "\{{fields}}"
}

pub fn cued_flow(from: Str, to: Str, cues: Str, per_minute: Int = 0) -> Text {
  flow(from, to, per_minute, cues)
}

// The field for one flow from west to east.
pub fn one_way(per_minute: Int, cues: Str? = none, speed: Int? = none) -> Text {
  "\"flows\": [{flow("west", "east", per_minute, cues, speed: speed)}]"
}

// The same, for a flow that comes only on cue.
pub fn on_cue(times: Str) -> Text { one_way(0, times) }

// The field for the same flow each way between west and east.
pub fn both_ways(per_minute: Int) -> Text {
  "\"flows\": [{flow("west", "east", per_minute)}, {flow("east", "west", per_minute)}]"
}

// The field for one light across a straight road at `x`, for scooters from the west. `timing` has
// its other fields.
pub fn zebra(x: Int, timing: Str) -> Text {
  line = "[[{x}, -1], [{x}, 99]]"
  "\"lights\": [\{\"name\": \"zebra\", \"line\": {line}, \"from\": [\"west\"], {timing}}]"
}

pub fn filmed(staged: Scene) -> List<Frame> { simulation.film(staged).frames }

pub fn reviewed(staged: Scene) -> (List<Frame>, Review) {
  taken = simulation.film(staged)
  (taken.frames, Review.of(staged, taken))
}

// Whether every jam in this scene's review is over in less than this many seconds.
pub fn jams_clear_within(seconds: F64, staged: Scene, review: Review) -> Bool {
  review.jams.all(jam => F64(jam.span.last - jam.span.first) < seconds * staged.fps)
}

// How a report ends when it finds nothing.
pub fn no_findings(close_shave: F64 = 0.25) -> Text {
  "Close shaves under {close_shave} m: none\n\nJams: none\n\nQueues: none\n\nOverlaps: none\n"
}

// Expects a report that finds nothing, and returns how many from each entrance are on screen and
// gone at the end.
pub fn clean_take(staged: Scene) -> List<(Int, Int)> {
  (frames, review) = reviewed(staged)
  expect report.write(staged, frames, review).ends_with(no_findings(staged.close_shave))
  counts = frames[frames.size - 1].counts
  expect counts.all(count => count.waiting == 0)
  counts.map(count => (count.on_screen, count.gone))
}

// A frame with scooters, numbered from 1, and walkers at these places in millimeters.
pub fn frame_of(scooters: [(Int, Int)], walkers: [(Int, Int)] = []) -> Frame {
  Frame {
    scooters: List.filled_by(scooters.size, i => {
      disc = Disc { x: scooters[i].0, y: scooters[i].1, radius: 800 }
      Pose { number: i + 1, origin: :rate(0), disc, heading: 0.0 }
    }),
    walkers: walkers.map(((x, y)) => Disc { x, y, radius: 300 }),
    counts: [],
  }
}
