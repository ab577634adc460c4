// Small scenes that several modules' tests share.
import vectors { vec2 }
import ./disc { Disc }
import ./footage { Frame, Pose }
import ./geometry { Vector }
import ./report
import ./review { Review }
import ./scene { Scene }
import ./simulation
import ./street { describe }

// A scene on a road that's 20 m long, between the gates west and east. `rest` has the other fields.
pub fn road_json(width: F64, rest: Str) -> Text {
  outline = `"outline": ` + "[[0, 0], [20, 0], [20, {width}], [0, {width}]]"
  gates = "\"west\": [[0, 0], [0, {width}]], \"east\": [[20, 0], [20, {width}]]"
  `{"street": {` + outline + `, "gates": {` + gates + "}}, " + rest + "}"
}

pub fn road(width: F64, rest: Str) -> Scene { scene.read(road_json(width, rest)) }

// A scene on a road that follows the line `middle`, from the gate west to the gate east.
pub fn winding_road(middle: [Vector], width: F64, rest: Str) -> Scene {
  var left = List<Text>(), right = List<Text>()
  for at, point in middle {
    before = (point - middle[max(at - 1, 0)]).normalize_or_zero()
    after = (middle[min(at + 1, middle.size - 1)] - point).normalize_or_zero()
    miter = (before + after).perpendicular() * (width / 2.0 / (1.0 + before.dot(after)))
    left.push(describe(point - miter))
    right.push(describe(point + miter))
  }

  end = middle.size - 1
  scene.read("""
    \{"street": \{
      "outline": [{(left + right.reversed()).join(", ")}],
      "gates": \{"west": [{left[0]}, {right[0]}], "east": [{left[end]}, {right[end]}]}
    }, {rest}}
    """)
}

pub fn flow(from: Str, to: Str, per_minute: Int) -> Text {
  "\{\"from\": \"{from}\", \"to\": \"{to}\", \"per_minute\": {per_minute}}"
}

// `cues` is a list, as JSON.
pub fn cued_flow(from: Str, to: Str, cues: Str, per_minute: Int = 0) -> Text {
  flow(from, to, per_minute).replace("}", ", \"cues\": {cues}}")
}

pub fn one_way(per_minute: Int) -> Text { "\"flows\": [{flow("west", "east", per_minute)}]" }

// The field for the same flow each way between west and east.
pub fn both_ways(per_minute: Int) -> Text {
  "\"flows\": [{flow("west", "east", per_minute)}, {flow("east", "west", per_minute)}]"
}

// A straight road that's 40 m long, with one kerb along y = 0.
pub fn long_road(width: F64, fields: [Str]) -> Scene {
  winding_road([vec2(0.0, width / 2.0), vec2(40.0, width / 2.0)], width, fields.join(", "))
}

// The field for one light across a straight road at `x`, for scooters from the west. `timing` has
// its other fields.
pub fn zebra(x: Int, timing: Str) -> Text {
  line = "[[{x}, -1], [{x}, 99]]"
  "\"lights\": [\{\"name\": \"zebra\", \"line\": {line}, \"from\": [\"west\"], {timing}}]"
}

pub fn filmed(staged: Scene) -> List<Frame> { simulation.film(staged).frames }

pub fn reviewed(staged: Scene) -> (List<Frame>, Review) {
  taken = simulation.film(staged)
  (taken.frames, Review.of(staged, taken))
}

// Expects a report that finds nothing, and returns how many from each entrance are on screen and
// gone at the end.
pub fn clean_take(staged: Scene) -> List<(Int, Int)> {
  (frames, review) = reviewed(staged)
  expect report.write(staged, frames, review)
    .ends_with(" m: none\n\nJams: none\n\nQueues: none\n\nOverlaps: none\n")
  counts = frames[frames.size - 1].counts
  expect counts.all(count => count.waiting == 0)
  counts.map(count => (count.on_screen, count.gone))
}

// A frame with scooters, numbered from 1, and walkers at these places in millimeters.
pub fn frame_of(scooters: [(Int, Int)], walkers: [(Int, Int)] = []) -> Frame {
  Frame {
    scooters: List.filled_by(scooters.size, i => {
      disc = Disc { x: scooters[i].0, y: scooters[i].1, radius: 800 }
      Pose { number: i + 1, origin: :rate(0), disc, heading: 0.0 }
    }),
    walkers: walkers.map(((x, y)) => Disc { x, y, radius: 300 }),
    counts: [],
  }
}
