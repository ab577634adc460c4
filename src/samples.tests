// Small scenes that several modules' tests share.
import ./disc { Disc }
import ./footage { Frame, Pose }
import ./scene { Scene }

// A scene on a road that's 20 m long, between the gates west and east. `rest` has the other fields.
pub fn road_json(width: F64, rest: Str) -> Text {
  outline = `"outline": ` + "[[0, 0], [20, 0], [20, {width}], [0, {width}]]"
  gates = "\"west\": [[0, 0], [0, {width}]], \"east\": [[20, 0], [20, {width}]]"
  `{"street": {` + outline + `, "gates": {` + gates + "}}, " + rest + "}"
}

pub fn road(width: F64, rest: Str) -> Scene { scene.read(road_json(width, rest)) }

pub fn flow(from: Str, to: Str, per_minute: Int) -> Text {
  "\{\"from\": \"{from}\", \"to\": \"{to}\", \"per_minute\": {per_minute}}"
}

// A frame with scooters, numbered from 1, and walkers at these places in millimeters.
pub fn frame_of(scooters: [(Int, Int)], walkers: [(Int, Int)] = []) -> Frame {
  Frame {
    scooters: List.filled_by(scooters.size, i => {
      disc = Disc { x: scooters[i].0, y: scooters[i].1, radius: 800 }
      Pose { number: i + 1, flow: 0, disc, heading: 0.0 }
    }),
    walkers: walkers.map(((x, y)) => Disc { x, y, radius: 300 }),
    counts: [],
  }
}
