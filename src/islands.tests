import ./samples { clean_take, cued_flow, flow, reviewed }
import ./scene { Scene }

// The crossroads sample with an island in place of its lights.
fn roundabout(fields: Str, flows: [Text]) -> Scene {
  scene.read("""
    \{{fields}, "flows": [{flows.join(", ")}], "street": \{
      "outline": [
        [0, 30], [30, 30], [30, 0], [42, 0], [42, 30], [72, 30],
        [72, 42], [42, 42], [42, 72], [30, 72], [30, 42], [0, 42]
      ],
      "gates": \{
        "west": [[0, 30], [0, 42]], "north": [[30, 0], [42, 0]],
        "east": [[72, 30], [72, 42]], "south": [[30, 72], [42, 72]]
      },
      "islands": [[[34, 32], [38, 32], [40, 34], [40, 38], [38, 40], [34, 40], [32, 38], [32, 34]]]
    }}
    """)
}

const straight_on = [("west", "east"), ("east", "west"), ("north", "south"), ("south", "north")]

test "riders meet at a roundabout with no jam, though it has a turning flow" {
  staged = roundabout(`"seconds": 60, "seed": 9, "close_shave": 0.01`, [
    flow("west", "east", 0),
    flow("east", "west", 0),
    cued_flow("north", "south", "[1, 7]"),
    cued_flow("south", "north", "[1, 7]"),
    flow("west", "north", 0),
  ])
  expect clean_take(staged) == [(0, 0), (0, 0), (0, 2), (0, 2)]
}

test "a roundabout carries 10 a minute from each side with no jam of over 10 seconds" {
  set_time_limit(120s)
  flows = straight_on.map(((from, to)) => flow(from, to, 10)) + [flow("west", "north", 0)]
  (_, review) = reviewed(roundabout("\"seconds\": 120, \"seed\": {each(1..=10)}", flows))
  expect review.overlaps.is_empty()
  expect review.jams.all(jam => jam.span.last - jam.span.first < 10 * 24)
}
