import ./samples { both_ways, filmed, frame_of, short_road, zebra }

fn staged() -> Scene {
  short_road(7.0, """
    "seconds": 4, "fps": 1, "flows": [],
    "walkers": [\{"name": "<Lan>", "path": [[0.5, 1.23456, -1], [2.5, 3, 8], [5.5, 6, 8]]}]
    """)
}

// A scooter is seen in frames 1 and 2.
fn frames() -> List<Frame> {
  [frame_of([]), frame_of([(100, 2000)]), frame_of([(5125, 2001)]), frame_of([])]
}

test "a walker's keys are her own marks, even between frames" {
  svg = draw(staged(), frames(), :animation)
  expect svg.contains(`keyTimes="0;0.125;0.625;1;1" values="1.23456,-1;1.23456,-1;3,8;4.5,8;4.5,8"`)
  expect svg.contains("<title>&lt;Lan&gt;</title>")
}

test "a walker's times aren't rounded, so she doesn't jump before her time" {
  jumping = short_road(7.0, """
    "seconds": 3, "fps": 1, "flows": [],
    "walkers": [\{"name": "Lan", "path": [[1, 0, 0], [1.000000001, 9, 0]]}]
    """)
  expect draw(jumping, frames()[..3], :animation)
    .contains(`keyTimes="0;0.3333333333333333;0.3333333336666667;1" values="0,0;0,0;9,0;9,0"`)
}

test "a scooter is at its pose in each of its frames, and is hidden in the others" {
  svg = draw(staged(), frames(), :animation)
  expect svg.contains(`keyTimes="0;0.25;0.5;1" values="0.1,2;0.1,2;5.125,2.001;5.125,2.001"`)
  expect svg.contains(`keyTimes="0;0;0.125;0.625;1" values="none;none;inline;none;none"`)
}

test "a still has everyone where they are in that frame" {
  expect draw(staged(), frames(), :still(2)).contains("translate(5.125,2.001)")
  expect draw(staged(), frames(), :still(3)).contains("translate(3.5,8)")
  expect not draw(staged(), frames(), :still(3)).contains("<title>scooter")
}

test "the view ends at the gates, and shows pavement elsewhere" {
  expect view_of(staged().street) == (vec2(0.0, -3.5), vec2(20.0, 14.0))
}

// It's red in frames 1 and 2, and its line runs far past the kerbs.
fn lit(from: Str = "west") -> Scene {
  light = zebra(10, `"red": [[0.5, 3]]`).replace("west", from)
  short_road(7.0, "\"seconds\": 4, \"fps\": 1, {both_ways(0)}, {light}")
}

test "a still has each light's line across the road, and its lamp, in that frame's color" {
  frame = each(0..4)
  (color, other) = if frame is 1 | 2 { ("#ff1f1f", "#1fd655") } else { ("#1fd655", "#ff1f1f") }
  svg = draw(lit(), filmed(lit()), :still(frame))
  expect svg.contains("<path d=\"M10,0 10,7\" fill=\"none\" stroke=\"{color}\"")
  expect svg.contains("r=\"0.55\" fill=\"{color}\"") and not svg.contains(other)
}

test "a lamp is on its riders' right" {
  (from, y) = each(("west", "8.00"), ("east", "-1.00"))
  expect draw(lit(from), filmed(lit(from)), :still(0)).contains("cx=\"10.00\" cy=\"{y}\"")
}

test "a light keeps a frame's color until just before the next" {
  expect draw(lit(), filmed(lit()), :animation)
    .contains(`keyTimes="0;0;0.245;0.745;1" values="none;none;inline;none;none"`)
}
