import vectors { vec2 }
import ./samples { both_ways, clean_take, one_way, winding_road }
import ./scene { Scene }

// A straight road that's 40 m long, with one kerb along y = 0.
fn long_road(width: F64, fields: [Str]) -> Scene {
  winding_road([vec2(0.0, width / 2.0), vec2(40.0, width / 2.0)], width, fields.join(", "))
}

fn lan(path: Str, radius: F64 = 0.3) -> Text {
  "\"walkers\": [\{\"name\": \"Lan\", \"radius\": {radius}, \"path\": [{path}]}]"
}

test "a lone rider goes round the side of a walker that has room" {
  staged = long_road(7.0, [`"seconds": 60`, one_way(1), lan("[0, 20, 5]")])
  expect clean_take(staged) == [(0, 1)]
}

test "riders go both ways past a walker who pauses" {
  path = "[0, 20, 5], [89, 20, 5], [95, 20, -2]"
  staged = long_road(7.0, [`"seconds": 90, "seed": 6`, both_ways(2), lan(path)])
  expect clean_take(staged) == [(0, 3), (0, 3)]
}

test "riders pass a walker in the middle of a 5 m road" {
  staged = long_road(5.0, [`"seconds": 120, "seed": 28`, one_way(3), lan("[0, 20, 2.5]")])
  expect clean_take(staged) == [(1, 5)]
}

test "riders pass a walker on the pavement beside a 2.2 m alley" {
  staged = long_road(2.2, [`"seconds": 90`, one_way(2), lan("[0, 20, -0.3]")])
  expect clean_take(staged) == [(1, 2)]
}
