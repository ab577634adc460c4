import vectors { vec2 }
import ./geometry { segment }

fn box(left: F64, top: F64, right: F64, bottom: F64) -> List<Vector> {
  [vec2(left, top), vec2(right, top), vec2(right, bottom), vec2(left, bottom)]
}

fn refusal(outline: [Vector], islands: [List<Vector>] = [], gates: [Gate] = []) -> Text {
  _ = Street.new(outline, islands, gates) catch e { return e.message }
  "accepted"
}

test "the road is to the right of every side, whichever way the corners were given" {
  outline = each(box(0.0, 0.0, 20.0, 10.0), box(0.0, 10.0, 20.0, 0.0))
  island = each(box(8.0, 4.0, 12.0, 6.0), box(8.0, 6.0, 12.0, 4.0))
  street = Street.new(outline, [island], [])
  for side in street.sides {
    step = side.direction().perpendicular() * 0.1
    expect street.contains(side.at(0.5) + step)
    expect not street.contains(side.at(0.5) - step)
  }
}

test "a gate isn't a kerb" {
  west = Gate { name: "west", line: segment(0.0, 0.0, 0.0, 10.0) }
  street = Street.new(box(0.0, 0.0, 20.0, 10.0), [], [west])
  expect street.kerbs.size == 3
  expect street.gates[0].line == west.line.reversed()
  expect street.kerb_distance(vec2(1.0, 4.0)) == 4.0
}

test "a street that can't be built is refused" {
  road = box(0.0, 0.0, 20.0, 10.0)
  expect refusal(road + [road[0]]) == "the street has the corner [0, 0] twice in a row"
  expect refusal([road[0], road[2], road[1], road[3]]).ends_with("touch or cross")
  expect refusal([vec2(0.0, 0.0), vec2(1.0, 0.0), vec2(2.0, 0.0)]).ends_with("touch or cross")
  expect refusal(road, [box(18.0, 4.0, 22.0, 6.0)]).ends_with("touch or cross")
  expect refusal(road, [box(30.0, 4.0, 32.0, 6.0)]) == "island 1 isn't on the road"
  expect refusal(road, [box(2.0, 2.0, 8.0, 8.0), box(4.0, 4.0, 6.0, 6.0)])
    == "island 2 isn't on the road"
}

test "a gate must be a whole side, and wide enough" {
  gate = Gate { name: "west", line: segment(0.0, 0.0, 0.0, 1.5) }
  expect refusal(box(0.0, 0.0, 20.0, 10.0), [], [gate])
    == "gate west must join two neighboring corners of the outline"
  expect refusal(box(0.0, 0.0, 20.0, 1.5), [], [gate]) == "gate west must be at least 2 m wide"
}
