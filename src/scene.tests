import ./samples { Road, flow }

const crossing: Str = embed "../scenes/crossing.json"

// What's said about the crossing scene once it has been changed in one place.
fn refusal(was: Str, now: Str) -> Text {
  expect crossing.contains(was)
  _ = read(crossing.replace(was, now)) catch e { return e.message }
  "accepted"
}

test "the crossing scene is read, with defaults for what it leaves out" {
  scene = read(crossing)
  expect (scene.fps, scene.frame_count, scene.warm_up_frames) == (24.0, 576, 360)
  expect scene.entrances.map(gate => gate.name) == ["west", "east"]
  expect scene.flows.map(flow => (flow.entrance, flow.speed)) == [(0, 5.0), (1, 5.0)]
  expect scene.walkers[0].marks[1] == Mark { time: 11.0, position: vec2(24.0, 9.0) }
}

test "flows from one gate share an entrance" {
  scene = read(crossing.replace(`"from": "east", "to": "west"`, `"from": "west", "to": "east"`))
  expect scene.entrances.size == 1 and scene.flows[1].entrance == 0
}

test "a number that's out of range is refused by its place in the file" {
  expect refusal(`"seconds": 24`, `"seconds": -1`) == `"seconds": must be from 0 to 86,400 seconds`
  expect refusal(`"per_minute": 220`, `"per_minute": "NaN"`).contains("flows[0].per_minute")
  expect refusal("[1, 23, 20]", "[1, 1e300, 20]").contains("walkers[0].path[0][1]")
  expect refusal(`"warm_up"`, `"warmup"`).contains("warmup")
}

test refusal {
  `"seconds": 24`, `"seconds": 0.01`                                  => "the scene must last at least one frame"
  `"to": "east"`, `"to": "up"`                                        => "no gate is named up"
  `"to": "east"`, `"to": "west"`                                      => "a flow that enters and leaves by west needs a via line to turn at"
  `"gates"`, `"islands": [[[9, 1], [9, 17], [11, 9]]], "gates"`       => "a scooter can't get from west to east"
  "[12, 24, 9]", "[11, 24, 9]"                                        => "Lan's path needs at least one mark, and times that rise"
  `"walkers": [`, `"walkers": [{"name": "Lan", "path": [[0, 0, 0]]},` => "two walkers are named Lan"
}

test "a gate goes both ways only if one flow enters by it and another leaves" {
  one_way = crossing.replace(`"from": "east", "to": "west"`, `"from": "west", "to": "east"`)
  expect read(crossing).flows[0].route.entry.from.y == 10.0
  expect read(one_way).flows[0].route.entry.from.y == 1.0
}

test "a walker can't be named like a scooter or the kerb" {
  name = each("scooter 3", "the kerb")
  expect refusal("Lan", name) == "a walker can't be named {name}, since the report uses that name"
  expect refusal("Lan", each("scooter", "scooter mechanic", "the kerb painter")) == "accepted"
}

test "a gate goes both ways even if the two flows know it by different names" {
  renamed = crossing
    .replace(`"gates": {`, `"gates": {"home": [[0, 18], [0, 0]],`)
    .replace(`"to": "west"`, `"to": "home"`)
  expect read(renamed).flows[0].route.entry.from.y == 10.0
}

data Trip { is_eastward: Bool, from_alias: Bool, to_alias: Bool }

test "the routes are the same whichever of a gate's names each flow uses" (trips: List<Trip>) {
  plain = trips.map(trip => Trip { ..trip, from_alias: false, to_alias: false })
  expect routes_of(trips) == routes_of(plain)
}

fn routes_of(trips: [Trip]) -> List<Route> {
  flows = trips.map(trip => {
    flow(
      gate_name(not trip.is_eastward, trip.from_alias),
      gate_name(trip.is_eastward, trip.to_alias),
      1,
    )
  })

  more_gates = `"home": [[0, 9], [0, 0]], "market": [[20, 0], [20, 9]]`
  road = Road { length: 20.0, width: 9.0, more_gates }
  road.scene("\"seconds\": 1, \"flows\": [{flows.join(", ")}]").flows.map(each => each.route)
}

table gate_name(is_east: Bool, is_alias: Bool) -> Str {
  false | false => "west"
  false | true  => "home"
  true  | false => "east"
  true  | true  => "market"
}

const zebra =
  `{"name": "zebra", "line": [[10, 0], [10, 3]], "from": ["west"], "red": [[16, 40]], "cycle": 40}`

// What's said about a 3 m road with a light, once the file has been changed in one place.
fn light_refusal(was: Str, now: Str) -> Text {
  source = Road { length: 20.0, width: 3.0 }.json(
    "\"seconds\": 1, {samples.one_way(1)}, \"lights\": [{zebra}]"
  )
  expect source.contains(was)
  _ = read(source.replace(was, now)) catch e { return e.message }
  "accepted"
}

test light_refusal {
  `["west"]`, "[]"                                  => "light zebra needs an entrance in its from"
  `["west"]`, `["west", "east"]`                    => "light zebra is for east, but no flow enters by that gate"
  `["west"]`, `["up"]`                              => "light zebra is for up, but no flow enters by that gate"
  "[[16, 40]]", "[[16, 16]]"                        => "light zebra's times must rise"
  "[[16, 40]]", "[[1, 16], [16, 40]]"               => "light zebra's times must rise"
  "[[16, 40]]", "[[20, 30], [1, 2]]"                => "light zebra's times must rise"
  "[[16, 40]]", "[[16, 45]]"                        => "light zebra's times must be from 0 to its cycle"
  "[[16, 40]]", "[[-1, 40]]"                        => "light zebra's times must be from 0 to its cycle"
  "[[16, 40]]", "[[16, 1e300]]"                     => "light zebra's times must be within a day of 0"
  "[[16, 40]]", "[]"                                => "accepted"
  `[[16, 40]], "cycle": 40`, "[[-9, 99]]"           => "accepted"
  `[[16, 40]], "cycle": 40`, `[[0, 1]], "cycle": 1` => "accepted"
  `"cycle": 40`, `"cycle": 0.99`                    => "light zebra's cycle must be from 1 second to a day"
  `"cycle": 40`, `"cycle": -1e300`                  => "light zebra's cycle must be from 1 second to a day"
}

test "two lights can't have one name" {
  expect light_refusal(zebra, "{zebra}, {zebra}") == "two lights are named zebra"
}

fn line_refusal(line: Str) -> Text { light_refusal("[[10, 0], [10, 3]]", line) }

test line_refusal {
  "[[10, 0.1], [10, 2.9]]"   => "accepted"
  "[[5, -50], [15, 50]]"     => "accepted"
  "[[2, 0], [18, 3]]"        => "accepted"
  "[[10, 0], [10, 2.89]]"    => "light zebra's line ends on the road, over 0.1 m from a kerb"
  "[[10, 0.11], [10, 9]]"    => "light zebra's line ends on the road, over 0.1 m from a kerb"
  "[[10, 4], [10, 9]]"       => "light zebra's line misses the road"
  "[[10, 3], [10, 9]]"       => "light zebra's line misses the road"
  "[[5, 0], [15, 0]]"        => "light zebra's line misses the road"
  "[[5, 0.05], [5, 0.05]]"   => "light zebra's line misses the road"
  "[[1.99, 0], [5, 3]]"      => "light zebra's line comes within 2 m of gate west"
  "[[18.01, 0], [18.01, 3]]" => "light zebra's line comes within 2 m of gate east"
}

test "a light's line may end at an island, but one that's all on an island misses the road" {
  road = Road { length: 48.0, width: 18.0, islands: "[[22, 8], [28, 8], [28, 10], [22, 10]]" }
  with_line = road.json("\"seconds\": 1, {samples.both_ways(220)}, \"lights\": [{zebra}]")
  expect read(with_line.replace("[[10, 0], [10, 3]]", "[[24, 10], [24, 18]]")).lights.size == 1
  expect read(with_line.replace("[[10, 0], [10, 3]]", "[[24, 8], [24, 10]]")) fails Mistake {
    message: "light zebra's line misses the road",
  }
}

// What's said about the crossing scene once its second flow has these cues.
fn cue_refusal(times: Str) -> Text {
  refusal(`"to": "west"`, "\"to\": \"west\", \"cues\": {times}")
}

test cue_refusal {
  "[]"                              => "accepted"
  "[-86400, 0, 0.000000001, 86400]" => "accepted"
  "[3, 3]"                          => "the cues of flows[1], from east to west, must rise"
  "[1, 900, 800]"                   => "the cues of flows[1], from east to west, must rise"
  "[3, 3.0000000001]"               => "the cues of flows[1], from east to west, must rise"
  "[3, 86400.001]"                  => "the cues of flows[1], from east to west, must be within a day of 0"
  "[-86401, 3]"                     => "the cues of flows[1], from east to west, must be within a day of 0"
  "[1e300]"                         => "the cues of flows[1], from east to west, must be within a day of 0"
  `["NaN"]`                         => "the cues of flows[1], from east to west, must be within a day of 0"
}

test "a flow with cues still needs a rate" {
  expect refusal(`"per_minute": 220`, `"cues": [1]`).contains("per_minute")
}
