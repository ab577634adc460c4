import vectors { vec2 }
import ./footage
import ./geometry { Segment, Vector }
import ./samples { both_ways, clean_take, filmed, flow, one_way, reviewed, winding_road }
import ./scene { Scene }

// The middle of a road. Each leg turns right by some degrees, and goes on for some meters.
fn course(legs: [(Int, Int)]) -> List<Vector> {
  var points: List<Vector> = [vec2(0.0, 0.0)], heading = 0.0
  for (turn, length) in legs {
    heading += F64(turn).to_radians()
    points.push(points[points.size - 1] + vec2(heading.cos(), heading.sin()) * F64(length))
  }

  points
}

// The middle of a 7 m corner whose outer kerbs are this long.
fn square_corner(length: F64) -> List<Vector> {
  [vec2(0.0, 3.5), vec2(length - 3.5, 3.5), vec2(length - 3.5, length)]
}

test "a corner, a slight bend, a curve and an S-bend each carry 36 a minute both ways" {
  set_time_limit(120s)
  middle = each(
    square_corner(30.0),
    course([(0, 25), (-45, 25)]),
    course([(0, 15), (15, 4), (15, 4), (15, 4), (15, 4), (15, 4), (15, 15)]),
    course([(0, 17), (60, 16), (-60, 17)]),
  )

  staged = winding_road(middle, 7.0, "\"seconds\": 120, \"seed\": {each(1..=5)}, {both_ways(36)}")
  (frames, review) = reviewed(staged)
  expect frames[frames.size - 1].counts.sum(count => count.gone) >= 120
  expect review.queues.is_empty() and review.overlaps.is_empty()
}

test "a bend has room to spare, since riders go through it in single file" {
  set_time_limit(120s)
  middle = each(course([(0, 25), (45, 25)]), course([(0, 21), (90, 7), (-90, 21)]))
  staged = winding_road(middle, 7.0, "\"seconds\": 120, \"seed\": {each(1..=3)}, {both_ways(50)}")
  (frames, review) = reviewed(staged)
  expect frames[frames.size - 1].counts.sum(count => count.gone) >= 170
  expect review.queues.is_empty()
}

test "light traffic meets in a corner with no jam" {
  rest = `"seconds": 82, "seed": 12, "close_shave": 0.01, ` + both_ways(8)
  expect clean_take(winding_road(square_corner(20.0), 7.0, rest)) == [(1, 10), (1, 10)]
}

test "light traffic meets in a slight bend with no jam" {
  rest = `"seconds": 90, "seed": 176, "close_shave": 0.01, ` + both_ways(8)
  middle = [vec2(0.0, 0.0), vec2(15.0, 0.0), vec2(26.0, -11.0)]
  expect clean_take(winding_road(middle, 7.0, rest)) == [(1, 11), (1, 11)]
}

// Everywhere that the scene's scooters are seen.
fn places_in(staged: Scene) -> List<Vector> {
  frames = filmed(staged)
  expect frames[frames.size - 1].counts[0].gone > 0
  footage.tracks(frames).flat_map(track => track.poses.map(pose => pose.disc.center()))
}

// How far the place is below the middle of a road that always heads east.
fn below(middle: [Vector], place: Vector) -> F64 {
  next = middle[1..middle.size - 1].count(point => point.x < place.x) + 1
  leg = Segment { from: middle[next - 1], to: middle[next] }
  leg.direction().cross(place - leg.from)
}

type Width = Int where 6 <= it <= 14
type Heading = Int where -45 <= it <= 45  // in degrees
type Straight = Int where 1 <= it <= 15
type Legs = List<(Heading, Straight)> where 2 <= it.size <= 5

// Each leg is its straight, and what the turns at its ends take up of a road this wide.
fn drawn_course(legs: Legs, width: Width) -> List<Vector> {
  turns = List.filled_by(legs.size, i => legs[i].0 - if i == 0 { 0 } else { legs[i - 1].0 }) + [0]
  taken = turns.map(turn => (width * turn.abs()).ceil_div(180))
  course(List.filled_by(legs.size, i => (turns[i], taken[i] + legs[i].1 + taken[i + 1])))
}

// Nobody arrives in the flow that comes the other way, so each rider has the road to herself.
fn expect_keeping_right(middle: [Vector], width: Int, seed: Int, speed: Int = 5) {
  for (from, to, side) in [("west", "east", 1.0), ("east", "west", -1.0)] {
    staged = winding_road(middle, F64(width), """
      "seconds": 70, "fps": 12, "seed": {seed}, "flows": [
        \{"from": "{from}", "to": "{to}", "per_minute": 2, "speed": {speed}}, {flow(to, from, 0)}
      ]
      """)
    for place in places_in(staged) { expect below(middle, place) * side > 0.0 }
  }
}

test "on any winding two-way road, a lone rider stays right of the middle" (
  legs: Legs,
  width: Width,
  seed: Int,
) {
  set_time_limit(120s)
  expect_keeping_right(drawn_course(legs, width), width, seed)
}

test "a rider doesn't clip the middle of a bend that's just inside a gate" {
  expect_keeping_right(drawn_course([(-19, 1), (45, 2), (0, 2), (0, 4), (0, 4)], 6), 6, 6)
  expect_keeping_right(drawn_course([(0, 5), (41, 11), (-43, 1)], 13), 13, 0)
}

test "a fast rider slows for a sharp turn, and doesn't swing out over the middle" {
  expect_keeping_right(course([(-45, 25), (90, 25)]), 7, 1, speed: each(8, 12))
}

// How near the scooters come to the inside of a square corner with 20 m outer kerbs.
fn nearest_to_inside(flows: Str) -> F64 {
  staged = winding_road(square_corner(20.0), 7.0, "\"seconds\": 60, \"flows\": [{flows}]")
  places_in(staged).map(place => distance(place, vec2(13.0, 7.0))).min() else panic("no scooters")
}

test "only one-way traffic cuts a corner that's on its left" {
  expect nearest_to_inside(flow("east", "west", 4)) < 2.5
  expect nearest_to_inside("{flow("east", "west", 4)}, {flow("west", "east", 0)}") > 4.3
}

test "a via line on the wrong side of a two-way bend is followed" {
  via = each("[[13, 7], [16.5, 3.5]]", "[[13, 7], [13, 3.5]]", "[[16.5, 9], [13, 9]]")
  sent_left = `{"from": "east", "to": "west", "per_minute": 4, "via": [` + via + "]}"
  expect nearest_to_inside("{sent_left}, {flow("west", "east", 0)}") < 2.7
}

test "a bend is two-way even if each direction has gates of its own" {
  staged = scene.read("""
    \{"seconds": 60, "street": \{
      "outline": [[0, 0], [20, 0], [20, 20], [16.5, 20], [13, 20], [13, 7], [0, 7], [0, 3.5]],
      "gates": \{
        "a": [[20, 20], [16.5, 20]], "b": [[0, 0], [0, 3.5]],
        "c": [[0, 7], [0, 3.5]], "d": [[13, 20], [16.5, 20]]
      }
    }, "flows": [{flow("a", "b", 4)}, {flow("c", "d", 0)}]}
    """)
  expect places_in(staged).all(place => place.x > 16.5 or place.y < 3.5)
}

test "light one-way traffic gets round any corner of an alley" {
  set_time_limit(120s)
  middle = course([(0, 20), (each(90, -90, 45, -45), 20)])
  staged = winding_road(middle, F64(each(11..=17)) / 5.0, `"seconds": 120, ` + one_way(20))
  expect clean_take(Scene { ..staged, close_shave: 0.01 })[0].1 >= 35
}
