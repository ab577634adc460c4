import vectors { vec2 }
import ./geometry { Vector }
import ./review { Review }
import ./samples { both_ways, clean_take, winding_road }
import ./simulation

// The middle of a road. Each leg turns right by some degrees, and goes on for some meters.
fn course(legs: [(Int, Int)]) -> List<Vector> {
  var points: List<Vector> = [vec2(0.0, 0.0)], heading = 0.0
  for (turn, length) in legs {
    heading += F64(turn).to_radians()
    points.push(points[points.size - 1] + vec2(heading.cos(), heading.sin()) * F64(length))
  }

  points
}

// The middle of a 7 m corner whose outer kerbs are this long.
fn square_corner(length: F64) -> List<Vector> {
  [vec2(0.0, 3.5), vec2(length - 3.5, 3.5), vec2(length - 3.5, length)]
}

test "a corner, a slight bend, a curve and an S-bend each carry 36 a minute both ways" {
  set_time_limit(120s)
  middle = each(
    square_corner(30.0),
    course([(0, 25), (-45, 25)]),
    course([(0, 15), (15, 4), (15, 4), (15, 4), (15, 4), (15, 4), (15, 15)]),
    course([(0, 17), (60, 16), (-60, 17)]),
  )

  staged = winding_road(middle, 7.0, "\"seconds\": 120, \"seed\": {each(1..=5)}, {both_ways(36)}")
  frames = simulation.film(staged)
  review = Review.of(staged, frames)
  expect frames[frames.size - 1].counts.sum(count => count.gone) >= 120
  expect review.queues.is_empty() and review.overlaps.is_empty()
}

test "light traffic meets in a corner with no jam" {
  rest = `"seconds": 82, "seed": 12, "close_shave": 0.01, ` + both_ways(8)
  expect clean_take(winding_road(square_corner(20.0), 7.0, rest)) == [(1, 10), (1, 10)]
}

test "light traffic meets in a slight bend with no jam" {
  rest = `"seconds": 90, "seed": 176, "close_shave": 0.01, ` + both_ways(8)
  middle = [vec2(0.0, 0.0), vec2(15.0, 0.0), vec2(26.0, -11.0)]
  expect clean_take(winding_road(middle, 7.0, rest)) == [(1, 11), (1, 11)]
}
