import ./footage
import ./samples { filmed, flow, long_road, one_way, zebra }

// The line is at x = 20 m, and these are in millimeters.
fn held_among(xs: [Int]) -> List<Size> {
  discs = xs.map(x => Disc { x, y: 1000, radius: 800 })
  held_at(geometry.segment(20.0, 0.0, 20.0, 7.0), discs).sorted()
}

test "a scooter is held at exactly 4 m from the line, or from one that's held" {
  expect held_among([8000, 12_000, 3999, 16_000]) == [0, 1, 3]
  expect held_among([15_999, 14_000]).is_empty()
}

type Place = Int where 0 <= it <= 19

test "in single file, those before the first gap of over 4 m are held" (places: List<Place>) {
  var last = 20
  for place in places.sorted().reversed() {
    if last - place <= 4 { last = place }
  }

  held = held_among(places.map(place => place * 1000))
  expect held.size == places.count(place => place >= last) and held.all(at => places[at] >= last)
}

test "a hold in the warm-up is remembered" {
  light = zebra(20, `"red": [[-60, -0.5]]`)
  frames = filmed(long_road(3.0, [`"seconds": 1, "warm_up": 60`, one_way(2), light]))
  expect frames[0].scooters[0].since_held == 13 and frames[23].scooters[0].since_held == 36
}

test "a scooter that has crossed the line isn't held by it" {
  frames = filmed(long_road(3.0, [
    `"seconds": 1, "warm_up": 60`,
    one_way(1),
    zebra(20, `"red": [[-1, 9]]`),
    `"walkers": [{"name": "Lan", "path": [[0, 24, 1.5]]}]`,
  ]))

  expect frames[0].lights == [footage.Lamp { is_red: true, held: 0, crossed: 1 }]
  expect frames[0].scooters[0].disc.x < 24_000 and frames[0].scooters[0].since_held is none
}
