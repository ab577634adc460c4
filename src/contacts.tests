import ./samples { frame_of, short_road }

fn street() -> Street { short_road(7.0, `"seconds": 1, "flows": []`).street }

// A coarse grid, so that exact touches and exact coincidences both come up.
type Step = Int where 0 <= it <= 30
type Places = List<(Step, Step)> where it.size <= 4
type Shots = List<(Places, Places)> where it.size <= 4

fn to_millimeters(places: Places) -> List<(Int, Int)> {
  places.map(((x, y)) => (5000 + x * 100, 500 + y * 100))
}

test "the overlaps are those that a plain search finds, each listed once" (shots: Shots) {
  var frames = List<Frame>(), expected = List<(Size, Subject, Subject)>()
  for number, (scooters, walkers) in shots {
    frames.push(frame_of(to_millimeters(scooters), to_millimeters(walkers)))
    var everyone = List<(Subject, (Step, Step), Int)>()
    for i, place in scooters {
      everyone.push((:scooter(i + 1), place, 8))
      if 5 + place.1 < 8 { expected.push((number, :scooter(i + 1), :kerb)) }
    }

    for i, place in walkers { everyone.push((:walker(i), place, 3)) }
    for i, (first, (x, y), radius) in everyone {
      for (second, (other_x, other_y), other_radius) in everyone[i + 1..] {
        if (x - other_x).pow(2) + (y - other_y).pow(2) < (radius + other_radius).pow(2) {
          expected.push((number, first, second))
        }
      }
    }
  }

  found = overlaps(street(), frames).map(contact => (contact.frame, contact.first, contact.second))
  expect found.size == expected.size and expected.all(overlap => found.has(overlap))
  expect found.map(overlap => overlap.0).is_sorted()
}

test "a close shave is one entry from its first frame to its last, with its closest moment" {
  gaps = [250, 249, 100, 200, 300, -50]
  frames = gaps.map(gap => frame_of([(5000, 3000), (9000, 3000)], [(10_100 + gap, 3000)]))
  shaves = close_shaves(frames, 250)
  expect shaves.map(
    shave => (shave.span.first, shave.span.last, shave.closest.frame, shave.closest.gap)
  ) == [(1, 3, 2, 0.1), (5, 5, 5, -0.05)]
  expect shaves.all(
    shave => shave.closest.first == :scooter(2) and shave.closest.second == :walker(0)
  )
}

test "two scooters can have a close shave, but two walkers can't" {
  shaves = close_shaves([frame_of([(5000, 3000), (6700, 3000)], [(0, 0), (700, 0)])], 250)
  expect shaves.map(shave => (shave.closest.first, shave.closest.second))
    == [(:scooter(1), :scooter(2))]
}

test "a scooter that just touches a kerb doesn't overlap it, on either side of the road" {
  expect overlaps(street(), [frame_of([(5000, 800), (9000, 6200)])]).is_empty()
  expect overlaps(street(), [frame_of([(5000, 799), (9000, 6201)])]).size == 2
}
