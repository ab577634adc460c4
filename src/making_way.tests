import ./samples { both_ways, filmed, long_road, one_way, reviewed, zebra }
import ./scene { Scene }

// The line is at x = 30 m and is always red, and a queue has formed by frame 0.
fn queued(width: F64, flows: Str, path: Str) -> Scene {
  long_road(width, [
    `"seconds": 20, "warm_up": 20, "fps": 6`,
    flows,
    zebra(30, `"red": [[-20, 20]]`),
    "\"walkers\": [\{\"name\": \"Lan\", \"path\": [{path}]}]",
  ])
}

test "the queue opens for a walker who crosses anywhere in it, and closes again" {
  set_time_limit(120s)
  (width, flows) = each((3.0, one_way(15)), (7.0, one_way(30)), (7.0, both_ways(15)))
  x = each(24.0, 26.0, 27.5, 28.5, 29.0, 30.0, 31.0)
  (from, to) = each((-0.5, width + 2.0), (width + 0.5, -2.0))
  staged = queued(width, flows, "[4, {x}, {from}], [11, {x}, {to}]")
  (frames, review) = reviewed(staged)
  expect review.overlaps.is_empty()

  // An oncoming rider dodges her as on any road, which may be a close shave. Nobody else has one.
  for shave in review.close_shaves {
    expect frames[shave.closest.frame].scooters.any(pose => {
      pose.origin.flow() == 1
        and [shave.closest.first, shave.closest.second].has(:scooter(pose.number))
    })
  }

  expect frames.all(
    frame => frame.scooters.all(pose => pose.origin.flow() == 1 or pose.disc.x <= 29_200)
  )
  expect frames[119].scooters.any(pose => pose.origin.flow() == 0 and pose.disc.x >= 28_000)
}

test "nobody stirs for a walker who crosses on the line" {
  frames = filmed(queued(7.0, one_way(30), "[4, 30, -2], [11, 30, 9]"))
  expect frames.all(frame => frame.scooters[..3] == frames[0].scooters[..3])
}

test "riders wait behind a walker who stands in their half, and not beside her in the other" {
  frames = filmed(queued(7.0, both_ways(10), "[0, {each(26.0, 28.0, 30.0)}, 5.5]"))
  waiting = frames[119].scooters.filter(pose => pose.origin.flow() == 0)[..3]
  expect waiting == frames[90].scooters.filter(pose => pose.origin.flow() == 0)[..3]
  expect waiting.all(pose => pose.disc.y >= 4300 and pose.heading.abs() < 15.0)
}

test "riders go round a walker who stands well short of the line" {
  frames = filmed(queued(7.0, both_ways(3), "[0, 18, 5.5]"))
  expect frames[119].scooters.any(pose => pose.origin.flow() == 0 and pose.disc.x >= 28_000)
}
