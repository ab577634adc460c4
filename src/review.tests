import ./samples { jams_clear_within, reviewed }

const crossing: Str = embed "../scenes/crossing.json"

test "Lan crosses the river untouched, and it keeps flowing" {
  set_time_limit(120s)
  staged = Scene { ..scene.read(crossing), seed: each(1..=4) }
  (frames, review) = reviewed(staged)
  expect review.overlaps.is_empty()
  expect review.close_shaves.all(shave => shave.closest.second is :scooter(_))
  expect frames.all(frame => frame.scooters.size > 55)
  expect frames[frames.size - 1].counts.all(count => count.gone > 95)

  // It wouldn't be much of a crossing if nobody came near her.
  expect frames.any(
    frame => frame.scooters.any(pose => pose.disc.is_within(1000, frame.walkers[0]))
  )
}

const crossroads: Str = embed "../scenes/crossroads.json"

test "lights keep a busy crossroads flowing" {
  set_time_limit(240s)
  staged = Scene { ..scene.read(crossroads), seed: each(1..=5) }
  (frames, review) = reviewed(staged)
  expect frames[frames.size - 1].counts.sum(count => count.gone) >= 340
  expect review.overlaps.is_empty()
  expect jams_clear_within(5.0, staged, review)
}
