import ./footage { Frame, Pose }
import ./samples { both_ways, filmed, long_road, one_way, reviewed, zebra }
import ./scene { Scene }

// The line is at x = 30 m, and is red until frame 120, at four frames a second.
fn red_road(width: F64, fields: [Str]) -> Scene {
  light = zebra(30, `"red": [[0, 30]]`)
  long_road(width, ["\"seconds\": 36, \"fps\": 4, {light}", fields.join(", ")])
}

// The eastbound scooters that were on screen 20 s before the last red frame, as they are in this
// one.
fn early_comers(frames: [Frame], number: Size) -> List<Pose> {
  frames[number].scooters.filter(pose => {
    pose.origin.flow() == 0 and frames[39].scooters.any(early => early.number == pose.number)
  })
}

type Width = Int where 45 <= it <= 160  // in tenths of a meter

test "riders line up, stand still facing ahead in their own half, and move off on green" (
  seed: Int,
  tenths: Width,
  is_two_way: Bool,
) {
  set_time_limit(120s)
  flows = if is_two_way { both_ways(20) } else { one_way(20) }
  staged = red_road(F64(tenths) / 10.0, ["\"seed\": {seed}", flows])
  frames = filmed(staged)
  waiting = early_comers(frames, 119)
  expect waiting.size >= 3 and waiting.any(pose => pose.disc.x >= 28_000)
  expect early_comers(frames, 100) == waiting
  for at, pose in waiting {
    expect pose.since_held == 0 and pose.disc.x <= 29_200 and pose.heading.abs() < 10.0
    expect not is_two_way or pose.disc.y - 800 >= tenths * 50
    expect pose.disc.x < 28_000 or early_comers(frames, 124)[at].disc.x > pose.disc.x + 1000
  }

  (_, review) = reviewed(Scene { ..staged, frame_count: 120 })
  expect review.jams.is_empty() and review.close_shaves.is_empty()
}

test "as many wait abreast as there's room for" {
  (width, flows, abreast) = each(
    (3.0, one_way(30), 1),
    (4.0, one_way(30), 2),
    (7.0, one_way(40), 3),
    (7.0, both_ways(20), 1),
    (12.0, both_ways(40), 3),
  )

  frames = filmed(red_road(width, [flows]))
  expect frames[119].scooters.count(pose => pose.origin.flow() == 0 and pose.disc.x >= 28_000)
    == abreast
}

test "a queue that reaches its entrance waits there, and is listed" {
  staged = red_road(3.0, [one_way(60)])
  (frames, review) = reviewed(Scene { ..staged, frame_count: 120 })
  expect frames[119].lights[0].held == frames[119].scooters.size
  expect review.queues.size == 1 and review.jams.is_empty() and review.close_shaves.is_empty()
}
