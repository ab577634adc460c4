import ./footage { Frame }
import ./samples { both_ways, filmed, flow, long_road, one_way, zebra }

// The first scooter's x in each frame that has it, in millimeters.
fn first_ride(frames: [Frame]) -> List<Int> {
  footage.tracks(frames)[0].poses.map(pose => pose.disc.x)
}

test "a rider brakes gently and pulls up within 2 m of a red line, at any speed" {
  (speed, x) = (each(1, 5, 30), each(2, 4, 20, 38))
  light = zebra(x, `"red": [[0, 99]]`)
  ride =
    first_ride(filmed(long_road(3.0, [`"seconds": 90, "fps": 4`, one_way(2, speed: speed), light])))
  expect x * 1000 - 2000 <= ride[ride.size - 1] <= x * 1000 - 800

  // At 6 m/s², each step would be 375 mm shorter than the one before.
  for at in 2..ride.size {
    expect (ride[at] - 2 * ride[at - 1] + ride[at - 2]).abs() <= 380
  }
}

test "a rider moves off within a second of the green" {
  light = zebra(20, `"red": [[-60, 0]]`)
  ride = first_ride(filmed(long_road(3.0, [`"seconds": 2, "warm_up": 60`, one_way(2), light])))
  expect ride[0] < 19_200 and ride[24] > 20_000
}

test "a light that's always green, or is for other scooters, changes no ride" {
  light = each(zebra(20, `"red": []`), zebra(20, `"red": [[0, 99]]`).replace("west", "east"))
  flows = "\"flows\": [{flow("west", "east", 90)}, {flow("east", "west", 0)}]"
  (lit, unlit) =
    (long_road(9.0, [`"seconds": 12`, flows, light]), long_road(9.0, [`"seconds": 12`, flows]))
  expect filmed(lit).map(frame => frame.scooters) == filmed(unlit).map(frame => frame.scooters)
}

test "nobody crosses on a green that no frame shows" {
  light = zebra(4, `"red": [[0, 0.01], [0.99, 1]], "cycle": 1`)
  frames = filmed(long_road(3.0, [`"seconds": 30, "fps": 1`, one_way(6), light]))
  expect frames.all(frame => frame.scooters.all(pose => pose.disc.x <= 3200))
}

type Speed = Int where 1 <= it <= 30
type FrameRate = Int where 1 <= it <= 60
type PerMinute = Int where 20 <= it <= 300
type Along = Int where 2 <= it <= 20
type Tenths = Int where 5 <= it <= 50

// A cart runs through the queue from behind, and would push it over the line.
fn expect_no_crossing(
  seed: Int,
  speed: Int,
  fps: Int,
  per_minute: Int,
  x: Int,
  red: Int,
  green: Int,
) {
  frames = filmed(long_road(5.0, [
    "\"seconds\": 10, \"fps\": {fps}, \"seed\": {seed}",
    one_way(per_minute, speed: speed),
    zebra(x, "\"red\": [[0, {F64(red) / 10.0}]], \"cycle\": {F64(red + green) / 10.0}"),
    `"walkers": [{"name": "cart", "radius": 2, "path": [[5, -4, 2.5], [10, 24, 2.5]]}]`,
  ]))

  is_red = List.filled_by(frames.size, at => at * 10 % ((red + green) * fps) < red * fps)
  for track in footage.tracks(frames) {
    over = track.poses.find_where(pose => pose.disc.x >= x * 1000) else continue
    expect not (is_red[track.first_frame + over - 1] and is_red[track.first_frame + over])
  }
}

test "nobody crosses on red, however fast, crowded or seldom filmed" (
  seed: Int,
  speed: Speed,
  fps: FrameRate,
  per_minute: PerMinute,
  x: Along,
  red: Tenths,
  green: Tenths,
) {
  set_time_limit(120s)
  expect_no_crossing(seed, speed, fps, per_minute, x, red, green)
}

test "a rider who is pushed back over the line between two frames is still bound by it" {
  expect_no_crossing(0, speed: 2, fps: 2, per_minute: 20, x: 5, red: 25, green: 12)
}

test "a rider doesn't ride onto the line just before the red, if there's no room beyond it" {
  frames = filmed(long_road(3.0, [
    `"seconds": 30, "fps": 4`,
    one_way(40),
    zebra(20, "\"red\": [[{F64(each(24..=40)) / 4.0}, 30]]"),
    `"walkers": [{"name": "Lan", "path": [[0, 26, 1.5]]}]`,
  ]))

  for frame in frames.filter(frame => frame.lights[0].is_red) {
    expect frame.scooters.all(pose => pose.since_held != 0 or pose.disc.x <= 19_200)
  }
}

test "a green of one second lets the front rider go" {
  light = zebra(20, `"red": [[-60, 0], [1, 9]]`)
  frames = filmed(long_road(3.0, [`"seconds": 3, "warm_up": 60`, one_way(2), light]))
  expect frames[0].lights[0].crossed == 0 and frames[24].lights[0].crossed == 1
}
