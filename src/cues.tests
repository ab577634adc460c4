import ./disc { Disc }
import ./footage { Frame }
import ./report
import ./samples { Road, cued_flow, filmed, flow, on_cue, one_way, reviewed, short_road }

// The frame in which each of a flow's scooters is first seen.
fn entries(frames: [Frame], of_flow: Size = 0) -> List<Size> {
  footage.tracks(frames)
    .filter(track => track.poses[0].origin.flow() == of_flow)
    .map(track => track.first_frame)
}

fn entries_at(fps: F64, times: Str) -> List<Size> {
  entries(filmed(short_road(7.0, "\"seconds\": 4, \"fps\": {fps}, {on_cue(times)}")))
}

test entries_at {
  25.0, "[0.279999999]"                             => [7]
  25.0, "[0.28]"                                    => [7]
  25.0, "[0.2800000004]"                            => [7]
  25.0, "[0.280000001]"                             => [8]
  24.0, "[0.041666667]"                             => [1]
  24.0, "[0.041666668]"                             => [2]
  29.97, "[1, 3]"                                   => [30, 90]
  1000.0, "[2.007]"                                 => [2007]
  1.0, "[0, 3]"                                     => [0, 3]
  1.0, "[-86400, -0.000000001, 3.000000001, 86400]" => []
}

type Hundredths = Int where -150 <= it <= 450
type Times = List<Hundredths> where it.size <= 12
type FrameRate = Int where 1 <= it <= 30
type PerMinute = Int where 0 <= it <= 600

fn as_json(times: [Hundredths]) -> Text {
  "{Set.of(times).keys().sorted().map(time => F64(time) / 100.0)}"
}

test "each cue adds one arrival in its frame, and the others arrive as before" (
  times: Times,
  fps: FrameRate,
  per_minute: PerMinute,
  has_warm_up: Bool,
  seed: Int,
) {
  set_time_limit(120s)
  warm_up = if has_warm_up { 1 } else { 0 }
  rest = "\"seconds\": 4, \"warm_up\": {warm_up}, \"fps\": {fps}, \"seed\": {seed}"
  plain = filmed(short_road(4.0, "{rest}, {one_way(per_minute)}"))
  for at, frame in filmed(short_road(4.0, "{rest}, {one_way(per_minute, as_json(times))}")) {
    due = Set.of(times).count(time => -100 * warm_up <= time and time * fps <= 100 * at)
    expect frame.counts[0].arrived == plain[at].counts[0].arrived + due

    // Until a cue is due, it changes nothing at all.
    if due == 0 { expect frame == plain[at] }
  }
}

test "a cued scooter waits for a walker to leave the gate" {
  frames = filmed(short_road(2.5, """
    "seconds": 4, "fps": 10, {on_cue("[1]")},
    "walkers": [\{"name": "Lan", "path": [[2, 0.5, 1.25], [2.1, 0.5, -3]]}]
    """))
  expect frames.map(frame => frame.counts[0].waiting == 1)
    == List.filled_by(40, at => 10 <= at <= 20)
  expect entries(frames) == [21]
}

test "a cued scooter goes ahead of a queue at its gate, by any of the gate's names" {
  alley = Road { length: 20.0, width: 2.5, more_gates: `"home": [[0, 0], [0, 2.5]]` }
  staged = alley.scene("""
    "seconds": 4, "fps": 10,
    "flows": [{flow("west", "east", 300)}, {cued_flow(each("west", "home"), "east", "[2.1]")}],
    "walkers": [\{"name": "Lan", "path": [[2, 0.5, 1.25], [2.1, 0.5, -3]]}]
    """)
  frames = filmed(staged)
  expect frames[20].counts[0].waiting == 10
  expect entries(frames, of_flow: 1) == [21]
}

type Width = Int where 4 <= it <= 12

// Whether a scooter fits in the right half of the west gate, with a step of the search to spare.
fn has_room_at_west(frame: Frame, width: Width) -> Bool {
  for y in width * 500 + 1000..=width * 1000 - 1000 by 10 {
    spot = Disc { x: 100, y, radius: 800 }
    if frame.discs().all(other => spot.gap_to(other) >= 0.52) { return true }
  }

  false
}

test "a cued scooter is never early, and is late only while it has no room" (
  times: Times,
  width: Width,
  eastward: PerMinute,
  westward: PerMinute,
  has_light: Bool,
  seed: Int,
) {
  set_time_limit(120s)
  lights = if has_light { samples.zebra(4, `"red": [[0, 3]]`) } else { `"lights": []` }
  frames = filmed(short_road(F64(width), """
    "seconds": 4, "fps": 10, "seed": {seed}, {lights},
    "flows": [
      {flow("west", "east", eastward)}, {flow("east", "west", westward)},
      {cued_flow("west", "east", as_json(times))}
    ],
    "walkers": [\{"name": "Lan", "path": [[0, 1.5, {width + 1}], [5, 1.5, -1]]}]
    """))

  seen = entries(frames, of_flow: 2)
  for at, frame in frames {
    due = Set.of(times).count(time => 0 <= time <= 10 * at)
    entered = seen.count(first => first <= at)
    expect entered == due or (entered < due and not has_room_at_west(frame, width))
  }
}

test "a cued scooter makes its frame though a walker is about to cross its way" (seed: Int) {
  frames = filmed(short_road(2.5, """
    "seconds": 4, "fps": 10, "seed": {seed}, {on_cue("[1]")},
    "walkers": [\{"name": "Lan", "path": [[0, 2, -1], [5, 2, 4]]}]
    """))
  expect entries(frames) == [10]
  expect frames[10..].all(frame => frame.scooters[0].disc.gap_to(frame.walkers[0]) > 0.0)
}

test "as many as fit abreast enter in one frame, and the next waits" (seed: Int) {
  (width, abreast) = each((4.0, 1), (4.2, 2), (6.3, 3))
  frames = filmed(short_road(width, """
    "seconds": 3, "fps": 10, "seed": {seed}, {on_cue("[0.01, 0.02, 0.03, 0.04]")}
    """))
  expect (frames[1].counts[0].on_screen, frames[1].counts[0].waiting) == (abreast, 4 - abreast)
  expect entries(frames).size == 4
}

test "cued riders set off at speeds that vary within a fifth of their flow's" {
  times = "{List.filled_by(30, at => 5 * at)}"
  fast = one_way(0, times, speed: 10)
  rides = footage.tracks(filmed(short_road(7.0, "\"seconds\": 150, \"fps\": 10, {fast}")))
  speeds = rides.map(ride => ride.poses[0].disc.distance_to(ride.poses[10].disc))
  expect speeds.size == 30 and speeds.all(speed => 7.99 <= speed <= 12.01)
  expect speeds.any(speed => speed < 9.0) and speeds.any(speed => speed > 11.0)
}

test "a cue doesn't change the rides of those who never meet its scooter" {
  plain = filmed(short_road(7.0, `"seconds": 40, "warm_up": 0.5, ` + one_way(2, "[]")))
  frames = filmed(short_road(7.0, `"seconds": 40, "warm_up": 0.5, ` + one_way(2, "[-0.5]")))
  expect not entries(plain).is_empty()
  expect frames[120..].map(frame => frame.discs()) == plain[120..].map(frame => frame.discs())
}

test "the report lists exactly the cues that are due in the shot and miss their frame" (
  times: [Times; 3],
  width: Width,
  fps: FrameRate,
  per_minute: PerMinute,
  has_warm_up: Bool,
  has_light: Bool,
  seed: Int,
) {
  set_time_limit(120s)
  gates = [("east", "west"), ("west", "east"), ("west", "east")]
  flows = List.filled_by(3, at => cued_flow(gates[at].0, gates[at].1, as_json(times[at])))
  lights = if has_light { samples.zebra(4, `"red": [[0, 3]]`) } else { `"lights": []` }
  warm_up = if has_warm_up { 1 } else { 0 }
  staged = short_road(F64(width), """
    "seconds": 4, "warm_up": {warm_up}, "fps": {fps}, "seed": {seed}, {lights},
    "flows": [{flows.join(", ")}, {flow("west", "east", per_minute)}],
    "walkers": [\{"name": "Lan", "path": [[0, 1, -1], [4, 1, {width - 1}]]}]
    """)
  (frames, review) = reviewed(staged)

  // Nobody gets across in so short a warm-up, so a flow's scooters are all seen, in their cues'
  // order.
  var late = List<(Int, Text)>()
  for at, (gate, _) in gates {
    seen = entries(frames, of_flow: at)
    for turn, time in Set.of(times[at]).keys().sorted().filter(time => time >= -100 * warm_up) {
      due = (time * fps).ceil_div(100)
      if not (0 <= due < frames.size) or seen.get(turn) == due { continue }
      outcome = seen.get(turn).map(first => "on screen in frame {first}") else "still waiting"
      late.push((due, "  {gate}: due in frame {due}, {outcome}\n"))
    }
  }

  lines = late.sorted_by(((due, _)) => due).map(((_, line)) => line).join("")
  text = report.write(staged, frames, review)
  if late.is_empty() {
    expect not text.contains("Late cues")
  } else {
    expect text.contains("\n\nLate cues: {late.size}\n{lines}\nClose shaves")
  }
}
