import vectors { vec2 }
import ./footage { Frame }
import ./samples {
  Road, both_ways, clean_take, cued_flow, filmed, jams_clear_within, long_road, on_cue, one_way,
  reviewed, winding_road,
}
import ./scene { Scene }

fn lan(path: Str, radius: F64 = 0.3) -> Text {
  "\"walkers\": [\{\"name\": \"Lan\", \"radius\": {radius}, \"path\": [{path}]}]"
}

test "a lone rider goes round the side of a walker that has room" {
  staged = long_road(7.0, [`"seconds": 60`, one_way(1), lan("[0, 20, 5]")])
  expect clean_take(staged) == [(0, 1)]
}

test "riders go both ways past a walker who pauses" {
  path = "[0, 20, 5], [89, 20, 5], [95, 20, -2]"
  staged = long_road(7.0, [`"seconds": 90, "seed": 6`, both_ways(2), lan(path)])
  expect clean_take(staged) == [(0, 3), (0, 3)]
}

test "riders pass a walker in the middle of a 5 m road" {
  staged = long_road(5.0, [`"seconds": 120, "seed": 28`, one_way(3), lan("[0, 20, 2.5]")])
  expect clean_take(staged) == [(1, 5)]
}

test "riders pass a walker on the pavement beside a 2.2 m alley" {
  staged = long_road(2.2, [`"seconds": 90`, one_way(2), lan("[0, 20, -0.3]")])
  expect clean_take(staged) == [(1, 2)]
}

// How near any scooter comes to any walker.
fn closest_pass(frames: [Frame]) -> F64 {
  var closest = F64.infinity()
  for frame in frames {
    for pose in frame.scooters {
      for disc in frame.walkers { closest = min(closest, pose.disc.gap_to(disc)) }
    }
  }

  closest
}

// These are in tenths of a meter.
type Radius = Int where 1 <= it <= 15
type Enough = Int where 22 <= it <= 50
type AnyRoom = Int where -30 <= it <= 50
type Along = Int where 80 <= it <= 360

type Phase = before_first_mark | pause | after_last_mark

// Where Lan is across a straight road, but for the room that each test gives her on one side. She
// leaves `other_room` on the other, which is negative if she's over the kerb.
data Stance { radius: Radius, other_room: AnyRoom, is_room_left: Bool }

fn meters(tenths: Int) -> F64 { F64(tenths) / 10.0 }

// A minute of traffic, on a road where she leaves `room`. `path_at` gives her path from her y.
fn Stance.scene(self, room: Int, flows: Str, seed: Int, path_at: fn(F64) -> Text) -> Scene {
  width = room + max(2 * @radius + @other_room, 0)
  y = if @is_room_left { room + @radius } else { width - room - @radius }
  walker = lan(path_at(meters(y)), meters(@radius))
  long_road(meters(width), ["\"seconds\": 60, \"seed\": {seed}", flows, walker])
}

data Spot { stance: Stance, room: Enough, x: Along, phase: Phase }

// Lan is on the spot throughout. `extra` is added to her room.
fn Spot.scene(self, flows: Str, seed: Int, extra: Int = 0) -> Scene {
  @stance.scene(@room + extra, flows, seed, y => {
    place = "{meters(@x)}, {y}"
    match @phase {
      :before_first_mark => "[62, {place}], [70, 20, -9]"
      :pause => "[-9, 20, -9], [0, {place}], [62, {place}], [70, 20, -9]"
      :after_last_mark => "[-9, 20, -9], [0, {place}]"
    }
  })
}

test "wherever a walker leaves 2.2 m, a lone rider passes with no jam, and widely if she can" (
  spot: Spot,
  seed: Int,
) {
  set_time_limit(120s)
  staged = spot.scene(one_way(1), seed)
  (frames, review) = reviewed(staged)
  expect review.jams.is_empty() and review.queues.is_empty() and review.overlaps.is_empty()
  expect closest_pass(frames)
    >= if max(spot.room, spot.stance.other_room) >= 25 { 0.65 } else { 0.25 }
}

// Expects traffic that keeps moving, and only by riding. Any queue is shorter than `queue_seconds`.
fn expect_flowing(staged: Scene, queue_seconds: Int = 0) {
  (frames, review) = reviewed(staged)
  expect jams_clear_within(5.0, staged, review)
  expect review.queues.all(queue => queue.span.last - queue.span.first < queue_seconds * 24)
  expect review.overlaps.is_empty()
  expect frames[frames.size - 1].counts.all(
    count => count.gone >= count.arrived - 6 and count.gone > 0
  )
  for track in footage.tracks(frames) {
    for at in 1..track.poses.size {
      expect track.poses[at - 1].disc.distance_to(track.poses[at].disc) < 0.32
    }
  }
}

test "wherever a walker leaves 2.2 m, 20 a minute pass with no jam of over 5 seconds" (
  spot: Spot,
  seed: Int,
) {
  set_time_limit(120s)
  expect_flowing(spot.scene(one_way(20), seed))
}

type TooLittle = Int where 7 <= it <= 18

test "where no scooter fits, riders wait well clear of a walker, and the jam is listed" (
  radius: Radius,
  left: TooLittle,
  right: TooLittle,
  seed: Int,
) {
  set_time_limit(120s)
  size = radius + 3
  walker = lan("[0, 20, {meters(left + size)}]", meters(size))
  fields = "\"seconds\": 30, \"seed\": {seed}"
  staged = long_road(meters(left + 2 * size + right), [fields, one_way(10), walker])
  (frames, review) = reviewed(staged)
  expect frames[frames.size - 1].counts[0].gone == 0 and closest_pass(frames) >= 0.25
  expect review.overlaps.is_empty() and review.jams.any(jam => jam.span.last == frames.size - 1)
}

test "two-way traffic keeps right of a walker, even if her other side is wider" {
  set_time_limit(120s)
  staged = long_road(each(5.0, 5.6, 7.0), [`"seconds": 60`, both_ways(20), lan("[0, 20, 2.5]")])
  expect_flowing(staged)
  for frame in filmed(staged) {
    for pose in frame.scooters.filter(pose => (pose.disc.x - 20_000).abs() < 500) {
      expect (pose.disc.y > 2500) == (pose.origin.flow() == 0)
    }
  }
}

test "riders find the one gap in a row of walkers" {
  rows = each([0.3, 3.2, 5.0, 7.0], [1.0, 3.0, 5.9, 7.5], [1.5, 3.0, 4.5, 5.5])
  walkers = rows.map(y => "\{\"name\": \"at {y}\", \"path\": [[0, 20, {y}]]}").join(", ")
  expect_flowing(long_road(8.0, [`"seconds": 60`, one_way(20), "\"walkers\": [{walkers}]"]))
}

test "a walker who sways a little still stands" {
  marks = List.filled_by(600, i => "[{F64(i) / 10.0}, 20, {2.5 + 0.02 * F64(i).sin()}]")
  expect_flowing(long_road(5.0, [`"seconds": 60`, one_way(20), lan(marks.join(", "))]))
}

test "a rider who has come to a stop goes round as soon as the walker leaves room" {
  path = "[0, 20, 2.1], [70, 20, 2.1], [71, 20, {each(1.7, 2.5)}]"
  staged = long_road(4.2, [`"seconds": 100`, one_way(2), lan(path)])
  (frames, review) = reviewed(staged)
  expect frames[70 * 24].counts[0].gone == 0 and frames[frames.size - 1].counts[0].gone >= 2
  expect not review.jams.is_empty() and review.jams.all(jam => jam.span.last < 80 * 24)
}

test "a rider who is caught beside a walker is left room to get out" {
  set_time_limit(120s)

  // Lan stops in front of two riders.
  straight = [vec2(0.0, 0.0), vec2(40.0, 0.0)]
  stopping = lan("[-6.74, 20, 14.1], [5.26, 20, 0.1]")
  expect_flowing(
    winding_road(straight, 4.8, "\"seconds\": 60, \"seed\": 2322, {one_way(20)}, {stopping}")
  )

  // She stands just round a bend, and a rider overshoots the gap.
  bend = [vec2(0.0, 0.0), vec2(20.0, 0.0), vec2(34.1421, 14.1421)]
  waiting = lan("[0, 22.4986, 1.2964]")
  expect_flowing(
    winding_road(bend, 3.3, "\"seconds\": 120, \"seed\": 2281, {one_way(20)}, {waiting}")
  )
}

test "a crowd on the pavement doesn't hold up a busy road" {
  set_time_limit(120s)
  crowd = List.filled_by(10, i => "\{\"name\": \"at {i}\", \"path\": [[0, {5 + 3 * i}, -1.2]]}")
  walkers = "\"walkers\": [{crowd.join(", ")}]"
  frames = filmed(long_road(7.0, [`"seconds": 1, "warm_up": 60`, one_way(200), walkers]))
  expect frames[0].counts[0].waiting <= 2 and frames[0].counts[0].gone >= 168
}

test "a river of scooters keeps flowing round a walker who stands in it" {
  set_time_limit(120s)
  walker = lan("[0, 20, {each(9.0, 14.0, 15.3, 16.2)}]")
  frames = filmed(long_road(18.0, [`"seconds": 1, "warm_up": 60`, both_ways(220), walker]))
  expect frames[0].counts.all(count => count.waiting <= 2 and count.gone >= 175)
}

test "riders use the other half of a two-way gate while a walker blocks theirs" {
  set_time_limit(120s)
  walker = lan("[0, {each(0.0, 0.5, 1.5, 38.5, 39.5, 40.0)}, 5.25]")
  staged = long_road(7.0, [`"seconds": 120`, both_ways(5), walker])
  (frames, review) = reviewed(staged)
  expect frames[frames.size - 1].counts.all(count => count.gone >= 9)
  expect review.overlaps.is_empty()

  // Both directions share half a gate, so one may have to wait for another.
  expect jams_clear_within(3.0, staged, review)
  expect review.queues.all(
    queue => queue.longest == 1 and queue.span.last - queue.span.first < 3 * 24
  )
}

test "no scooter enters a nook between its gate and a cart" {
  set_time_limit(120s)
  cart = lan("[0, {meters(each(24..=36))}, 3.5]", 1.5)
  expect_flowing(long_road(9.0, [`"seconds": 60`, one_way(20), cart]))
}

test "a via line is reached even with a cart standing on it" {
  flows = `"flows": [{"from": "west", "to": "east", "per_minute": 10, "via": [[[20, 0], [20, 4]]]}]`
  expect_flowing(long_road(9.0, [`"seconds": 60`, flows, lan("[0, 20, 2]", each(0.3, 1.5))]))
}

test "riders take the other side of an island while a walker blocks one" {
  road = Road { length: 20.0, width: 8.0, islands: "[[6, 3], [14, 3], [14, 5], [6, 5]]" }
  expect_flowing(road.scene("\"seconds\": 60, {one_way(20)}, {lan("[0, 10, 1.5]")}"))
}

// Random streets where a rider could aim for a place too near a walker to get to, circle a
// waypoint, or wait at her gate for a walker to move.
const awkward_walkers: Str = embed "../test/data/awkward_walkers.jsonl"

test "riders find their way past walkers in awkward streets" {
  lines = awkward_walkers.lines()
  staged = scene.read(lines[each(0..lines.size)])
  (frames, review) = reviewed(staged)
  expect frames[frames.size - 1].counts[0].gone >= 4
  expect jams_clear_within(5.0, staged, review)
}

test "a lone rider goes round a walker who strolls toward her, or ahead of her" {
  path = each("[0, 30, 5.5], [35, -5, 5.5]", "[0, 20, 5.5], [40, 40, 5.5]")
  staged = long_road(7.0, [`"seconds": 40, "seed": 5`, on_cue("[1]"), lan(path)])
  expect clean_take(staged) == [(0, 1)]
}

// These are in tenths of a meter, and of a meter a second.
type Ample = Int where 30 <= it <= 70
type Meeting = Int where 100 <= it <= 300
type Pace = Int where -15 <= it <= 15

// Lan passes `x` at `pace`, which is negative against the traffic.
data Stroll { stance: Stance, room: Ample, x: Meeting, pace: Pace }

// Lan is at `x` as a rider who was cued at 1 gets there.
fn Stroll.scene(self, flows: Str, seed: Int) -> Scene {
  (x, time) = (meters(@x), 1.0 + meters(@x) / 5.0)
  @stance.scene(@room, flows, seed, y => {
    [0.0, 70.0].map(mark => "[{mark}, {x + meters(@pace) * (mark - time)}, {y}]").join(", ")
  })
}

test "wherever a walker who strolls leaves 3 m, a lone rider passes with no jam or close shave" (
  stroll: Stroll,
  seed: Int,
) {
  set_time_limit(120s)
  expect clean_take(stroll.scene(on_cue("[1]"), seed)) == [(0, 1)]
}

test "wherever a walker who strolls leaves 3 m, 20 a minute pass with no jam of over 5 seconds" (
  stroll: Stroll,
  seed: Int,
) {
  set_time_limit(120s)
  staged = stroll.scene(one_way(20), seed)
  (frames, review) = reviewed(staged)
  expect review.overlaps.is_empty() and frames[frames.size - 1].counts[0].gone >= 14
  expect jams_clear_within(5.0, staged, review)
}

test "a slow walker who sways with each step still strolls" {
  marks = List.filled_by(600, i => {
    "[{F64(i) / 10.0}, {30.0 - F64(i) / 100.0}, {5.2 + 0.05 * (0.6 * F64(i)).sin()}]"
  })

  expect_flowing(long_road(7.0, [`"seconds": 60`, one_way(20), lan(marks.join(", "))]))
}

// Random strolls, where two riders abreast could wedge each other in front of Lan, or one could be
// cornered by her at a gate or in a bend.
const awkward_strolls: Str = embed "../test/data/awkward_strolls.jsonl"

test "riders get past a walker who strolls at an awkward moment" {
  lines = awkward_strolls.lines()
  staged = scene.read(lines[each(0..lines.size)])
  (_, review) = reviewed(staged)
  expect review.overlaps.is_empty()
  expect jams_clear_within(5.0, staged, review)
}

test "the gaps in a line of walkers at the kerb don't put a whole river into single file" {
  set_time_limit(120s)
  line = List.filled_by(12, i => "\{\"name\": \"at {i}\", \"path\": [[0, {3 + 3 * i}, 1]]}")
  walkers = "\"walkers\": [{line.join(", ")}]"
  frames = filmed(long_road(18.0, [`"seconds": 1, "warm_up": 40`, both_ways(220), walkers]))
  expect frames[0].counts.sum(count => count.gone) >= 220
}

fn both_on_cue(eastward: Str, westward: Str) -> Text {
  "\"flows\": [{cued_flow("west", "east", eastward)}, {cued_flow("east", "west", westward)}]"
}

test "riders meet beside a walker on a 6 m road with no jam" {
  fields = `"seconds": 60, "seed": 6, "close_shave": 0.01`
  staged = long_road(6.0, [fields, both_on_cue("[1, 4]", "[1, 4]"), lan("[0, 20, 1.5]")])
  expect clean_take(staged) == [(0, 2), (0, 2)]
}

test "a 6 m road carries 20 a minute each way past a walker" {
  set_time_limit(120s)
  fields = "\"seconds\": 150, \"seed\": {each(1..=20)}"
  staged = long_road(6.0, [fields, both_ways(20), lan("[0, 20, 1.5]")])
  (frames, review) = reviewed(staged)
  expect frames[frames.size - 1].counts.sum(count => count.gone) >= 85
  expect review.overlaps.is_empty()
  expect jams_clear_within(5.0, staged, review)
}

test "wherever a walker leaves 4.2 m, two who meet beside her pass with no jam" (
  spot: Spot,
  seed: Int,
) {
  set_time_limit(120s)
  ride = meters(spot.x) / 5.0
  flows = both_on_cue("[{10.0 - ride}]", "[{2.0 + ride}]")
  expect clean_take(spot.scene(flows, seed, extra: 20)) == [(0, 1), (0, 1)]
}

test "wherever a walker leaves 4.2 m, 20 a minute each way pass with no jam of over 5 seconds" (
  spot: Spot,
  seed: Int,
) {
  set_time_limit(120s)

  // If she's near its gate, a scooter may have to wait outside for oncoming ones to get by her.
  expect_flowing(spot.scene(both_ways(20), seed, extra: 20), if spot.x > 320 { 5 } else { 0 })
}

test "riders get out past a walker who stands in their exit, or beyond it" {
  set_time_limit(120s)
  walker = lan("[0, {meters(398 + 2 * each(0..12))}, 2.55]")
  expect_flowing(long_road(each(3.5, 4.5, 5.1), [`"seconds": 40`, one_way(20), walker]))
}
