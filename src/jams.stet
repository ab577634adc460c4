// Finds where the traffic stops: scooters that get nowhere, and queues at the entrances.
import graph { UnionFind }
import ./disc { Disc }
import ./footage { Footage, Run, Span, Track }
import ./geometry { Vector }

// A scooter is stuck if it stays within this many meters for this many seconds. A queue counts
// once it has lasted as long.
const stuck_distance = 1.5
const stuck_seconds = 2.0

// Being stuck doesn't count if a light held the scooter then, or up to this many seconds before.
const grace_seconds = 5.0

// Scooters that are stuck at the same time and this near each other are in the same jam.
const jam_reach = 5.0

// `scooters` are their numbers, and `place` is the middle of where they got stuck.
pub data Jam { span: Span, scooters: List<Int>, place: Vector }

// `longest` is the most scooters that were waiting at once.
pub data Queue { span: Span, entrance: Size, longest: Int }

data Stall { run: Run, scooter: Int, disc: Disc }

fn stuck_frames(fps: F64) -> Size {
  (stuck_seconds * fps).ceil().to_int() else panic("the frame rate is in range")
}

// How much of the warm-up it takes to tell whether frame 0 is in a jam or a queue.
pub fn lead_in_frames(fps: F64) -> Size { stuck_frames(fps) }

// In the order that they begin.
pub fn find_jams(taken: Footage, fps: F64) -> List<Jam> {
  grace = (grace_seconds * fps).floor().to_int() else panic("the frame rate is in range")
  stalls = taken.tracks()
    .flat_map(track => stalls_in(track, stuck_frames(fps), grace))
    .filter(stall => stall.run.reaches_shot())
    .sorted_by(stall => stall.run.part_in_shot().first)
  var groups = UnionFind.new()
  for at, stall in stalls {
    for later in at + 1..stalls.size {
      if stalls[later].run.first > stall.run.last { break }
      if stall.disc.distance_to(stalls[later].disc) <= jam_reach { _ = groups.union(at, later) }
    }
  }

  var members = Map<Size, List<Stall>>()
  for at, stall in stalls { members.get_or_insert(groups.find(at), []).push(stall) }
  members.map((_, group) => join_stalls(group))
}

// For claims: whether the scooter is stuck for the `window` frames up to this pose, and no light
// held it in them or in the `grace` frames before.
spec fn is_jammed(track: Track, end: Int, window: Size, grace: Int) -> Bool {
  window <= end < track.poses.size
    and (every at in end - window..=end {
      not (track.poses[end - window].disc.distance_to(track.poses[at].disc) >= stuck_distance)
    })
    and if track.poses[end].since_held is some(frames) { end - frames < end - window - grace }
}

spec fn has_stall(stalls: [Stall], first: Int, last: Int) -> Bool {
  any stall in stalls { stall.run.first <= first and last <= stall.run.last }
}

// Going by distance and not by speed, this also catches a rider who dithers on the spot.
fn stalls_in(track: Track, window: Size, grace: Int) -> List<Stall> {
  claim every end in window..track.poses.size {
    if is_jammed(track, end, window, grace) {
      has_stall(result, track.first_frame + end - window, track.first_frame + end)
    }
  }

  var stalls = List<Stall>()
  for end in window..track.poses.size {
    invariant every stall in stalls {
      stall.run.first <= track.first_frame + end - window
        and stall.run.last <= track.first_frame + end
    }

    if track.poses[end].since_held is some(frames) and frames <= window + grace { continue }
    stretch = track.poses[end - window..=end]
    start = stretch[0].disc
    if stretch.any(pose => start.distance_to(pose.disc) >= stuck_distance) { continue }
    run = Run { first: track.first_frame + end - window, last: track.first_frame + end }
    if edit stalls.last() is some(previous) and previous.run.last >= run.first {
      previous.run.last = run.last
    } else {
      stalls.push(Stall { run, scooter: stretch[0].number, disc: stretch[window].disc })
    }
  }

  stalls
}

// The stalls are in the order that they begin.
fn join_stalls(stalls: [Stall]) -> Jam {
  var run = stalls[0].run, total = Vector.zero()
  for stall in stalls {
    run.last = max(run.last, stall.run.last)
    total += stall.disc.center()
  }

  scooters = Set.of(stalls.map(stall => stall.scooter)).keys().sorted()
  Jam { span: run.part_in_shot(), scooters, place: total / F64(stalls.size) }
}

// In the order that they begin.
pub fn find_queues(taken: Footage, fps: F64) -> List<Queue> {
  var queues = List<Queue>()
  for (entrance, wait) in waits_in(taken) {
    if wait.last - wait.first < stuck_frames(fps) or not wait.reaches_shot() { continue }
    span = wait.part_in_shot()
    waiting = taken.frames[span.first..=span.last].map(frame => frame.counts[entrance].waiting)
    queues.push(Queue { span, entrance, longest: waiting.max() else panic("a span has a frame") })
  }

  queues.sorted_by(queue => (queue.span.first, queue.entrance))
}

// Each run of frames in which someone is waiting at an entrance, with that entrance.
fn waits_in(taken: Footage) -> List<(Size, Run)> {
  var waits = List<(Size, Run)>(), latest = Map<Size, Size>()
  taken.each_frame((number, frame) => {
    for entrance, count in frame.counts {
      if count.waiting == 0 { continue }
      if latest.get(entrance) is some(at) and waits[at].1.last == number - 1 {
        waits[at].1.last = number
      } else {
        latest[entrance] = waits.size
        waits.push((entrance, Run { first: number, last: number }))
      }
    }
  })

  waits
}
