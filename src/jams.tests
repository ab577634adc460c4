import ./footage { Frame }
import ./samples { frame_of, one_way, reviewed, short_road, zebra }
import ./scene { Scene }
import ./traffic { Count }

// There's one frame a second. Each list has one scooter's x in each frame, in millimeters.
fn jams_of(rides: [List<Int>]) -> List<(Size, Size, List<Int>)> {
  frames = List.filled_by(rides[0].size, frame => frame_of(rides.map(ride => (ride[frame], 0))))
  find_jams(Footage { lead_in: [], frames }, 1.0)
    .map(jam => (jam.span.first, jam.span.last, jam.scooters))
}

test "a scooter is stuck if it gets less than 1.5 m in two seconds" {
  expect jams_of([[0, 750, 1500, 2250]]).is_empty()
  expect jams_of([[0, 5000, 5000, 10_000]]).is_empty()
  expect jams_of([[0, 5000, 5700, 6499, 6499, 12_000]]) == [(1, 4, [1])]
  expect jams_of([[0, 1000, 0, 1000]]) == [(0, 3, [1])]
}

test "a line of stuck scooters is one jam, and one that's stuck elsewhere is another" {
  expect jams_of([[0, 0, 0], [30_000, 30_000, 30_000], [8000, 8000, 8000], [4000, 4000, 4000]])
    == [(0, 2, [1, 3, 4]), (0, 2, [2])]
}

test "scooters that stop in one place at different times are in different jams" {
  expect jams_of([[0, 0, 0, 5000, 10_000, 15_000], [-15_000, -10_000, -5000, 0, 0, 0]])
    == [(0, 2, [1]), (3, 5, [2])]
}

test "a queue is listed once it has lasted two seconds, even if it never clears" {
  frames = [1, 1, 0, 1, 3, 2].map(waiting => {
    counts = [0, waiting].map(n => Count { arrived: n, waiting: n, on_screen: 0, gone: 0 })
    Frame { scooters: [], walkers: [], counts }
  })

  expect find_queues(Footage { lead_in: [], frames }, 1.0)
    == [Queue { span: Span { first: 3, last: 5 }, entrance: 1, longest: 3 }]
}

test "a scooter that turns round and comes back isn't stuck" {
  expect jams_of([[0, 4000, 0]]).is_empty()
}

test "the limits of 1.5 m and 5 m are the same wherever on the street they're measured" {
  x = each(0..40) * 100
  expect jams_of([[x, x + 750, x + 1500]]).is_empty()
  expect jams_of([[x, x, x], [x + 5000, x + 5000, x + 5000]]).size == 1
  expect jams_of([[x, x, x], [x + 5001, x + 5001, x + 5001]]).size == 2
}

type Waiting = Int where 0 <= it <= 3

test "each of several entrances has its own queues" (moments: List<[Waiting; 3]>) {
  frames = moments.map(moment => {
    counts = moment.map(n => Count { arrived: n, waiting: n, on_screen: 0, gone: 0 })
    Frame { scooters: [], walkers: [], counts }
  })

  // Every span of two seconds or more in which someone is always waiting, and which can't be
  // longer.
  var expected = List<Queue>()
  for first in 0..moments.size {
    for entrance in 0..3 {
      waiting = moments.map(moment => moment[entrance])
      if first > 0 and waiting[first - 1] > 0 { continue }
      run = waiting[first..].split_where(n => n == 0)[0]
      if run.size >= 3 and run.max() is some(longest) {
        expected.push(Queue { span: Span { first, last: first + run.size - 1 }, entrance, longest })
      }
    }
  }

  expect find_queues(Footage { lead_in: [], frames }, 1.0) == expected
}

// The jams of a scooter that stands for 12 s, at two frames a second, and is held in just one
// frame.
fn jams_if_held_in(held: Int) -> List<(Size, Size)> {
  frames = List.filled_by(25, number => {
    var frame = frame_of([(0, 0)])
    frame.scooters[0].since_held = Size.of(number - held)
    frame
  })

  find_jams(Footage { lead_in: [], frames }, 2.0).map(jam => (jam.span.first, jam.span.last))
}

test "two seconds of being stuck don't count if it was held in them, or in the five before" {
  expect jams_if_held_in(4) == [(15, 24)]
  expect jams_if_held_in(5) == [(0, 4), (16, 24)]
  expect jams_if_held_in(10) == [(0, 9)]
  expect jams_if_held_in(-10) == [(1, 24)]
  expect jams_if_held_in(-11) == [(0, 24)]
}

type Second = Int where 1 <= it <= 16
type Meters = Int where 0 <= it <= 16
type Quarters = Int where 0 <= it <= 80
type Length = Int where 1 <= it <= 96

// Lan blocks an alley at `x` until one time, and a light is red until another.
data HoldUp { x: Meters, clears: Second, red_until: Second?, seed: Int }

// The same take for any `cut`, which is how many of its frames are warm-up. At 32 frames a second,
// moving its times needs no rounding.
fn HoldUp.scene(self, cut: Int, length: Int) -> Scene {
  warm_up = F64(cut) / 32.0
  clears = F64(@clears) - warm_up
  red = @red_until.map(end => "[-99, {F64(end) - warm_up}]") else ""
  short_road(3.0, """
    "seconds": {F64(length) / 32.0}, "warm_up": {warm_up}, "fps": 32, "seed": {@seed},
    {one_way(60)}, {zebra(8, "\"red\": [{red}]")},
    "walkers": [\{"name": "Lan", "path": [[{clears}, {@x}, 1.5], [{clears + 2.0}, {@x}, -3]]}]
    """)
}

test "wherever a shot begins, it lists the jams and queues that the whole take has there" (
  hold_up: HoldUp,
  warm_up: Quarters,
  length: Length,
) {
  set_time_limit(120s)

  // Riders look for who stands on each quarter of a second, so any other cut is another take.
  cut = 8 * warm_up
  (frames, whole) = reviewed(hold_up.scene(0, cut + length))
  (shown, review) = reviewed(hold_up.scene(cut, length))
  expect shown == frames[cut..]

  queues = whole.queues.filter(queue => queue.span.last >= cut).map(queue => {
    span = Span { first: max(queue.span.first - cut, 0), last: queue.span.last - cut }
    waiting = shown[span.first..=span.last].map(frame => frame.counts[0].waiting)
    Queue { span, entrance: 0, longest: waiting.max() else panic("a span has a frame") }
  })

  expect review.queues == queues
  for at in 0..length {
    expect review.jams.any(jam => jam.span.first <= at <= jam.span.last)
      == whole.jams.any(jam => jam.span.first <= cut + at <= jam.span.last)
  }

  stuck = footage.tracks(frames)
    .filter(track => stalls_in(track, 2 * 32, 5 * 32).any(stall => stall.run.last >= cut))
  expect Set.of(review.jams.flat_map(jam => jam.scooters))
    == Set.of(stuck.map(track => track.poses[0].number))
}

test "a jam or a queue that ends in frame 0 is listed, and one that ends just before isn't" {
  frames = [(0, 3), (0, 2), (0, 1), (5000, 0)].map(((x, waiting)) => {
    counts: List<Count> = [Count { arrived: waiting + 1, waiting, on_screen: 1, gone: 0 }]
    Frame { ..frame_of([(x, 0)]), counts }
  })

  cut = each(2, 3)
  taken = Footage { lead_in: frames[..cut], frames: frames[cut..] }
  spans: List<Span> = if cut == 2 { [Span { first: 0, last: 0 }] } else { [] }
  expect find_jams(taken, 1.0).map(jam => jam.span) == spans
  expect find_queues(taken, 1.0) == spans.map(span => Queue { span, entrance: 0, longest: 1 })
}
