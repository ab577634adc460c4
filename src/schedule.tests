fn schedule_of(red: [(F64, F64)], cycle: F64? = none) -> Schedule {
  Schedule {
    red: red.map(((start, end)) => Spell { start: nanoseconds(start), end: nanoseconds(end) }),
    cycle: cycle.map(nanoseconds),
  }
}

test "a span includes its start but not its end" {
  once = schedule_of([(-4.0, -2.0), (16.0, 40.0)])
  expect once.is_red(each(-4.0, -2.001, 16.0, 39.999))
  expect not once.is_red(each(-4.001, -2.0, 15.999, 40.0, 56.0))
}

test "a cycle repeats backwards too" {
  repeating = schedule_of([(0.0, 6.0), (16.0, 40.0)], 40.0)
  expect repeating.is_red(each(-40.0, -24.0, -0.001, 40.0, 56.0))
  expect not repeating.is_red(each(-34.0, -24.001, 46.0))
}

test "a frame that falls on a change has the new color, in any cycle" {
  blinking = schedule_of([(0.0, 0.3)], 1.1)
  for frame in -5000..5000 {
    expect blinking.is_red(F64(frame) / 10.0) == (frame.floor_mod(11) < 3)
  }
}

type Gap = Int where 1 <= it <= 5
type Gaps = List<(Gap, Gap)> where it.size <= 4

test "the green lasts until the first moment that's in a span" (gaps: Gaps, repeats: Bool) {
  var red = List<Spell>(), end = -1
  for (before, length) in gaps {
    red.push(Spell { start: end + before, end: end + before + length })
    end += before + length
  }

  cycle = max(end, 1) + each(0, 3)
  schedule = Schedule { red, cycle: if repeats { cycle } else { none } }
  colors = List.filled_by(250, at => {
    phase = if repeats { (at - 100).floor_mod(cycle) } else { at - 100 }
    red.any(spell => spell.start <= phase < spell.end)
  })

  for at in 0..200 {
    expect schedule.green_left(at - 100) == colors[at..].find(true)
  }
}
