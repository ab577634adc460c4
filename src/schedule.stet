// When a light is red. Times are in whole nanoseconds, so that rounding can't put a frame on the
// wrong side of a change, however many cycles have passed.

// This is twice the range of a scene's times.
const latest = 172_800_000_000_000

pub type Nanoseconds = Int where -latest <= it <= latest

// For claims: whether these are the same time, to the nearest nanosecond.
pub spec fn is_time(time: Nanoseconds, seconds: F64) -> Bool {
  (F64(time) - seconds * 1e9).abs() <= 0.6
}

pub fn nanoseconds(seconds: F64) -> Nanoseconds {
  claim is_time(result, seconds)

  (seconds * 1e9).round().to_int(-latest, latest) else panic("a time is out of range")
}

// From `start` up to, but not including, `end`.
pub data Spell { start: Nanoseconds, end: Nanoseconds }

pub fn is_rising(spells: [Spell]) -> Bool {
  (spells.all(spell => spell.start < spell.end))
    and every i in 1..spells.size { spells[i - 1].end < spells[i].start }
}

pub fn fits_in(spells: [Spell], cycle: Nanoseconds?) -> Bool {
  length = cycle else return true
  length > 0 and spells.all(spell => 0 <= spell.start and spell.end <= length)
}

pub data Schedule { red: List<Spell>, cycle: Nanoseconds? }
  where is_rising(red) and fits_in(red, cycle)

// For claims: whether this moment is in one of the spells, as they repeat.
pub spec fn is_red_at(schedule: Schedule, moment: Int) -> Bool {
  phase = if schedule.cycle is some(length) and length > 0 {
    moment.floor_mod(length)
  } else {
    moment
  }

  any spell in schedule.red { spell.start <= phase < spell.end }
}

// The nanoseconds until it's next red, which are 0 while it is. Returns none if it never will be.
pub fn Schedule.green_left(self, time: Nanoseconds) -> Int? {
  claim (result == 0) == is_red_at(self, time)
  claim if result is some(left) {
    left >= 0 and every moment in time..time + left { not is_red_at(self, moment) }
  } else {
    every moment: Int { moment < time or not is_red_at(self, moment) }
  }

  phase = if @cycle is some(length) { time.floor_mod(length) } else { time }
  if @red.get(@red.partition_point(spell => spell.end <= phase)) is some(next) {
    return max(next.start - phase, 0)
  }

  (try @cycle) - phase + (try @red.first()).start
}

pub fn Schedule.is_red(self, seconds: F64) -> Bool {
  claim result == is_red_at(self, nanoseconds(seconds))

  @green_left(nanoseconds(seconds)) == 0
}
