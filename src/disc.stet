// The circle that something takes up in a frame, in whole millimeters. The picture, the rule for
// entering and the review all use these same numbers, so rounding can't make them disagree.
import vectors { vec2 }
import ./geometry { Vector }

// This is twice the range of a scene's coordinates.
const farthest = 200_000_000

pub type Coordinate = Int where -farthest <= it <= farthest
pub type Millimeters = Int where 0 <= it <= farthest

pub data Disc { x: Coordinate, y: Coordinate, radius: Millimeters }

pub fn millimeters(meters: F64) -> Coordinate {
  claim if -200_000.0 <= meters <= 200_000.0 { (F64(result) - meters * 1000.0).abs() <= 0.500001 }

  (meters * 1000.0).round().to_int(-farthest, farthest) else panic("a length is out of range")
}

pub fn Disc.new(center: Vector, radius: F64) -> Disc {
  claim result.x == millimeters(center.x) and result.y == millimeters(center.y)
  claim result.radius == millimeters(radius)

  Disc { x: millimeters(center.x), y: millimeters(center.y), radius: millimeters(radius) }
}

// In meters.
pub fn Disc.center(self) -> Vector { vec2(F64(@x), F64(@y)) / 1000.0 }

// For claims: whether the gap between two circles is under `gap`. With 0, they overlap.
pub spec fn is_gap_under(a: Disc, b: Disc, gap: Int) -> Bool {
  (a.x - b.x) * (a.x - b.x) + (a.y - b.y) * (a.y - b.y)
    < (a.radius + b.radius + gap) * (a.radius + b.radius + gap)
}

pub fn Disc.is_within(self, gap: Millimeters, other: Disc) -> Bool {
  claim result == is_gap_under(self, other, gap)

  across = @x - other.x
  down = @y - other.y
  reach = @radius + other.radius + gap
  across * across + down * down < reach * reach
}

// Between their centers, in meters. It's the same wherever on the street the two are.
pub fn Disc.distance_to(self, other: Disc) -> F64 {
  across = @x - other.x
  down = @y - other.y
  F64(across * across + down * down).sqrt() / 1000.0
}

// The gap in meters, which is negative for an overlap. This is for showing, and not for deciding.
pub fn Disc.gap_to(self, other: Disc) -> F64 {
  (F64(@x - other.x).hypot(F64(@y - other.y)) - F64(@radius + other.radius)) / 1000.0
}

// Two indexes into a list of discs.
pub data Pair { first: Size, second: Size }

// For the proof: `pairs` has each close pair of `second` with a disc before `end`.
spec fn has_pairs(pairs: [Pair], discs: [Disc], gap: Int, second: Size, end: Size) -> Bool {
  end <= second < discs.size and every first in 0..end {
    if is_gap_under(discs[first], discs[second], gap) { pairs.has(Pair { first, second }) }
  }
}

// Every pair with less than `gap` between them.
pub fn pairs_within(discs: [Disc], gap: Millimeters) -> List<Pair> {
  claim every pair in result {
    pair.first < pair.second < discs.size
      and is_gap_under(discs[pair.first], discs[pair.second], gap)
  }

  claim every second in 0..discs.size {
    every first in 0..second {
      if is_gap_under(discs[first], discs[second], gap) { result.has(Pair { first, second }) }
    }
  }

  var pairs = List<Pair>()
  for second, disc in discs {
    for first in 0..second {
      invariant every done in 0..second { has_pairs(pairs, discs, gap, done, done) }
      invariant has_pairs(pairs, discs, gap, second, first)

      if discs[first].is_within(gap, disc) { pairs.push(Pair { first, second }) }
    }
  }

  pairs
}

test "circles that just touch don't overlap" {
  scooter = Disc { x: 0, y: 0, radius: 800 }
  expect not scooter.is_within(0, Disc { x: 600, y: -800, radius: 200 })
  expect scooter.is_within(0, Disc { x: 600, y: -799, radius: 200 })
  expect scooter.is_within(1, Disc { x: 600, y: -800, radius: 200 })
}
