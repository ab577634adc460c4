// A traffic light: a line across the road, and the times at which some scooters may not cross it.
import ./geometry { Segment }
import ./schedule { Schedule, is_red_at, nanoseconds }
import ./street { Street, scooter_radius }

// `entrances` are indexes into the scene's. It binds the scooters that come in by those.
pub data Light { name: Text, line: Segment, entrances: List<Size>, schedule: Schedule }

// How near a scooter's center may come to a line that's closed to it.
pub const line_clearance = scooter_radius + 0.05

// A light as riders know it during one tick. `green_left` is the seconds for which it stays green
// after the tick, and may be infinite. `frame` is the number of the last frame that was taken.
pub data Signal { line: Segment, frame: F64, is_closed: Bool, green_left: F64 }

pub fn Light.signal(self, time: F64, tick: F64, fps: F64) -> Signal {
  // The line is closed if the light is red at any moment of the tick.
  claim identical(result.line, @line)
  claim result.is_closed or every moment in nanoseconds(time)..=nanoseconds(time + tick) {
    not is_red_at(@schedule, moment)
  }

  frame = (time * fps + 1e-6).floor()
  (start, end) = (nanoseconds(time), nanoseconds(time + tick))
  left = @schedule.green_left(start)
    else return Signal { line: @line, frame, is_closed: false, green_left: F64.infinity() }

  // Anyone who crossed between two red frames would be seen to cross on red.
  is_closed =
    start + left <= end or (@schedule.is_red(frame / fps) and @schedule.is_red((frame + 1.0) / fps))
  green_left = if is_closed { 0.0 } else { F64(start + left - end) / 1e9 }
  Signal { line: @line, frame, is_closed, green_left }
}

// In either direction.
pub fn Signal.is_crossed_by(self, path: Segment) -> Bool {
  path.crosses(@line) or path.crosses(@line.reversed())
}

// A line may stop this many meters short of a kerb, and has to be this many from every gate.
const kerb_gap = 0.1
const gate_gap = 2.0

// Rounding mustn't refuse a line that's exactly at one of those limits.
const rounding = 1e-9

// What's wrong with having a light's line here, if anything.
pub fn fault_in(line: Segment, street: Street) -> Text? {
  if street.parts_on_road(line).is_empty() { return "misses the road" }
  for gate in street.gates {
    if gate.line.gap_to(line) < gate_gap - rounding {
      return "comes within {gate_gap} m of gate {gate.name}"
    }
  }

  for end in [line.from, line.to] {
    if street.contains(end) and street.kerb_distance(end) > kerb_gap + rounding {
      return "ends on the road, over {kerb_gap} m from a kerb"
    }
  }

  none
}
