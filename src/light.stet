// A traffic light: a line across the road, and the times at which some scooters may not cross it.
import ./geometry { Segment }
import ./schedule { Schedule }
import ./street { Street }

// `entrances` are indexes into the scene's. It binds the scooters that come in by those.
pub data Light { name: Text, line: Segment, entrances: List<Size>, schedule: Schedule }

// A line may stop this many meters short of a kerb, and has to be this many from every gate.
const kerb_gap = 0.1
const gate_gap = 2.0

// Rounding mustn't refuse a line that's exactly at one of those limits.
const rounding = 1e-9

// What's wrong with having a light's line here, if anything.
pub fn fault_in(line: Segment, street: Street) -> Text? {
  if street.parts_on_road(line).is_empty() { return "misses the road" }
  for gate in street.gates {
    if gate.line.gap_to(line) < gate_gap - rounding {
      return "comes within {gate_gap} m of gate {gate.name}"
    }
  }

  for end in [line.from, line.to] {
    if street.contains(end) and street.kerb_distance(end) > kerb_gap + rounding {
      return "ends on the road, over {kerb_gap} m from a kerb"
    }
  }

  none
}
