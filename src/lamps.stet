// Draws the traffic lights, in the street's coordinates.
import markup
import vectors { vec2 }
import ./footage { Frame, Span }
import ./geometry { Segment, Vector }
import ./keyframes { coordinates }
import ./light { Light }
import ./scene { Scene }
import ./shot { Shot }

// In meters. A lamp stands this far past the end of its line.
const lamp_radius = 0.55
const lamp_offset = 1.0

// Each light, once for every run of frames in which it has one color. `corner` and `size` give the
// part of the street that's shown.
pub fn draw(scene: Scene, frames: [Frame], shot: Shot, corner: Vector, size: Vector) -> List<Html> {
  inset = vec2(lamp_radius, lamp_radius)
  var drawn = List<Html>()
  for at, light in scene.lights {
    parts = scene.street.parts_on_road(light.line)
    lamp = lamp_place(scene, light, parts, corner + inset, corner + size - inset)
    var first = 0
    for run in frames.map(frame => frame.lights[at].is_red).chunks_by(is_red => is_red) {
      span = Span { first, last: first + run.size - 1 }
      drawn.push(shot.during(scene, span, figure(light.name, parts, lamp, run[0]), :whole_frames))
      first += run.size
    }
  }

  drawn
}

// Off the road and between `low` and `high`. It's on its riders' right if it can be, so that lights
// for opposite directions can share a line.
fn lamp_place(scene: Scene, light: Light, parts: [Segment], low: Vector, high: Vector) -> Vector {
  ends = Segment { from: parts[0].from, to: parts[parts.size - 1].to }.trimmed(-lamp_offset)
  legs =
    scene.flows.filter(flow => light.entrances.has(flow.entrance)).flat_map(flow => flow.route.legs)
  places = if light.line.is_crossed_by(legs) { [ends.to, ends.from] } else { [ends.from, ends.to] }
  shown = places.map(place => place.max(low).min(high))
  shown.first_where(place => places.has(place) and not scene.street.contains(place)) else shown[0]
}

fn figure(name: Str, parts: [Segment], lamp: Vector, is_red: Bool) -> Html {
  color = if is_red { "#ff1f1f" } else { "#1fd655" }
  line = parts.map(part => "M{coordinates(part.from)} {coordinates(part.to)}").join("")
  """
    <title>{name}</title><path d="{line}" fill="none" stroke="{color}" stroke-width="0.3"/>
    <circle cx="{lamp.x.to_fixed(2)}" cy="{lamp.y.to_fixed(2)}" r="{lamp_radius}" fill="{color}" stroke="#17181c" stroke-width="0.16"/>
    """
}
