// Draws the scene from above, as SVG. Inside the street, one unit is one meter.
import markup
import vectors { vec2 }
import ./footage { Frame, Pose, Span, Track }
import ./geometry { Vector }
import ./keyframes { Key, coordinates }
import ./lamps
import ./overlay
import ./review { Review }
import ./scene { Scene }
import ./shot { Shot }
import ./street { Street }
import ./walker { Walker }

const artwork: Html = embed "artwork.html"

// The street fits in this many pixels.
const page_width = 1400.0
const page_height = 1000.0

// Meters of pavement shown beyond the road.
const pavement = 3.5

// A scooter's paint shows its flow. Clothes vary from rider to rider.
const paints: List<Text> = [
  "#f0563f", "#35b6d9", "#f5b83d", "#6cc56b", "#c98bf0", "#ff8fb8", "#e9e9e9",
]

const shirts: List<Text> = ["#f4f1ea", "#9db8d9", "#e5a48a", "#b9d3a6", "#d9c27a"]

const helmets: List<Text> = [
  "#ffffff", "#d7263d", "#1b6fd1", "#ffd23f", "#23a37a", "#f49ac2", "#33343a",
]

// Without a review, it draws only the scene.
pub fn draw(scene: Scene, frames: [Frame], shot: Shot, review: Review? = none) -> Text {
  (corner, size) = view_of(scene.street)
  scale = min(page_width / size.x, page_height / size.y)
  street_height = (size.y * scale).ceil()
  var width = (size.x * scale).round(), height = street_height
  var paths = List<Html>(), rings = List<Html>(), panel: Html = ""
  if review is some(findings) {
    width = max(width, overlay.min_panel_width)
    height += overlay.panel_height
    paths = scene.walkers.map(walker => overlay.walker_guide(scene, walker, shot))
    rings = overlay.rings(scene, findings, shot)
    panel = overlay.panel(scene, frames, findings, shot, width)
  }

  scooters = match shot {
    :animation => footage.tracks(frames).map(track => moving_scooter(scene, track))
    :still(frame) => frames[frame].scooters.map(pose => scooter(pose, travel: "", turning: ""))
  }

  // A street that's narrower than the panel is centered, with more pavement beside it.
  left = corner.x - (width / scale - size.x) / 2.0
  walkers = scene.walkers.map(walker => draw_walker(scene, walker, shot))
  lights: Html = if scene.lights.is_empty() {
    ""
  } else {
    "\n<g id=\"lights\">{lamps.draw(scene, frames, shot, corner, size)}</g>"
  }

  page: Html = """
    <svg xmlns="http://www.w3.org/2000/svg" width="{width}" height="{height}" viewBox="0 0 {width} {height}">
    <defs>{artwork}</defs>
    <g transform="scale({scale}) translate({-left} {-corner.y})">
    <rect x="{left}" y="{corner.y}" width="{width / scale}" height="{street_height / scale}" fill="url(#paving)"/>
    <g id="street">{draw_street(scene.street)}</g>{lights}
    <g id="paths">{paths}</g>
    <g id="scooters">{scooters}</g>
    <g id="walkers">{walkers}</g>
    <g id="rings">{rings}</g>
    </g>
    <g id="panel" transform="translate(0 {street_height})">{panel}</g>
    </svg>

    """

  page.xml()
}

// The top left corner and the size of what's shown. There's no pavement on a side that has a gate,
// so that scooters come in from the edge of the picture.
fn view_of(street: Street) -> (Vector, Vector) {
  var low = street.outline[0], high = street.outline[0]
  for corner in street.outline { (low, high) = (low.min(corner), high.max(corner)) }
  top_left = low - vec2(margin(street, 0, low), margin(street, 1, low))
  bottom_right = high + vec2(margin(street, 0, high), margin(street, 1, high))
  (top_left, bottom_right - top_left)
}

fn margin(street: Street, axis: Int, extreme: Vector) -> F64 {
  has_gate = street.gates.any(gate => {
    gate.line.from.component(axis) == extreme.component(axis) == gate.line.to.component(axis)
  })

  if has_gate { 0.0 } else { pavement }
}

fn polygon(corners: [Vector]) -> Text { "M{corners.map(coordinates).join(" ")}Z" }

fn draw_street(street: Street) -> Html {
  islands = street.islands.map(island => polygon(island)).join("")
  kerbs = street.kerbs.map(kerb => "M{coordinates(kerb.from)} {coordinates(kerb.to)}").join("")
  """
    <path d="{polygon(street.outline)}" fill="#565a63"/>
    <path d="{islands}" fill="#86a868"/>
    <path d="{kerbs}" fill="none" stroke="#f1ebdd" stroke-width="0.2" stroke-linecap="round"/>
    """
}

fn moving_scooter(scene: Scene, track: Track) -> Html {
  var places = List<Key<Vector>>(), headings = List<Key<F64>>()
  for at, pose in track.poses {
    time = scene.time_of(track.first_frame + at)
    places.push(Key { time, value: pose.disc.center() })
    headings.push(Key { time, value: pose.heading })
  }

  travel = keyframes.movement(places, scene.duration())
  turning = keyframes.rotation(headings, scene.duration())
  span = Span { first: track.first_frame, last: track.first_frame + track.poses.size - 1 }
  Shot.animation.during(scene, span, scooter(track.poses[0], travel, turning))
}

// `travel` and `turning` are its animations, if it has any.
fn scooter(pose: Pose, travel: Html, turning: Html) -> Html {
  shirt = shirts[pose.number % shirts.size]
  helmet = helmets[pose.number % helmets.size]
  """

    <g transform="translate({coordinates(pose.disc.center())})"><title>scooter {pose.number}</title>{travel}
    <g transform="rotate({pose.heading.to_fixed(1)})">{turning}
    <use href="#scooter" fill="{paints[pose.origin.flow() % paints.size]}"/><use href="#rider" fill="{helmet}" stroke="{shirt}"/></g></g>
    """
}

fn draw_walker(scene: Scene, walker: Walker, shot: Shot) -> Html {
  figure: Html = """
    <title>{walker.name}</title><use href="#walker" transform="scale({walker.radius})"/>
    """
  shot.following(scene, walker, figure)
}
