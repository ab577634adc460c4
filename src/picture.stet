// Draws the scene from above, as SVG. Inside the street, one unit is one meter.
import markup
import vectors { vec2 }
import ./footage { Frame, Pose, Track }
import ./geometry { Vector }
import ./keyframes { Key, coordinates }
import ./scene { Scene }
import ./street { Street }
import ./walker { Walker }

const artwork: Html = embed "artwork.html"

// The picture fits in this many pixels.
const page_width = 1400.0
const page_height = 1000.0

// Meters of pavement shown beyond the road.
const pavement = 3.5

// A scooter's paint shows its flow. Clothes vary from rider to rider.
const paints: List<Text> = [
  "#f0563f", "#35b6d9", "#f5b83d", "#6cc56b", "#c98bf0", "#ff8fb8", "#e9e9e9",
]

const shirts: List<Text> = ["#f4f1ea", "#9db8d9", "#e5a48a", "#b9d3a6", "#d9c27a"]

const helmets: List<Text> = [
  "#ffffff", "#d7263d", "#1b6fd1", "#ffd23f", "#23a37a", "#f49ac2", "#33343a",
]

pub type Shot = animation | still(frame: Size)

pub fn draw(scene: Scene, frames: [Frame], shot: Shot) -> Text {
  (corner, size) = view_of(scene.street)
  scale = min(page_width / size.x, page_height / size.y)
  (width, height) = ((size.x * scale).round(), (size.y * scale).ceil())
  scooters = match shot {
    :animation => footage.tracks(frames).map(track => moving_scooter(scene, track))
    :still(frame) => frames[frame].scooters.map(pose => scooter(pose, Motion {}))
  }

  walkers = scene.walkers.map(walker => draw_walker(scene, walker, shot))
  page: Html = """
    <svg xmlns="http://www.w3.org/2000/svg" width="{width}" height="{height}" viewBox="0 0 {width} {height}">
    <defs>{artwork}</defs>
    <g transform="scale({scale}) translate({coordinates(-corner)})">
    <rect x="{corner.x}" y="{corner.y}" width="{size.x}" height="{size.y}" fill="url(#paving)"/>
    <g id="street">{draw_street(scene.street)}</g>
    <g id="scooters">{scooters}</g>
    <g id="walkers">{walkers}</g>
    </g>
    </svg>

    """

  page.xml()
}

// The top left corner and the size of what's shown. There's no pavement on a side that has a gate,
// so that scooters come in from the edge of the picture.
fn view_of(street: Street) -> (Vector, Vector) {
  var low = street.outline[0], high = street.outline[0]
  for corner in street.outline { (low, high) = (low.min(corner), high.max(corner)) }
  top_left = low - vec2(margin(street, 0, low), margin(street, 1, low))
  bottom_right = high + vec2(margin(street, 0, high), margin(street, 1, high))
  (top_left, bottom_right - top_left)
}

fn margin(street: Street, axis: Int, extreme: Vector) -> F64 {
  has_gate = street.gates.any(gate => {
    gate.line.from.component(axis) == extreme.component(axis) == gate.line.to.component(axis)
  })

  if has_gate { 0.0 } else { pavement }
}

fn polygon(corners: [Vector]) -> Text { "M{corners.map(coordinates).join(" ")}Z" }

fn draw_street(street: Street) -> Html {
  islands = street.islands.map(island => polygon(island)).join("")
  kerbs = street.kerbs.map(kerb => "M{coordinates(kerb.from)} {coordinates(kerb.to)}").join("")
  """
    <path d="{polygon(street.outline)}" fill="#565a63"/>
    <path d="{islands}" fill="#86a868"/>
    <path d="{kerbs}" fill="none" stroke="#f1ebdd" stroke-width="0.2" stroke-linecap="round"/>
    """
}

// A scooter's animations. Without them, or in a viewer that can't play them, it's in its first pose
// unless it's hidden.
data Motion { is_hidden: Bool = false, travel: Html = "", turning: Html = "" }

fn moving_scooter(scene: Scene, track: Track) -> Html {
  duration = scene.duration()
  times = List.filled_by(track.poses.size, at => scene.time_of(track.first_frame + at))
  places =
    List.filled_by(times.size, at => Key { time: times[at], value: track.poses[at].disc.center() })
  headings =
    List.filled_by(times.size, at => Key { time: times[at], value: track.poses[at].heading })
  showing = show_during(scene, track.first_frame, track.first_frame + track.poses.size - 1)
  motion = Motion {
    is_hidden: track.first_frame > 0,
    travel: "{showing}{keyframes.movement(places, duration)}",
    turning: keyframes.rotation(headings, duration),
  }

  scooter(track.poses[0], motion)
}

// The change comes between frames, so that rounding can't put it on the wrong side of one.
fn show_during(scene: Scene, first: Int, last: Int) -> Html {
  half = 0.5 / scene.fps
  end = if last == scene.frame_count - 1 { scene.duration() } else { scene.time_of(last) + half }
  keyframes.showing(scene.time_of(first) - half, end, scene.duration())
}

fn scooter(pose: Pose, motion: Motion) -> Html {
  display: Literal = if motion.is_hidden { "none" } else { "inline" }
  shirt = shirts[pose.number % shirts.size]
  helmet = helmets[pose.number % helmets.size]
  """

    <g display="{display}" transform="translate({coordinates(pose.disc.center())})"><title>scooter {pose.number}</title>{motion.travel}
    <g transform="rotate({pose.heading.to_fixed(1)})">{motion.turning}
    <use href="#scooter" fill="{paints[pose.flow % paints.size]}"/><use href="#rider" fill="{helmet}" stroke="{shirt}"/></g></g>
    """
}

// She's animated from her own marks and not from the frames, so she's exact at any frame rate.
fn draw_walker(scene: Scene, walker: Walker, shot: Shot) -> Html {
  keys =
    walker.marks_until(scene.duration()).map(mark => Key { time: mark.time, value: mark.position })
  travel: Html = if shot is :animation { keyframes.movement(keys, scene.duration()) } else { "" }
  time = if shot is :still(frame) { scene.time_of(frame) } else { 0.0 }
  """

    <g transform="translate({coordinates(walker.position_at(time))})"><title>{walker.name}</title>{travel}
    <use href="#walker" transform="scale({walker.radius})"/></g>
    """
}
