// The aids to review that are drawn with the scene: marks on the street, and a timeline below it.
import markup
import vectors { vec2 }
import ./footage { Frame, Span }
import ./geometry { Vector }
import ./keyframes { Key, coordinates }
import ./review { Review }
import ./scene { Scene }
import ./shot { Shot }
import ./walker { Walker }

// In pixels.
pub const panel_height = 112.0
pub const min_panel_width = 700.0
const label_width = 110.0
const row_height = 16.0

// Each has a row in the timeline, in this order.
table Kind | label: Str     | color: Str {
  shave    | "close shaves" | "#ffb703"
  jam      | "jams"         | "#c77dff"
  queue    | "queues"       | "#5bc0eb"
  overlap  | "overlaps"     | "#ff2e4d"
}

// A close shave can be over in one frame, so its ring stays for this many seconds more.
const linger = 0.5

// Her path as a dotted line, and a halo that makes her easy to find.
pub fn walker_guide(scene: Scene, walker: Walker, shot: Shot) -> Html {
  points = walker.marks.map(mark => coordinates(mark.position)).join(" ")
  halo = shot.following(
    scene,
    walker,
    "<circle r=\"{walker.radius + 0.3}\" fill=\"#fff\" opacity=\"0.3\"/>",
  )
  """
    <path d="M{points}" fill="none" stroke="#fff" stroke-opacity="0.75" stroke-width="0.1" stroke-linecap="round" stroke-dasharray="0.01 0.35"/>{halo}
    """
}

// A ring around each finding while it lasts, in the street's coordinates.
pub fn rings(scene: Scene, review: Review, shot: Shot) -> List<Html> {
  extra = (linger * scene.fps).round().to_int() else panic("the frame rate is in range")
  var drawn = List<Html>()
  for jam in review.jams {
    drawn.push(shot.during(scene, jam.span, ring(:jam, jam.place, 3.0)))
  }

  for shave in review.close_shaves {
    span = Span { ..shave.span, last: shave.span.last + extra }
    drawn.push(shot.during(scene, span, ring(:shave, shave.closest.place, 1.6)))
  }

  for overlap in review.overlaps {
    span = Span { first: overlap.frame, last: overlap.frame }
    drawn.push(shot.during(scene, span, ring(:overlap, overlap.place, 1.2)))
  }

  drawn
}

fn ring(kind: Kind, center: Vector, radius: F64) -> Html {
  """
    <circle cx="{center.x.to_fixed(2)}" cy="{center.y.to_fixed(2)}" r="{radius}" fill="none" stroke="{kind.color}" stroke-width="0.14"/>
    """
}

// The frame's number and counts, above a timeline of the findings. It's in pixels.
pub fn panel(scene: Scene, frames: [Frame], review: Review, shot: Shot, width: F64) -> Html {
  length = width - label_width - 16.0
  rows = Kind.all.map(kind => row(kind, spans_of(review, kind), length / F64(frames.size), length))
  captions = List.filled_by(frames.size, number => {
    shot.during(scene, Span { first: number, last: number }, caption(number, frames[number]))
  })

  """
    <rect width="{width}" height="{panel_height}" fill="#23252b"/>
    <g font-family="sans-serif" font-size="13" fill="#e8e6e1">{captions}
    <g transform="translate({label_width} 36)">{rows}{playhead(scene, shot, length)}</g></g>
    """
}

fn caption(number: Size, frame: Frame) -> Html {
  waiting = frame.counts.sum(count => count.waiting)
  on_screen = frame.counts.sum(count => count.on_screen)
  gone = frame.counts.sum(count => count.gone)
  """
    <text x="16" y="23">frame {number}</text><text x="{label_width}" y="23">{waiting} waiting, {on_screen} on screen, {gone} gone</text>
    """
}

fn spans_of(review: Review, kind: Kind) -> List<Span> {
  var spans = match kind {
    :shave => review.close_shaves.map(shave => shave.span)
    :jam => review.jams.map(jam => jam.span)
    :queue => review.queues.map(queue => queue.span)
    :overlap => review.overlaps.map(overlap => Span { first: overlap.frame, last: overlap.frame })
  }

  spans.dedup()
  spans
}

fn row(kind: Kind, spans: [Span], frame_width: F64, length: F64) -> Html {
  bars = spans.map(span => {
    width = max(F64(span.last - span.first + 1) * frame_width, 2.0)  // A thinner bar is lost.
    "M{(F64(span.first) * frame_width).to_fixed(1)} 5h{width.to_fixed(1)}"
  })

  """

    <g transform="translate(0 {F64(Int(kind)) * row_height})"><text x="{16.0 - label_width}" y="10" fill="{kind.color}">{kind.label}</text>
    <rect width="{length}" height="10" fill="#363942"/><path d="{bars.join("")}" stroke="{kind.color}" stroke-width="10"/></g>
    """
}

fn playhead(scene: Scene, shot: Shot, length: F64) -> Html {
  line: Html = "<rect y=\"-4\" width=\"1.5\" height=\"{4.0 * row_height + 2.0}\"/>"
  if shot is :still(frame) {
    return "<g transform=\"translate({length * F64(frame) / F64(scene.frame_count)})\">{line}</g>"
  }

  keys = [
    Key { time: 0.0, value: vec2(0.0, 0.0) },
    Key { time: scene.duration(), value: vec2(length, 0.0) },
  ]
  "<g>{keyframes.movement(keys, scene.duration())}{line}</g>"
}
