// Whether the picture is the whole animation or one frame of it.
import markup
import ./footage { Span }
import ./keyframes { Key, coordinates }
import ./scene { Scene }
import ./walker { Walker }

pub type Shot = animation | still(frame: Size)

// How long before a frame the picture changes to it, in frames. The change comes between frames, so
// that rounding can't put it on the wrong side of one. A light keeps its color for whole frames, or
// a scooter that slides over its line on green could be seen to do so on red.
pub table Cut  | lead: F64 {
  halfway      | 0.5
  whole_frames | 0.02
}

// Shows the content only in those frames. A viewer that can't animate shows frame 0.
pub fn Shot.during(self, scene: Scene, span: Span, content: Html, cut: Cut = :halfway) -> Html {
  if self is :still(frame) {
    return if span.first <= frame <= span.last { content } else { "" }
  }

  end = if span.last >= scene.frame_count - 1 {
    scene.duration()
  } else {
    scene.time_of(span.last) + (1.0 - cut.lead) / scene.fps
  }

  showing =
    keyframes.showing(scene.time_of(span.first) - cut.lead / scene.fps, end, scene.duration())
  at_first: Literal = if span.first == 0 { "inline" } else { "none" }
  "\n<g display=\"{at_first}\">{showing}{content}</g>"
}

// Puts the content where the walker is. It's animated from her own marks and not from the frames,
// so she's exact at any frame rate.
pub fn Shot.following(self, scene: Scene, walker: Walker, content: Html) -> Html {
  keys =
    walker.marks_until(scene.duration()).map(mark => Key { time: mark.time, value: mark.position })
  travel: Html = if self is :animation {
    keyframes.movement(keys, scene.duration(), :exact)
  } else {
    ""
  }

  time = if self is :still(frame) { scene.time_of(frame) } else { 0.0 }
  "\n<g transform=\"translate({coordinates(walker.position_at(time))})\">{content}{travel}</g>"
}
