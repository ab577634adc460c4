// The text that the animator reads.
import unicode
import ./contacts { Contact, Shave }
import ./footage { Frame, Span, Subject }
import ./geometry { Vector }
import ./jams { Jam, Queue }
import ./review { Review }
import ./scene { Scene }

pub fn write(scene: Scene, frames: [Frame], review: Review) -> Text {
  last = frames.size - 1
  sections = [
    "Frames 0 to {last}, at {scene.fps} a second\n",
    "Scooters at frame {last}:\n{count_table(scene, frames[last])}",
    section(
      "Close shaves under {scene.close_shave} m",
      review.close_shaves.map(shave => shave_line(scene, shave)),
    ),
    section("Jams", review.jams.map(jam_line)),
    section("Queues", review.queues.map(queue => queue_line(scene, queue))),
    section("Overlaps", review.overlaps.map(overlap => overlap_line(scene, overlap))),
  ]

  sections.join("\n")
}

fn section(title: Str, lines: [Text]) -> Text {
  if lines.is_empty() { return "{title}: none\n" }
  "{title}: {lines.size}\n" + lines.map(line => "  {line}\n").join("")
}

fn count_table(scene: Scene, frame: Frame) -> Text {
  var rows: List<List<Text>> = [["entrance", "arrived", "waiting", "on screen", "gone"]]
  for at, count in frame.counts {
    numbers = [count.arrived, count.waiting, count.on_screen, count.gone]
    rows.push([scene.entrances[at].name] + numbers.map(number => "{number}"))
  }

  unicode.format_table(rows, []).lines().map(line => "  {line}\n").join("")
}

fn span_text(span: Span) -> Text {
  if span.first == span.last { "frame {span.first}" } else { "frames {span.first}-{span.last}" }
}

fn shave_line(scene: Scene, shave: Shave) -> Text {
  closest = shave.closest
  gap = if closest.gap < 0.0 { "overlapping" } else { "{closest.gap.to_fixed(3)} m apart" }
  "{span_text(shave.span)}: {names(scene, closest)}, {gap} in frame {closest.frame}, at {place(closest.place)}"
}

fn jam_line(jam: Jam) -> Text {
  stuck = jam.scooters.size.with_noun("scooter", "scooters")
  numbers = jam.scooters.map(number => "{number}").join(", ")
  "{span_text(jam.span)}: {stuck} stuck around {place(jam.place)} ({numbers})"
}

fn queue_line(scene: Scene, queue: Queue) -> Text {
  "{span_text(queue.span)}: up to {queue.longest} waiting at {scene.entrances[queue.entrance].name}"
}

fn overlap_line(scene: Scene, overlap: Contact) -> Text {
  "frame {overlap.frame}: {names(scene, overlap)}, by {(-overlap.gap).to_fixed(3)} m, at {place(overlap.place)}"
}

fn names(scene: Scene, contact: Contact) -> Text {
  "{name(scene, contact.first)} and {name(scene, contact.second)}"
}

fn name(scene: Scene, subject: Subject) -> Text {
  match subject {
    :scooter(number) => "scooter {number}"
    :walker(index) => scene.walkers[index].name
    :kerb => "the kerb"
  }
}

fn place(point: Vector) -> Text { "[{point.x.to_fixed(1)}, {point.y.to_fixed(1)}]" }
