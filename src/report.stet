// The text that the animator reads.
import unicode
import ./contacts { Contact, Shave }
import ./footage { Frame, Span, Subject }
import ./geometry { Vector }
import ./jams { Jam, Queue }
import ./late_cues { LateCue }
import ./review { Review }
import ./scene { Scene }

// For claims: what the report calls someone.
spec fn called(scene: Scene, subject: Subject) -> [u8] {
  match subject {
    :scooter(number) => "scooter ".bytes + signed_decimal(number)
    :walker(index) => if index < scene.walkers.size { scene.walkers[index].name.bytes } else { [] }
    :kerb => "the kerb".bytes
  }
}

// For claims: the line for an overlap, which gives its frame and both names.
spec fn line_for(scene: Scene, overlap: Contact) -> [u8] {
  "  frame ".bytes
    + signed_decimal(overlap.frame)
    + ": ".bytes
    + called(scene, overlap.first)
    + " and ".bytes
    + called(scene, overlap.second)
    + ", ".bytes
    + depth_and_place(overlap).bytes
    + "\n".bytes
}

// For claims: the report's last section, with a line for each overlap.
pub spec fn overlap_section(scene: Scene, overlaps: [Contact]) -> [u8] {
  if overlaps.size == 0 { return "Overlaps: none\n".bytes }
  "Overlaps: ".bytes
    + signed_decimal(overlaps.size)
    + "\n".bytes
    + overlaps.flat_map(overlap => line_for(scene, overlap))
}

pub fn write(scene: Scene, frames: [Frame], review: Review) -> Text uses nothing {
  claim result.bytes.ends_with(overlap_section(scene, review.overlaps))

  last = frames.size - 1
  var sections: List<Text> = [
    "Frames 0 to {last}, at {scene.fps} a second\n",
    "Scooters at frame {last}:\n{count_table(scene, frames[last])}",
  ]

  if not scene.lights.is_empty() { sections.push(list_lights(scene, frames)) }
  if not review.late_cues.is_empty() {
    sections.push(section("Late cues", review.late_cues.map(late => late_cue_line(scene, late))))
  }

  sections += [
    section(
      "Close shaves under {scene.close_shave} m",
      review.close_shaves.map(shave => shave_line(scene, shave)),
    ),
    section("Jams", review.jams.map(jam_line)),
    section("Queues", review.queues.map(queue => queue_line(scene, queue))),
    list_overlaps(scene, review.overlaps),
  ]

  sections.join("\n")
}

fn list_overlaps(scene: Scene, overlaps: [Contact]) -> Text {
  claim result.bytes == overlap_section(scene, overlaps)

  var text = heading("Overlaps", overlaps.size)
  spec top = text
  for at, overlap in overlaps {
    invariant text.bytes == top.bytes + overlaps[..at].flat_map(each => line_for(scene, each))

    text.add("  {overlap_line(scene, overlap)}\n")
  }

  text
}

fn heading(title: Str, count: Size) -> Text {
  if count == 0 { "{title}: none\n" } else { "{title}: {count}\n" }
}

fn section(title: Str, lines: [Text]) -> Text {
  heading(title, lines.size) + lines.map(line => "  {line}\n").join("")
}

fn count_table(scene: Scene, frame: Frame) -> Text {
  var rows: List<List<Text>> = [["entrance", "arrived", "waiting", "on screen", "gone"]]
  for at, count in frame.counts {
    numbers = [count.arrived, count.waiting, count.on_screen, count.gone]
    rows.push([scene.entrances[at].name] + numbers.map(number => "{number}"))
  }

  unicode.format_table(rows, []).lines().map(line => "  {line}\n").join("")
}

fn list_lights(scene: Scene, frames: [Frame]) -> Text {
  var text = "Lights:\n"
  for at, light in scene.lights {
    lamps = frames.map(frame => frame.lights[at])
    red = lamps.count(lamp => lamp.is_red)
    held = lamps.map(lamp => lamp.held).max() else panic("a scene has a frame")
    crossed = lamps[lamps.size - 1].crossed
    text.add("  {light.name}: red in {red} frames, up to {held} held, {crossed} crossed\n")
  }

  text
}

fn span_text(span: Span) -> Text {
  if span.first == span.last { "frame {span.first}" } else { "frames {span.first}-{span.last}" }
}

fn late_cue_line(scene: Scene, late: LateCue) -> Text {
  entrance = scene.entrances[scene.flows[late.cue.flow].entrance]
  outcome = if late.seen is some(frame) { "on screen in frame {frame}" } else { "still waiting" }
  "{entrance.name}: due in frame {late.due}, {outcome}"
}

fn shave_line(scene: Scene, shave: Shave) -> Text {
  closest = shave.closest
  gap = if closest.gap < 0.0 { "overlapping" } else { "{closest.gap.to_fixed(3)} m apart" }
  "{span_text(shave.span)}: {names(scene, closest)}, {gap} in frame {closest.frame}, at {place(closest.place)}"
}

fn jam_line(jam: Jam) -> Text {
  stuck = jam.scooters.size.with_noun("scooter", "scooters")
  numbers = jam.scooters.map(number => "{number}").join(", ")
  "{span_text(jam.span)}: {stuck} stuck around {place(jam.place)} ({numbers})"
}

fn queue_line(scene: Scene, queue: Queue) -> Text {
  "{span_text(queue.span)}: up to {queue.longest} waiting at {scene.entrances[queue.entrance].name}"
}

fn overlap_line(scene: Scene, overlap: Contact) -> Text {
  claim "  ".bytes + result.bytes + "\n".bytes == line_for(scene, overlap)

  "frame {overlap.frame}: {names(scene, overlap)}, {depth_and_place(overlap)}"
}

fn depth_and_place(overlap: Contact) -> Text {
  "by {(-overlap.gap).to_fixed(3)} m, at {place(overlap.place)}"
}

fn names(scene: Scene, contact: Contact) -> Text {
  "{name(scene, contact.first)} and {name(scene, contact.second)}"
}

fn name(scene: Scene, subject: Subject) -> Text {
  claim result.bytes == called(scene, subject)

  match subject {
    :scooter(number) => "scooter {number}"
    :walker(index) => scene.walkers[index].name
    :kerb => "the kerb"
  }
}

fn place(point: Vector) -> Text { "[{point.x.to_fixed(1)}, {point.y.to_fixed(1)}]" }
