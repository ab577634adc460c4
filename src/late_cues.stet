// Finds the cued scooters that miss their frame.
import ./cues { Cue }
import ./footage { Frame }
import ./scene { Scene }
import ./schedule { nanoseconds }

// `due` and `seen` are frames. `seen` is the scooter's first, or none if it's still waiting.
pub data LateCue { cue: Cue, due: Size, seen: Size? }

// For claims: whether the scene has this cue, it's no earlier than the warm-up, and this frame is
// the first at or after it.
spec fn is_due(scene: Scene, cue: Cue, number: Size) -> Bool {
  cue.flow < scene.flows.size
    and scene.flows[cue.flow].cues.times.has(cue.time)
    and nanoseconds(scene.time_of(-scene.warm_up_frames)) <= cue.time
    and nanoseconds(scene.time_of(number - 1)) < cue.time <= nanoseconds(scene.time_of(number))
}

spec fn is_on_screen(cue: Cue, frame: Frame) -> Bool {
  any pose in frame.scooters {
    pose.origin is :cue(sent) and sent.flow == cue.flow and sent.time == cue.time
  }
}

spec fn is_accounted_for(scene: Scene, number: Size, frame: Frame, listed: [LateCue]) -> Bool {
  every cue: Cue {
    if is_due(scene, cue, number) {
      is_on_screen(cue, frame) or any late in listed { late.cue == cue and late.due == number }
    }
  }
}

// By their due frames, then their flows, and then their times.
pub fn find(scene: Scene, frames: [Frame]) -> List<LateCue> {
  // Every cue that's due in a frame is on screen in it, or is listed as late.
  claim every number, frame in frames { is_accounted_for(scene, number, frame, result) }

  // None is both, and none is made up.
  claim every late in result {
    late.due < frames.size
      and is_due(scene, late.cue, late.due)
      and not is_on_screen(late.cue, frames[late.due])
  }

  seen = first_sightings(frames)
  var missed = List<LateCue>()
  for due, frame in frames { missed.append(missing_from(scene, due, frame, seen)) }

  missed
}

fn missing_from(scene: Scene, due: Size, frame: Frame, seen: Map<Cue, Size>) -> List<LateCue> {
  claim is_accounted_for(scene, due, frame, result)
  claim every late in result {
    late.due == due and is_due(scene, late.cue, due) and not is_on_screen(late.cue, frame)
  }

  due_in(scene, due)
    .filter(cue => not frame.scooters.any(pose => pose.origin == :cue(cue)))
    .map(cue => LateCue { cue, due, seen: seen.get(cue) })
}

fn due_in(scene: Scene, number: Size) -> List<Cue> {
  claim every cue: Cue { result.has(cue) == is_due(scene, cue, number) }

  start = nanoseconds(scene.time_of(-scene.warm_up_frames))
  first = max(nanoseconds(scene.time_of(number - 1)) + 1, start)
  last = nanoseconds(scene.time_of(number))
  var due = List<Cue>()
  for at, flow in scene.flows {
    for time in flow.cues.between(first, last) { due.push(Cue { flow: at, time }) }
  }

  due
}

// The frame in which each cue's scooter is first seen.
fn first_sightings(frames: [Frame]) -> Map<Cue, Size> {
  var seen = Map<Cue, Size>()
  for number, frame in reverse frames {
    for pose in frame.scooters {
      if pose.origin is :cue(cue) { seen[cue] = number }
    }
  }

  seen
}
