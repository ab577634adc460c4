// The terms in which `film` says what its frames are like. They're only for claims.
import ./disc { is_gap_under }
import ./footage { Frame }
import ./scene { Flow, Scene }

// Whether this flow's scooters come in by this entrance.
pub spec fn enters_by(scene: Scene, flow: Int, entrance: Int) -> Bool {
  0 <= flow < scene.flows.size and scene.flows[flow].entrance == entrance
}

// Each entrance's count adds up, and its "on screen" is the number of its scooters in the frame.
// Every scooter in the frame is in one of those counts.
pub spec fn is_counted(scene: Scene, frame: Frame) -> Bool {
  frame.counts.size == scene.entrances.size
    and (every entrance, count in frame.counts {
      count.arrived == count.waiting + count.on_screen + count.gone
        and count.waiting >= 0
        and count.gone >= 0
        and count.on_screen
          == frame.scooters.count(pose => enters_by(scene, pose.origin.flow(), entrance))
    })
    and every pose in frame.scooters {
      pose.origin.flow() < scene.flows.size
        and scene.flows[pose.origin.flow()].entrance < frame.counts.size
    }
}

// How many cues this entrance's flows have from one nanosecond to another, including both.
pub spec fn cues_between(flows: [Flow], entrance: Int, first: Int, last: Int) -> Int {
  flows.sum(flow => {
    if flow.entrance == entrance { flow.cues.times.count(time => first <= time <= last) } else { 0 }
  })
}

// Whether this entrance's scooters come only on cue.
pub spec fn has_no_rate(scene: Scene, entrance: Int) -> Bool {
  every flow in scene.flows { flow.entrance != entrance or flow.per_minute == 0.0 }
}

// Whether the arrivals have a scooter for each cue in that time, and no more unless there's a rate.
pub spec fn meets_cues(scene: Scene, entrance: Int, arrived: Int, first: Int, last: Int) -> Bool {
  cued = cues_between(scene.flows, entrance, first, last)
  arrived >= cued and if has_no_rate(scene, entrance) { arrived == cued }
}

// How many scooters have ever entered, by the frame's counts.
pub spec fn entered(frame: Frame) -> Int {
  frame.counts.sum(count => count.arrived - count.waiting)
}

// The numbers in a frame rise, so none is there twice, and each is that of a scooter that entered.
pub spec fn is_numbered(frame: Frame) -> Bool {
  every at, pose in frame.scooters {
    1 <= pose.number <= entered(frame)
      and every earlier in 0..at { frame.scooters[earlier].number < pose.number }
  }
}

// Each scooter either was in the frame before, in the same flow, or has a number that's never been
// used. So none comes back once it's gone. Those that have stopped waiting at an entrance are
// exactly its new ones, so none goes from waiting to gone unseen.
pub spec fn follows(scene: Scene, before: Frame, frame: Frame) -> Bool {
  frame.counts.size == before.counts.size
    and entered(before) <= entered(frame)
    and (every pose in frame.scooters {
      pose.number > entered(before) or any earlier in before.scooters {
        earlier.number == pose.number and earlier.origin.flow() == pose.origin.flow()
      }
    })
    and every entrance, count in frame.counts {
      was = before.counts[entrance]
      newcomers = frame.scooters.count(
        pose => pose.number > entered(before) and enters_by(scene, pose.origin.flow(), entrance)
      )
      count.arrived >= was.arrived
        and count.arrived - count.waiting == was.arrived - was.waiting + newcomers
    }
}

// Whether the scooter with this number is in the frame.
pub spec fn shows(frame: Frame, number: Int) -> Bool {
  any pose in frame.scooters { pose.number == number }
}

// Whether the scooter at this index is half a meter from everyone else in the frame.
pub spec fn has_room(frame: Frame, at: Int) -> Bool {
  0 <= at < frame.scooters.size
    and (every walker in frame.walkers { not is_gap_under(frame.scooters[at].disc, walker, 500) })
    and every other, pose in frame.scooters {
      other == at or not is_gap_under(frame.scooters[at].disc, pose.disc, 500)
    }
}
