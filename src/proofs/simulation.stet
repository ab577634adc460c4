// What each phase of a frame does to the books, for the proof of `film`.
part of simulation

// Every scooter is booked at its own flow's entrance.
spec fn is_booked(scene: Scene, now: Traffic) -> Bool {
  now.entrances.size == scene.entrances.size
    and (every scooter in now.on_screen {
      enters_by(scene, scooter.origin.flow(), scooter.entrance)
    })
    and every at, entrance in now.entrances {
      (every cue in entrance.cued.items() { enters_by(scene, cue.flow, at) })
        and every flow in entrance.queue.items() { enters_by(scene, flow, at) }
    }
}

// Scooters have only joined the queues.
spec fn has_queued(before: Traffic, now: Traffic) -> Bool {
  identical(now.on_screen, before.on_screen)
    and now.entered == before.entered
    and now.entrances.size == before.entrances.size
    and every at, entrance in now.entrances {
      entrance.arrived >= before.entrances[at].arrived
        and entrance.gone == before.entrances[at].gone
    }
}

// Nobody has arrived at an entrance whose scooters come only on cue.
spec fn has_kept_to_rates(scene: Scene, before: Traffic, now: Traffic) -> Bool {
  now.entrances.size == before.entrances.size and every at, entrance in now.entrances {
    if has_no_rate(scene, at) { entrance.arrived == before.entrances[at].arrived }
  }
}

// Scooters have only moved from the queues to the end of `on_screen`.
spec fn has_admitted(before: Traffic, now: Traffic) -> Bool {
  before.on_screen.is_prefix_of(now.on_screen)
    and before.entered <= now.entered
    and now.entrances.size == before.entrances.size
    and (every at in before.on_screen.size..now.on_screen.size {
      now.on_screen[at].number > before.entered
    })
    and every at, entrance in now.entrances {
      newcomers =
        now.on_screen.count(scooter => scooter.number > before.entered and scooter.entrance == at)
      entrance.arrived == before.entrances[at].arrived
        and entrance.waiting() == before.entrances[at].waiting() - newcomers
    }
}

// The scooters from this index on have room from the walkers, and from each scooter before them.
spec fn have_room_from(first: Int, now: Traffic, walkers: [Disc]) -> Bool {
  every at in max(first, 0)..now.on_screen.size {
    spot = footprint(now.on_screen[at].rider)
    (every walker in walkers { not is_gap_under(spot, walker, 500) }) and every earlier in 0..at {
      not is_gap_under(spot, footprint(now.on_screen[earlier].rider), 500)
    }
  }
}

// Riding brings nobody new on screen.
spec fn has_ridden(before: Traffic, now: Traffic) -> Bool {
  now.entered == before.entered
    and now.entrances.size == before.entrances.size
    and (every at, entrance in now.entrances {
      entrance.arrived == before.entrances[at].arrived
        and entrance.waiting() == before.entrances[at].waiting()
    })
    and every scooter in now.on_screen {
      any earlier in before.on_screen {
        earlier.number == scooter.number and earlier.origin.flow() == scooter.origin.flow()
      }
    }
}

// The frame has the scooters and the counts that the books have.
spec fn is_taken_of(frame: Frame, now: Traffic) -> Bool {
  now.entered == entered(frame)
    and now.entrances.size == frame.counts.size
    and frame.scooters.size == now.on_screen.size
    and (every at, count in frame.counts {
      count.arrived == now.entrances[at].arrived and count.waiting == now.entrances[at].waiting()
    })
    and every at, pose in frame.scooters {
      pose.number == now.on_screen[at].number
        and pose.origin.flow() == now.on_screen[at].origin.flow()
    }
}

// Nobody has entered since the frame was taken.
spec fn is_left_from(frame: Frame, now: Traffic) -> Bool {
  now.entered == entered(frame)
    and now.entrances.size == frame.counts.size
    and (every at, count in frame.counts {
      entrance = now.entrances[at]
      entrance.arrived >= count.arrived
        and entrance.arrived - entrance.waiting() == count.arrived - count.waiting
    })
    and every scooter in now.on_screen {
      any pose in frame.scooters {
        pose.number == scooter.number and pose.origin.flow() == scooter.origin.flow()
      }
    }
}

proof fn next_follows(scene: Scene, before: Frame, queued: Traffic, now: Traffic, frame: Frame) {
  require is_left_from(before, queued),
    has_admitted(queued, now),
    is_taken_of(frame, now),
    is_booked(scene, now)
  claim follows(scene, before, frame)
}

proof fn cues_add_up(flows: [Flow], first: Int, middle: Int, last: Int) {
  require first - 1 <= middle <= last
  claim every entrance: Int {
    cues_between(flows, entrance, first, last)
      == cues_between(flows, entrance, first, middle)
        + cues_between(flows, entrance, middle + 1, last)
  }
}

proof fn next_frame_is_later(scene: Scene, frame: Int, time: Nanoseconds) {
  require -scene.warm_up_frames <= frame < scene.frame_count, is_time(time, scene.time_of(frame))
  claim F64(time) <= scene.time_of(frame + 1) * 1e9
}
