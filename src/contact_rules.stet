// The terms in which claims say what the overlaps and close shaves are.
import ./contacts { Contact, Shave }
import ./disc { is_gap_under }
import ./footage { Frame, Subject }
import ./street { Street }

// Whether both are in the frame, with less than `gap` between them. Scooters come
// before walkers, and each in the frame's order, so that a pair has one way to be named.
pub spec fn are_within(frame: Frame, first: Subject, second: Subject, gap: Int) -> Bool {
  (scooters, walkers) = (frame.scooters, frame.walkers)
  match (first, second) {
    (:scooter(a), :scooter(b)) => any j in 0..scooters.size {
      any i in 0..j {
        scooters[i].number == a
          and scooters[j].number == b
          and is_gap_under(scooters[i].disc, scooters[j].disc, gap)
      }
    }
    (:scooter(a), :walker(j)) => j < walkers.size and any pose in scooters {
      pose.number == a and is_gap_under(pose.disc, walkers[j], gap)
    }
    (:walker(i), :walker(j)) => i < j < walkers.size and is_gap_under(walkers[i], walkers[j], gap)
    else => false
  }
}

// Whether `first` is a scooter whose circle crosses a kerb, and `second` is the kerb.
pub spec fn is_over_kerb(street: Street, frame: Frame, first: Subject, second: Subject) -> Bool {
  second is :kerb and any pose in frame.scooters {
    first == :scooter(pose.number) and any kerb in street.kerbs {
      (kerb.distance_to(pose.disc.center()) * 1000.0).round() < F64(pose.disc.radius)
    }
  }
}

pub spec fn is_overlap(street: Street, frame: Frame, first: Subject, second: Subject) -> Bool {
  are_within(frame, first, second, 0) or is_over_kerb(street, frame, first, second)
}

pub spec fn lists(found: [Contact], frame: Int, first: Subject, second: Subject) -> Bool {
  any contact in found {
    contact.frame == frame and contact.first == first and contact.second == second
  }
}

// `found` has every overlap in every frame, and nothing else.
pub spec fn are_the_overlaps(found: [Contact], street: Street, frames: [Frame]) -> Bool {
  (every contact in found {
    contact.frame < frames.size
      and is_overlap(street, frames[contact.frame], contact.first, contact.second)
  })
    and every number, frame in frames {
      every first: Subject {
        every second: Subject {
          if is_overlap(street, frame, first, second) { lists(found, number, first, second) }
        }
      }
    }
}

// The shave's two are too close in each of its frames, and the first is a scooter.
pub spec fn is_real(shave: Shave, frames: [Frame], gap: Int) -> Bool {
  shave.closest.first is :scooter(_)
    and shave.span.first <= shave.closest.frame <= shave.span.last < frames.size
    and every number in shave.span.first..=shave.span.last {
      are_within(frames[number], shave.closest.first, shave.closest.second, gap)
    }
}

pub spec fn covers(shaves: [Shave], frame: Int, first: Subject, second: Subject) -> Bool {
  any shave in shaves {
    shave.span.first <= frame <= shave.span.last
      and shave.closest.first == first
      and shave.closest.second == second
  }
}

// Whenever a scooter is too close to someone in a frame before `end`, a shave has it.
pub spec fn covers_until(end: Int, shaves: [Shave], frames: [Frame], gap: Int) -> Bool {
  every number in 0..min(end, frames.size) {
    every first: Subject {
      every second: Subject {
        if first is :scooter(_) and are_within(frames[number], first, second, gap) {
          covers(shaves, number, first, second)
        }
      }
    }
  }
}

// `shaves` has every close shave in every frame, and nothing else.
pub spec fn are_the_shaves(shaves: [Shave], frames: [Frame], gap: Int) -> Bool {
  (every shave in shaves { is_real(shave, frames, gap) })
    and covers_until(frames.size, shaves, frames, gap)
}
