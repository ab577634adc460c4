// Finds who touched whom, or nearly did.
import ./disc { Disc, Millimeters, is_gap_under }
import ./footage { Frame, Span, Subject }
import ./geometry { Vector }
import ./street { Street, scooter_radius }

// `gap` is in meters, and is negative for an overlap.
pub data Contact { frame: Size, first: Subject, second: Subject, gap: F64, place: Vector }

// For claims: whether both are in the frame, with less than `gap` between them. Scooters come
// before walkers, and each in the frame's order, so that a pair has one way to be named.
pub spec fn are_within(frame: Frame, first: Subject, second: Subject, gap: Int) -> Bool {
  (scooters, walkers) = (frame.scooters, frame.walkers)
  match (first, second) {
    (:scooter(a), :scooter(b)) => any j in 0..scooters.size {
      any i in 0..j {
        scooters[i].number == a
          and scooters[j].number == b
          and is_gap_under(scooters[i].disc, scooters[j].disc, gap)
      }
    }
    (:scooter(a), :walker(j)) => j < walkers.size and any pose in scooters {
      pose.number == a and is_gap_under(pose.disc, walkers[j], gap)
    }
    (:walker(i), :walker(j)) => i < j < walkers.size and is_gap_under(walkers[i], walkers[j], gap)
    else => false
  }
}

// For claims: whether `first` is a scooter whose circle crosses a kerb, and `second` is the kerb.
pub spec fn is_over_kerb(street: Street, frame: Frame, first: Subject, second: Subject) -> Bool {
  second is :kerb and any pose in frame.scooters {
    first == :scooter(pose.number) and any kerb in street.kerbs {
      (kerb.distance_to(pose.disc.center()) * 1000.0).round() < F64(pose.disc.radius)
    }
  }
}

pub spec fn is_overlap(street: Street, frame: Frame, first: Subject, second: Subject) -> Bool {
  are_within(frame, first, second, 0) or is_over_kerb(street, frame, first, second)
}

pub spec fn lists(found: [Contact], frame: Int, first: Subject, second: Subject) -> Bool {
  any contact in found {
    contact.frame == frame and contact.first == first and contact.second == second
  }
}

// For claims: `found` has every overlap in every frame, and nothing else.
pub spec fn are_the_overlaps(found: [Contact], street: Street, frames: [Frame]) -> Bool {
  (every contact in found {
    contact.frame < frames.size
      and is_overlap(street, frames[contact.frame], contact.first, contact.second)
  })
    and every number, frame in frames {
      every first: Subject {
        every second: Subject {
          if is_overlap(street, frame, first, second) { lists(found, number, first, second) }
        }
      }
    }
}

// The pairs in one frame that have less than `gap` between them.
fn contacts_in(frame: Frame, number: Size, gap: Millimeters) -> List<Contact> {
  claim every contact in result {
    contact.frame == number and are_within(frame, contact.first, contact.second, gap)
  }

  claim every first: Subject {
    every second: Subject {
      if are_within(frame, first, second, gap) { lists(result, number, first, second) }
    }
  }

  discs = frame.discs()
  disc.pairs_within(discs, gap).map(pair => {
    (first, second) = (discs[pair.first], discs[pair.second])
    Contact {
      frame: number,
      first: frame.subject(pair.first),
      second: frame.subject(pair.second),
      gap: first.gap_to(second),
      place: (first.center() + second.center()) / 2.0,
    }
  })
}

// Like other overlaps, this is judged to the millimeter.
fn is_on_kerb(street: Street, disc: Disc) -> Bool {
  street.kerbs.any(kerb => (kerb.distance_to(disc.center()) * 1000.0).round() < F64(disc.radius))
}

// Walkers may stand on a kerb, but scooters may not.
fn kerb_contacts_in(street: Street, frame: Frame, number: Size) -> List<Contact> {
  claim every contact in result {
    contact.frame == number and is_over_kerb(street, frame, contact.first, contact.second)
  }

  claim every first: Subject {
    if is_over_kerb(street, frame, first, :kerb) { lists(result, number, first, :kerb) }
  }

  frame.scooters.filter(pose => is_on_kerb(street, pose.disc)).map(pose => {
    place = pose.disc.center()
    gap = street.kerb_distance(place) - scooter_radius
    Contact { frame: number, first: :scooter(pose.number), second: :kerb, gap, place }
  })
}

// Every overlap in every frame, in order.
pub fn overlaps(street: Street, frames: [Frame]) -> List<Contact> {
  claim are_the_overlaps(result, street, frames)

  var found = List<Contact>()
  for number, frame in frames {
    invariant are_the_overlaps(found, street, frames[..number])

    found.append(contacts_in(frame, number, 0))
    found.append(kerb_contacts_in(street, frame, number))
  }

  found
}

// A run of frames in which a scooter is too close to one other scooter or walker.
pub data Shave { span: Span, closest: Contact }

// For claims: the shave's two are too close in each of its frames, and the first is a scooter.
spec fn is_real(shave: Shave, frames: [Frame], gap: Int) -> Bool {
  shave.closest.first is :scooter(_)
    and shave.span.first <= shave.closest.frame <= shave.span.last < frames.size
    and every number in shave.span.first..=shave.span.last {
      are_within(frames[number], shave.closest.first, shave.closest.second, gap)
    }
}

spec fn covers(shaves: [Shave], frame: Int, first: Subject, second: Subject) -> Bool {
  any shave in shaves {
    shave.span.first <= frame <= shave.span.last
      and shave.closest.first == first
      and shave.closest.second == second
  }
}

// For claims: whenever a scooter is too close to someone in a frame before `end`, a shave has it.
spec fn covers_until(end: Int, shaves: [Shave], frames: [Frame], gap: Int) -> Bool {
  every number in 0..min(end, frames.size) {
    every first: Subject {
      every second: Subject {
        if first is :scooter(_) and are_within(frames[number], first, second, gap) {
          covers(shaves, number, first, second)
        }
      }
    }
  }
}

// For claims: `shaves` has every close shave in every frame, and nothing else.
pub spec fn are_the_shaves(shaves: [Shave], frames: [Frame], gap: Int) -> Bool {
  (every shave in shaves { is_real(shave, frames, gap) })
    and covers_until(frames.size, shaves, frames, gap)
}

// For the proof: `latest` gives a shave of that same pair.
spec fn is_index(latest: Map<(Subject, Subject), Size>, shaves: [Shave]) -> Bool {
  every pair, at in latest {
    at < shaves.size and shaves[at].closest.first == pair.0 and shaves[at].closest.second == pair.1
  }
}

// In the order that they begin. Two walkers may walk as close together as their scripts like.
pub fn close_shaves(frames: [Frame], gap: Millimeters) -> List<Shave> {
  claim are_the_shaves(result, frames, gap)

  var shaves = List<Shave>(), latest = Map<(Subject, Subject), Size>()
  for number, frame in frames {
    invariant is_index(latest, shaves) and covers_until(number, shaves, frames, gap)
    invariant every shave in shaves { is_real(shave, frames, gap) }

    close = contacts_in(frame, number, gap)
    for done, contact in close {
      invariant is_index(latest, shaves) and covers_until(number, shaves, frames, gap)
      invariant every shave in shaves { is_real(shave, frames, gap) }
      invariant every seen in close[..done] {
        seen.first is not :scooter(_) or covers(shaves, number, seen.first, seen.second)
      }

      if contact.first is :walker(_) { continue }
      pair = (contact.first, contact.second)
      if latest.get(pair) is some(at) and shaves[at].span.last == number - 1 {
        shaves[at].span.last = number
        if contact.gap < shaves[at].closest.gap { shaves[at].closest = contact }
      } else {
        latest[pair] = shaves.size
        shaves.push(Shave { span: Span { first: number, last: number }, closest: contact })
      }
    }
  }

  shaves
}
