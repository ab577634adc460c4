// Finds who touched whom, or nearly did.
import ./contact_rules {
  are_the_overlaps, are_the_shaves, are_within, covers, covers_until, is_over_kerb, is_real, lists,
}
import ./disc { Disc, Millimeters }
import ./footage { Frame, Span, Subject }
import ./geometry { Vector }
import ./street { Street, scooter_radius }

// `gap` is in meters, and is negative for an overlap.
pub data Contact { frame: Size, first: Subject, second: Subject, gap: F64, place: Vector }

// The pairs in one frame that have less than `gap` between them.
fn contacts_in(frame: Frame, number: Size, gap: Millimeters) -> List<Contact> {
  claim every contact in result {
    contact.frame == number and are_within(frame, contact.first, contact.second, gap)
  }

  claim every first: Subject {
    every second: Subject {
      if are_within(frame, first, second, gap) { lists(result, number, first, second) }
    }
  }

  discs = frame.discs()
  disc.pairs_within(discs, gap).map(pair => {
    (first, second) = (discs[pair.first], discs[pair.second])
    Contact {
      frame: number,
      first: frame.subject(pair.first),
      second: frame.subject(pair.second),
      gap: first.gap_to(second),
      place: (first.center() + second.center()) / 2.0,
    }
  })
}

// Like other overlaps, this is judged to the millimeter.
fn is_on_kerb(street: Street, disc: Disc) -> Bool {
  street.kerbs.any(kerb => (kerb.distance_to(disc.center()) * 1000.0).round() < F64(disc.radius))
}

// Walkers may stand on a kerb, but scooters may not.
fn kerb_contacts_in(street: Street, frame: Frame, number: Size) -> List<Contact> {
  claim every contact in result {
    contact.frame == number and is_over_kerb(street, frame, contact.first, contact.second)
  }

  claim every first: Subject {
    if is_over_kerb(street, frame, first, :kerb) { lists(result, number, first, :kerb) }
  }

  frame.scooters.filter(pose => is_on_kerb(street, pose.disc)).map(pose => {
    place = pose.disc.center()
    gap = street.kerb_distance(place) - scooter_radius
    Contact { frame: number, first: :scooter(pose.number), second: :kerb, gap, place }
  })
}

// Every overlap in every frame, in order.
pub fn overlaps(street: Street, frames: [Frame]) -> List<Contact> {
  claim are_the_overlaps(result, street, frames)

  var found = List<Contact>()
  for number, frame in frames {
    invariant are_the_overlaps(found, street, frames[..number])

    found.append(contacts_in(frame, number, 0))
    found.append(kerb_contacts_in(street, frame, number))
  }

  found
}

// A run of frames in which a scooter is too close to one other scooter or walker.
pub data Shave { span: Span, closest: Contact }

// For the proof: `latest` gives a shave of that same pair.
spec fn is_index(latest: Map<(Subject, Subject), Size>, shaves: [Shave]) -> Bool {
  every pair, at in latest {
    at < shaves.size and shaves[at].closest.first == pair.0 and shaves[at].closest.second == pair.1
  }
}

// In the order that they begin. Two walkers may walk as close together as their scripts like.
pub fn close_shaves(frames: [Frame], gap: Millimeters) -> List<Shave> {
  claim are_the_shaves(result, frames, gap)

  var shaves = List<Shave>(), latest = Map<(Subject, Subject), Size>()
  for number, frame in frames {
    invariant is_index(latest, shaves) and covers_until(number, shaves, frames, gap)
    invariant every shave in shaves { is_real(shave, frames, gap) }

    close = contacts_in(frame, number, gap)
    for done, contact in close {
      invariant is_index(latest, shaves) and covers_until(number, shaves, frames, gap)
      invariant every shave in shaves { is_real(shave, frames, gap) }
      invariant every seen in close[..done] {
        seen.first is not :scooter(_) or covers(shaves, number, seen.first, seen.second)
      }

      if contact.first is :walker(_) { continue }
      pair = (contact.first, contact.second)
      if latest.get(pair) is some(at) and shaves[at].span.last == number - 1 {
        shaves[at].span.last = number
        if contact.gap < shaves[at].closest.gap { shaves[at].closest = contact }
      } else {
        latest[pair] = shaves.size
        shaves.push(Shave { span: Span { first: number, last: number }, closest: contact })
      }
    }
  }

  shaves
}
