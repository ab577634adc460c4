// Finds who touched whom, or nearly did.
import ./disc { Millimeters }
import ./footage { Frame, Span, Subject }
import ./geometry { Vector }
import ./street { Street, scooter_radius }

// `gap` is in meters, and is negative for an overlap.
pub data Contact { frame: Size, first: Subject, second: Subject, gap: F64, place: Vector }

// The pairs in one frame that have less than `gap` between them.
fn contacts_in(frame: Frame, number: Size, gap: Millimeters) -> List<Contact> {
  discs = frame.discs()
  disc.pairs_within(discs, gap).map(pair => {
    (first, second) = (discs[pair.first], discs[pair.second])
    Contact {
      frame: number,
      first: frame.subject(pair.first),
      second: frame.subject(pair.second),
      gap: first.gap_to(second),
      place: (first.center() + second.center()) / 2.0,
    }
  })
}

// Every overlap in every frame, in order. Walkers may stand on a kerb, but scooters may not.
pub fn overlaps(street: Street, frames: [Frame]) -> List<Contact> {
  var found = List<Contact>()
  for number, frame in frames {
    found.append(contacts_in(frame, number, 0))
    for pose in frame.scooters {
      place = pose.disc.center()
      gap = street.kerb_distance(place) - scooter_radius
      if gap < 0.0 {
        found.push(Contact {
          frame: number,
          first: :scooter(pose.number),
          second: :kerb,
          gap,
          place,
        })
      }
    }
  }

  found
}

// A run of frames in which a scooter is too close to one other scooter or walker.
pub data Shave { span: Span, closest: Contact }

// In the order that they begin. Two walkers may walk as close together as their scripts like.
pub fn close_shaves(frames: [Frame], gap: Millimeters) -> List<Shave> {
  var shaves = List<Shave>(), latest = Map<(Subject, Subject), Size>()
  for number, frame in frames {
    for contact in contacts_in(frame, number, gap) {
      if contact.first is :walker(_) { continue }
      pair = (contact.first, contact.second)
      if latest.get(pair) is some(at) and shaves[at].span.last == number - 1 {
        shaves[at].span.last = number
        if contact.gap < shaves[at].closest.gap { shaves[at].closest = contact }
      } else {
        latest[pair] = shaves.size
        shaves.push(Shave { span: Span { first: number, last: number }, closest: contact })
      }
    }
  }

  shaves
}
