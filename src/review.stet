// Everything that the animator should look at.
import ./contacts { Contact }
import ./footage { Frame }
import ./scene { Scene }

pub data Review { overlaps: List<Contact> }

pub fn Review.of(scene: Scene, frames: [Frame]) -> Review {
  Review { overlaps: contacts.overlaps(scene.street, frames) }
}
