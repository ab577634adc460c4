// Everything that the animator should look at.
import ./contacts { Contact, Shave }
import ./disc
import ./footage { Frame }
import ./scene { Scene }

pub data Review { close_shaves: List<Shave>, overlaps: List<Contact> }

pub fn Review.of(scene: Scene, frames: [Frame]) -> Review {
  Review {
    close_shaves: contacts.close_shaves(frames, disc.millimeters(scene.close_shave)),
    overlaps: contacts.overlaps(scene.street, frames),
  }
}
