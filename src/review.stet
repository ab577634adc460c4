// Everything that the animator should look at.
import ./contact_rules { are_the_overlaps, are_the_shaves }
import ./contacts { Contact, Shave }
import ./disc
import ./footage { Footage }
import ./jams { Jam, Queue }
import ./late_cues { LateCue }
import ./scene { Scene }

pub data Review {
  late_cues: List<LateCue>,
  close_shaves: List<Shave>,
  jams: List<Jam>,
  queues: List<Queue>,
  overlaps: List<Contact>,
}

pub fn Review.of(scene: Scene, taken: Footage) -> Review {
  claim are_the_overlaps(result.overlaps, scene.street, taken.frames)
  claim are_the_shaves(result.close_shaves, taken.frames, disc.millimeters(scene.close_shave))

  Review {
    late_cues: late_cues.find(scene, taken.frames),
    close_shaves: contacts.close_shaves(taken.frames, disc.millimeters(scene.close_shave)),
    jams: jams.find_jams(taken, scene.fps),
    queues: jams.find_queues(taken, scene.fps),
    overlaps: contacts.overlaps(scene.street, taken.frames),
  }
}
