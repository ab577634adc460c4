// Keeps each flow's route up to date with the walkers who stand or stroll in the street.
import ./guidance { Guidance }
import ./loiterer { Loiterer }
import ./rerouting
import ./route { Route }
import ./scene { Scene }
import ./sighting { Sighting }

// Riders look this often for who stands or strolls, which bounds how often they plan again.
const looks_per_second = 4.0

// How things are at the time `look`. `sightings` and `loiterers` have an entry for each of the
// scene's walkers, and `routes` has one for each flow.
pub type Detours {
  look: F64,
  sightings: List<Sighting?>,
  pub readonly loiterers: List<Loiterer?>,
  pub readonly routes: List<Route>,
}

fn next_look(time: F64) -> F64 { (time * looks_per_second).ceil() / looks_per_second }

fn sightings_at(scene: Scene, look: F64) -> List<Sighting?> {
  scene.walkers.map(walker => Sighting.of(walker, scene.street, look))
}

pub fn Detours.at(scene: Scene, time: F64) -> Detours {
  look = next_look(time)
  sightings = sightings_at(scene, look)
  taken = sightings.filter_map(seen => seen?.place)
  loiterers = sightings.map(seen => Loiterer.of(try seen, scene.street, taken, scene.streams))
  var guidance = Guidance {}
  for entry in loiterers {
    if entry is some(loiterer) { loiterer.guide(edit guidance, scene.street) }
  }

  routes = scene.flows.map(flow => rerouting.guide(scene.street, flow.route, guidance))
  Detours { look, sightings, loiterers, routes }
}

// Gives what `Detours.at` would, but only plans again when someone has stopped, set off or strolled
// on.
pub fn Detours.update(edit self, scene: Scene, time: F64) {
  if next_look(time) == @look { return }
  @look = next_look(time)
  if sightings_at(scene, @look) != @sightings { self = Detours.at(scene, time) }
}
