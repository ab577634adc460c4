// Keeps each flow's route up to date with the walkers who stand in the street.
import ./geometry { Circle, Segment }
import ./guidance { Guidance }
import ./route { Route }
import ./scene { Scene }
import ./standing { Stand }

// Riders look this often for who stands, which bounds how often their routes are planned again.
const looks_per_second = 4.0

// How things are at the time `look`. `places` and `stands` have an entry for each of the scene's
// walkers, and `routes` has one for each flow. `traffic` has the legs of every route.
pub type Detours {
  look: F64,
  places: List<Circle?>,
  pub readonly stands: List<Stand?>,
  pub readonly routes: List<Route>,
  pub readonly traffic: List<Segment>,
}

fn next_look(time: F64) -> F64 { (time * looks_per_second).ceil() / looks_per_second }

fn places_at(scene: Scene, look: F64) -> List<Circle?> {
  scene.walkers.map(walker => standing.place_of(walker, scene.street, look))
}

pub fn Detours.at(scene: Scene, time: F64) -> Detours {
  look = next_look(time)
  places = places_at(scene, look)
  taken = places.filter_map(place => place)
  stands = places.map(place => Stand.of(try place, scene.street, taken))
  traffic = scene.flows.flat_map(flow => flow.route.legs)
  var guidance = Guidance {}
  for entry in stands {
    if entry is some(stand) { stand.guide(edit guidance, scene.street, traffic) }
  }

  routes = scene.flows.map(flow => flow.route.guided_by(scene.street, guidance))
  Detours { look, places, stands, routes, traffic }
}

// Gives what `Detours.at` would, but only plans again when someone has stopped or set off.
pub fn Detours.update(edit self, scene: Scene, time: F64) {
  if next_look(time) == @look { return }
  @look = next_look(time)
  if places_at(scene, @look) != @places { self = Detours.at(scene, time) }
}
