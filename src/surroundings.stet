// What a rider sees of everyone else.
import ./avoidance { Body }
import ./light { Signal }
import ./lineup { Waiter }
import ./loiterer { Loiterer }
import ./scene { Scene }
import ./streams { Streams }
import ./traffic { Scooter }
import ./walker { Walker }

// Everyone else in sight, at one time. `loiterers` has an entry for each walker, and `signals` for
// each light. `waiters` are all who wait for a light, in sight or not.
pub data Surroundings {
  riders: [Body],
  walkers: [Walker],
  loiterers: [Loiterer?],
  signals: [Signal],
  waiters: [Waiter],
  streams: read Streams,
  time: F64,
}

// The whole street at one time, which stays as it was while the scooters move on. `bodies` has one
// for each scooter on screen.
pub type Overview {
  scene: read Scene,
  loiterers: [Loiterer?],
  pub readonly bodies: List<Body>,
  signals: List<Signal>,
  waiters: List<Waiter>,
  time: F64,
}

// The signals are for the `tick` seconds from `time`.
pub fn Overview.of(
  scene: Scene,
  loiterers: [Loiterer?],
  scooters: [Scooter],
  time: F64,
  tick: F64,
) -> Overview {
  from scene, loiterers

  bodies = scooters.map(scooter => scooter.rider.body())
  waiters = scooters.filter_map(scooter => Waiter {
    body: scooter.rider.body(),
    place: try scooter.rider.place,
  })

  Overview { scene, loiterers, bodies, signals: scene.signals(time, tick), waiters, time }
}

// The other scooters that are within `range` of the one at this index.
pub fn Overview.neighbors(self, of: Size, range: F64) -> List<Body> {
  center = @bodies[of].position
  var near = List<Body>()
  for at, body in @bodies {
    if (body.position - center).length_squared() < range * range and at != of { near.push(body) }
  }

  near
}

// What's seen by someone who has these riders in sight.
pub fn Overview.among(self, riders: [Body]) -> Surroundings {
  Surroundings {
    riders,
    walkers: @scene.walkers,
    loiterers: @loiterers,
    signals: @signals,
    waiters: @waiters,
    streams: @scene.streams,
    time: @time,
  }
}
