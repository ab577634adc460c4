// Keeps two-way traffic apart, at islands and in bends. What one route needs depends on where the
// others go, so this can only be done once they've all been planned.
import ./bends
import ./islands
import ./route { Route }
import ./streams { Streams }
import ./street { Street }

// The routes, in the same order, with guidance. Islands come first, since they can move a route to
// an island's other side. Bends are then judged by where the traffic really goes, at the islands'
// corners too. They leave each route's legs as they are, so there's no need to go round again.
pub fn guide(street: Street, shortest: [Route]) -> List<Route> {
  unguided = Streams.of(shortest)
  routes = shortest.map(route => islands.guide(street, route, unguided))
  streams = Streams.of(routes)
  routes.map(route => bends.guide(street, route, streams))
}
