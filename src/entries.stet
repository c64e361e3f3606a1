// The entries of a list, and how far along a route one entry can safely take a packet.
import ./cheapest { CheapestPaths }
import ./network { Closed, Hop, Network, RouterId }
import ./route { Route, Spot }

pub type Entry =
  | waypoint(RouterId)  // Go to this router, by any of the cheapest paths.
  | link(Hop)           // Cross this link, which starts where the packet is.

// An entry, with the part of the route that it covers.
pub data Segment { from: Spot, entry: Entry, to: Spot }

// Whether the last hop of each cheapest path to `router` is on the route, and starts at a router
// that's known to be safe.
fn arrives_safely(
  network: Network,
  route: Route,
  from: Spot,
  paths: CheapestPaths,
  safe: Set<RouterId>,
  router: RouterId,
) -> Bool {
  network.entering[router].all(hop => {
    not paths.use_hop(hop)
      or (safe.has(hop.from) and route.allows(from.spent + paths.cost_to(hop.from), hop))
  })
}

// The routers to which every cheapest path from the spot stays on the route, including its own.
fn safe_waypoints(
  network: Network,
  route: Route,
  from: Spot,
  paths: CheapestPaths,
) -> Set<RouterId> {
  var safe = Set.of([from.router]), waiting: List<RouterId> = [from.router]
  while waiting.pop() is some(router) {
    for hop in network.leaving[router] {
      if safe.has(hop.to) or not paths.use_hop(hop) { continue }
      if arrives_safely(network, route, from, paths, safe, hop.to) {
        safe.add(hop.to)
        waiting.push(hop.to)
      }
    }
  }

  safe
}

// Every entry that keeps a packet at this spot on the route. Waypoints come before links.
pub fn segments_from(network: Network, route: Route, from: Spot) -> List<Segment> {
  paths = cheapest.paths_from(network, from.router, Closed {})
  var segments = List<Segment>()
  for router in safe_waypoints(network, route, from, paths) {
    to = Spot { router, spent: from.spent + paths.cost_to(router) }
    segments.push(Segment { from, entry: :waypoint(router), to })
  }

  for hop in route.exits(network, from) {
    segments.push(Segment { from, entry: :link(hop), to: from.after(hop) })
  }

  segments
}
