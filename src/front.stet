// The spots just ahead of a search along a route. A waypoint can only get further than the search
// has by way of one of them, and it's quick to rule that out.
import ./atlas { are_usual }
import ./cheapest { CheapestPaths }
import ./entries { Segment }
import ./network { Hop, Network }
import ./route { Route, Spot }

// For each spot, the hops into its router by which the route doesn't get there.
pub type Front { pub readonly wrong_ways: Map<Spot, List<Hop>> = Map() }

spec fn are_wrong_ways(network: Network, route: Route, hops: [Hop], spot: Spot) -> Bool {
  every hop in hops {
    network.has_hop(hop)
      and hop.to == spot.router
      and not route.has_move(spot.spent - hop.cost, hop)
  }
}

pub spec fn Front.is_for(self, network: Network, route: Route) -> Bool {
  every spot, hops in @wrong_ways { are_wrong_ways(network, route, hops, spot) }
}

pub fn Front.new() -> Front { Front {} }

pub fn Front.add(edit self, network: Network, route: Route, spot: Spot) {
  proved require @is_for(network, route)
  claim @is_for(network, route)
  claim every each: Spot {
    @wrong_ways.has(each) == (each == spot or (old @wrong_ways).has(each))
  }

  if @wrong_ways.has(spot) { return }
  @wrong_ways[spot] =
    network.entering[spot.router].filter(hop => not route.allows(spot.spent - hop.cost, hop))
}

pub fn Front.remove(edit self, spot: Spot) { @wrong_ways.swap_remove(spot) }

pub spec fn is_in_reach(paths: CheapestPaths, from: Spot, to: Spot, wrong_ways: [Hop]) -> Bool {
  paths.least(to.router) is some(cost)
    and from.spent + cost == to.spent
    and every hop in wrong_ways { not paths.is_tight(hop) }
}

// This is false if no faithful waypoint leads from `from` to `to`, going by its cost and last hops.
pub fn may_lead(paths: CheapestPaths, from: Spot, to: Spot, wrong_ways: [Hop]) -> Bool {
  claim result == is_in_reach(paths, from, to, wrong_ways)

  paths.costs[to.router] == to.spent - from.spent and not wrong_ways.any(hop => paths.use_hop(hop))
}

pub proof fn faithful_is_in_reach(
  network: Network,
  route: Route,
  front: Front,
  paths: CheapestPaths,
  segment: Segment,
) {
  require front.is_for(network, route), are_usual(network, segment.from.router, paths)
  require segment.entry is :waypoint(_), segment.is_faithful(network, route)
  require front.wrong_ways.has(segment.to)
  claim is_in_reach(paths, segment.from, segment.to, front.wrong_ways[segment.to])

  entries.faithful_waypoint(network, route, paths, segment)
  prove every hop in front.wrong_ways[segment.to] { not paths.is_tight(hop) } by {
    if paths.is_tight(hop) {
      entries.safe_before(network, route, segment.from, paths, hop)
    }
  }
}
