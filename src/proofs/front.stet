// Why a spot's cost and last hops can show that no faithful waypoint leads there.
part of front

spec fn are_wrong_ways(network: Network, route: Route, hops: [Hop], spot: Spot) -> Bool {
  every hop in hops {
    network.has_hop(hop)
      and hop.to == spot.router
      and not route.has_move(spot.spent - hop.cost, hop)
  }
}

pub spec fn Front.is_for(self, network: Network, route: Route) -> Bool {
  every spot, hops in @wrong_ways { are_wrong_ways(network, route, hops, spot) }
}

pub spec fn is_in_reach(paths: CheapestPaths, from: Spot, to: Spot, wrong_ways: [Hop]) -> Bool {
  paths.least(to.router) is some(cost)
    and from.spent + cost == to.spent
    and every hop in wrong_ways { not paths.is_tight(hop) }
}

pub proof fn faithful_is_in_reach(
  network: Network,
  route: Route,
  front: Front,
  paths: CheapestPaths,
  segment: Segment,
) {
  require front.is_for(network, route), are_usual(network, segment.from.router, paths)
  require segment.entry is :waypoint(_), segment.is_faithful(network, route)
  require front.wrong_ways.has(segment.to)
  claim is_in_reach(paths, segment.from, segment.to, front.wrong_ways[segment.to])

  entries.faithful_waypoint(network, route, paths, segment)
  prove every hop in front.wrong_ways[segment.to] { not paths.is_tight(hop) } by {
    if paths.is_tight(hop) {
      entries.safe_before(network, route, segment.from, paths, hop)
    }
  }
}
