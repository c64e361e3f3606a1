// The spots just ahead of a search along a route. A waypoint can only get further than the search
// has by way of one of them, and it's quick to rule that out.
import ./atlas { are_usual }
import ./cheapest { CheapestPaths }
import ./entries { Segment }
import ./network { Hop, Network }
import ./route { Route, Spot }

part proofs/front

// For each spot, the hops into its router by which the route doesn't get there.
pub type Front { pub readonly wrong_ways: Map<Spot, List<Hop>> = Map() }

pub fn Front.new() -> Front { Front {} }

pub fn Front.add(edit self, network: Network, route: Route, spot: Spot) {
  proved require @is_for(network, route)
  claim @is_for(network, route)
  claim every each: Spot {
    @wrong_ways.has(each) == (each == spot or (old @wrong_ways).has(each))
  }

  if @wrong_ways.has(spot) { return }
  @wrong_ways[spot] =
    network.entering[spot.router].filter(hop => not route.allows(spot.spent - hop.cost, hop))
}

pub fn Front.remove(edit self, spot: Spot) { @wrong_ways.swap_remove(spot) }

// This is false if no faithful waypoint leads from `from` to `to`, going by its cost and last hops.
pub fn may_lead(paths: CheapestPaths, from: Spot, to: Spot, wrong_ways: [Hop]) -> Bool {
  claim result == is_in_reach(paths, from, to, wrong_ways)

  paths.costs[to.router] == to.spent - from.spent and not wrong_ways.any(hop => paths.use_hop(hop))
}
