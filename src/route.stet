// Resolves the steps that an engineer wrote into the paths that they ask for.
//
// Where a leg's cheapest paths tie, a route has several paths, and may have too many to list. They
// all cost the same in each step, so a route is kept as the hops that a packet may take once it has
// spent a given cost. That also tells apart two visits to the same router.
import ./cheapest { cost_of }
import ./network { Closed, Hop, Network, RouterId }

// The cheapest way to a router that keeps clear of some places.
pub data Leg { to: RouterId, avoid: Closed }

pub type Step = hop(Hop) | leg(Leg)

pub fn Step.end(self) -> RouterId {
  match self {
    :hop(hop) => hop.to
    :leg(leg) => leg.to
  }
}

// A point on a route: a router, and the cost of the route up to there.
pub data Spot { router: RouterId, spent: Int }

pub fn Spot.after(self, hop: Hop) -> Spot { Spot { router: hop.to, spent: @spent + hop.cost } }

data Move { spent: Int, hop: Hop }

pub type Route { pub readonly start: Spot, pub readonly end: Spot, moves: Set<Move> }

pub data NoPath { from: RouterId, leg: Leg }

// Whether a packet that has spent this much on the route may take the hop next.
pub fn Route.allows(self, spent: Int, hop: Hop) -> Bool {
  claim result == @has_move(spent, hop)

  @moves.has(Move { spent, hop })
}

pub spec fn Route.has_move(self, spent: Int, hop: Hop) -> Bool {
  any move in @moves { move.spent == spent and move.hop == hop }
}

// Whether a packet that has spent this much stays on the route as it takes these hops.
pub spec fn Route.includes(self, spent: Int, hops: [Hop]) -> Bool {
  last = hops.last() else return true
  before = hops[..hops.size - 1]
  @includes(spent, before) and @has_move(spent + cost_of(before), last)
}

// Whether a path between two spots' routers follows the route all the way from one to the other.
pub spec fn Route.leads(self, from: Spot, hops: [Hop], to: Spot) -> Bool {
  @includes(from.spent, hops) and from.spent + cost_of(hops) == to.spent
}

// The hops that carry the route on from a spot.
pub fn Route.exits(self, network: Network, spot: Spot) -> List<Hop> {
  claim every hop: Hop {
    result.has(hop)
      == (hop.from == spot.router and network.has_hop(hop) and @has_move(spot.spent, hop))
  }

  network.leaving[spot.router].filter(hop => @allows(spot.spent, hop))
}

fn Route.add_hop(edit self, hop: Hop) {
  require hop.from == @end.router

  @moves.add(Move { spent: @end.spent, hop })
  @end = @end.after(hop)
}

fn Route.add_leg(edit self, network: Network, leg: Leg) {
  paths = cheapest.paths_from(network, @end.router, leg.avoid)
  cost = paths.costs[leg.to] else fail NoPath { from: @end.router, leg }
  for hop in paths.hops_to(network, leg.to) {
    @moves.add(Move { spent: @end.spent + paths.cost_to(hop.from), hop })
  }

  @end = Spot { router: leg.to, spent: @end.spent + cost }
}

// Each explicit hop has to start where the step before it ends.
pub fn resolve(network: Network, from: RouterId, steps: [Step]) -> Route {
  start = Spot { router: from, spent: 0 }
  var route = Route { start, end: start, moves: Set() }
  for step in steps {
    match step {
      :hop(hop) => route.add_hop(hop)
      :leg(leg) => route.add_leg(network, leg)
    }
  }

  route
}
