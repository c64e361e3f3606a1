// Resolves the steps that an engineer wrote into the paths that they ask for.
//
// Where a leg's cheapest paths tie, a route has several paths, and may have too many to list. They
// all cost the same in each step, so a route is kept as the hops that a packet may take once it has
// spent a given cost. That also tells apart two visits to the same router.
import ./cheapest { CheapestPaths, Path, cost_of, is_cheapest, is_path }
import ./network { Closed, Hop, Network, RouterId }

part proofs/route

// The cheapest way to a router that keeps clear of some places. Those are shared, since stretches
// can repeat a leg millions of times.
pub data Leg { to: RouterId, avoid: Frozen<Closed> }

pub type Step = hop(Hop) | leg(Leg)

pub fn Step.end(self) -> RouterId {
  match self {
    :hop(hop) => hop.to
    :leg(leg) => leg.to
  }
}

// This defines what a step asks for: whether these hops, starting at `from`, will do.
pub spec fn Step.accepts(self, network: Network, from: RouterId, hops: [Hop]) -> Bool {
  match self {
    :hop(hop) => hop.from == from and network.has_hop(hop) and hops == [hop]
    :leg(leg) => is_cheapest(network, leg.avoid, from, hops, leg.to)
  }
}

// Whichever of its tied paths a leg takes, it never touches a place that it avoids.
pub proof fn leg_keeps_clear(network: Network, from: RouterId, leg: Leg, hops: [Hop]) {
  require Step.leg(leg).accepts(network, from, hops)
  claim every hop in hops {
    leg.avoid.routers.all(router => router != hop.from and router != hop.to)
      and leg.avoid.links.all(link => link != hop.link)
  }

  cheapest.path_is_open(network, leg.avoid, from, hops, leg.to)
}

// A leg is denied nothing else, so it's the cheapest of all the paths that keep clear.
pub proof fn clear_path_is_open_to_leg(
  network: Network,
  from: RouterId,
  leg: Leg,
  hops: [Hop],
  to: RouterId,
) {
  require is_path(network, Closed {}, from, hops, to)
  require every hop in hops {
    leg.avoid.routers.all(router => router != hop.from and router != hop.to)
      and leg.avoid.links.all(link => link != hop.link)
  }

  claim is_path(network, leg.avoid, from, hops, to)

  if hops.last() is some(last) {
    clear_path_is_open_to_leg(network, from, leg, hops[..hops.size - 1], last.from)
  }
}

pub spec fn end_of(from: RouterId, steps: [Step]) -> RouterId {
  if steps.last() is some(last) { last.end() } else { from }
}

// A hop has to leave from the router where the packet is, and a leg has to lead somewhere else.
pub spec fn Step.can_start_at(self, router: RouterId) -> Bool {
  match self {
    :hop(hop) => hop.from == router
    :leg(leg) => leg.to != router
  }
}

// Whether each step can start where the one before it ends.
pub spec fn are_joined(from: RouterId, steps: [Step], to: RouterId) -> Bool {
  last = steps.last() else return from == to
  before = steps[..steps.size - 1]
  last.end() == to
    and last.can_start_at(end_of(from, before))
    and are_joined(from, before, end_of(from, before))
}

// Whether the hops can be cut into a piece for each step, which that step accepts.
pub spec fn follows(network: Network, from: RouterId, steps: [Step], hops: [Hop]) -> Bool {
  last = steps.last() else return hops.is_empty()
  before = steps[..steps.size - 1]
  any cut in 0..=hops.size {
    follows(network, from, before, hops[..cut])
      and last.accepts(network, end_of(from, before), hops[cut..])
  }
}

// A point on a route: a router, and the cost of the route up to there.
pub data Spot { router: RouterId, spent: Int }

pub fn Spot.after(self, hop: Hop) -> Spot { Spot { router: hop.to, spent: @spent + hop.cost } }

data Move { spent: Int, hop: Hop }

// A step, with what a packet has spent on the route at its start and at its end.
pub data Stage { step: Step, from: Int, to: Int }

// Whether every path that follows the steps costs this much.
pub spec fn all_cost(network: Network, from: RouterId, steps: [Step], cost: Int) -> Bool {
  every path: Path {
    if follows(network, from, steps, path.hops) { cost_of(path.hops) == cost }
  }
}

pub spec fn are_stages(network: Network, from: RouterId, steps: [Step], stages: [Stage]) -> Bool {
  stages.size == steps.size and every index, stage in stages {
    stage.step == steps[index]
      and all_cost(network, from, steps[..index], stage.from)
      and all_cost(network, from, steps[..index + 1], stage.to)
  }
}

pub type Route {
  pub readonly start: Spot,
  pub readonly end: Spot,
  pub readonly stages: List<Stage>,
  moves: Set<Move>,
}

pub data NoPath { from: RouterId, leg: Leg }

// The number of hops that it keeps, those of tied paths included.
pub fn Route.size(self) -> Size { @moves.size }

// Whether a packet that has spent this much on the route may take the hop next.
pub fn Route.allows(self, spent: Int, hop: Hop) -> Bool {
  claim result == @has_move(spent, hop)

  @moves.has(Move { spent, hop })
}

pub spec fn Route.has_move(self, spent: Int, hop: Hop) -> Bool {
  any move in @moves { move.spent == spent and move.hop == hop }
}

// Whether a packet that has spent this much stays on the route as it takes these hops.
pub spec fn Route.includes(self, spent: Int, hops: [Hop]) -> Bool {
  last = hops.last() else return true
  before = hops[..hops.size - 1]
  @includes(spent, before) and @has_move(spent + cost_of(before), last)
}

// Whether a path between two spots' routers follows the route all the way from one to the other.
pub spec fn Route.leads(self, from: Spot, hops: [Hop], to: Spot) -> Bool {
  @includes(from.spent, hops) and from.spent + cost_of(hops) == to.spent
}

// Whether the hops are a path through the network that follows the route from `from` to its end.
pub spec fn Route.has_path(self, network: Network, from: Spot, hops: [Hop]) -> Bool {
  is_path(network, Closed {}, from.router, hops, @end.router) and @leads(from, hops, @end)
}

// The hops that carry the route on from a spot.
pub fn Route.exits(self, network: Network, spot: Spot) -> List<Hop> {
  claim every hop: Hop {
    result.has(hop)
      == (hop.from == spot.router and network.has_hop(hop) and @has_move(spot.spent, hop))
  }

  network.leaving[spot.router].filter(hop => @allows(spot.spent, hop))
}

fn Route.add_hop(edit self, hop: Hop) {
  require hop.from == @end.router
  proved require @is_tidy()
  claim @is_tidy() and @extends(old self) and @end.router == hop.to
  claim every network: Network { @adds_step(network, old self, :hop(hop)) }
  claim @adds_stage(old self, :hop(hop))

  @moves.add(Move { spent: @end.spent, hop })
  @stages.push(Stage { step: :hop(hop), from: @end.spent, to: @end.spent + hop.cost })
  @end = @end.after(hop)
}

fn Route.add_leg(edit self, network: Network, leg: Leg) {
  proved require @is_tidy()
  claim if succeeds {
    @is_tidy()
      and @extends(old self)
      and @end.router == leg.to
      and @adds_step(network, old self, :leg(leg))
      and @adds_stage(old self, :leg(leg))
  }

  claim if fails {
    every path: Path {
      not is_path(network, leg.avoid, (old self).end.router, path.hops, leg.to)
    }
  }

  spec before = self
  paths = cheapest.paths_from(network, @end.router, leg.avoid)
  prove every path: Path {
    if is_path(network, leg.avoid, @end.router, path.hops, leg.to) {
      paths.least(leg.to) is not none
    }
  } by {
    cheapest.no_path_is_cheaper(network, paths, path.hops, leg.to)
  }

  cost = paths.costs[leg.to] else fail NoPath { from: @end.router, leg }
  hops = paths.hops_to(network, leg.to)
  for done, hop in hops {
    invariant @has_leg_moves(before, paths, hops[..done])

    @moves.add(Move { spent: @end.spent + paths.cost_to(hop.from), hop })
  }

  @stages.push(Stage { step: :leg(leg), from: @end.spent, to: @end.spent + cost })
  @end = Spot { router: leg.to, spent: @end.spent + cost }
  proof leg_is_added(network, before, self, paths, hops, leg)
}

// Adds the step at `index`, to a route that has those before it.
pub fn Route.add_step(edit self, network: Network, steps: [Step], index: Size) {
  require index < steps.size
  proved require @is_tidy(), @is_resolved(network, steps[..index])
  claim if succeeds {
    @start == old @start and @is_tidy() and @is_resolved(network, steps[..index + 1])
  }

  claim if succeeds
      and are_stages(network, (old self).start.router, steps[..index], (old self).stages) {
    are_stages(network, @start.router, steps[..index + 1], @stages)
  }

  claim if fails {
    every path: Path {
      not follows(network, (old self).start.router, steps, path.hops)
    }
  }

  spec before = self
  step = steps[index]
  prove every path: Path {
    if follows(network, @start.router, steps, path.hops) {
      any piece: Path { step.accepts(network, @end.router, piece.hops) }
    }
  } by {
    each_step_has_a_piece(network, @start.router, steps, path.hops, index)
  }

  match step {
    :hop(hop) => @add_hop(hop)
    :leg(leg) => @add_leg(network, leg)
  }

  proof resolves_one_more(network, before, self, steps[..index], step)
}

// Each explicit hop has to start where the step before it ends.
pub fn resolve(network: Network, from: RouterId, steps: [Step]) -> Route {
  // The route has exactly the paths that follow the steps, and it's only refused if there are none.
  claim if succeeds {
    result.start == Spot { router: from, spent: 0 }
      and result.is_tidy()
      and result.is_resolved(network, steps)
      and are_stages(network, from, steps, result.stages)
  }

  claim if fails {
    every path: Path { not follows(network, from, steps, path.hops) }
  }

  start = Spot { router: from, spent: 0 }
  var route = Route { start, end: start, stages: [], moves: Set() }
  for done in 0..steps.size { route.add_step(network, steps, done) }

  route
}
