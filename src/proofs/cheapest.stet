// Why Dijkstra's costs are the least ones. The search keeps two facts about single hops, and
// induction turns those into facts about whole paths.
part of cheapest

pub spec fn cost_at(costs: [Int?], router: Int) -> Int? {
  if 0 <= router < costs.size { costs[router] } else { none }
}

// Whether taking this hop would find nothing cheaper.
spec fn is_no_shortcut(closed: Closed, costs: [Int?], hop: Hop) -> Bool {
  if cost_at(costs, hop.from) is some(before) and not closed.blocks(hop) {
    cost_at(costs, hop.to) is some(after) and after <= before + hop.cost
  } else {
    true
  }
}

spec fn is_relaxed(network: Network, closed: Closed, costs: [Int?], router: Int) -> Bool {
  0 <= router < network.leaving.size
    and every hop in network.leaving[router] { is_no_shortcut(closed, costs, hop) }
}

spec fn is_queued(queue: [Queued], costs: [Int?], router: Int) -> Bool {
  any each in queue {
    each.router == router and cost_at(costs, router) == each.cost
  }
}

// Whether this hop arrives for no more than the cost that's known for its end.
spec fn attains(closed: Closed, costs: [Int?], hop: Hop) -> Bool {
  cost_at(costs, hop.from) is some(before)
    and cost_at(costs, hop.to) is some(after)
    and before + hop.cost <= after
    and not closed.blocks(hop)
}

spec fn are_attained(network: Network, closed: Closed, from: RouterId, costs: [Int?]) -> Bool {
  costs.size == network.entering.size and every router in 0..costs.size {
    if costs[router] is some(cost) {
      cost >= 0
        and (router == from or any hop in network.entering[router] { attains(closed, costs, hop) })
    }
  }
}

pub spec fn CheapestPaths.are_right(self, network: Network) -> Bool {
  cost_at(@costs, @from) == 0
    and are_attained(network, @closed, @from, @costs)
    and every router in 0..@costs.size { is_relaxed(network, @closed, @costs, router) }
}

pub spec fn CheapestPaths.least(self, router: Int) -> Int? { cost_at(@costs, router) }

pub spec fn CheapestPaths.is_tight(self, hop: Hop) -> Bool {
  @least(hop.from) is some(before)
    and @least(hop.to) is some(after)
    and before + hop.cost == after
    and not @closed.blocks(hop)
}

pub proof fn no_path_is_cheaper(network: Network, paths: CheapestPaths, hops: [Hop], to: RouterId) {
  require paths.are_right(network), is_path(network, paths.closed, paths.from, hops, to)
  claim paths.least(to) is some(least) and 0 <= least <= cost_of(hops)

  if hops.last() is some(last) {
    no_path_is_cheaper(network, paths, hops[..hops.size - 1], last.from)
  }
}

// A path to a reachable router that costs what was found for it.
pub spec fn CheapestPaths.witness(self, network: Network, to: RouterId) -> [Hop] {
  require @are_right(network), @least(to) is not none
  decreases @least(to) else 0
  claim is_path(network, @closed, @from, result, to)
  claim @least(to) is some(least) and cost_of(result) <= least

  if to == @from { return [] }
  last = network.entering[to].first_where(hop => attains(@closed, @costs, hop)) else return []
  @witness(network, last.from) + [last]
}

pub proof fn cheapest_is_least(
  network: Network,
  closed: Closed,
  from: RouterId,
  hops: [Hop],
  to: RouterId,
  other: Path,
) {
  require is_cheapest(network, closed, from, hops, to),
    is_path(network, closed, from, other.hops, to)
  claim cost_of(hops) <= cost_of(other.hops)
}

// The cheapest paths are those that cost what the search found.
pub proof fn cheapest_costs_least(
  network: Network,
  paths: CheapestPaths,
  hops: [Hop],
  to: RouterId,
) {
  require paths.are_right(network), is_path(network, paths.closed, paths.from, hops, to)
  claim is_cheapest(network, paths.closed, paths.from, hops, to)
    == (paths.least(to) is some(least) and least == cost_of(hops))

  no_path_is_cheaper(network, paths, hops, to)
  if is_cheapest(network, paths.closed, paths.from, hops, to) {
    cheapest_is_least(network, paths.closed, paths.from, hops, to, Path {
      hops: paths.witness(network, to),
    })
  }

  prove every other: Path {
    if is_path(network, paths.closed, paths.from, other.hops, to) {
      paths.least(to) is some(least) and least <= cost_of(other.hops)
    }
  } by {
    no_path_is_cheaper(network, paths, other.hops, to)
  }
}

pub proof fn witness_is_cheapest(network: Network, paths: CheapestPaths, to: RouterId) {
  require paths.are_right(network), paths.least(to) is not none
  claim is_cheapest(network, paths.closed, paths.from, paths.witness(network, to), to)
  claim paths.least(to) is some(least) and least == cost_of(paths.witness(network, to))

  no_path_is_cheaper(network, paths, paths.witness(network, to), to)
}

// A path is cheapest just if its last hop is tight, and what comes before that is cheapest.
pub proof fn cheapest_by_last_hop(
  network: Network,
  paths: CheapestPaths,
  before: [Hop],
  last: Hop,
) {
  require paths.are_right(network)
  claim is_cheapest(network, paths.closed, paths.from, before + [last], last.to)
    == (is_cheapest(network, paths.closed, paths.from, before, last.from)
      and network.has_hop(last)
      and paths.is_tight(last))

  prove (before + [last])[..before.size] == before

  if is_path(network, paths.closed, paths.from, before + [last], last.to) {
    no_path_is_cheaper(network, paths, before, last.from)
    cheapest_costs_least(network, paths, before, last.from)
  }
}

spec fn CheapestPaths.is_before(self, router: RouterId, to: RouterId) -> Bool {
  router == to or (@least(router) is some(cost) and @least(to) is some(whole) and cost < whole)
}

pub spec fn CheapestPaths.has_last_hops(
  self,
  network: Network,
  hops: [Hop],
  router: RouterId,
) -> Bool {
  router < network.entering.size and every hop in network.entering[router] {
    if @is_tight(hop) { hops.has(hop) }
  }
}

// Whether these are tight hops, and include all that can be traced back from `to`.
pub spec fn CheapestPaths.are_hops_to(self, network: Network, hops: [Hop], to: RouterId) -> Bool {
  @has_last_hops(network, hops, to) and every hop in hops {
    @is_tight(hop) and @is_before(hop.to, to) and @has_last_hops(network, hops, hop.from)
  }
}

pub proof fn paths_join(
  network: Network,
  closed: Closed,
  from: RouterId,
  first: [Hop],
  middle: RouterId,
  second: [Hop],
  to: RouterId,
) {
  require is_path(network, closed, from, first, middle),
    is_path(network, closed, middle, second, to)
  claim is_path(network, closed, from, first + second, to)

  if second.last() is some(last) {
    paths_join(network, closed, from, first, middle, second[..second.size - 1], last.from)
  }
}

pub proof fn path_is_open(
  network: Network,
  closed: Closed,
  from: RouterId,
  hops: [Hop],
  to: RouterId,
) {
  require is_path(network, closed, from, hops, to)
  claim every hop in hops { not closed.blocks(hop) }

  if hops.last() is some(last) {
    path_is_open(network, closed, from, hops[..hops.size - 1], last.from)
  }
}

pub proof fn path_was_open(
  network: Network,
  down: Closed,
  from: RouterId,
  hops: [Hop],
  to: RouterId,
) {
  require is_path(network, down, from, hops, to)
  claim is_path(network, Closed {}, from, hops, to)

  if hops.last() is some(last) {
    path_was_open(network, down, from, hops[..hops.size - 1], last.from)
  }
}

// Whether the router is `to`, or one of the hops leaves it.
pub spec fn goes_on(hops: [Hop], router: RouterId, to: RouterId) -> Bool {
  router == to or any hop in hops { hop.from == router }
}

proof fn cheapest_is_covered(
  network: Network,
  paths: CheapestPaths,
  found: [Hop],
  end: RouterId,
  hops: [Hop],
  to: RouterId,
) {
  require paths.are_right(network), paths.are_hops_to(network, found, end)
  require paths.has_last_hops(network, found, to),
    is_cheapest(network, paths.closed, paths.from, hops, to)
  claim every hop in hops { found.has(hop) }

  if hops.last() is some(last) {
    spec earlier = hops[..hops.size - 1]
    cheapest_by_last_hop(network, paths, earlier, last)
    prove network.entering[to].has(last)
    cheapest_is_covered(network, paths, found, end, earlier, last.from)
  }
}

// A cheapest path that ends with a found hop can be continued to `to` by other found hops.
proof fn found_path_goes_on(
  network: Network,
  paths: CheapestPaths,
  found: [Hop],
  to: RouterId,
  before: [Hop],
  last: Hop,
  wanted: Hop,
) {
  require paths.are_right(network), paths.are_hops_to(network, found, to)
  require every hop in found { network.has_hop(hop) and goes_on(found, hop.to, to) }
  require is_cheapest(network, paths.closed, paths.from, before, last.from)
  require found.has(last), (before + [last]).has(wanted)
  decreases (paths.least(to) else 0) - (paths.least(last.from) else 0)
  claim is_on_cheapest(network, paths.closed, paths.from, wanted, to)

  spec path = Path { hops: before + [last] }
  cheapest_by_last_hop(network, paths, before, last)
  if last.to != to and found.first_where(hop => hop.from == last.to) is some(next) {
    found_path_goes_on(network, paths, found, to, path.hops, next, wanted)
  }
}

pub proof fn hops_are_exact(
  network: Network,
  paths: CheapestPaths,
  found: [Hop],
  to: RouterId,
  hop: Hop,
) {
  require paths.are_right(network), paths.are_hops_to(network, found, to)
  require every each in found { network.has_hop(each) and goes_on(found, each.to, to) }
  claim found.has(hop) == is_on_cheapest(network, paths.closed, paths.from, hop, to)

  if found.has(hop) {
    found_path_goes_on(network, paths, found, to, paths.witness(network, hop.from), hop, hop)
  }

  prove every path: Path {
    if is_cheapest(network, paths.closed, paths.from, path.hops, to) and path.hops.has(hop) {
      found.has(hop)
    }
  } by {
    cheapest_is_covered(network, paths, found, to, path.hops, to)
  }
}

proof fn path_splits(
  network: Network,
  closed: Closed,
  from: RouterId,
  hops: [Hop],
  to: RouterId,
  index: Int,
) {
  require is_path(network, closed, from, hops, to), 0 <= index < hops.size
  decreases hops.size
  claim is_path(network, closed, from, hops[..index + 1], hops[index].to)
  claim is_path(network, closed, hops[index].to, hops[index + 1..], to)
  claim hops[index].to < network.routers.size

  if index < hops.size - 1 {
    path_splits(network, closed, from, hops[..hops.size - 1], hops[hops.size - 1].from, index)
  }
}

// A path that arrives at a router twice would be cheaper without the loop.
proof fn cheapest_has_no_loop(
  network: Network,
  closed: Closed,
  from: RouterId,
  hops: [Hop],
  to: RouterId,
  first: Int,
  second: Int,
) {
  require is_cheapest(network, closed, from, hops, to), 0 <= first < second < hops.size
  claim hops[first].to != hops[second].to

  if hops[first].to == hops[second].to {
    spec start = hops[..first + 1]
    spec rest = hops[second + 1..]
    path_splits(network, closed, from, hops, to, first)
    path_splits(network, closed, from, hops, to, second)
    paths_join(network, closed, from, start, hops[first].to, rest, to)
  }
}

pub proof fn cheapest_is_short(
  network: Network,
  closed: Closed,
  from: RouterId,
  hops: [Hop],
  to: RouterId,
) {
  require is_cheapest(network, closed, from, hops, to)
  claim hops.size <= network.routers.size

  prove every index in 0..hops.size { hops[index].to < network.routers.size } by {
    path_splits(network, closed, from, hops, to, index)
  }

  prove every second in 0..hops.size {
    every first in 0..second { hops[first].to != hops[second].to }
  } by {
    cheapest_has_no_loop(network, closed, from, hops, to, first, second)
  }

  pigeonhole_in_range(hops, hop => hop.to, 0, network.routers.size)
}
