// Why the search misses no cheapest path. A router is only passed over if any path through it would
// cost more than one that's been found, even on the intact network.
part of reroute

spec fn leads_on(down: Closed, left: [Int?], hop: Hop, cost: Int) -> Bool {
  cost_at(left, hop.to) is some(rest) and hop.cost + rest == cost and not down.blocks(hop)
}

spec fn is_no_better_than(down: Closed, left: [Int?], hop: Hop, best: Int?) -> Bool {
  if cost_at(left, hop.to) is some(rest) and not down.blocks(hop) {
    best is some(cost) and cost <= hop.cost + rest
  } else {
    true
  }
}

spec fn is_too_dear(intact: CheapestPaths, left: [Int?], router: Int) -> Bool {
  cost_at(left, intact.from) is some(best)
    and intact.least(router) is some(before)
    and cost_at(left, router) is some(rest)
    and before + rest > best
}

spec fn is_done(
  network: Network,
  intact: CheapestPaths,
  down: Closed,
  left: [Int?],
  router: Int,
) -> Bool {
  is_too_dear(intact, left, router)
    or (0 <= router < network.entering.size
      and every hop in network.entering[router] { is_no_shortcut(down, left, hop) })
}

spec fn is_queued(queue: [Queued], intact: CheapestPaths, left: [Int?], router: Int) -> Bool {
  intact.least(router) is some(before)
    and cost_at(left, router) is some(rest)
    and any each in queue { each.router == router and each.total == before + rest }
}

// Each cost is that of some path, and a router stays queued until it's tried or ruled out.
spec fn Search.is_sound(self, network: Network, intact: CheapestPaths, down: Closed) -> Bool {
  are_attained(network, down, @to, @left) and every router in 0..@left.size {
    is_done(network, intact, down, @left, router)
      or is_queued(@urgent, intact, @left, router)
      or is_queued(@queue.items(), intact, @left, router)
  }
}

// Whether the path and what's left after it cost no less than was found, and only as little if all
// its hops are tight.
spec fn is_no_better(down: Closed, left: [Int?], from: RouterId, hops: [Hop], rest: Int) -> Bool {
  cost_at(left, from) is some(best)
    and best <= cost_of(hops) + rest
    and (best < cost_of(hops) + rest or every hop in hops { is_tight(down, left, hop) })
}

pub spec fn Rerouted.is_right(self, network: Network, down: Closed) -> Bool {
  are_attained(network, down, @to, @left) and every path: Path {
    if is_path(network, down, @from, path.hops, @to) {
      is_no_better(down, @left, @from, path.hops, 0)
    }
  }
}

proof fn none_is_missed(
  network: Network,
  intact: CheapestPaths,
  down: Closed,
  left: [Int?],
  hops: [Hop],
  to: RouterId,
) {
  require are_intact(network, intact.from, intact), left.size == network.entering.size
  require every router in 0..left.size { is_done(network, intact, down, left, router) }
  require is_path(network, down, intact.from, hops, to)
  claim if cost_at(left, to) is some(rest) { is_no_better(down, left, intact.from, hops, rest) }

  cheapest.path_was_open(network, down, intact.from, hops, to)
  cheapest.no_path_is_cheaper(network, intact, hops, to)
  if hops.last() is some(last) {
    none_is_missed(network, intact, down, left, hops[..hops.size - 1], last.from)
  }
}

// A path on from a router, which costs no more than was found for it.
spec fn witness(
  network: Network,
  down: Closed,
  to: RouterId,
  left: [Int?],
  from: RouterId,
) -> [Hop] {
  require are_attained(network, down, to, left), cost_at(left, from) is not none
  decreases cost_at(left, from) else 0
  claim is_path(network, down, from, result, to)
  claim cost_at(left, from) is some(cost) and cost_of(result) <= cost

  if from == to { return [] }
  first = network.leaving[from].first_where(hop => attains(down, left, hop)) else return []
  rest = witness(network, down, to, left, first.to)
  proof cheapest.paths_join(network, down, from, [first], first.to, rest, to)
  [first] + rest
}

// The cheapest paths are those that cost what the search found, and there's one if it found a cost.
proof fn cost_is_least(network: Network, down: Closed, found: Rerouted, path: Path) {
  require found.is_right(network, down)
  claim is_cheapest(network, down, found.from, path.hops, found.to)
    == (is_path(network, down, found.from, path.hops, found.to)
      and cost_at(found.left, found.from) is some(best)
      and best == cost_of(path.hops))
  claim if cost_at(found.left, found.from) is not none {
    any other: Path { is_cheapest(network, down, found.from, other.hops, found.to) }
  }

  if cost_at(found.left, found.from) is not none {
    spec best = Path { hops: witness(network, down, found.to, found.left, found.from) }
    prove is_no_better(down, found.left, found.from, best.hops, 0)
    prove is_cheapest(network, down, found.from, best.hops, found.to)
  }
}

// Whether some path to the router leaves just what was found for it.
spec fn Rerouted.passes(self, network: Network, down: Closed, router: RouterId) -> Bool {
  if cost_at(@left, @from) is some(best) {
    cost_at(@left, router) is some(rest) and any path: Path {
      is_path(network, down, @from, path.hops, router) and cost_of(path.hops) + rest == best
    }
  } else {
    router == @from
  }
}

proof fn passes_start(network: Network, down: Closed, found: Rerouted) {
  claim found.passes(network, down, found.from)

  spec path = Path { hops: [] }
  prove is_path(network, down, found.from, path.hops, found.from) and cost_of(path.hops) == 0
}

proof fn tight_hop_is_taken(network: Network, down: Closed, found: Rerouted, hop: Hop) {
  require found.is_right(network, down), found.passes(network, down, hop.from)
  require network.has_hop(hop), is_tight(down, found.left, hop)
  claim found.passes(network, down, hop.to)
  claim is_on_cheapest(network, down, found.from, hop, found.to)

  prove every path: Path {
    if is_path(network, down, found.from, path.hops, hop.from)
        and cost_at(found.left, found.from) is some(best)
        and cost_at(found.left, hop.from) is some(rest)
        and cost_of(path.hops) + rest == best {
      found.passes(network, down, hop.to)
        and is_on_cheapest(network, down, found.from, hop, found.to)
    }
  } by {
    spec first = Path { hops: path.hops + [hop] }
    spec second = witness(network, down, found.to, found.left, hop.to)
    spec whole = Path { hops: first.hops + second }
    cheapest.paths_join(network, down, found.from, first.hops, hop.to, second, found.to)
    prove is_no_better(down, found.left, found.from, whole.hops, 0)
  }
}

spec fn has_next_hops(
  network: Network,
  down: Closed,
  left: [Int?],
  hops: [Hop],
  router: Int,
) -> Bool {
  0 <= router < network.leaving.size and every hop in network.leaving[router] {
    if is_tight(down, left, hop) { hops.has(hop) }
  }
}

proof fn tight_path_is_found(
  network: Network,
  down: Closed,
  left: [Int?],
  found: [Hop],
  from: RouterId,
  hops: [Hop],
  to: RouterId,
) {
  require has_next_hops(network, down, left, found, from)
  require every hop in found { has_next_hops(network, down, left, found, hop.to) }
  require is_path(network, down, from, hops, to), every hop in hops { is_tight(down, left, hop) }
  claim has_next_hops(network, down, left, found, to) and every hop in hops { found.has(hop) }

  if hops.last() is some(last) {
    tight_path_is_found(network, down, left, found, from, hops[..hops.size - 1], last.from)
  }
}
