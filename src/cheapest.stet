// Finds the cheapest paths from one router, keeping all of those that tie.
import ./network { Closed, Hop, Network, Place, RouterId }

part proofs/cheapest

// A claim says `every path: Path` to speak of paths of any length.
pub spec data Path { hops: List<Hop> }

pub spec fn cost_of(hops: [Hop]) -> Int {
  claim result >= hops.size

  hops.sum(hop => hop.cost)
}

// Whether the hops lead from one router to another, without using a closed place.
pub spec fn is_path(
  network: Network,
  closed: Closed,
  from: RouterId,
  hops: [Hop],
  to: RouterId,
) -> Bool {
  last = hops.last() else return from == to
  last.to == to
    and network.has_hop(last)
    and not closed.blocks(last)
    and is_path(network, closed, from, hops[..hops.size - 1], last.from)
}

pub spec fn is_cheapest(
  network: Network,
  closed: Closed,
  from: RouterId,
  hops: [Hop],
  to: RouterId,
) -> Bool {
  is_path(network, closed, from, hops, to) and every other: Path {
    if is_path(network, closed, from, other.hops, to) { cost_of(hops) <= cost_of(other.hops) }
  }
}

pub type CheapestPaths {
  pub readonly from: RouterId,
  pub readonly closed: Closed,
  pub readonly costs: List<Int?>,  // For each router, or none if no path reaches it.
}

// Whether these are the cheapest paths from the router on the intact network, where nothing is
// closed.
pub spec fn are_intact(network: Network, from: RouterId, paths: CheapestPaths) -> Bool {
  paths.from == from and paths.closed == Closed {} and paths.are_right(network)
}

data Queued { cost: Int, router: RouterId }

fn is_cheaper(a: Queued, b: Queued) -> Bool { a.cost < b.cost }

// This is Dijkstra's algorithm. The graph library's would need a new graph for each set of closed
// places.
pub fn paths_from(network: Network, from: RouterId, closed: Closed) -> CheapestPaths {
  claim result.from == from and result.closed == closed and result.are_right(network)

  var costs = List<Int?>.filled(network.routers.size, none), queue = Heap<Queued>()
  costs[from] = 0
  queue.push(Queued { cost: 0, router: from }, is_cheaper)
  while queue.pop(is_cheaper) is some(next) {
    // Each cost is that of some path, and a router stays queued until its hops have been tried.
    invariant are_attained(network, closed, from, costs)
    invariant every router in 0..costs.size {
      is_relaxed(network, closed, costs, router) or is_queued(queue.items(), costs, router)
    }

    if costs[next.router] != next.cost { continue }  // A cheaper path was found after this one.
    for done, hop in network.leaving[next.router] {
      invariant costs.size == network.routers.size and costs[from] == 0
      invariant costs[next.router] == next.cost
      invariant are_attained(network, closed, from, costs)
      invariant every router in 0..costs.size {
        router == next.router
          or is_relaxed(network, closed, costs, router)
          or is_queued(queue.items(), costs, router)
      }

      invariant every each in network.leaving[next.router][..done] {
        is_no_shortcut(closed, costs, each)
      }

      cost = next.cost + hop.cost
      if costs[hop.to] is some(known) and known <= cost { continue }
      if closed.blocks(hop) { continue }
      costs[hop.to] = cost
      queue.push(Queued { cost, router: hop.to }, is_cheaper)
    }
  }

  CheapestPaths { from, closed, costs }
}

pub fn CheapestPaths.cost_to(self, router: RouterId) -> Int {
  @costs[router] else panic("only a reachable router's cost is asked for")
}

// Whether some cheapest path ends with this hop.
pub fn CheapestPaths.use_hop(self, hop: Hop) -> Bool {
  claim result == @is_tight(hop)

  @costs[hop.from] is some(before)
    and @costs[hop.to] == before + hop.cost
    and not @closed.blocks(hop)
}

// Every hop of every cheapest path to `to`, each once.
pub fn CheapestPaths.hops_to(self, network: Network, to: RouterId) -> List<Hop> {
  proved require @are_right(network)
  claim @are_hops_to(network, result, to)
  claim every hop in result { network.has_hop(hop) and goes_on(result, hop.to, to) }

  var hops = List<Hop>(), seen = Set.of([to]), waiting: List<RouterId> = [to]
  while waiting.pop() is some(router) {
    invariant seen.has(to) and every each in waiting { seen.has(each) }
    invariant every each in seen { @is_before(each, to) }
    invariant every hop in hops { @is_tight(hop) and seen.has(hop.from) and seen.has(hop.to) }
    invariant every each in seen { waiting.has(each) or @has_last_hops(network, hops, each) }
    invariant every each in seen { goes_on(hops, each, to) }
    invariant every hop in hops { network.has_hop(hop) }

    for done, hop in network.entering[router] {
      invariant seen.has(to) and seen.has(router) and every each in waiting { seen.has(each) }
      invariant every each in seen { @is_before(each, to) }
      invariant every each in seen { goes_on(hops, each, to) }
      invariant every each in hops { network.has_hop(each) }
      invariant every each in hops {
        @is_tight(each) and seen.has(each.from) and seen.has(each.to)
      }

      invariant every each in seen {
        each == router or waiting.has(each) or @has_last_hops(network, hops, each)
      }

      invariant every each in network.entering[router][..done] {
        if @is_tight(each) { hops.has(each) }
      }

      if not @use_hop(hop) { continue }
      hops.push(hop)
      if seen.add(hop.from) { waiting.push(hop.from) }
    }
  }

  hops
}

// One of the cheapest paths to `to`, which has to be reachable. Where it has a choice of hops, it
// takes one that doesn't come from a router in `taken`. If they all do, it takes the last, and not
// the first as it would otherwise.
pub fn CheapestPaths.one_path_to(
  self,
  network: Network,
  to: RouterId,
  taken: Set<Place> = Set(),
) -> List<Hop> {
  require @costs[to] is not none
  proved require @are_right(network)
  claim is_cheapest(network, @closed, @from, result, to)

  var path = List<Hop>(), at = to
  while at != @from {
    // The hops so far lead on to `to`, and cost just what's left.
    invariant is_path(network, @closed, at, path.reversed(), to)
    invariant @least(at) is some(cost) and @least(to) == cost + cost_of(path.reversed())

    choices = network.entering[at]
    hop = choices.first_where(each => @use_hop(each) and not taken.has(:router(each.from)))
      else choices.last_where(each => @use_hop(each))
      else panic("a router that's reachable has a last hop")
    proof paths_join(network, @closed, hop.from, [hop], at, path.reversed(), to)
    path.push(hop)
    at = hop.from
  }

  path.reverse()
  proof cheapest_costs_least(network, self, path, to)
  path
}

// Whether some cheapest path between two routers takes the hop.
pub spec fn is_on_cheapest(
  network: Network,
  closed: Closed,
  from: RouterId,
  hop: Hop,
  to: RouterId,
) -> Bool {
  any path: Path {
    is_cheapest(network, closed, from, path.hops, to) and path.hops.has(hop)
  }
}

// The cheapest paths between two routers, as an engineer is shown them.
pub data Summary { path: List<Hop>, other_hops: List<Hop> }

// `to` has to be reachable.
pub fn summary(network: Network, from: RouterId, to: RouterId, closed: Closed) -> Summary {
  // The path is a cheapest one. The other hops are all that a tied path can add to it, and no more.
  claim is_cheapest(network, closed, from, result.path, to)
  claim every hop: Hop {
    result.other_hops.has(hop)
      == (is_on_cheapest(network, closed, from, hop, to) and not result.path.has(hop))
  }

  paths = paths_from(network, from, closed)
  path = paths.one_path_to(network, to)
  hops = paths.hops_to(network, to)
  prove every hop: Hop {
    hops.has(hop) == is_on_cheapest(network, closed, from, hop, to)
  } by {
    hops_are_exact(network, paths, hops, to, hop)
  }

  shown = Set.of(path)
  Summary { path, other_hops: hops.filter(hop => not shown.has(hop)) }
}
