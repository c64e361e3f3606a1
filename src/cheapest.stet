// Finds the cheapest paths from one router, keeping all of those that tie.
import ./network { Closed, Hop, Network, RouterId }

pub type CheapestPaths {
  pub readonly from: RouterId,
  pub readonly closed: Closed,
  pub readonly costs: List<Int?>,  // For each router, or none if no path reaches it.
}

data Queued { cost: Int, router: RouterId }

fn is_cheaper(a: Queued, b: Queued) -> Bool { a.cost < b.cost }

// This is Dijkstra's algorithm. The graph library's would need a new graph for each set of closed
// places.
pub fn paths_from(network: Network, from: RouterId, closed: Closed) -> CheapestPaths {
  var costs = List<Int?>.filled(network.routers.size, none), queue = Heap<Queued>()
  costs[from] = 0
  queue.push(Queued { cost: 0, router: from }, is_cheaper)
  while queue.pop(is_cheaper) is some(next) {
    if costs[next.router] != next.cost { continue }  // A cheaper path was found after this one.
    for hop in network.leaving[next.router] {
      cost = next.cost + hop.cost
      if costs[hop.to] is some(known) and known <= cost { continue }
      if closed.blocks(hop) { continue }
      costs[hop.to] = cost
      queue.push(Queued { cost, router: hop.to }, is_cheaper)
    }
  }

  CheapestPaths { from, closed, costs }
}

pub fn CheapestPaths.cost_to(self, router: RouterId) -> Int {
  @costs[router] else panic("only a reachable router's cost is asked for")
}

// Whether some cheapest path ends with this hop.
pub fn CheapestPaths.use_hop(self, hop: Hop) -> Bool {
  @costs[hop.from] is some(before)
    and @costs[hop.to] == before + hop.cost
    and not @closed.blocks(hop)
}

// Every hop of every cheapest path to `to`, each once.
pub fn CheapestPaths.hops_to(self, network: Network, to: RouterId) -> List<Hop> {
  var hops = List<Hop>(), seen = Set.of([to]), waiting: List<RouterId> = [to]
  while waiting.pop() is some(router) {
    for hop in network.entering[router] {
      if not @use_hop(hop) { continue }
      hops.push(hop)
      if seen.add(hop.from) { waiting.push(hop.from) }
    }
  }

  hops
}

// One of the cheapest paths to `to`, which has to be reachable.
pub fn CheapestPaths.one_path_to(self, network: Network, to: RouterId) -> List<Hop> {
  var path = List<Hop>(), at = to
  while at != @from {
    hop = network.entering[at].first_where(each => @use_hop(each))
      else panic("a router that's reachable has a last hop")
    path.push(hop)
    at = hop.from
  }

  path.reverse()
  path
}
