// Finds the cheapest paths between two routers once some places have failed.
//
// An audit asks this millions of times, so it doesn't search the whole network. It works back from
// the destination, by A*. No path to a router costs less than on the intact network, and that rules
// out all that are too far off the way.
import ./cheapest { CheapestPaths }
import ./network { Closed, Hop, Network, RouterId }

// `left` has the cost of a path from each router to the destination, if one was found. That's the
// least cost for a router on one of the cheapest paths, and may not be for the others.
pub type Rerouted { from: RouterId, left: List<Int?> }

// `total` is the least that a path could cost if it goes on from the router as was found.
data Queued { total: Int, router: RouterId }

fn is_cheaper(a: Queued, b: Queued) -> Bool { a.total < b.total }

// `usual` has the costs on the intact network, where `to` has to be reachable.
pub fn search(network: Network, usual: CheapestPaths, to: RouterId, down: Closed) -> Rerouted {
  var left = List<Int?>.filled(network.routers.size, none), queue = Heap<Queued>()
  left[to] = 0

  // Most steps follow a usual path, and add nothing to the total. They can jump the queue.
  var urgent: List<Queued> = [Queued { total: usual.cost_to(to), router: to }]
  while (urgent.pop() else queue.pop(is_cheaper)) is some(next) {
    if left[usual.from] is some(best) and next.total > best {
      queue.retain(each => each.total <= best, is_cheaper)
      continue
    }

    rest = next.total - usual.cost_to(next.router)
    if left[next.router] != rest { continue }  // A cheaper path was found after this one.
    for hop in network.entering[next.router] {
      cost = hop.cost + rest
      if left[hop.from] is some(known) and known <= cost { continue }
      if down.blocks(hop) { continue }
      left[hop.from] = cost
      found = Queued { total: usual.cost_to(hop.from) + cost, router: hop.from }
      if found.total == next.total { urgent.push(found) } else { queue.push(found, is_cheaper) }
    }
  }

  Rerouted { from: usual.from, left }
}

// This is none if no path is left.
pub fn Rerouted.cost(self) -> Int? { @left[@from] }

// Every hop of every cheapest path.
pub fn Rerouted.hops(self, network: Network, down: Closed) -> List<Hop> {
  var hops = List<Hop>(), seen = List.filled(@left.size, false), waiting: List<RouterId> = [@from]
  while waiting.pop() is some(router) {
    for hop in network.leaving[router] {
      rest = @left[hop.to] else continue
      if @left[router] != hop.cost + rest or down.blocks(hop) { continue }
      hops.push(hop)
      if not seen[hop.to] {
        seen[hop.to] = true
        waiting.push(hop.to)
      }
    }
  }

  hops
}
