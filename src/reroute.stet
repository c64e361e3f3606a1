// Finds the cheapest paths between two routers once some places have failed.
//
// An audit asks this millions of times, so it doesn't search the whole network. It works back from
// the destination, by A*. No path to a router costs less than on the intact network, and that rules
// out all that are too far off the way. But it rules out little if the detour is very dear, or
// there's none. So a search that drags on starts again, from all the routers that the failure
// doesn't affect.
import ./cheapest {
  CheapestPaths, Path, are_intact, cost_at, cost_of, is_cheapest, is_on_cheapest, is_path,
}
import ./inbound { Inbound, are_attained, attains, is_no_shortcut, is_tight }
import ./network { Closed, Hop, Network, RouterId }

part proofs/reroute

// `left` has the cost of a path from each router to the destination, if one was found. That's the
// least cost for a router on one of the cheapest paths, and may not be for the others.
pub type Rerouted { pub readonly from: RouterId, pub readonly to: RouterId, left: List<Int?> }

// `total` is the least that a path could cost if it goes on from the router as was found.
data Queued { total: Int, router: RouterId }

fn is_cheaper(a: Queued, b: Queued) -> Bool { a.total < b.total }

// A search that's under way. `left` has the costs so far, and the rest are the routers to try next.
type Search {
  to: RouterId,
  left: List<Int?>,
  queue: Heap<Queued>,
  // Most steps follow a cheapest path of the intact network, and add nothing to the total. They can
  // jump the queue.
  urgent: List<Queued>,
}

fn Search.from_destination(network: Network, intact: CheapestPaths, to: RouterId) -> Search {
  claim result.to == to and every down: Closed { result.is_sound(network, intact, down) }

  var left = List<Int?>.filled(network.routers.size, none)
  left[to] = 0
  Search { to, left, queue: Heap(), urgent: [Queued { total: intact.cost_to(to), router: to }] }
}

// The least cost from a router by one open hop to another that has a cost.
fn cost_by_one_hop(hops: [Hop], down: Closed, kept: [Int?]) -> Int? {
  claim if result is some(best) {
    any hop in hops { leads_on(down, kept, hop, best) }
  }

  claim every hop in hops { is_no_better_than(down, kept, hop, result) }

  var best: Int? = none
  for hop in hops {
    rest = kept[hop.to] else continue
    if best is some(known) and known <= hop.cost + rest { continue }
    if not down.blocks(hop) { best = hop.cost + rest }
  }

  best
}

// A search that has already tried the routers whose way to the destination is still open.
fn Search.with_head_start(
  network: Network,
  intact: CheapestPaths,
  ways: Inbound,
  down: Closed,
) -> Search {
  proved require ways.is_for(network, ways.to)
  claim result.to == ways.to and result.is_sound(network, intact, down)

  kept = ways.costs_without(network, down)
  var left = copy kept, queue = Heap<Queued>()
  for router, hops in network.leaving {
    invariant every each in 0..left.size {
      if each < router and kept[each] is none {
        (left[each] is none or is_queued(queue.items(), intact, left, each))
          and every hop in network.leaving[each] { is_no_better_than(down, kept, hop, left[each]) }
      } else {
        left[each] == kept[each]
      }
    }

    if kept[router] is not none { continue }
    cost = cost_by_one_hop(hops, down, kept) else continue
    left[router] = cost
    queue.push(Queued { total: intact.cost_to(router) + cost, router }, is_cheaper)
  }

  Search { to: ways.to, left, queue, urgent: [] }
}

fn Search.is_over(self) -> Bool { @urgent.is_empty() and @queue.is_empty() }

// While its queue is this short, as on a ring, a search is as quick as a head start would be.
const short_queue = 2

// Whether the next step has to sort out a long queue.
fn is_slow_step(urgent: [Queued], queue: Heap<Queued>) -> Bool {
  urgent.is_empty() and queue.size > short_queue
}

// A head start goes through every router, so a search gets one slow step for this many of them
// before it's given one. The number is a compromise from timing audits, and changes no answer. With
// 16, the spur in test/ takes a third longer, and with 256, the grid takes a quarter longer.
const routers_per_slow_step = 64

// Goes on until the search is over, or has taken as many slow steps as it may.
fn Search.run(
  take self,
  network: Network,
  intact: CheapestPaths,
  down: Closed,
  max_slow_steps: Size?,
) -> Search {
  proved require @is_sound(network, intact, down)
  claim result.to == @to and result.is_sound(network, intact, down)
  claim if max_slow_steps is none { result.is_over() }

  // An audit spends most of its time in this loop, which is faster on variables than on fields.
  to = @to
  var left = take @left, queue = take @queue, urgent = take @urgent, slow_steps = 0
  loop {
    invariant Search { to, left, queue, urgent }.is_sound(network, intact, down)

    if is_slow_step(urgent, queue) {
      if slow_steps == max_slow_steps { break }
      slow_steps += 1
    }

    next = (urgent.pop() else queue.pop(is_cheaper)) else break
    if left[intact.from] is some(best) and next.total > best {
      queue.retain(each => each.total <= best, is_cheaper)
      continue
    }

    rest = next.total - intact.cost_to(next.router)
    if left[next.router] != rest { continue }  // A cheaper path was found after this one.
    for done, hop in network.entering[next.router] {
      invariant are_attained(network, down, to, left) and left[next.router] == rest
      invariant every router in 0..left.size {
        router == next.router
          or is_done(network, intact, down, left, router)
          or is_queued(urgent, intact, left, router)
          or is_queued(queue.items(), intact, left, router)
      }

      invariant every each in network.entering[next.router][..done] {
        is_no_shortcut(down, left, each)
      }

      cost = hop.cost + rest
      if left[hop.from] is some(known) and known <= cost { continue }
      if down.blocks(hop) { continue }
      left[hop.from] = cost
      found = Queued { total: intact.cost_to(hop.from) + cost, router: hop.from }
      if found.total == next.total { urgent.push(found) } else { queue.push(found, is_cheaper) }
    }
  }

  Search { to, left, queue, urgent }
}

// `intact` has the costs on the intact network, where `to` has to be reachable.
pub fn search(
  network: Network,
  intact: CheapestPaths,
  to: RouterId,
  ways: Frozen<Inbound>?,
  down: Closed,
) -> Rerouted {
  proved require are_intact(network, intact.from, intact)
  proved require if ways is some(known) { known.is_for(network, to) }
  claim result.from == intact.from and result.to == to and result.is_right(network, down)

  // There's a cost just if some path is left, and it's that of the cheapest paths.
  claim if result.cost() is not none {
    any path: Path { is_cheapest(network, down, intact.from, path.hops, to) }
  }

  claim every path: Path {
    if is_cheapest(network, down, intact.from, path.hops, to) {
      result.cost() is some(cost) and cost == cost_of(path.hops)
    }
  }

  var state = Search.from_destination(network, intact, to)
  if ways is some(known) {
    state = state.run(network, intact, down, network.routers.size / routers_per_slow_step)
    if not state.is_over() { state = Search.with_head_start(network, intact, known, down) }
  }

  state = state.run(network, intact, down, max_slow_steps: none)
  left = take state.left
  prove every path: Path {
    if is_path(network, down, intact.from, path.hops, to) {
      is_no_better(down, left, intact.from, path.hops, 0)
    }
  } by {
    none_is_missed(network, intact, down, left, path.hops, to)
  }

  rerouted = Rerouted { from: intact.from, to, left }
  proof cost_is_least(network, down, rerouted, Path { hops: [] })
  prove every path: Path {
    if is_cheapest(network, down, intact.from, path.hops, to) {
      cost_at(rerouted.left, intact.from) is some(cost) and cost == cost_of(path.hops)
    }
  } by {
    cost_is_least(network, down, rerouted, path)
  }

  rerouted
}

// This is none if no path is left.
pub fn Rerouted.cost(self) -> Int? { @left[@from] }

// Every hop of every cheapest path.
pub fn Rerouted.hops(self, network: Network, down: Closed) -> List<Hop> {
  proved require @is_right(network, down)
  claim every hop: Hop {
    result.has(hop) == is_on_cheapest(network, down, @from, hop, @to)
  }

  proof passes_start(network, down, self)
  var hops = List<Hop>(), seen = List.filled(@left.size, false), waiting: List<RouterId> = [@from]
  while waiting.pop() is some(router) {
    invariant seen.size == @left.size and every each in waiting { @passes(network, down, each) }
    invariant every hop in hops {
      is_on_cheapest(network, down, @from, hop, @to) and hop.to < seen.size and seen[hop.to]
    }

    invariant every each: RouterId {
      if each == @from or (each < seen.size and seen[each]) {
        waiting.has(each) or has_next_hops(network, down, @left, hops, each)
      }
    }

    for done, hop in network.leaving[router] {
      invariant every each: RouterId {
        if each == @from or (each < seen.size and seen[each]) {
          each == router or waiting.has(each) or has_next_hops(network, down, @left, hops, each)
        }
      }

      invariant every each in network.leaving[router][..done] {
        if is_tight(down, @left, each) { hops.has(each) }
      }

      rest = @left[hop.to] else continue
      if @left[router] != hop.cost + rest or down.blocks(hop) { continue }
      proof tight_hop_is_taken(network, down, self, hop)
      hops.push(hop)
      if not seen[hop.to] {
        seen[hop.to] = true
        waiting.push(hop.to)
      }
    }
  }

  prove every path: Path {
    if is_cheapest(network, down, @from, path.hops, @to) {
      every hop in path.hops { hops.has(hop) }
    }
  } by {
    cost_is_least(network, down, self, path)
    tight_path_is_found(network, down, @left, hops, @from, path.hops, @to)
  }

  hops
}
