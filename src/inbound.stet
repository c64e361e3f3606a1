// One cheapest way from each router to a destination, on the intact network. A failure leaves many
// of those open, and they needn't be searched for again.
import ./cheapest { cost_at }
import ./network { Closed, Hop, Network, RouterId }

part proofs/inbound

// The hop `network.entering[router][index]`, in less room, since there's one for each two routers.
data Branch { router: u32, index: u32 }

// `branches` has the first hop of each router's way. It comes after those of the rest of that way.
pub type Inbound { pub readonly to: RouterId, branches: List<Branch>, costs: ProofOnly<List<Int?>> }

// `costs` has the least cost from each router to `to`.
pub fn Inbound.of(network: Network, to: RouterId, costs: List<Int?>) -> Inbound {
  proved require are_least(network, to, costs)
  claim result.is_for(network, to)

  var branches = List<Branch>()
  var seen = List.filled(costs.size, false)
  var waiting: List<RouterId> = [to]
  while waiting.pop() is some(router) {
    invariant are_tight(network, costs, branches)

    rest = costs[router] else panic("only a router that has a way is queued")
    for index, hop in network.entering[router] {
      if costs[hop.from] != hop.cost + rest or seen[hop.from] { continue }
      seen[hop.from] = true
      branches.push(Branch { router: u32(router), index: u32(index) })
      waiting.push(hop.from)
    }
  }

  Inbound { to, branches, costs: proof_only(costs) }
}

// The cost from each router whose way is still open.
pub fn Inbound.costs_without(self, network: Network, down: Closed) -> List<Int?> {
  proved require @is_for(network, @to)

  // Each cost is that of an open path, and no hop between two of those routers leads to a cheaper
  // one.
  claim are_attained(network, down, @to, result)
  claim every hop: Hop {
    if network.has_hop(hop) and cost_at(result, hop.from) is not none {
      is_no_shortcut(down, result, hop)
    }
  }

  var kept = List<Int?>.filled(network.routers.size, none)
  kept[@to] = 0
  for branch in @branches {
    invariant every router, cost in kept { cost is none or cost == cost_at(@costs, router) }

    hop = network.entering[branch.router][branch.index]
    if kept[hop.to] is some(rest) and not down.blocks(hop) { kept[hop.from] = hop.cost + rest }
  }

  kept
}
