// Facts about single hops. `left` has the cost of some path from each router to a destination.
part of inbound

// Whether this hop leads on for no more than the cost that's known for its start.
pub spec fn attains(down: Closed, left: [Int?], hop: Hop) -> Bool {
  cost_at(left, hop.from) is some(cost)
    and cost_at(left, hop.to) is some(rest)
    and hop.cost + rest <= cost
    and not down.blocks(hop)
}

pub spec fn are_attained(network: Network, down: Closed, to: RouterId, left: [Int?]) -> Bool {
  left.size == network.leaving.size and cost_at(left, to) == 0 and every router in 0..left.size {
    if left[router] is some(cost) {
      cost >= 0
        and (router == to or any hop in network.leaving[router] { attains(down, left, hop) })
    }
  }
}

// Whether going back over this hop would find nothing cheaper.
pub spec fn is_no_shortcut(down: Closed, left: [Int?], hop: Hop) -> Bool {
  if cost_at(left, hop.to) is some(rest) and not down.blocks(hop) {
    cost_at(left, hop.from) is some(cost) and cost <= hop.cost + rest
  } else {
    true
  }
}

pub spec fn is_tight(down: Closed, left: [Int?], hop: Hop) -> Bool {
  cost_at(left, hop.from) is some(cost)
    and cost_at(left, hop.to) is some(rest)
    and hop.cost + rest == cost
    and not down.blocks(hop)
}

// Whether no hop of the intact network leads to a cheaper way to `to`.
pub spec fn are_least(network: Network, to: RouterId, costs: [Int?]) -> Bool {
  cost_at(costs, to) == 0 and every hop: Hop {
    if network.has_hop(hop) { is_no_shortcut(Closed {}, costs, hop) }
  }
}

spec fn are_tight(network: Network, costs: [Int?], branches: [Branch]) -> Bool {
  every branch in branches {
    branch.router < network.entering.size
      and branch.index < network.entering[branch.router].size
      and is_tight(Closed {}, costs, network.entering[branch.router][branch.index])
  }
}

pub spec fn Inbound.is_for(self, network: Network, to: RouterId) -> Bool {
  @to == to and are_least(network, to, @costs) and are_tight(network, @costs, @branches)
}
