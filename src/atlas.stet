// The cheapest paths of the intact network, which every route asks for over and over. One with many
// tied paths may ask for those from each router.
import parallel
import ./cheapest { CheapestPaths, are_intact }
import ./inbound { Inbound, are_least, is_no_shortcut }
import ./network { Closed, Hop, Network, RouterId }

part proofs/atlas

// `rows` has the paths from each router, and `columns` those to it.
data Table { rows: List<Frozen<CheapestPaths>>, columns: List<Frozen<Inbound>> }

// Without a table, paths are searched for each time.
pub type Atlas { table: Table? }

// A table takes 24 bytes for each pair of routers, which is 216 MB for this many.
const max_routers = 3_000

// With a route for this many routers, a table takes about as long as a few searches for each route.
const routers_per_route = 50

pub spec fn Atlas.is_for(self, network: Network) -> Bool {
  known = @table else return true
  (every from, row in known.rows { are_intact(network, from, row) })
    and every to, ways in known.columns { ways.is_for(network, to) }
}

// The number of routes only decides whether a table is worth making.
pub fn Atlas.of(network: Network, route_count: Size) -> Atlas {
  claim result.is_for(network)

  count = network.routers.size
  if count > max_routers or count / routers_per_route > route_count { return Atlas { table: none } }

  rows = parallel.filled_by(count, from => Frozen.of(cheapest.paths_from(network, from, Closed {})))
  columns = parallel.filled_by(count, to => Frozen.of(column(network, rows, to)))
  Atlas { table: Table { rows, columns } }
}

fn column(network: Network, rows: [Frozen<CheapestPaths>], to: RouterId) -> Inbound {
  proved require rows.size == network.routers.size, to < rows.size
  proved require every from, row in rows { are_intact(network, from, row) }
  claim result.is_for(network, to)

  costs = rows.map(row => row.costs[to])
  prove every hop: Hop {
    if network.has_hop(hop) { is_no_shortcut(Closed {}, costs, hop) }
  } by {
    first_hop_is_no_shortcut(network, rows[hop.from], hop, rows[hop.to], to)
  }

  Inbound.of(network, to, costs)
}

pub fn Atlas.paths_from(self, network: Network, from: RouterId) -> Frozen<CheapestPaths> {
  proved require @is_for(network)
  claim are_intact(network, from, result)

  known = @table else return Frozen.of(cheapest.paths_from(network, from, Closed {}))
  known.rows[from]
}

// This is none without a table, since these only save time if they're already there.
pub fn Atlas.ways_to(self, to: RouterId) -> Frozen<Inbound>? {
  known = @table else return none
  known.columns[to]
}
