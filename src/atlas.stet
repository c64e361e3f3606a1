// The cheapest paths of the intact network, which every route asks for over and over. One with many
// tied paths may ask for those from each router.
import parallel
import ./cheapest { CheapestPaths }
import ./network { Closed, Network, RouterId }

// `rows` has the paths from each router, or is empty if they're searched for each time.
pub type Atlas { rows: List<Frozen<CheapestPaths>> }

// The rows take 16 bytes for each pair of routers, which is 256 MB for this many.
const max_routers = 4_000

// With a route for this many routers, the rows take about as long as a few searches for each route.
const routers_per_route = 50

pub spec fn are_usual(network: Network, from: RouterId, paths: CheapestPaths) -> Bool {
  paths.from == from and paths.closed == Closed {} and paths.are_right(network)
}

pub spec fn Atlas.is_for(self, network: Network) -> Bool {
  every from, row in @rows { are_usual(network, from, row) }
}

// The number of routes only decides whether the paths are worth working out in advance.
pub fn Atlas.of(network: Network, route_count: Size) -> Atlas {
  claim result.is_for(network)

  count = network.routers.size
  if count > max_routers or count / routers_per_route > route_count { return Atlas { rows: [] } }
  Atlas {
    rows: parallel.filled_by(
      count,
      from => Frozen.of(cheapest.paths_from(network, from, Closed {})),
    ),
  }
}

pub fn Atlas.paths_from(self, network: Network, from: RouterId) -> Frozen<CheapestPaths> {
  proved require @is_for(network)
  claim are_usual(network, from, result)

  if @rows.is_empty() {
    Frozen.of(cheapest.paths_from(network, from, Closed {}))
  } else {
    @rows[from]
  }
}
