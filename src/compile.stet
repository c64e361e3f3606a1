// From a route's steps to its list. The claims here are the program's main promises.
import ./cheapest { Path, cost_of, is_path }
import ./compress
import ./entries { Entry, Segment }
import ./forwarding { EntryList, carries, entries_of, is_itinerary, is_permitted, last_spot }
import ./network { Closed, Network, RouterId }
import ./route { Route, Spot, Step, follows }

// Whether the list permits some path, and every path that it permits follows the steps.
pub spec fn is_faithful(network: Network, from: RouterId, steps: [Step], list: [Entry]) -> Bool {
  (any path: Path { is_permitted(network, from, list, path.hops) }) and every path: Path {
    if is_permitted(network, from, list, path.hops) { follows(network, from, steps, path.hops) }
  }
}

// Whether the segments are a faithful list, and rightly say where each entry starts, what it costs,
// and what the whole route costs.
pub spec fn is_list_for(network: Network, from: RouterId, steps: [Step], list: [Segment]) -> Bool {
  start = Spot { router: from, spent: 0 }
  is_faithful(network, from, steps, entries_of(list))
    and is_itinerary(network, start, list)
    and every path: Path {
      if follows(network, from, steps, path.hops) {
        cost_of(path.hops) == last_spot(start, list).spent
      }
    }
}

pub fn compile(network: Network, from: RouterId, steps: [Step]) -> List<Segment> {
  // The list is faithful, and the first router can hold it.
  claim if succeeds {
    is_list_for(network, from, steps, result) and result.size <= network.routers[from].limit
  }

  // No faithful list is shorter, and the route is only refused if no faithful list would fit.
  claim every other: EntryList {
    if is_faithful(network, from, steps, other.entries) {
      if succeeds {
        result.size <= other.entries.size
      } else {
        other.entries.size > network.routers[from].limit
      }
    }
  }

  resolved = route.resolve(network, from, steps)
  prove every other: EntryList {
    is_faithful(network, from, steps, other.entries)
      == carries(network, resolved, other.entries, resolved.end)
  } by {
    faithful_to_route(network, resolved, steps, other.entries)
  }

  compress.compress(network, resolved)
}

proof fn faithful_to_route(network: Network, resolved: Route, steps: [Step], list: [Entry]) {
  require resolved.is_resolved(network, steps)
  claim is_faithful(network, resolved.start.router, steps, list)
    == carries(network, resolved, list, resolved.end)

  spec from = resolved.start.router
  prove every path: Path {
    if is_permitted(network, from, list, path.hops) {
      is_path(network, Closed {}, from, path.hops, forwarding.end_of(from, list))
    }
  } by {
    forwarding.permitted_is_path(network, from, list, path.hops)
  }
}
