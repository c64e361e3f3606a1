// The entries of a list, and how far along a route one entry can safely take a packet.
import ./cheapest { CheapestPaths, Path, are_intact, cost_of, is_cheapest, is_path }
import ./network { Closed, Hop, Network, RouterId }
import ./route { Route, Spot }

part proofs/entries

pub type Entry =
  | waypoint(RouterId)  // Go to this router, by any of the cheapest paths.
  | link(Hop)           // Cross this link, which starts where the packet is.

// An entry, with the part of the route that it covers.
pub data Segment { from: Spot, entry: Entry, to: Spot }

pub spec fn Entry.end(self) -> RouterId {
  match self {
    :waypoint(router) => router
    :link(hop) => hop.to
  }
}

// This defines forwarding: whether a packet at `from` may take these hops because of the
// entry, once the routers have settled with the places in `down` out of service.
pub spec fn Entry.permits_without(
  self,
  network: Network,
  down: Closed,
  from: RouterId,
  hops: [Hop],
) -> Bool {
  match self {
    :waypoint(router) => is_cheapest(network, down, from, hops, router)
    :link(hop) =>
      hop.from == from and network.has_hop(hop) and not down.blocks(hop) and hops == [hop]
  }
}

// The same, on the intact network.
pub spec fn Entry.permits(self, network: Network, from: RouterId, hops: [Hop]) -> Bool {
  @permits_without(network, Closed {}, from, hops)
}

// Whether the entry permits some path, and all that it permits cost this much.
pub spec fn Entry.has_cost(
  self,
  network: Network,
  down: Closed,
  from: RouterId,
  cost: Int,
) -> Bool {
  (any path: Path { @permits_without(network, down, from, path.hops) }) and every path: Path {
    if @permits_without(network, down, from, path.hops) { cost_of(path.hops) == cost }
  }
}

// Whether the segment says rightly where its entry ends, and what it costs on the intact network.
pub spec fn Segment.is_priced(self, network: Network) -> Bool {
  @to.router == @entry.end()
    and @entry.has_cost(network, Closed {}, @from.router, @to.spent - @from.spent)
}

// Whether the entry permits some path, and all that it permits follow the segment's part of the
// route.
pub spec fn Segment.is_faithful(self, network: Network, route: Route) -> Bool {
  @entry.end() == @to.router
    and (any path: Path { @entry.permits(network, @from.router, path.hops) })
    and every path: Path {
      if @entry.permits(network, @from.router, path.hops) { route.leads(@from, path.hops, @to) }
    }
}

// Whether the last hop of each cheapest path to `router` is on the route, and starts at a router
// that's known to be safe. `passed` counts the first hops into it that are known to be no obstacle.
// A router is asked about once for each of its tied last hops, so those aren't looked at again.
fn arrives_safely(
  network: Network,
  route: Route,
  from: Spot,
  paths: CheapestPaths,
  safe: Set<RouterId>,
  router: RouterId,
  edit passed: Size,
) -> Bool {
  proved require are_passed(network, route, from, paths, safe, router, passed)
  claim are_passed(network, route, from, paths, safe, router, passed)
  claim result == has_safe_last_hops(network, route, from, paths, safe, router)

  while network.entering[router].get(passed) is some(hop) {
    if paths.use_hop(hop)
        and not (safe.has(hop.from) and route.allows(from.spent + paths.cost_to(hop.from), hop)) {
      return false
    }

    passed += 1
  }

  true
}

// The routers to which every cheapest path from the spot stays on the route, including its own.
fn safe_waypoints(
  network: Network,
  route: Route,
  from: Spot,
  paths: CheapestPaths,
) -> Set<RouterId> {
  proved require paths.are_right(network), paths.from == from.router
  claim every router: RouterId {
    result.has(router) == is_safe(network, route, from, paths, router)
  }

  var safe = Set.of([from.router]), waiting: List<RouterId> = [from.router]
  var passed = List<Size>.filled(network.routers.size, 0)
  while waiting.pop() is some(router) {
    invariant safe.has(from.router)
    invariant passed.size == network.routers.size
      and every each, count in passed { are_passed(network, route, from, paths, safe, each, count) }

    invariant every each in safe { is_safe(network, route, from, paths, each) }
    invariant every other: RouterId {
      if is_overlooked(network, route, from, paths, safe, other) {
        any hop in network.entering[other] { paths.is_tight(hop) and waiting.has(hop.from) }
      }
    }

    for done, hop in network.leaving[router] {
      invariant safe.has(from.router)
      invariant passed.size == network.routers.size and every each, count in passed {
        are_passed(network, route, from, paths, safe, each, count)
      }

      invariant every each in safe { is_safe(network, route, from, paths, each) }
      invariant every other: RouterId {
        if is_overlooked(network, route, from, paths, safe, other) {
          any last in network.entering[other] {
            paths.is_tight(last)
              and (waiting.has(last.from) or network.leaving[router][done..].has(last))
          }
        }
      }

      if safe.has(hop.to) or not paths.use_hop(hop) { continue }
      if arrives_safely(network, route, from, paths, safe, hop.to, edit passed[hop.to]) {
        proof safe_by_last_hops(network, route, from, paths, safe, hop.to)
        safe.add(hop.to)
        waiting.push(hop.to)
      }
    }
  }

  prove every router: RouterId {
    if is_safe(network, route, from, paths, router) { safe.has(router) }
  } by {
    none_is_missed(network, route, from, paths, safe, router)
  }

  safe
}

fn waypoints_from(
  network: Network,
  route: Route,
  from: Spot,
  paths: CheapestPaths,
) -> List<Segment> {
  proved require are_intact(network, from.router, paths)
  claim every segment in result { segment.from == from and segment.is_faithful(network, route) }
  claim every segment: Segment {
    if segment.from == from
        and segment.entry is :waypoint(_)
        and segment.is_faithful(network, route) {
      result.has(segment)
    }
  }

  routers = safe_waypoints(network, route, from, paths).keys()
  segments = routers.map(router => Segment {
    from,
    entry: :waypoint(router),
    to: Spot { router, spent: from.spent + paths.cost_to(router) },
  })

  prove every segment in segments { segment.is_faithful(network, route) } by {
    faithful_waypoint(network, route, paths, segment)
  }

  prove every segment: Segment {
    if segment.from == from
        and segment.entry is :waypoint(_)
        and segment.is_faithful(network, route) {
      segments.has(segment)
    }
  } by {
    faithful_waypoint(network, route, paths, segment)
  }

  segments
}

pub fn links_from(network: Network, route: Route, from: Spot) -> List<Segment> {
  claim every segment in result { segment.from == from and segment.is_faithful(network, route) }
  claim every segment: Segment {
    if segment.from == from and segment.entry is :link(_) and segment.is_faithful(network, route) {
      result.has(segment)
    }
  }

  hops = route.exits(network, from)
  segments = hops.map(hop => Segment { from, entry: :link(hop), to: from.after(hop) })

  prove every segment in segments {
    segment.from == from and segment.is_faithful(network, route)
  } by {
    faithful_link(network, route, segment)
  }

  segments
}

// Every entry that keeps a packet at this spot on the route.
pub fn segments_from(
  network: Network,
  route: Route,
  from: Spot,
  paths: CheapestPaths,
) -> List<Segment> {
  proved require are_intact(network, from.router, paths)
  claim every segment in result { segment.from == from and segment.is_faithful(network, route) }
  claim every segment: Segment {
    if segment.from == from and segment.is_faithful(network, route) { result.has(segment) }
  }

  waypoints_from(network, route, from, paths) + links_from(network, route, from)
}
