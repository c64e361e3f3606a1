// Why looking at last hops finds exactly the waypoints to which every cheapest path is on the
// route.
part of entries

pub spec fn is_safe(
  network: Network,
  route: Route,
  from: Spot,
  paths: CheapestPaths,
  router: RouterId,
) -> Bool {
  paths.least(router) is not none and every path: Path {
    if is_cheapest(network, paths.closed, paths.from, path.hops, router) {
      route.includes(from.spent, path.hops)
    }
  }
}

// Whether the hop is on the route and starts at a safe router, or else ends no cheapest path.
spec fn is_no_obstacle(
  route: Route,
  from: Spot,
  paths: CheapestPaths,
  safe: Set<RouterId>,
  hop: Hop,
) -> Bool {
  not paths.is_tight(hop)
    or (safe.has(hop.from)
      and paths.least(hop.from) is some(before)
      and route.has_move(from.spent + before, hop))
}

spec fn are_passed(
  network: Network,
  route: Route,
  from: Spot,
  paths: CheapestPaths,
  safe: Set<RouterId>,
  router: RouterId,
  count: Size,
) -> Bool {
  router < network.entering.size and every index, hop in network.entering[router] {
    if index < count { is_no_obstacle(route, from, paths, safe, hop) }
  }
}

spec fn has_safe_last_hops(
  network: Network,
  route: Route,
  from: Spot,
  paths: CheapestPaths,
  safe: Set<RouterId>,
  router: RouterId,
) -> Bool {
  router < network.entering.size
    and every hop in network.entering[router] { is_no_obstacle(route, from, paths, safe, hop) }
}

// Whether the search could add this router, but hasn't yet.
spec fn is_overlooked(
  network: Network,
  route: Route,
  from: Spot,
  paths: CheapestPaths,
  safe: Set<RouterId>,
  router: RouterId,
) -> Bool {
  not safe.has(router)
    and has_safe_last_hops(network, route, from, paths, safe, router)
    and any hop in network.entering[router] { paths.is_tight(hop) }
}

proof fn safe_path(
  network: Network,
  route: Route,
  from: Spot,
  paths: CheapestPaths,
  router: RouterId,
  path: Path,
) {
  require is_safe(network, route, from, paths, router)
  require is_cheapest(network, paths.closed, paths.from, path.hops, router)
  claim route.includes(from.spent, path.hops)
}

proof fn safe_by_last_hops(
  network: Network,
  route: Route,
  from: Spot,
  paths: CheapestPaths,
  safe: Set<RouterId>,
  router: RouterId,
) {
  require paths.are_right(network), paths.least(router) is not none
  require every each in safe { is_safe(network, route, from, paths, each) }
  require has_safe_last_hops(network, route, from, paths, safe, router)
  claim is_safe(network, route, from, paths, router)

  prove every path: Path {
    if is_cheapest(network, paths.closed, paths.from, path.hops, router) {
      route.includes(from.spent, path.hops)
    }
  } by {
    if path.hops.last() is some(last) {
      spec before = path.hops[..path.hops.size - 1]
      prove path.hops == before + [last] and last.to == router
      cheapest.cheapest_by_last_hop(network, paths, before, last)
      cheapest.cheapest_costs_least(network, paths, before, last.from)
      prove network.entering[router].has(last)
    }
  }
}

// A tight hop into a safe router is on the route, and starts at a safe router.
pub proof fn safe_before(
  network: Network,
  route: Route,
  from: Spot,
  paths: CheapestPaths,
  last: Hop,
) {
  require paths.are_right(network), network.has_hop(last), paths.is_tight(last)
  require is_safe(network, route, from, paths, last.to)
  claim is_safe(network, route, from, paths, last.from)
  claim paths.least(last.from) is some(before) and route.has_move(from.spent + before, last)

  prove every path: Path {
    if is_cheapest(network, paths.closed, paths.from, path.hops, last.from) {
      route.includes(from.spent, path.hops)
    }
  } by {
    cheapest.cheapest_by_last_hop(network, paths, path.hops, last)
    safe_path(network, route, from, paths, last.to, Path { hops: path.hops + [last] })
    prove (path.hops + [last])[..path.hops.size] == path.hops
  }

  spec witness = paths.witness(network, last.from)
  cheapest.witness_is_cheapest(network, paths, last.from)
  cheapest.cheapest_by_last_hop(network, paths, witness, last)
  safe_path(network, route, from, paths, last.to, Path { hops: witness + [last] })
  prove (witness + [last])[..witness.size] == witness
}

proof fn none_is_missed(
  network: Network,
  route: Route,
  from: Spot,
  paths: CheapestPaths,
  safe: Set<RouterId>,
  router: RouterId,
) {
  require paths.are_right(network),
    safe.has(paths.from),
    is_safe(network, route, from, paths, router)
  require every other: RouterId { not is_overlooked(network, route, from, paths, safe, other) }
  decreases paths.least(router) else 0
  claim safe.has(router)

  prove every hop in network.entering[router] {
    if paths.is_tight(hop) {
      safe.has(hop.from)
        and paths.least(hop.from) is some(before)
        and route.has_move(from.spent + before, hop)
    }
  } by {
    safe_before(network, route, from, paths, hop)
    none_is_missed(network, route, from, paths, safe, hop.from)
  }
}

pub proof fn permitted_path_leads(network: Network, route: Route, segment: Segment, path: Path) {
  require segment.entry.permits(network, segment.from.router, path.hops)
  claim any other: Path {
    segment.entry.permits(network, segment.from.router, other.hops)
  }

  claim if segment.is_faithful(network, route) { route.leads(segment.from, path.hops, segment.to) }
}

pub proof fn faithful_waypoint(
  network: Network,
  route: Route,
  paths: CheapestPaths,
  segment: Segment,
) {
  require are_intact(network, segment.from.router, paths)
  claim if segment.entry is :waypoint(router) {
    segment.is_faithful(network, route)
      == (router == segment.to.router
        and is_safe(network, route, segment.from, paths, router)
        and paths.least(router) is some(cost)
        and segment.from.spent + cost == segment.to.spent)
  }

  if segment.entry is :waypoint(router) {
    prove every path: Path {
      if is_cheapest(network, paths.closed, paths.from, path.hops, router) {
        paths.least(router) is some(cost) and cost == cost_of(path.hops)
      }
    }

    if paths.least(router) is not none {
      cheapest.witness_is_cheapest(network, paths, router)
      permitted_path_leads(network, route, segment, Path { hops: paths.witness(network, router) })
    }
  }
}

pub proof fn faithful_link(network: Network, route: Route, segment: Segment) {
  claim if segment.entry is :link(hop) {
    segment.is_faithful(network, route)
      == (network.has_hop(hop)
        and hop.from == segment.from.router
        and hop.to == segment.to.router
        and segment.from.spent + hop.cost == segment.to.spent
        and route.has_move(segment.from.spent, hop))
  }

  if segment.entry is :link(hop) and network.has_hop(hop) and hop.from == segment.from.router {
    permitted_path_leads(network, route, segment, Path { hops: [hop] })
    prove route.includes(segment.from.spent, [hop]) == route.has_move(segment.from.spent, hop)
  }
}

// A faithful waypoint that goes anywhere is as good as a nearer one, and a link from there.
pub proof fn waypoint_ends_with_link(
  network: Network,
  route: Route,
  paths: CheapestPaths,
  whole: Segment,
) {
  require are_intact(network, whole.from.router, paths)
  require whole.entry is :waypoint(_), whole.is_faithful(network, route), whole.to != whole.from
  claim any last: Segment {
    last.to == whole.to
      and last.entry is :link(_)
      and last.is_faithful(network, route)
      and whole.from.spent <= last.from.spent < whole.to.spent
      and Segment {
        from: whole.from,
        entry: :waypoint(last.from.router),
        to: last.from,
      }.is_faithful(network, route)
  }

  faithful_waypoint(network, route, paths, whole)
  spec hops = paths.witness(network, whole.to.router)
  if hops.last() is some(hop) {
    safe_before(network, route, whole.from, paths, hop)
    spec before = Spot { router: hop.from, spent: whole.to.spent - hop.cost }
    faithful_link(network, route, Segment { from: before, entry: :link(hop), to: whole.to })

    // The last hop of any cheapest path starts at a safe router, which is the nearer waypoint.
    faithful_waypoint(network, route, paths, Segment {
      from: whole.from,
      entry: :waypoint(hop.from),
      to: before,
    })
  }
}
