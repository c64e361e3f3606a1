// Why a list is faithful just if each of its segments is, and why a waypoint that's faithful from
// one spot is faithful from the next spot on its way.
part of forwarding

proof fn path_leads(network: Network, route: Route, list: [Entry], to: Spot, path: Path) {
  require is_permitted(network, route.start.router, list, path.hops)
  claim any other: Path { is_permitted(network, route.start.router, list, other.hops) }
  claim if carries(network, route, list, to) { route.leads(route.start, path.hops, to) }
}

pub proof fn pieces_are_permitted(
  network: Network,
  down: Closed,
  from: RouterId,
  list: [Entry],
  last: Entry,
  first: [Hop],
  second: [Hop],
) {
  require is_permitted_without(network, down, from, list, first),
    last.permits_without(network, down, end_of(from, list), second)
  claim is_permitted_without(network, down, from, list + [last], first + second)

  prove (list + [last])[..list.size] == list
  prove (first + second)[..first.size] == first and (first + second)[first.size..] == second
}

pub proof fn empty_list_carries(network: Network, route: Route, to: Spot) {
  claim carries(network, route, [], to) == (to == route.start)

  path_leads(network, route, [], to, Path { hops: [] })
}

pub proof fn carries_further(network: Network, route: Route, list: [Entry], segment: Segment) {
  require carries(network, route, list, segment.from), segment.is_faithful(network, route)
  claim carries(network, route, list + [segment.entry], segment.to)

  spec start = route.start.router
  spec longer = list + [segment.entry]
  prove every first: Path {
    every second: Path {
      if is_permitted(network, start, list, first.hops)
          and segment.entry.permits(network, segment.from.router, second.hops) {
        any whole: Path { is_permitted(network, start, longer, whole.hops) }
      }
    }
  } by {
    pieces_are_permitted(network, Closed {}, start, list, segment.entry, first.hops, second.hops)
  }

  prove every path: Path {
    if is_permitted(network, start, longer, path.hops) {
      route.leads(route.start, path.hops, segment.to)
    }
  } by {
    prove every cut in 0..=path.hops.size {
      if is_permitted(network, start, list, path.hops[..cut])
          and segment.entry.permits(network, segment.from.router, path.hops[cut..]) {
        route.leads(route.start, path.hops, segment.to)
      }
    } by {
      includes_joined(route, route.start.spent, path.hops[..cut], path.hops[cut..])
    }
  }
}

pub spec fn ends_with_segment(
  network: Network,
  route: Route,
  list: [Entry],
  last: Entry,
  to: Spot,
) -> Bool {
  any segment: Segment {
    segment.to == to
      and segment.entry == last
      and segment.is_faithful(network, route)
      and carries(network, route, list, segment.from)
  }
}

// Any permitted piece can be swapped for another, so all of them cost the same and are on the
// route.
proof fn pieces_are_faithful(
  network: Network,
  route: Route,
  list: [Entry],
  last: Entry,
  to: Spot,
  first: [Hop],
  second: [Hop],
) {
  require carries(network, route, list + [last], to)
  require is_permitted(network, route.start.router, list, first)
  require last.permits(network, end_of(route.start.router, list), second)
  claim ends_with_segment(network, route, list, last, to)

  spec start = route.start.router
  pieces_are_permitted(network, Closed {}, start, list, last, first, second)
  path_leads(network, route, list + [last], to, Path { hops: first + second })
  spec from = Spot { router: end_of(start, list), spent: route.start.spent + cost_of(first) }
  spec segment = Segment { from, entry: last, to }

  prove every path: Path {
    if is_permitted(network, start, list, path.hops) { route.leads(route.start, path.hops, from) }
  } by {
    pieces_are_permitted(network, Closed {}, start, list, last, path.hops, second)
    path_leads(network, route, list + [last], to, Path { hops: path.hops + second })
    includes_joined(route, route.start.spent, path.hops, second)
  }

  prove every path: Path {
    if last.permits(network, from.router, path.hops) { route.leads(from, path.hops, to) }
  } by {
    pieces_are_permitted(network, Closed {}, start, list, last, first, path.hops)
    path_leads(network, route, list + [last], to, Path { hops: first + path.hops })
    includes_joined(route, route.start.spent, first, path.hops)
  }

  path_leads(network, route, list, from, Path { hops: first })
  entries.permitted_path_leads(network, route, segment, Path { hops: second })
  prove segment.is_faithful(network, route) and carries(network, route, list, segment.from)
}

pub proof fn last_segment_is_faithful(
  network: Network,
  route: Route,
  list: [Entry],
  last: Entry,
  to: Spot,
) {
  require carries(network, route, list + [last], to)
  claim ends_with_segment(network, route, list, last, to)

  spec start = route.start.router
  prove every path: Path {
    if is_permitted(network, start, list + [last], path.hops) {
      ends_with_segment(network, route, list, last, to)
    }
  } by {
    prove every cut in 0..=path.hops.size {
      if is_permitted(network, start, list, path.hops[..cut])
          and last.permits(network, end_of(start, list), path.hops[cut..]) {
        ends_with_segment(network, route, list, last, to)
      }
    } by {
      pieces_are_faithful(network, route, list, last, to, path.hops[..cut], path.hops[cut..])
    }
  }
}

proof fn path_by_first_hop(
  network: Network,
  from: RouterId,
  first: Hop,
  rest: [Hop],
  to: RouterId,
) {
  claim is_path(network, Closed {}, from, [first] + rest, to)
    == (first.from == from
      and network.has_hop(first)
      and is_path(network, Closed {}, first.to, rest, to))

  if rest.last() is some(last) {
    path_by_first_hop(network, from, first, rest[..rest.size - 1], last.from)
  }
}

// What follows the first hop of a cheapest path is cheapest, and any other such rest will do.
proof fn cheapest_by_first_hop(
  network: Network,
  first: Hop,
  rest: [Hop],
  other: [Hop],
  to: RouterId,
) {
  require is_cheapest(network, Closed {}, first.from, [first] + rest, to)
  claim is_cheapest(network, Closed {}, first.to, rest, to)
  claim if is_cheapest(network, Closed {}, first.to, other, to) {
    is_cheapest(network, Closed {}, first.from, [first] + other, to)
  }

  path_by_first_hop(network, first.from, first, rest, to)
  prove every path: Path {
    if is_path(network, Closed {}, first.to, path.hops, to) { cost_of(rest) <= cost_of(path.hops) }
  } by {
    path_by_first_hop(network, first.from, first, path.hops, to)
  }
}

// A faithful waypoint is as good as a link for its first hop, and the same waypoint from there.
pub proof fn waypoint_splits(
  network: Network,
  route: Route,
  whole: Segment,
  first: Hop,
  rest: [Hop],
) {
  require whole.entry is :waypoint(_), whole.is_faithful(network, route)
  require whole.entry.permits(network, whole.from.router, [first] + rest)
  claim whole.from.spent + first.cost <= whole.to.spent
  claim Segment { from: whole.from, entry: :link(first), to: whole.from.after(first) }.is_faithful(
    network, route,
  )
  claim Segment { ..whole, from: whole.from.after(first) }.is_faithful(network, route)
  claim whole.entry.permits(network, first.to, rest)

  includes_joined(route, whole.from.spent, [first], rest)
  path_by_first_hop(network, whole.from.router, first, rest, whole.to.router)
  cheapest_by_first_hop(network, first, rest, rest, whole.to.router)

  spec next = Spot { router: first.to, spent: whole.from.spent + first.cost }
  entries.faithful_link(network, route, Segment { from: whole.from, entry: :link(first), to: next })
  prove every path: Path {
    if whole.entry.permits(network, first.to, path.hops) { route.leads(next, path.hops, whole.to) }
  } by {
    entries.permitted_path_leads(network, route, whole, Path { hops: [first] + path.hops })
    includes_joined(route, whole.from.spent, [first], path.hops)
  }
}

pub proof fn permitted_is_path(network: Network, from: RouterId, list: [Entry], hops: [Hop]) {
  require is_permitted(network, from, list, hops)
  decreases list.size
  claim is_path(network, Closed {}, from, hops, end_of(from, list))

  if list.last() is some(last) {
    spec before = list[..list.size - 1]
    prove every cut in 0..=hops.size {
      if is_permitted(network, from, before, hops[..cut])
          and last.permits(network, end_of(from, before), hops[cut..]) {
        is_path(network, Closed {}, from, hops, last.end())
      }
    } by {
      permitted_is_path(network, from, before, hops[..cut])
      cheapest.paths_join(
        network,
        Closed {},
        from,
        hops[..cut],
        end_of(from, before),
        hops[cut..],
        last.end(),
      )
    }
  }
}

pub proof fn permitted_is_short(network: Network, from: RouterId, list: [Entry], hops: [Hop]) {
  require is_permitted(network, from, list, hops)
  decreases list.size
  claim hops.size <= list.size * network.routers.size

  if list.last() is some(last) {
    spec before = list[..list.size - 1]
    prove every cut in 0..=hops.size {
      if is_permitted(network, from, before, hops[..cut])
          and last.permits(network, end_of(from, before), hops[cut..]) {
        hops.size <= list.size * network.routers.size
      }
    } by {
      permitted_is_short(network, from, before, hops[..cut])
      if last is :waypoint(router) {
        cheapest.cheapest_is_short(network, Closed {}, end_of(from, before), hops[cut..], router)
      }
    }
  }
}
