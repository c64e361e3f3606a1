// Why after n rounds no list of up to n entries is better than those that the search has found.
part of compress

spec fn has_next_spots(
  network: Network,
  route: Route,
  reached: Reached,
  spot: Spot,
  here: Arrival,
) -> Bool {
  every segment: Segment {
    if segment.from == spot and segment.entry is :link(_) and segment.is_faithful(network, route) {
      reached.is_within(segment.to, here.size, here.links)
    }
  }
}

spec fn has_all_from(
  network: Network,
  route: Route,
  reached: Reached,
  spot: Spot,
  here: Arrival,
) -> Bool {
  every segment: Segment {
    if segment.from == spot and segment.is_faithful(network, route) {
      reached.is_within(segment.to, here.size + 1, here.links + link_count([segment.entry]))
    }
  }
}

// Whether every entry from the spot has been tried, or there's a reason to skip it.
spec fn is_settled(network: Network, route: Route, reached: Reached, spot: Spot) -> Bool {
  here = reached.by_spot.get(spot) else return false
  has_all_from(network, route, reached, spot, here)
    or has_next_spots(network, route, reached, spot, here)
    or reached.is_within(route.end, here.size + 1, here.links)
}

spec fn is_settled_below(network: Network, route: Route, reached: Reached, size: Int) -> Bool {
  every spot: Spot {
    if reached.by_spot.get(spot) is some(here) and here.size < size {
      is_settled(network, route, reached, spot)
    }
  }
}

proof fn stays_settled(
  network: Network,
  route: Route,
  before: Reached,
  after: Reached,
  size: Int,
  added: [Spot],
  spot: Spot,
) {
  require after.improves(before, size, added), is_settled(network, route, before, spot)
  require before.by_spot[spot].size < size
  claim is_settled(network, route, after, spot)
}

proof fn round_settles(
  network: Network,
  route: Route,
  before: Reached,
  after: Reached,
  size: Int,
  newest: [Spot],
  sources: [Spot],
  added: [Spot],
) {
  require is_settled_below(network, route, before, size), before.are_newest(newest, size)
  require every spot in newest {
    sources.has(spot) or is_settled(network, route, before, spot)
  }

  require after.improves(before, size + 1, added)
  require every spot in sources { is_settled(network, route, after, spot) }
  claim is_settled_below(network, route, after, size + 1)

  prove every spot: Spot {
    if after.by_spot.get(spot) is some(here) and here.size <= size {
      is_settled(network, route, after, spot)
    }
  }
}

// Whether a list with these counts that reaches the spot would be of no use.
spec fn rules_out(route: Route, reached: Reached, spot: Spot, size: Int, links: Int) -> Bool {
  reached.is_within(spot, size, links) or reached.is_within(route.end, size, links)
}

// Follows one of the segment's paths until it comes to a source.
proof fn sources_are_enough(
  network: Network,
  route: Route,
  reached: Reached,
  rounds: Int,
  size: Int,
  links: Int,
  segment: Segment,
  hops: [Hop],
) {
  require is_settled_below(network, route, reached, rounds), size < rounds
  require reached.is_within(segment.from, size, links)
  require segment.is_faithful(network, route),
    segment.entry.permits(network, segment.from.router, hops)
  decreases hops.size
  claim rules_out(route, reached, segment.to, size + 1, links + link_count([segment.entry]))

  if segment.entry is :waypoint(_)
      and has_next_spots(network, route, reached, segment.from, reached.by_spot[segment.from])
      and hops.first() is some(first) {
    forwarding.waypoint_splits(network, route, segment, first, hops[1..])
    spec next = Spot { router: first.to, spent: segment.from.spent + first.cost }
    spec rest = Segment { ..segment, from: next }
    sources_are_enough(network, route, reached, rounds, size, links, rest, hops[1..])
  }
}

proof fn no_list_is_better(
  network: Network,
  route: Route,
  reached: Reached,
  rounds: Int,
  list: [Entry],
  spot: Spot,
) {
  require is_settled_below(network, route, reached, rounds), reached.is_within(route.start, 0, 0)
  require list.size <= rounds, carries(network, route, list, spot)
  decreases list.size
  claim rules_out(route, reached, spot, list.size, link_count(list))

  if list.last() is some(last) {
    spec shorter = list[..list.size - 1]
    spec links = link_count(shorter)
    forwarding.last_segment_is_faithful(network, route, shorter, last, spot)
    prove every segment: Segment {
      every path: Path {
        if segment.to == spot
            and segment.entry == last
            and segment.is_faithful(network, route)
            and carries(network, route, shorter, segment.from)
            and segment.entry.permits(network, segment.from.router, path.hops) {
          rules_out(route, reached, spot, list.size, link_count(list))
        }
      }
    } by {
      no_list_is_better(network, route, reached, rounds, shorter, segment.from)
      if reached.is_within(segment.from, shorter.size, links) {
        sources_are_enough(network, route, reached, rounds, shorter.size, links, segment, path.hops)
      }
    }
  }
}
