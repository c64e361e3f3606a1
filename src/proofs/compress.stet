// Why the search's list is faithful, and why after n rounds no list of up to n entries is better
// than those that it has found.
part of compress

// Whether each spot's last segment ends there, and starts at a spot that took one entry fewer.
spec fn Reached.is_linked(self) -> Bool {
  every spot: Spot {
    if @by_spot.get(spot) is some(arrival) and arrival.last is some(last) {
      last.to == spot
        and @by_spot.get(last.from) is some(before)
        and before.size + 1 == arrival.size
        and before.links + link_count([last.entry]) == arrival.links
    }
  }
}

spec fn Reached.is_sound(self, network: Network, route: Route, max_size: Int) -> Bool {
  @is_linked() and every spot: Spot {
    if @by_spot.get(spot) is some(arrival) {
      arrival.size <= max_size and match arrival.last {
        some(last) => last.is_faithful(network, route)
        none => spot == route.start and arrival.size == 0 and arrival.links == 0
      }
    }
  }
}

spec fn Reached.chain_to(self, spot: Spot) -> [Segment] {
  require @is_linked()
  decreases if @by_spot.get(spot) is some(arrival) { arrival.size } else { 0 }

  arrival = @by_spot.get(spot) else return []
  last = arrival.last else return []
  @chain_to(last.from) + [last]
}

proof fn chain_carries(network: Network, route: Route, reached: Reached, size: Int, spot: Spot) {
  require reached.is_sound(network, route, size), reached.by_spot.has(spot)
  decreases reached.by_spot[spot].size
  claim reached.chain_to(spot).size == reached.by_spot[spot].size
  claim link_count(forwarding.entries_of(reached.chain_to(spot))) == reached.by_spot[spot].links
  claim carries(network, route, forwarding.entries_of(reached.chain_to(spot)), spot)

  if reached.by_spot[spot].last is some(last) {
    spec before = forwarding.entries_of(reached.chain_to(last.from))
    chain_carries(network, route, reached, size, last.from)
    forwarding.carries_further(network, route, before, last)
  } else {
    forwarding.empty_list_carries(network, route, spot)
  }
}

proof fn chain_is_itinerary(
  network: Network,
  route: Route,
  reached: Reached,
  size: Int,
  spot: Spot,
) {
  require reached.is_sound(network, route, size), reached.by_spot.has(spot)
  decreases reached.by_spot[spot].size
  claim is_itinerary(network, route.start, reached.chain_to(spot))
  claim last_spot(route.start, reached.chain_to(spot)) == spot

  if reached.by_spot[spot].last is some(last) {
    chain_is_itinerary(network, route, reached, size, last.from)
  }
}

spec fn Reached.is_within(self, spot: Spot, size: Int, links: Int) -> Bool {
  @by_spot.get(spot) is some(known)
    and (known.size < size or (known.size == size and known.links <= links))
}

spec fn Reached.has_next_spots(
  self,
  network: Network,
  route: Route,
  spot: Spot,
  here: Arrival,
) -> Bool {
  every segment: Segment {
    if segment.from == spot and segment.entry is :link(_) and segment.is_faithful(network, route) {
      @is_within(segment.to, here.size, here.links)
    }
  }
}

spec fn Reached.has_all_from(
  self,
  network: Network,
  route: Route,
  spot: Spot,
  here: Arrival,
) -> Bool {
  every segment: Segment {
    if segment.from == spot and segment.is_faithful(network, route) {
      @is_within(segment.to, here.size + 1, here.links + link_count([segment.entry]))
    }
  }
}

// Whether every entry from the spot has been tried, or there's a reason to skip it.
spec fn Reached.is_settled(self, network: Network, route: Route, spot: Spot) -> Bool {
  here = @by_spot.get(spot) else return false
  @has_all_from(network, route, spot, here)
    or @has_next_spots(network, route, spot, here)
    or @is_within(route.end, here.size + 1, here.links)
}

spec fn Reached.is_settled_below(self, network: Network, route: Route, size: Int) -> Bool {
  every spot: Spot {
    if @by_spot.get(spot) is some(here) and here.size < size { @is_settled(network, route, spot) }
  }
}

spec fn Reached.are_newest(self, spots: [Spot], size: Int) -> Bool {
  every spot: Spot {
    spots.has(spot) == (@by_spot.get(spot) is some(here) and here.size == size)
  }
}

// Whether only lists of this size are new. They reach the added spots, or replace lists of the same
// size that had more links.
spec fn Reached.improves(self, before: Reached, size: Int, added: [Spot]) -> Bool {
  every spot: Spot {
    if @by_spot.get(spot) is some(now) {
      if before.by_spot.get(spot) is some(was) {
        not added.has(spot)
          and (now == was or (now.size == size and was.size == size and now.links < was.links))
      } else {
        added.has(spot) and now.size == size
      }
    } else {
      not before.by_spot.has(spot) and not added.has(spot)
    }
  }
}

proof fn stays_settled(
  network: Network,
  route: Route,
  before: Reached,
  after: Reached,
  size: Int,
  added: [Spot],
  spot: Spot,
) {
  require after.improves(before, size, added), before.is_settled(network, route, spot)
  require before.by_spot[spot].size < size
  claim after.is_settled(network, route, spot)
}

proof fn round_settles(
  network: Network,
  route: Route,
  before: Reached,
  after: Reached,
  size: Int,
  newest: [Spot],
  edge: [Spot],
  added: [Spot],
) {
  require before.is_settled_below(network, route, size), before.are_newest(newest, size)
  require every spot in newest { edge.has(spot) or before.is_settled(network, route, spot) }
  require after.improves(before, size + 1, added)
  require every spot in edge { after.is_settled(network, route, spot) }
  claim after.is_settled_below(network, route, size + 1)

  prove every spot: Spot {
    if after.by_spot.get(spot) is some(here) and here.size <= size {
      after.is_settled(network, route, spot)
    }
  }
}

// Whether a list with these counts that reaches the spot would be of no use.
spec fn Reached.rules_out(self, route: Route, spot: Spot, size: Int, links: Int) -> Bool {
  @is_within(spot, size, links) or @is_within(route.end, size, links)
}

// Follows one of the segment's paths until it comes to the edge.
proof fn edge_is_enough(
  network: Network,
  route: Route,
  reached: Reached,
  rounds: Int,
  size: Int,
  links: Int,
  segment: Segment,
  hops: [Hop],
) {
  require reached.is_settled_below(network, route, rounds), size < rounds
  require reached.is_within(segment.from, size, links)
  require segment.is_faithful(network, route),
    segment.entry.permits(network, segment.from.router, hops)
  decreases hops.size
  claim reached.rules_out(route, segment.to, size + 1, links + link_count([segment.entry]))

  if segment.entry is :waypoint(_)
      and reached.has_next_spots(network, route, segment.from, reached.by_spot[segment.from])
      and hops.first() is some(first) {
    forwarding.waypoint_splits(network, route, segment, first, hops[1..])
    spec next = Spot { router: first.to, spent: segment.from.spent + first.cost }
    spec rest = Segment { ..segment, from: next }
    edge_is_enough(network, route, reached, rounds, size, links, rest, hops[1..])
  }
}

proof fn no_list_is_better(
  network: Network,
  route: Route,
  reached: Reached,
  rounds: Int,
  list: [Entry],
  spot: Spot,
) {
  require reached.is_settled_below(network, route, rounds), reached.is_within(route.start, 0, 0)
  require list.size <= rounds, carries(network, route, list, spot)
  decreases list.size
  claim reached.rules_out(route, spot, list.size, link_count(list))

  if list.last() is some(last) {
    spec shorter = list[..list.size - 1]
    spec links = link_count(shorter)
    forwarding.last_segment_is_faithful(network, route, shorter, last, spot)
    prove every segment: Segment {
      every path: Path {
        if segment.to == spot
            and segment.entry == last
            and segment.is_faithful(network, route)
            and carries(network, route, shorter, segment.from)
            and segment.entry.permits(network, segment.from.router, path.hops) {
          reached.rules_out(route, spot, list.size, link_count(list))
        }
      }
    } by {
      no_list_is_better(network, route, reached, rounds, shorter, segment.from)
      if reached.is_within(segment.from, shorter.size, links) {
        edge_is_enough(network, route, reached, rounds, shorter.size, links, segment, path.hops)
      }
    }
  }
}

// Whether each link from the spot leads to the front, or to a spot that has a list this good.
spec fn Reached.is_behind(
  self,
  network: Network,
  route: Route,
  front: Front,
  spot: Spot,
  size: Int,
  links: Int,
) -> Bool {
  every segment: Segment {
    if segment.from == spot and segment.entry is :link(_) and segment.is_faithful(network, route) {
      front.wrong_ways.has(segment.to) or @is_within(segment.to, size, links)
    }
  }
}

// Whether that's so of every spot that's been reached, apart from the newest.
spec fn Reached.has_front(
  self,
  network: Network,
  route: Route,
  front: Front,
  newest: [Spot],
  size: Int,
  links: Int,
) -> Bool {
  front.is_for(network, route) and every spot: Spot {
    if @by_spot.has(spot) and not newest.has(spot) {
      @is_behind(network, route, front, spot, size, links)
    }
  }
}

// On the way to a waypoint, the first spot without a list this good would be on the front.
proof fn front_is_enough(
  network: Network,
  route: Route,
  reached: Reached,
  front: Front,
  paths: CheapestPaths,
  size: Int,
  links: Int,
  segment: Segment,
) {
  require reached.has_front(network, route, front, [], size, links)
  require reached.is_within(segment.from, size, links),
    are_usual(network, segment.from.router, paths)
  require every next, wrong_ways in front.wrong_ways {
    not is_in_reach(paths, segment.from, next, wrong_ways) or reached.is_within(next, size, links)
  }

  require segment.entry is :waypoint(_), segment.is_faithful(network, route)
  decreases segment.to.spent - segment.from.spent
  claim reached.is_within(segment.to, size, links)

  if front.wrong_ways.has(segment.to) {
    faithful_is_in_reach(network, route, front, paths, segment)
  } else if segment.to != segment.from {
    entries.waypoint_ends_with_link(network, route, paths, segment)
    prove every last: Segment {
      if segment.from.spent <= last.from.spent < segment.to.spent
          and Segment {
            from: segment.from,
            entry: :waypoint(last.from.router),
            to: last.from,
          }.is_faithful(network, route) {
        reached.is_within(last.from, size, links)
      }
    } by {
      front_is_enough(network, route, reached, front, paths, size, links, Segment {
        from: segment.from,
        entry: :waypoint(last.from.router),
        to: last.from,
      })
    }
  }
}
