// Why the search's list is faithful, and why after n rounds it has reached every spot that any list
// of n entries could.
part of compress

// Whether each spot's last segment ends there, and starts at a spot that took one entry fewer.
spec fn Reached.is_linked(self) -> Bool {
  every spot: Spot {
    if @by_spot.get(spot) is some(arrival) and arrival.last is some(last) {
      last.to == spot
        and @by_spot.get(last.from) is some(before)
        and before.size + 1 == arrival.size
    }
  }
}

spec fn Reached.is_sound(self, network: Network, route: Route, max_size: Int) -> Bool {
  @is_linked() and every spot: Spot {
    if @by_spot.get(spot) is some(arrival) {
      arrival.size <= max_size and match arrival.last {
        some(last) => last.is_faithful(network, route)
        none => spot == route.start and arrival.size == 0
      }
    }
  }
}

spec fn Reached.chain_to(self, spot: Spot) -> [Segment] {
  require @is_linked()
  decreases if @by_spot.get(spot) is some(arrival) { arrival.size } else { 0 }

  arrival = @by_spot.get(spot) else return []
  last = arrival.last else return []
  @chain_to(last.from) + [last]
}

proof fn chain_carries(network: Network, route: Route, reached: Reached, size: Int, spot: Spot) {
  require reached.is_sound(network, route, size), reached.by_spot.has(spot)
  decreases reached.by_spot[spot].size
  claim reached.chain_to(spot).size == reached.by_spot[spot].size
  claim carries(network, route, forwarding.entries_of(reached.chain_to(spot)), spot)

  if reached.by_spot[spot].last is some(last) {
    spec before = forwarding.entries_of(reached.chain_to(last.from))
    chain_carries(network, route, reached, size, last.from)
    forwarding.carries_further(network, route, before, last)
  } else {
    forwarding.empty_list_carries(network, route, spot)
  }
}

proof fn chain_is_itinerary(
  network: Network,
  route: Route,
  reached: Reached,
  size: Int,
  spot: Spot,
) {
  require reached.is_sound(network, route, size), reached.by_spot.has(spot)
  decreases reached.by_spot[spot].size
  claim is_itinerary(network, route.start, reached.chain_to(spot))
  claim last_spot(route.start, reached.chain_to(spot)) == spot

  if reached.by_spot[spot].last is some(last) {
    chain_is_itinerary(network, route, reached, size, last.from)
  }
}

spec fn Reached.has_next_spots(self, network: Network, route: Route, spot: Spot) -> Bool {
  every segment: Segment {
    if segment.from == spot and segment.entry is :link(_) and segment.is_faithful(network, route) {
      @by_spot.has(segment.to)
    }
  }
}

spec fn Reached.has_all_from(self, network: Network, route: Route, spot: Spot) -> Bool {
  every segment: Segment {
    if segment.from == spot and segment.is_faithful(network, route) { @by_spot.has(segment.to) }
  }
}

spec fn Reached.is_complete(self, network: Network, route: Route, size: Int) -> Bool {
  every list: EntryList {
    every spot: Spot {
      if list.entries.size <= size and carries(network, route, list.entries, spot) {
        @by_spot.has(spot)
      }
    }
  }
}

spec fn needs_at_least(network: Network, route: Route, size: Int) -> Bool {
  every list: EntryList {
    if carries(network, route, list.entries, route.end) { list.entries.size >= size }
  }
}

proof fn starts_complete(network: Network, route: Route, reached: Reached) {
  require reached.by_spot.has(route.start)
  claim reached.is_complete(network, route, 0)
}

// Whether a round kept the spots that it started with, and tried every entry from their edge.
spec fn is_round(network: Network, route: Route, before: Reached, after: Reached) -> Bool {
  every spot: Spot {
    if before.by_spot.has(spot) {
      after.by_spot.has(spot)
        and (before.has_next_spots(network, route, spot)
          or after.has_all_from(network, route, spot))
    }
  }
}

// Follows one of the segment's paths until it comes to the edge.
proof fn edge_is_enough(
  network: Network,
  route: Route,
  before: Reached,
  after: Reached,
  segment: Segment,
  hops: [Hop],
) {
  require is_round(network, route, before, after), before.by_spot.has(segment.from)
  require segment.is_faithful(network, route),
    segment.entry.permits(network, segment.from.router, hops)
  decreases hops.size
  claim after.by_spot.has(segment.to)

  if segment.entry is :waypoint(_)
      and before.has_next_spots(network, route, segment.from)
      and hops.first() is some(first) {
    forwarding.waypoint_splits(network, route, segment, first, hops[1..])
    spec next = Spot { router: first.to, spent: segment.from.spent + first.cost }
    edge_is_enough(network, route, before, after, Segment { ..segment, from: next }, hops[1..])
  }
}

proof fn one_more_entry(
  network: Network,
  route: Route,
  before: Reached,
  after: Reached,
  size: Int,
  shorter: EntryList,
  last: Entry,
  spot: Spot,
) {
  require is_round(network, route, before, after), before.is_complete(network, route, size)
  require shorter.entries.size <= size, carries(network, route, shorter.entries + [last], spot)
  claim after.by_spot.has(spot)

  forwarding.last_segment_is_faithful(network, route, shorter.entries, last, spot)
  prove every segment: Segment {
    if segment.is_faithful(network, route) and before.by_spot.has(segment.from) {
      after.by_spot.has(segment.to)
    }
  } by {
    prove every path: Path {
      if segment.entry.permits(network, segment.from.router, path.hops) {
        after.by_spot.has(segment.to)
      }
    } by {
      edge_is_enough(network, route, before, after, segment, path.hops)
    }
  }
}

proof fn round_is_complete(
  network: Network,
  route: Route,
  before: Reached,
  after: Reached,
  size: Int,
) {
  require size >= 0,
    is_round(network, route, before, after),
    before.is_complete(network, route, size)
  claim after.is_complete(network, route, size + 1)

  prove every list: EntryList {
    every spot: Spot {
      if list.entries.size <= size + 1 and carries(network, route, list.entries, spot) {
        after.by_spot.has(spot)
      }
    }
  } by {
    if list.entries.last() is some(last) {
      spec shorter = EntryList { entries: list.entries[..list.entries.size - 1] }
      one_more_entry(network, route, before, after, size, shorter, last, spot)
    }
  }
}
