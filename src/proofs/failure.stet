// Why comparing each entry's cost is enough. A failure never makes an entry cheaper, so a list
// costs what its route does just if no entry goes another way.
part of failure

// Whether this is what the entry now costs, or is none because it can't be followed.
spec fn is_cost(network: Network, down: Closed, segment: Segment, cost: Int?) -> Bool {
  match cost {
    some(known) => segment.entry.has_cost(network, down, segment.from.router, known)
    none => is_stuck(network, down, segment.from.router, segment.entry)
  }
}

spec fn are_priced(network: Network, list: [Segment]) -> Bool {
  every segment in list { segment.is_priced(network) }
}

// Whether the places include all those on some cheapest path of the intact network.
spec fn has_a_path(network: Network, from: RouterId, to: RouterId, places: Set<Place>) -> Bool {
  any path: Path {
    is_cheapest(network, Closed {}, from, path.hops, to) and every hop in path.hops {
      places.has(:router(hop.from)) and places.has(:link(hop.link)) and places.has(:router(hop.to))
    }
  }
}

spec fn Usual.is_for(self, network: Network, stages: [Stage], segment: Segment) -> Bool {
  are_intact(network, segment.from.router, @intact)
    and (if @ways is some(ways) { ways.is_for(network, segment.entry.end()) } else { true })
    and (segment.entry != :waypoint(segment.to.router) or every place: Place {
      @off_limits.has(place)
        == (is_avoided(stages, segment, place)
          and not can_touch(network, Closed {}, segment, place))
    })
    and has_a_path(network, segment.from.router, segment.to.router, @first)
    and has_a_path(network, segment.from.router, segment.to.router, @second)
}

pub spec fn Baseline.is_for(self, network: Network) -> Bool {
  @usual.size == @compiled.list.size and every index, usual in @usual {
    usual.is_for(network, @compiled.stages, @compiled.list[index])
  }
}

proof fn clear_path_is_open(
  network: Network,
  down: Closed,
  from: RouterId,
  hops: [Hop],
  to: RouterId,
) {
  require is_path(network, Closed {}, from, hops, to), every hop in hops { not down.blocks(hop) }
  claim is_path(network, down, from, hops, to)

  if hops.last() is some(last) {
    clear_path_is_open(network, down, from, hops[..hops.size - 1], last.from)
  }
}

// While one of a waypoint's usual paths is open, it costs what it did, and has no new path.
proof fn open_path_keeps_cost(
  network: Network,
  down: Closed,
  stages: [Stage],
  segment: Segment,
  usual: Usual,
) {
  spec (from, to) = (segment.from.router, segment.to.router)

  require segment.is_priced(network),
    segment.entry is :waypoint(_),
    usual.is_for(network, stages, segment)
  require not (down.has_any(usual.first) and down.has_any(usual.second))

  claim segment.entry.has_cost(network, down, from, segment.to.spent - segment.from.spent)
  claim every path: Path {
    if segment.entry.permits_without(network, down, from, path.hops) {
      segment.entry.permits(network, from, path.hops)
    }
  }

  prove every path: Path {
    if is_path(network, down, from, path.hops, to) {
      is_path(network, Closed {}, from, path.hops, to)
    }
  } by {
    cheapest.path_was_open(network, down, from, path.hops, to)
  }

  prove every path: Path {
    if is_cheapest(network, Closed {}, from, path.hops, to)
        and every hop in path.hops { not down.blocks(hop) } {
      segment.entry.permits_without(network, down, from, path.hops)
        and segment.entry.permits(network, from, path.hops)
    }
  } by {
    clear_path_is_open(network, down, from, path.hops, to)
  }
}

// A path that the entry now permits costs at least what it did, and is new just if it costs more.
proof fn new_path_costs_more(network: Network, down: Closed, segment: Segment, path: Path) {
  require segment.is_priced(network)
  require segment.entry.permits_without(network, down, segment.from.router, path.hops)
  claim cost_of(path.hops) >= segment.to.spent - segment.from.spent
  claim segment.entry.permits(network, segment.from.router, path.hops)
    == (cost_of(path.hops) == segment.to.spent - segment.from.spent)

  if segment.entry is :waypoint(router) {
    cheapest.path_was_open(network, down, segment.from.router, path.hops, router)
  }
}

// Whether the segments get a packet through at this total cost, with these detours.
spec fn is_tally(
  network: Network,
  down: Closed,
  from: RouterId,
  list: [Segment],
  detours: [Segment],
  total: Int,
) -> Bool {
  spent = last_spot(Spot { router: from, spent: 0 }, list).spent
  gets_through(network, down, from, entries_of(list))
    and detours == list.filter(segment => goes_another_way(network, down, segment))
    and (if detours.is_empty() { total == spent } else { total > spent })
    and every path: Path {
      if is_permitted_without(network, down, from, entries_of(list), path.hops) {
        cost_of(path.hops) == total
          and (not detours.is_empty() or is_permitted(network, from, entries_of(list), path.hops))
      }
    }
}

proof fn tally_starts(network: Network, down: Closed, from: RouterId) {
  claim is_tally(network, down, from, [], [], 0)

  spec path = Path { hops: [] }
  prove is_permitted_without(network, down, from, entries_of([]), path.hops)
}

proof fn starts_where_entries_end(network: Network, from: RouterId, list: [Segment], index: Int) {
  require is_itinerary(network, Spot { router: from, spent: 0 }, list), 0 <= index < list.size
  claim list[index].from.router == end_of(from, entries_of(list[..index]))
  claim list[index].from == last_spot(Spot { router: from, spent: 0 }, list[..index])
  claim list[index].is_priced(network)
}

proof fn gets_further(network: Network, down: Closed, from: RouterId, list: [Entry], last: Entry) {
  require gets_through(network, down, from, list),
    not is_stuck(network, down, end_of(from, list), last)
  claim gets_through(network, down, from, list + [last])

  prove every first: Path {
    every second: Path {
      if is_permitted_without(network, down, from, list, first.hops)
          and last.permits_without(network, down, end_of(from, list), second.hops) {
        gets_through(network, down, from, list + [last])
      }
    }
  } by {
    forwarding.pieces_are_permitted(network, down, from, list, last, first.hops, second.hops)
  }
}

proof fn tally_goes_on(
  network: Network,
  down: Closed,
  from: RouterId,
  list: [Segment],
  index: Int,
  detours: [Segment],
  total: Int,
  cost: Int,
) {
  require is_itinerary(network, Spot { router: from, spent: 0 }, list), 0 <= index < list.size
  require is_tally(network, down, from, list[..index], detours, total)
  require list[index].entry.has_cost(network, down, list[index].from.router, cost)
  claim is_tally(
    network,
    down,
    from,
    list[..index + 1],
    if list[index].from.spent + cost == list[index].to.spent {
      detours
    } else {
      detours + [list[index]]
    },
    total + cost,
  )

  spec last = list[index]
  spec before = entries_of(list[..index])
  spec is_same = last.from.spent + cost == last.to.spent
  starts_where_entries_end(network, from, list, index)
  gets_further(network, down, from, before, last.entry)

  prove every path: Path {
    if last.entry.permits_without(network, down, last.from.router, path.hops) {
      last.from.spent + cost >= last.to.spent
        and last.entry.permits(network, last.from.router, path.hops) == is_same
    }
  } by {
    new_path_costs_more(network, down, last, path)
  }

  prove every path: Path {
    if is_permitted_without(network, down, from, before + [last.entry], path.hops) {
      cost_of(path.hops) == total + cost
        and (not (detours.is_empty() and is_same)
          or is_permitted(network, from, before + [last.entry], path.hops))
    }
  }
}

proof fn nothing_passes(
  network: Network,
  down: Closed,
  from: RouterId,
  list: [Entry],
  index: Int,
  hops: [Hop],
) {
  require 0 <= index < list.size, is_stuck(network, down, end_of(from, list[..index]), list[index])
  decreases list.size
  claim not is_permitted_without(network, down, from, list, hops)

  spec earlier = list[..list.size - 1]
  if index < earlier.size {
    prove every cut in 0..=hops.size {
      not is_permitted_without(network, down, from, earlier, hops[..cut])
    } by {
      nothing_passes(network, down, from, earlier, index, hops[..cut])
    }
  }
}

proof fn stuck_entry_drops(
  network: Network,
  down: Closed,
  wanted: Wanted,
  list: [Segment],
  index: Int,
  detours: [Segment],
  total: Int,
) {
  require is_itinerary(network, Spot { router: wanted.from, spent: 0 }, list),
    0 <= index < list.size
  require is_tally(network, down, wanted.from, list[..index], detours, total)
  require is_stuck(network, down, list[index].from.router, list[index].entry)
  claim Fate.dropped(list[index]).is_true(network, down, wanted, list)

  prove every path: Path {
    not is_permitted_without(network, down, wanted.from, entries_of(list), path.hops)
  } by {
    nothing_passes(network, down, wanted.from, entries_of(list), index, path.hops)
  }
}
