// Why a list can be made to stop anywhere along one of its paths, without growing. The entry that
// passes that place is replaced by a waypoint for it, and the later ones are dropped.
part of forwarding

// All the paths that a list permits cost the same.
pub proof fn permitted_costs_match(
  network: Network,
  from: RouterId,
  list: [Entry],
  one: [Hop],
  other: [Hop],
) {
  require is_permitted(network, from, list, one), is_permitted(network, from, list, other)
  decreases list.size
  claim cost_of(one) == cost_of(other)

  if list.last() is some(last) {
    spec before = list[..list.size - 1]
    spec at = end_of(from, before)
    prove every cut in 0..=one.size {
      every other_cut in 0..=other.size {
        if is_permitted(network, from, before, one[..cut])
            and last.permits(network, at, one[cut..])
            and is_permitted(network, from, before, other[..other_cut])
            and last.permits(network, at, other[other_cut..]) {
          cost_of(one) == cost_of(other)
        }
      }
    } by {
      permitted_costs_match(network, from, before, one[..cut], other[..other_cut])
    }
  }
}

// Whether `short` is no longer than `list` and permits `first`, and `list` permits each path of
// `short` if `rest` comes after it.
pub spec fn stops_before(
  network: Network,
  from: RouterId,
  short: [Entry],
  list: [Entry],
  first: [Hop],
  rest: [Hop],
) -> Bool {
  short.size <= list.size and is_permitted(network, from, short, first) and every path: Path {
    if is_permitted(network, from, short, path.hops) {
      is_permitted(network, from, list, path.hops + rest)
    }
  }
}

proof fn path_splits(network: Network, from: RouterId, first: [Hop], rest: [Hop], to: RouterId) {
  require is_path(network, Closed {}, from, first + rest, to), first.size > 0
  claim is_path(network, Closed {}, from, first, first[first.size - 1].to)
  claim is_path(network, Closed {}, first[first.size - 1].to, rest, to)

  if rest.last() is some(last) {
    path_splits(network, from, first, rest[..rest.size - 1], last.from)
  }
}

// The start of a cheapest path is cheapest, and any other such start will do.
proof fn cheapest_by_start(
  network: Network,
  from: RouterId,
  first: [Hop],
  other: [Hop],
  rest: [Hop],
  to: RouterId,
) {
  require is_cheapest(network, Closed {}, from, first + rest, to), first.size > 0

  spec middle = first[first.size - 1].to
  claim is_cheapest(network, Closed {}, from, first, middle)
  claim if is_cheapest(network, Closed {}, from, other, middle) {
    is_cheapest(network, Closed {}, from, other + rest, to)
  }

  path_splits(network, from, first, rest, to)
  prove every path: Path {
    if is_path(network, Closed {}, from, path.hops, middle) { cost_of(first) <= cost_of(path.hops) }
  } by {
    cheapest.paths_join(network, Closed {}, from, path.hops, middle, rest, to)
  }

  if is_cheapest(network, Closed {}, from, other, middle) {
    cheapest.paths_join(network, Closed {}, from, other, middle, rest, to)
  }
}

// The place to stop is partway through the last entry, which is a waypoint.
proof fn stops_in_last_entry(
  network: Network,
  from: RouterId,
  before: [Entry],
  to: RouterId,
  earlier: [Hop],
  first: [Hop],
  rest: [Hop],
) {
  require is_permitted(network, from, before, earlier), first.size > 0
  require is_cheapest(network, Closed {}, end_of(from, before), first + rest, to)

  spec stop = Entry.waypoint(first[first.size - 1].to)
  claim stops_before(
    network,
    from,
    before + [stop],
    before + [:waypoint(to)],
    earlier + first,
    rest,
  )

  spec at = end_of(from, before)
  cheapest_by_start(network, at, first, first, rest, to)
  pieces_are_permitted(network, Closed {}, from, before, stop, earlier, first)
  prove every path: Path {
    if is_permitted(network, from, before + [stop], path.hops) {
      is_permitted(network, from, before + [:waypoint(to)], path.hops + rest)
    }
  } by {
    prove every cut in 0..=path.hops.size {
      if is_permitted(network, from, before, path.hops[..cut])
          and stop.permits(network, at, path.hops[cut..]) {
        is_permitted(network, from, before + [:waypoint(to)], path.hops + rest)
      }
    } by {
      cheapest_by_start(network, at, first, path.hops[cut..], rest, to)
    }
  }
}

// The place to stop comes before the last entry, whose hops are `later`.
proof fn stops_earlier(
  network: Network,
  from: RouterId,
  short: [Entry],
  before: [Entry],
  last: Entry,
  first: [Hop],
  rest: [Hop],
  later: [Hop],
) {
  require stops_before(network, from, short, before, first, rest)
  require last.permits(network, end_of(from, before), later)
  claim stops_before(network, from, short, before + [last], first, rest + later)

  prove every path: Path {
    if is_permitted(network, from, short, path.hops) {
      is_permitted(network, from, before + [last], path.hops + (rest + later))
    }
  } by {
    pieces_are_permitted(network, Closed {}, from, before, last, path.hops + rest, later)
  }
}

pub spec fn can_stop(
  network: Network,
  from: RouterId,
  list: [Entry],
  hops: [Hop],
  end: Int,
) -> Bool {
  0 <= end <= hops.size and any short: EntryList {
    stops_before(network, from, short.entries, list, hops[..end], hops[end..])
  }
}

pub proof fn list_can_stop(network: Network, from: RouterId, list: [Entry], hops: [Hop], end: Int) {
  require is_permitted(network, from, list, hops), 0 <= end <= hops.size
  decreases list.size
  claim can_stop(network, from, list, hops, end)

  // At the end of the path, the list itself will do.
  if end < hops.size and list.last() is some(last) {
    spec before = list[..list.size - 1]
    prove every cut in 0..=hops.size {
      if is_permitted(network, from, before, hops[..cut])
          and last.permits(network, end_of(from, before), hops[cut..]) {
        can_stop(network, from, list, hops, end)
      }
    } by {
      if end <= cut {
        list_can_stop(network, from, before, hops[..cut], end)
        prove every short: EntryList {
          if stops_before(
            network,
            from,
            short.entries,
            before,
            hops[..cut][..end],
            hops[..cut][end..],
          ) {
            stops_before(network, from, short.entries, list, hops[..end], hops[end..])
          }
        } by {
          stops_earlier(
            network,
            from,
            short.entries,
            before,
            last,
            hops[..cut][..end],
            hops[..cut][end..],
            hops[cut..],
          )
        }
      } else if last is :waypoint(to) {
        stops_in_last_entry(network, from, before, to, hops[..cut], hops[cut..end], hops[end..])
      }
    }
  }
}
