// Compresses a route into the shortest list of entries that forwarding follows faithfully. Among
// such lists it takes one with the fewest link entries, which drop packets if their link fails.
//
// Taking the longest entry each time isn't enough where a route has tied paths, since the entries
// may lead onto different ones. So this is a breadth-first search, which adds an entry each round.
// A round skips most of its work with the help of two sets of spots:
//
// - Its *sources* are where its entries start. They've been reached, by the round before, and the
//   route goes on from each to a spot that has no list as good. They're fixed for the round.
// - Its *front* is how far a waypoint has to get, to be of any use. Those spots lie one hop past
//   the ones that have been reached, and the round could still give them a better list. It moves on
//   after each source. Where thousands of tied paths meet again, the first source's waypoints
//   mostly reach all that the others' can, and the front shows that quickly. front.stet has its
//   rules.
import ./atlas { Atlas }
import ./cheapest { Path }
import ./entries { Entry, Segment }
import ./forwarding { EntryList, carries, is_itinerary, last_spot, link_count }
import ./front { Front }
import ./network { Hop, Network }
import ./reached { Arrival, Reached, chain_carries, chain_is_itinerary }
import ./route { Route, Spot }

part proofs/compress

pub data TooManyEntries { needed: Size, limit: Size }

// Whether the route goes on from this spot to one that hasn't been reached by as good a list. The
// search can skip the others, since an entry from one of them works just as well from the next spot
// on its way.
fn is_source(network: Network, route: Route, reached: Reached, spot: Spot) -> Bool {
  claim result or has_next_spots(network, route, reached, spot, reached.by_spot[spot])

  here = reached.by_spot[spot]
  entries.links_from(network, route, spot)
    .any(segment => not reached.has_as_good(segment.to, here.size, here.links))
}

// Tries those of a source's entries that the front doesn't rule out, and keeps each that makes a
// better list. It returns the spots that hadn't been reached.
fn try_source(
  network: Network,
  atlas: Atlas,
  route: Route,
  edit reached: Reached,
  front: Front,
  source: Spot,
  here: Arrival,
) -> List<Spot> {
  proved require atlas.is_for(network)
  proved require reached.by_spot.get(source) == here,
    reached.is_sound(network, route, here.size + 1)
  proved require front.is_ahead_of(network, route, reached, []), front.is_round_of(here)
  claim reached.is_sound(network, route, here.size + 1)
    and reached.improves(old reached, here.size + 1, result)
  claim has_all_from(network, route, reached, source, here)

  var added = List<Spot>()
  paths = atlas.paths_from(network, source.router)
  segments = front.promising_from(network, route, reached, paths, source, here)
  for done, segment in segments {
    invariant reached.by_spot.get(source) == here
    invariant reached.is_sound(network, route, here.size + 1)
    invariant reached.improves(old reached, here.size + 1, added)
    invariant every each in segments[..done] {
      reached.is_within(each.to, here.size + 1, here.links + link_count([each.entry]))
    }

    links = if segment.entry is :link(_) { here.links + 1 } else { here.links }
    prove links == here.links + link_count([segment.entry])
    if reached.has_as_good(segment.to, here.size + 1, links) { continue }
    if not reached.by_spot.has(segment.to) { added.push(segment.to) }
    reached.by_spot[segment.to] = Arrival { size: here.size + 1, links, last: segment }
  }

  added
}

// Adds the spots that are one entry from a source, and returns them. Their lists have this size.
fn run_round(
  network: Network,
  atlas: Atlas,
  route: Route,
  edit reached: Reached,
  sources: [Spot],
  size: Size,
) -> List<Spot> {
  proved require atlas.is_for(network)
  proved require reached.is_sound(network, route, size)
  proved require every spot in sources {
    reached.by_spot.get(spot) is some(here) and here.size + 1 == size
  }

  proved require Front.new(size, 0).is_ahead_of(network, route, reached, sources)
  claim reached.is_sound(network, route, size) and reached.improves(old reached, size, result)
  claim every spot in sources { is_settled(network, route, reached, spot) }

  fewest_links =
    sources.map(spot => reached.by_spot[spot].links).min() else panic("a route leads to its end")
  var added = List<Spot>(), front = Front.new(size, fewest_links)
  front.advance(network, route, reached, sources)
  for done, source in sources {
    // Every list so far is faithful.
    invariant reached.is_sound(network, route, size)
    invariant reached.improves(old reached, size, added)

    // The front has moved past every spot that's been reached.
    invariant front.size == size and front.is_ahead_of(network, route, reached, [])
    invariant every each in sources {
      reached.by_spot.get(each) is some(here) and front.is_round_of(here)
    }

    invariant every each in sources[..done] { is_settled(network, route, reached, each) }

    // Once the route's end is reached, only a source with fewer links can lead to a better list.
    here = reached.by_spot[source]
    if reached.has_as_good(route.end, size, here.links) { continue }
    spec before = reached
    found = try_source(network, atlas, route, edit reached, front, source, here)
    front.advance(network, route, reached, found)
    prove every each in sources[..done] { is_settled(network, route, reached, each) } by {
      stays_settled(network, route, before, reached, size, found, each)
    }

    added.append(found)
  }

  added
}

fn best_list(network: Network, atlas: Atlas, route: Route) -> List<Segment> {
  proved require atlas.is_for(network)
  claim carries(network, route, forwarding.entries_of(result), route.end)
  claim is_itinerary(network, route.start, result) and last_spot(route.start, result) == route.end
  claim every other: EntryList {
    if carries(network, route, other.entries, route.end) {
      (result.size, link_count(forwarding.entries_of(result)))
        <= (other.entries.size, link_count(other.entries))
    }
  }

  var reached = Reached { by_spot: Map() }, newest: List<Spot> = [route.start], size = 0
  reached.by_spot[route.start] = Arrival { size: 0, links: 0, last: none }
  while not reached.by_spot.has(route.end) {
    invariant size >= 0 and reached.is_sound(network, route, size)
    invariant reached.are_newest(newest, size)

    // Only the newest spots can still lead to a better list.
    invariant is_settled_below(network, route, reached, size)

    spec (before, last_newest) = (reached, newest)
    sources = newest.filter(spot => is_source(network, route, reached, spot))
    newest = run_round(network, atlas, route, edit reached, sources, size + 1)
    proof round_settles(network, route, before, reached, size, last_newest, sources, newest)
    size += 1
  }

  prove every other: EntryList {
    if carries(network, route, other.entries, route.end) {
      reached.is_within(route.end, other.entries.size, link_count(other.entries))
    }
  } by {
    if other.entries.size <= size {
      no_list_is_better(network, route, reached, size, other.entries, route.end)
    }
  }

  proof chain_carries(network, route, reached, size, route.end)
  proof chain_is_itinerary(network, route, reached, size, route.end)
  reached.list_to(route.end)
}

// Returns the route's best list, or fails if its first router can't hold that many entries.
pub fn compress(network: Network, atlas: Atlas, route: Route) -> List<Segment> {
  proved require atlas.is_for(network)

  // Every path that the list permits follows the whole route, and the first router can hold it.
  claim if succeeds {
    carries(network, route, forwarding.entries_of(result), route.end)
      and is_itinerary(network, route.start, result)
      and last_spot(route.start, result) == route.end
      and result.size <= network.routers[route.start.router].limit
  }

  // No faithful list is shorter, and the route is only refused if none would fit.
  claim every other: EntryList {
    if carries(network, route, other.entries, route.end) {
      if succeeds {
        result.size <= other.entries.size
      } else {
        other.entries.size > network.routers[route.start.router].limit
      }
    }
  }

  // None that's as short has fewer link entries.
  claim every other: EntryList {
    if succeeds
        and carries(network, route, other.entries, route.end)
        and other.entries.size == result.size {
      link_count(forwarding.entries_of(result)) <= link_count(other.entries)
    }
  }

  list = best_list(network, atlas, route)
  limit = network.routers[route.start.router].limit
  if list.size > limit { fail TooManyEntries { needed: list.size, limit } }
  list
}
