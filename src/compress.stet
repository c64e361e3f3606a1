// Compresses a route into the shortest list of entries that forwarding follows faithfully. Among
// such lists it takes one with the fewest link entries, which drop packets if their link fails.
//
// Taking the longest entry each time isn't enough where a route has tied paths, since the entries
// may lead onto different ones. So this is a breadth-first search, which adds an entry each round.
import ./atlas { Atlas, are_usual }
import ./cheapest { CheapestPaths, Path }
import ./entries { Entry, Segment }
import ./forwarding { EntryList, carries, is_itinerary, last_spot, link_count }
import ./front { Front, faithful_is_in_reach, is_in_reach, may_lead }
import ./network { Hop, Network }
import ./route { Route, Spot }

part proofs/compress

pub data TooManyEntries { needed: Size, limit: Size }

// The best list so far that reaches a spot: its size, how many of its entries are links, and its
// last segment. The route's start has none.
data Arrival { size: Size, links: Size, last: Segment? }

type Reached { by_spot: Map<Spot, Arrival> }

// Whether the spot has a list that's shorter than `size`, or as short and with no more links.
fn Reached.has_as_good(self, spot: Spot, size: Size, links: Size) -> Bool {
  claim result == @is_within(spot, size, links)

  @by_spot.get(spot) is some(known) and (known.size, known.links) <= (size, links)
}

// Whether the route goes on from this spot to one that hasn't been reached by as good a list. The
// search can skip the others, since an entry from one of them works just as well from the next spot
// on its way.
fn Reached.is_on_edge(self, network: Network, route: Route, spot: Spot) -> Bool {
  claim result or @has_next_spots(network, route, spot, @by_spot[spot])

  here = @by_spot[spot]
  entries.links_from(network, route, spot)
    .any(segment => not @has_as_good(segment.to, here.size, here.links))
}

// The entries from a spot that could make a better list. Where thousands of tied paths meet again,
// the first spot's waypoints mostly reach all that the others' can, so those aren't looked for.
fn Reached.promising_from(
  self,
  network: Network,
  atlas: Atlas,
  route: Route,
  front: Front,
  spot: Spot,
  here: Arrival,
) -> List<Segment> {
  proved require atlas.is_for(network), @by_spot.get(spot) == here
  proved require @has_front(network, route, front, [], here.size + 1, here.links)
  claim every segment in result { segment.from == spot and segment.is_faithful(network, route) }
  claim every segment: Segment {
    if segment.from == spot and segment.is_faithful(network, route) {
      result.has(segment) or @is_within(segment.to, here.size + 1, here.links)
    }
  }

  paths = atlas.paths_from(network, spot.router)
  may_gain = front.wrong_ways.any((next, wrong_ways) => {
    may_lead(paths, spot, next, wrong_ways) and not @has_as_good(next, here.size + 1, here.links)
  })

  if may_gain { return entries.segments_from(network, route, spot, paths) }

  prove every segment: Segment {
    if segment.from == spot
        and segment.entry is :waypoint(_)
        and segment.is_faithful(network, route) {
      @is_within(segment.to, here.size + 1, here.links)
    }
  } by {
    front_is_enough(network, route, self, front, paths, here.size + 1, here.links, segment)
  }

  entries.links_from(network, route, spot)
}

// Moves the front past spots that have just been reached. This round can't make a list that beats
// `size` entries with `links` links, so only a spot that has one as good is left behind.
fn Reached.advance(
  self,
  network: Network,
  route: Route,
  edit front: Front,
  found: [Spot],
  size: Size,
  links: Size,
) {
  proved require @has_front(network, route, front, found, size, links)
  claim @has_front(network, route, front, [], size, links)

  for done, spot in found {
    if @has_as_good(spot, size, links) { front.remove(spot) }
    segments = entries.links_from(network, route, spot)
    for count, segment in segments {
      invariant @has_front(network, route, front, found[done..], size, links)
      invariant every each in segments[..count] {
        front.wrong_ways.has(each.to) or @is_within(each.to, size, links)
      }

      if not @has_as_good(segment.to, size, links) { front.add(network, route, segment.to) }
    }
  }
}

// Tries every entry from a spot, and keeps those that make a better list. It returns the spots that
// hadn't been reached.
fn Reached.extend_from(
  edit self,
  network: Network,
  atlas: Atlas,
  route: Route,
  front: Front,
  spot: Spot,
  here: Arrival,
) -> List<Spot> {
  proved require atlas.is_for(network)
  proved require @by_spot.get(spot) == here, @is_sound(network, route, here.size + 1)
  proved require @has_front(network, route, front, [], here.size + 1, here.links)
  claim @is_sound(network, route, here.size + 1) and @improves(old self, here.size + 1, result)
  claim @has_all_from(network, route, spot, here)

  var added = List<Spot>()
  segments = @promising_from(network, atlas, route, front, spot, here)
  for done, segment in segments {
    invariant @by_spot.get(spot) == here
    invariant @is_sound(network, route, here.size + 1)
    invariant @improves(old self, here.size + 1, added)
    invariant every each in segments[..done] {
      @is_within(each.to, here.size + 1, here.links + link_count([each.entry]))
    }

    links = if segment.entry is :link(_) { here.links + 1 } else { here.links }
    prove links == here.links + link_count([segment.entry])
    if @has_as_good(segment.to, here.size + 1, links) { continue }
    if not @by_spot.has(segment.to) { added.push(segment.to) }
    @by_spot[segment.to] = Arrival { size: here.size + 1, links, last: segment }
  }

  added
}

// Adds the spots that are one entry from the edge, and returns them. Their lists have this size.
fn Reached.extend(
  edit self,
  network: Network,
  atlas: Atlas,
  route: Route,
  edge: [Spot],
  size: Size,
) -> List<Spot> {
  proved require atlas.is_for(network)
  proved require @is_sound(network, route, size)
  proved require every spot in edge { @by_spot.get(spot) is some(here) and here.size + 1 == size }
  proved require @has_front(network, route, Front.new(), edge, size, 0)
  claim @is_sound(network, route, size) and @improves(old self, size, result)
  claim every spot in edge { @is_settled(network, route, spot) }

  fewest_links = edge.map(spot => @by_spot[spot].links).min() else panic("a route leads to its end")
  var added = List<Spot>(), front = Front.new()
  @advance(network, route, edit front, edge, size, fewest_links)
  for done, spot in edge {
    invariant @is_sound(network, route, size)
    invariant @improves(old self, size, added)
    invariant @has_front(network, route, front, [], size, fewest_links)
    invariant every each in edge {
      @by_spot.get(each) is some(here) and here.size + 1 == size and here.links >= fewest_links
    }

    invariant every each in edge[..done] { @is_settled(network, route, each) }

    // Once the route's end is reached, only a spot with fewer links can lead to a better list.
    here = @by_spot[spot]
    if @has_as_good(route.end, size, here.links) { continue }
    spec before = self
    found = @extend_from(network, atlas, route, front, spot, here)
    @advance(network, route, edit front, found, size, fewest_links)
    prove every each in edge[..done] { @is_settled(network, route, each) } by {
      stays_settled(network, route, before, self, size, found, each)
    }

    added.append(found)
  }

  added
}

fn Reached.list_to(self, spot: Spot) -> List<Segment> {
  claim if @is_linked() { result == @chain_to(spot) }

  var list = List<Segment>(), at = spot
  while @by_spot[at].last is some(segment) {
    invariant if @is_linked() { @chain_to(spot) == @chain_to(at) + list.reversed() }

    list.push(segment)
    at = segment.from
  }

  list.reverse()
  list
}

fn best_list(network: Network, atlas: Atlas, route: Route) -> List<Segment> {
  proved require atlas.is_for(network)
  claim carries(network, route, forwarding.entries_of(result), route.end)
  claim is_itinerary(network, route.start, result) and last_spot(route.start, result) == route.end
  claim every other: EntryList {
    if carries(network, route, other.entries, route.end) {
      (result.size, link_count(forwarding.entries_of(result)))
        <= (other.entries.size, link_count(other.entries))
    }
  }

  var reached = Reached { by_spot: Map() }, newest: List<Spot> = [route.start], size = 0
  reached.by_spot[route.start] = Arrival { size: 0, links: 0, last: none }
  while not reached.by_spot.has(route.end) {
    invariant size >= 0 and reached.is_sound(network, route, size)
    invariant reached.are_newest(newest, size)

    // Only the newest spots can still lead to a better list.
    invariant reached.is_settled_below(network, route, size)

    spec (before, last_newest) = (reached, newest)
    edge = newest.filter(spot => reached.is_on_edge(network, route, spot))
    newest = reached.extend(network, atlas, route, edge, size + 1)
    proof round_settles(network, route, before, reached, size, last_newest, edge, newest)
    size += 1
  }

  prove every other: EntryList {
    if carries(network, route, other.entries, route.end) {
      reached.is_within(route.end, other.entries.size, link_count(other.entries))
    }
  } by {
    if other.entries.size <= size {
      no_list_is_better(network, route, reached, size, other.entries, route.end)
    }
  }

  proof chain_carries(network, route, reached, size, route.end)
  proof chain_is_itinerary(network, route, reached, size, route.end)
  reached.list_to(route.end)
}

// Returns the route's best list, or fails if its first router can't hold that many entries.
pub fn compress(network: Network, atlas: Atlas, route: Route) -> List<Segment> {
  proved require atlas.is_for(network)

  // Every path that the list permits follows the whole route, and the first router can hold it.
  claim if succeeds {
    carries(network, route, forwarding.entries_of(result), route.end)
      and is_itinerary(network, route.start, result)
      and last_spot(route.start, result) == route.end
      and result.size <= network.routers[route.start.router].limit
  }

  // No faithful list is shorter, and the route is only refused if none would fit.
  claim every other: EntryList {
    if carries(network, route, other.entries, route.end) {
      if succeeds {
        result.size <= other.entries.size
      } else {
        other.entries.size > network.routers[route.start.router].limit
      }
    }
  }

  // None that's as short has fewer link entries.
  claim every other: EntryList {
    if succeeds
        and carries(network, route, other.entries, route.end)
        and other.entries.size == result.size {
      link_count(forwarding.entries_of(result)) <= link_count(other.entries)
    }
  }

  list = best_list(network, atlas, route)
  limit = network.routers[route.start.router].limit
  if list.size > limit { fail TooManyEntries { needed: list.size, limit } }
  list
}
