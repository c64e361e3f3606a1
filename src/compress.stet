// Compresses a route into the shortest list of entries that forwarding follows faithfully.
//
// Taking the longest entry each time isn't enough where a route has tied paths, since the entries
// may lead onto different ones. So this is a breadth-first search, which adds an entry each round.
import ./cheapest { Path }
import ./entries { Entry, Segment }
import ./forwarding { EntryList, carries, is_itinerary, last_spot }
import ./network { Hop, Network }
import ./route { Route, Spot }

part proofs/compress

pub data TooManyEntries { needed: Size, limit: Size }

// The size of a shortest list that reaches a spot, and its last segment. The route's start has
// none.
data Arrival { size: Size, last: Segment? }

type Reached { by_spot: Map<Spot, Arrival> }

// Whether the route goes on from this spot to one that hasn't been reached. The search can skip the
// others, since an entry from one of them works just as well from the next spot on its way.
fn Reached.is_on_edge(self, network: Network, route: Route, spot: Spot) -> Bool {
  claim result or @has_next_spots(network, route, spot)

  entries.links_from(network, route, spot).any(segment => not @by_spot.has(segment.to))
}

// Adds the spots that are one entry from the edge, and returns them. It stops at the route's end.
fn Reached.extend(
  edit self,
  network: Network,
  route: Route,
  edge: [Spot],
  size: Size,
) -> List<Spot> {
  proved require @is_sound(network, route, size)
  proved require every spot in edge { @by_spot.get(spot) is some(arrival) and arrival.size < size }
  claim @is_sound(network, route, size)
  claim every spot: Spot {
    @by_spot.has(spot) == ((old self).by_spot.has(spot) or result.has(spot))
  }

  claim @by_spot.has(route.end) or every spot in edge { @has_all_from(network, route, spot) }

  var added = List<Spot>()
  for done, spot in edge {
    invariant @is_sound(network, route, size)
    invariant every each in edge { @by_spot.get(each) is some(arrival) and arrival.size < size }
    invariant every each: Spot {
      @by_spot.has(each) == ((old self).by_spot.has(each) or added.has(each))
    }

    invariant every each in edge[..done] { @has_all_from(network, route, each) }

    segments = entries.segments_from(network, route, spot)
    for index, segment in segments {
      invariant @is_sound(network, route, size)
      invariant every each in edge { @by_spot.get(each) is some(arrival) and arrival.size < size }
      invariant every each: Spot {
        @by_spot.has(each) == ((old self).by_spot.has(each) or added.has(each))
      }

      invariant every each in edge[..done] { @has_all_from(network, route, each) }
      invariant every each in segments[..index] { @by_spot.has(each.to) }

      if @by_spot.has(segment.to) { continue }
      @by_spot[segment.to] = Arrival { size: @by_spot[spot].size + 1, last: segment }
      added.push(segment.to)
    }

    if @by_spot.has(route.end) { break }
  }

  added
}

fn Reached.list_to(self, spot: Spot) -> List<Segment> {
  claim if @is_linked() { result == @chain_to(spot) }

  var list = List<Segment>(), at = spot
  while @by_spot[at].last is some(segment) {
    invariant if @is_linked() { @chain_to(spot) == @chain_to(at) + list.reversed() }

    list.push(segment)
    at = segment.from
  }

  list.reverse()
  list
}

fn shortest_list(network: Network, route: Route) -> List<Segment> {
  claim carries(network, route, forwarding.entries_of(result), route.end)
  claim is_itinerary(network, route.start, result) and last_spot(route.start, result) == route.end
  claim every other: EntryList {
    if carries(network, route, other.entries, route.end) { result.size <= other.entries.size }
  }

  var reached = Reached { by_spot: Map() }, newest: List<Spot> = [route.start], size = 0
  reached.by_spot[route.start] = Arrival { size: 0, last: none }
  proof starts_complete(network, route, reached)
  while not reached.by_spot.has(route.end) {
    invariant size >= 0 and reached.is_sound(network, route, size)
    invariant every spot in newest { reached.by_spot.has(spot) }
    invariant needs_at_least(network, route, size)
    invariant reached.by_spot.has(route.end) or reached.is_complete(network, route, size)
    invariant reached.by_spot.has(route.end) or every spot: Spot {
      if reached.by_spot.has(spot) {
        newest.has(spot) or reached.has_next_spots(network, route, spot)
      }
    }

    spec before = reached
    edge = newest.filter(spot => reached.is_on_edge(network, route, spot))
    if edge.is_empty() { panic("a route leads to its end") }
    newest = reached.extend(network, route, edge, size + 1)
    proof if not reached.by_spot.has(route.end) {
      round_is_complete(network, route, before, reached, size)
    }

    size += 1
  }

  proof chain_carries(network, route, reached, size, route.end)
  proof chain_is_itinerary(network, route, reached, size, route.end)
  reached.list_to(route.end)
}

// Returns the route's shortest list, or fails if its first router can't hold that many entries.
pub fn compress(network: Network, route: Route) -> List<Segment> {
  // Every path that the list permits follows the whole route, and the first router can hold it.
  claim if succeeds {
    carries(network, route, forwarding.entries_of(result), route.end)
      and is_itinerary(network, route.start, result)
      and last_spot(route.start, result) == route.end
      and result.size <= network.routers[route.start.router].limit
  }

  // No faithful list is shorter, and the route is only refused if none would fit.
  claim every other: EntryList {
    if carries(network, route, other.entries, route.end) {
      if succeeds {
        result.size <= other.entries.size
      } else {
        other.entries.size > network.routers[route.start.router].limit
      }
    }
  }

  list = shortest_list(network, route)
  limit = network.routers[route.start.router].limit
  if list.size > limit { fail TooManyEntries { needed: list.size, limit } }
  list
}
