// Compresses a route into the shortest list of entries that forwarding follows faithfully.
//
// Taking the longest entry each time isn't enough where a route has tied paths, since the entries
// may lead onto different ones. So this is a breadth-first search, which adds an entry each round.
import ./entries { Segment }
import ./network { Network }
import ./route { Route, Spot }

pub data TooManyEntries { needed: Size, limit: Size }

// The spots that some list reaches, each with the last segment of a shortest such list. The route's
// start has none.
type Reached { by_spot: Map<Spot, Segment?> }

// Whether the route goes on from this spot to one that hasn't been reached. The search can skip the
// others, since an entry from one of them works just as well from the next spot on its way.
fn Reached.is_on_edge(self, network: Network, route: Route, spot: Spot) -> Bool {
  route.exits(network, spot).any(hop => not @by_spot.has(spot.after(hop)))
}

// Adds the spots that are one entry from the edge, and returns them. It stops at the route's end.
fn Reached.extend(edit self, network: Network, route: Route, edge: [Spot]) -> List<Spot> {
  var added = List<Spot>()
  for spot in edge {
    for segment in entries.segments_from(network, route, spot) {
      if @by_spot.has(segment.to) { continue }
      @by_spot[segment.to] = segment
      added.push(segment.to)
    }

    if @by_spot.has(route.end) { break }
  }

  added
}

fn Reached.list_to(self, spot: Spot) -> List<Segment> {
  var list = List<Segment>(), at = spot
  while @by_spot[at] is some(segment) {
    list.push(segment)
    at = segment.from
  }

  list.reverse()
  list
}

fn shortest_list(network: Network, route: Route) -> List<Segment> {
  var reached = Reached { by_spot: Map() }, newest: List<Spot> = [route.start]
  reached.by_spot[route.start] = none
  while not reached.by_spot.has(route.end) {
    edge = newest.filter(spot => reached.is_on_edge(network, route, spot))
    if edge.is_empty() { panic("a route leads to its end") }
    newest = reached.extend(network, route, edge)
  }

  reached.list_to(route.end)
}

// Returns the route's shortest list, or fails if its first router can't hold that many entries.
pub fn compress(network: Network, route: Route) -> List<Segment> {
  list = shortest_list(network, route)
  limit = network.routers[route.start.router].limit
  if list.size > limit { fail TooManyEntries { needed: list.size, limit } }
  list
}
