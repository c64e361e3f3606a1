// The rules for the front of a round in the search for a list. compress.stet says what it's for.
//
// - A spot joins it once a hop of the route leads there from a spot that's been reached.
// - A spot leaves it, or never joins, once it has a list that the round can't beat.
// - A waypoint can only make a better list by way of a spot on the front. So a source's waypoints
//   aren't looked for unless one may lead to such a spot, and improve on its list.
import ./cheapest { CheapestPaths, are_intact }
import ./entries { Segment }
import ./network { Hop, Network }
import ./reached { Arrival, Reached }
import ./route { Route, Spot }

part proofs/front

pub type Front {
  // The round can't make a list that beats `size` entries with `links` links.
  pub readonly size: Size,
  pub readonly links: Size,
  // For each spot on the front, the hops into its router by which the route doesn't get there.
  wrong_ways: Map<Spot, List<Hop>>,
}

// An empty front, which has yet to advance past the round's sources.
pub fn Front.new(size: Size, links: Size) -> Front { Front { size, links, wrong_ways: Map() } }

fn Front.add(edit self, network: Network, route: Route, spot: Spot) {
  proved require @is_for(network, route)
  claim @is_for(network, route) and @size == old @size and @links == old @links
  claim every each: Spot {
    @wrong_ways.has(each) == (each == spot or (old @wrong_ways).has(each))
  }

  if @wrong_ways.has(spot) { return }
  @wrong_ways[spot] =
    network.entering[spot.router].filter(hop => not route.allows(spot.spent - hop.cost, hop))
}

// Moves past spots that have just been reached.
pub fn Front.advance(edit self, network: Network, route: Route, reached: Reached, found: [Spot]) {
  proved require @is_ahead_of(network, route, reached, found)
  claim @is_ahead_of(network, route, reached, []) and @size == old @size and @links == old @links

  for done, spot in found {
    if reached.has_as_good(spot, @size, @links) { @wrong_ways.swap_remove(spot) }
    segments = entries.links_from(network, route, spot)
    for count, segment in segments {
      invariant @is_ahead_of(network, route, reached, found[done..])
      invariant every each in segments[..count] {
        @wrong_ways.has(each.to) or reached.is_within(each.to, @size, @links)
      }

      if not reached.has_as_good(segment.to, @size, @links) { @add(network, route, segment.to) }
    }
  }
}

// This is false if no faithful waypoint leads from `from` to `to`, going by its cost and last hops.
fn may_lead(paths: CheapestPaths, from: Spot, to: Spot, wrong_ways: [Hop]) -> Bool {
  claim result == is_in_reach(paths, from, to, wrong_ways)

  paths.costs[to.router] == to.spent - from.spent and not wrong_ways.any(hop => paths.use_hop(hop))
}

// The entries from a source that could make a better list: its links, and perhaps its waypoints.
pub fn Front.promising_from(
  self,
  network: Network,
  route: Route,
  reached: Reached,
  paths: CheapestPaths,
  source: Spot,
  here: Arrival,
) -> List<Segment> {
  proved require are_intact(network, source.router, paths), reached.by_spot.get(source) == here
  proved require @is_ahead_of(network, route, reached, []), @is_round_of(here)
  claim every segment in result {
    segment.from == source and segment.is_faithful(network, route)
  }

  claim every segment: Segment {
    if segment.from == source and segment.is_faithful(network, route) {
      result.has(segment) or reached.is_within(segment.to, here.size + 1, here.links)
    }
  }

  may_gain = @wrong_ways.any((next, wrong_ways) => {
    may_lead(paths, source, next, wrong_ways) and not reached.has_as_good(next, @size, here.links)
  })

  if may_gain { return entries.segments_from(network, route, source, paths) }

  prove every segment: Segment {
    if segment.from == source
        and segment.entry is :waypoint(_)
        and segment.is_faithful(network, route) {
      reached.is_within(segment.to, @size, here.links)
    }
  } by {
    front_is_enough(network, route, reached, self, paths, here.links, segment)
  }

  entries.links_from(network, route, source)
}
