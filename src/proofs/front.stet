// Why a source's waypoints are of no use if none of them can lead to the front.
part of front

spec fn are_wrong_ways(network: Network, route: Route, hops: [Hop], spot: Spot) -> Bool {
  every hop in hops {
    network.has_hop(hop)
      and hop.to == spot.router
      and not route.has_move(spot.spent - hop.cost, hop)
  }
}

spec fn Front.is_for(self, network: Network, route: Route) -> Bool {
  every spot, hops in @wrong_ways { are_wrong_ways(network, route, hops, spot) }
}

spec fn is_in_reach(paths: CheapestPaths, from: Spot, to: Spot, wrong_ways: [Hop]) -> Bool {
  paths.least(to.router) is some(cost)
    and from.spent + cost == to.spent
    and every hop in wrong_ways { not paths.is_tight(hop) }
}

proof fn faithful_is_in_reach(
  network: Network,
  route: Route,
  front: Front,
  paths: CheapestPaths,
  segment: Segment,
) {
  require front.is_for(network, route), are_intact(network, segment.from.router, paths)
  require segment.entry is :waypoint(_), segment.is_faithful(network, route)
  require front.wrong_ways.has(segment.to)
  claim is_in_reach(paths, segment.from, segment.to, front.wrong_ways[segment.to])

  entries.faithful_waypoint(network, route, paths, segment)
  prove every hop in front.wrong_ways[segment.to] { not paths.is_tight(hop) } by {
    if paths.is_tight(hop) {
      entries.safe_before(network, route, segment.from, paths, hop)
    }
  }
}

// Whether each link from a spot that's been reached, apart from the newest, leads to the front or
// to a spot whose list the round can't beat.
pub spec fn Front.is_ahead_of(
  self,
  network: Network,
  route: Route,
  reached: Reached,
  newest: [Spot],
) -> Bool {
  @is_for(network, route) and every spot: Spot {
    if reached.by_spot.has(spot) and not newest.has(spot) {
      @is_past(network, route, reached, spot)
    }
  }
}

spec fn Front.is_past(self, network: Network, route: Route, reached: Reached, spot: Spot) -> Bool {
  every segment: Segment {
    if segment.from == spot and segment.entry is :link(_) and segment.is_faithful(network, route) {
      @wrong_ways.has(segment.to) or reached.is_within(segment.to, @size, @links)
    }
  }
}

// Whether a spot with this list could be a source in the front's round.
pub spec fn Front.is_round_of(self, here: Arrival) -> Bool {
  here.size + 1 == @size and here.links >= @links
}

// On the way to a waypoint, the first spot without a list this good would be on the front.
proof fn front_is_enough(
  network: Network,
  route: Route,
  reached: Reached,
  front: Front,
  paths: CheapestPaths,
  links: Int,
  segment: Segment,
) {
  require front.is_ahead_of(network, route, reached, []), front.links <= links
  require reached.is_within(segment.from, front.size, links),
    are_intact(network, segment.from.router, paths)
  require every next, wrong_ways in front.wrong_ways {
    not is_in_reach(paths, segment.from, next, wrong_ways)
      or reached.is_within(next, front.size, links)
  }

  require segment.entry is :waypoint(_), segment.is_faithful(network, route)
  decreases segment.to.spent - segment.from.spent
  claim reached.is_within(segment.to, front.size, links)

  if front.wrong_ways.has(segment.to) {
    faithful_is_in_reach(network, route, front, paths, segment)
  } else if segment.to != segment.from {
    entries.waypoint_ends_with_link(network, route, paths, segment)
    prove every last: Segment {
      if segment.from.spent <= last.from.spent < segment.to.spent
          and Segment {
            from: segment.from,
            entry: :waypoint(last.from.router),
            to: last.from,
          }.is_faithful(network, route) {
        reached.is_within(last.from, front.size, links)
      }
    } by {
      front_is_enough(network, route, reached, front, paths, links, Segment {
        from: segment.from,
        entry: :waypoint(last.from.router),
        to: last.from,
      })
    }
  }
}
