// What becomes of a list once a link has failed, and the routers have found their new cheapest
// paths.
//
// Each entry still starts at the same router. If its cost is unchanged, the paths that it permits
// are some of those that it permitted before, so they follow the route. If its cost has risen, none
// of them does.
import ./cheapest
import ./entries { Segment }
import ./network { Closed, LinkId, Network }

pub type Fate =
  | holds
  // These entries go another way. The cost is the total.
  | strays(detours: List<Segment>, cost: Int)
  | dropped(Segment)  // This is the first entry that can't be followed.

// What it costs to follow the segment's entry, or none if that can't be done.
fn cost_without(network: Network, segment: Segment, failed: LinkId) -> Int? {
  match segment.entry {
    :link(hop) => if hop.link == failed { none } else { hop.cost }
    :waypoint(router) =>
      cheapest.paths_from(network, segment.from.router, Closed { links: [failed] }).costs[router]
  }
}

pub fn fate(network: Network, list: [Segment], failed: LinkId) -> Fate {
  var detours = List<Segment>(), total = 0
  for segment in list {
    cost = cost_without(network, segment, failed) else return :dropped(segment)
    if segment.from.spent + cost != segment.to.spent { detours.push(segment) }
    total += cost
  }

  if detours.is_empty() { :holds } else { :strays(detours, total) }
}
