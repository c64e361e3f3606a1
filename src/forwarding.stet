// Defines, for claims, what a whole list permits and what it means for one to be faithful.
import ./cheapest { Path, cost_of, is_cheapest, is_path }
import ./entries { Entry, Segment }
import ./network { Closed, Hop, Network, RouterId }
import ./route { Route, Spot, includes_joined }

part proofs/forwarding, proofs/shortening

// A claim says `every list: EntryList` to speak of lists of any length.
pub spec data EntryList { entries: List<Entry> }

pub spec fn entries_of(segments: [Segment]) -> [Entry] { segments.map(segment => segment.entry) }

pub spec fn link_count(list: [Entry]) -> Int { list.count(entry => entry is :link(_)) }

pub spec fn end_of(from: RouterId, list: [Entry]) -> RouterId {
  if list.last() is some(last) { last.end() } else { from }
}

// Where the last segment says that a packet ends up, and what it has spent by then.
pub spec fn last_spot(start: Spot, segments: [Segment]) -> Spot {
  if segments.last() is some(last) { last.to } else { start }
}

// Whether each segment says rightly where its entry starts and ends, and what it costs.
pub spec fn is_itinerary(network: Network, start: Spot, segments: [Segment]) -> Bool {
  every index, segment in segments {
    segment.from == last_spot(start, segments[..index]) and segment.is_priced(network)
  }
}

// Whether the hops can be cut into a piece for each entry, which that entry permits.
pub spec fn is_permitted_without(
  network: Network,
  down: Closed,
  from: RouterId,
  list: [Entry],
  hops: [Hop],
) -> Bool {
  last = list.last() else return hops.is_empty()
  before = list[..list.size - 1]
  any cut in 0..=hops.size {
    is_permitted_without(network, down, from, before, hops[..cut])
      and last.permits_without(network, down, end_of(from, before), hops[cut..])
  }
}

// The same, on the intact network.
pub spec fn is_permitted(network: Network, from: RouterId, list: [Entry], hops: [Hop]) -> Bool {
  is_permitted_without(network, Closed {}, from, list, hops)
}

// Whether the list permits some path from the route's start, and all that it permits follow the
// route as far as `to`, and stop there.
pub spec fn carries(network: Network, route: Route, list: [Entry], to: Spot) -> Bool {
  end_of(route.start.router, list) == to.router
    and (any path: Path { is_permitted(network, route.start.router, list, path.hops) })
    and every path: Path {
      if is_permitted(network, route.start.router, list, path.hops) {
        route.leads(route.start, path.hops, to)
      }
    }
}
