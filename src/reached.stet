// The spots of a route that the search for a list has reached, each with its best list so far.
import ./entries { Segment }
import ./forwarding { carries, is_itinerary, last_spot, link_count }
import ./network { Network }
import ./route { Route, Spot }

part proofs/reached

// The best list so far that reaches a spot: its size, how many of its entries are links, and its
// last segment. The route's start has none.
pub data Arrival { size: Size, links: Size, last: Segment? }

pub data Reached { by_spot: Map<Spot, Arrival> }

// Whether the spot has a list that's shorter than `size`, or as short and with no more links.
pub fn Reached.has_as_good(self, spot: Spot, size: Size, links: Size) -> Bool {
  claim result == @is_within(spot, size, links)

  @by_spot.get(spot) is some(known) and (known.size, known.links) <= (size, links)
}

pub fn Reached.list_to(self, spot: Spot) -> List<Segment> {
  claim if @is_linked() { result == @chain_to(spot) }

  var list = List<Segment>(), at = spot
  while @by_spot[at].last is some(segment) {
    invariant if @is_linked() { @chain_to(spot) == @chain_to(at) + list.reversed() }

    list.push(segment)
    at = segment.from
  }

  list.reverse()
  list
}
