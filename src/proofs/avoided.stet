// Why the hops of a waypoint's cheapest paths tell which places it can touch.
part of avoided

pub proof fn hops_tell_places(network: Network, down: Closed, segment: Segment, hops: [Hop]) {
  spec (from, to) = (segment.from.router, segment.to.router)

  require segment.entry == :waypoint(to)
  require every hop: Hop {
    hops.has(hop) == is_on_cheapest(network, down, from, hop, to)
  }

  claim every place: Place {
    can_touch(network, down, segment, place) == any hop in hops { touches(hop, place) }
  }
}
