// Why the list that's kept for a spot is faithful, and carries a packet there.
part of reached

// Whether each spot's last segment ends there, and starts at a spot that took one entry fewer.
pub spec fn Reached.is_linked(self) -> Bool {
  every spot: Spot {
    if @by_spot.get(spot) is some(arrival) and arrival.last is some(last) {
      last.to == spot
        and @by_spot.get(last.from) is some(before)
        and before.size + 1 == arrival.size
        and before.links + link_count([last.entry]) == arrival.links
    }
  }
}

pub spec fn Reached.is_sound(self, network: Network, route: Route, max_size: Int) -> Bool {
  @is_linked() and every spot: Spot {
    if @by_spot.get(spot) is some(arrival) {
      arrival.size <= max_size and match arrival.last {
        some(last) => last.is_faithful(network, route)
        none => spot == route.start and arrival.size == 0 and arrival.links == 0
      }
    }
  }
}

pub spec fn Reached.chain_to(self, spot: Spot) -> [Segment] {
  require @is_linked()
  decreases if @by_spot.get(spot) is some(arrival) { arrival.size } else { 0 }

  arrival = @by_spot.get(spot) else return []
  last = arrival.last else return []
  @chain_to(last.from) + [last]
}

pub proof fn chain_carries(
  network: Network,
  route: Route,
  reached: Reached,
  size: Int,
  spot: Spot,
) {
  require reached.is_sound(network, route, size), reached.by_spot.has(spot)
  decreases reached.by_spot[spot].size
  claim reached.chain_to(spot).size == reached.by_spot[spot].size
  claim link_count(forwarding.entries_of(reached.chain_to(spot))) == reached.by_spot[spot].links
  claim carries(network, route, forwarding.entries_of(reached.chain_to(spot)), spot)

  if reached.by_spot[spot].last is some(last) {
    spec before = forwarding.entries_of(reached.chain_to(last.from))
    chain_carries(network, route, reached, size, last.from)
    forwarding.carries_further(network, route, before, last)
  } else {
    forwarding.empty_list_carries(network, route, spot)
  }
}

pub proof fn chain_is_itinerary(
  network: Network,
  route: Route,
  reached: Reached,
  size: Int,
  spot: Spot,
) {
  require reached.is_sound(network, route, size), reached.by_spot.has(spot)
  decreases reached.by_spot[spot].size
  claim is_itinerary(network, route.start, reached.chain_to(spot))
  claim last_spot(route.start, reached.chain_to(spot)) == spot

  if reached.by_spot[spot].last is some(last) {
    chain_is_itinerary(network, route, reached, size, last.from)
  }
}

pub spec fn Reached.is_within(self, spot: Spot, size: Int, links: Int) -> Bool {
  @by_spot.get(spot) is some(known)
    and (known.size < size or (known.size == size and known.links <= links))
}

pub spec fn Reached.are_newest(self, spots: [Spot], size: Int) -> Bool {
  every spot: Spot {
    spots.has(spot) == (@by_spot.get(spot) is some(here) and here.size == size)
  }
}

// Whether only lists of this size are new. They reach the added spots, or replace lists of the same
// size that had more links.
pub spec fn Reached.improves(self, before: Reached, size: Int, added: [Spot]) -> Bool {
  every spot: Spot {
    if @by_spot.get(spot) is some(now) {
      if before.by_spot.get(spot) is some(was) {
        not added.has(spot)
          and (now == was or (now.size == size and was.size == size and now.links < was.links))
      } else {
        added.has(spot) and now.size == size
      }
    } else {
      not before.by_spot.has(spot) and not added.has(spot)
    }
  }
}
