// The avoided places that an entry has to stay out of when it goes another way.
import ./cheapest { Path, is_on_cheapest }
import ./entries { Segment }
import ./network { Closed, Hop, Network, Place }
import ./route { Stage }

part proofs/avoided

pub spec fn touches(hop: Hop, place: Place) -> Bool {
  match place {
    :router(router) => router == hop.from or router == hop.to
    :link(link) => link == hop.link
  }
}

// Whether some path that the entry permits touches the place.
pub spec fn can_touch(network: Network, down: Closed, segment: Segment, place: Place) -> Bool {
  any path: Path {
    segment.entry.permits_without(network, down, segment.from.router, path.hops)
      and any hop in path.hops { touches(hop, place) }
  }
}

// Whether the place is avoided by a leg that shares some of the route's cost with the entry.
pub spec fn is_avoided(stages: [Stage], segment: Segment, place: Place) -> Bool {
  any stage in stages {
    stage.step is :leg(leg)
      and leg.avoid.has(place)
      and not (stage.to <= segment.from.spent or segment.to.spent <= stage.from)
  }
}

// This defines what it is for an entry to enter a place, once those in `down` have failed.
pub spec fn enters(
  network: Network,
  down: Closed,
  stages: [Stage],
  segment: Segment,
  place: Place,
) -> Bool {
  can_touch(network, down, segment, place)
    and not can_touch(network, Closed {}, segment, place)
    and is_avoided(stages, segment, place)
}

// Whether the entry covers at least one hop of the step. Every hop costs something, so that's when
// their parts of the route's cost overlap by more than a point.
fn covers(segment: Segment, stage: Stage) -> Bool {
  stage.from < segment.to.spent and segment.from.spent < stage.to
}

// The places that are avoided by a leg that the entry covers, apart from those on the hops that it
// may take on the intact network.
pub fn off_limits(stages: [Stage], segment: Segment, intact_hops: [Hop]) -> Set<Place> {
  claim every place: Place {
    result.has(place)
      == (is_avoided(stages, segment, place) and not any hop in intact_hops { touches(hop, place) })
  }

  var places = Set<Place>()
  for done, stage in stages {
    invariant every place: Place {
      places.has(place) == is_avoided(stages[..done], segment, place)
    }

    if stage.step is :leg(leg) and covers(segment, stage) { places.extend(leg.avoid.places()) }
  }

  for hop in intact_hops {
    for place in hop.places() { places.swap_remove(place) }
  }

  places
}

// Those of the places that the hops touch.
pub fn touched(places: Set<Place>, hops: [Hop]) -> Set<Place> {
  claim every place: Place {
    result.has(place) == (places.has(place) and any hop in hops { touches(hop, place) })
  }

  var found = Set<Place>()
  for hop in hops {
    for place in hop.places() {
      if places.has(place) { found.add(place) }
    }
  }

  found
}
