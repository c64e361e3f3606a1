// The avoided places that an entry has to stay out of when it goes another way.
import ./entries { Segment }
import ./network { Hop, Place }
import ./route { Stage }

// Whether the entry covers at least one hop of the step. Every hop costs something, so that's when
// their parts of the route's cost overlap by more than a point.
fn covers(segment: Segment, stage: Stage) -> Bool {
  stage.from < segment.to.spent and segment.from.spent < stage.to
}

// The places that are avoided by a leg that the entry covers, apart from those on its usual hops.
pub fn off_limits(stages: [Stage], segment: Segment, usual: [Hop]) -> Set<Place> {
  var places = Set<Place>()
  for stage in stages {
    if stage.step is :leg(leg) and covers(segment, stage) { places.extend(leg.avoid.places()) }
  }

  for hop in usual {
    for place in hop.places() { places.swap_remove(place) }
  }

  places
}

// Those of the places that the hops touch.
pub fn touched(places: Set<Place>, hops: [Hop]) -> Set<Place> {
  var found = Set<Place>()
  for hop in hops {
    for place in hop.places() {
      if places.has(place) { found.add(place) }
    }
  }

  found
}
