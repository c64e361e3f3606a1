// What becomes of a list once some places have failed, and the routers have found their new
// cheapest paths.
//
// Each entry still starts at the same router. If its cost is unchanged, the paths that it permits
// are some of those that it permitted before, so they follow the route. If its cost has risen, none
// of them does.
import ./avoided
import ./cheapest { Path, cost_of, is_cheapest, is_path }
import ./compile { Compiled, is_list_for }
import ./entries { Entry, Segment }
import ./forwarding {
  end_of, entries_of, is_itinerary, is_permitted, is_permitted_without, last_spot,
}
import ./network { Closed, Hop, Network, Place, RouterId }
import ./route { Spot, Step, follows }

part proofs/failure

pub type Fate =
  | holds
  // These entries go another way. The cost is the total, and the places are avoided ones.
  | strays(detours: List<Segment>, cost: Int, entered: Set<Place>)
  | dropped(Segment)  // This is the first entry that can't be followed.

// A claim says `every wanted: Wanted` to speak of routes of any length.
pub spec data Wanted { from: RouterId, steps: List<Step> }

// Whether a packet that carries the list can get to its end.
pub spec fn gets_through(network: Network, down: Closed, from: RouterId, list: [Entry]) -> Bool {
  any path: Path { is_permitted_without(network, down, from, list, path.hops) }
}

// Whether the list's packets all arrive, and can only do so by following the steps.
pub spec fn survives(
  network: Network,
  down: Closed,
  from: RouterId,
  steps: [Step],
  list: [Entry],
) -> Bool {
  gets_through(network, down, from, list) and every path: Path {
    if is_permitted_without(network, down, from, list, path.hops) {
      follows(network, from, steps, path.hops)
    }
  }
}

// Whether the entry now permits a path that it didn't on the intact network.
pub spec fn goes_another_way(network: Network, down: Closed, segment: Segment) -> Bool {
  any path: Path {
    segment.entry.permits_without(network, down, segment.from.router, path.hops)
      and not segment.entry.permits(network, segment.from.router, path.hops)
  }
}

pub spec fn is_stuck(network: Network, down: Closed, from: RouterId, entry: Entry) -> Bool {
  every path: Path { not entry.permits_without(network, down, from, path.hops) }
}

// Whether this is what happens to the list's packets. No two fates can be true of one list.
pub spec fn Fate.is_true(
  self,
  network: Network,
  down: Closed,
  wanted: Wanted,
  list: [Segment],
) -> Bool {
  from = wanted.from
  match self {
    :holds => survives(network, down, from, wanted.steps, entries_of(list))
    :strays(detours, cost, _) => gets_through(network, down, from, entries_of(list))
      and detours == list.filter(segment => goes_another_way(network, down, segment))
      and every path: Path {
        if is_permitted_without(network, down, from, entries_of(list), path.hops) {
          not follows(network, from, wanted.steps, path.hops) and cost_of(path.hops) == cost
        }
      }
    :dropped(segment) => not gets_through(network, down, from, entries_of(list))
      and is_stuck(network, down, segment.from.router, segment.entry)
      and any index in 0..list.size {
        list[index] == segment
          and gets_through(network, down, from, entries_of(list[..index]))
          and end_of(from, entries_of(list[..index])) == segment.from.router
      }
  }
}

// What it costs to follow the segment's entry, or none if that can't be done.
fn cost_without(network: Network, segment: Segment, down: Closed) -> Int? {
  claim if segment.is_priced(network) { is_cost(network, down, segment, result) }

  match segment.entry {
    :link(hop) => if down.blocks(hop) { none } else { hop.cost }
    :waypoint(router) => {
      paths = cheapest.paths_from(network, segment.from.router, down)
      proof waypoint_cost(network, paths, segment, router)
      paths.costs[router]
    }
  }
}

// The avoided places that an entry enters as it goes another way.
fn entered_by(network: Network, compiled: Compiled, segment: Segment, down: Closed) -> Set<Place> {
  (from, to) = (segment.from.router, segment.to.router)
  usual = cheapest.paths_from(network, from, Closed {}).hops_to(network, to)
  now = cheapest.paths_from(network, from, down).hops_to(network, to)
  avoided.touched(avoided.off_limits(compiled.stages, segment, usual), now)
}

pub fn fate(network: Network, compiled: Compiled, down: Closed) -> Fate {
  spec list = compiled.list

  // The answer is true of any list that `compile` gives for a route.
  claim every wanted: Wanted {
    if is_list_for(network, wanted.from, wanted.steps, list) {
      result.is_true(network, down, wanted, list)
    }
  }

  // So a list is said to hold just if it keeps to its route, and loses no packets.
  claim every wanted: Wanted {
    if is_list_for(network, wanted.from, wanted.steps, list) {
      (result is :holds) == survives(network, down, wanted.from, wanted.steps, entries_of(list))
    }
  }

  prove every wanted: Wanted { is_tally(network, down, wanted.from, [], [], 0) } by {
    tally_starts(network, down, wanted.from)
  }

  var detours = List<Segment>(), total = 0, entered = Set<Place>()
  for done, segment in compiled.list {
    invariant every wanted: Wanted {
      if is_list_for(network, wanted.from, wanted.steps, list) {
        is_tally(network, down, wanted.from, list[..done], detours, total)
      }
    }

    cost = cost_without(network, segment, down) else {
      prove every wanted: Wanted {
        if is_list_for(network, wanted.from, wanted.steps, list) {
          Fate.dropped(segment).is_true(network, down, wanted, list)
        }
      } by {
        stuck_entry_drops(network, down, wanted, list, done, detours, total)
      }

      return :dropped(segment)
    }

    spec (detours_before, total_before) = (detours, total)
    if segment.from.spent + cost != segment.to.spent {
      detours.push(segment)
      entered.add_all(entered_by(network, compiled, segment, down))
    }

    total += cost
    prove every wanted: Wanted {
      if is_list_for(network, wanted.from, wanted.steps, list) {
        is_tally(network, down, wanted.from, list[..done + 1], detours, total)
      }
    } by {
      tally_goes_on(network, down, wanted.from, list, done, detours_before, total_before, cost)
    }
  }

  if detours.is_empty() { :holds } else { :strays(detours, total, entered) }
}
