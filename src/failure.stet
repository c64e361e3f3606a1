// What becomes of a list once some places have failed, and the routers have found their new
// cheapest paths.
//
// Each entry still starts at the same router. If its cost is unchanged, the paths that it permits
// are some of those that it permitted before, so they follow the route. If its cost has risen, none
// of them does.
import ./atlas { Atlas }
import ./avoided { can_touch, enters, is_avoided }
import ./cheapest { CheapestPaths, Path, are_intact, cost_of, is_cheapest, is_on_cheapest, is_path }
import ./compile { Compiled, is_list_for }
import ./entries { Entry, Segment }
import ./forwarding {
  end_of, entries_of, is_itinerary, is_permitted, is_permitted_without, last_spot,
}
import ./inbound { Inbound }
import ./network { Closed, Hop, Network, Place, RouterId }
import ./reroute
import ./route { Spot, Stage, Step, follows }

part proofs/failure

pub type Fate =
  | holds
  // These entries go another way. The cost is the total, and the places are avoided ones.
  | strays(detours: List<Segment>, cost: Int, entered: Set<Place>)
  | dropped(Segment)  // This is the first entry that can't be followed.

// A claim says `every wanted: Wanted` to speak of routes of any length.
pub spec data Wanted { from: RouterId, steps: List<Step> }

// Whether a packet that carries the list can get to its end.
pub spec fn gets_through(network: Network, down: Closed, from: RouterId, list: [Entry]) -> Bool {
  any path: Path { is_permitted_without(network, down, from, list, path.hops) }
}

// Whether the list's packets all arrive, and can only do so by following the steps.
pub spec fn survives(
  network: Network,
  down: Closed,
  from: RouterId,
  steps: [Step],
  list: [Entry],
) -> Bool {
  gets_through(network, down, from, list) and every path: Path {
    if is_permitted_without(network, down, from, list, path.hops) {
      follows(network, from, steps, path.hops)
    }
  }
}

// Whether the entry now permits a path that it didn't on the intact network.
pub spec fn goes_another_way(network: Network, down: Closed, segment: Segment) -> Bool {
  any path: Path {
    segment.entry.permits_without(network, down, segment.from.router, path.hops)
      and not segment.entry.permits(network, segment.from.router, path.hops)
  }
}

pub spec fn is_stuck(network: Network, down: Closed, from: RouterId, entry: Entry) -> Bool {
  every path: Path { not entry.permits_without(network, down, from, path.hops) }
}

// Whether this is what happens to the list's packets. No two fates can be true of one list.
pub spec fn Fate.is_true(
  self,
  network: Network,
  down: Closed,
  wanted: Wanted,
  list: [Segment],
) -> Bool {
  from = wanted.from
  match self {
    :holds => survives(network, down, from, wanted.steps, entries_of(list))
    :strays(detours, cost, _) => gets_through(network, down, from, entries_of(list))
      and detours == list.filter(segment => goes_another_way(network, down, segment))
      and every path: Path {
        if is_permitted_without(network, down, from, entries_of(list), path.hops) {
          not follows(network, from, wanted.steps, path.hops) and cost_of(path.hops) == cost
        }
      }
    :dropped(segment) => not gets_through(network, down, from, entries_of(list))
      and is_stuck(network, down, segment.from.router, segment.entry)
      and any index in 0..list.size {
        list[index] == segment
          and gets_through(network, down, from, entries_of(list[..index]))
          and end_of(from, entries_of(list[..index])) == segment.from.router
      }
  }
}

pub spec fn Fate.names_what_is_entered(
  self,
  network: Network,
  down: Closed,
  compiled: Compiled,
) -> Bool {
  :strays(_, _, entered) = self else return true
  every place: Place {
    entered.has(place)
      == any segment in compiled.list { enters(network, down, compiled.stages, segment, place) }
  }
}

// What an entry does on the intact network.
data Usual {
  // The cheapest paths from its start, which guide the search for a detour.
  intact: Frozen<CheapestPaths>,
  // The ways to its waypoint, which can give that search a head start. This is none for a link
  // entry, or if the atlas has no table.
  ways: Frozen<Inbound>?,
  // The places on two of its paths. Those keep apart if ties allow it, so few failures touch both.
  first: Set<Place>,
  second: Set<Place>,
  // The avoided places that a detour would be said to enter, if it touched them.
  off_limits: Set<Place>,
}

fn places_on_a_path(
  network: Network,
  intact: CheapestPaths,
  to: RouterId,
  taken: Set<Place>,
) -> Set<Place> {
  proved require are_intact(network, intact.from, intact)
  claim has_a_path(network, intact.from, to, result)

  Set.of(intact.one_path_to(network, to, taken).flat_map(hop => hop.places()))
}

fn Usual.of(network: Network, atlas: Atlas, stages: [Stage], segment: Segment) -> Usual {
  proved require atlas.is_for(network)
  claim result.is_for(network, stages, segment)

  intact = atlas.paths_from(network, segment.from.router)
  first = places_on_a_path(network, intact, segment.to.router, Set())
  second = places_on_a_path(network, intact, segment.to.router, first)
  hops = intact.hops_to(network, segment.to.router)
  prove every hop: Hop {
    hops.has(hop) == is_on_cheapest(network, Closed {}, segment.from.router, hop, segment.to.router)
  } by {
    cheapest.hops_are_exact(network, intact, hops, segment.to.router, hop)
  }

  proof if segment.entry == :waypoint(segment.to.router) {
    avoided.hops_tell_places(network, Closed {}, segment, hops)
  }

  Usual {
    intact,
    ways: if segment.entry is :waypoint(router) { atlas.ways_to(router) } else { none },
    first,
    second,
    off_limits: avoided.off_limits(stages, segment, hops),
  }
}

// What it costs to follow an entry after a failure, and the avoided places that it then enters.
data Passage { cost: Int, entered: Set<Place> = Set() }

// This is none if the entry can't be followed.
fn passage(
  network: Network,
  stages: ProofOnly<List<Stage>>,
  segment: Segment,
  usual: Usual,
  down: Closed,
) -> Passage? {
  proved require usual.is_for(network, stages, segment)
  claim if segment.is_priced(network) { is_cost(network, down, segment, result?.cost) }
  claim if segment.is_priced(network) and result is some(now) {
    every place: Place {
      now.entered.has(place) == enters(network, down, stages, segment, place)
    }
  }

  match segment.entry {
    :link(hop) => if down.blocks(hop) { none } else { Passage { cost: hop.cost } }
    :waypoint(router) => {
      // Most failures leave a usual path open, and need no search.
      if not (down.has_any(usual.first) and down.has_any(usual.second)) {
        proof if segment.is_priced(network) {
          open_path_keeps_cost(network, down, stages, segment, usual)
        }

        return Passage { cost: segment.to.spent - segment.from.spent }
      }

      rerouted = reroute.search(network, usual.intact, router, usual.ways, down)
      cost = try rerouted.cost()
      if usual.off_limits.is_empty() { return Passage { cost } }
      hops = rerouted.hops(network, down)
      proof if segment.is_priced(network) { avoided.hops_tell_places(network, down, segment, hops) }
      Passage { cost, entered: avoided.touched(usual.off_limits, hops) }
    }
  }
}

// A route's list, with what's worked out once for each entry, however many failures are tried.
pub type Baseline { pub readonly compiled: Compiled, usual: List<Usual> }

pub fn Baseline.of(network: Network, atlas: Atlas, compiled: Compiled) -> Baseline {
  proved require atlas.is_for(network)
  claim result.compiled == compiled and result.is_for(network)

  usual = compiled.list.map(segment => Usual.of(network, atlas, compiled.stages, segment))
  Baseline { compiled, usual }
}

pub fn fate(network: Network, baseline: Baseline, down: Closed) -> Fate {
  proved require baseline.is_for(network)
  spec list = baseline.compiled.list
  spec stages = baseline.compiled.stages

  // The answer is true of any list that `compile` gives for a route.
  claim every wanted: Wanted {
    if is_list_for(network, wanted.from, wanted.steps, list) {
      result.is_true(network, down, wanted, list)
    }
  }

  // So a list is said to hold just if it keeps to its route, and loses no packets.
  claim every wanted: Wanted {
    if is_list_for(network, wanted.from, wanted.steps, list) {
      (result is :holds) == survives(network, down, wanted.from, wanted.steps, entries_of(list))
    }
  }

  // A stray comes with exactly the avoided places that its entries enter.
  claim every wanted: Wanted {
    if is_list_for(network, wanted.from, wanted.steps, list) {
      result.names_what_is_entered(network, down, baseline.compiled)
    }
  }

  prove every wanted: Wanted { is_tally(network, down, wanted.from, [], [], 0) } by {
    tally_starts(network, down, wanted.from)
  }

  var detours = List<Segment>(), total = 0, entered = Set<Place>()
  for done, segment in baseline.compiled.list {
    invariant if are_priced(network, list) {
      every place: Place {
        entered.has(place)
          == any each in list[..done] { enters(network, down, stages, each, place) }
      }
    }

    invariant every wanted: Wanted {
      if is_list_for(network, wanted.from, wanted.steps, list) {
        is_tally(network, down, wanted.from, list[..done], detours, total)
      }
    }

    now = passage(network, proof_only(stages), segment, baseline.usual[done], down) else {
      prove every wanted: Wanted {
        if is_list_for(network, wanted.from, wanted.steps, list) {
          Fate.dropped(segment).is_true(network, down, wanted, list)
        }
      } by {
        stuck_entry_drops(network, down, wanted, list, done, detours, total)
      }

      return :dropped(segment)
    }

    spec (detours_before, total_before) = (detours, total)
    if segment.from.spent + now.cost != segment.to.spent { detours.push(segment) }
    entered.add_all(now.entered)
    total += now.cost
    prove every wanted: Wanted {
      if is_list_for(network, wanted.from, wanted.steps, list) {
        is_tally(network, down, wanted.from, list[..done + 1], detours, total)
      }
    } by {
      tally_goes_on(network, down, wanted.from, list, done, detours_before, total_before, now.cost)
    }
  }

  if detours.is_empty() { :holds } else { :strays(detours, total, entered) }
}
