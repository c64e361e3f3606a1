// From a route's steps to its list. The claims here are the program's main promises.
import ./atlas { Atlas }
import ./cheapest { Path, cost_of, is_path }
import ./compress { TooManyEntries }
import ./entries { Entry, Segment }
import ./forwarding {
  EntryList, carries, entries_of, is_itinerary, is_permitted, last_spot, link_count,
}
import ./network { Closed, Hop, Network, RouterId }
import ./route { Route, Spot, Stage, Step, are_stages, follows }
import ./stretches { Course, Stretches, written_out }

part proofs/compile

// Whether the list permits some path, and every path that it permits follows the steps.
pub spec fn is_faithful(network: Network, from: RouterId, steps: [Step], list: [Entry]) -> Bool {
  (any path: Path { is_permitted(network, from, list, path.hops) }) and every path: Path {
    if is_permitted(network, from, list, path.hops) { follows(network, from, steps, path.hops) }
  }
}

// Whether the segments are a faithful list, and rightly say where each entry starts, what it costs,
// and what the whole route costs.
pub spec fn is_list_for(network: Network, from: RouterId, steps: [Step], list: [Segment]) -> Bool {
  start = Spot { router: from, spent: 0 }
  is_faithful(network, from, steps, entries_of(list))
    and is_itinerary(network, start, list)
    and every path: Path {
      if follows(network, from, steps, path.hops) {
        cost_of(path.hops) == last_spot(start, list).spent
      }
    }
}

// Whether the route's first router can hold some faithful list.
pub spec fn fits(network: Network, from: RouterId, steps: [Step]) -> Bool {
  any list: EntryList {
    is_faithful(network, from, steps, list.entries)
      and from < network.routers.size
      and list.entries.size <= network.routers[from].limit
  }
}

// The route has so many steps that it can't fit, and its exact need isn't worked out.
pub data TooManySteps {}

// A route with no more steps than this is resolved in full, so that a refusal can say what it
// needs.
const short_route_steps = 100

// Resolves a route, but gives up on a long one once a first part of it doesn't fit. Each leg can
// add as many hops as the network has links, so the whole route might not fit in memory.
fn resolve_if_it_may_fit(network: Network, atlas: Atlas, from: RouterId, steps: [Step]) -> Route {
  proved require atlas.is_for(network)
  claim if succeeds {
    result.start == Spot { router: from, spent: 0 }
      and result.is_resolved(network, steps)
      and are_stages(network, from, steps, result.stages)
  }

  claim if fails { not fits(network, from, steps) }

  first_count = min(steps.size, short_route_steps)
  prove every path: Path {
    if follows(network, from, steps, path.hops) {
      any start: Path { follows(network, from, steps[..first_count], start.hops) }
    }
  } by {
    route.first_steps_are_followed(network, from, steps, path.hops, first_count)
  }

  var resolved = route.resolve(network, from, steps[..first_count]), checked_size = 0
  for done in first_count..steps.size {
    // What's been resolved has just the paths that follow the steps so far.
    invariant resolved.is_resolved(network, steps[..done])
    invariant are_stages(network, from, steps[..done], resolved.stages)

    // Trying again only when the size has doubled keeps the work in proportion to it.
    if resolved.size() >= 2 * checked_size {
      proof first_steps_fit(network, resolved, steps, done)
      prove every other: EntryList {
        is_faithful(network, from, steps[..done], other.entries)
          == carries(network, resolved, other.entries, resolved.end)
      } by {
        faithful_to_route(network, resolved, steps[..done], other.entries)
      }

      _ = compress.compress(network, atlas, resolved) catch TooManyEntries(_) {
        fail TooManySteps {}
      }

      checked_size = resolved.size()
    }

    resolved.add_step(network, steps, done)
  }

  resolved
}

// A route's list, and where each of its steps lies along it.
pub data Compiled { list: List<Segment>, stages: List<Stage> }

pub fn compile(network: Network, atlas: Atlas, stretches: Stretches, course: Course) -> Compiled {
  proved require atlas.is_for(network), course.is_sound(stretches.courses)
  spec from = course.from
  spec steps = written_out(stretches.courses, course.parts)

  // The list is faithful, and the first router can hold it.
  claim if succeeds {
    is_list_for(network, from, steps, result.list)
      and result.list.size <= network.routers[from].limit
  }

  claim if succeeds { are_stages(network, from, steps, result.stages) }

  // No faithful list is shorter.
  claim every other: EntryList {
    if succeeds and is_faithful(network, from, steps, other.entries) {
      result.list.size <= other.entries.size
    }
  }

  // None that's as short has fewer link entries.
  claim every other: EntryList {
    if succeeds
        and is_faithful(network, from, steps, other.entries)
        and other.entries.size == result.list.size {
      link_count(entries_of(result.list)) <= link_count(other.entries)
    }
  }

  // The route is refused just if no faithful list would fit.
  claim succeeds == fits(network, from, steps)

  // A step takes at least one hop, and an entry covers no more hops than there are routers.
  if course.step_count > (network.routers[course.from].limit + 1) * network.routers.size {
    prove every other: EntryList {
      if is_faithful(network, from, steps, other.entries) {
        other.entries.size > network.routers[from].limit
      }
    } by {
      steps_need_entries(network, from, steps, course.to, other.entries)
    }

    fail TooManySteps {}
  }

  resolved = resolve_if_it_may_fit(network, atlas, course.from, course.steps(stretches))
  prove every other: EntryList {
    is_faithful(network, from, steps, other.entries)
      == carries(network, resolved, other.entries, resolved.end)
  } by {
    faithful_to_route(network, resolved, steps, other.entries)
  }

  Compiled { list: compress.compress(network, atlas, resolved), stages: resolved.stages }
}
