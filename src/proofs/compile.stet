// Why a list that carries the resolved route follows its steps, why a route with very many steps
// needs many entries, and why a route needs at least as many as its first steps do.
part of compile

proof fn faithful_to_route(network: Network, resolved: Route, steps: [Step], list: [Entry]) {
  require resolved.is_resolved(network, steps)
  claim is_faithful(network, resolved.start.router, steps, list)
    == carries(network, resolved, list, resolved.end)

  spec from = resolved.start.router
  prove every path: Path {
    if is_permitted(network, from, list, path.hops) {
      is_path(network, Closed {}, from, path.hops, forwarding.end_of(from, list))
    }
  } by {
    forwarding.permitted_is_path(network, from, list, path.hops)
  }
}

proof fn steps_need_entries(
  network: Network,
  from: RouterId,
  steps: [Step],
  to: RouterId,
  list: [Entry],
) {
  require route.are_joined(from, steps, to), is_faithful(network, from, steps, list)
  claim steps.size <= list.size * network.routers.size

  prove every path: Path {
    if is_permitted(network, from, list, path.hops) {
      steps.size <= list.size * network.routers.size
    }
  } by {
    route.each_step_takes_a_hop(network, from, steps, to, path.hops)
    forwarding.permitted_is_short(network, from, list, path.hops)
  }
}

// A list that stops where the first steps end is faithful to them.
proof fn stopped_list_is_faithful(
  network: Network,
  resolved: Route,
  steps: [Step],
  count: Int,
  short: [Entry],
  list: [Entry],
  first: Path,
  rest: [Hop],
) {
  spec from = resolved.start.router

  require 0 <= count <= steps.size, resolved.is_resolved(network, steps[..count])
  require is_faithful(network, from, steps, list),
    follows(network, from, steps[..count], first.hops)
  require forwarding.stops_before(network, from, short, list, first.hops, rest)

  claim is_faithful(network, from, steps[..count], short)

  prove every path: Path {
    if is_permitted(network, from, short, path.hops) {
      follows(network, from, steps[..count], path.hops)
    }
  } by {
    spec whole = Path { hops: path.hops + rest }
    forwarding.permitted_costs_match(network, from, short, path.hops, first.hops)
    route.first_steps_are_followed(network, from, steps, whole.hops, count)
    prove every end in 0..=whole.hops.size {
      if follows(network, from, steps[..count], whole.hops[..end]) {
        whole.hops[..end] == path.hops
      }
    } by {
      // Both starts of the path cost the same, and every hop costs something.
      spec start = Path { hops: whole.hops[..end] }
      prove resolved.has_path(network, resolved.start, start.hops)
        and resolved.has_path(network, resolved.start, first.hops)
    }
  }
}

// If a route fits, so do its first steps.
proof fn first_steps_fit(network: Network, resolved: Route, steps: [Step], count: Int) {
  spec from = resolved.start.router

  require 0 <= count <= steps.size, resolved.is_resolved(network, steps[..count])

  claim if fits(network, from, steps) { fits(network, from, steps[..count]) }

  prove every list: EntryList {
    every path: Path {
      if is_faithful(network, from, steps, list.entries)
          and from < network.routers.size
          and list.entries.size <= network.routers[from].limit
          and is_permitted(network, from, list.entries, path.hops) {
        fits(network, from, steps[..count])
      }
    }
  } by {
    route.first_steps_are_followed(network, from, steps, path.hops, count)
    prove every end in 0..=path.hops.size {
      if follows(network, from, steps[..count], path.hops[..end]) {
        fits(network, from, steps[..count])
      }
    } by {
      forwarding.list_can_stop(network, from, list.entries, path.hops, end)
      prove every short: EntryList {
        if forwarding.stops_before(
          network,
          from,
          short.entries,
          list.entries,
          path.hops[..end],
          path.hops[end..],
        ) {
          is_faithful(network, from, steps[..count], short.entries)
        }
      } by {
        stopped_list_is_faithful(
          network,
          resolved,
          steps,
          count,
          short.entries,
          list.entries,
          Path { hops: path.hops[..end] },
          path.hops[end..],
        )
      }
    }
  }
}
