// Why a list that carries the resolved route follows its steps, and why a route with very many
// steps needs many entries.
part of compile

proof fn faithful_to_route(network: Network, resolved: Route, steps: [Step], list: [Entry]) {
  require resolved.is_resolved(network, steps)
  claim is_faithful(network, resolved.start.router, steps, list)
    == carries(network, resolved, list, resolved.end)

  spec from = resolved.start.router
  prove every path: Path {
    if is_permitted(network, from, list, path.hops) {
      is_path(network, Closed {}, from, path.hops, forwarding.end_of(from, list))
    }
  } by {
    forwarding.permitted_is_path(network, from, list, path.hops)
  }
}

proof fn steps_need_entries(
  network: Network,
  from: RouterId,
  steps: [Step],
  to: RouterId,
  list: [Entry],
) {
  require route.are_joined(from, steps, to), is_faithful(network, from, steps, list)
  claim steps.size <= list.size * network.routers.size

  prove every path: Path {
    if is_permitted(network, from, list, path.hops) {
      steps.size <= list.size * network.routers.size
    }
  } by {
    route.each_step_takes_a_hop(network, from, steps, to, path.hops)
    forwarding.permitted_is_short(network, from, list, path.hops)
  }
}
