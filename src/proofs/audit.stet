// Why a list's own ends are those of its route.
part of audit

proof fn list_has_route_ends(network: Network, wanted: Wanted, list: [Segment]) {
  spec from = wanted.from

  require is_list_for(network, from, wanted.steps, list), list.size > 0

  claim list[0].from.router == from and list[list.size - 1].to.router == end_of(from, wanted.steps)

  prove every path: Path {
    if is_permitted(network, from, entries_of(list), path.hops) {
      forwarding.end_of(from, entries_of(list)) == end_of(from, wanted.steps)
    }
  } by {
    forwarding.permitted_is_path(network, from, entries_of(list), path.hops)
    route.followed_is_path(network, from, wanted.steps, path.hops)
  }
}
