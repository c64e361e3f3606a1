// Why the costs from each router to one destination agree with each other.
part of atlas

proof fn first_hop_is_no_shortcut(
  network: Network,
  here: CheapestPaths,
  hop: Hop,
  next: CheapestPaths,
  to: RouterId,
) {
  require network.has_hop(hop),
    are_intact(network, hop.from, here),
    are_intact(network, hop.to, next)
  claim if next.least(to) is some(rest) { here.least(to) is some(cost) and cost <= hop.cost + rest }

  if next.least(to) is not none {
    spec rest = next.witness(network, to)
    cheapest.paths_join(network, Closed {}, hop.from, [hop], hop.to, rest, to)
    cheapest.no_path_is_cheaper(network, here, [hop] + rest, to)
  }
}
