import random
import ./model
import ./network { Router, max_cost }

test "the costs and hops are those of the model's cheapest paths" (seed: u64) {
  var rng = random.new(seed)
  world = model.random_world(edit rng)
  network = world.network()
  from = rng.below(world.router_count)
  closed = world.random_closed(edit rng, from, from)
  paths = paths_from(network, from, closed)
  for to in 0..world.router_count {
    expected = world.without(closed).cheapest_paths(from, to)
    expect paths.costs[to] == expected.first().map(path => model.total_cost(path))

    hops = paths.hops_to(network, to)
    expected_hops = Set.of(expected.flat_map(path => path))
    expect Set.of(hops) == expected_hops and hops.size == expected_hops.size
    if not expected.is_empty() { expect expected.has(paths.one_path_to(network, to)) }
  }
}

test "the highest costs add up exactly" {
  var network = Network.new()
  for name in ["a", "b", "c"] { network.add_router(Router { name, limit: 1 }) }
  network.add_link("ab", 0, 1, max_cost, 1)
  network.add_link("bc", 1, 2, max_cost, 1)
  expect paths_from(network, 0, Closed {}).costs[2] == 8_589_934_590
  expect paths_from(network, 2, Closed {}).costs[0] == 2
}
