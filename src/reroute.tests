import random
import ./atlas { Atlas }
import ./model

test "the cost and hops are those of the model's cheapest paths" (seed: u64) {
  var rng = random.new(seed)
  world = model.random_world(edit rng)
  network = world.network()
  from = rng.below(world.router_count)
  usual = cheapest.paths_from(network, from, Closed {})
  atlas = Atlas.of(network, 1)
  for to in 0..world.router_count {
    if usual.costs[to] is none { continue }
    for (_, down) in world.failures() {
      expected = world.without(down).cheapest_paths(from, to)
      for ways in [none, atlas.ways_to(to)] {
        rerouted = search(network, usual, to, ways, down)
        expect rerouted.cost() == expected.first().map(path => model.total_cost(path))
        expect Set.of(rerouted.hops(network, down)) == Set.of(expected.flat_map(path => path))
      }
    }
  }
}
