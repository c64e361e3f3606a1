import random
import ./atlas { Atlas }
import ./model

test "the cost and hops are those of the model's cheapest paths" (seed: u64) {
  var rng = random.new(seed)
  world = model.random_world(edit rng)
  network = world.network()
  from = rng.below(world.router_count)
  intact = cheapest.paths_from(network, from, Closed {})
  atlas = Atlas.of(network, 1)
  for to in 0..world.router_count {
    if intact.costs[to] is none { continue }
    for (_, down) in world.failures() {
      expected = world.without(down).cheapest_paths(from, to)
      for ways in [none, atlas.ways_to(to)] {
        rerouted = search(network, intact, to, ways, down)
        expect rerouted.cost() == expected.first().map(path => model.total_cost(path))
        expect Set.of(rerouted.hops(network, down)) == Set.of(expected.flat_map(path => path))
      }
    }
  }
}

// The model's networks are so small that a search seldom lasts long enough to start again.
test "a search that starts again finds what a search of the whole network does" (seed: u64) {
  var rng = random.new(seed), world = model.World { router_count: 30 }
  highest_cost = [1, 3, 1000][rng.below(3)]
  for link in 0..55 {
    // The first 29 links make a tree, whose last ten routers hang in a line.
    to = if link < 29 {
      link + 1
    } else {
      1 + rng.below(if link < 53 { 19 } else { 29 })
    }

    from = if 19 <= link < 29 { link } else { rng.below(to) }
    world.add_link(from, to, cost: 1 + rng.below(highest_cost), back: 1 + rng.below(highest_cost))
  }

  network = world.network()
  atlas = Atlas.of(network, 1)
  for _ in 0..50 {
    (from, to) = (rng.below(30), rng.below(30))
    down = world.random_closed(edit rng, from, to)
    expected = cheapest.paths_from(network, from, down)
    rerouted = search(network, atlas.paths_from(network, from), to, atlas.ways_to(to), down)
    expect rerouted.cost() == expected.costs[to]
    expect Set.of(rerouted.hops(network, down)) == Set.of(expected.hops_to(network, to))
  }
}
