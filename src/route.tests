import random
import ./model

// Follows every exit from a spot, and checks that the route's end is the only place to stop.
fn paths_onward(network: Network, route: Route, spot: Spot) -> List<List<Hop>> {
  exits = route.exits(network, spot)
  expect exits.is_empty() == (spot == route.end)
  if exits.is_empty() { return [[]] }
  exits.flat_map(hop => paths_onward(network, route, spot.after(hop)).map(rest => [hop] + rest))
}

test "a route has exactly the paths that the model wants" (seed: u64) {
  var rng = random.new(seed)
  world = model.random_world(edit rng)
  network = world.network()
  for _ in 0..10 {
    request = world.random_request(edit rng)
    wanted = world.wanted_paths(request)
    if wanted.is_empty() {
      expect resolve(network, request.from, request.steps) fails NoPath { .. }
    } else {
      route = resolve(network, request.from, request.steps)
      expect Set.of(paths_onward(network, route, route.start)) == Set.of(wanted)
    }
  }
}
