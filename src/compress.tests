import random
import ./entries { Entry }
import ./model { World }
import ./network { Closed }
import ./route { Leg, Step, resolve }

test "a list is faithful, is as short as any, and is refused just if it's too long" (seed: u64) {
  var rng = random.new(seed)
  world = model.random_world(edit rng)
  for _ in 0..5 {
    request = world.random_request(edit rng)
    wanted = world.wanted_paths(request)
    if wanted.is_empty() { continue }
    fewest = world.fewest(request.from, wanted)
    route = resolve(world.network(), request.from, request.steps)
    atlas = Atlas.of(world.network(), 1)

    list =
      compress(world.network(limit: fewest.entries), atlas, route).map(segment => segment.entry)
    permitted = world.permitted_paths(request.from, list)
    expect model.counts_of(list) == fewest
    expect not permitted.is_empty() and permitted.all(path => wanted.has(path))
    expect compress(world.network(limit: fewest.entries - 1), atlas, route) fails TooManyEntries {
      ..,
    }

    // A link entry is only used where a waypoint wouldn't do the same.
    for entry in list {
      if entry is :link(hop) { expect world.cheapest_paths(hop.from, hop.to) != [[hop]] }
    }
  }
}

// Each link is (one end, the other end, its cost).
fn world_of(router_count: Size, links: [(Int, Int, Int)]) -> World {
  var world = World { router_count }
  for (from, to, cost) in links { world.add_link(from, to, cost, back: cost) }
  world
}

fn list_for(world: World, steps: [Step]) -> List<Entry> {
  network = world.network()
  compress(network, Atlas.of(network, 1), resolve(network, 0, steps)).map(segment => segment.entry)
}

// Routers along a line, where a link costs the distance that it spans, so all forward paths tie.
// Some links have a twin, which is returned as closed, so that only a link entry can cross them.
fn tied_world(edit rng: random.Rng) -> (World, Frozen<Closed>) {
  router_count = 4 + rng.below(4)
  var links = List<(Int, Int, Int)>(), twins = Closed {}
  for from in 0..router_count {
    for to in from + 1..min(from + 4, router_count) {
      if to == from + 1 or rng.below(3) == 0 { links.push((from, to, to - from)) }
    }
  }

  rng.shuffle(edit links)
  for link in copy links {
    if rng.below(3) > 0 { continue }
    twins.links.push(links.size)
    links.push(link)
  }

  (world_of(router_count, links), Frozen.of(twins))
}

// In a wholly random network, the shortest lists seldom differ in their link entries.
test "no list that's as short has fewer link entries, where many paths tie" (seed: u64) {
  var rng = random.new(seed)
  for _ in 0..3 {
    (world, avoid) = tied_world(edit rng)
    var steps: List<Step> = [:leg(Leg { to: world.router_count - 1, avoid })]
    if rng.below(2) == 0 {
      steps.push(:leg(Leg { to: rng.below(world.router_count - 1), avoid }))
    }

    wanted = world.wanted_paths(model.Request { from: 0, steps })
    list = list_for(world, steps)
    permitted = world.permitted_paths(0, list)
    expect not permitted.is_empty() and permitted.all(path => wanted.has(path))
    expect model.counts_of(list) == world.fewest(0, wanted)
  }
}

fn square() -> World { world_of(4, [(0, 1, 1), (1, 3, 1), (0, 2, 1), (2, 3, 1)]) }

test "a tied path that leaves the route costs an entry" {
  world = square()
  expect list_for(world, [:hop(world.hops[0]), :hop(world.hops[2])]) == [:waypoint(1), :waypoint(3)]
}

test "tied paths that all follow the route cost nothing" {
  expect list_for(square(), [:leg(Leg { to: 3, avoid: Frozen.of(Closed {}) })]) == [:waypoint(3)]
}

test "only a link entry can choose between equal parallel links, or take a dear link" {
  parallel = world_of(2, [(0, 1, 1), (0, 1, 1)])
  expect list_for(parallel, [:hop(parallel.hops[2])]) == [:link(parallel.hops[2])]

  dear = world_of(3, [(0, 2, 5), (0, 1, 1), (1, 2, 1)])
  expect list_for(dear, [:hop(dear.hops[0])]) == [:link(dear.hops[0])]
}

test "a route that doubles back isn't cut at its first visit to the destination" {
  line = world_of(2, [(0, 1, 1)])
  expect list_for(line, [:hop(line.hops[0]), :hop(line.hops[1]), :hop(line.hops[0])])
    == [:waypoint(1), :waypoint(0), :waypoint(1)]
}

test "the entry that gets furthest isn't always the best" {
  // Around router 4, the paths 0 1 2 5 and 0 3 5 tie. One entry gets as far as 1, but two more are
  // needed from there, because the way from 1 to 2 through 4 is as cheap as the direct one.
  world = world_of(6, [(0, 1, 5), (1, 2, 2), (2, 5, 2), (1, 4, 1), (4, 2, 1), (0, 3, 1), (3, 5, 8)])
  leg = Leg { to: 5, avoid: Frozen.of(Closed { routers: [4] }) }
  expect list_for(world, [:leg(leg)]) == [:waypoint(3), :waypoint(5)]
}
