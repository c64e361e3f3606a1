// A slow and obvious model of the spec, which works by listing every path. It shares only plain
// records with the program, and calls none of its code except to build a Network.
import random
import ./entries { Entry }
import ./network { Closed, Hop, Network, Place, Router }
import ./route { Leg, Step }

pub data World { router_count: Size, hops: List<Hop> = [], groups: List<Closed> = [] }

pub fn World.link_count(self) -> Size { @hops.size / 2 }

// A link is kept as its two hops, one after the other.
pub fn World.add_link(edit self, from: Size, to: Size, cost: Int, back: Int) {
  link = @link_count()
  @hops.extend([Hop { link, from, to, cost }, Hop { link, from: to, to: from, cost: back }])
}

// A small network. Its costs are low, so that many paths tie. It may have parallel links, links
// whose directions cost different amounts, and routers that are cut off. Its groups may overlap,
// and may have a member twice.
pub fn random_world(edit rng: random.Rng) -> World {
  router_count = 2 + rng.below(6)
  highest_cost = 1 + rng.below(4)
  var world = World { router_count }
  for _ in 0..router_count - 1 + rng.below(6) {
    from = rng.below(router_count)
    to = (from + 1 + rng.below(router_count - 1)) % router_count
    cost = 1 + rng.below(highest_cost)
    back = if rng.below(4) == 0 { 1 + rng.below(highest_cost) } else { cost }
    world.add_link(from, to, cost, back)
  }

  var groups = List.filled(rng.below(4), Closed {})
  for edit group in groups {
    for _ in 0..1 + rng.below(3) {
      if rng.below(3) == 0 {
        group.routers.push(rng.below(router_count))
      } else {
        group.links.push(rng.below(world.link_count()))
      }
    }
  }

  World { ..world, groups }
}

pub fn World.network(self, limit: Size = 99) -> Network {
  var network = Network.new()
  for router in 0..@router_count { network.add_router(Router { name: "r{router}", limit }) }
  for pair in @hops.chunks(2) {
    network.add_link("l{pair[0].link}", pair[0].from, pair[0].to, pair[0].cost, pair[1].cost)
  }

  network
}

// Closes a group or a few places, but never `from` or `to`.
pub fn World.random_closed(self, edit rng: random.Rng, from: Size, to: Size) -> Closed {
  groups = @groups.filter(group => not group.routers.has(from) and not group.routers.has(to))
  if rng.below(4) == 0 and rng.choice(groups) is some(group) { return group }

  var closed = Closed {}
  for _ in 0..rng.below(3) {
    router = rng.below(@router_count)
    if router != from and router != to {
      closed.routers.push(router)
    } else {
      closed.links.push(rng.below(@link_count()))
    }
  }

  closed
}

// Each router, link and group by its name, with the places that fail with it.
pub fn World.failures(self) -> List<(Text, Closed)> {
  var failures = List<(Text, Closed)>()
  for id in 0..@router_count { failures.push(("r{id}", Closed { routers: [id] })) }
  for id in 0..@link_count() { failures.push(("l{id}", Closed { links: [id] })) }
  for id, group in @groups { failures.push(("g{id}", group)) }
  failures
}

pub fn World.without(self, closed: Closed) -> World {
  hops = @hops.filter(hop => {
    not closed.links.has(hop.link)
      and closed.routers.all(router => router != hop.from and router != hop.to)
  })

  World { router_count: @router_count, hops }
}

pub fn total_cost(path: [Hop]) -> Int { path.sum(hop => Int(hop.cost)) }

// Every path that goes on from `so_far`, which ends at `at`, to `to`, and visits no router twice.
fn World.simple_paths(self, so_far: List<Hop>, at: Size, to: Size) -> List<List<Hop>> {
  if at == to { return [so_far] }
  @hops
    .filter(hop => hop.from == at and so_far.all(earlier => earlier.from != hop.to))
    .flat_map(hop => @simple_paths(so_far + [hop], hop.to, to))
}

pub fn World.cheapest_paths(self, from: Size, to: Size) -> List<List<Hop>> {
  paths = @simple_paths([], from, to)
  least = paths.map(path => total_cost(path)).min()
  paths.filter(path => total_cost(path) == least)
}

pub data Request { from: Size, steps: List<Step> }

pub fn end_of(step: Step) -> Size {
  match step {
    :hop(hop) => hop.to
    :leg(leg) => leg.to
  }
}

// A few hops and legs, which may double back. A leg may have no path.
pub fn World.random_request(self, edit rng: random.Rng) -> Request {
  from = rng.below(@router_count)
  var steps = List<Step>(), at = from
  for _ in 0..1 + rng.below(4) {
    hops = @hops.filter(hop => hop.from == at)
    if rng.below(2) == 0 and rng.choice(hops) is some(hop) {
      steps.push(:hop(hop))
      at = hop.to
    } else {
      to = (at + 1 + rng.below(@router_count - 1)) % @router_count
      steps.push(:leg(Leg { to, avoid: Frozen.of(@random_closed(edit rng, at, to)) }))
      at = to
    }
  }

  Request { from, steps }
}

fn joined(firsts: [List<Hop>], seconds: [List<Hop>]) -> List<List<Hop>> {
  firsts.flat_map(first => seconds.map(second => first + second))
}

// Every path that follows the request. There are none if one of its legs has no path.
pub fn World.wanted_paths(self, request: Request) -> List<List<Hop>> {
  var paths: List<List<Hop>> = [[]], at = request.from
  for step in request.steps {
    match step {
      :hop(hop) => {
        paths = joined(paths, [[hop]])
        at = hop.to
      }
      :leg(leg) => {
        paths = joined(paths, @without(leg.avoid).cheapest_paths(at, leg.to))
        at = leg.to
      }
    }
  }

  paths
}

// Every path on which forwarding may send a packet that carries the list. There are none if the
// packet is dropped.
pub fn World.permitted_paths(self, from: Size, list: [Entry]) -> List<List<Hop>> {
  var paths: List<List<Hop>> = [[]], at = from
  for entry in list {
    match entry {
      :waypoint(router) => {
        paths = joined(paths, @cheapest_paths(at, router))
        at = router
      }
      :link(hop) => {
        if hop.from != at or not @hops.has(hop) { return [] }
        paths = joined(paths, [[hop]])
        at = hop.to
      }
    }
  }

  paths
}

fn places_on(paths: [List<Hop>]) -> Set<Place> {
  var places = Set<Place>()
  for hop in paths.flat_map(path => path) {
    places.extend([:router(hop.from), :router(hop.to), :link(hop.link)])
  }

  places
}

// For each hop of a path that follows the request, the step that takes it.
fn step_of_each_hop(request: Request, path: [Hop]) -> List<Step> {
  var steps = List<Step>(), done = 0
  for hop in path {
    steps.push(request.steps[done])
    if hop.to == end_of(request.steps[done]) { done += 1 }
  }

  steps
}

// The avoided places that the entries of a faithful list enter, once the places in `down` fail.
pub fn World.entered(self, request: Request, list: [Entry], down: Closed) -> Set<Place> {
  steps = step_of_each_hop(request, @permitted_paths(request.from, list)[0])
  var entered = Set<Place>(), at = request.from, hop_count = 0
  for entry in list {
    usual = @permitted_paths(at, [entry])
    now = @without(down).permitted_paths(at, [entry])
    for place in places_on(now).difference(places_on(usual)) {
      for step in steps[hop_count..hop_count + usual[0].size] {
        :leg(leg) = step else continue
        is_avoided = match place {
          :router(router) => leg.avoid.routers.has(router)
          :link(link) => leg.avoid.links.has(link)
        }

        if is_avoided { entered.add(place) }
      }
    }

    hop_count += usual[0].size
    at = usual[0][usual[0].size - 1].to
  }

  entered
}

fn starts_with(path: [Hop], start: [Hop]) -> Bool { path.first_items(start.size) == start }

pub data Counts { entries: Int, links: Int }

pub fn counts_of(list: [Entry]) -> Counts {
  Counts { entries: list.size, links: list.count(entry => entry is :link(_)) }
}

// The size of the shortest faithful lists, and the fewest link entries that one of those has. It
// tries every list of each size in turn, apart from those whose first entries have already strayed.
pub fn World.fewest(self, from: Size, wanted: [List<Hop>]) -> Counts {
  var every_entry = @hops.map(hop => Entry.link(hop))
  for router in 0..@router_count { every_entry.push(:waypoint(router)) }

  // Lists that permit the same paths can be continued in the same ways. So if they have as many
  // link entries too, one of them will do.
  var lists: List<List<Entry>> = [[]], tried = Set<(List<List<Hop>>, Int)>()
  loop {
    var longer_lists = List<List<Entry>>(), faithful = List<Counts>()
    for list in lists {
      for entry in every_entry {
        paths = @permitted_paths(from, list + [entry])
        counts = counts_of(list + [entry])
        if paths.is_empty() or not tried.add((paths, counts.links)) { continue }
        if paths.all(path => wanted.has(path)) { faithful.push(counts) }
        if paths.all(path => wanted.any(whole => starts_with(whole, path))) {
          longer_lists.push(list + [entry])
        }
      }
    }

    if faithful.min_by(counts => counts.links) is some(best) { return best }
    lists = longer_lists
  }
}
