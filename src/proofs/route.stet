// Why a route's moves stand for exactly the paths that follow its steps. Each step adds moves that
// come after all the earlier ones, so a path can be cut where its cost reaches the earlier end.
part of route

pub proof fn includes_joined(route: Route, spent: Int, first: [Hop], second: [Hop]) {
  claim route.includes(spent, first + second)
    == (route.includes(spent, first) and route.includes(spent + cost_of(first), second))

  if second.size > 0 {
    includes_joined(route, spent, first, second[..second.size - 1])
  }
}

// Whether no move goes past the end, and any that spends the whole cost arrives there.
pub spec fn Route.is_tidy(self) -> Bool {
  @start.spent == 0 and (@end.spent > 0 or @end == @start) and every move in @moves {
    move.spent + move.hop.cost < @end.spent
      or (move.spent + move.hop.cost == @end.spent and move.hop.to == @end.router)
  }
}

spec fn Route.extends(self, before: Route) -> Bool {
  @start == before.start
    and @end.spent >= before.end.spent
    and (every move in before.moves { @moves.has(move) })
    and every move in @moves { before.moves.has(move) or move.spent >= before.end.spent }
}

// Whether the paths from the earlier end to this one are those that the step accepts.
spec fn Route.adds_step(self, network: Network, before: Route, step: Step) -> Bool {
  every path: Path {
    @has_path(network, before.end, path.hops) == step.accepts(network, before.end.router, path.hops)
  }
}

spec fn Route.adds_stage(self, before: Route, step: Step) -> Bool {
  @stages == before.stages + [Stage { step, from: before.end.spent, to: @end.spent }]
}

pub spec fn Route.is_resolved(self, network: Network, steps: [Step]) -> Bool {
  @end.router == end_of(@start.router, steps) and every path: Path {
    @has_path(network, @start, path.hops) == follows(network, @start.router, steps, path.hops)
  }
}

spec fn is_leg_move(before: Route, paths: CheapestPaths, move: Move) -> Bool {
  paths.least(move.hop.from) is some(cost) and move.spent == before.end.spent + cost
}

spec fn Route.has_leg_moves(self, before: Route, paths: CheapestPaths, hops: [Hop]) -> Bool {
  (every move in before.moves { @moves.has(move) })
    and (every move in @moves {
      before.moves.has(move) or (hops.has(move.hop) and is_leg_move(before, paths, move))
    })
    and every hop in hops {
      paths.least(hop.from) is some(cost) and @has_move(before.end.spent + cost, hop)
    }
}

proof fn cheapest_is_included(
  network: Network,
  before: Route,
  after: Route,
  paths: CheapestPaths,
  leg_hops: [Hop],
  end: RouterId,
  hops: [Hop],
  to: RouterId,
) {
  require paths.are_right(network),
    paths.are_hops_to(network, leg_hops, end),
    after.has_leg_moves(before, paths, leg_hops)
  require paths.has_last_hops(network, leg_hops, to),
    is_cheapest(network, paths.closed, paths.from, hops, to)
  claim after.includes(before.end.spent, hops) and is_path(network, Closed {}, paths.from, hops, to)

  if hops.last() is some(last) {
    spec earlier = hops[..hops.size - 1]
    cheapest.cheapest_by_last_hop(network, paths, earlier, last)
    cheapest.cheapest_costs_least(network, paths, earlier, last.from)
    prove network.entering[to].has(last)
    cheapest_is_included(network, before, after, paths, leg_hops, end, earlier, last.from)
  }
}

proof fn included_is_open(
  network: Network,
  before: Route,
  after: Route,
  paths: CheapestPaths,
  leg_hops: [Hop],
  hops: [Hop],
  to: RouterId,
) {
  require before.is_tidy(),
    after.has_leg_moves(before, paths, leg_hops),
    every hop in leg_hops { paths.is_tight(hop) }
  require after.includes(before.end.spent, hops), is_path(network, Closed {}, paths.from, hops, to)
  claim is_path(network, paths.closed, paths.from, hops, to)

  if hops.last() is some(last) {
    included_is_open(network, before, after, paths, leg_hops, hops[..hops.size - 1], last.from)
  }
}

proof fn leg_is_added(
  network: Network,
  before: Route,
  after: Route,
  paths: CheapestPaths,
  leg_hops: [Hop],
  leg: Leg,
) {
  require paths.are_right(network), paths.from == before.end.router, paths.closed == leg.avoid
  require paths.are_hops_to(network, leg_hops, leg.to), after.has_leg_moves(before, paths, leg_hops)
  require before.is_tidy(), after.start == before.start, after.end.router == leg.to
  require paths.least(leg.to) is some(cost) and after.end.spent == before.end.spent + cost
  claim after.is_tidy() and after.extends(before) and after.adds_step(network, before, :leg(leg))

  prove every path: Path {
    after.has_path(network, before.end, path.hops)
      == is_cheapest(network, paths.closed, paths.from, path.hops, leg.to)
  } by {
    if after.has_path(network, before.end, path.hops) {
      included_is_open(network, before, after, paths, leg_hops, path.hops, leg.to)
    }

    if is_cheapest(network, paths.closed, paths.from, path.hops, leg.to) {
      cheapest_is_included(network, before, after, paths, leg_hops, leg.to, path.hops, leg.to)
    }
  }
}

proof fn earlier_part_is_kept(before: Route, after: Route, hops: [Hop]) {
  require after.extends(before), cost_of(hops) <= before.end.spent
  claim after.includes(0, hops) == before.includes(0, hops)

  if hops.last() is some(last) { earlier_part_is_kept(before, after, hops[..hops.size - 1]) }
}

// The fewest of the first hops that together cost at least `spent`.
spec fn cut_at(hops: [Hop], spent: Int) -> Int {
  claim 0 <= result <= hops.size

  if hops.size > 0 and cost_of(hops[..hops.size - 1]) >= spent {
    cut_at(hops[..hops.size - 1], spent)
  } else {
    hops.size
  }
}

proof fn passes_earlier_end(
  network: Network,
  before: Route,
  after: Route,
  hops: [Hop],
  to: RouterId,
) {
  require before.is_tidy(),
    after.extends(before),
    after.includes(0, hops),
    cost_of(hops) >= before.end.spent
  require is_path(network, Closed {}, before.start.router, hops, to)
  claim before.has_path(network, before.start, hops[..cut_at(hops, before.end.spent)])
  claim is_path(network, Closed {}, before.end.router, hops[cut_at(hops, before.end.spent)..], to)

  if hops.last() is some(last) {
    spec earlier = hops[..hops.size - 1]
    if cost_of(earlier) >= before.end.spent {
      passes_earlier_end(network, before, after, earlier, last.from)
    } else {
      earlier_part_is_kept(before, after, hops)
    }
  }
}

// Whether both routes' paths are known, so that the later one's can be compared with the steps.
spec fn is_one_more(
  network: Network,
  before: Route,
  after: Route,
  steps: [Step],
  step: Step,
) -> Bool {
  before.is_tidy()
    and before.is_resolved(network, steps)
    and after.extends(before)
    and after.adds_step(network, before, step)
}

proof fn pieces_match(
  network: Network,
  before: Route,
  after: Route,
  steps: [Step],
  step: Step,
  first: Path,
  second: Path,
) {
  require is_one_more(network, before, after, steps, step)
  claim before.has_path(network, before.start, first.hops)
    == follows(network, before.start.router, steps, first.hops)
  claim after.has_path(network, before.end, second.hops)
    == step.accepts(network, before.end.router, second.hops)
}

proof fn resolves_one_more(
  network: Network,
  before: Route,
  after: Route,
  steps: [Step],
  step: Step,
) {
  require is_one_more(network, before, after, steps, step), after.end.router == step.end()
  claim after.is_resolved(network, steps + [step])

  spec from = before.start.router
  prove every path: Path {
    if after.has_path(network, after.start, path.hops) {
      follows(network, from, steps + [step], path.hops)
    }
  } by {
    spec cut = cut_at(path.hops, before.end.spent)
    passes_earlier_end(network, before, after, path.hops, after.end.router)
    prove path.hops == path.hops[..cut] + path.hops[cut..]
    includes_joined(after, 0, path.hops[..cut], path.hops[cut..])
  }

  prove every path: Path {
    if follows(network, from, steps + [step], path.hops) {
      after.has_path(network, after.start, path.hops)
    }
  } by {
    prove every cut in 0..=path.hops.size {
      if follows(network, from, steps, path.hops[..cut])
          and step.accepts(network, end_of(from, steps), path.hops[cut..]) {
        after.has_path(network, after.start, path.hops)
      }
    } by {
      spec first = path.hops[..cut]
      spec second = path.hops[cut..]
      pieces_match(network, before, after, steps, step, Path { hops: first }, Path { hops: second })
      earlier_part_is_kept(before, after, first)
      cheapest.paths_join(
        network,
        Closed {},
        from,
        first,
        before.end.router,
        second,
        after.end.router,
      )
    }
  }
}

proof fn each_step_has_a_piece(
  network: Network,
  from: RouterId,
  steps: [Step],
  hops: [Hop],
  index: Int,
) {
  require follows(network, from, steps, hops), 0 <= index < steps.size
  decreases steps.size
  claim any piece: Path {
    steps[index].accepts(network, end_of(from, steps[..index]), piece.hops)
  }

  spec earlier = steps[..steps.size - 1]
  prove every cut in 0..=hops.size {
    if follows(network, from, earlier, hops[..cut])
        and steps[steps.size - 1].accepts(network, end_of(from, earlier), hops[cut..]) {
      any piece: Path {
        steps[index].accepts(network, end_of(from, steps[..index]), piece.hops)
      }
    }
  } by {
    if index < earlier.size {
      each_step_has_a_piece(network, from, earlier, hops[..cut], index)
    }
  }
}

pub proof fn steps_join(
  from: RouterId,
  first: [Step],
  middle: RouterId,
  second: [Step],
  to: RouterId,
) {
  require are_joined(from, first, middle), are_joined(middle, second, to)
  claim are_joined(from, first + second, to)

  if second.size > 0 {
    spec before = second[..second.size - 1]
    steps_join(from, first, middle, before, end_of(middle, before))
  }
}

pub proof fn each_step_takes_a_hop(
  network: Network,
  from: RouterId,
  steps: [Step],
  to: RouterId,
  hops: [Hop],
) {
  require are_joined(from, steps, to), follows(network, from, steps, hops)
  decreases steps.size
  claim steps.size <= hops.size

  if steps.last() is some(last) {
    spec before = steps[..steps.size - 1]
    prove every cut in 0..=hops.size {
      if follows(network, from, before, hops[..cut])
          and last.accepts(network, end_of(from, before), hops[cut..]) {
        steps.size <= hops.size
      }
    } by {
      each_step_takes_a_hop(network, from, before, end_of(from, before), hops[..cut])
    }
  }
}

// A path that follows the steps starts with one that follows the first of them.
pub proof fn first_steps_are_followed(
  network: Network,
  from: RouterId,
  steps: [Step],
  hops: [Hop],
  count: Int,
) {
  require follows(network, from, steps, hops), 0 <= count <= steps.size
  decreases steps.size
  claim any end in 0..=hops.size { follows(network, from, steps[..count], hops[..end]) }

  if count < steps.size {
    spec earlier = steps[..steps.size - 1]
    prove every cut in 0..=hops.size {
      if follows(network, from, earlier, hops[..cut]) {
        any end in 0..=hops.size { follows(network, from, steps[..count], hops[..end]) }
      }
    } by {
      first_steps_are_followed(network, from, earlier, hops[..cut], count)
    }
  }
}

pub proof fn followed_is_path(network: Network, from: RouterId, steps: [Step], hops: [Hop]) {
  require follows(network, from, steps, hops)
  decreases steps.size
  claim is_path(network, Closed {}, from, hops, end_of(from, steps))

  if steps.last() is some(last) {
    spec before = steps[..steps.size - 1]
    spec middle = end_of(from, before)
    prove every cut in 0..=hops.size {
      if follows(network, from, before, hops[..cut])
          and last.accepts(network, middle, hops[cut..]) {
        is_path(network, Closed {}, from, hops, last.end())
      }
    } by {
      followed_is_path(network, from, before, hops[..cut])
      if last is :leg(leg) {
        cheapest.path_was_open(network, leg.avoid, middle, hops[cut..], leg.to)
      }

      cheapest.paths_join(network, Closed {}, from, hops[..cut], middle, hops[cut..], last.end())
    }
  }
}
