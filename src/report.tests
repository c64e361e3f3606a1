import random
import tasks
import ./model { Request, World }
import ./route { Leg, Step }
import ./syntax { Declarations, Mistake }
import ./texts

// A square grid with equal costs, in which a leg has many tied paths.
fn grid(side: Size) -> World {
  var world = World { router_count: side * side }
  for from in 0..side * side {
    for to in [from + 1, from + side] {
      if to >= side * side or (to == from + 1 and to % side == 0) { continue }
      world.add_link(from, to, cost: 1, back: 1)
    }
  }

  world
}

// What `compile` prints for the routes. It fails if that takes more memory than this.
fn lists_within(megabytes: Int, world: World, limit: Int, routes: Str) -> Text {
  var declarations = Declarations {}
  declarations.read(0, texts.network_text(world, List.filled(world.router_count, limit)) + routes)
  checked = plan.check(declarations)
  tasks.isolated(
    limits: tasks.Limits { memory: megabytes * 1_000_000 },
    () => lists(checked, []).text,
  )
}

test "a route of 4,096 wide legs is refused under an ordinary limit, and doesn't stop the others" {
  routes = "route huge = s11 route fine = r0 -> r1\n" + texts.doubled("r0 ~> r399 ~> r0", times: 11)
  expect lists_within(32, grid(20), 10, routes) == """
    huge: refused: it needs more than the 10 entries that r0 supports
    fine: r0 to r1, cost 1, 1 of 10 entries
      waypoint r1  r0 -> r1

    """
}

test "no limit lets a stretch that's doubled 20 times use up the memory" {
  routes = "route big = s20\n" + texts.doubled("r0 -> r1 -> r0", times: 20)
  expect lists_within(16, grid(2), 255, routes)
    == "big: refused: it needs more than the 255 entries that r0 supports\n"
  expect lists_within(16, grid(2), 4_294_967_295, routes) fails Mistake { .. }
}

test "a doubled stretch that avoids 200 routers is refused in little memory" {
  places = List.filled_by(200, index => "r{index + 2}").join(", ")
  routes = "route big = s15\n" + texts.doubled("r0 ~> r1 avoid {places} -> r0", times: 15)
  expect lists_within(16, grid(20), 255, routes)
    == "big: refused: it needs more than the 255 entries that r0 supports\n"
}

// Goes to and fro between the grid's first and last rows, by legs and by hops.
fn zigzag(edit rng: random.Rng, world: World, side: Size, step_count: Size) -> Request {
  var steps = List<Step>(), at = 0
  hops_first = rng.below(2) * rng.below(step_count / 10)
  for done in 0..step_count {
    step: Step = if done < hops_first or rng.below(4) == 0 {
      :hop(rng.choice(world.hops.filter(hop => hop.from == at)) else panic("a router has links"))
    } else {
      to = rng.below(side) + if at < side { side * (side - 1) } else { 0 }
      :leg(Leg { to, avoid: Frozen.of(Closed { links: [rng.below(world.link_count())] }) })
    }

    steps.push(step)
    at = model.end_of(step)
  }

  Request { from: 0, steps }
}

test "refusing a route takes little memory, however far past its limit it goes" {
  var rng = random.new(each(0..12))
  world = grid(20)
  limit = rng.below(17)
  request = zigzag(edit rng, world, 20, 1000 + rng.below(5000))
  routes = texts.course_text(edit rng, world, "route", "long", request)
  expect lists_within(16, world, limit, routes).starts_with("long: refused: it needs ")
}

test "refusing a repeated stretch takes little memory, whatever its steps hold" {
  var rng = random.new(each(0..8))
  world = grid(20)
  limit = 255 - rng.below(128)
  var course = "r0", step_count = 0
  for _ in 0..1 + rng.below(3) {
    places = List.filled_by(1 + rng.below(400), _ => {
      if rng.below(2) == 0 {
        "r{2 + rng.below(398)}"
      } else {
        "l{1 + rng.below(world.link_count() - 1)}"
      }
    })

    course.add(" ~> r1 avoid {places.join(", ")} -> r0")
    step_count += 2
  }

  // One level more, and the route would be refused by its count of steps alone.
  var level = 0
  while 2 * step_count <= (limit + 1) * world.router_count {
    level += 1
    step_count *= 2
  }

  routes = texts.doubled(course, times: level) + "route long = s{level}"
  expect lists_within(16, world, limit, routes)
    == "long: refused: it needs more than the {limit} entries that r0 supports\n"
}
