// Which routes the names after `--only` pick.
import ./plan { Plan, Request }

pub data UnknownName { name: Text }
pub data NoRoutes {}

// A router that's named, but starts no route.
pub data IdleRouter { name: Text }

// A route is picked by its own name, or by its first router's. With no names, every route is.
pub spec fn is_picked(plan: Plan, only: [Text], request: Request) -> Bool {
  only.size == 0
    or only.has(request.name)
    or (plan.network.routers.get(request.course.from) is some(first) and only.has(first.name))
}

spec fn are_known(plan: Plan, only: [Text]) -> Bool {
  every name in only {
    plan.requests.any(request => request.name == name)
      or plan.network.routers.any(router => router.name == name)
  }
}

// Whether the name would pick some route if it stood alone.
pub spec fn picks_a_route(plan: Plan, name: Text) -> Bool {
  any request in plan.requests { is_picked(plan, [name], request) }
}

// Whether the files declare a route, and no name picks nothing.
pub spec fn is_valid_choice(plan: Plan, only: [Text]) -> Bool {
  plan.requests.size > 0 and every name in only { picks_a_route(plan, name) }
}

// The positions of the picked routes in `plan.requests`.
pub fn picked(plan: Plan, only: [Text]) -> List<Size> {
  claim succeeds == is_valid_choice(plan, only)
  claim (fails UnknownName) == not are_known(plan, only)

  // It gives every route that's picked, and no other.
  claim if succeeds {
    every position in result { position < plan.requests.size }
      and every position, request in plan.requests {
        result.has(position) == is_picked(plan, only, request)
      }
  }

  // None comes twice, or before one that was declared earlier.
  claim if succeeds {
    every at in 1..result.size { result[at - 1] < result[at] }
  }

  routers = plan.network.routers
  known = Set.of(plan.requests.map(request => request.name) + routers.map(router => router.name))
  if only.first_where(name => not known.has(name)) is some(name) { fail UnknownName { name } }
  if plan.requests.is_empty() { fail NoRoutes {} }

  useful = Set.of(
    plan.requests.map(request => request.name)
      + plan.requests.map(request => routers[request.course.from].name)
  )

  if only.first_where(name => not useful.has(name)) is some(name) { fail IdleRouter { name } }

  names = Set.of(only)
  var positions = List<Size>()
  for position, request in plan.requests {
    if only.is_empty() or names.has(request.name) or names.has(routers[request.course.from].name) {
      positions.push(position)
    }
  }

  positions
}
