// Which routes the names after `--only` pick.
import ./plan { Plan }

pub data UnknownName { name: Text }

// The positions in `plan.requests` of the routes that any of the names picks. With no names, every
// route is picked.
pub fn picked(plan: Plan, only: [Text]) -> List<Size> {
  routers = plan.network.routers
  known = Set.of(plan.requests.map(request => request.name) + routers.map(router => router.name))
  if only.first_where(name => not known.has(name)) is some(name) { fail UnknownName { name } }

  names = Set.of(only)
  var positions = List<Size>()
  for position, request in plan.requests {
    if only.is_empty() or names.has(request.name) or names.has(routers[request.course.from].name) {
      positions.push(position)
    }
  }

  positions
}
