import ./syntax { Declarations }

// The names of the routes that are picked, in the order that they're given back.
fn routes_picked_by(only: [Text]) -> Text {
  var declarations = Declarations {}
  declarations.read(0, """
    router a, b, c limit 3
    link ab = a b cost 1
    link bc = b c cost 1
    group duct = ab, bc
    stretch inner = a -> b
    stretch outer = inner -> c
    route out = a -> b -> c
    route back = c -> b -> a
    route nested = outer -> b
    route joined = c ~> a + inner
    """)
  checked = plan.check(declarations)
  picked(checked, only).map(position => checked.requests[position].name).join(" ")
}

expect routes_picked_by([]) == "out back nested joined"
expect routes_picked_by(["back"]) == "back"

test "a router picks the routes that start there, and not those that pass through or end there" {
  expect routes_picked_by(["a"]) == "out nested"
  expect routes_picked_by(["c"]) == "back joined"
  expect routes_picked_by(["b"]) fails IdleRouter { name: "b" }
}

test "routes are picked once each, in the order that they were declared" {
  expect routes_picked_by(["joined", "out", "a", "out"]) == "out nested joined"
  expect routes_picked_by(["joined", "out", "a", "b", "out"]) fails IdleRouter { name: "b" }
}

test "any other name is refused, even beside one that picks a route" {
  name = each("inner", "ab", "duct", "Out", "ou", "out,back", "")
  expect routes_picked_by(["out", name, "later"]) fails UnknownName { name: found }
    and found == name
}
