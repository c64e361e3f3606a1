import ./route { Step }

// The network comes last, since a name may be used before it's declared.
fn plan_of(text: Str) -> Plan {
  var declarations = Declarations {}
  declarations.read(0, text)
  declarations.read(1, """
    link ab = a b cost 1 back 2
    link bc1 = b c cost 3
    link bc2 = c b cost 4
    router a, b, c, d limit 3
    """)
  check(declarations)
}

// The mistake's byte offset and message.
fn mistake_in(text: Str) -> Text {
  _ = plan_of(text) catch mistake { return "{mistake.at.offset}: {mistake.message}" }
  "no mistake"
}

fn steps_of_first_route(text: Str) -> List<Step> {
  plan = plan_of(text)
  plan.requests[0].course.steps(plan.stretches)
}

test "a route's names become hops and legs" {
  expected: List<Step> = [
    :hop(Hop { link: 0, from: 1, to: 0, cost: 2 }),
    :leg(Leg { to: 2, avoid: Frozen.of(Closed { routers: [3], links: [1] }) }),
    :hop(Hop { link: 2, from: 2, to: 1, cost: 4 }),
  ]

  expect steps_of_first_route("route r = b -> a ~> c avoid bc1, d -> b via bc2") == expected
}

test "a stretch means the same as its steps, however it's nested, repeated or ordered" {
  with_stretches = """
    route r = tour + out -> b via bc2
    stretch tour = out ~> a avoid d
    stretch out = a -> b + cable
    stretch cable = b -> c via bc1
    """
  expect steps_of_first_route(with_stretches) == steps_of_first_route(
    "route r = a -> b -> c via bc1 ~> a avoid d -> b -> c via bc1 -> b via bc2"
  )
}

test "a stretch has to join on, can't contain itself, and is checked even if it's unused" {
  expect mistake_in("route r = a -> b + s stretch s = a -> b")
    == "19: s starts at a, but what comes before it ends at b"
  expect mistake_in("stretch s = s") == "8: a stretch can't contain itself, but s uses s"
  expect mistake_in("stretch s = a -> b + t stretch t = s")
    == "8: a stretch can't contain itself, but s uses t uses s"
  expect mistake_in("stretch s = a -> x") == "17: no router is named 'x'"
  expect mistake_in("route r = a + b") == "14: 'b' is a router, not a stretch"
}

test "a name has to be declared once, and be of the right kind" {
  expect mistake_in("route a = a -> b") == "6: 'a' is also the name of a router"
  expect mistake_in("router x, x limit 1") == "10: 'x' is also the name of a router"
  expect mistake_in("link l = a x cost 1") == "11: no router is named 'x'"
  expect mistake_in("route r = a ~> c avoid B") == "23: no router, link or group is named 'B'"
  expect mistake_in("route r = a ~> c avoid r") == "23: 'r' is a route, not a router, link or group"
  expect mistake_in("route r = a -> ab") == "15: 'ab' is a link, not a router"
}

test "an explicit hop has to mean exactly one link" {
  expect mistake_in("route r = a -> c")
    == "15: no link joins a and c (for the cheapest way, write ~>)"
  expect mistake_in("route r = b -> c")
    == "15: several links join b and c, so add 'via bc1' or 'via bc2'"
  expect mistake_in("route r = b -> c via ab") == "21: link ab doesn't join b and c"
}

test "links, legs and routes have to go somewhere" {
  expect mistake_in("link l = a a cost 1") == "11: a link has to join two different routers"
  expect mistake_in("route r = a") == "10: expected a step after a"
  expect mistake_in("route r = a ~> a") == "15: this leg starts and ends at a"

  end = each("a", "c")
  expect mistake_in("route r = a ~> c avoid {end}")
    == "23: this leg can't avoid {end}, which is one of its ends"
}

test "avoiding a group is the same as writing its members in its place" {
  groups = "group g = bc2, d, ab, bc2 group h = d"
  expect steps_of_first_route("route r = a ~> c avoid bc1, g, b, h {groups}")
    == steps_of_first_route("route r = a ~> c avoid bc1, bc2, d, ab, bc2, b, d")
}

test "a group holds only routers and links, even if it's unused, and is only for avoiding" {
  expect mistake_in("group g = a, x") == "13: no router or link is named 'x'"
  expect mistake_in("group g = a, g") == "13: 'g' is a group, not a router or link"
  expect mistake_in("group g = h group h = a") == "10: 'h' is a group, not a router or link"
  expect mistake_in("group g = r route r = a -> b") == "10: 'r' is a route, not a router or link"
  expect mistake_in("group ab = a") == "6: 'ab' is also the name of a link"
  expect mistake_in("route g = a -> b group g = a") == "6: 'g' is also the name of a group"
  expect mistake_in("route r = a ~> g group g = b") == "15: 'g' is a group, not a router"
  expect mistake_in("route r = a -> b via g group g = ab") == "21: 'g' is a group, not a link"
}

test "a group that holds one of a leg's ends is reported where the leg names it" {
  end = each("a", "c")
  expect mistake_in("stretch s = a ~> c avoid d, g group g = ab, b, {end}")
    == "28: this leg can't avoid {end}, which is one of its ends"
}
