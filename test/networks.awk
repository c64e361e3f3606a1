# Draws a network of 2,000 routers and at most 5,000 links, with two-leg routes of at most 255 hops.
# Run it as: awk -v shape=NAME -v routes=COUNT -f networks.awk

function draw(n) { seed = seed * 48271 % 2147483647; return seed % n }
function link(a, b, cost) { print "link l" links " = r" a " r" b " cost " cost; return "l" links++ }
function route(steps) { print "route t" made++ " = " steps }

# Joins each edge router to both of the cores r0 and r1, by the links l(2i - 3) and l(2i - 2).
function uplinks(core_cost, is_uneven,  i, cost) {
  link(0, 1, core_cost)
  for (i = 2; i < 2000; i++) {
    cost = is_uneven ? 2 + draw(17) : 10
    link(0, i, cost)
    link(1, i, 20 - cost)
  }
}

BEGIN {
  seed = 1
  links = made = 0
  for (i = 0; i < 2000; i++) print "router r" i " limit 255"

  if (shape == "uneven") {
    # The paths tie, though their links don't.
    uplinks(1, 1)
    while (made < routes) route("r0 ~> r1 avoid l0 ~> r" 2 + draw(1998))
  } else if (shape == "twice") {
    # Both legs have many tied paths.
    uplinks(1, 0)
    while (made < routes) {
      from = 2 + draw(999)
      to = 1001 + draw(999)
      route("r" from " ~> r1 avoid l0, l" 2 * from - 2 " ~> r" to " avoid l0, l" 2 * to - 2)
    }
  } else if (shape == "all-but-one") {
    # Only the last of the cheapest paths leaves the route.
    uplinks(100, 0)
    while (made < routes) route("r0 ~> r1 avoid r1999 ~> r" 2 + draw(1998))
  } else if (shape == "pairs") {
    # Each tied path takes two entries of its own.
    link(0, 1, 1)
    for (i = 2; i < 2000; i += 2) { link(0, i, 10); link(i, i + 1, 10); link(i + 1, 1, 10) }
    while (made < routes) route("r0 ~> r1 avoid l0 ~> r" 2 + draw(1998) " avoid l0")
  } else if (shape == "three-cores") {
    # One waypoint leads from any path of the first leg onto any path of the second.
    link(0, 1, 1)
    link(1, 2, 1)
    for (i = 3; i < 2000; i++) { link(i % 2 * 2, i, 10); link(1, i, 10) }
    while (made < routes) route("r0 ~> r1 avoid l0 ~> r2 avoid l1")
  } else {
    exit 1
  }
}
