# Draws a network of 2,000 routers and at most 5,000 links, with two-leg routes of at most 255 hops.
# That's the size for which an audit is promised a minute. Scripts run this by `draw_network`, or
# you can run it as: awk -v shape=NAME -v routes=COUNT -f networks.awk

function draw(n) { seed = seed * 48271 % 2147483647; return seed % n }
function router(name, limit) { print "router " name " limit " limit }
function routers(limit,  i) { for (i = 0; i < 2000; i++) router("r" i, limit) }
function link(a, b, cost) { print "link l" links " = r" a " r" b " cost " cost; return "l" links++ }
function cheap_link(a, b) { link(a, b, 1 + draw(3) " back " 1 + draw(3)) }
function route(steps) { print "route t" made++ " = " steps }

# Declares the cores a and b, and joins each edge router p<i> to them by the links a<i> and b<i>.
function two_cores(  i) {
  router("a, b", 8)
  print "link core = a b cost 1"
  for (i = 0; i < 1998; i++) {
    router("p" i, 8)
    print "link a" i " = a p" i " cost 10"
    print "link b" i " = b p" i " cost 10"
  }
}

# Joins each edge router to both of the cores r0 and r1, by the links l(2i - 3) and l(2i - 2).
function uplinks(core_cost, is_uneven,  i, cost) {
  link(0, 1, core_cost)
  for (i = 2; i < 2000; i++) {
    cost = is_uneven ? 2 + draw(17) : 10
    link(0, i, cost)
    link(1, i, 20 - cost)
  }
}

# Joins `size` routers from `first` on by `count` links at random.
function mesh(first, size, count,  i, a) {
  for (i = 1; i < size; i++) link(first + draw(i), first + i, 1 + draw(1000))
  for (; i <= count; i++) {
    a = draw(size)
    link(first + a, first + (a + 1 + draw(size - 1)) % size, 1 + draw(1000))
  }
}

# Hangs the routers from `first` on in a line from r0. Each two neighboring links share a duct.
function spur(first,  i, this, last) {
  for (i = first; i < 2000; i++) {
    this = link(i == first ? 0 : i - 1, i, 1 + draw(1000))
    if (i > first) print "group duct" i " = " last ", " this
    last = this
  }
}

BEGIN {
  seed = 1
  links = made = 0

  if (shape == "grid") {
    # A grid of 50 by 40 with some diagonals. Its costs are low, so that many paths tie.
    for (i = 0; i < 2000; i++) {
      router("r" i, 20)
      if (i % 50 < 49) cheap_link(i, i + 1)
      if (i < 1950) cheap_link(i, i + 50)
    }
    for (i = 0; links < 5000; i++) if (i % 50 < 49) cheap_link(i, i + 51)
    for (i = 0; i < 100; i++) print "group g" i " = l" draw(5000) ", l" draw(5000) ", l" draw(5000)
    while (made < routes) {
      from = draw(2000)
      via = (from + 2 + draw(1996)) % 2000
      to = (via + 2 + draw(1996)) % 2000
      route("r" from " ~> r" via " avoid r" (via + 1) % 2000 " ~> r" to " avoid g" made % 100)
    }
  } else if (shape == "spur") {
    # The routes run down a spur of 225 routers into a mesh, and each failure on it cuts them off.
    routers(20)
    for (i = 1; i < 2000; i++) link(i < 1775 ? draw(i) : i - 1, i, 1 + draw(1000))
    while (links < 5000) { i = draw(1775); link(i, (i + 1 + draw(1774)) % 1775, 1 + draw(1000)) }
    for (i = 1775; i < 1998; i++) print "group duct" i " = l" i ", l" i + 1
    while (made < routes) route("r1999 ~> r" draw(800) " ~> r" 800 + draw(800))
  } else if (shape == "ties-across") {
    # The first leg goes from core to core, by any of the edge routers.
    two_cores()
    while (made < routes) route("a ~> b avoid core ~> p" 1 + (made + 1) % 1997)
  } else if (shape == "ties-edge") {
    # The same, but from an edge router.
    two_cores()
    while (made < routes) {
      from = 1 + made % 1997
      route("p" from " ~> b avoid b" from ", core ~> p" 1 + (made + 1) % 1997)
    }
  } else if (shape == "uneven") {
    # The paths tie, though their links don't.
    routers(255)
    uplinks(1, 1)
    while (made < routes) route("r0 ~> r1 avoid l0 ~> r" 2 + draw(1998))
  } else if (shape == "twice") {
    # Both legs have many tied paths.
    routers(255)
    uplinks(1, 0)
    while (made < routes) {
      from = 2 + draw(999)
      to = 1001 + draw(999)
      route("r" from " ~> r1 avoid l0, l" 2 * from - 2 " ~> r" to " avoid l0, l" 2 * to - 2)
    }
  } else if (shape == "all-but-one") {
    # Only the last of the cheapest paths leaves the route.
    routers(255)
    uplinks(100, 0)
    while (made < routes) route("r0 ~> r1 avoid r1999 ~> r" 2 + draw(1998))
  } else if (shape == "pairs") {
    # Each tied path takes two entries of its own.
    routers(255)
    link(0, 1, 1)
    for (i = 2; i < 2000; i += 2) { link(0, i, 10); link(i, i + 1, 10); link(i + 1, 1, 10) }
    while (made < routes) route("r0 ~> r1 avoid l0 ~> r" 2 + draw(1998) " avoid l0")
  } else if (shape == "three-cores") {
    # One waypoint leads from any path of the first leg onto any path of the second.
    routers(255)
    link(0, 1, 1)
    link(1, 2, 1)
    for (i = 3; i < 2000; i++) { link(i % 2 * 2, i, 10); link(1, i, 10) }
    while (made < routes) route("r0 ~> r1 avoid l0 ~> r2 avoid l1")
  } else if (shape == "backups") {
    # No failure cuts the spur off, but each detour is far dearer than any path in the mesh.
    routers(255)
    mesh(0, 1775, 4750)
    spur(1775)
    for (i = 0; i < 25; i++) link(draw(1775), 1999 - 9 * i, 1000000)
    while (made < routes) {
      route("r1999 ~> r" 1 + draw(800) " avoid r" 1700 + draw(75) " ~> r" 801 + draw(800))
    }
  } else if (shape == "barbell") {
    # There's a mesh on both sides of each failure.
    routers(255)
    mesh(0, 500, 1300)
    mesh(500, 1275, 3470)
    spur(1775)
    link(1999, 500, 1)
    while (made < routes) route("r" draw(500) " ~> r" 500 + draw(600) " ~> r" 1100 + draw(600))
  } else if (shape == "line") {
    # Thousands of dear links lead around each failure.
    routers(255)
    spur(1)
    while (links < 5000) { i = draw(2000); link(i, (i + 1 + draw(1999)) % 2000, 3000000 + draw(1000000)) }
    while (made < routes) { i = draw(1745); route("r" i " ~> r" i + 1 + draw(254) " ~> r" i + 255) }
  } else if (shape == "rails") {
    # The routes avoid a cheaper rail beside the spur, so they take over 200 entries.
    routers(255)
    mesh(0, 1776, 4600)
    for (i = 1777; i < 2000; i += 2) {
      near = link(i - 2, i - 1, 10)
      far = link(i - 1, i, 10)
      rail = link(i - 2, i, 15)
      rails = rails ? rails ", " rail : rail
      print "group near" i " = " near ", " rail "\ngroup far" i " = " far ", " rail
    }
    print "group rails = " rails
    while (made < routes) route("r1999 ~> r" draw(800) " avoid rails ~> r" 800 + draw(800))
  } else {
    exit 1
  }
}
