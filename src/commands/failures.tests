// What `fail` and `audit` say of a list.
import server/scenarios { CommandResult, run_command, write_file }
import ../main { mistake, with_tool, write_backbone }

test "a failed link is reported for each list" with scenarios {
  with_tool(() => {
    write_file(
      "routes",
      """
        route any = a ~> d
        route exact = a -> c -> d
        route cable = b -> d -> e via de2
        """,
    )
    expect run_command("fail ab net routes")
      == CommandResult { stdout: "any: holds\nexact: holds\ncable: holds\n" }
    expect run_command("fail cd net routes") == CommandResult {
      exit_code: 1,
      stdout: """
        any: holds
        exact: strays, and its cost goes from 2 to 4
          waypoint d  c -> a -> b -> d
        cable: holds

        """,
    }

    expect run_command("fail de2 net routes") == CommandResult {
      exit_code: 1,
      stdout: "any: holds\nexact: holds\ncable: dropped at d, because link de2 is down\n",
    }

    expect run_command("fail any net routes") == mistake("no router, link or group is named 'any'")
  })
}

test "a failure can cut a waypoint off, and a refused route stays refused" with scenarios {
  with_tool(() => {
    write_file(
      "routes",
      """
        link ferry = d island cost 9
        route trip = a ~> island
        route long = a -> b -> a -> b
        """,
    )
    expect run_command("fail ferry net routes") == CommandResult {
      exit_code: 1,
      stdout: """
        trip: dropped at a, because waypoint island is unreachable
        long: refused: it needs 3 entries, and a supports 2

        """,
    }
  })
}

test "every entry that goes another way is shown, and a drop is placed where it happens"
    with scenarios {
  with_tool(() => {
    write_file(
      "routes",
      """
        router hub limit 4
        link spoke = hub a cost 1
        link ferry = d island cost 9
        route twice = hub -> a -> b -> d -> b -> a
        route back = hub -> a -> b -> a -> c
        route trip = hub -> a -> b ~> island
        """,
    )
    expect run_command("fail ab net routes") == CommandResult {
      exit_code: 1,
      stdout: """
        twice: strays, and its cost goes from 5 to 9
          waypoint b  hub -> a -> c -> d -> b
          waypoint a  b -> d -> c -> a
        back: strays, and its cost goes from 4 to 8
          waypoint b  hub -> a -> c -> d -> b
          waypoint a  b -> d -> c -> a
        trip: strays, and its cost goes from 12 to 14
          waypoint b  hub -> a -> c -> d -> b

        """,
    }

    expect run_command("fail ferry net routes") == CommandResult {
      exit_code: 1,
      stdout: """
        twice: holds
        back: holds
        trip: dropped at b, because waypoint island is unreachable

        """,
    }
  })
}

test "a failed router takes its links down, and a group's members fail at once" with scenarios {
  with_tool(() => {
    write_backbone("""
      route plain = dub ~> fra
      route cable = dub -> lon -> ams via sea-2 ~> waw
      route free = lon ~> ams
      route home = ams ~> dub
      """)
    expect run_command("fail sea net routes") == CommandResult {
      exit_code: 1,
      stdout: """
        plain: holds
        cable: dropped at lon, because link sea-2 is down
        free: strays, and its cost goes from 5 to 17
          waypoint ams  lon -> par -> fra -> ams
        home: strays, and its cost goes from 11 to 23
          waypoint dub  ams -> fra -> par -> lon -> dub

        """,
    }

    expect run_command("fail ams net routes") == CommandResult {
      exit_code: 1,
      stdout: """
        plain: holds
        cable: dropped at lon, because link sea-2 is down
        free: dropped at lon, because waypoint ams is unreachable
        home: dropped at ams, because waypoint dub is unreachable

        """,
    }
  })
}

test "a stray names the places that it enters, if a leg that its entry covers avoids them"
    with scenarios {
  with_tool(() => {
    write_backbone("""
      stretch tail = par ~> waw avoid east
      route south = dub -> lon -> par + tail
      route later = par ~> prg ~> waw avoid ber
      route earlier = par ~> fra avoid ber ~> prg
      """)
    expect run_command("fail fra-prg net routes") == CommandResult {
      exit_code: 1,
      stdout: """
        south: strays into ber, fra-ber, and its cost goes from 30 to 35
          waypoint prg  par -> fra -> ber -> prg
        later: strays, and its cost goes from 19 to 24
          waypoint prg  par -> fra -> ber -> prg
        earlier: strays into ber, and its cost goes from 11 to 16
          waypoint prg  par -> fra -> ber -> prg

        """,
    }

    write_backbone("route north = dub ~> ams avoid par")
    expect run_command("fail sea net routes").stdout == """
      north: strays into par, and its cost goes from 11 to 23
        waypoint ams  dub -> lon -> par -> fra -> ams

      """
  })
}

// Three ways from a to d, by b, c and e, each dearer than the last.
const three_ways = """
  router a, b, c, d, e limit 3
  link ab = a b cost 1
  link bd = b d cost 1
  link ac = a c cost 2
  link cd = c d cost 2
  link ae = a e cost 3
  link ed = e d cost 3
  """

test "a router's failure can send a list into an avoided place" with scenarios {
  with_tool(() => {
    write_file("net", three_ways)
    write_file(
      "routes",
      """
        route plain = a ~> d
        route shy = a ~> d avoid c
        route low = a ~> d avoid b
        route back = a -> b -> a
        route first = b ~> d
        """,
    )
    expect run_command("fail b net routes") == CommandResult {
      exit_code: 1,
      stdout: """
        plain: strays, and its cost goes from 2 to 4
          waypoint d  a -> c -> d
        shy: strays into c, and its cost goes from 2 to 4
          waypoint d  a -> c -> d
        low: holds
        back: dropped at a, because waypoint b is unreachable
        first: dropped at b, because waypoint d is unreachable

        """,
    }
  })
}

test "an audit lists drops, then strays into avoided places, then other strays" with scenarios {
  with_tool(() => {
    write_file("net", three_ways)
    write_file(
      "routes",
      """
        group duct = ab, ac
        group West = ab, ac, ae, ab
        group site = d, e
        route shy = a ~> d avoid e
        route long = a -> b -> a -> b -> a
        route low = a ~> d avoid b
        """,
    )
    expect run_command("audit net routes") == CommandResult {
      exit_code: 1,
      stdout: """
        shy: holds in 6 of 11 failures
          West: dropped at a, because waypoint d is unreachable
          duct: strays into e, and its cost goes from 2 to 6
          ab: strays, and its cost goes from 2 to 4
          b: strays, and its cost goes from 2 to 4
          bd: strays, and its cost goes from 2 to 4
        long: refused: it needs 4 entries, and a supports 3
        low: holds in 6 of 11 failures
          West: dropped at a, because waypoint c is unreachable
          c: dropped at a, because waypoint c is unreachable
          ac: strays into b, and its cost goes from 4 to 6
          cd: strays into b, and its cost goes from 4 to 6
          duct: strays, and its cost goes from 4 to 10

        """,
    }
  })
}

test "one tied path is enough to enter a place, but not one that the entry touched before"
    with scenarios {
  with_tool(() => {
    write_file(
      "net",
      """
        router a, b, c, d, x, y limit 3
        link ab = a b cost 1
        link bc = b c cost 1
        link cd = c d cost 1
        link ax = a x cost 2
        link xb = x b cost 2
        link ay = a y cost 2
        link yb = y b cost 2
        route tied = a ~> b avoid y, ax
        route past = a ~> b avoid c ~> d
        """,
    )
    expect run_command("audit net") == CommandResult {
      exit_code: 1,
      stdout: """
        tied: holds in 10 of 11 failures
          ab: strays into ax, y, and its cost goes from 1 to 4
        past: holds in 6 of 11 failures
          b: dropped at a, because waypoint d is unreachable
          bc: dropped at a, because waypoint d is unreachable
          c: dropped at a, because waypoint d is unreachable
          cd: dropped at a, because waypoint d is unreachable
          ab: strays, and its cost goes from 3 to 6

        """,
    }
  })
}

test "an audit leaves out the failures of a route's own ends, and counts the rest" with scenarios {
  with_tool(() => {
    write_file("net", "router a, b limit 1 link one = a b cost 5 route r = a ~> b")
    expect run_command("audit net") == CommandResult {
      exit_code: 1,
      stdout: "r: holds in 0 of 1 failure\n  one: dropped at a, because waypoint b is unreachable\n",
    }

    write_file("more", "link two = a b cost 5 group home = a, one, two")
    expect run_command("audit net more")
      == CommandResult { stdout: "r: holds in 2 of 2 failures\n" }
  })
}

// With 120 routers, two routes are enough for the atlas to have a table, and one isn't.
test "a dear detour is audited alike with and without a table of paths" with scenarios {
  var net = """
    router h, s1, s2 limit 2
    link far = s1 s2 cost 1
    link near = s2 h cost 1
    link backup = s1 p0 cost 1000
    """
  for i in 0..117 { net.add("\nrouter p{i} limit 2 link l{i} = h p{i} cost 1") }
  mine = """
    mine: holds in 233 of 238 failures
      h: dropped at s1, because waypoint p5 is unreachable
      l5: dropped at s1, because waypoint p5 is unreachable
      far: strays into p0, and its cost goes from 3 to 1002
      near: strays into p0, and its cost goes from 3 to 1002
      s2: strays into p0, and its cost goes from 3 to 1002

    """
  other = """
    other: holds in 237 of 238 failures
      l1: dropped at p1, because waypoint h is unreachable

    """
  with_tool(() => {
    write_file("net", net)
    write_file("routes", "route mine = s1 ~> p5 avoid p0\nroute other = p1 -> h\n")
    expect run_command("audit net routes") == CommandResult { exit_code: 1, stdout: mine + other }
    expect run_command("--only mine audit net routes")
      == CommandResult { exit_code: 1, stdout: mine }
  })
}
