// The lists that `compile` prints.
import server/scenarios { CommandResult, run_command, write_file }
import ../main { compile, four_in_line, mistake_at, with_tool, write_backbone }

test "each entry is printed with its path, and any that tie with it" with scenarios {
  with_tool(() => {
    routes = """
      route any = a ~> d
      route exact = a -> c -> d
      route around = a ~> d avoid c
      route cable = b -> d -> e via de2
      """
    expect compile(routes) == CommandResult {
      stdout: """
        any: a to d, cost 2, 1 of 2 entries
          waypoint d  a -> b -> d (tied paths also use ac, cd)
        exact: a to d, cost 2, 2 of 2 entries
          waypoint c  a -> c
          waypoint d  c -> d
        around: a to d, cost 2, 2 of 2 entries
          waypoint b  a -> b
          waypoint d  b -> d
        cable: b to e, cost 6, 2 of 2 entries
          waypoint d  b -> d
          link de2    d -> e via de2

        """,
    }
  })
}

test "a link may cost more in one direction, and costs add up past 32 bits" with scenarios {
  with_tool(() => {
    write_file(
      "net",
      """
        router a, b, c, d, e limit 3
        link ab = a b cost 1
        link bd = b d cost 1
        link ac = a c cost 1
        link cd = c d cost 1 back 4
        link de = d e cost 4294967295
        """,
    )
    expect compile("route out = a ~> e\nroute home = e ~> a\nroute dear = d -> c\n")
      == CommandResult {
        stdout: """
          out: a to e, cost 4294967297, 1 of 3 entries
            waypoint e  a -> b -> d -> e (tied paths also use ac, cd)
          home: e to a, cost 4294967297, 1 of 3 entries
            waypoint a  e -> d -> b -> a
          dear: d to c, cost 4, 1 of 3 entries
            link cd  d -> c

          """,
      }
  })
}

test "an entry can span the joins between stretches" with scenarios {
  with_tool(() => {
    write_file(
      "line",
      """
        router a, b, c, d limit 1
        link ab = a b cost 1
        link bc = b c cost 1
        link cd = c d cost 1
        stretch west = a -> b
        stretch east = c ~> d
        route r = west -> c + east
        """,
    )
    expect run_command("compile line") == CommandResult {
      stdout: "r: a to d, cost 3, 1 of 1 entry\n  waypoint d  a -> b -> c -> d\n",
    }
  })
}

test "a route may use stretches that come later, and may end at a router whose limit is 0"
    with scenarios {
  with_tool(() => {
    write_file("net", four_in_line)
    routes = """
      route joined = far + east
      stretch far = west -> c
      stretch west = a -> b
      stretch east = c ~> d
      route frail = weak -> a
      route toward = a -> weak
      route lost = a ~> island
      """
    expect compile(routes) == CommandResult {
      exit_code: 1,
      stdout: """
        joined: a to d, cost 3, 1 of 1 entry
          waypoint d  a -> b -> c -> d
        frail: refused: it needs 1 entry, and weak supports 0
        toward: a to weak, cost 1, 1 of 1 entry
          waypoint weak  a -> weak
        lost: refused: no path leads from a to island

        """,
    }
  })
}

test "a list has no link entry that an equally short one does without" with scenarios {
  with_tool(() => {
    write_file(
      "net",
      """
        router a, b, c, d limit 3
        link ab = a b cost 1
        link bd = b d cost 1
        link spare = b d cost 2
        link bc = b c cost 1
        link cd = c d cost 1
        """,
    )
    routes = """
      route r = a ~> d avoid bd
      route home = d ~> a avoid bd
      route short = b ~> d avoid bd
      route pinned = a ~> d avoid bd -> b via spare
      """
    expect compile(routes) == CommandResult {
      stdout: """
        r: a to d, cost 3, 2 of 3 entries
          waypoint c  a -> b -> c
          waypoint d  c -> d
        home: d to a, cost 3, 2 of 3 entries
          waypoint c  d -> c
          waypoint a  c -> b -> a
        short: b to d, cost 2, 1 of 3 entries
          link spare  b -> d via spare
        pinned: a to b, cost 5, 3 of 3 entries
          waypoint c  a -> b -> c
          waypoint d  c -> d
          link spare  d -> b via spare

        """,
    }

    write_file("routes", "route r = a ~> d avoid bd")
    expect run_command("fail spare net routes") == CommandResult { stdout: "r: holds\n" }
  })
}

test "of equally good lists, a route gets the one whose links were declared first" with scenarios {
  var net = "router a, b, p0, p1, p2 limit 8\nlink core = a b cost 1\n"
  for i in 0..3 {
    net.add("link a{i} = a p{i} cost 10\nlink b{i} = b p{i} cost 10\n")
  }

  with_tool(() => {
    write_file("net", net)
    routes = """
      route across = a ~> b avoid core ~> p2
      route edge = p1 ~> b avoid b1, core ~> p2
      """
    expect compile(routes) == CommandResult {
      stdout: """
        across: a to p2, cost 30, 3 of 8 entries
          waypoint p0  a -> p0
          waypoint b   p0 -> b
          waypoint p2  b -> p2
        edge: p1 to p2, cost 40, 4 of 8 entries
          waypoint a   p1 -> a
          waypoint p0  a -> p0
          waypoint b   p0 -> b
          waypoint p2  b -> p2

        """,
    }
  })
}

test "a leg keeps clear of a group's members, and a refusal names them" with scenarios {
  with_tool(() => {
    write_backbone("""
      route dry = lon ~> ams avoid sea
      route south = dub -> lon -> par ~> waw avoid east
      route stuck = lon ~> fra avoid sea, par
      """)
    expect run_command("compile net routes") == CommandResult {
      exit_code: 1,
      stdout: """
        dry: lon to ams, cost 17, 3 of 5 entries
          waypoint par  lon -> par
          waypoint fra  par -> fra
          waypoint ams  fra -> ams
        south: dub to waw, cost 30, 3 of 3 entries
          waypoint par  dub -> lon -> par
          waypoint prg  par -> fra -> prg
          waypoint waw  prg -> waw
        stuck: refused: no path from lon to fra avoids par, sea-1, sea-2

        """,
    }

    expect compile("group site = ber, fra\nroute r = dub ~> fra avoid site")
      == mistake_at("routes:2:28", "this leg can't avoid fra, which is one of its ends")
  })
}
