// These tests run the real main on a simulated machine.
import random
import server/scenarios { CommandResult, run_command, start_command, write_file }
import ./model { Request, World }
import ./texts { Block, Verdict }

// A square whose two sides tie, then two parallel links, and a router that's cut off.
const square = """
  router a, b, c, d, e, island limit 2
  link ab = a b cost 1
  link bd = b d cost 1
  link ac = a c cost 1
  link cd = c d cost 1
  link de1 = d e cost 5
  link de2 = d e cost 5
  """

fn with_tool(scene: fn()) {
  scenarios.run(main, autostart: false, files: [("net", square)], scene)
}

fn compile(routes: Str) -> CommandResult {
  write_file("routes", routes)
  run_command("compile net routes")
}

// How a command ends for a mistake at this file, line and column.
fn mistake_at(place: Str, message: Str) -> CommandResult {
  CommandResult { exit_code: 2, stderr: "{place}: {message}\n" }
}

// The same, for a mistake that has no place in a file.
fn mistake(message: Str) -> CommandResult { mistake_at("waypoints", message) }

test "each entry is printed with its path, and any that tie with it" with scenarios {
  with_tool(() => {
    routes = """
      route any = a ~> d
      route exact = a -> c -> d
      route around = a ~> d avoid c
      route cable = b -> d -> e via de2
      """
    expect compile(routes) == CommandResult {
      stdout: """
        any: a to d, cost 2, 1 of 2 entries
          waypoint d  a -> b -> d (tied paths also use ac, cd)
        exact: a to d, cost 2, 2 of 2 entries
          waypoint c  a -> c
          waypoint d  c -> d
        around: a to d, cost 2, 2 of 2 entries
          waypoint b  a -> b
          waypoint d  b -> d
        cable: b to e, cost 6, 2 of 2 entries
          waypoint d  b -> d
          link de2    d -> e via de2

        """,
    }
  })
}

test "a refused route gets no entries at all, and the others still get theirs" with scenarios {
  with_tool(() => {
    routes = """
      route long = a -> b -> d -> e via de1
      route walled = a ~> d avoid b, cd
      route far = a ~> island
      route fine = a -> b
      """
    expect compile(routes) == CommandResult {
      exit_code: 1,
      stdout: """
        long: refused: it needs 3 entries, and a supports 2
        walled: refused: no path from a to d avoids b, cd
        far: refused: no path leads from a to island
        fine: a to b, cost 1, 1 of 2 entries
          waypoint b  a -> b

        """,
    }
  })
}

test "only the first router's limit counts" with scenarios {
  with_tool(() => {
    weak = "router weak limit 0\nlink aw = a weak cost 1\n"
    expect compile(weak + "route r = a -> weak -> a").exit_code == 0
    expect compile(weak + "route r = weak -> a") == CommandResult {
      exit_code: 1,
      stdout: "r: refused: it needs 1 entry, and weak supports 0\n",
    }
  })
}

test "a limit above 255 is a mistake, even for a router that starts no route" with scenarios {
  with_tool(() => {
    write_file("net", "router a limit 3\nrouter b limit 256\nlink ab = a b cost 1\n")
    expect compile("route r = a ~> b")
      == mistake_at("net:2:16", "expected a limit from 0 to 255, but found '256'")
  })
}

// Each pass along the line takes one entry, and as many steps as one entry can cover.
test "a route with many steps is refused only if it doesn't fit" with scenarios {
  limit = each(1, 2, 3, 8)
  var text = """
    router a, b, c, d limit {limit}
    link ab = a b cost 1
    link bc = b c cost 1
    link cd = c d cost 1
    route r = a
    """
  passes = [" -> b -> c -> d", " -> c -> b -> a"]
  for pass in 0..limit { text.add(passes[pass % 2]) }
  with_tool(() => {
    write_file("line", text)
    outcome = run_command("compile line")
    expect outcome.exit_code == 0 and outcome.stdout.lines().size == 1 + limit

    write_file("line", text + passes[limit % 2])
    expect run_command("compile line") == CommandResult {
      exit_code: 1,
      stdout: "r: refused: it needs {limit + 1} entries, and a supports {limit}\n",
    }
  })
}

test "a route of over 100 steps is refused only if it doesn't fit, and a shorter one says its need"
    with scenarios {
  step_count = each(99, 100, 101, 102, 200, 201, 255)
  hops = List.filled_by(step_count, done => if done % 2 == 0 { " -> a" } else { " -> hub" })
  with_tool(() => {
    text = "link spoke = hub a cost 1 route r = hub{hops.join("")} router hub limit"
    outcome = compile("{text} {step_count}")
    expect outcome.exit_code == 0 and outcome.stdout.lines().size == 1 + step_count
    expect compile("{text} {step_count - 1}").stdout
      == "r: refused: it needs {step_count} entries, and hub supports {step_count - 1}\n"

    reason = if step_count <= 100 {
      "{step_count} entries, and hub supports 60"
    } else {
      "more than the 60 entries that hub supports"
    }

    expect compile("{text} 60")
      == CommandResult { exit_code: 1, stdout: "r: refused: it needs {reason}\n" }
  })
}

test "a route of over 400 steps may use all of the highest limit" with scenarios {
  passes = List.filled_by(255, done => if done % 2 == 0 { " -> a -> b" } else { " -> a -> hub" })
  with_tool(() => {
    text = "router hub limit 255 link spoke = hub a cost 1 route r = hub{passes.join("")}"
    outcome = compile(text)
    expect outcome.exit_code == 0 and outcome.stdout.lines().size == 1 + 255
    expect compile("{text} -> a") == CommandResult {
      exit_code: 1,
      stdout: "r: refused: it needs 256 entries, and hub supports 255\n",
    }
  })
}

test "a route that doubles itself 80 times is refused without being written out" with scenarios {
  routes = "route huge = s80\n" + texts.doubled("a -> b -> a", times: 80)
  with_tool(() => {
    expect compile(routes) == CommandResult {
      exit_code: 1,
      stdout: "huge: refused: it needs more than the 2 entries that a supports\n",
    }
  })
}

test "such a route is refused even under the highest limit, and doesn't stop the others"
    with scenarios {
  routes =
    "router big limit 255\nlink l = big a cost 1\n" + texts.doubled("big -> a -> big", times: 80)
  with_tool(() => {
    expect compile(routes + "route huge = {each("s20", "s30", "s40", "s80")} route fine = a -> b")
      == CommandResult {
        exit_code: 1,
        stdout: """
          huge: refused: it needs more than the 255 entries that big supports
          fine: a to b, cost 1, 1 of 2 entries
            waypoint b  a -> b

          """,
      }
  })
}

test "an entry can span the joins between stretches" with scenarios {
  with_tool(() => {
    write_file(
      "line",
      """
        router a, b, c, d limit 1
        link ab = a b cost 1
        link bc = b c cost 1
        link cd = c d cost 1
        stretch west = a -> b
        stretch east = c ~> d
        route r = west -> c + east
        """,
    )
    expect run_command("compile line") == CommandResult {
      stdout: "r: a to d, cost 3, 1 of 1 entry\n  waypoint d  a -> b -> c -> d\n",
    }
  })
}

test "a failed link is reported for each list" with scenarios {
  with_tool(() => {
    write_file(
      "routes",
      """
        route any = a ~> d
        route exact = a -> c -> d
        route cable = b -> d -> e via de2
        """,
    )
    expect run_command("fail ab net routes")
      == CommandResult { stdout: "any: holds\nexact: holds\ncable: holds\n" }
    expect run_command("fail cd net routes") == CommandResult {
      exit_code: 1,
      stdout: """
        any: holds
        exact: strays, and its cost goes from 2 to 4
          waypoint d  c -> a -> b -> d
        cable: holds

        """,
    }

    expect run_command("fail de2 net routes") == CommandResult {
      exit_code: 1,
      stdout: "any: holds\nexact: holds\ncable: dropped at d, because link de2 is down\n",
    }

    expect run_command("fail any net routes") == mistake("no router, link or group is named 'any'")
  })
}

test "a list has no link entry that an equally short one does without" with scenarios {
  with_tool(() => {
    write_file(
      "net",
      """
        router a, b, c, d limit 3
        link ab = a b cost 1
        link bd = b d cost 1
        link spare = b d cost 2
        link bc = b c cost 1
        link cd = c d cost 1
        """,
    )
    routes = """
      route r = a ~> d avoid bd
      route home = d ~> a avoid bd
      route short = b ~> d avoid bd
      route pinned = a ~> d avoid bd -> b via spare
      """
    expect compile(routes) == CommandResult {
      stdout: """
        r: a to d, cost 3, 2 of 3 entries
          waypoint c  a -> b -> c
          waypoint d  c -> d
        home: d to a, cost 3, 2 of 3 entries
          waypoint c  d -> c
          waypoint a  c -> b -> a
        short: b to d, cost 2, 1 of 3 entries
          link spare  b -> d via spare
        pinned: a to b, cost 5, 3 of 3 entries
          waypoint c  a -> b -> c
          waypoint d  c -> d
          link spare  d -> b via spare

        """,
    }

    write_file("routes", "route r = a ~> d avoid bd")
    expect run_command("fail spare net routes") == CommandResult { stdout: "r: holds\n" }
  })
}

test "of equally good lists, a route gets the one whose links were declared first" with scenarios {
  var net = "router a, b, p0, p1, p2 limit 8\nlink core = a b cost 1\n"
  for i in 0..3 {
    net.add("link a{i} = a p{i} cost 10\nlink b{i} = b p{i} cost 10\n")
  }

  with_tool(() => {
    write_file("net", net)
    routes = """
      route across = a ~> b avoid core ~> p2
      route edge = p1 ~> b avoid b1, core ~> p2
      """
    expect compile(routes) == CommandResult {
      stdout: """
        across: a to p2, cost 30, 3 of 8 entries
          waypoint p0  a -> p0
          waypoint b   p0 -> b
          waypoint p2  b -> p2
        edge: p1 to p2, cost 40, 4 of 8 entries
          waypoint a   p1 -> a
          waypoint p0  a -> p0
          waypoint b   p0 -> b
          waypoint p2  b -> p2

        """,
    }
  })
}

test "a failure can cut a waypoint off, and a refused route stays refused" with scenarios {
  with_tool(() => {
    write_file(
      "routes",
      """
        link ferry = d island cost 9
        route trip = a ~> island
        route long = a -> b -> a -> b
        """,
    )
    expect run_command("fail ferry net routes") == CommandResult {
      exit_code: 1,
      stdout: """
        trip: dropped at a, because waypoint island is unreachable
        long: refused: it needs 3 entries, and a supports 2

        """,
    }
  })
}

test "every entry that goes another way is shown, and a drop is placed where it happens"
    with scenarios {
  with_tool(() => {
    write_file(
      "routes",
      """
        router hub limit 4
        link spoke = hub a cost 1
        link ferry = d island cost 9
        route twice = hub -> a -> b -> d -> b -> a
        route back = hub -> a -> b -> a -> c
        route trip = hub -> a -> b ~> island
        """,
    )
    expect run_command("fail ab net routes") == CommandResult {
      exit_code: 1,
      stdout: """
        twice: strays, and its cost goes from 5 to 9
          waypoint b  hub -> a -> c -> d -> b
          waypoint a  b -> d -> c -> a
        back: strays, and its cost goes from 4 to 8
          waypoint b  hub -> a -> c -> d -> b
          waypoint a  b -> d -> c -> a
        trip: strays, and its cost goes from 12 to 14
          waypoint b  hub -> a -> c -> d -> b

        """,
    }

    expect run_command("fail ferry net routes") == CommandResult {
      exit_code: 1,
      stdout: """
        twice: holds
        back: holds
        trip: dropped at b, because waypoint island is unreachable

        """,
    }
  })
}

test "a mistake is reported with its file and line, and no list is printed" with scenarios {
  with_tool(() => {
    expect compile("route fine = a -> b\nroute r = a ~> d avoid x")
      == mistake_at("routes:2:24", "no router, link or group is named 'x'")

    expect run_command("compile x") == mistake("\"x\": no such file or folder")
    expect run_command("compile").exit_code == 2
    expect run_command("--help").stdout.contains("usage")
  })
}

test "leaving off the file of routes is a mistake, and a stretch isn't a route" with scenarios {
  command = each("compile", "fail ab", "audit")
  with_tool(() => {
    expect run_command("{command} net") == mistake("the files declare no route")
    write_file("routes", "stretch s = a ~> d\n# route r = s\n")
    expect run_command("{command} net routes") == mistake("the files declare no route")
  })
}

test "a command reports on every route, or else says that there are none" (seed: u64)
    with scenarios {
  var rng = random.new(seed), files: List<Text> = [square, "", ""], route_count = 0
  for line in [
    "route fine = a ~> d",
    "route refused = a ~> island",
    "stretch unused = a -> b",
    "# route hidden = a -> b",
    "router routes limit 1",
  ] {
    if rng.below(2) == 0 { continue }
    files[rng.below(3)].add("\n{line}")
    if line.starts_with("route ") { route_count += 1 }
  }

  rng.shuffle(edit files)
  with_tool(() => {
    for number, file in files { write_file("f{number}", file) }
    for command in ["compile", "fail ab", "audit"] {
      outcome = run_command("{command} f0 f1 f2")
      if route_count == 0 {
        expect outcome == mistake("the files declare no route")
      } else {
        expect texts.blocks_in(outcome.stdout).size == route_count and outcome.stderr == ""
        expect outcome.exit_code == if files.any(file => file.contains("refused")) { 1 } else { 0 }
      }
    }
  })
}

test "any other mistake is reported in place of the lack of routes" with scenarios {
  with_tool(() => {
    expect run_command("fail nowhere net") == mistake("no router, link or group is named 'nowhere'")

    expect compile("stretch s = a -> x") == mistake_at("routes:1:18", "no router is named 'x'")
    expect run_command("compile net x") == mistake("\"x\": no such file or folder")
  })
}

test "an unfinished declaration is reported on its own line" with scenarios {
  with_tool(() => {
    expect compile("router x\n\n# The routes\nroute fine = a -> b\n")
      == mistake_at("routes:1:9", "expected 'limit', but found the next declaration")

    expect compile("link x = a b\n")
      == mistake_at("routes:1:13", "expected 'cost', but found the end of the file")
  })
}

// Each of these has one mistake, wherever it's put among the declarations of `square`.
const mistaken_lines: List<Text> = [
  "router x limit many",
  "router x, x limit 1",
  "router x",
  "link x = a b",
  "link x = a b cost 0",
  "link x = a b cost 1 back 0",
  "link x = a a cost 1",
  "link x = a nowhere cost 1",
  "group x =",
  "group x = a, nowhere",
  "group x = a, x",
  "route x = a",
  "route x = a ->",
  "route x = a -> d",
  "route x = d -> e",
  "route x = d -> e via ab",
  "route x = a ~> a",
  "route x = a ~> d avoid d",
  "route x = a ~> d avoid b, nowhere",
  "route x = a ~> d avoid b c",
  "route x = a -> b + y stretch y = a -> c",
  "route x = ab -> d",
  "stretch x = a -> nowhere",
  "stretch x = a -> b -> a + x",
  "stray",
]

test "a mistake is placed on its own line, in any file and for any command" (seed: u64)
    with scenarios {
  var rng = random.new(seed)
  with_tool(() => {
    for mistaken in mistaken_lines {
      var lines: List<Text> = ["", "# é", "route fine = a -> b # ->", mistaken]
      for line in square.lines() { lines.push(line) }
      rng.shuffle(edit lines)

      var files = List.filled(3, List<Text>()), place = ""
      for line in lines {
        number = rng.below(files.size)
        files[number].push(line)
        if line == mistaken { place = "f{number}:{files[number].size}:" }
      }

      line_end = if rng.below(2) == 0 { "\n" } else { "\r\n" }
      for number, file in files { write_file("f{number}", file.join(line_end)) }

      command = ["compile", "fail ab", "audit"][rng.below(3)]
      outcome = run_command("{command} f0 f1 f2")
      expect outcome.exit_code == 2 and outcome.stdout == "" and outcome.stderr.starts_with(place)
    }
  })
}

test "a comment can't hide what follows a lone carriage return" with scenarios {
  with_tool(() => {
    problem = "a line has to end with LF or CR LF, but this one has only CR"
    expect compile("\nroute r = a ~> d # west\r  avoid b\r") == mistake_at("routes:2:24", problem)
    expect compile("route r = a ~> d # west\r\n  avoid b\r\n")
      == compile("route r = a ~> d avoid b")
  })
}

test "a comment can't hide what follows a Unicode line separator" with scenarios {
  with_tool(() => {
    expect compile("\nroute r = a ~> d # wést\u{2028}  avoid b\n")
      == mistake_at("routes:2:24", "a line has to end with LF or CR LF, but this one has U+2028")
  })
}

fn expect_leftover(outcome: CommandResult, place: Str) {
  expect outcome.exit_code == 2 and outcome.stdout == "" and outcome.stderr.starts_with("{place}: ")
  expect outcome.stderr.contains("follows a commented-out declaration")
}

test "what's left of a commented-out declaration doesn't join the one before it" with scenarios {
  with_tool(() => {
    write_backbone("route mine = dub ~> fra\n# route old = dub ~> ams\n    ~> waw\n")
    expect_leftover(run_command("compile net routes"), "routes:3:5")

    write_backbone(
      "route mine = dub ~> fra\r\nroute theirs = lon ~> waw\r\n"
        + "#stretch old = lon ~> prg\r\n  avoid ber\r\n"
    )
    expect_leftover(run_command("fail --only mine fra-prg net routes"), "routes:4:3")

    write_file(
      "net",
      """
        router a, b, c limit 4
        link ab = a b cost 10
          ##\tlink bc=b c cost 5

        # the way back is longer
            back 15
        route r = b -> a
        """,
    )
    expect_leftover(run_command("audit net"), "net:6:5")
  })
}

test "a commented-out declaration is fine between others, and other comments anywhere"
    with scenarios {
  with_tool(() => {
    write_backbone("""
      # route old = dub ~> ams
      #     ~> waw
      route south = dub -> lon  # route south = dub ~> ams
          # route it through Paris, since cost = delay
          # -> ams via sea-1
          # routes east = closed
          -> par ~> waw avoid east
      # group west = dub, lon
      route wet = lon -> ams via sea-1
      # link spare = lon ams cost 5
      """)
    expect run_command("compile net routes") == CommandResult {
      stdout: south_list + """
        wet: lon to ams, cost 5, 1 of 5 entries
          link sea-1  lon -> ams via sea-1

        """,
    }
  })
}

test "a character that can't be seen is reported with its code point" with scenarios {
  with_tool(() => {
    expect compile("router x,\u{a0}y limit 3")
      == mistake_at("routes:1:10", "expected a name for the router, but found '\u{a0}' (U+00A0)")

    expect compile("route r = a ~> \u{200b}b").stderr.ends_with("' (U+200B)\n")
    outcome = compile("\n\u{feff}route r = a ~> b")
    expect outcome.exit_code == 2 and outcome.stdout == ""
    expect outcome.stderr.starts_with("routes:2:1: ") and outcome.stderr.ends_with("' (U+FEFF)\n")
  })
}

test "a byte that isn't UTF-8 is reported with its line" with scenarios {
  with_tool(() => {
    write_file("routes", concat(["route r = a -> b\n# é, caf", [u8(0xe9)], "\n"]))
    expect run_command("compile net routes") == mistake_at("routes:2:9", "this isn't UTF-8 text")
  })
}

test "a file may be empty, or start with a byte-order mark" with scenarios {
  with_tool(() => {
    outcome = compile("\u{feff}route r = a -> b")
    expect outcome.exit_code == 0
    write_file("empty", "")
    expect run_command("compile net empty routes") == outcome
    expect run_command("compile net empty") == mistake("the files declare no route")
  })
}

// Changes one byte of a valid input, or truncates the input there.
test "damaged input is compiled or reported, and never crashes" (position: u16, new_byte: u8?)
    with scenarios {
  var input =
    concat([square, "\nstretch s = d -> e via de1\nroute r = a -> b ~> d avoid c, ac + s # Done."])
  index = Int(position) % input.size
  if new_byte is some(byte) { input[index] = byte } else { input.truncate(index) }
  with_tool(() => {
    write_file("damaged", input)
    outcome = run_command("compile damaged")
    expect outcome.exit_code <= 2 and outcome.stderr.is_empty() == (outcome.exit_code != 2)
  })
}

test "a reader that goes away ends the tool with 141" with scenarios {
  with_tool(() => {
    write_file("routes", "route r = a -> b")
    process = start_command("{each("compile", "audit")} net routes")
    process.close_output()
    expect process.wait_for_exit(1m) == 141
  })
}

fn write_backbone(routes: Str) {
  write_file("net", europe_net)
  write_file("routes", routes)
}

test "a leg keeps clear of a group's members, and a refusal names them" with scenarios {
  with_tool(() => {
    write_backbone("""
      route dry = lon ~> ams avoid sea
      route south = dub -> lon -> par ~> waw avoid east
      route stuck = lon ~> fra avoid sea, par
      """)
    expect run_command("compile net routes") == CommandResult {
      exit_code: 1,
      stdout: """
        dry: lon to ams, cost 17, 3 of 5 entries
          waypoint par  lon -> par
          waypoint fra  par -> fra
          waypoint ams  fra -> ams
        south: dub to waw, cost 30, 3 of 3 entries
          waypoint par  dub -> lon -> par
          waypoint prg  par -> fra -> prg
          waypoint waw  prg -> waw
        stuck: refused: no path from lon to fra avoids par, sea-1, sea-2

        """,
    }

    expect compile("group site = ber, fra\nroute r = dub ~> fra avoid site")
      == mistake_at("routes:2:28", "this leg can't avoid fra, which is one of its ends")
  })
}

test "a failed router takes its links down, and a group's members fail at once" with scenarios {
  with_tool(() => {
    write_backbone("""
      route plain = dub ~> fra
      route cable = dub -> lon -> ams via sea-2 ~> waw
      route free = lon ~> ams
      route home = ams ~> dub
      """)
    expect run_command("fail sea net routes") == CommandResult {
      exit_code: 1,
      stdout: """
        plain: holds
        cable: dropped at lon, because link sea-2 is down
        free: strays, and its cost goes from 5 to 17
          waypoint ams  lon -> par -> fra -> ams
        home: strays, and its cost goes from 11 to 23
          waypoint dub  ams -> fra -> par -> lon -> dub

        """,
    }

    expect run_command("fail ams net routes") == CommandResult {
      exit_code: 1,
      stdout: """
        plain: holds
        cable: dropped at lon, because link sea-2 is down
        free: dropped at lon, because waypoint ams is unreachable
        home: dropped at ams, because waypoint dub is unreachable

        """,
    }
  })
}

test "a stray names the places that it enters, if a leg that its entry covers avoids them"
    with scenarios {
  with_tool(() => {
    write_backbone("""
      stretch tail = par ~> waw avoid east
      route south = dub -> lon -> par + tail
      route later = par ~> prg ~> waw avoid ber
      route earlier = par ~> fra avoid ber ~> prg
      """)
    expect run_command("fail fra-prg net routes") == CommandResult {
      exit_code: 1,
      stdout: """
        south: strays into ber, fra-ber, and its cost goes from 30 to 35
          waypoint prg  par -> fra -> ber -> prg
        later: strays, and its cost goes from 19 to 24
          waypoint prg  par -> fra -> ber -> prg
        earlier: strays into ber, and its cost goes from 11 to 16
          waypoint prg  par -> fra -> ber -> prg

        """,
    }

    write_backbone("route north = dub ~> ams avoid par")
    expect run_command("fail sea net routes").stdout == """
      north: strays into par, and its cost goes from 11 to 23
        waypoint ams  dub -> lon -> par -> fra -> ams

      """
  })
}

// Three ways from a to d, by b, c and e, each dearer than the last.
const three_ways = """
  router a, b, c, d, e limit 3
  link ab = a b cost 1
  link bd = b d cost 1
  link ac = a c cost 2
  link cd = c d cost 2
  link ae = a e cost 3
  link ed = e d cost 3
  """

test "a router's failure can send a list into an avoided place" with scenarios {
  with_tool(() => {
    write_file("net", three_ways)
    write_file(
      "routes",
      """
        route plain = a ~> d
        route shy = a ~> d avoid c
        route low = a ~> d avoid b
        route back = a -> b -> a
        route first = b ~> d
        """,
    )
    expect run_command("fail b net routes") == CommandResult {
      exit_code: 1,
      stdout: """
        plain: strays, and its cost goes from 2 to 4
          waypoint d  a -> c -> d
        shy: strays into c, and its cost goes from 2 to 4
          waypoint d  a -> c -> d
        low: holds
        back: dropped at a, because waypoint b is unreachable
        first: dropped at b, because waypoint d is unreachable

        """,
    }
  })
}

test "an audit lists drops, then strays into avoided places, then other strays" with scenarios {
  with_tool(() => {
    write_file("net", three_ways)
    write_file(
      "routes",
      """
        group duct = ab, ac
        group West = ab, ac, ae, ab
        group site = d, e
        route shy = a ~> d avoid e
        route long = a -> b -> a -> b -> a
        route low = a ~> d avoid b
        """,
    )
    expect run_command("audit net routes") == CommandResult {
      exit_code: 1,
      stdout: """
        shy: holds in 6 of 11 failures
          West: dropped at a, because waypoint d is unreachable
          duct: strays into e, and its cost goes from 2 to 6
          ab: strays, and its cost goes from 2 to 4
          b: strays, and its cost goes from 2 to 4
          bd: strays, and its cost goes from 2 to 4
        long: refused: it needs 4 entries, and a supports 3
        low: holds in 6 of 11 failures
          West: dropped at a, because waypoint c is unreachable
          c: dropped at a, because waypoint c is unreachable
          ac: strays into b, and its cost goes from 4 to 6
          cd: strays into b, and its cost goes from 4 to 6
          duct: strays, and its cost goes from 4 to 10

        """,
    }
  })
}

test "one tied path is enough to enter a place, but not one that the entry touched before"
    with scenarios {
  with_tool(() => {
    write_file(
      "net",
      """
        router a, b, c, d, x, y limit 3
        link ab = a b cost 1
        link bc = b c cost 1
        link cd = c d cost 1
        link ax = a x cost 2
        link xb = x b cost 2
        link ay = a y cost 2
        link yb = y b cost 2
        route tied = a ~> b avoid y, ax
        route past = a ~> b avoid c ~> d
        """,
    )
    expect run_command("audit net") == CommandResult {
      exit_code: 1,
      stdout: """
        tied: holds in 10 of 11 failures
          ab: strays into ax, y, and its cost goes from 1 to 4
        past: holds in 6 of 11 failures
          b: dropped at a, because waypoint d is unreachable
          bc: dropped at a, because waypoint d is unreachable
          c: dropped at a, because waypoint d is unreachable
          cd: dropped at a, because waypoint d is unreachable
          ab: strays, and its cost goes from 3 to 6

        """,
    }
  })
}

test "an audit leaves out the failures of a route's own ends, and counts the rest" with scenarios {
  with_tool(() => {
    write_file("net", "router a, b limit 1 link one = a b cost 5 route r = a ~> b")
    expect run_command("audit net") == CommandResult {
      exit_code: 1,
      stdout: "r: holds in 0 of 1 failure\n  one: dropped at a, because waypoint b is unreachable\n",
    }

    write_file("more", "link two = a b cost 5 group home = a, one, two")
    expect run_command("audit net more")
      == CommandResult { stdout: "r: holds in 2 of 2 failures\n" }
  })
}

// From dub start south, cable and scenic, which is refused. From lon start inland and wet.
const team_routes = """
  stretch crossing = dub -> lon -> ams via sea-2

  route south  = dub -> lon -> par ~> waw avoid east
  route home   = waw -> prg -> fra -> par ~> dub
  route cable  = crossing ~> waw
  route inland = lon -> par -> fra -> prg
  route scenic = crossing -> fra -> ber -> prg -> waw
  route wet    = lon -> ams via sea-1
  """

const south_list = """
  south: dub to waw, cost 30, 3 of 3 entries
    waypoint par  dub -> lon -> par
    waypoint prg  par -> fra -> prg
    waypoint waw  prg -> waw

  """

test "--only picks a route by its name or its first router, and only its refusal counts"
    with scenarios {
  with_tool(() => {
    write_backbone(team_routes)
    expect run_command("compile --only south net routes") == CommandResult { stdout: south_list }
    expect run_command("compile --only dub net routes") == CommandResult {
      exit_code: 1,
      stdout: south_list + """
        cable: dub to waw, cost 26, 3 of 3 entries
          waypoint lon  dub -> lon
          link sea-2    lon -> ams via sea-2
          waypoint waw  ams -> ber -> waw
        scenic: refused: it needs 6 entries, and dub supports 3

        """,
    }
  })
}

test "a repeated --only reports each route once, in the order of the declarations" with scenarios {
  with_tool(() => {
    write_backbone(team_routes)
    expect run_command("compile --only wet --only south --only lon --only south net routes")
      == CommandResult {
        stdout: south_list + """
          inland: lon to prg, cost 16, 2 of 5 entries
            waypoint par  lon -> par
            waypoint prg  par -> fra -> prg
          wet: lon to ams, cost 5, 1 of 5 entries
            link sea-1  lon -> ams via sea-1

          """,
      }
  })
}

test "fail and audit judge only the picked routes" with scenarios {
  with_tool(() => {
    write_backbone(team_routes)
    expect run_command("fail --only cable --only wet fra-prg net routes")
      == CommandResult { stdout: "cable: holds\nwet: holds\n" }
    expect run_command("fail --only waw fra-prg net routes") == CommandResult {
      exit_code: 1,
      stdout: """
        home: strays, and its cost goes from 30 to 31
          waypoint par  waw -> ber -> fra -> par

        """,
    }

    expect run_command("audit --only lon net routes") == CommandResult {
      exit_code: 1,
      stdout: """
        inland: holds in 15 of 20 failures
          par: dropped at lon, because waypoint par is unreachable
          fra: strays, and its cost goes from 16 to 27
          fra-prg: strays, and its cost goes from 16 to 21
          lon-par: strays, and its cost goes from 16 to 28
          par-fra: strays, and its cost goes from 16 to 26
        wet: holds in 18 of 20 failures
          sea: dropped at lon, because link sea-1 is down
          sea-1: dropped at lon, because link sea-1 is down

        """,
    }
  })
}

test "a name after --only has to be a route's or a router's" with scenarios {
  with_tool(() => {
    write_backbone(team_routes)
    expect run_command("compile --only south --only South net routes")
      == mistake("no route or router is named 'South'")
    expect run_command("audit --only crossing net routes")
      == mistake("no route or router is named 'crossing'")
    expect run_command("fail --only sea sea net routes")
      == mistake("no route or router is named 'sea'")
  })
}

test "each name after --only has to pick a route, and the first that doesn't is named"
    with scenarios {
  command = each("compile", "fail fra-prg", "audit")
  with_tool(() => {
    write_file("net", europe_net)
    write_file("routes", europe_routes)
    for (only, message) in [
      ("--only par", "no route starts at par"),
      ("--only par --only ams", "no route starts at par"),
      ("--only par --only par --only ams", "no route starts at par"),
      ("--only par --only plain", "no route starts at par"),
      ("--only dub --only plain --only waw --only ams", "no route starts at waw"),
      ("--only par --only plain --only nowhere", "no route or router is named 'nowhere'"),
    ] {
      expect run_command("{command} {only} net routes") == mistake(message)
    }

    expect run_command("{command} --only dub net") == mistake("the files declare no route")
    expect run_command("{command} --only south net")
      == mistake("no route or router is named 'south'")
  })
}

test "--only hides no mistake, even in a route that isn't picked" with scenarios {
  with_tool(() => {
    write_file("routes", "route mine = a -> b\nroute theirs = b -> x")
    expect run_command("{each("compile", "fail ab", "audit")} --only mine net routes")
      == mistake_at("routes:2:21", "no router is named 'x'")

    write_file("routes", "route mine = a -> b")
    expect run_command("fail --only {each("b", "unknown")} x net routes")
      == mistake("no router, link or group is named 'x'")
  })
}

test "the help shows --only" with scenarios {
  with_tool(() => {
    expect run_command("{each("", "compile ", "fail ", "audit ")}--help").stdout
      .contains("--only NAME")
  })
}

test "a link may cost more in one direction, and costs add up past 32 bits" with scenarios {
  with_tool(() => {
    write_file(
      "net",
      """
        router a, b, c, d, e limit 3
        link ab = a b cost 1
        link bd = b d cost 1
        link ac = a c cost 1
        link cd = c d cost 1 back 4
        link de = d e cost 4294967295
        """,
    )
    expect compile("route out = a ~> e\nroute home = e ~> a\nroute dear = d -> c\n")
      == CommandResult {
        stdout: """
          out: a to e, cost 4294967297, 1 of 3 entries
            waypoint e  a -> b -> d -> e (tied paths also use ac, cd)
          home: e to a, cost 4294967297, 1 of 3 entries
            waypoint a  e -> d -> b -> a
          dear: d to c, cost 4, 1 of 3 entries
            link cd  d -> c

          """,
      }
  })
}

// Four routers in a line, one beside them that supports no entries, and one that's cut off.
const four_in_line = """
  router a, b, c, d, island limit 1
  router weak limit 0
  link ab = a b cost 1
  link bc = b c cost 1
  link cd = c d cost 1
  link aw = a weak cost 1
  """

test "a route may use stretches that come later, and may end at a router whose limit is 0"
    with scenarios {
  with_tool(() => {
    write_file("net", four_in_line)
    routes = """
      route joined = far + east
      stretch far = west -> c
      stretch west = a -> b
      stretch east = c ~> d
      route frail = weak -> a
      route toward = a -> weak
      route lost = a ~> island
      """
    expect compile(routes) == CommandResult {
      exit_code: 1,
      stdout: """
        joined: a to d, cost 3, 1 of 1 entry
          waypoint d  a -> b -> c -> d
        frail: refused: it needs 1 entry, and weak supports 0
        toward: a to weak, cost 1, 1 of 1 entry
          waypoint weak  a -> weak
        lost: refused: no path leads from a to island

        """,
    }
  })
}

test "a comment that only looks like a declaration doesn't stop one from going on" with scenarios {
  with_tool(() => {
    write_file("net", four_in_line)
    expect compile(
      "route mine = a -> b\n# was: route old = a -> b\n# route link = down\n    -> c\n"
    ) == CommandResult { stdout: "mine: a to c, cost 2, 1 of 1 entry\n  waypoint c  a -> b -> c\n" }
  })
}

test "a declaration is reported where it stops, even if a commented-out one comes next"
    with scenarios {
  with_tool(() => {
    write_file("net", four_in_line)
    expect compile("route mine = a ->\n# route old = a -> b\nroute next = a -> b\n")
      == mistake_at("routes:1:18", "expected a router, but found the next declaration")
  })
}

test "stretches that contain each other stop the command, even if they're unused" with scenarios {
  with_tool(() => {
    write_file("net", four_in_line)
    write_file("routes", "route mine = a -> b\nstretch s = a -> b + t\nstretch t = b -> a + s\n")
    expect run_command("audit net routes")
      == mistake_at("routes:2:9", "a stretch can't contain itself, but s uses t uses s")
  })
}

test "the name of a failure is checked before those after --only" with scenarios {
  with_tool(() => {
    write_file("net", four_in_line)
    write_file("routes", "route mine = a -> b\n")
    expect run_command("fail --only nowhere mine net routes")
      == mistake("no router, link or group is named 'mine'")
  })
}

// Over 120 routers, two routes are enough for the atlas to have a table, and one isn't.
test "a dear detour is audited alike with and without a table of paths" with scenarios {
  var net = """
    router h, s1, s2 limit 2
    link far = s1 s2 cost 1
    link near = s2 h cost 1
    link backup = s1 p0 cost 1000
    """
  for i in 0..117 { net.add("\nrouter p{i} limit 2 link l{i} = h p{i} cost 1") }
  mine = """
    mine: holds in 233 of 238 failures
      h: dropped at s1, because waypoint p5 is unreachable
      l5: dropped at s1, because waypoint p5 is unreachable
      far: strays into p0, and its cost goes from 3 to 1002
      near: strays into p0, and its cost goes from 3 to 1002
      s2: strays into p0, and its cost goes from 3 to 1002

    """
  other = """
    other: holds in 237 of 238 failures
      l1: dropped at p1, because waypoint h is unreachable

    """
  with_tool(() => {
    write_file("net", net)
    write_file("routes", "route mine = s1 ~> p5 avoid p0\nroute other = p1 -> h\n")
    expect run_command("audit net routes") == CommandResult { exit_code: 1, stdout: mine + other }
    expect run_command("--only mine audit net routes")
      == CommandResult { exit_code: 1, stdout: mine }
  })
}

// A random network, and some routes over it. The route at index 0 is named t0.
data Trial { world: World, limits: List<Int>, requests: List<Request> }

// Makes a trial, and writes it to the file `trial`.
fn write_trial(seed: u64) -> Trial {
  var rng = random.new(seed)
  world = model.random_world(edit rng)
  limits = List.filled_by(world.router_count, _ => rng.below(7))
  requests = List.filled_by(6, _ => world.random_request(edit rng))

  var text = texts.network_text(world, limits)
  for index, request in requests {
    text.add(texts.course_text(edit rng, world, "route", "t{index}", request))
  }

  write_file("trial", text)
  Trial { world, limits, requests }
}

test "all that compile prints is right in the model, from text to text" (seed: u64) with scenarios {
  with_tool(() => {
    Trial { world, limits, requests } = write_trial(seed)
    outcome = run_command("compile trial")
    blocks = texts.blocks_in(outcome.stdout)
    expect blocks.size == requests.size and outcome.stderr == ""

    var is_clean = true
    for index, request in requests {
      limit = limits[request.from]
      if texts.refusal_for(world, request, limit) is some(reason) {
        expect blocks[index] == Block { heading: "t{index}: refused: {reason}", rows: [] }
        is_clean = false
      } else {
        texts.expect_list(world, "t{index}", request, limit, blocks[index])
      }
    }

    expect outcome.exit_code == if is_clean { 0 } else { 1 }
  })
}

test "all that fail and audit print is right in the model, from text to text" (seed: u64)
    with scenarios {
  with_tool(() => {
    Trial { world, limits, requests } = write_trial(seed)
    lists = texts.blocks_in(run_command("compile trial").stdout)
    refusals = requests.map(request => texts.refusal_for(world, request, limits[request.from]))
    var verdicts = List.filled(requests.size, List<Verdict>())
    for (name, down) in world.failures() {
      outcome = run_command("fail {name} trial")
      blocks = texts.blocks_in(outcome.stdout)
      expect blocks.size == requests.size and outcome.stderr == ""

      var is_clean = true
      for index, request in requests {
        if refusals[index] is some(reason) {
          expect blocks[index] == Block { heading: "t{index}: refused: {reason}", rows: [] }
          is_clean = false
        } else {
          turns = texts.turns_in(world, request.from, lists[index].rows)
          holds = texts.expect_fate(world, "t{index}", request, turns, down, blocks[index])
          is_clean = is_clean and holds
          verdicts[index].push(Verdict { name, down, heading: blocks[index].heading })
        }
      }

      expect outcome.exit_code == if is_clean { 0 } else { 1 }
    }

    audits = List.filled_by(requests.size, index => match refusals[index] {
      some(reason) => "t{index}: refused: {reason}\n"
      none => texts.audit_text("t{index}", requests[index], verdicts[index])
    })

    is_clean = refusals.all(reason => reason is none) and audits.all(text => text.count("\n") == 1)
    expect run_command("audit trial")
      == CommandResult { exit_code: if is_clean { 0 } else { 1 }, stdout: audits.join("") }
  })
}

test "--only prints just the picked routes' part of the whole report" (seed: u64) with scenarios {
  with_tool(() => {
    Trial { world, requests, .. } = write_trial(seed)
    var rng = random.new(seed +% 1)
    names = List.filled_by(1 + rng.below(4), _ => {
      if rng.below(2) == 0 {
        "t{rng.below(requests.size)}"
      } else {
        "r{rng.below(world.router_count)}"
      }
    })

    starts = requests.map(request => "r{request.from}")
    idle = names.first_where(name => name.starts_with("r") and not starts.has(name))
    only = names.map(name => "--only {name}").join(" ")
    (failure, _) = rng.choice(world.failures()) else panic("a router can fail")
    for (command, operand) in [("compile", ""), ("fail", failure[..]), ("audit", "")] {
      whole = texts.sections_in(run_command("{command} {operand} trial").stdout)
      expect whole.size == requests.size

      var expected = "", is_clean = true
      for index, request in requests {
        if not names.has("t{index}") and not names.has("r{request.from}") { continue }
        lines = whole[index]
        expect lines.starts_with("t{index}: ")
        expected.add(lines)
        if ["refused", "strays", "dropped"].any(word => lines.contains(word)) { is_clean = false }
      }

      expect run_command("{command} {only} {operand} trial")
        == if idle is some(name) {
          mistake("no route starts at {name}")
        } else {
          CommandResult { exit_code: if is_clean { 0 } else { 1 }, stdout: expected }
        }
    }
  })
}

const readme: [u8] = embed "../README.md"
const europe_net: [u8] = embed "../examples/europe.net"
const europe_routes: [u8] = embed "../examples/europe.routes"

test "the README's examples print what it shows" with scenarios {
  command = each("compile", "fail fra-prg", "audit", "fail --only plain --only cable fra-prg")
  with_tool(() => {
    write_file("examples/europe.net", europe_net)
    write_file("examples/europe.routes", europe_routes)
    arguments = "{command} examples/europe.net examples/europe.routes"
    shown = run_command(arguments).stdout.lines().map(line => "    {line}\n").join("")
    expect readme.contains("$ out/waypoints {arguments}\n{shown}\n")
  })
}
