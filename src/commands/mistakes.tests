// Which mistake stops a command, and where it's said to be.
import random
import server/scenarios { run_command, write_file }
import ../main { compile, four_in_line, mistake, mistake_at, square, with_tool }
import ../texts

test "a mistake is reported with its file and line, and no list is printed" with scenarios {
  with_tool(() => {
    expect compile("route fine = a -> b\nroute r = a ~> d avoid x")
      == mistake_at("routes:2:24", "no router, link or group is named 'x'")

    expect run_command("compile x") == mistake("\"x\": no such file or folder")
    expect run_command("compile").exit_code == 2
    expect run_command("--help").stdout.contains("usage")
  })
}

test "a limit above 255 is a mistake, even for a router that starts no route" with scenarios {
  with_tool(() => {
    write_file("net", "router a limit 3\nrouter b limit 256\nlink ab = a b cost 1\n")
    expect compile("route r = a ~> b")
      == mistake_at("net:2:16", "expected a limit from 0 to 255, but found '256'")
  })
}

test "an unfinished declaration is reported on its own line" with scenarios {
  with_tool(() => {
    expect compile("router x\n\n# The routes\nroute fine = a -> b\n")
      == mistake_at("routes:1:9", "expected 'limit', but found the next declaration")

    expect compile("link x = a b\n")
      == mistake_at("routes:1:13", "expected 'cost', but found the end of the file")
  })
}

test "stretches that contain each other stop the command, even if they're unused" with scenarios {
  with_tool(() => {
    write_file("net", four_in_line)
    write_file("routes", "route mine = a -> b\nstretch s = a -> b + t\nstretch t = b -> a + s\n")
    expect run_command("audit net routes")
      == mistake_at("routes:2:9", "a stretch can't contain itself, but s uses t uses s")
  })
}

// Each of these has one mistake, wherever it's put among the declarations of `square`.
const mistaken_lines: List<Text> = [
  "router x limit many",
  "router x, x limit 1",
  "router x",
  "link x = a b",
  "link x = a b cost 0",
  "link x = a b cost 1 back 0",
  "link x = a a cost 1",
  "link x = a nowhere cost 1",
  "group x =",
  "group x = a, nowhere",
  "group x = a, x",
  "route x = a",
  "route x = a ->",
  "route x = a -> d",
  "route x = d -> e",
  "route x = d -> e via ab",
  "route x = a ~> a",
  "route x = a ~> d avoid d",
  "route x = a ~> d avoid b, nowhere",
  "route x = a ~> d avoid b c",
  "route x = a -> b + y stretch y = a -> c",
  "route x = ab -> d",
  "stretch x = a -> nowhere",
  "stretch x = a -> b -> a + x",
  "stray",
]

test "a mistake is placed on its own line, in any file and for any command" (seed: u64)
    with scenarios {
  var rng = random.new(seed)
  with_tool(() => {
    for mistaken in mistaken_lines {
      var lines: List<Text> = ["", "# é", "route fine = a -> b # ->", mistaken]
      for line in square.lines() { lines.push(line) }
      rng.shuffle(edit lines)

      var files = List.filled(3, List<Text>()), place = ""
      for line in lines {
        number = rng.below(files.size)
        files[number].push(line)
        if line == mistaken { place = "f{number}:{files[number].size}:" }
      }

      line_end = if rng.below(2) == 0 { "\n" } else { "\r\n" }
      for number, file in files { write_file("f{number}", file.join(line_end)) }

      command = ["compile", "fail ab", "audit"][rng.below(3)]
      outcome = run_command("{command} f0 f1 f2")
      expect outcome.exit_code == 2 and outcome.stdout == "" and outcome.stderr.starts_with(place)
    }
  })
}

test "leaving off the file of routes is a mistake, and a stretch isn't a route" with scenarios {
  command = each("compile", "fail ab", "audit")
  with_tool(() => {
    expect run_command("{command} net") == mistake("the files declare no route")
    write_file("routes", "stretch s = a ~> d\n# route r = s\n")
    expect run_command("{command} net routes") == mistake("the files declare no route")
  })
}

test "a command reports on every route, or else says that there are none" (seed: u64)
    with scenarios {
  var rng = random.new(seed), files: List<Text> = [square, "", ""], route_count = 0
  for line in [
    "route fine = a ~> d",
    "route refused = a ~> island",
    "stretch unused = a -> b",
    "# route hidden = a -> b",
    "router routes limit 1",
  ] {
    if rng.below(2) == 0 { continue }
    files[rng.below(3)].add("\n{line}")
    if line.starts_with("route ") { route_count += 1 }
  }

  rng.shuffle(edit files)
  with_tool(() => {
    for number, file in files { write_file("f{number}", file) }
    for command in ["compile", "fail ab", "audit"] {
      outcome = run_command("{command} f0 f1 f2")
      if route_count == 0 {
        expect outcome == mistake("the files declare no route")
      } else {
        expect texts.blocks_in(outcome.stdout).size == route_count and outcome.stderr == ""
        expect outcome.exit_code == if files.any(file => file.contains("refused")) { 1 } else { 0 }
      }
    }
  })
}

test "any other mistake is reported in place of the lack of routes" with scenarios {
  with_tool(() => {
    expect run_command("fail nowhere net") == mistake("no router, link or group is named 'nowhere'")

    expect compile("stretch s = a -> x") == mistake_at("routes:1:18", "no router is named 'x'")
    expect run_command("compile net x") == mistake("\"x\": no such file or folder")
  })
}
