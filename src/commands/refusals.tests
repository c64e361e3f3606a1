// The routes that are refused, and those that only just fit.
import server/scenarios { CommandResult, run_command, write_file }
import ../main { compile, with_tool }
import ../texts

test "a refused route gets no entries at all, and the others still get theirs" with scenarios {
  with_tool(() => {
    routes = """
      route long = a -> b -> d -> e via de1
      route walled = a ~> d avoid b, cd
      route far = a ~> island
      route fine = a -> b
      """
    expect compile(routes) == CommandResult {
      exit_code: 1,
      stdout: """
        long: refused: it needs 3 entries, and a supports 2
        walled: refused: no path from a to d avoids b, cd
        far: refused: no path leads from a to island
        fine: a to b, cost 1, 1 of 2 entries
          waypoint b  a -> b

        """,
    }
  })
}

test "only the first router's limit counts" with scenarios {
  with_tool(() => {
    weak = "router weak limit 0\nlink aw = a weak cost 1\n"
    expect compile(weak + "route r = a -> weak -> a").exit_code == 0
    expect compile(weak + "route r = weak -> a") == CommandResult {
      exit_code: 1,
      stdout: "r: refused: it needs 1 entry, and weak supports 0\n",
    }
  })
}

// Each pass along the line takes one entry, and as many steps as one entry can cover.
test "a route with many steps is refused only if it doesn't fit" with scenarios {
  limit = each(1, 2, 3, 8)
  var text = """
    router a, b, c, d limit {limit}
    link ab = a b cost 1
    link bc = b c cost 1
    link cd = c d cost 1
    route r = a
    """
  passes = [" -> b -> c -> d", " -> c -> b -> a"]
  for pass in 0..limit { text.add(passes[pass % 2]) }
  with_tool(() => {
    write_file("line", text)
    outcome = run_command("compile line")
    expect outcome.exit_code == 0 and outcome.stdout.lines().size == 1 + limit

    write_file("line", text + passes[limit % 2])
    expect run_command("compile line") == CommandResult {
      exit_code: 1,
      stdout: "r: refused: it needs {limit + 1} entries, and a supports {limit}\n",
    }
  })
}

test "a route of over 100 steps is refused only if it doesn't fit, and a shorter one says its need"
    with scenarios {
  step_count = each(99, 100, 101, 102, 200, 201, 255)
  hops = List.filled_by(step_count, done => if done % 2 == 0 { " -> a" } else { " -> hub" })
  with_tool(() => {
    text = "link spoke = hub a cost 1 route r = hub{hops.join("")} router hub limit"
    outcome = compile("{text} {step_count}")
    expect outcome.exit_code == 0 and outcome.stdout.lines().size == 1 + step_count
    expect compile("{text} {step_count - 1}").stdout
      == "r: refused: it needs {step_count} entries, and hub supports {step_count - 1}\n"

    reason = if step_count <= 100 {
      "{step_count} entries, and hub supports 60"
    } else {
      "more than the 60 entries that hub supports"
    }

    expect compile("{text} 60")
      == CommandResult { exit_code: 1, stdout: "r: refused: it needs {reason}\n" }
  })
}

test "a route of over 400 steps may use all of the highest limit" with scenarios {
  passes = List.filled_by(255, done => if done % 2 == 0 { " -> a -> b" } else { " -> a -> hub" })
  with_tool(() => {
    text = "router hub limit 255 link spoke = hub a cost 1 route r = hub{passes.join("")}"
    outcome = compile(text)
    expect outcome.exit_code == 0 and outcome.stdout.lines().size == 1 + 255
    expect compile("{text} -> a") == CommandResult {
      exit_code: 1,
      stdout: "r: refused: it needs 256 entries, and hub supports 255\n",
    }
  })
}

test "a route that doubles itself 80 times is refused without being written out" with scenarios {
  routes = "route huge = s80\n" + texts.doubled("a -> b -> a", times: 80)
  with_tool(() => {
    expect compile(routes) == CommandResult {
      exit_code: 1,
      stdout: "huge: refused: it needs more than the 2 entries that a supports\n",
    }
  })
}

test "such a route is refused even under the highest limit, and doesn't stop the others"
    with scenarios {
  routes =
    "router big limit 255\nlink l = big a cost 1\n" + texts.doubled("big -> a -> big", times: 80)
  with_tool(() => {
    expect compile(routes + "route huge = {each("s20", "s30", "s40", "s80")} route fine = a -> b")
      == CommandResult {
        exit_code: 1,
        stdout: """
          huge: refused: it needs more than the 255 entries that big supports
          fine: a to b, cost 1, 1 of 2 entries
            waypoint b  a -> b

          """,
      }
  })
}
