// Comments, line ends, encodings and damage in the files.
import server/scenarios { CommandResult, run_command, write_file }
import ../main {
  compile, four_in_line, mistake, mistake_at, south_list, square, with_tool, write_backbone,
}

test "a comment can't hide what follows a lone carriage return" with scenarios {
  with_tool(() => {
    problem = "a line has to end with LF or CR LF, but this one has only CR"
    expect compile("\nroute r = a ~> d # west\r  avoid b\r") == mistake_at("routes:2:24", problem)
    expect compile("route r = a ~> d # west\r\n  avoid b\r\n")
      == compile("route r = a ~> d avoid b")
  })
}

test "a comment can't hide what follows a Unicode line separator" with scenarios {
  with_tool(() => {
    expect compile("\nroute r = a ~> d # wést\u{2028}  avoid b\n")
      == mistake_at("routes:2:24", "a line has to end with LF or CR LF, but this one has U+2028")
  })
}

fn expect_leftover(outcome: CommandResult, place: Str) {
  expect outcome.exit_code == 2 and outcome.stdout == "" and outcome.stderr.starts_with("{place}: ")
  expect outcome.stderr.contains("follows a commented-out declaration")
}

test "what's left of a commented-out declaration doesn't join the one before it" with scenarios {
  with_tool(() => {
    write_backbone("route mine = dub ~> fra\n# route old = dub ~> ams\n    ~> waw\n")
    expect_leftover(run_command("compile net routes"), "routes:3:5")

    write_backbone(
      "route mine = dub ~> fra\r\nroute theirs = lon ~> waw\r\n"
        + "#stretch old = lon ~> prg\r\n  avoid ber\r\n"
    )
    expect_leftover(run_command("fail --only mine fra-prg net routes"), "routes:4:3")

    write_file(
      "net",
      """
        router a, b, c limit 4
        link ab = a b cost 10
          ##\tlink bc=b c cost 5

        # the way back is longer
            back 15
        route r = b -> a
        """,
    )
    expect_leftover(run_command("audit net"), "net:6:5")
  })
}

test "a commented-out declaration is fine between others, and other comments anywhere"
    with scenarios {
  with_tool(() => {
    write_backbone("""
      # route old = dub ~> ams
      #     ~> waw
      route south = dub -> lon  # route south = dub ~> ams
          # route it through Paris, since cost = delay
          # -> ams via sea-1
          # routes east = closed
          -> par ~> waw avoid east
      # group west = dub, lon
      route wet = lon -> ams via sea-1
      # link spare = lon ams cost 5
      """)
    expect run_command("compile net routes") == CommandResult {
      stdout: south_list + """
        wet: lon to ams, cost 5, 1 of 5 entries
          link sea-1  lon -> ams via sea-1

        """,
    }
  })
}

test "a comment that only looks like a declaration doesn't stop one from going on" with scenarios {
  with_tool(() => {
    write_file("net", four_in_line)
    expect compile(
      "route mine = a -> b\n# was: route old = a -> b\n# route link = down\n    -> c\n"
    ) == CommandResult { stdout: "mine: a to c, cost 2, 1 of 1 entry\n  waypoint c  a -> b -> c\n" }
  })
}

test "a declaration is reported where it stops, even if a commented-out one comes next"
    with scenarios {
  with_tool(() => {
    write_file("net", four_in_line)
    expect compile("route mine = a ->\n# route old = a -> b\nroute next = a -> b\n")
      == mistake_at("routes:1:18", "expected a router, but found the next declaration")
  })
}

test "a character that can't be seen is reported with its code point" with scenarios {
  with_tool(() => {
    expect compile("router x,\u{a0}y limit 3")
      == mistake_at("routes:1:10", "expected a name for the router, but found '\u{a0}' (U+00A0)")

    expect compile("route r = a ~> \u{200b}b").stderr.ends_with("' (U+200B)\n")
    outcome = compile("\n\u{feff}route r = a ~> b")
    expect outcome.exit_code == 2 and outcome.stdout == ""
    expect outcome.stderr.starts_with("routes:2:1: ") and outcome.stderr.ends_with("' (U+FEFF)\n")
  })
}

test "a byte that isn't UTF-8 is reported with its line" with scenarios {
  with_tool(() => {
    write_file("routes", concat(["route r = a -> b\n# é, caf", [u8(0xe9)], "\n"]))
    expect run_command("compile net routes") == mistake_at("routes:2:9", "this isn't UTF-8 text")
  })
}

test "a file may be empty, or start with a byte-order mark" with scenarios {
  with_tool(() => {
    outcome = compile("\u{feff}route r = a -> b")
    expect outcome.exit_code == 0
    write_file("empty", "")
    expect run_command("compile net empty routes") == outcome
    expect run_command("compile net empty") == mistake("the files declare no route")
  })
}

// Changes one byte of a valid input, or truncates the input there.
test "damaged input is compiled or reported, and never crashes" (position: u16, new_byte: u8?)
    with scenarios {
  var input =
    concat([square, "\nstretch s = d -> e via de1\nroute r = a -> b ~> d avoid c, ac + s # Done."])
  index = Int(position) % input.size
  if new_byte is some(byte) { input[index] = byte } else { input.truncate(index) }
  with_tool(() => {
    write_file("damaged", input)
    outcome = run_command("compile damaged")
    expect outcome.exit_code <= 2 and outcome.stderr.is_empty() == (outcome.exit_code != 2)
  })
}
