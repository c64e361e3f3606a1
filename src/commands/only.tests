// Which routes `--only` picks, and the names that it refuses.
import server/scenarios { CommandResult, run_command, write_file }
import ../main {
  europe_net, europe_routes, four_in_line, mistake, mistake_at, south_list, with_tool,
  write_backbone,
}

// From dub start south, cable and scenic, which is refused. From lon start inland and wet.
const team_routes = """
  stretch crossing = dub -> lon -> ams via sea-2

  route south  = dub -> lon -> par ~> waw avoid east
  route home   = waw -> prg -> fra -> par ~> dub
  route cable  = crossing ~> waw
  route inland = lon -> par -> fra -> prg
  route scenic = crossing -> fra -> ber -> prg -> waw
  route wet    = lon -> ams via sea-1
  """

test "--only picks a route by its name or its first router, and only its refusal counts"
    with scenarios {
  with_tool(() => {
    write_backbone(team_routes)
    expect run_command("compile --only south net routes") == CommandResult { stdout: south_list }
    expect run_command("compile --only dub net routes") == CommandResult {
      exit_code: 1,
      stdout: south_list + """
        cable: dub to waw, cost 26, 3 of 3 entries
          waypoint lon  dub -> lon
          link sea-2    lon -> ams via sea-2
          waypoint waw  ams -> ber -> waw
        scenic: refused: it needs 6 entries, and dub supports 3

        """,
    }
  })
}

test "a repeated --only reports each route once, in the order of the declarations" with scenarios {
  with_tool(() => {
    write_backbone(team_routes)
    expect run_command("compile --only wet --only south --only lon --only south net routes")
      == CommandResult {
        stdout: south_list + """
          inland: lon to prg, cost 16, 2 of 5 entries
            waypoint par  lon -> par
            waypoint prg  par -> fra -> prg
          wet: lon to ams, cost 5, 1 of 5 entries
            link sea-1  lon -> ams via sea-1

          """,
      }
  })
}

test "fail and audit judge only the picked routes" with scenarios {
  with_tool(() => {
    write_backbone(team_routes)
    expect run_command("fail --only cable --only wet fra-prg net routes")
      == CommandResult { stdout: "cable: holds\nwet: holds\n" }
    expect run_command("fail --only waw fra-prg net routes") == CommandResult {
      exit_code: 1,
      stdout: """
        home: strays, and its cost goes from 30 to 31
          waypoint par  waw -> ber -> fra -> par

        """,
    }

    expect run_command("audit --only lon net routes") == CommandResult {
      exit_code: 1,
      stdout: """
        inland: holds in 15 of 20 failures
          par: dropped at lon, because waypoint par is unreachable
          fra: strays, and its cost goes from 16 to 27
          fra-prg: strays, and its cost goes from 16 to 21
          lon-par: strays, and its cost goes from 16 to 28
          par-fra: strays, and its cost goes from 16 to 26
        wet: holds in 18 of 20 failures
          sea: dropped at lon, because link sea-1 is down
          sea-1: dropped at lon, because link sea-1 is down

        """,
    }
  })
}

test "a name after --only has to be a route's or a router's" with scenarios {
  with_tool(() => {
    write_backbone(team_routes)
    expect run_command("compile --only south --only South net routes")
      == mistake("no route or router is named 'South'")
    expect run_command("audit --only crossing net routes")
      == mistake("no route or router is named 'crossing'")
    expect run_command("fail --only sea sea net routes")
      == mistake("no route or router is named 'sea'")
  })
}

test "each name after --only has to pick a route, and the first that doesn't is named"
    with scenarios {
  command = each("compile", "fail fra-prg", "audit")
  with_tool(() => {
    write_file("net", europe_net)
    write_file("routes", europe_routes)
    for (only, message) in [
      ("--only par", "no route starts at par"),
      ("--only par --only ams", "no route starts at par"),
      ("--only par --only par --only ams", "no route starts at par"),
      ("--only par --only plain", "no route starts at par"),
      ("--only dub --only plain --only waw --only ams", "no route starts at waw"),
      ("--only par --only plain --only nowhere", "no route or router is named 'nowhere'"),
    ] {
      expect run_command("{command} {only} net routes") == mistake(message)
    }

    expect run_command("{command} --only dub net") == mistake("the files declare no route")
    expect run_command("{command} --only south net")
      == mistake("no route or router is named 'south'")
  })
}

test "--only hides no mistake, even in a route that isn't picked" with scenarios {
  with_tool(() => {
    write_file("routes", "route mine = a -> b\nroute theirs = b -> x")
    expect run_command("{each("compile", "fail ab", "audit")} --only mine net routes")
      == mistake_at("routes:2:21", "no router is named 'x'")

    write_file("routes", "route mine = a -> b")
    expect run_command("fail --only {each("b", "unknown")} x net routes")
      == mistake("no router, link or group is named 'x'")
  })
}

test "the name of a failure is checked before those after --only" with scenarios {
  with_tool(() => {
    write_file("net", four_in_line)
    write_file("routes", "route mine = a -> b\n")
    expect run_command("fail --only nowhere mine net routes")
      == mistake("no router, link or group is named 'mine'")
  })
}

test "the help shows --only" with scenarios {
  with_tool(() => {
    expect run_command("{each("", "compile ", "fail ", "audit ")}--help").stdout
      .contains("--only NAME")
  })
}
