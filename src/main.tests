// Runs the real main on a simulated machine. Most tests that do so are in commands/, by subject,
// and this file has what they share.
import server/scenarios { CommandResult, run_command, start_command, write_file }

// A square whose two sides tie, then two parallel links, and a router that's cut off.
pub const square = """
  router a, b, c, d, e, island limit 2
  link ab = a b cost 1
  link bd = b d cost 1
  link ac = a c cost 1
  link cd = c d cost 1
  link de1 = d e cost 5
  link de2 = d e cost 5
  """

// Four routers in a line, one beside them that supports no entries, and one that's cut off.
pub const four_in_line = """
  router a, b, c, d, island limit 1
  router weak limit 0
  link ab = a b cost 1
  link bc = b c cost 1
  link cd = c d cost 1
  link aw = a weak cost 1
  """

pub const europe_net: [u8] = embed "../examples/europe.net"
pub const europe_routes: [u8] = embed "../examples/europe.routes"

// What `compile` prints for the route south in examples/.
pub const south_list = """
  south: dub to waw, cost 30, 3 of 3 entries
    waypoint par  dub -> lon -> par
    waypoint prg  par -> fra -> prg
    waypoint waw  prg -> waw

  """

// The machine starts with `square` in the file net.
pub fn with_tool(scene: fn()) {
  scenarios.run(main, autostart: false, files: [("net", square)], scene)
}

pub fn write_backbone(routes: Str) {
  write_file("net", europe_net)
  write_file("routes", routes)
}

pub fn compile(routes: Str) -> CommandResult {
  write_file("routes", routes)
  run_command("compile net routes")
}

// How a command ends for a mistake at this file, line and column.
pub fn mistake_at(place: Str, message: Str) -> CommandResult {
  CommandResult { exit_code: 2, stderr: "{place}: {message}\n" }
}

// The same, for a mistake that has no place in a file.
pub fn mistake(message: Str) -> CommandResult { mistake_at("waypoints", message) }

test "a reader that goes away ends the tool with 141" with scenarios {
  with_tool(() => {
    write_file("routes", "route r = a -> b")
    process = start_command("{each("compile", "audit")} net routes")
    process.close_output()
    expect process.wait_for_exit(1m) == 141
  })
}

const readme: [u8] = embed "../README.md"

test "the README's examples print what it shows" with scenarios {
  command = each("compile", "fail fra-prg", "audit", "fail --only plain --only cable fra-prg")
  with_tool(() => {
    write_file("examples/europe.net", europe_net)
    write_file("examples/europe.routes", europe_routes)
    arguments = "{command} examples/europe.net examples/europe.routes"
    shown = run_command(arguments).stdout.lines().map(line => "    {line}\n").join("")
    expect readme.contains("$ out/waypoints {arguments}\n{shown}\n")
  })
}
