// The command line: it reads the files, and prints a report or the first mistake in them.
import cli
import io
import scan
import system
import ./picking
import ./plan { Plan }
import ./report
import ./syntax { Declarations }

// Turns backbone routes into the shortest lists of waypoints that forwarding follows faithfully.
data Options {
  command: Command,
  only: List<Text>,  // report on just this route, or those that start at this router
}

type Command =
  | compile(files: Files)  // print each route's list
  | failure(name: Text, files: Files)  // show which lists stray if a router, link or group fails
  | audit(files: Files)  // try every failure, and show those in which a list doesn't hold

type Files = List<cli.File> where it.size > 0, "name at least one file"

Options is cli.Cli { command as "COMMAND", only as "--only NAME" }
Command is cli.Cli { failure as "fail" }

const needs_attention: u8 = 1
const bad_input: u8 = 2
const lost_output: u8 = 3

// `place` is the file, line and column, if the mistake has them.
data BadInput { place: Text? = none, message: Text }

fn read_file(file: cli.File) -> List<u8> {
  bytes = io.read(file.path()) catch e { fail BadInput { message: "{e}" } }
  bytes.strip_prefix("\u{feff}") else bytes  // Some editors start a file with a byte-order mark.
}

fn read_plan(files: [cli.File]) -> Plan {
  contents = files.map(file => read_file(file))
  {
    var declarations = Declarations {}
    for index, bytes in contents { declarations.read(index, bytes) }
    plan.check(declarations)
  } catch mistake {
    position = scan.position(contents[mistake.at.file].utf8_lossy(), mistake.at.offset)
    place = "{files[mistake.at.file].text()}:{position.line}:{position.column}"
    fail BadInput { place, message: mistake.message }
  }
}

fn run(command: Command, only: [Text]) -> report.Report {
  // No command says that all is well without having checked a route.
  claim if succeeds and result.is_clean {
    last read_plan returned checked and report.may_be_clean(checked, only)
  }

  // There's never a report unless every name after `--only` picked a route.
  claim if succeeds {
    last read_plan returned checked and every name in only { picking.picks_a_route(checked, name) }
  }

  match command {
    :compile(files) => report.lists(read_plan(files), only)
    :failure(name, files) => {
      plan = read_plan(files)
      failures = plan.failures()
      named = failures.first_where(each => each.name == name)
        else fail BadInput { message: "no router, link or group is named '{name}'" }
      report.fates(plan, only, named.down)
    }
    :audit(files) => report.audits(read_plan(files), only)
  }
}

fn report_mistake(mistake: BadInput) -> u8 {
  line = "{mistake.place else "waypoints"}: {mistake.message}"
  io.report(bad_input, system.unquoted_line(line))
}

fn main() -> u8 {
  options = cli.read<Options>("waypoints") catch e { return cli.report(e) }
  outcome = run(options.command, options.only) catch e {
    return report_mistake(match e {
      BadInput(mistake) => mistake
      picking.UnknownName(unknown) => BadInput {
        message: "no route or router is named '{unknown.name}'",
      }
      picking.NoRoutes(_) => BadInput { message: "the files declare no route" }
      picking.IdleRouter(idle) => BadInput { message: "no route starts at {idle.name}" }
    })
  }

  io.with_stdout(print => print(outcome.text)) catch e {
    return io.report(lost_output, "waypoints: the output is incomplete: {e}")
  }

  if outcome.is_clean { 0 } else { needs_attention }
}
