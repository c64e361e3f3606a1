// Compares all that the commands print with the slow model, on small random networks.
import random
import server/scenarios { CommandResult, run_command, write_file }
import ../main { mistake, with_tool }
import ../model { Request, World }
import ../texts { Block, Verdict }

// A random network, and some routes over it. The route at index 0 is named t0.
data Trial { world: World, limits: List<Int>, requests: List<Request> }

// Makes a trial, and writes it to the file `trial`.
fn write_trial(seed: u64) -> Trial {
  var rng = random.new(seed)
  world = model.random_world(edit rng)
  limits = List.filled_by(world.router_count, _ => rng.below(7))
  requests = List.filled_by(6, _ => world.random_request(edit rng))

  var text = texts.network_text(world, limits)
  for index, request in requests {
    text.add(texts.course_text(edit rng, world, "route", "t{index}", request))
  }

  write_file("trial", text)
  Trial { world, limits, requests }
}

test "all that compile prints is right in the model, from text to text" (seed: u64) with scenarios {
  with_tool(() => {
    Trial { world, limits, requests } = write_trial(seed)
    outcome = run_command("compile trial")
    blocks = texts.blocks_in(outcome.stdout)
    expect blocks.size == requests.size and outcome.stderr == ""

    var is_clean = true
    for index, request in requests {
      limit = limits[request.from]
      if texts.refusal_for(world, request, limit) is some(reason) {
        expect blocks[index] == Block { heading: "t{index}: refused: {reason}", rows: [] }
        is_clean = false
      } else {
        texts.expect_list(world, "t{index}", request, limit, blocks[index])
      }
    }

    expect outcome.exit_code == if is_clean { 0 } else { 1 }
  })
}

test "all that fail and audit print is right in the model, from text to text" (seed: u64)
    with scenarios {
  with_tool(() => {
    Trial { world, limits, requests } = write_trial(seed)
    lists = texts.blocks_in(run_command("compile trial").stdout)
    refusals = requests.map(request => texts.refusal_for(world, request, limits[request.from]))
    var verdicts = List.filled(requests.size, List<Verdict>())
    for (name, down) in world.failures() {
      outcome = run_command("fail {name} trial")
      blocks = texts.blocks_in(outcome.stdout)
      expect blocks.size == requests.size and outcome.stderr == ""

      var is_clean = true
      for index, request in requests {
        if refusals[index] is some(reason) {
          expect blocks[index] == Block { heading: "t{index}: refused: {reason}", rows: [] }
          is_clean = false
        } else {
          turns = texts.turns_in(world, request.from, lists[index].rows)
          holds = texts.expect_fate(world, "t{index}", request, turns, down, blocks[index])
          is_clean = is_clean and holds
          verdicts[index].push(Verdict { name, down, heading: blocks[index].heading })
        }
      }

      expect outcome.exit_code == if is_clean { 0 } else { 1 }
    }

    audits = List.filled_by(requests.size, index => match refusals[index] {
      some(reason) => "t{index}: refused: {reason}\n"
      none => texts.audit_text("t{index}", requests[index], verdicts[index])
    })

    is_clean = refusals.all(reason => reason is none) and audits.all(text => text.count("\n") == 1)
    expect run_command("audit trial")
      == CommandResult { exit_code: if is_clean { 0 } else { 1 }, stdout: audits.join("") }
  })
}

test "--only prints just the picked routes' part of the whole report" (seed: u64) with scenarios {
  with_tool(() => {
    Trial { world, requests, .. } = write_trial(seed)
    var rng = random.new(seed +% 1)
    names = List.filled_by(1 + rng.below(4), _ => {
      if rng.below(2) == 0 {
        "t{rng.below(requests.size)}"
      } else {
        "r{rng.below(world.router_count)}"
      }
    })

    starts = requests.map(request => "r{request.from}")
    idle = names.first_where(name => name.starts_with("r") and not starts.has(name))
    only = names.map(name => "--only {name}").join(" ")
    (failure, _) = rng.choice(world.failures()) else panic("a router can fail")
    for (command, operand) in [("compile", ""), ("fail", failure[..]), ("audit", "")] {
      whole = texts.sections_in(run_command("{command} {operand} trial").stdout)
      expect whole.size == requests.size

      var expected = "", is_clean = true
      for index, request in requests {
        if not names.has("t{index}") and not names.has("r{request.from}") { continue }
        lines = whole[index]
        expect lines.starts_with("t{index}: ")
        expected.add(lines)
        if ["refused", "strays", "dropped"].any(word => lines.contains(word)) { is_clean = false }
      }

      expect run_command("{command} {only} {operand} trial")
        == if idle is some(name) {
          mistake("no route starts at {name}")
        } else {
          CommandResult { exit_code: if is_clean { 0 } else { 1 }, stdout: expected }
        }
    }
  })
}
