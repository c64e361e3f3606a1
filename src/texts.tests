// The model's side of the comparisons from text to text. It writes input files, and says what the
// command may print for them. Router 3 is named r3, link 3 is l3, and group 3 is g3.
import random
import ./entries { Entry }
import ./model { Request, World }
import ./network { Closed, Hop }
import ./route { Leg, Step }

pub fn network_text(world: World, limits: [Int]) -> Text {
  var text = ""
  for router, limit in limits { text.add("router r{router} limit {limit}\n") }
  for pair in world.hops.chunks(2) {
    hop = pair[0]
    text.add("link l{hop.link} = r{hop.from} r{hop.to} cost {hop.cost} back {pair[1].cost}\n")
  }

  for id, group in world.groups { text.add("group g{id} = {names_of(group).join(", ")}\n") }
  text
}

fn names_of(places: Closed) -> List<Text> {
  places.routers.map(id => "r{id}") + places.links.map(id => "l{id}")
}

fn avoided_text(leg: Leg) -> Text { names_of(leg.avoid).join(", ") }

// If a leg avoids just the members of one of the world's groups, it names that group.
fn step_text(world: World, step: Step) -> Text {
  match step {
    :hop(hop) => " -> r{hop.to} via l{hop.link}"
    :leg(leg) => {
      places = if world.groups.find(leg.avoid) is some(id) { "g{id}" } else { avoided_text(leg) }
      if places.is_empty() { " ~> r{leg.to}" } else { " ~> r{leg.to} avoid {places}" }
    }
  }
}

// Declares a route or a stretch. Some runs of its steps become stretches, which may have stretches
// of their own, and are declared before or after it.
pub fn course_text(
  edit rng: random.Rng,
  world: World,
  keyword: Str,
  name: Str,
  request: Request,
) -> Text {
  var parts = "", before = "", after = "", at = request.from, done = 0
  while done < request.steps.size {
    run = request.steps[done..].first_items(1 + rng.below(request.steps.size))
    if rng.below(2) == 0 {
      parts.add(if done == 0 { " r{at}" } else { "" })
      for step in run { parts.add(step_text(world, step)) }
    } else {
      parts.add(if done == 0 { " {name}.{done}" } else { " + {name}.{done}" })
      stretch =
        course_text(edit rng, world, "stretch", "{name}.{done}", Request { from: at, steps: run })
      if rng.below(2) == 0 { before.add(stretch) } else { after.add(stretch) }
    }

    at = model.end_of(run[run.size - 1])
    done += run.size
  }

  "{before}{keyword} {name} ={parts}\n{after}"
}

// Declares the stretch s0 as this course, s1 as s0 twice, s2 as s1 twice, and so on.
pub fn doubled(course: Str, times: Size) -> Text {
  var text = "stretch s0 = {course}\n"
  for level in 0..times { text.add("stretch s{level + 1} = s{level} + s{level}\n") }
  text
}

// Splits a report by route. Each section is a heading and the lines under it, as they were printed.
pub fn sections_in(report: Str) -> List<Text> {
  var sections = List<Text>()
  for line in report.lines() {
    if not line.starts_with("  ") { sections.push("") }
    sections[sections.size - 1].add("{line}\n")
  }

  sections
}

// A section's heading, and the lines under it without their padding.
pub data Block { heading: Text, rows: List<Text> }

pub fn blocks_in(report: Str) -> List<Block> {
  sections_in(report).map(section => {
    lines = section.lines()
    Block { heading: lines[0], rows: lines[1..].map(line => line.words().list().join(" ")) }
  })
}

// An entry, and the router where a packet is when its turn comes.
pub data Turn { at: Size, entry: Entry }

// Reads back the entries under a route's heading.
pub fn turns_in(world: World, from: Size, rows: [Text]) -> List<Turn> {
  var turns = List<Turn>(), at = from
  for row in rows {
    words = row.words().list()
    id = words[1][1..].to_int() else panic("a name is a letter and a number")
    if words[0] == "waypoint" {
      turns.push(Turn { at, entry: :waypoint(id) })
      at = id
    } else {
      hop = world.hops.first_where(each => each.link == id and each.from == at)
        else panic("a link starts where the packet is")
      turns.push(Turn { at, entry: :link(hop) })
      at = hop.to
    }
  }

  turns
}

fn entry_text(entry: Entry) -> Text {
  match entry {
    :waypoint(router) => "waypoint r{router}"
    :link(hop) => "link l{hop.link}"
  }
}

fn hop_text(world: World, hop: Hop) -> Text {
  has_twin = world.hops.any(other => other != hop and other.from == hop.from and other.to == hop.to)
  if has_twin { " -> r{hop.to} via l{hop.link}" } else { " -> r{hop.to}" }
}

// The rows that would be right for an entry. A row shows any one of the paths that the entry
// permits over the links that are `working`, and names every other link of those paths.
fn rows_for(world: World, working: World, turn: Turn) -> List<Text> {
  paths = working.permitted_paths(turn.at, [turn.entry])
  used = Set.of(paths.flat_map(path => path))
  paths.map(path => {
    others = used.filter(hop => not path.has(hop)).map(hop => "l{hop.link}").sorted()
    ties = if others.is_empty() { "" } else { " (tied paths also use {others.join(", ")})" }
    "{entry_text(turn.entry)} r{turn.at}{path.map(hop => hop_text(world, hop)).join("")}{ties}"
  })
}

fn expect_rows(world: World, working: World, turns: [Turn], rows: [Text]) {
  expect rows.size == turns.size
  for index, turn in turns { expect rows_for(world, working, turn).has(rows[index]) }
}

fn entry_count(count: Int) -> Text {
  if count == 1 { "1 entry" } else { "{count} entries" }
}

// Why the route has to be refused, or none if it has to be given a list.
pub fn refusal_for(world: World, request: Request, limit: Int) -> Text? {
  first = "r{request.from}"
  if request.steps.size > (limit + 1) * world.router_count {
    return "it needs more than the {entry_count(limit)} that {first} supports"
  }

  var at = request.from
  for step in request.steps {
    if step is :leg(leg) and world.without(leg.avoid).cheapest_paths(at, leg.to).is_empty() {
      (ends, places) = ("r{at} to r{leg.to}", avoided_text(leg))
      if places.is_empty() { return "no path leads from {ends}" }
      return "no path from {ends} avoids {places}"
    }

    at = model.end_of(step)
  }

  fewest = world.fewest(request.from, world.wanted_paths(request)).entries
  if fewest <= limit { return none }
  "it needs {entry_count(fewest)}, and {first} supports {limit}"
}

// Checks all that `compile` printed about a route that fits.
pub fn expect_list(world: World, name: Str, request: Request, limit: Int, block: Block) {
  wanted = world.wanted_paths(request)
  turns = turns_in(world, request.from, block.rows)
  list = turns.map(turn => turn.entry)
  permitted = world.permitted_paths(request.from, list)
  expect not permitted.is_empty() and permitted.all(path => wanted.has(path))
  expect model.counts_of(list) == world.fewest(request.from, wanted)

  ends = "r{request.from} to r{model.end_of(request.steps[request.steps.size - 1])}"
  cost = model.total_cost(wanted[0])
  expect block.heading == "{name}: {ends}, cost {cost}, {turns.size} of {entry_count(limit)}"
  expect_rows(world, world, turns, block.rows)
}

// Checks all that `fail` printed about a list, and returns whether the list holds.
pub fn expect_fate(
  world: World,
  name: Str,
  request: Request,
  turns: [Turn],
  down: Closed,
  block: Block,
) -> Bool {
  working = world.without(down)
  stuck = turns.first_where(turn => working.permitted_paths(turn.at, [turn.entry]).is_empty())
  if stuck is some(turn) {
    problem = if turn.entry is :link(_) { "is down" } else { "is unreachable" }
    heading = "{name}: dropped at r{turn.at}, because {entry_text(turn.entry)} {problem}"
    expect block == Block { heading, rows: [] }
    return false
  }

  wanted = world.wanted_paths(request)
  permitted = working.permitted_paths(request.from, turns.map(turn => turn.entry))
  if permitted.all(path => wanted.has(path)) {
    expect block == Block { heading: "{name}: holds", rows: [] }
    return true
  }

  (before, after) = (model.total_cost(wanted[0]), model.total_cost(permitted[0]))
  places = world.entered(request, turns.map(turn => turn.entry), down).map(place => match place {
    :router(id) => "r{id}"
    :link(id) => "l{id}"
  })

  into = if places.is_empty() { "" } else { " into {places.sorted().join(", ")}" }
  expect block.heading == "{name}: strays{into}, and its cost goes from {before} to {after}"
  detours = turns.filter(turn => {
    usual = world.permitted_paths(turn.at, [turn.entry])
    working.permitted_paths(turn.at, [turn.entry]).any(path => not usual.has(path))
  })

  expect_rows(world, working, detours, block.rows)
  false
}

// The heading that `fail` printed about a route, for the failure with this name.
pub data Verdict { name: Text, down: Closed, heading: Text }

// What `audit` has to print about a route that has a list.
pub fn audit_text(name: Str, request: Request, verdicts: [Verdict]) -> Text {
  last = model.end_of(request.steps[request.steps.size - 1])
  tried = verdicts
    .filter(
      verdict => verdict.down.routers.all(router => router != request.from and router != last)
    )
    .sorted_by(verdict => verdict.name)
  held = tried.count(verdict => verdict.heading == "{name}: holds")
  var text =
    "{name}: holds in {held} of {tried.size} failure{if tried.size == 1 { "" } else { "s" }}\n"
  for kind in ["dropped", "strays into", "strays,"] {
    for verdict in tried {
      if verdict.heading.starts_with("{name}: {kind}") {
        text.add("  {verdict.name}{verdict.heading.trim_prefix(name)}\n")
      }
    }
  }

  text
}
