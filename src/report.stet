// Compiles each picked route of a plan, and says what came of it.
import cores
import unicode
import ./atlas { Atlas }
import ./audit { Audit }
import ./cheapest
import ./compile { Compiled, TooManySteps, fits }
import ./compress { TooManyEntries }
import ./entries { Entry, Segment }
import ./failure { Baseline, Fate }
import ./network { Closed, Hop, Network, RouterId }
import ./picking { is_picked }
import ./plan { Failure, Plan }
import ./route { NoPath }
import ./stretches { Course, written_out }

// `is_clean` is false if a route needs the engineer's attention.
pub data Report { text: Text, is_clean: Bool }

data Refusal { reason: Text }

// All that the routes of one report share.
type Job { plan: Plan, atlas: Atlas }
  claim @atlas.is_for(@plan.network)

fn Job.of(plan: Plan, route_count: Size) -> Job {
  Job { plan, atlas: Atlas.of(plan.network, route_count) }
}

// Writes a path as a route would be written, so that it can be pasted into one.
fn path_text(network: Network, from: RouterId, path: [Hop]) -> Text {
  var text = network.routers[from].name
  for hop in path {
    text.add(" -> {network.routers[hop.to].name}")
    if network.hops_between(hop.from, hop.to).size > 1 {
      text.add(" via {network.link_names[hop.link]}")
    }
  }

  text
}

// Shows one of the cheapest paths, and the other links of those that tie with it.
fn cheapest_paths_text(network: Network, from: RouterId, to: RouterId, closed: Closed) -> Text {
  summary = cheapest.summary(network, from, to, closed)
  text = path_text(network, from, summary.path)
  if summary.other_hops.is_empty() { return text }
  names = summary.other_hops.map(hop => network.link_names[hop.link]).sorted()
  "{text} (tied paths also use {names.join(", ")})"
}

fn entry_text(network: Network, entry: Entry) -> Text {
  match entry {
    :waypoint(router) => "waypoint {network.routers[router].name}"
    :link(hop) => "link {network.link_names[hop.link]}"
  }
}

// One line for each segment, with its entry and where that takes a packet.
fn segments_text(network: Network, segments: [Segment], closed: Closed) -> Text {
  rows: List<List<Text>> = segments.map(segment => [
    "  {entry_text(network, segment.entry)}",
    match segment.entry {
      :waypoint(router) => cheapest_paths_text(network, segment.from.router, router, closed)
      :link(hop) => path_text(network, hop.from, [hop])
    },
  ])

  unicode.format_table(rows, [])
}

fn no_path_text(network: Network, problem: NoPath) -> Text {
  ends = "{network.routers[problem.from].name} to {network.routers[problem.leg.to].name}"
  avoided = problem.leg.avoid.routers.map(router => network.routers[router].name)
    + problem.leg.avoid.links.map(link => network.link_names[link])
  if avoided.is_empty() {
    "no path leads from {ends}"
  } else {
    "no path from {ends} avoids {avoided.join(", ")}"
  }
}

fn entry_count(count: Int) -> Text { count.with_noun("entry", "entries") }

// The list that every command uses. This puts a refusal into words, and decides nothing itself.
fn list_for(plan: Plan, atlas: Atlas, course: Course) -> Compiled {
  proved require atlas.is_for(plan.network), course.is_sound(plan.stretches.courses)
  spec steps = written_out(plan.stretches.courses, course.parts)
  claim succeeds == fits(plan.network, course.from, steps)
  claim if compile.compile(plan.network, atlas, plan.stretches, course) returns compiled {
    succeeds and result == compiled
  }

  first = plan.network.routers[course.from]
  compile.compile(plan.network, atlas, plan.stretches, course) catch e {
    reason = match e {
      NoPath(problem) => no_path_text(plan.network, problem)
      TooManyEntries(problem) =>
        "it needs {entry_count(problem.needed)}, and {first.name} supports {problem.limit}"
      TooManySteps(_) =>
        "it needs more than the {entry_count(first.limit)} that {first.name} supports"
    }

    fail Refusal { reason }
  }
}

spec fn has_list(plan: Plan, course: Course) -> Bool {
  fits(plan.network, course.from, written_out(plan.stretches.courses, course.parts))
}

spec fn picks_any_route(plan: Plan, only: [Text]) -> Bool {
  any request in plan.requests { is_picked(plan, only, request) }
}

// All is only well if a route is picked, and each picked route has a list.
pub spec fn picks_routes_that_all_fit(plan: Plan, only: [Text]) -> Bool {
  picks_any_route(plan, only) and every request in plan.requests {
    if is_picked(plan, only, request) { has_list(plan, request.course) }
  }
}

// Describes a route's list, or says why it has none. It can't see which other routes are picked.
fn report_route(
  job: Job,
  position: Size,
  describe: concurrent fn(Job, Compiled) -> Report,
) -> Report {
  spec plan = job.plan
  claim if result.is_clean {
    position < plan.requests.size and has_list(plan, plan.requests[position].course)
  }

  request = job.plan.requests[position]
  part = describe(job, list_for(job.plan, job.atlas, request.course)) catch refusal {
    Report { text: "refused: {refusal.reason}\n", is_clean: false }
  }

  Report { ..part, text: "{request.name}: {part.text}" }
}

// Reports on each picked route. They're compiled on all cores.
fn report_each(
  plan: Plan,
  only: [Text],
  describe: concurrent fn(Job, Compiled) -> Report,
) -> Report {
  claim if succeeds and result.is_clean { picks_routes_that_all_fit(plan, only) }

  // A route counts even if it's refused.
  claim succeeds == picking.all_pick_routes(plan, only)

  // The picked routes' own reports make up the whole, and no other route has a say in it.
  claim if succeeds
      and picking.picked(plan, only) returns positions
      and Job.of(plan, positions.size) returns job {
    result.text == positions.map(position => report_route(job, position, describe).text).join("")
      and result.is_clean
        == positions.all(position => report_route(job, position, describe).is_clean)
  }

  picked = picking.picked(plan, only)
  job = Job.of(plan, picked.size)
  parts = cores.map(picked, position => report_route(job, position, describe))
  Report { text: parts.map(part => part.text).join(""), is_clean: parts.all(part => part.is_clean) }
}

fn describe_list(network: Network, list: [Segment]) -> Report {
  first = network.routers[list[0].from.router]
  end = list[list.size - 1].to
  heading = "{first.name} to {network.routers[end.router].name}, cost {end.spent}"
  usage = "{list.size} of {entry_count(first.limit)}"
  Report { text: "{heading}, {usage}\n{segments_text(network, list, Closed {})}", is_clean: true }
}

pub fn lists(plan: Plan, only: [Text]) -> Report {
  report_each(plan, only, (_, compiled) => describe_list(plan.network, compiled.list))
}

fn verdict_text(network: Network, list: [Segment], fate: Fate) -> Text {
  match fate {
    :holds => "holds"
    :strays(_, cost, entered) => {
      names = entered.map(place => network.name_of(place)).sorted()
      into = if names.is_empty() { "" } else { " into {names.join(", ")}" }
      "strays{into}, and its cost goes from {list[list.size - 1].to.spent} to {cost}"
    }
    :dropped(segment) => {
      problem = if segment.entry is :link(_) { "is down" } else { "is unreachable" }
      place = network.routers[segment.from.router].name
      "dropped at {place}, because {entry_text(network, segment.entry)} {problem}"
    }
  }
}

fn describe_fate(job: Job, compiled: Compiled, down: Closed) -> Report {
  network = job.plan.network
  fate = failure.fate(network, Baseline.of(network, job.atlas, compiled), down)
  lines = if fate is :strays(detours, _, _) { segments_text(network, detours, down) } else { "" }
  Report { text: "{verdict_text(network, compiled.list, fate)}\n{lines}", is_clean: fate is :holds }
}

pub fn fates(plan: Plan, only: [Text], down: Closed) -> Report {
  report_each(plan, only, (job, compiled) => describe_fate(job, compiled, down))
}

fn describe_audit(job: Job, compiled: Compiled, failures: [Failure]) -> Report {
  network = job.plan.network
  Audit { tried, findings } = audit.audit(network, job.atlas, compiled, failures)
  noun = if tried == 1 { "failure" } else { "failures" }  // `with_noun` would print 7,000.
  var text = "holds in {tried - findings.size} of {tried} {noun}\n"
  for finding in findings {
    text.add("  {finding.name}: {verdict_text(network, compiled.list, finding.fate)}\n")
  }

  Report { text, is_clean: findings.is_empty() }
}

pub fn audits(plan: Plan, only: [Text]) -> Report {
  failures = plan.failures()
  report_each(plan, only, (job, compiled) => describe_audit(job, compiled, failures))
}
