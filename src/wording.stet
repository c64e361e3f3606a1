// The words of every line in a report. Nothing here decides whether all is well.
import unicode
import ./audit { Audit }
import ./cheapest
import ./compress { TooManyEntries }
import ./entries { Entry, Segment }
import ./failure { Fate }
import ./network { Closed, Hop, Network, Router, RouterId }
import ./route { NoPath }

// Writes a path as a route would be written, so that it can be pasted into one.
fn path_text(network: Network, from: RouterId, path: [Hop]) -> Text {
  var text = network.routers[from].name
  for hop in path {
    text.add(" -> {network.routers[hop.to].name}")
    if network.hops_between(hop.from, hop.to).size > 1 {
      text.add(" via {network.link_names[hop.link]}")
    }
  }

  text
}

// Shows one of the cheapest paths, and the other links of those that tie with it.
fn cheapest_paths_text(network: Network, from: RouterId, to: RouterId, closed: Closed) -> Text {
  summary = cheapest.summary(network, from, to, closed)
  text = path_text(network, from, summary.path)
  if summary.other_hops.is_empty() { return text }
  names = summary.other_hops.map(hop => network.link_names[hop.link]).sorted()
  "{text} (tied paths also use {names.join(", ")})"
}

fn entry_text(network: Network, entry: Entry) -> Text {
  match entry {
    :waypoint(router) => "waypoint {network.routers[router].name}"
    :link(hop) => "link {network.link_names[hop.link]}"
  }
}

// One line for each segment, with its entry and where that takes a packet.
fn segments_text(network: Network, segments: [Segment], closed: Closed) -> Text {
  rows: List<List<Text>> = segments.map(segment => [
    "  {entry_text(network, segment.entry)}",
    match segment.entry {
      :waypoint(router) => cheapest_paths_text(network, segment.from.router, router, closed)
      :link(hop) => path_text(network, hop.from, [hop])
    },
  ])

  unicode.format_table(rows, [])
}

fn entry_count(count: Int) -> Text { count.with_noun("entry", "entries") }

// A route's lines start with its name. Those after the first are indented.
pub fn section_text(name: Str, lines: Str) -> Text { "{name}: {lines}" }

pub fn refusal_text(reason: Str) -> Text { "refused: {reason}\n" }

pub fn no_path_reason(network: Network, problem: NoPath) -> Text {
  ends = "{network.routers[problem.from].name} to {network.routers[problem.leg.to].name}"
  avoided = problem.leg.avoid.routers.map(router => network.routers[router].name)
    + problem.leg.avoid.links.map(link => network.link_names[link])
  if avoided.is_empty() {
    "no path leads from {ends}"
  } else {
    "no path from {ends} avoids {avoided.join(", ")}"
  }
}

pub fn too_many_entries_reason(first: Router, problem: TooManyEntries) -> Text {
  "it needs {entry_count(problem.needed)}, and {first.name} supports {problem.limit}"
}

pub fn too_many_steps_reason(first: Router) -> Text {
  "it needs more than the {entry_count(first.limit)} that {first.name} supports"
}

// What `compile` says of a list.
pub fn list_text(network: Network, list: [Segment]) -> Text {
  first = network.routers[list[0].from.router]
  end = list[list.size - 1].to
  heading = "{first.name} to {network.routers[end.router].name}, cost {end.spent}"
  usage = "{list.size} of {entry_count(first.limit)}"
  "{heading}, {usage}\n{segments_text(network, list, Closed {})}"
}

fn verdict_text(network: Network, list: [Segment], fate: Fate) -> Text {
  match fate {
    :holds => "holds"
    :strays(_, cost, entered) => {
      names = entered.map(place => network.name_of(place)).sorted()
      into = if names.is_empty() { "" } else { " into {names.join(", ")}" }
      "strays{into}, and its cost goes from {list[list.size - 1].to.spent} to {cost}"
    }
    :dropped(segment) => {
      problem = if segment.entry is :link(_) { "is down" } else { "is unreachable" }
      place = network.routers[segment.from.router].name
      "dropped at {place}, because {entry_text(network, segment.entry)} {problem}"
    }
  }
}

// What `fail` says of a list.
pub fn fate_text(network: Network, list: [Segment], down: Closed, fate: Fate) -> Text {
  lines = if fate is :strays(detours, _, _) { segments_text(network, detours, down) } else { "" }
  "{verdict_text(network, list, fate)}\n{lines}"
}

// What `audit` says of a list.
pub fn audit_text(network: Network, list: [Segment], audit: Audit) -> Text {
  Audit { tried, findings } = audit
  noun = if tried == 1 { "failure" } else { "failures" }  // `with_noun` would print 7,000.
  var text = "holds in {tried - findings.size} of {tried} {noun}\n"
  for finding in findings {
    text.add("  {finding.name}: {verdict_text(network, list, finding.fate)}\n")
  }

  text
}
