// Runs a command on each picked route of a plan, and decides whether all is well. The words are in
// wording.stet.
import cores
import ./atlas { Atlas }
import ./audit
import ./compile { Compiled, TooManySteps, fits }
import ./compress { TooManyEntries }
import ./failure { Baseline }
import ./network { Closed }
import ./picking { is_picked }
import ./plan { Failure, Plan }
import ./route { NoPath }
import ./stretches { Course, written_out }
import ./wording

// All that a command prints. `is_clean` is false if some route needs the engineer's attention.
pub data Report { text: Text, is_clean: Bool }

// One route's part of a report.
data Section { text: Text, is_clean: Bool }

data Refusal { reason: Text }

spec fn has_list(plan: Plan, course: Course) -> Bool {
  fits(plan.network, course.from, written_out(plan.stretches.courses, course.parts))
}

// All is only well if a route is picked, and each picked route has a list.
pub spec fn may_be_clean(plan: Plan, only: [Text]) -> Bool {
  (any request in plan.requests { is_picked(plan, only, request) })
    and every request in plan.requests {
      if is_picked(plan, only, request) { has_list(plan, request.course) }
    }
}

// All that the routes of one report share.
type Job { plan: Plan, atlas: Atlas }
  claim @atlas.is_for(@plan.network)

fn Job.of(plan: Plan, route_count: Size) -> Job {
  Job { plan, atlas: Atlas.of(plan.network, route_count) }
}

// The list that every command uses. This gives a refusal its reason, and decides nothing itself.
fn Job.list_for(self, course: Course) -> Compiled {
  proved require course.is_sound(@plan.stretches.courses)
  claim succeeds == has_list(@plan, course)
  claim if compile.compile(@plan.network, @atlas, @plan.stretches, course) returns compiled {
    succeeds and result == compiled
  }

  first = @plan.network.routers[course.from]
  compile.compile(@plan.network, @atlas, @plan.stretches, course) catch e {
    reason = match e {
      NoPath(problem) => wording.no_path_reason(@plan.network, problem)
      TooManyEntries(problem) => wording.too_many_entries_reason(first, problem)
      TooManySteps(_) => wording.too_many_steps_reason(first)
    }

    fail Refusal { reason }
  }
}

// Describes a route's list, or says why it has none. It can't see which other routes are picked.
fn Job.section(self, position: Size, describe: concurrent fn(Job, Compiled) -> Section) -> Section {
  claim if result.is_clean {
    position < @plan.requests.size and has_list(@plan, @plan.requests[position].course)
  }

  request = @plan.requests[position]
  section = describe(self, @list_for(request.course)) catch refusal {
    Section { text: wording.refusal_text(refusal.reason), is_clean: false }
  }

  Section { ..section, text: wording.section_text(request.name, section.text) }
}

// Reports on each picked route. They're compiled on all cores.
fn report_each(
  plan: Plan,
  only: [Text],
  describe: concurrent fn(Job, Compiled) -> Section,
) -> Report {
  claim if succeeds and result.is_clean { may_be_clean(plan, only) }

  // A route counts even if it's refused.
  claim succeeds == picking.is_valid_choice(plan, only)

  // The picked routes' sections make up the whole, and no other route has a say in it.
  claim if succeeds
      and picking.picked(plan, only) returns positions
      and Job.of(plan, positions.size) returns job {
    result.text == positions.map(position => job.section(position, describe).text).join("")
      and result.is_clean == positions.all(position => job.section(position, describe).is_clean)
  }

  picked = picking.picked(plan, only)
  job = Job.of(plan, picked.size)
  sections = cores.map(picked, position => job.section(position, describe))
  Report {
    text: sections.map(section => section.text).join(""),
    is_clean: sections.all(section => section.is_clean),
  }
}

fn Job.describe_list(self, compiled: Compiled) -> Section {
  Section { text: wording.list_text(@plan.network, compiled.list), is_clean: true }
}

pub fn lists(plan: Plan, only: [Text]) -> Report {
  report_each(plan, only, (job, compiled) => job.describe_list(compiled))
}

fn Job.describe_fate(self, compiled: Compiled, down: Closed) -> Section {
  network = @plan.network
  fate = failure.fate(network, Baseline.of(network, @atlas, compiled), down)
  Section { text: wording.fate_text(network, compiled.list, down, fate), is_clean: fate is :holds }
}

pub fn fates(plan: Plan, only: [Text], down: Closed) -> Report {
  report_each(plan, only, (job, compiled) => job.describe_fate(compiled, down))
}

fn Job.describe_audit(self, compiled: Compiled, failures: [Failure]) -> Section {
  found = audit.audit(@plan.network, @atlas, compiled, failures)
  Section {
    text: wording.audit_text(@plan.network, compiled.list, found),
    is_clean: found.findings.is_empty(),
  }
}

pub fn audits(plan: Plan, only: [Text]) -> Report {
  failures = plan.failures()
  report_each(plan, only, (job, compiled) => job.describe_audit(compiled, failures))
}
