// Tries every failure against one route's list.
import ./atlas { Atlas }
import ./cheapest { Path }
import ./compile { Compiled, is_list_for }
import ./entries { Segment }
import ./failure { Baseline, Fate, Wanted, survives }
import ./forwarding { entries_of, is_permitted }
import ./network { Closed, Network }
import ./plan { Failure }
import ./route { end_of }

part proofs/audit

// A failure in which the list doesn't hold.
pub data Finding { name: Text, fate: Fate }

pub data Audit { tried: Int, findings: List<Finding> }

// Drops come first, then strays into avoided places, then other strays.
fn rank(fate: Fate) -> Int {
  match fate {
    :dropped(_) => 0
    :strays(_, _, entered) => if entered.is_empty() { 2 } else { 1 }
    :holds => 3
  }
}

spec fn spares_ends(down: Closed, wanted: Wanted) -> Bool {
  not down.routers.has(wanted.from) and not down.routers.has(end_of(wanted.from, wanted.steps))
}

// Whether the failure would make the list stray or lose packets, and isn't one of the route's ends.
spec fn matters(network: Network, down: Closed, wanted: Wanted, list: [Segment]) -> Bool {
  spares_ends(down, wanted)
    and not survives(network, down, wanted.from, wanted.steps, entries_of(list))
}

// Whether there's a finding for each failure that matters and no other, with its true fate.
spec fn Audit.is_true(
  self,
  network: Network,
  wanted: Wanted,
  compiled: Compiled,
  failures: [Failure],
) -> Bool {
  list = compiled.list
  @tried == failures.count(each => spares_ends(each.down, wanted))
    and @findings.size == failures.count(each => matters(network, each.down, wanted, list))
    and (every each in failures {
      if matters(network, each.down, wanted, list) {
        any finding in @findings { finding.name == each.name }
      }
    })
    and every finding in @findings {
      any each in failures {
        finding.name == each.name
          and matters(network, each.down, wanted, list)
          and finding.fate.is_true(network, each.down, wanted, list)
          and finding.fate.names_what_is_entered(network, each.down, compiled)
      }
    }
}

pub fn audit(network: Network, atlas: Atlas, compiled: Compiled, failures: [Failure]) -> Audit {
  proved require atlas.is_for(network)
  claim every wanted: Wanted {
    if is_list_for(network, wanted.from, wanted.steps, compiled.list) {
      result.is_true(network, wanted, compiled, failures)
    }
  }

  first = compiled.list[0].from.router
  last = compiled.list[compiled.list.size - 1].to.router
  prove every wanted: Wanted {
    if is_list_for(network, wanted.from, wanted.steps, compiled.list) {
      first == wanted.from and last == end_of(wanted.from, wanted.steps)
    }
  } by {
    list_has_route_ends(network, wanted, compiled.list)
  }

  baseline = Baseline.of(network, atlas, compiled)
  var found = Audit { tried: 0, findings: [] }
  for done, each in failures {
    invariant every wanted: Wanted {
      if is_list_for(network, wanted.from, wanted.steps, compiled.list) {
        found.is_true(network, wanted, compiled, failures[..done])
      }
    }

    // No list survives the failure of one of its route's own ends.
    if each.down.routers.has(first) or each.down.routers.has(last) { continue }
    found.tried += 1
    fate = failure.fate(network, baseline, each.down)
    if fate is not :holds { found.findings.push(Finding { name: each.name, fate }) }
  }

  found.findings.sort_by(finding => (rank(finding.fate), finding.name[..]))
  found
}
