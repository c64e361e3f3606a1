// Tries every failure against one route's list.
import ./compile { Compiled }
import ./failure { Baseline, Fate }
import ./network { Network }
import ./plan { Failure }

// A failure in which the list doesn't hold.
pub data Finding { name: Text, fate: Fate }

pub data Audit { tried: Int, findings: List<Finding> }

// Drops come first, then strays into avoided places, then other strays.
fn rank(fate: Fate) -> Int {
  match fate {
    :dropped(_) => 0
    :strays(_, _, entered) => if entered.is_empty() { 2 } else { 1 }
    :holds => 3
  }
}

pub fn audit(network: Network, compiled: Compiled, failures: [Failure]) -> Audit {
  first = compiled.list[0].from.router
  last = compiled.list[compiled.list.size - 1].to.router
  baseline = Baseline.of(network, compiled)
  var tried = 0, findings = List<Finding>()
  for each in failures {
    // No list survives the failure of one of its route's own ends.
    if each.down.routers.has(first) or each.down.routers.has(last) { continue }
    tried += 1
    fate = failure.fate(network, baseline, each.down)
    if fate is not :holds { findings.push(Finding { name: each.name, fate }) }
  }

  findings.sort_by(finding => (rank(finding.fate), finding.name[..]))
  Audit { tried, findings }
}
