// Reusable stretches, and how a route that uses them is written out as plain steps.
import ./network { RouterId }
import ./route { Step }

pub type StretchId = Size

pub type Part = step(Step) | stretch(StretchId)

// A route or a stretch, whose parts have been checked to join up.
pub data Course { from: RouterId, to: RouterId, parts: List<Part> }

pub type Stretches = Map<StretchId, Course>

// Returns none if there are more than `max_steps`. Stretches that each repeat the one before can
// stand for more steps than fit in memory.
pub fn Course.steps(self, stretches: Stretches, max_steps: Int) -> List<Step>? {
  var steps = List<Step>(), waiting = @parts.reversed()
  while waiting.pop() is some(part) {
    match part {
      :step(step) => steps.push(step)
      :stretch(id) => waiting.append(stretches[id].parts.reversed())
    }

    if steps.size > max_steps { return none }
  }

  steps
}
