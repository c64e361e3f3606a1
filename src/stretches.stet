// Reusable stretches, and how a route that uses them is written out as plain steps.
import ./network { RouterId }
import ./route { Step, are_joined }

part proofs/stretches

pub type StretchId = Size  // A position in `Stretches.courses`.

pub type Part = step(Step) | stretch(StretchId)

// A route or a stretch. Stretches that each repeat the one before can stand for any number of
// steps, so `step_count` stops at the largest Int.
pub data Course { from: RouterId, to: RouterId, parts: List<Part>, step_count: Int }

pub type Stretches { pub readonly courses: List<Course> = [] }
  // Each one joins up, and uses only those before it, so none contains itself.
  claim every id, course in @courses { course.is_sound(@courses[..id]) }

// This defines what a stretch means: its own steps, in its place.
pub spec fn written_out(stretches: [Course], parts: [Part]) -> [Step] {
  decreases (stretches.size, parts.size)

  last = parts.last() else return []
  before = written_out(stretches, parts[..parts.size - 1])
  match last {
    :step(step) => before + [step]
    :stretch(id) if id < stretches.size =>
      before + written_out(stretches[..id], stretches[id].parts)
    :stretch(_) => before
  }
}

// Whether the course uses only these stretches, its steps lead from its start to its end, and its
// count of them is right.
pub spec fn Course.is_sound(self, stretches: [Course]) -> Bool {
  steps = written_out(stretches, @parts)
  are_known(stretches.size, @parts)
    and are_joined(@from, steps, @to)
    and @step_count == min(steps.size, Int.max_value())
}

pub spec fn Part.can_start_at(self, stretches: [Course], router: RouterId) -> Bool {
  match self {
    :step(step) => step.can_start_at(router)
    :stretch(id) => id < stretches.size and stretches[id].from == router
  }
}

pub fn Stretches.new() -> Stretches { Stretches {} }

pub fn Stretches.add(edit self, take course: Course) -> StretchId {
  proved require course.is_sound(@courses)

  @courses.push(course)
  @courses.size - 1
}

pub fn Course.starting_at(router: RouterId) -> Course {
  Course { from: router, to: router, parts: [], step_count: 0 }
}

pub fn Course.add(edit self, stretches: Stretches, take part: Part) {
  proved require @is_sound(stretches.courses), part.can_start_at(stretches.courses, @to)
  claim @is_sound(stretches.courses)
  claim @from == old @from and @parts == old @parts + [part]

  proof if part is :stretch(id) {
    route.steps_join(
      @from,
      written_out(stretches.courses, @parts),
      @to,
      written_out(stretches.courses[..id], stretches.courses[id].parts),
      stretches.courses[id].to,
    )
  }

  (end, added) = match part {
    :step(step) => (step.end(), 1)
    :stretch(id) => (stretches.courses[id].to, stretches.courses[id].step_count)
  }

  @to = end
  @step_count = @step_count.saturating_add(added)
  @parts.push(part)
}

// Look at `step_count` first, since there may be more steps than fit in memory.
pub fn Course.steps(self, stretches: Stretches) -> List<Step> {
  claim result == written_out(stretches.courses, @parts)

  var steps = List<Step>(), waiting = @parts.reversed()
  while waiting.pop() is some(part) {
    invariant steps + written_out(stretches.courses, waiting.reversed())
      == written_out(stretches.courses, @parts)

    proof first_part_is_written(stretches, part, waiting.reversed())
    match part {
      :step(step) => steps.push(step)
      :stretch(id) => waiting.append(stretches.courses[id].parts.reversed())
    }
  }

  steps
}
