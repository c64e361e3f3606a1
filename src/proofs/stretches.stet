// Why stretches can be written out from the front, one part at a time.
part of stretches

// Whether the parts use only the first `count` stretches.
pub spec fn are_known(count: Int, parts: [Part]) -> Bool {
  every part in parts {
    if part is :stretch(id) { id < count }
  }
}

proof fn written_in_pieces(stretches: [Course], first: [Part], second: [Part]) {
  claim written_out(stretches, first + second)
    == written_out(stretches, first) + written_out(stretches, second)

  if second.size > 0 {
    written_in_pieces(stretches, first, second[..second.size - 1])
  }
}

proof fn later_stretches_are_ignored(stretches: [Course], count: Int, parts: [Part]) {
  require 0 <= count <= stretches.size, are_known(count, parts)
  claim written_out(stretches[..count], parts) == written_out(stretches, parts)

  if parts.size > 0 {
    later_stretches_are_ignored(stretches, count, parts[..parts.size - 1])
  }
}

proof fn first_part_is_written(stretches: Stretches, first: Part, rest: [Part]) {
  claim if first is :step(step) {
    written_out(stretches.courses, [first] + rest) == [step] + written_out(stretches.courses, rest)
  }

  claim if first is :stretch(id) and id < stretches.courses.size {
    written_out(stretches.courses, [first] + rest)
      == written_out(stretches.courses, stretches.courses[id].parts + rest)
  }

  written_in_pieces(stretches.courses, [first], rest)
  if first is :stretch(id) and id < stretches.courses.size {
    later_stretches_are_ignored(stretches.courses, id, stretches.courses[id].parts)
  }
}
