part of trace

// What a running step has yet to spend is all still in its **kwargs.
spec fn holds_unspent(frame: Frame, steps: [Step]) -> Bool {
  frame.step < steps.size
    and every keyword in steps[frame.step].unspent { frame.kwargs.has(keyword) }
}

spec fn keeps_its_marks(before: Step, after: Step) -> Bool {
  after.class == before.class
    and after.received == before.received
    and after.is_empty == before.is_empty
    and (every fault in before.faults { after.faults.has(fault) })
    and every doubt in before.doubts { after.doubts.has(doubt) }
}

// Only the step at `at` has changed.
spec fn only_adds_to(before: [Step], after: [Step], at: Size) -> Bool {
  at < before.size
    and after.size == before.size
    and keeps_its_marks(before[at], after[at])
    and every other in 0..before.size { other == at or after[other] == before[other] }
}

// A keyword that no longer ends at the step is among those that it sent.
spec fn hands_over(before: Step, after: Step, sent: [Text]) -> Bool {
  every keyword: Text {
    not ends_at(before, keyword) or ends_at(after, keyword) or sent.has(keyword)
  }
}

// The method at `at` has run further, and each method that it has called has finished.
spec fn advances(subject: Subject, before: [Step], after: [Step], at: Size) -> Bool {
  at < before.size <= after.size
    and keeps_its_marks(before[at], after[at])
    and (every other in 0..before.size { other == at or after[other] == before[other] })
    and (every added in before.size..after.size { is_told_in_full(subject, after, added) })
    and every keyword: Text {
      not is_accounted_for(before, at, keyword) or is_accounted_for(after, at, keyword)
    }
}

// A method has been called with these arguments, and has finished.
spec fn has_entered(subject: Subject, before: [Step], after: [Step], arguments: Arguments) -> Bool {
  before.size < after.size
    and (every other in 0..before.size { after[other] == before[other] })
    and after[before.size].received == arguments
    and every added in before.size..after.size { is_told_in_full(subject, after, added) }
}

proof fn advances_add_up(subject: Subject, first: [Step], second: [Step], third: [Step], at: Size) {
  require advances(subject, first, second, at), advances(subject, second, third, at)
  claim advances(subject, first, third, at)
}
