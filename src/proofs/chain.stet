part of chain

spec fn are_reviews_of(before: [Step], after: [Step]) -> Bool {
  after.size == before.size and every at, step in before { review.is_review_of(step, after[at]) }
}

proof fn a_review_keeps_it_whole(subject: Subject, call: Arguments, before: [Step], after: [Step]) {
  require is_whole(subject, call, before), are_reviews_of(before, after)
  claim is_whole(subject, call, after)
}

proof fn a_review_keeps_each_fault(before: [Step], after: [Step]) {
  require are_reviews_of(before, after)
  claim (any step in after { not step.faults.is_empty() })
    or every step in before { step.faults.is_empty() }
}

proof fn each_keyword_is_used(
  subject: Subject,
  call: Arguments,
  before: [Step],
  after: [Step],
  elsewhere: [Text],
) {
  require is_whole(subject, call, before), are_reviews_of(before, after)
  require every step in after { step.faults.is_empty() and step.doubts.is_empty() }
  require every step in before {
    every keyword in step.unspent { review.is_used(before, keyword) or elsewhere.has(keyword) }
  }

  claim every keyword in call.keywords { review.is_used(after, keyword) or elsewhere.has(keyword) }
}
