// What one method makes of the arguments that it's called with, before its body runs.
import ./arguments { Arguments, Matched, has_keyword, match_up }
import ./built_ins
import ./methods { Method, Signature }
import ./peeks { Credit }
import ./steps { Shield, Step, ends_at }
import ./subject { Subject }

// `credits` has one for each keyword, as `matched.fates` does.
pub data Receipt { matched: Matched, credits: List<Credit>, shield: Shield? }

// The last of the steps is the method's own.
pub fn Receipt.of(
  subject: Subject,
  steps: [Step],
  method: Method,
  arguments: Arguments,
  shield: Shield?,
) -> Receipt {
  Subject { program, order, name, .. } = subject
  class = steps[steps.size - 1].class
  var matched = if shield is none and built_ins.ignores_keywords(program, order, class, name) {
    match_up(Signature { ..method.signature, has_kwargs: true }, arguments)
  } else {
    match_up(method.signature, arguments)
  }

  // A peek for a keyword that isn't there falls back on a default too.
  matched.defaulted.append(method.peeks.keywords.filter(keyword => {
    not (arguments.is_open or arguments.keywords.has(keyword) or matched.by_position.has(keyword))
  }))

  // No keyword could have been meant for a parameter that a built-in only takes by position.
  if program.is_built_in(class) {
    matched.defaulted.retain(each => has_keyword(method.signature, each))
  }

  Receipt { matched, credits: peeks.credits(subject, steps, method, arguments.keywords), shield }
}

// Whether the caller's value for the keyword at this position has been put to use.
pub fn Receipt.uses(self, at: Size) -> Bool {
  fate = @matched.fates[at]
  fate is :taken or (fate is :collected and @credits[at].is_used) or @shield is not none
}

// Notes what became of each argument. After a mistake, where Python would stop, the trace carries
// on without that argument, to show the rest of the chain.
pub fn Receipt.record(self, edit step: Step, signature: Signature, keywords: [Text]) {
  claim every keyword in keywords { ends_at(step, keyword) }
  claim every keyword in step.unspent {
    (old step.unspent).has(keyword)
      or any at in 0..keywords.size { keywords[at] == keyword and @matched.fates[at] is :collected }
  }

  step.taken = @matched.by_position
  step.defaulted = @matched.defaulted
  for at, keyword in keywords {
    invariant every each in keywords[..at] { ends_at(step, each) }

    match @matched.fates[at] {
      :taken => step.taken.push(keyword)
      :collected if @credits[at].is_read => step.read.push(keyword)
      :collected => step.unspent.push(keyword)
      :unexpected => step.refuse(:unexpected(keyword), @shield)
      :doubled => step.faults.push(:doubled(keyword))
    }
  }

  for name in @matched.missing { step.refuse(:missing(name), @shield) }
  if @matched.extra_positional > 0 and not signature.has_args {
    step.refuse(:too_many_positional(@matched.extra_positional), @shield)
  }
}
