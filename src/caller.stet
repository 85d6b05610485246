// A class doesn't say what its callers pass, so this works out a call to check it with: the one
// that gives every method in the order what it asks for, as far as the chain lets a caller do that.
import ./arguments { Arguments }
import ./members
import ./methods { Action, Signature }
import ./steps { Step }
import ./subject { Subject }
import ./trace { Trace, is_trace_of, trace }

fn branches_on_kwargs(actions: [Action]) -> Bool {
  actions.any(action => match action {
    :if_kwargs(_, _, _, _) => true
    :choose(branches) => branches.any(branch => branches_on_kwargs(branch.actions))
    :clean_up(first, second) => branches_on_kwargs(first) or branches_on_kwargs(second)
    :call(_) | :look_up(_) | :peek(_) | :put(_) | :put_default(_) => false
    :lose_track | :leave | :throw => false
  })
}

// Returns the keywords that may send the chain down another path, just by being there.
pub fn keywords_tested(subject: Subject) -> List<Text> {
  subject.classes().flat_map(class => {
    method = members.member(subject.program, class, subject.name)?.method
    if method is some(own) and branches_on_kwargs(own.actions) {
      own.peeks.keywords
    } else {
      List<Text>()
    }
  })
}

pub fn parameter_count(subject: Subject) -> Int {
  Subject { program, name, .. } = subject
  subject.classes()
    .sum(class => members.member(program, class, name)?.method?.signature.parameters.size else 0)
}

// Returns a call that fills all of the method's own parameters, by keyword where it can.
fn own_arguments(signature: Signature, extra_positional: Size) -> Arguments {
  var call = Arguments { positional: extra_positional }
  for parameter in signature.parameters {
    if parameter.passing is :by_position
        or (parameter.passing is :either and extra_positional > 0) {
      call.positional += 1
    } else {
      call.keywords.push(parameter.name)
    }
  }

  call
}

// Adds the keywords that are wanted further down. It leaves out any that no method would get to
// use, if that's because the chain fills it in itself or a signature on the way shuts it out.
fn with_keywords(subject: Subject, take call: Arguments, wanted: [Text]) -> Arguments {
  if wanted.is_empty() { return call }
  usage = trace(subject, Arguments { ..call, keywords: call.keywords + wanted }).usage
  call.keywords.append(wanted.filter(keyword => {
    usage.wanted.has(keyword) or not (usage.supplied.has(keyword) or usage.refused.has(keyword))
  }))

  call
}

fn count_perhaps_missing(step: Step) -> Int {
  step.doubts.count(doubt => doubt is :perhaps_refused(:missing(_), _))
}

fn fault_count(traced: Trace) -> Int {
  traced.runs.sum(run => run.steps.sum(step => step.faults.size + count_perhaps_missing(step)))
}

fn lacks_arguments(traced: Trace) -> Bool {
  traced.runs.any(run => run.steps.any(step => {
    step.faults.any(fault => fault is :missing(_)) or count_perhaps_missing(step) > 0
  }))
}

// A built-in's optional parameters are left out, since the assumed call passes nothing for them.
fn first_signature(subject: Subject) -> Signature {
  Subject { program, name, .. } = subject
  first = members.provider(program, subject.classes(), name) else panic("the method exists")
  var signature = members.member(program, first, name)?.method?.signature
    else Signature { parameters: [], has_args: false, has_kwargs: false }
  if program.is_built_in(first) {
    signature.parameters.retain(parameter => parameter.is_required)
  }

  signature
}

// Returns a call with just these keywords, and what the first method only takes by position.
pub fn with_only(subject: Subject, keywords: [Text]) -> Arguments {
  claim every each in keywords { result.keywords.has(each) }
  claim every each in result.keywords { keywords.has(each) }

  Arguments { ..own_arguments(first_signature(subject), 0), keywords: Set.of(keywords).keys() }
}

// Returns the call and its trace. It's only assumed if none is given.
pub fn assume_call(subject: Subject, given: Arguments?) -> (Arguments, Trace) {
  claim is_trace_of(subject, result.0, result.1)
  claim if given is some(call) {
    result.0 == call and identical(result.1, trace(subject, call))
  }

  if given is some(call) { return (call, trace(subject, call)) }

  Subject { program, name, .. } = subject
  signature = first_signature(subject)
  var wanted = Set<Text>()
  for class in subject.classes() {
    method = members.member(program, class, name)?.method else continue
    if signature.has_kwargs and not program.is_built_in(class) {
      wanted.extend(method.keywords_wanted())
    }
  }

  wanted.retain(keyword => not signature.parameters.any(parameter => parameter.name == keyword))

  // *args only gets anything if keywords alone leave a parameter missing.
  most_positional = if signature.has_args { parameter_count(subject) } else { 0 }
  var best: (Arguments, Trace)? = none
  for extra in 0..=most_positional {
    call = with_keywords(subject, own_arguments(signature, Size(extra)), wanted.keys())
    traced = trace(subject, call)
    is_enough = not lacks_arguments(traced)
    if best is none or (best is some((_, rival)) and fault_count(traced) < fault_count(rival)) {
      best = (call, traced)
    }

    if is_enough { break }
  }

  best else panic("the loop runs at least once")
}
