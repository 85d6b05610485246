// To make an object, Python gives the same call to __new__ and then to __init__. So it isn't enough
// that each chain is sound with a call of its own.
import ./arguments { Arguments }
import ./caller
import ./members
import ./program { Program }
import ./steps { Fault }
import ./trace { Subject, Trace, trace }

fn faults_in(traced: Trace) -> List<Fault> {
  traced.runs.flat_map(run => run.steps.flat_map(step => step.faults))
}

fn calls_parent(traced: Trace) -> Bool {
  traced.runs.any(run => {
    run.steps[0].calls_made > 0 or run.steps[0].doubts.any(doubt => doubt.may_hide_calls())
  })
}

// On no path does a method refuse an argument, or lack one.
pub spec fn accepts(subject: Subject, call: Arguments) -> Bool {
  every run in trace(subject, call).runs {
    every step in run.steps {
      every fault in step.faults { not fault.is_refusal() }
    }
  }
}

// One of the two chains, with the call that's assumed for it alone, and that call's trace.
type Stage { subject: Subject, call: Arguments, alone: Trace }

fn Stage.of(subject: Subject) -> Stage {
  (call, alone) = caller.assume_call(subject, none)
  Stage { subject, call, alone }
}

// A method may also refuse a call by raising, but one that raises anyway says nothing of the call.
fn Stage.is_suited_by(self, call: Arguments) -> Bool {
  claim if result { accepts(@subject, call) }

  traced = trace(@subject, call)
  not faults_in(traced).any(fault => fault.is_refusal())
    and (@alone.always_raises() or not traced.always_raises())
}

// Adds the keywords that the methods need. Returns none if there are too many by position.
fn completed(stages: [Stage], positional: Size, keywords: [Text]) -> Arguments? {
  var call = Arguments { positional, keywords }
  loop {
    size = call.keywords.size
    for fault in stages.flat_map(stage => faults_in(trace(stage.subject, call))) {
      if fault is :too_many_positional(_) { return none }
      if fault is :missing(name) | :absent_keyword(name) { call.keywords.push_unique(name) }
    }

    if call.keywords.size == size { return call }
  }
}

// Tries each number of arguments by position, with the fewest keywords. A keyword that isn't needed
// can only help where a method tests for it, so those are tried too, singly and all together.
fn common_call(stages: [Stage]) -> Arguments? {
  claim if result is some(call) {
    every stage in stages { accepts(stage.subject, call) }
  }

  for own in stages {
    if stages.all(stage => stage.is_suited_by(own.call)) { return own.call }
  }

  tested = Set.of(stages.flat_map(stage => caller.keywords_peeked(stage.subject))).keys()
  var starts: List<List<Text>> = [[]]
  for keyword in tested { starts.push([keyword]) }
  starts.push_unique(tested)

  most_positional = stages.sum(stage => caller.parameter_count(stage.subject))
  for keywords in starts {
    for positional in 0..=most_positional {
      call = completed(stages, Size(positional), keywords) else break
      if stages.all(stage => stage.is_suited_by(call)) { return call }
    }
  }

  none
}

// Returns the call to check both chains with, or none if each can keep its own.
pub fn shared_call(program: Program, order: [Size]) -> Arguments? {
  if not ["__new__", "__init__"].all(name => members.is_written(program, order, name)) {
    return none
  }

  // If __new__ returns some other object, __init__ isn't called.
  new = Stage.of(Subject { program, order, name: "__new__" })
  if not calls_parent(new.alone) { return none }

  init = Stage.of(Subject { program, order, name: "__init__" })
  if common_call([init, new]) is none { init.call } else { none }
}
