// To make an object, Python gives the same call to __new__ and then to __init__. So it isn't enough
// that each chain is sound with a call of its own.
import ./arguments { Arguments }
import ./caller
import ./chain { Caveat }
import ./generated
import ./members
import ./plan { Plan }
import ./program { Program }
import ./subject { Subject }
import ./trace { Trace, accepts, trace }

pub spec fn can_be_made(program: Program, order: [Size]) -> Bool {
  any call: Arguments {
    accepts(Subject { program, order, name: "__new__" }, call)
      and accepts(Subject { program, order, name: "__init__" }, call)
  }
}

pub spec fn share_a_call(plans: [Plan]) -> Bool {
  any new in plans {
    new.name == "__new__" and not new.is_statement and new.call is not none and any init in plans {
      init.name == "__init__" and not init.is_statement and init.call == new.call
    }
  }
}

// One of the two chains, with the call that's assumed for it alone, and that call's trace.
type Stage { subject: Subject, call: Arguments, alone: Trace }

fn Stage.of(program: Program, order: [Size], name: Str) -> Stage {
  claim identical(result.subject, Subject { program, order, name })

  subject = Subject { program, order, name }
  (call, alone) = caller.assume_call(subject, none)
  Stage { subject, call, alone }
}

// A method may also refuse a call by raising, but one that raises anyway says nothing of the call.
fn Stage.is_suited_by(self, call: Arguments) -> Bool {
  claim if result { accepts(@subject, call) }

  traced = trace(@subject, call)
  not traced.faults().any(fault => fault.is_refusal())
    and (@alone.always_raises() or not traced.always_raises())
}

fn suits_both(init: Stage, new: Stage, call: Arguments) -> Bool {
  init.is_suited_by(call) and new.is_suited_by(call)
}

// Adds the keywords that the methods need. Returns none if there are too many by position.
fn completed(init: Stage, new: Stage, positional: Size, keywords: [Text]) -> Arguments? {
  var call = Arguments { positional, keywords }
  loop {
    size = call.keywords.size
    for fault in trace(init.subject, call).faults() + trace(new.subject, call).faults() {
      if fault is :too_many_positional(_) { return none }
      if fault is :missing(name) | :absent_keyword(name) { call.keywords.push_unique(name) }
    }

    if call.keywords.size == size { return call }
  }
}

// Tries each number of arguments by position, with the fewest keywords. A keyword that isn't needed
// can only help where a method tests for it, so those are tried too, singly and all together.
fn common_call(init: Stage, new: Stage) -> Arguments? {
  claim if result is some(call) { accepts(init.subject, call) and accepts(new.subject, call) }

  if suits_both(init, new, init.call) { return init.call }
  if suits_both(init, new, new.call) { return new.call }

  tested = Set.of(caller.keywords_tested(init.subject) + caller.keywords_tested(new.subject)).keys()
  var starts: List<List<Text>> = [[]]
  for keyword in tested { starts.push([keyword]) }
  starts.push_unique(tested)

  most_positional = caller.parameter_count(init.subject) + caller.parameter_count(new.subject)
  for keywords in starts {
    for positional in 0..=most_positional {
      call = completed(init, new, Size(positional), keywords) else break
      if suits_both(init, new, call) { return call }
    }
  }

  none
}

// Returns a call with just these keywords. By position it passes what __init__ only takes that way,
// unless it takes some other number to suit both.
fn call_with(init: Stage, new: Stage, keywords: [Text]) -> Arguments {
  claim every each in keywords { result.keywords.has(each) }

  own = caller.with_only(init.subject, keywords)
  if suits_both(init, new, own) { return own }
  for positional in 0..=max(own.positional, caller.with_only(new.subject, keywords).positional) {
    call = Arguments { ..own, positional }
    if suits_both(init, new, call) { return call }
  }

  own
}

// Whether the class has an __init__ other than object's.
fn has_init(program: Program, order: [Size]) -> Bool {
  members.is_written(program, order, "__init__") or order.any(class => {
    program.is_built_in(class) or generated.member(program, class, "__init__") is not none
  })
}

// For such a class, object's __init__ ignores the arguments.
pub fn has_only_new(program: Program, order: [Size]) -> Bool {
  members.is_written(program, order, "__new__")
    and not has_init(program, order)
    and not order.any(class => program.is_unknown(class))
}

pub fn has_both(program: Program, order: [Size]) -> Bool {
  members.is_written(program, order, "__new__") and has_init(program, order)
}

// Returns the methods that get the keywords when the class is called.
pub fn keyword_takers(program: Program, order: [Size]) -> List<Text> {
  if has_only_new(program, order) { return ["__new__"] }
  if members.is_written(program, order, "__new__") { ["__init__", "__new__"] } else { ["__init__"] }
}

pub fn is_followed(names: [Text]) -> Bool { names.has("__new__") and names.has("__init__") }

// Gives the plans for __new__ and __init__ the same call, unless each can have its own.
pub fn with_shared_call(
  program: Program,
  order: [Size],
  keywords: [Text],
  plans: [Plan],
) -> List<Plan> {
  call = shared_call(program, order, keywords) else return plans
  plans.map(each => {
    if each.name is not "__new__" | "__init__" { return each }
    plan_with(Subject { program, order, name: each.name }, call)
  })
}

// Returns the call to check both chains with, or none if each can have its own.
fn shared_call(program: Program, order: [Size], keywords: [Text]) -> Arguments? {
  claim if result is none and has_both(program, order) { can_be_made(program, order) }
  claim if result is some(call) {
    every each in keywords { call.keywords.has(each) }
  }

  if not members.is_written(program, order, "__new__") or has_only_new(program, order) {
    return none
  }

  init = Stage.of(program, order, "__init__")
  new = Stage.of(program, order, "__new__")
  if not keywords.is_empty() { return call_with(init, new, keywords) }
  if has_both(program, order) and common_call(init, new) is none { init.call } else { none }
}

// Plans either chain with the call that they share.
fn plan_with(subject: Subject, call: Arguments) -> Plan {
  claim result.name == subject.name and result.call == call and not result.is_statement

  other = Subject {
    ..subject,
    name: if subject.name == "__new__" { "__init__" } else { "__new__" },
  }

  // A use on a path that raises only counts if no object can be made anyway.
  traced = trace(other, call)
  always_raises = traced.always_raises()
  used = traced.runs.filter(run => always_raises or not run.raises).flat_map(run => run.used.keys())
  Plan { name: subject.name, call, used_elsewhere: Set.of(used).keys() }
}

// Returns the classes whose __new__ may run, whatever the call is.
fn makers(program: Program, order: [Size]) -> Set<Size> {
  traced = trace(Subject { program, order, name: "__new__" }, Arguments { is_open: true })
  var classes = Set<Size>(), may_run_more = not traced.is_complete
  for run in traced.runs {
    for step in run.steps {
      classes.add(step.class)
      if step.doubts.any(doubt => doubt.may_hide_calls()) { may_run_more = true }
    }
  }

  if may_run_more { classes.extend(order) }
  classes
}

// Python runs __init__ once on whatever object __new__ returns, so __new__ can repeat or prevent
// it.
pub fn caveats(program: Program, order: [Size]) -> List<Caveat> {
  var found = List<Caveat>()
  if not members.is_written(program, order, "__new__") { return found }
  for class in makers(program, order) {
    method = members.member(program, class, "__new__")?.method else continue
    making = method.making else continue
    if making.calls_init { found.push(:new_calls_init(class)) }
    if making.returns_nothing and members.uses_parent(program, order, class, method, "__new__") {
      found.push(:new_returns_nothing(class))
    }
  }

  found
}
