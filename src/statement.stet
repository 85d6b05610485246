// A class statement gives its keywords to the first __init_subclass__ after the class itself.
import ./arguments { Arguments }
import ./caller
import ./hierarchy { is_whole_order }
import ./members
import ./plan { Plan }
import ./program { Program }
import ./subject { Subject }
import ./trace { accepts, trace }
import ./wrappers

const name = "__init_subclass__"

// Returns none if there's nothing to follow, or if code that wasn't read might take the keywords.
fn call_made(program: Program, order: [Size]) -> Arguments? {
  definition = try program.definition(order[0])
  call = Arguments { keywords: definition.keywords, is_open: definition.unpacks_keywords }
  if call.is_empty() and not members.is_written(program, order[1..], name) { return none }
  may_be_taken = order.any(class => {
    program.is_unknown(class) or wrappers.has_unfamiliar_metaclass(program, class)
  })

  if may_be_taken { none } else { call }
}

pub spec fn is_accepted(program: Program, order: [Size]) -> Bool {
  opaque
  call = call_made(program, order) else return true
  accepts(Subject { program, order, name, is_statement: true }, call)
}

// Returns the statement's chain, if it has keywords or lacks one. `others` are the class's chains.
pub fn plan_for(program: Program, order: [Size], others: [Plan]) -> Plan? {
  proved require is_whole_order(program.hierarchy.lineages, order)

  // If the statement is refused, some chain will show it.
  claim match result {
    some(planned) => planned.call is some(call)
      and if accepts(planned.subject(program, order), call) { is_accepted(program, order) }
    none => is_accepted(program, order)
      or any each in others { each.check(program, order).verdict is :broken }
  }

  call = try call_made(program, order)
  planned = Plan { name, call, is_statement: true }
  if not call.is_empty() { return planned }

  subject = planned.subject(program, order)
  traced = trace(subject, call)
  faults = traced.faults()

  // A method may also insist on a keyword by raising an exception without it.
  lacks_keyword = faults.any(fault => fault is :missing(_) | :absent_keyword(_))
    or (traced.always_raises() and not caller.assume_call(subject, none).1.always_raises())

  // If the chain refuses what it passes itself, the class's own chain of this name usually says so.
  has_untold_refusal = faults.any(fault => fault.is_refusal())
    and not others.any(each => each.name == name and each.check(program, order).verdict is :broken)

  if lacks_keyword or has_untold_refusal { planned } else { none }
}
