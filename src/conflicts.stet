// Decides whether a class that has no order, or has built-ins that clash, is impossible, or only
// seems so from what was read.
part proofs/conflicts

import ./built_ins
import ./c3 { Demand }
import ./hierarchy { Hierarchy, has_order, honors, order_of }
import ./program { Program }
import ./wrappers

// `real` is what Python may find. The classes that were read have the parents that they seem to,
// and an unknown base has any ancestors at all, as long as it's still ahead of object.
pub spec fn may_be_real(program: Program, real: Hierarchy) -> Bool {
  seen = program.hierarchy.parents
  seen.size == program.classes.size
    and seen.size <= real.parents.size
    and (every class in 0..seen.size {
      program.classes[class].declared is none or real.parents[class] == seen[class]
    })
    and every class in 0..real.lineages.size { honors(order_of(real.lineages, class), seen) }
}

pub spec fn is_never_accepted(program: Program, class: Size) -> Bool {
  every real: Hierarchy {
    not (may_be_real(program, real) and has_order(real.lineages, class))
  }
}

spec fn has_no_unknown(program: Program, order: [Size]) -> Bool {
  every class in order {
    class < program.classes.size and program.classes[class].declared is not none
  }
}

spec fn is_computed(program: Program, class: Size) -> Bool {
  class < program.classes.size and program.classes[class].is_computed
}

// A metaclass may choose another order, and a subscript or an ancestor's decorator may put another
// class in its place. The class's own decorators run too late to help.
fn may_get_other_bases(program: Program, class: Size) -> Bool {
  if wrappers.has_unfamiliar_metaclass(program, class) { return true }
  if not wrappers.picked_bases(program, class).is_empty() { return true }
  program.hierarchy.parents[class].any(parent => {
    program.hierarchy.order(parent) is some(inherited) and inherited.any(ancestor => {
      program.is_typed_dict(ancestor) or not wrappers.unfamiliar(program, ancestor).is_empty()
    })
  })
}

pub fn may_be_reshaped(program: Program, class: Size) -> Bool {
  may_get_other_bases(program, class) or program.may_lose_generic(class)
}

// Whether Python would refuse the class or an ancestor, for built-ins that it can't combine.
pub fn is_sure_to_clash(program: Program, class: Size) -> Bool {
  order = program.hierarchy.order(class) else return false

  // A clash begins at a class with several bases, so the first test only saves time.
  order.any(each => {
    program.hierarchy.parents[each].size > 1
      and built_ins.clash(program, each) is not none
      and not may_get_other_bases(program, each)
  })
}

// An unknown base is ordered as if it inherited straight from object. Its real ancestors may move
// classes that don't inherit from each other, so a demand that rests on their places is unsure.
fn is_certain(program: Program, class: Size, demand: Demand) -> Bool {
  claim result
    == (not program.classes[demand.later].is_computed and is_firm(program, class, demand))

  if program.classes[demand.later].is_computed { return false }
  parent = program.hierarchy.parents[class].get(demand.list) else return true
  inherited = program.hierarchy.order(parent) else panic("a parent in a conflict has an order")
  program.hierarchy.inherits(demand.earlier, demand.later)
    or not inherited.any(each => program.is_unknown(each))
}

// Whether Python would refuse the class, whatever its unknown bases turn out to be.
pub fn is_impossible(program: Program, class: Size) -> Bool {
  claim if result { is_never_accepted(program, class) }

  // Nothing that may reshape the conflict is overlooked, and a plain conflict is never excused.
  claim if program.hierarchy.lineages[class] is :conflict(demands) {
    if may_be_reshaped(program, class)
        or any demand in demands { is_computed(program, demand.later) } {
      not result
    } else {
      result or any parent in program.hierarchy.parents[class] {
        not has_no_unknown(program, order_of(program.hierarchy.lineages, parent))
      }
    }
  }

  claim if program.hierarchy.lineages[class] is :circular(_) { result }

  var culprit = class
  while program.hierarchy.lineages[culprit] is :impossible_parent(parent) {
    // Python can only accept the class if it accepts the culprit.
    invariant dooms(program, culprit, class)
    invariant culprit == class or program.hierarchy.lineages[class] is :impossible_parent(_)

    culprit = parent
  }

  prove if is_hopeless(program, culprit) { is_never_accepted(program, class) } by {
    a_hopeless_ancestor_is_fatal(program, culprit, class)
  }

  match program.hierarchy.lineages[culprit] {
    :conflict(demands) => {
      demands.all(demand => is_certain(program, culprit, demand))
        and not may_be_reshaped(program, culprit)
    }
    :circular(_) => true
    :order(_) | :impossible_parent(_) => false
  }
}
