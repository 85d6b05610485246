// Decides whether a class that has no order is impossible, or only seems so from what was read.
import ./c3 { Demand }
import ./program { Program }
import ./wrappers

// A metaclass may choose another order, and an ancestor's decorator may put another class in its
// place. The class's own decorators run too late to help.
pub fn may_be_reshaped(program: Program, class: Size) -> Bool {
  metaclass = program.definition(class)?.metaclass
  if metaclass is some(own) and not wrappers.is_harmless(program, class, own) { return true }
  program.hierarchy.parents[class].any(parent => {
    program.hierarchy.order(parent) is some(inherited) and inherited.any(ancestor => {
      program.is_typed_dict(ancestor) or not wrappers.unfamiliar(program, ancestor).is_empty()
    })
  })
}

// An unknown base is ordered as if it inherited straight from object. Its real ancestors may move
// classes that don't inherit from each other, so a demand that rests on their places is unsure.
fn is_certain(program: Program, class: Size, demand: Demand) -> Bool {
  if program.classes[demand.later].is_computed { return false }
  parent = program.hierarchy.parents[class].get(demand.list) else return true
  inherited = program.hierarchy.order(parent) else panic("a parent in a conflict has an order")
  program.hierarchy.inherits(demand.earlier, demand.later)
    or not inherited.any(each => program.is_unknown(each))
}

// Whether Python would refuse the class, whatever its unknown bases turn out to be.
pub fn is_impossible(program: Program, class: Size) -> Bool {
  var culprit = class
  while program.hierarchy.lineages[culprit] is :impossible_parent(parent) { culprit = parent }
  match program.hierarchy.lineages[culprit] {
    :conflict(demands) => {
      demands.all(demand => is_certain(program, culprit, demand))
        and not may_be_reshaped(program, culprit)
    }
    :circular(_) => true
    :order(_) | :impossible_parent(_) => false
  }
}
