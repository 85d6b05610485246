// Finds the class whose method a call reaches.
import ./members
import ./methods { Target }
import ./steps { Shield }
import ./subject { Subject }
import ./syntax { Reference }
import ./wrappers

// A built-in's methods only work on its own kind of object. One outside the order is left unknown.
pub fn is_stranger(subject: Subject, class: Size) -> Bool {
  subject.program.is_built_in(class) and not subject.order.has(class)
}

// Like any other unknown class, a stranger is only identified if some class lists it as a base.
fn class_named(subject: Subject, user: Size, reference: Reference) -> Size? {
  class = try subject.program.class_named(user, reference)
  if is_stranger(subject, class) and not subject.program.is_listed_as_base(class) {
    none
  } else {
    class
  }
}

// The class whose method a call gets to.
pub data Reached { class: Size, shield: Shield? }

// Returns the first of the classes that may have the method.
pub fn reach(subject: Subject, classes: [Size]) -> Reached? {
  at = try classes.find_where(
    each => is_stranger(subject, each) or members.may_have(subject.program, each, subject.name)
  )
  class = classes[at]
  passed_over = classes[..at]
  may_get_init = subject.name == "__init__"
    and subject.program.is_stub(class)
    and passed_over.any(each => wrappers.has_unfamiliar_decorator(subject.program, each))
  if may_get_init { return Reached { class, shield: :decorator } }
  Reached { class, shield: if subject.may_come_later(class) { Shield.unknown_base } else { none } }
}

// Returns the class that the target names, or that super starts after.
pub fn start_of(subject: Subject, user: Size, target: Target) -> Size? {
  match target {
    :next => user
    :after_own_type => subject.order[0]
    :after(reference) | :named(reference) => class_named(subject, user, reference)
  }
}

// Returns the class whose method a call in this class's method reaches.
pub fn callee(subject: Subject, user: Size, target: Target) -> Size? {
  reach(subject, try classes_to_search(subject, start_of(subject, user, target), target))?.class
}

// `Base.method(self)` looks along Base's own order, and super along the rest of the object's.
pub fn classes_to_search(subject: Subject, start: Size?, target: Target) -> [Size]? {
  class = try start
  if target is :named(_) { return subject.program.hierarchy.order(class) }

  // What follows an unknown base is its own ancestors, which can't be seen.
  if subject.program.is_unknown(class) { return none }
  subject.order[(try subject.order.find(class)) + 1..]
}
