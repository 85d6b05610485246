// The rules that are special to Python's built-in exceptions and containers.
import ./hierarchy { order_of }
import ./members
import ./program { Program }

// An object has room for two classes if the layout of one extends the other's.
pub fn can_combine(program: Program, first: Size, second: Size) -> Bool {
  one = program.solid_base(first) else return true
  other = program.solid_base(second) else return true
  program.hierarchy.inherits(one, other) or program.hierarchy.inherits(other, one)
}

pub spec fn can_all_combine(program: Program, order: [Size]) -> Bool {
  every first in order {
    every second in order { can_combine(program, first, second) }
  }
}

// Returns the first two built-ins in the class's order that Python can't combine.
pub fn clash(program: Program, class: Size) -> (Size, Size)? {
  // No pair is overlooked, and none is made up.
  claim match result {
    some((first, second)) => program.hierarchy.inherits(class, first)
      and program.hierarchy.inherits(class, second)
      and not can_combine(program, first, second)
    none => can_all_combine(program, order_of(program.hierarchy.lineages, class))
  }

  order = try program.hierarchy.order(class)
  own = order.filter(each => program.is_built_in(each))
  for at, first in own {
    second = own[at..].first_where(each => not can_combine(program, first, each)) else continue
    return (first, second)
  }

  none
}

// Returns each class whose __slots__ may leave no room for a built-in, with the first such
// built-in.
pub fn slot_clashes(program: Program, order: [Size]) -> List<(Size, Size)> {
  order.filter_map(class => {
    if program.definition(class)?.may_have_slots != true { return none }
    built_in = try order.first_where(each => {
      program.solid_base(each) is some(base) and not program.hierarchy.inherits(class, base)
    })

    (class, built_in)
  })
}

// These lose their message or value if their __init__ doesn't run. The other built-ins work without
// it.
const needing_setup: List<Text> = ["OSError", "StopIteration", "SyntaxError", "SystemExit"]

pub fn needs_setup(program: Program, class: Size) -> Bool {
  program.is_built_in(class) and needing_setup.any(name => program.is_below(class, name))
}

pub spec fn is_heir_to_setup(program: Program, heir: Size, class: Size) -> Bool {
  opaque
  any ancestor in order_of(program.hierarchy.lineages, heir) {
    ancestor == class or (needs_setup(program, ancestor) and needs_setup(program, class))
  }
}

// The built-ins in one order that need their setup share it, so to inherit one's is to inherit all.
pub fn inherits_setup(program: Program, heir: Size, class: Size) -> Bool {
  claim result == is_heir_to_setup(program, heir, class)

  order = program.hierarchy.order(heir) else return false
  order.has(class)
    or (needs_setup(program, class) and order.any(each => needs_setup(program, each)))
}

// Below a written __new__, OSError does its setup in __new__ and not in __init__.
pub fn has_moved_setup(program: Program, order: [Size]) -> Bool {
  order.any(class => program.is_built_in(class) and program.is_below(class, "OSError"))
    and members.is_written(program, order, "__new__")
}

// Two methods that take no keywords let them pass, if they may be meant for the other half of the
// object's construction.
pub fn ignores_keywords(program: Program, order: [Size], class: Size, name: Str) -> Bool {
  if not program.is_built_in(class) { return false }
  new = members.provider(program, order, "__new__") else panic("object has one")
  init = members.provider(program, order, "__init__") else panic("object has one")
  match name {
    "__init__" => program.is_below(class, "list") and not program.is_stub(new)
    "__new__" =>
      program.is_below(class, "OSError") and program.is_stub(new) and not needs_setup(program, init)
    else => false
  }
}
