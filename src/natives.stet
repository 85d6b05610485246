// The rules that are special to Python's built-in exceptions and containers.
import ./program { Program }

// An object has room for two classes if the layout of one extends the other's.
pub fn can_combine(program: Program, first: Size, second: Size) -> Bool {
  one = program.solid_base(first) else return true
  other = program.solid_base(second) else return true
  program.hierarchy.inherits(one, other) or program.hierarchy.inherits(other, one)
}

// Returns the first two natives in the class's order that Python can't combine.
pub fn clash(program: Program, class: Size) -> (Size, Size)? {
  order = try program.hierarchy.order(class)
  natives = order.filter(each => program.is_native(each))
  for at, first in natives {
    second = natives[at..].first_where(each => not can_combine(program, first, each)) else continue
    return (first, second)
  }

  none
}

// These lose their message or value if their __init__ doesn't run. The other natives work without
// it.
const needing_setup: List<Text> = ["OSError", "StopIteration", "SyntaxError", "SystemExit"]

pub fn needs_setup(program: Program, class: Size) -> Bool {
  program.is_native(class) and needing_setup.any(name => program.is_below(class, name))
}
