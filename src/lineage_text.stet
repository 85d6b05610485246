// Words a class's lookup order, and any reason that Python would refuse the class.
import ./built_ins
import ./c3 { Demand }
import ./conflicts
import ./program { Program }

// Returns a line of the class's file, as in shop.py:12.
pub fn place(program: Program, class: Size, line: Int) -> Text {
  declared = program.classes[class].declared else return "unknown"
  file = program.names.sources[declared.file].name
  if program.is_stub(class) { file } else { "{file}:{line}" }
}

pub fn name_and_place(program: Program, class: Size) -> Text {
  name = program.classes[class].name
  definition = program.definition(class) else return "{name} (unknown)"
  "{name} ({place(program, class, definition.line)})"
}

// Returns the class's name, with its place if that's needed to tell it from the others.
fn label(program: Program, class: Size, others: [Size]) -> Text {
  name = program.classes[class].name
  has_namesake = others.any(other => other != class and program.classes[other].name == name)
  if has_namesake or program.is_unknown(class) { name_and_place(program, class) } else { name }
}

fn listed(program: Program, classes: [Size]) -> Text {
  classes.map(class => label(program, class, classes)).join(", ")
}

const may_be_settled = "  a subscript, a decorator or a metaclass may settle this"

fn conflict_lines(program: Program, class: Size, demands: [Demand]) -> List<Text> {
  parents = program.hierarchy.parents[class]
  involved = demands.map(demand => demand.later)
  if involved is [twice] {
    return ["{label(program, twice, [])} is listed twice as a base"]
  }

  var lines: List<Text> = ["conflict: {listed(program, involved)}"]
  for demand in demands {
    source = if parents.get(demand.list) is some(parent) {
      "the order of {label(program, parent, involved)}"
    } else {
      "its own list of bases"
    }

    earlier = label(program, demand.earlier, involved)
    lines.push("  {source} puts {earlier} before {label(program, demand.later, involved)}")
  }

  if conflicts.may_be_reshaped(program, class) {
    lines.push(may_be_settled)
  } else if not conflicts.is_impossible(program, class) {
    lines.push("  the real ancestors of an unknown base may settle this")
  }

  lines
}

fn clash_lines(program: Program, class: Size) -> List<Text> {
  (first, second) = built_ins.clash(program, class) else return []
  var lines: List<Text> = [
    "conflict: {listed(program, [first, second])}",
    "  Python can't combine these built-ins",
  ]
  if not conflicts.is_sure_to_clash(program, class) { lines.push(may_be_settled) }
  lines
}

pub fn lines(program: Program, class: Size) -> List<Text> {
  match program.hierarchy.lineages[class] {
    :order(order) => ["order: {listed(program, order)}"] + clash_lines(program, class)
    :conflict(demands) => conflict_lines(program, class, demands)
    :circular([_]) => ["it inherits from itself"]
    :circular(group) => ["these inherit from each other: {listed(program, group)}"]
    :impossible_parent(parent) => ["its parent {name_and_place(program, parent)} has no order"]
  }
}
