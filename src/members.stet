// Finds what a class, or the first class in an order, has under a name.
import graph
import ./generated
import ./methods { Method }
import ./names { Meaning }
import ./program { Program }

// `method` is none if the name is set in some way that can't be followed, such as an assignment.
pub data Member {
  line: Int,
  method: read Method?,
  is_dataclass_init: Bool = false,
  is_certain: Bool = true,  // If not, an option that can't be read says whether it's there.
}

const abstract_method = Meaning.outside("abc.abstractmethod")

pub fn member(program: Program, class: Size, name: Str) -> Member? {
  if program.bindings(class)?.get(name)?.last() is some(binding) {
    if binding.sure_until is none and binding.value is :method(method) {
      return Member { line: binding.line, method }
    }

    return Member { line: binding.line, method: none }
  }

  if name == "__init__" or generated.others.has(name) { given(program, class, name) } else { none }
}

fn is_bound(program: Program, class: Size, name: Str) -> Bool {
  program.bindings(class)?.has(name) == true
}

// Returns none if that depends on an option that can't be read.
fn dataclass_gives(program: Program, class: Size, name: Str) -> Bool? {
  definition = program.definition(class) else return false
  if program.is_dataclass(class) { generated.gives(definition.options, name) } else { false }
}

// @total_ordering writes each comparison that the class would otherwise get from object.
fn total_ordering_gives(program: Program, class: Size, name: Str) -> Bool {
  if not (generated.is_ordering(name) and program.has_total_ordering(class)) { return false }
  order = program.hierarchy.order(class) else return false
  not order[1..order.size - 1].any(ancestor => {
    program.is_unknown(ancestor)
      or is_bound(program, ancestor, name)
      or dataclass_gives(program, ancestor, name) != false
      or program.has_total_ordering(ancestor)
  })
}

// Returns what Python gives a class that wasn't written with this name.
fn given(program: Program, class: Size, name: Str) -> Member? {
  definition = try program.definition(class)
  line = definition.line
  if total_ordering_gives(program, class, name) {
    return Member { line, method: generated.others.get(name) }
  }

  // A class that defines __eq__ has None for its __hash__, unless a dataclass's replaces that.
  is_given = if name == "__hash__" and is_bound(program, class, "__eq__") {
    true
  } else {
    dataclass_gives(program, class, name)
  }

  if is_given == false { return none }
  is_dataclass_init = name == "__init__"
  if is_given is none {
    return Member { line, method: none, is_dataclass_init, is_certain: false }
  }

  if is_dataclass_init {
    return Member { line, method: program.generated_inits.get(class), is_dataclass_init }
  }

  is_hashable = program.is_dataclass(class) and generated.is_hashable(definition.options)
  if name == "__hash__" and not is_hashable { return Member { line, method: none } }
  Member { line, method: generated.others.get(name) }
}

pub fn may_have(program: Program, class: Size, name: Str) -> Bool {
  program.is_unknown(class) or member(program, class, name) is not none
}

// Returns the first of the classes that has the name, or that's unknown and so may have it.
pub fn provider(program: Program, classes: [Size], name: Str) -> Size? {
  classes.first_where(class => may_have(program, class, name))
}

// Whether one of the classes that were read has the name. A dataclass's __init__ counts.
pub fn is_written(program: Program, classes: [Size], name: Str) -> Bool {
  classes.any(class => not program.is_stub(class) and member(program, class, name) is not none)
}

// Calls `visit` with each method that the classes were written with.
fn each_method(program: Program, classes: [Size], visit: fn(Size, Str, Method)) {
  for class in classes {
    if program.is_stub(class) { continue }
    for name, all in program.bindings(class) else continue {
      for binding in all {
        if binding.value is :method(method) { visit(class, name, method) }
      }
    }
  }
}

// Returns the abstract methods that nothing in the order implements.
pub fn abstract_methods(program: Program, order: [Size]) -> List<Text> {
  var names = List<Text>()
  each_method(program, order, (class, name, method) => {
    is_abstract = method.decorators.any(each => program.meaning(class, each) == abstract_method)
    is_last = member(program, class, name)?.method?.decorators == method.decorators
    if is_abstract and is_last and provider(program, order, name) == class { names.push(name) }
  })

  names
}

// Whether the class's method may call a parent's method of this name.
pub fn uses_parent(
  program: Program,
  order: [Size],
  class: Size,
  method: Method,
  name: Str,
) -> Bool {
  for use in method.parent_uses {
    if use.name is some(used) and used != name { continue }
    owner = use.owner else return true

    // `x.__init__(self)` is setup whatever x is, while `x.visit(self)` need have no tie to x.
    if name == "__init__" { return true }
    if program.class_named(class, owner) is some(named) and order.has(named) { return true }
  }

  method.mentions.any(use => {
    if use.name != name { return false }
    owner = use.owner else return true
    program.class_named(class, owner) is some(named) and named != class and order.has(named)
  })
}

// Returns the names of the methods that some class in the order passes on to a parent.
pub fn chained_methods(program: Program, order: [Size]) -> Set<Text> {
  var names = Set<Text>()
  each_method(program, order, (class, name, method) => {
    if uses_parent(program, order, class, method, name) { names.add(name) }
  })

  names
}

// A dataclass's __init__ only calls the first __post_init__, which may cut off the rest.
pub fn has_several_post_inits(program: Program, order: [Size]) -> Bool {
  order.count(class => member(program, class, "__post_init__") is not none) >= 2
    and order.any(class => program.is_dataclass(class))
}

// Returns the other methods that lead, by calls on self, to a parent's method of this name.
pub fn side_doors(program: Program, order: [Size], name: Str) -> Set<Text> {
  var direct = List<Text>()
  each_method(program, order, (class, helper, method) => {
    if helper != name and uses_parent(program, order, class, method, name) { direct.push(helper) }
  })

  graph.reachable(direct, door => {
    var users = List<Text>()
    each_method(program, order, (_, user, method) => {
      if user != name and method.helpers.has(door) { users.push(user) }
    })

    users
  })
}
