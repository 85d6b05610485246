// Finds what a class, or the first class in an order, has under a name.
import graph
import ./generated
import ./methods { Method }
import ./names { Meaning }
import ./program { Program }

// `method` is none if the name is set in some way that can't be followed, such as an assignment.
pub data Member {
  line: Int,
  method: read Method?,
  is_dataclass_init: Bool = false,
  is_certain: Bool = true,  // If not, an option that can't be read says whether it's there.
}

const abstract_method = Meaning.outside("abc.abstractmethod")

pub fn member(program: Program, class: Size, name: Str) -> Member? {
  if program.bindings(class)?.get(name)?.last() is some(binding) {
    if binding.sure_until is none and binding.value is :method(method) {
      return Member { line: binding.line, method }
    }

    return Member { line: binding.line, method: none }
  }

  generated.member(program, class, name)
}

pub fn may_have(program: Program, class: Size, name: Str) -> Bool {
  program.is_unknown(class) or member(program, class, name) is not none
}

// Returns the first of the classes that has the name, or that's unknown and so may have it.
pub fn provider(program: Program, classes: [Size], name: Str) -> Size? {
  classes.first_where(class => may_have(program, class, name))
}

// Whether one of the classes that were read was written with the name.
pub fn is_written(program: Program, classes: [Size], name: Str) -> Bool {
  classes.any(class => not program.is_stub(class) and program.binds(class, name))
}

// Calls `visit` with each method that the classes were written with.
fn each_method(program: Program, classes: [Size], visit: fn(Size, Str, Method)) {
  for class in classes {
    if program.is_stub(class) { continue }
    for name, all in program.bindings(class) else continue {
      for binding in all {
        if binding.value is :method(method) { visit(class, name, method) }
      }
    }
  }
}

// Returns the abstract methods that nothing in the order implements.
pub fn abstract_methods(program: Program, order: [Size]) -> List<Text> {
  var names = List<Text>()
  each_method(program, order, (class, name, method) => {
    is_abstract = method.decorators.any(each => program.meaning(class, each) == abstract_method)
    is_last = member(program, class, name)?.method?.decorators == method.decorators
    if is_abstract and is_last and provider(program, order, name) == class { names.push(name) }
  })

  names
}

// Whether the class's method may call a parent's method of this name.
pub fn uses_parent(
  program: Program,
  order: [Size],
  class: Size,
  method: Method,
  name: Str,
) -> Bool {
  for use in method.parent_uses {
    if use.name is some(used) and used != name { continue }
    owner = use.owner else return true

    // `x.__init__(self)` is setup whatever x is, while `x.visit(self)` need have no tie to x.
    if name == "__init__" { return true }
    if program.class_named(class, owner) is some(named) and order.has(named) { return true }
  }

  method.mentions.any(use => {
    if use.name != name { return false }
    owner = use.owner else return true
    program.class_named(class, owner) is some(named) and named != class and order.has(named)
  })
}

// Returns the names of the methods that some class in the order passes on to a parent.
pub fn chained_methods(program: Program, order: [Size]) -> Set<Text> {
  var names = Set<Text>()
  each_method(program, order, (class, name, method) => {
    if uses_parent(program, order, class, method, name) { names.add(name) }
  })

  names
}

// A dataclass's __init__ only calls the first __post_init__, which may cut off the rest.
pub fn has_several_post_inits(program: Program, order: [Size]) -> Bool {
  order.count(class => member(program, class, "__post_init__") is not none) >= 2
    and order.any(class => program.is_dataclass(class))
}

// Returns the other methods that lead, by calls on self, to a parent's method of this name.
pub fn side_doors(program: Program, order: [Size], name: Str) -> Set<Text> {
  var direct = List<Text>()
  each_method(program, order, (class, helper, method) => {
    if helper != name and uses_parent(program, order, class, method, name) { direct.push(helper) }
  })

  graph.reachable(direct, door => {
    var users = List<Text>()
    each_method(program, order, (_, user, method) => {
      if user != name and method.helpers.has(door) { users.push(user) }
    })

    users
  })
}
