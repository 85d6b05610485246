// The methods that Python writes for a class: a dataclass's, the comparisons of @total_ordering,
// and the None that stands for a lost __hash__. None of them is taken to call a parent.
import ./members { Member }
import ./methods { Method, Parameter, Signature }
import ./program { Program }
import ./syntax { Field }

// Returns what Python gives a class that wasn't written with this name.
pub fn member(program: Program, class: Size, name: Str) -> Member? {
  is_dataclass_init = name == "__init__"
  if not (is_dataclass_init or others.has(name)) { return none }
  line = try program.definition(class)?.line
  match is_given(program, class, name) {
    some(true) => Member { line, method: given_method(program, class, name), is_dataclass_init }
    some(false) => none
    none => Member { line, method: none, is_dataclass_init, is_certain: false }
  }
}

// Here and below, none is an answer that depends on an option that can't be read.
fn is_given(program: Program, class: Size, name: Str) -> Bool? {
  if total_ordering_gives(program, class, name) { return true }

  // A class that defines __eq__ has None for its __hash__, unless a dataclass's replaces that.
  if name == "__hash__" and program.binds(class, "__eq__") { return true }
  dataclass_gives(program, class, name)
}

fn dataclass_gives(program: Program, class: Size, name: Str) -> Bool? {
  if not program.is_dataclass(class) { return false }
  options = program.definition(class)?.options else return false
  if is_ordering(name) { return options.order }
  match name {
    "__init__" => options.init
    "__repr__" => options.repr
    "__eq__" => options.eq
    "__hash__" => either(options.eq, options.unsafe_hash)
    "__setattr__" | "__delattr__" => options.frozen
    "__getstate__" | "__setstate__" => both(options.frozen, options.slots)
    else => false
  }
}

// @total_ordering writes each comparison that the class would otherwise get from object.
fn total_ordering_gives(program: Program, class: Size, name: Str) -> Bool {
  if not (is_ordering(name) and program.has_total_ordering(class)) { return false }
  order = program.hierarchy.order(class) else return false
  not order[1..order.size - 1].any(ancestor => {
    program.is_unknown(ancestor)
      or program.binds(ancestor, name)
      or dataclass_gives(program, ancestor, name) != false
      or program.has_total_ordering(ancestor)
  })
}

fn is_ordering(name: Str) -> Bool { name is "__lt__" | "__le__" | "__gt__" | "__ge__" }

table both(first: Bool?, second: Bool?) -> Bool? {
  some(false) | _           => false
  _           | some(false) => false
  some(true)  | some(true)  => true
  _           | _           => none
}

table either(first: Bool?, second: Bool?) -> Bool? {
  some(true)  | _           => true
  _           | some(true)  => true
  some(false) | some(false) => false
  _           | _           => none
}

// Returns none if what's given can't be followed.
fn given_method(program: Program, class: Size, name: Str) -> read Method? {
  match name {
    "__init__" => program.generated_inits.get(class)
    "__hash__" if not is_hashable(program, class) => none
    else => others.get(name)
  }
}

// Whether the __hash__ that it's given is sure to be a method, and not None.
fn is_hashable(program: Program, class: Size) -> Bool {
  options = program.definition(class)?.options else return false
  program.is_dataclass(class)
    and either(both(options.eq, options.frozen), options.unsafe_hash) == true
}

fn method(take parameters: List<Parameter>, take helpers: List<Text>) -> Method {
  Method { signature: Signature { parameters, has_args: false, has_kwargs: false }, helpers }
}

fn taking(names: [Text]) -> Method {
  method(names.map(name => Parameter { name, passing: :either, is_required: true }), [])
}

// The methods other than __init__ are the same for every class.
const others: Map<Text, Method> = Map.of_pairs([
  ("__repr__", taking([])),
  ("__eq__", taking(["other"])),
  ("__lt__", taking(["other"])),
  ("__le__", taking(["other"])),
  ("__gt__", taking(["other"])),
  ("__ge__", taking(["other"])),
  ("__hash__", taking([])),
  ("__setattr__", taking(["name", "value"])),
  ("__delattr__", taking(["name"])),
  ("__getstate__", taking([])),
  ("__setstate__", taking(["state"])),
])

// Returns each dataclass's __init__, if all of its fields are known. The program keeps them, since
// they take long to work out.
pub fn inits(program: Program) -> Map<Size, Method> {
  var dataclasses = List<(Size, [Size])>()
  for class in 0..program.classes.size {
    if program.is_dataclass(class) and program.hierarchy.order(class) is some(order) {
      dataclasses.push((class, order))
    }
  }

  // An ancestor has a shorter order, so its fields are found first.
  var found = Map<Size, List<Field>>(), written = Map<Size, Method>()
  for (class, order) in dataclasses.sorted_by(((_, order)) => order.size) {
    fields = all_fields(program, order, found) else continue
    written[class] = init(fields)
    found[class] = fields
  }

  written
}

// A dataclass's __init__ sets the fields of every dataclass in the order, and skips the setup of
// any other base. This takes the class's own fields and those that it inherits.
fn init(fields: [Field]) -> Method {
  in_init = fields.filter(field => field.is_in_init)
  parameters = in_init.sorted_by(field => field.is_keyword_only).map(field => Parameter {
    name: field.name,
    passing: if field.is_keyword_only { :by_keyword } else { :either },
    is_required: field.fallback is :required,
  })

  method(parameters, ["__post_init__"])
}

// Returns a dataclass's inherited fields and then its own, or none if some may be unknown.
fn all_fields(program: Program, order: [Size], found: Map<Size, List<Field>>) -> List<Field>? {
  // A field that's declared again keeps its place.
  var fields = Map<Text, Field>()
  for ancestor in reverse order[1..] {
    if program.is_unknown(ancestor) { return none }

    // As in Python, each ancestor brings all the fields of its nearest dataclass.
    inherited = try program.hierarchy.order(ancestor)
    nearest = inherited.first_where(each => program.is_dataclass(each)) else continue
    for field in try found.get(nearest) { fields[field.name] = field }
  }

  for field in try program.definition(order[0])?.fields {
    var own = copy field
    if own.fallback is :inherited {
      has_default = order.any(class => has_attribute(program, class, field.name))
      own.fallback = if has_default { :attribute } else { :required }
    }

    fields[field.name] = own
  }

  fields.values()
}

// @dataclass removes a `field()` that has no plain default, and takes no slot for a default.
fn has_attribute(program: Program, class: Size, name: Str) -> Bool {
  if program.has_built_in_slot(class, name) { return false }
  field = program.definition(class)?.fields?.last_where(field => field.name == name)
  program.binds(class, name) and field?.fallback is not some(:required | :factory)
}
