// The methods that Python writes for a class. None of them is taken to call a parent.
import ./methods { Method, Parameter, Signature }
import ./syntax { DataclassOptions, Field }

fn method(take parameters: List<Parameter>, take helpers: List<Text>) -> Method {
  Method { signature: Signature { parameters, has_args: false, has_kwargs: false }, helpers }
}

// A dataclass's __init__ sets the fields of every dataclass in the order, and skips the setup of
// any other base. This takes the class's own fields and those that it inherits.
pub fn init(fields: [Field]) -> Method {
  in_init = fields.filter(field => field.is_in_init)
  parameters = in_init.sorted_by(field => field.is_keyword_only).map(field => Parameter {
    name: field.name,
    passing: if field.is_keyword_only { :by_keyword } else { :either },
    is_required: field.fallback is :required,
  })

  method(parameters, ["__post_init__"])
}

fn taking(names: [Text]) -> Method {
  method(names.map(name => Parameter { name, passing: :either, is_required: true }), [])
}

// The others are the same for every class.
pub const others: Map<Text, Method> = Map.of_pairs([
  ("__repr__", taking([])),
  ("__eq__", taking(["other"])),
  ("__lt__", taking(["other"])),
  ("__le__", taking(["other"])),
  ("__gt__", taking(["other"])),
  ("__ge__", taking(["other"])),
  ("__hash__", taking([])),
  ("__setattr__", taking(["name", "value"])),
  ("__delattr__", taking(["name"])),
  ("__getstate__", taking([])),
  ("__setstate__", taking(["state"])),
])

pub fn is_ordering(name: Str) -> Bool { name is "__lt__" | "__le__" | "__gt__" | "__ge__" }

// Below, none is an answer that depends on an option that can't be read.
table both(first: Bool?, second: Bool?) -> Bool? {
  some(false) | _           => false
  _           | some(false) => false
  some(true)  | some(true)  => true
  _           | _           => none
}

table either(first: Bool?, second: Bool?) -> Bool? {
  some(true)  | _           => true
  _           | some(true)  => true
  some(false) | some(false) => false
  _           | _           => none
}

// Whether a dataclass is given this name, if it wasn't written with it.
pub fn gives(options: DataclassOptions, name: Str) -> Bool? {
  if is_ordering(name) { return options.order }
  match name {
    "__init__" => options.init
    "__repr__" => options.repr
    "__eq__" => options.eq
    "__hash__" => either(options.eq, options.unsafe_hash)
    "__setattr__" | "__delattr__" => options.frozen
    "__getstate__" | "__setstate__" => both(options.frozen, options.slots)
    else => false
  }
}

// Whether the __hash__ that it's given is sure to be a method, and not None.
pub fn is_hashable(options: DataclassOptions) -> Bool {
  either(both(options.eq, options.frozen), options.unsafe_hash) == true
}
