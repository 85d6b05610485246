// What a Python file says, as far as inheritance goes. syntax.py answers the port with Python's
// ast module, and runs none of the file. What a name means is worked out in names.stet.
import ./methods { Method }

// A use of a name. `path` is its dotted parts, and is empty for any other kind of expression.
// `at` orders it among the file's bindings.
pub data Reference { text: Text, path: List<Text>, is_subscripted: Bool, scope: Size, at: Size }

// `level` counts the leading dots of a relative import.
pub data Import { level: Size, path: List<Text> }

pub type Bound =
  | class(Size)  // The position in the module's classes.
  | module(Import)
  | member(Import, Text)
  | alias(Reference)
  | method(Method)
  | other

// A binding in a block that may not run is only sure to have happened until that block ends.
// One in a loop may have happened anywhere after the loop's start.
pub data Binding { value: Bound, line: Int, at: Size, earliest: Size, sure_until: Size? }

pub type ScopeKind = module | class | function

// A `from … import *` is a binding of the name "*" to the module.
pub data Scope {
  kind: ScopeKind,
  parent: Size?,
  bindings: Map<Text, List<Binding>>,
  volatile: List<Text>,  // the names that may be set at any time, by `global` or `nonlocal`
  end: Size,             // the position just after its function or class is bound
}

pub type Fallback =
  | required   // field()
  | factory    // field(default_factory=…)
  | attribute  // A value, which stays on as an attribute of the class.
  | inherited  // It has only a type, so any attribute of that name is its default.

pub data Field { name: Text, is_in_init: Bool, is_keyword_only: Bool, fallback: Fallback }

// Those of @dataclass that shape the methods which it writes. Each is none if it can't be read.
pub data DataclassOptions {
  init: Bool? = none,
  repr: Bool? = none,
  eq: Bool? = none,
  order: Bool? = none,
  unsafe_hash: Bool? = none,
  frozen: Bool? = none,
  slots: Bool? = none,
  kw_only: Bool? = none,
}

pub data ClassDef {
  name: Text,
  line: Int,
  scope: Size,
  bases: List<Reference>,
  metaclass: Reference?,
  keywords: List<Text>,    // the statement's, apart from `metaclass`
  unpacks_keywords: Bool,  // It has a `**options`.
  decorators: List<Reference>,
  options: DataclassOptions,  // if it looks like a dataclass
  fields: List<Field>?,       // likewise, and if they can all be read
  may_have_slots: Bool,       // that take up room in its objects
}

// What a `*` import of the module gives. That depends on its `__all__`, if it has one.
pub type Exports = public_names | listed(List<Text>) | computed

// The first scope is the module's own. `imports` has each module that an import there may run, with
// the import's position.
pub data Module {
  scopes: List<Scope>,
  classes: List<ClassDef>,
  exports: Exports,
  imports: List<(Size, Import)>,
}

pub data Unreadable { line: Int?, message: Text }

// One of Python's built-in exceptions and containers. The other classes that are known without
// being read are in core_stubs.pyi.
pub data BuiltIn {
  names: List<Text>,  // OSError is also IOError.
  stub: Text,         // A class statement with its base, and its own methods' signatures.
  solid_base: Text,   // The nearest class in its order that adds to an object's layout in memory.
  slots: List<Text>,  // its own attributes that only objects have a value for
}

pub port Syntax {
  parse(source: [u8]) readonly -> Module fails Unreadable
  predefined_names() readonly -> List<Text>  // The names that Python has without an import.
  built_ins() readonly -> List<BuiltIn>      // Each comes after its base.
  standard_modules() readonly -> List<Text>
}
