// All the classes that were read, and the unknown ones that they inherit from, with their orders.
// A class is known by its position in `classes`.
import ./generated
import ./hierarchy { Hierarchy }
import ./methods { Method }
import ./names { Declared, Meaning, Names, Source, computed }
import ./syntax { Binding, ClassDef, BuiltIn, Reference, Syntax }

// `declared` is none for an unknown base, which is one whose source wasn't read. A computed
// one, such as `*bases` or `with_metaclass(M)`, may not end up as a base at all.
pub data Class { name: Text, declared: Declared?, is_computed: Bool = false }

pub type Program {
  pub readonly names: Names,
  pub readonly classes: List<Class>,
  pub readonly hierarchy: Hierarchy,
  pub readonly generated_inits: Map<Size, Method> = Map(),
  ids: Map<Meaning, Size>,
  built_ins: List<BuiltIn>,
}
  claim @hierarchy.parents.size == @classes.size and @classes.size > object
  claim @hierarchy.parents[object].is_empty()

  // An unknown base is ordered as if it inherited straight from object.
  claim every class in 1..@classes.size {
    @classes[class].declared is not none or @hierarchy.parents[class] == [object]
  }

// The first source is core_stubs.pyi, whose classes these are, and then the built-ins' stubs.
const core_stubs: [u8] = embed "core_stubs.pyi"
const core_names: List<Text> = ["builtins.object", "abc.ABC", "typing.Generic"]
const object: Size = 0

const dataclass = Meaning.outside("dataclasses.dataclass")
const generic = Meaning.outside("typing.Generic")
const protocol = Meaning.outside("typing.Protocol")
const total_ordering = Meaning.outside("functools.total_ordering")

pub fn Program.of(take sources: List<Source>) -> Program {
  built_ins = Syntax.built_ins()
  stubs = concat([core_stubs, built_ins.map(built_in => built_in.stub).join("")])
  module = Syntax.parse(stubs) catch _ { panic("the stubs are valid Python") }
  sources.insert(0, Source { name: "built in", location: "/built in", module })
  names = Names.of(sources, built_ins.flat_map(built_in => built_in.names))

  var classes = List<Class>(), ids = Map<Meaning, Size>()
  for id, name in core_names { ids[:outside(name)] = id }
  for at, built_in in built_ins {
    for name in built_in.names { ids[:outside("builtins.{name}")] = core_names.size + at }
  }

  for file, source in names.sources {
    for index, definition in source.module.classes {
      declared = Declared { file, index }
      ids[:class(declared)] = classes.size
      classes.push(Class { name: definition.name, declared })
    }
  }

  var written = List<List<Size>>()
  for file, source in names.sources {
    for definition in source.module.classes {
      written.push(real_bases(names, file, definition).map(((meaning, base)) => {
        if not ids.has(meaning) {
          ids[meaning] = classes.size
          name = if meaning is :outside(dotted) {
            dotted.trim_prefix("builtins.")
          } else {
            base.text[..]
          }

          classes.push(Class { name, declared: none, is_computed: meaning == computed(file, base) })
        }

        ids.get(meaning) else panic("it was just added")
      }))
    }
  }

  if classes.is_empty() { panic("core_stubs.pyi has object") }
  parents: List<List<Size>> = List.filled_by(classes.size, class => {
    if class == object {
      []
    } else if classes[class].declared is none or written[class].is_empty() {
      [object]
    } else {
      written[class]
    }
  })

  var program = Program { names, classes, ids, built_ins, hierarchy: Hierarchy.of(parents) }
  program.generated_inits = generated.inits(program)
  program
}

fn Program.has_decorator(self, class: Size, meaning: Meaning) -> Bool {
  definition = @definition(class) else return false
  definition.decorators.any(decorator => @meaning(class, decorator) == meaning)
}

pub fn Program.is_dataclass(self, class: Size) -> Bool { @has_decorator(class, dataclass) }

pub fn Program.has_total_ordering(self, class: Size) -> Bool {
  @has_decorator(class, total_ordering)
}

// Returns each base and how it's written. Python leaves out `Generic[T]` if another base brings it.
fn real_bases(names: Names, file: Size, definition: ClassDef) -> List<(Meaning, Reference)> {
  meanings = definition.bases.map(base => names.meaning(file, base))
  var bases = List<(Meaning, Reference)>()
  for at, base in definition.bases {
    // If it's listed twice, Python only looks at where it first is.
    var is_listed = false, is_brought = meanings.has(protocol)
    for index, other in definition.bases {
      if other.text == base.text {
        is_listed = true
      } else if is_listed and other.is_subscripted and not meanings[index].is_plain_generic() {
        is_brought = true
      }
    }

    if meanings[at] != generic or not is_brought { bases.push((meanings[at], base)) }
  }

  bases
}

pub fn Program.definition(self, class: Size) -> read ClassDef? {
  declared = try @classes[class].declared
  @names.sources[declared.file].module.classes[declared.index]
}

pub fn Program.bindings(self, class: Size) -> read Map<Text, List<Binding>>? {
  declared = try @classes[class].declared
  module = @names.sources[declared.file].module
  module.scopes[module.classes[declared.index].scope].bindings
}

// Whether the class's own body sets this name.
pub fn Program.binds(self, class: Size, name: Str) -> Bool { @bindings(class)?.has(name) == true }

pub fn Program.is_unknown(self, class: Size) -> Bool { @classes[class].declared is none }

// Whether it's known from a stub, and not from the user's files: object, ABC, Generic or a
// built-in.
pub fn Program.is_stub(self, class: Size) -> Bool { class < core_names.size + @built_ins.size }

// Whether it's one of the built-in exceptions and containers.
pub fn Program.is_built_in(self, class: Size) -> Bool {
  class >= core_names.size and @is_stub(class)
}

// Whether the class is the built-in of this name, or inherits from it.
pub fn Program.is_below(self, class: Size, name: Str) -> Bool {
  @ids.get(:outside("builtins.{name}")) is some(built_in) and @hierarchy.inherits(class, built_in)
}

fn Program.built_in(self, class: Size) -> read BuiltIn? { @built_ins.get(class - core_names.size) }

pub fn Program.has_built_in_slot(self, class: Size, name: Str) -> Bool {
  @built_in(class)?.slots.has(name) == true
}

// Returns the class that gives a built-in's objects their layout in memory.
pub fn Program.solid_base(self, class: Size) -> Size? {
  built_in = try @built_in(class)
  @ids.get(:outside("builtins.{built_in.solid_base}"))
}

// Whether one of the classes that were read has it among its own bases.
pub fn Program.is_listed_as_base(self, class: Size) -> Bool {
  @hierarchy.parents[core_names.size + @built_ins.size..].any(bases => bases.has(class))
}

pub fn Program.is_protocol(self, class: Size) -> Bool {
  @ids.get(protocol) is some(id) and @hierarchy.parents[class].has(id)
}

// An unknown base after `Generic[T]` may turn out to be one that brings it.
pub fn Program.may_lose_generic(self, class: Size) -> Bool {
  parents = @hierarchy.parents[class]
  @ids.get(generic) is some(id)
    and parents.find(id) is some(at)
    and parents[at..].any(parent => @is_unknown(parent))
}

// Its metaclass gives each class below it new bases.
pub fn Program.is_typed_dict(self, class: Size) -> Bool {
  ["typing", "typing_extensions"].any(module => @ids.get(:outside("{module}.TypedDict")) == class)
}

// Returns what a name in the class's own source means.
pub fn Program.meaning(self, class: Size, reference: Reference) -> Meaning {
  declared = @classes[class].declared else panic("only a declared class has references")
  @names.meaning(declared.file, reference)
}

pub fn Program.class_named(self, user: Size, reference: Reference) -> Size? {
  @ids.get(@meaning(user, reference))
}
