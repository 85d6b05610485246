// Works out what a name refers to, through scopes, aliases and imports. Where that depends on how
// the code runs, the answer is :unknown and never a guess.
import ./layout { Layout }
import ./syntax { Binding, Bound, Import, Module, Reference }

// `name` is the file's path as the user gave it, and `location` is its absolute path.
pub data Source { name: Text, location: Text, module: Module }

// The class at `index` among those of the source at `file`.
pub data Declared { file: Size, index: Size }

pub type Meaning =
  | class(Declared)
  | module(Text)   // Its place in the layout.
  | outside(Text)  // The dotted name of something that wasn't read, such as builtins.dict.
  | unknown(Text)  // A key, which is only the same for uses that get the same value.

pub type Names { pub readonly sources: List<Source>, layout: Layout }

pub fn Names.of(take sources: List<Source>) -> Names {
  layout = Layout.of(sources.map(source => source.location))
  Names { sources, layout }
}

pub fn Names.meaning(self, file: Size, reference: Reference) -> Meaning {
  var search = Search { names: self }
  meaning = search.reference(file, reference)

  // `x[…]` may be an entry in a table of classes.
  is_generic = meaning is :class(_) or meaning.is_from("typing") or meaning.is_built_in_generic()
  if reference.is_subscripted and not is_generic { computed(file, reference) } else { meaning }
}

fn Meaning.is_from(self, module: Str) -> Bool {
  self is :outside(dotted) and dotted.starts_with("{module}.")
}

const built_in_generics: List<Text> = ["dict", "frozenset", "list", "set", "tuple", "type"]

// It takes type arguments without inheriting from Generic.
pub fn Meaning.is_built_in_generic(self) -> Bool {
  @is_from("collections") or built_in_generics.any(name => self == :outside("builtins.{name}"))
}

// The value of an expression, which is taken to differ from every other.
pub fn computed(file: Size, reference: Reference) -> Meaning { :unknown("{file}@{reference.at}") }

// These modules' names have meanings of their own here, even when their source is among the files.
const fixed_modules: List<Text> = ["abc", "builtins", "dataclasses", "functools", "typing"]

// These have meanings of their own here too, and a `*` import is taken not to replace them.
const fixed_built_ins: List<Text> = ["classmethod", "object", "staticmethod", "type"]

// A position after every binding.
const end: Size = 1 << 56

// :perhaps means that a `*` import of a module that wasn't read may have bound the name.
type Lookup = found(Meaning) | perhaps | absent

// A name that leads through more aliases and imports than this is unknown, to spare the stack.
const max_hops = 500

// What has been looked up is kept. That ends a circle of imports, and keeps a name with several
// routes from being looked up once for each.
type Search {
  names: read Names,
  globals: Map<(Size, Text), Lookup> = Map(),
  references: Map<(Size, Size), Meaning> = Map(),
  hops: Int = 0,
}

fn Search.reference(edit self, file: Size, reference: Reference) -> Meaning {
  [first, ..] = reference.path else return computed(file, reference)
  if @references.get((file, reference.at)) is some(known) { return known }
  var meaning = @variable(file, reference, first)
  for name in reference.path[1..] { meaning = @attribute(meaning, name) }
  @references[(file, reference.at)] = meaning
  meaning
}

fn Search.variable(edit self, file: Size, reference: Reference, name: Str) -> Meaning {
  var current: Size? = reference.scope, at = reference.at, may_be_imported = false
  while current is some(index) {
    scope = @names.sources[file].module.scopes[index]
    is_visible = index == reference.scope or scope.kind is not :class
    match if is_visible { @in_scope(file, index, name, at) } else { Lookup.absent } {
      :found(meaning) => return meaning
      :perhaps => may_be_imported = true
      :absent => {}
    }

    // A function runs later, when the scopes around it have finished.
    if scope.kind is :function { at = end }
    current = scope.parent
  }

  if not may_be_imported or fixed_built_ins.has(name) { return :outside("builtins.{name}") }
  stars = @names.sources[file].module.scopes[0].bindings.get("*") else []
  :unknown("{file}*{stars.count(star => star.at < at)}:{name}")
}

fn Search.in_scope(edit self, file: Size, scope: Size, name: Str, at: Size) -> Lookup {
  if @hops == max_hops { return :found(:unknown("{file}:{scope}:{name}")) }
  @hops += 1
  lookup = @latest_binding(file, scope, name, at)
  @hops -= 1
  lookup
}

// Looks at the bindings before `at`, from the latest back to one that's sure to have happened.
fn Search.latest_binding(edit self, file: Size, scope: Size, name: Str, at: Size) -> Lookup {
  bindings = @names.sources[file].module.scopes[scope].bindings
  var earlier = List<(Binding, Bool)>()
  for key in [name, "*"] {
    for binding in bindings.get(key) else [] {
      if binding.at < at { earlier.push((binding, key == "*")) }
    }
  }

  earlier.sort_by(((binding, _)) => binding.at)
  (latest, _) = earlier.last() else return :absent
  unknown = Meaning.unknown("{file}:{scope}:{name}@{latest.at}")
  var answer = Lookup.absent
  for (binding, is_star) in reverse earlier {
    (lookup, is_bound) = if is_star and binding.value is :module(module) {
      @through_star(file, module, name)
    } else {
      (Lookup.found(@value(file, binding.value) else unknown), true)
    }

    if lookup is :absent { continue }
    if answer is not :absent and answer != lookup { return :found(unknown) }
    answer = lookup
    has_run = if binding.sure_until is some(until) { at < until } else { true }
    if lookup is :found(_) and is_bound and has_run { return answer }
  }

  answer
}

fn Search.value(edit self, file: Size, value: Bound) -> Meaning? {
  match value {
    :class(index) => :class(Declared { file, index })
    :module(module) => @module(file, module)
    :member(module, name) => @attribute(@module(file, module), name)
    :alias(reference) => @reference(file, reference)
    :method(_) | :other => none
  }
}

fn Search.module(self, file: Size, module: Import) -> Meaning {
  dotted = ".".repeat(module.level) + module.path.join(".")
  if fixed_modules.has(dotted) { return :outside(dotted) }
  importer = @names.sources[file].location
  if @names.layout.find(module, importer) is some(place) { return :module(place) }

  // The same relative import means another module in each folder.
  if module.level == 0 { :outside(dotted) } else { :unknown(layout.relative(module, importer)) }
}

// Also returns whether the import is sure to bind the name to what it found.
fn Search.through_star(edit self, file: Size, module: Import, name: Str) -> (Lookup, Bool) {
  :module(place) = @module(file, module) else return (:perhaps, false)
  source = @names.layout.file_at(place) else return (:absent, false)
  exports = @names.sources[source].module.exports
  may_export = match exports {
    :public_names => not name.starts_with("_")
    :listed(names) => names.has(name)
    :computed => true
  }

  (if may_export { @global(source, name) } else { :absent }, exports is not :computed)
}

fn Search.global(edit self, file: Size, take name: Text) -> Lookup {
  if @globals.get((file, name)) is some(known) { return known }
  @globals[(file, name)] = :absent
  lookup = @in_scope(file, 0, name, end)
  @globals[(file, name)] = lookup
  lookup
}

fn Search.attribute(edit self, owner: Meaning, name: Str) -> Meaning {
  match owner {
    :outside(dotted) => :outside("{dotted}.{name}")
    :unknown(key) => :unknown("{key}.{name}")
    :class(class) => {
      scope = @names.sources[class.file].module.classes[class.index].scope
      if @in_scope(class.file, scope, name, end) is :found(meaning) { return meaning }
      :unknown("{class.file}:{scope}:{name}")
    }
    :module(place) => {
      if @names.layout.file_at(place) is some(file) and @global(file, name) is :found(meaning) {
        return meaning
      }

      inner = "{place}/{name}"
      if @names.layout.has(inner) { :module(inner) } else { :unknown(inner) }
    }
  }
}
