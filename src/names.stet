// Works out what a name refers to, through scopes, aliases and imports. Where that depends on how
// the code runs, the answer is :unknown and never a guess.
import graph
import ./layout { Layout }
import ./syntax { Binding, Bound, Import, Module, Reference, Syntax }

// `name` is the file's path as the user gave it, and `location` is its absolute path.
pub data Source { name: Text, location: Text, module: Module }

// The class at `index` among those of the source at `file`.
pub data Declared { file: Size, index: Size }

pub type Meaning =
  | class(Declared)
  | module(Text)   // Its place in the layout.
  | outside(Text)  // The dotted name of something that wasn't read, such as builtins.dict.
  | unknown(Text)  // A key, which is only the same for uses that get the same value.

pub type Names {
  pub readonly sources: List<Source>,
  layout: Layout,
  predefined_names: List<Text>,
  built_ins: List<Text>,
  circular_imports: List<List<Size>>,
}

// `built_ins` has the names of the built-in exceptions and containers.
pub fn Names.of(take sources: List<Source>, take built_ins: List<Text> = []) -> Names {
  layout = Layout.of(sources.map(source => source.location), Syntax.standard_modules())
  predefined_names = Syntax.predefined_names()
  Names {
    circular_imports: circular_imports(sources, layout),
    sources,
    layout,
    predefined_names,
    built_ins,
  }
}

// Returns, for each file, the positions of the imports that may lead back to it.
fn circular_imports(sources: [Source], layout: Layout) -> List<List<Size>> {
  imports = sources.map(source => source.module.imports.filter_map(((at, module)) => {
    (at, try layout.file_at(try layout.find(module, source.location)))
  }))

  links = graph.Graph.of(imports, (edges, own) => {
    for (_, imported) in own { edges.add(imported) }
  })

  circles = links.strongly_connected_components().labels
  List.filled_by(sources.size, file => imports[file].filter_map(((at, imported)) => {
    if circles[imported] == circles[file] { at } else { none }
  }))
}

pub fn Names.meaning(self, file: Size, reference: Reference) -> Meaning {
  var search = Search { names: self, varying: computed(file, reference) }
  meaning = search.reference(file, reference)

  // `x[…]` may be an entry in a table of classes.
  is_generic = meaning is :class(_) or meaning.is_from("typing") or meaning.is_plain_generic()
  if reference.is_subscripted and not is_generic { computed(file, reference) } else { meaning }
}

fn Meaning.is_from(self, module: Str) -> Bool {
  self is :outside(dotted) and dotted.starts_with("{module}.")
}

const plain_generics: List<Text> = ["dict", "frozenset", "list", "set", "tuple", "type"]

// It takes type arguments without inheriting from Generic.
pub fn Meaning.is_plain_generic(self) -> Bool {
  @is_from("collections") or plain_generics.any(name => self == :outside("builtins.{name}"))
}

// The value of an expression, which is taken to differ from every other.
pub fn computed(file: Size, reference: Reference) -> Meaning { :unknown("{file}@{reference.at}") }

// These modules' names have meanings of their own here, even when their source is among the files.
const fixed_modules: List<Text> = ["abc", "builtins", "dataclasses", "functools", "typing"]

// These have meanings of their own here too, and a `*` import is taken not to replace them.
const fixed_names: List<Text> = ["classmethod", "object", "staticmethod", "type"]

// A position after every binding.
const end: Size = 1 << 56

// :perhaps means that a `*` import of a module that wasn't read may have bound the name.
// A name that's found but isn't sure may also not be bound at all.
type Lookup = found(Meaning, is_sure: Bool) | perhaps | absent

// When a name is looked up, among the positions of its scope's bindings.
type When =
  | at(Size)
  | after(Size)  // At any time from there on.
  | imported     // At the module's end, or during an import that leads back to it.

// A name that leads through more aliases and imports than this is unknown, to spare the stack.
const max_hops = 500

// What has been looked up is kept. That ends a circle of imports, and keeps a name with several
// routes from being looked up once for each.
type Search {
  names: read Names,
  varying: Meaning,  // The answer if the name may have another value each time that it's used.
  globals: Map<(Size, Text), Lookup> = Map(),
  references: Map<(Size, Size), Meaning> = Map(),
  hops: Int = 0,
}

fn Search.reference(edit self, file: Size, reference: Reference) -> Meaning {
  [first, ..] = reference.path else return computed(file, reference)
  if @references.get((file, reference.at)) is some(known) { return known }
  var meaning = @variable(file, reference, first)
  for name in reference.path[1..] { meaning = @attribute(meaning, name) }
  @references[(file, reference.at)] = meaning
  meaning
}

fn Search.variable(edit self, file: Size, reference: Reference, name: Str) -> Meaning {
  scopes = @names.sources[file].module.scopes
  var current: Size? = reference.scope, when = When.at(reference.at)
  var candidates = Set<Meaning>(), is_settled = false, may_be_imported = false

  // Until a class body has bound a name of its own, it gets the module's.
  is_own = scopes[reference.scope].bindings.has(name)
  while not is_settled and current is some(index) {
    scope = scopes[index]
    is_visible = index == reference.scope or index == 0 or (scope.kind is :function and not is_own)
    match if is_visible { @in_scope(file, index, name, when) } else { Lookup.absent } {
      :found(meaning, is_sure) => {
        candidates.add(meaning)

        // A function's own name hides the outer ones even before it's bound.
        is_settled = is_sure or scope.kind is :function
      }
      :perhaps => may_be_imported = true
      :absent => {}
    }

    // A function may run at any time once the statement that holds it has.
    if scope.kind is :function or when is :after(_) { when = :after(scope.end) }
    current = scope.parent
  }

  if not is_settled and may_be_imported and not fixed_names.has(name) {
    stars = scopes[0].bindings.get("*") else []
    candidates.add(:unknown("{file}*{stars.count(star => star.at < reference.at)}:{name}"))
  } else if not is_settled and (candidates.is_empty() or @names.predefined_names.has(name)) {
    candidates.add(:outside("builtins.{name}"))
  }

  if candidates.keys() is [only] { only } else { @varying }
}

fn Search.in_scope(edit self, file: Size, scope: Size, name: Str, when: When) -> Lookup {
  if @hops == max_hops { return :found(:unknown("{file}:{scope}:{name}"), true) }
  if @names.sources[file].module.scopes[scope].volatile.has(name) { return :found(@varying, true) }
  @hops += 1
  lookup = @possible_bindings(file, scope, name, when)
  @hops -= 1
  lookup
}

// Whether `when` may come after the first position, and no later than the second.
fn Names.may_be_between(self, file: Size, when: When, first: Size, second: Size) -> Bool {
  match when {
    :at(at) => first < at <= second
    :after(at) => at <= second
    :imported => second == end or @circular_imports[file].any(at => first < at <= second)
  }
}

// Looks at each binding that may have happened and not been replaced, from the latest back.
fn Search.possible_bindings(edit self, file: Size, scope: Size, name: Str, when: When) -> Lookup {
  bindings = @names.sources[file].module.scopes[scope].bindings
  var earlier = List<(Binding, Bool)>()
  for key in [name, "*"] {
    for binding in bindings.get(key) else [] {
      if @names.may_be_between(file, when, binding.earliest, end) {
        earlier.push((binding, key == "*"))
      }
    }
  }

  earlier.sort_by(((binding, _)) => binding.at)
  (latest, _) = earlier.last() else return :absent
  unknown = Meaning.unknown("{file}:{scope}:{name}@{latest.at}")
  var answer = Lookup.absent, replaced_at = end
  for (binding, is_star) in reverse earlier {
    if not @names.may_be_between(file, when, binding.earliest, replaced_at) { continue }
    lookup = if is_star and binding.value is :module(module) {
      @through_star(file, module, name)
    } else {
      Lookup.found(@value(file, binding.value) else unknown, true)
    }

    match (answer, lookup) {
      (_, :absent) => {}
      (:absent | :perhaps, :perhaps) => answer = :perhaps
      (:found(_, _), :perhaps) | (:perhaps, :found(_, _)) => return :found(unknown, true)
      (:absent | :found(_, _), :found(meaning, is_sure)) => {
        if answer is :found(later, _) and later != meaning {
          return :found(if replaced_at == end { unknown } else { @varying }, true)
        }

        if is_sure and has_run(binding, when) { replaced_at = binding.at }

        // Until a binding that's sure to happen, the name may not be there at all.
        answer = :found(meaning, not @names.may_be_between(file, when, 0, replaced_at))
      }
    }
  }

  answer
}

fn has_run(binding: Binding, when: When) -> Bool {
  until = binding.sure_until else return true
  when is :at(at) and binding.at < at < until
}

fn Search.value(edit self, file: Size, value: Bound) -> Meaning? {
  match value {
    :class(index) => :class(Declared { file, index })
    :module(module) => @module(file, module)
    :member(module, name) => @attribute(@module(file, module), name)
    :alias(reference) => @reference(file, reference)
    :method(_) | :other => none
  }
}

fn Search.module(self, file: Size, module: Import) -> Meaning {
  dotted = ".".repeat(module.level) + module.path.join(".")
  if fixed_modules.has(dotted) { return :outside(dotted) }
  importer = @names.sources[file].location
  if @names.layout.find(module, importer) is some(place) { return :module(place) }

  // The same relative import means another module in each folder.
  if module.level == 0 { :outside(dotted) } else { :unknown(layout.relative(module, importer)) }
}

fn Search.through_star(edit self, file: Size, module: Import, name: Str) -> Lookup {
  :module(place) = @module(file, module) else return :perhaps

  // A folder may have an __init__.py that wasn't read, so a built-in's name isn't trusted past it.
  source = @names.layout.file_at(place)
    else return if @names.built_ins.has(name) { :perhaps } else { :absent }
  exports = @names.sources[source].module.exports
  may_export = match exports {
    :public_names => not name.starts_with("_")
    :listed(names) => names.has(name)
    :computed => true
  }

  lookup = if may_export { @global(source, name) } else { Lookup.absent }
  if exports is :computed and lookup is :found(meaning, _) {
    :found(meaning, false)
  } else {
    lookup
  }
}

fn Search.global(edit self, file: Size, take name: Text) -> Lookup {
  if @globals.get((file, name)) is some(known) { return known }
  @globals[(file, name)] = :absent
  lookup = @in_scope(file, 0, name, :imported)
  @globals[(file, name)] = lookup
  lookup
}

fn Search.attribute(edit self, owner: Meaning, name: Str) -> Meaning {
  match owner {
    :outside(dotted) => :outside("{dotted}.{name}")
    :unknown(key) => :unknown("{key}.{name}")
    :class(class) => {
      scope = @names.sources[class.file].module.classes[class.index].scope
      if @in_scope(class.file, scope, name, :at(end)) is :found(meaning, true) { return meaning }
      :unknown("{class.file}:{scope}:{name}")
    }
    :module(place) => {
      if @names.layout.file_at(place) is some(file) and @global(file, name) is :found(meaning, _) {
        return meaning
      }

      inner = "{place}/{name}"
      if @names.layout.has(inner) { :module(inner) } else { :unknown(inner) }
    }
  }
}
