// Tells the decorators and metaclasses that are known to be harmless from those that may do
// anything.
import ./program { Program }
import ./syntax { Reference }

// Decorators and metaclasses that leave the chain as it's written.
const harmless: List<Text> = [
  "abc.ABCMeta",
  "abc.abstractmethod",
  "builtins.classmethod",
  "builtins.staticmethod",
  "builtins.type",
  "dataclasses.dataclass",
  "functools.total_ordering",
  "typing.final",
  "typing.override",
  "typing.runtime_checkable",
  "typing_extensions.final",
  "typing_extensions.override",
]

pub fn is_harmless(program: Program, class: Size, wrapper: Reference) -> Bool {
  program.meaning(class, wrapper) is :outside(dotted) and harmless.has(dotted)
}

pub fn has_unfamiliar_metaclass(program: Program, class: Size) -> Bool {
  program.definition(class)?.metaclass is some(own) and not is_harmless(program, class, own)
}

// Returns each base such as `Box[1]` for which a __class_getitem__ may give some other class.
pub fn picked_bases(program: Program, class: Size) -> List<Reference> {
  definition = program.definition(class) else return []
  definition.bases.filter(base => {
    base.is_subscripted
      and program.class_named(class, base) is some(named)
      and program.hierarchy.order(named) is some(order)
      and order.any(each => {
        not program.is_stub(each) and program.binds(each, "__class_getitem__")
      })
  })
}

pub fn has_unfamiliar_decorator(program: Program, class: Size) -> Bool {
  definition = program.definition(class) else return false
  definition.decorators.any(each => not is_harmless(program, class, each))
    or not picked_bases(program, class).is_empty()
}

// Returns the class's picked bases, its decorators and its metaclass, apart from the harmless ones.
pub fn unfamiliar(program: Program, class: Size) -> List<Reference> {
  claim result.is_empty()
    == if program.definition(class) is some(written) {
      picked_bases(program, class).is_empty()
        and (every each in written.decorators { is_harmless(program, class, each) })
        and if written.metaclass is some(each) { is_harmless(program, class, each) }
    } else {
      true
    }

  definition = program.definition(class) else return []
  var wrappers = copy definition.decorators
  if definition.metaclass is some(metaclass) { wrappers.push(metaclass) }
  picked_bases(program, class)
    + wrappers.filter(wrapper => not is_harmless(program, class, wrapper))
}
