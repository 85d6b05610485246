// Chooses which of a class's chains to check, and how each is called.
import ./arguments { Arguments }
import ./caller
import ./chain { Chain }
import ./construction
import ./hierarchy { is_whole_order }
import ./members
import ./program { Program }
import ./statement
import ./subject { Subject }
import ./trace { accepts }

// An empty list leaves that choice to the command.
pub data Request {
  classes: List<Text>,
  methods: List<Text>,
  keywords: List<Text>,
  problems_only: Bool,
}

pub fn Request.asks_about(self, program: Program, class: Size) -> Bool {
  not (program.is_stub(class) or program.is_unknown(class))
    and (@classes.is_empty() or @classes.has(program.classes[class].name))
}

pub data Plan {
  name: Text,
  call: Arguments? = none,          // If there's none, one is assumed.
  used_elsewhere: List<Text> = [],  // The keywords that another chain uses, from the same call.
  is_statement: Bool = false,
}

pub fn Plan.subject(self, program: Program, order: [Size]) -> Subject {
  Subject { program, order, name: @name, is_statement: @is_statement }
}

pub fn Plan.check(self, program: Program, order: [Size]) -> Chain {
  proved require is_whole_order(program.hierarchy.lineages, order)
  claim if result.verdict is :sound and @call is some(call) {
    accepts(@subject(program, order), call)
  }

  chain.check(@subject(program, order), @call, @used_elsewhere)
}

pub fn methods_to_check(program: Program, order: [Size], request: Request) -> List<Text> {
  claim if request.methods.is_empty() { result.has("__init__") }
  claim if request.methods.is_empty() and request.keywords.is_empty() {
    every name in members.chained_methods(program, order) { result.has(name) }
  }

  claim if request.methods.is_empty() and not request.keywords.is_empty() {
    result.has("__new__") == members.is_written(program, order, "__new__")
  }

  claim if request.methods.is_empty() and members.has_several_post_inits(program, order) {
    result.has("__post_init__")
  }

  claim every name in request.methods {
    result.has(name) or members.provider(program, order, name) is none
  }

  if not request.methods.is_empty() {
    return Set.of(request.methods).filter_map(name => {
      if members.provider(program, order, name) is none { none } else { name }
    })
  }

  var names = Set<Text>()
  names.add("__init__")
  if request.keywords.is_empty() {
    names.add_all(members.chained_methods(program, order))
  } else {
    names.extend(construction.keyword_takers(program, order))
  }

  if members.has_several_post_inits(program, order) { names.add("__post_init__") }
  names.keys()
}

// The keywords go to the methods that were named, or else to a call of the class.
fn keyword_takers(program: Program, order: [Size], request: Request) -> List<Text> {
  if request.keywords.is_empty() { return [] }
  if request.methods.is_empty() {
    construction.keyword_takers(program, order)
  } else {
    request.methods
  }
}

// A call of the class gives no keywords to __post_init__, and object's __init__ leaves them to
// __new__.
spec fn gets_no_keywords(subject: Subject, request: Request) -> Bool {
  request.methods.is_empty() and match subject.name {
    "__init__" => construction.has_only_new(subject.program, subject.order)
    "__post_init__" => true
    else => false
  }
}

// Returns the class's chains, in the order that they're shown.
pub fn plans_for(program: Program, order: [Size], request: Request) -> List<Plan> {
  proved require is_whole_order(program.hierarchy.lineages, order)
  claim every name in methods_to_check(program, order, request) {
    any each in result {
      each.name == name and every keyword in request.keywords {
        (each.call is some(call) and call.keywords.has(keyword))
          or gets_no_keywords(Subject { program, order, name }, request)
      }
    }
  }

  // Unless some call suits both __new__ and __init__, they're checked with the same one.
  claim if construction.is_followed(methods_to_check(program, order, request))
      and construction.has_both(program, order) {
    construction.can_be_made(program, order) or construction.share_a_call(result)
  }

  // If the statement is refused, one of the chains will show it.
  claim if request.methods.is_empty() and not statement.is_accepted(program, order) {
    any each in result {
      (each.call is some(call) and not accepts(each.subject(program, order), call))
        or each.check(program, order).verdict is :broken
    }
  }

  names = methods_to_check(program, order, request)
  takers = keyword_takers(program, order, request)
  var plans = names.map(name => {
    if not takers.has(name) { return Plan { name } }
    Plan { name, call: caller.with_only(Subject { program, order, name }, request.keywords) }
  })

  if construction.is_followed(names) {
    plans = construction.with_shared_call(program, order, request.keywords, plans)
  }

  if not request.methods.is_empty() { return plans }
  last = statement.plan_for(program, order, plans) else return plans
  plans + [last]
}
