// Decides what to check for each class, and puts the report together.
import printf
import ./chain { Verdict }
import ./chain_text
import ./conflicts
import ./lineage_text
import ./members
import ./program { Program }
import ./trace { Subject }

// An empty list leaves that choice to the command.
pub data Request {
  classes: List<Text>,
  methods: List<Text>,
  keywords: List<Text>,
  problems_only: Bool,
}

// A status that has no verdict is for a class whose chains weren't checked.
table Status         | words: Str           | verdict: Verdict? {
  sound              | "sound"              | :sound
  unsure             | "unsure"             | :unsure
  broken             | "broken"             | :broken
  impossible         | "impossible"         | :broken
  perhaps_impossible | "perhaps impossible" | :unsure
  not_concrete       | "not concrete"       | none
}

table status_of(verdict: Verdict) -> Status {
  :sound  => :sound
  :unsure => :unsure
  :broken => :broken
}

data Explanation { status: Status, lines: List<Text>, methods: List<Text> = [] }

// `unmatched` has a message for each class or method that was asked for and not found.
pub data Report { text: Text, verdict: Verdict, unmatched: List<Text> }

// Returns why the class isn't meant to have objects of its own, or none if it's concrete.
fn why_not_concrete(program: Program, class: Size, order: [Size]) -> Text? {
  abstract = members.abstract_methods(program, order)
  if not abstract.is_empty() { return "it leaves {abstract.join(", ")} abstract" }
  if program.is_protocol(class) { return "it's a protocol" }
  if program.classes[class].name.ends_with("Mixin") { "it's named as a mixin" } else { none }
}

fn methods_to_check(program: Program, order: [Size], request: Request) -> List<Text> {
  if not request.methods.is_empty() {
    return Set.of(request.methods).filter_map(name => {
      if members.provider(program, order, name) is none { none } else { name }
    })
  }

  var names = Set<Text>()
  names.add("__init__")
  if request.keywords.is_empty() { names.add_all(members.chained_methods(program, order)) }
  names.keys()
}

// Returns none if the class has none of the methods that were asked for.
fn explain(program: Program, class: Size, request: Request) -> Explanation? {
  var lines = lineage_text.lines(program, class)
  order = program.hierarchy.order(class) else {
    status: Status = if conflicts.is_impossible(program, class) {
      :impossible
    } else {
      :perhaps_impossible
    }

    return Explanation { status, lines }
  }

  methods = methods_to_check(program, order, request)
  if methods.is_empty() { return none }
  if request.classes.is_empty() and why_not_concrete(program, class, order) is some(reason) {
    return Explanation { status: :not_concrete, lines: lines + [reason], methods }
  }

  keywords: [Text]? = if request.keywords.is_empty() { none } else { request.keywords[..] }
  var verdict = Verdict.sound
  for name in methods {
    subject = Subject { program, order, name }
    checked = chain.check(subject, keywords)
    verdict = verdict.worse(checked.verdict)
    if checked.verdict is :broken or not request.problems_only {
      lines.append(chain_text.lines(subject, checked))
    }
  }

  Explanation { status: status_of(verdict), lines, methods }
}

fn summary(statuses: [Status]) -> Text {
  counts = Status.all.filter_map(status => {
    count = statuses.count(each => each == status)
    if count == 0 { none } else { "{count.with_commas()} {status.words}" }
  })

  total = statuses.size.with_noun("class", "classes")
  if counts.is_empty() { "{total}\n" } else { "{total}: {counts.join(", ")}\n" }
}

pub fn Report.of(program: Program, request: Request) -> Report {
  var text = "", verdict = Verdict.sound, statuses = List<Status>()
  var classes_left = Set.of(request.classes), methods_left = Set.of(request.methods)
  for class, each in program.classes {
    if program.is_built_in(class) or program.is_unknown(class) { continue }
    if not request.classes.is_empty() and not request.classes.has(each.name) { continue }
    classes_left.retain(name => name != each.name)
    Explanation { status, lines, methods } = explain(program, class, request) else continue
    methods_left.retain(name => not methods.has(name))
    statuses.push(status)
    if status.verdict is some(own) { verdict = verdict.worse(own) }
    if request.problems_only and status.verdict != :broken { continue }

    // File names and the text of a base could hold escapes for the terminal.
    heading = lineage_text.name_and_place(program, class)
    text.add("{printf.replace_control_chars(heading)}: {status.words}\n")
    for line in lines { text.add("  {printf.replace_control_chars(line)}\n") }
    text.add("\n")
  }

  text.add(summary(statuses))
  unmatched = classes_left.map(name => "no class is named {name}")
    + methods_left.map(name => "no method named {name} was found")
  Report { text, verdict, unmatched }
}
