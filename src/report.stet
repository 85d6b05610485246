// Gives each class its status, and puts the report together.
import printf
import ./built_ins
import ./chain { Verdict }
import ./chain_text
import ./conflicts
import ./construction
import ./hierarchy { has_order, order_of }
import ./lineage_text
import ./members
import ./plan { Plan, Request, methods_to_check, plans_for }
import ./program { Program }
import ./statement
import ./trace { accepts }

// A status that has no verdict is for a class whose chains weren't checked.
table Status         | words: Str           | verdict: Verdict? | is_problem: Bool {
  sound              | "sound"              | :sound            | false
  unsure             | "unsure"             | :unsure           | false
  broken             | "broken"             | :broken           | true
  impossible         | "impossible"         | :broken           | true
  perhaps_impossible | "perhaps impossible" | :unsure           | true
  not_concrete       | "not concrete"       | none              | false
}

table status_of(verdict: Verdict) -> Status {
  :sound  => :sound
  :unsure => :unsure
  :broken => :broken
}

data Explanation { class: Size, status: Status, lines: List<Text>, methods: List<Text> = [] }

// `unmatched` has a message for each class or method that was asked for and not found.
pub data Report { text: Text, verdict: Verdict, unmatched: List<Text> }

// Returns why the class isn't meant to have objects of its own, or none if it's concrete.
fn why_not_concrete(program: Program, class: Size, order: [Size]) -> Text? {
  abstract = members.abstract_methods(program, order)
  if not abstract.is_empty() { return "it leaves {abstract.join(", ")} abstract" }
  if program.is_protocol(class) { return "it's a protocol" }
  if program.classes[class].name.ends_with("Mixin") { "it's named as a mixin" } else { none }
}

// Returns none if the class has an order, and Python can combine the built-ins in it.
fn refusal(program: Program, class: Size) -> Status? {
  if program.hierarchy.order(class) is none {
    return if conflicts.is_impossible(program, class) { :impossible } else { :perhaps_impossible }
  }

  if built_ins.clash(program, class) is none { return none }
  if conflicts.is_sure_to_clash(program, class) { :impossible } else { :perhaps_impossible }
}

spec fn has_conflict(program: Program, class: Size) -> Bool {
  not has_order(program.hierarchy.lineages, class) or built_ins.clash(program, class) is not none
}

// The status is that of the worst chain along the class's whole order. `problems_only` has no say.
spec fn is_fair(program: Program, request: Request, class: Size, status: Status) -> Bool {
  opaque
  order = order_of(program.hierarchy.lineages, class)
  if not has_order(program.hierarchy.lineages, class) {
    status
      == if conflicts.is_impossible(program, class) {
        Status.impossible
      } else {
        :perhaps_impossible
      }
  } else if built_ins.clash(program, class) is not none {
    status
      == if conflicts.is_sure_to_clash(program, class) {
        Status.impossible
      } else {
        :perhaps_impossible
      }
  } else if request.classes.is_empty() and why_not_concrete(program, class, order) is not none {
    status is :not_concrete
  } else {
    plans = plans_for(program, order, request)
    is_broken = any each in plans { each.check(program, order).verdict is :broken }
    is_sound = every each in plans { each.check(program, order).verdict is :sound }
    status == if is_broken { Status.broken } else if is_sound { :sound } else { :unsure }
  }
}

spec fn shows_if_broken(lines: [Text], program: Program, order: [Size], planned: Plan) -> Bool {
  checked = planned.check(program, order)
  checked.verdict is not :broken
    or every line in chain_text.lines(planned.subject(program, order), checked) { lines.has(line) }
}

// Returns none if the class has none of the methods that were asked for.
fn explain(program: Program, class: Size, request: Request) -> Explanation? {
  claim if result is some(explanation) {
    explanation.class == class and is_fair(program, request, class, explanation.status)
  }

  // A class that no call can make is never sound.
  claim if result is some(explanation) and explanation.status is :sound {
    spec order = order_of(program.hierarchy.lineages, class)
    if construction.is_followed(methods_to_check(program, order, request))
        and construction.has_both(program, order) {
      construction.can_be_made(program, order)
    }
  }

  // Nor is one whose statement is refused.
  claim if result is some(explanation)
      and explanation.status is :sound
      and request.methods.is_empty() {
    statement.is_accepted(program, order_of(program.hierarchy.lineages, class))
  }

  // Nor is one with two built-ins that Python can't combine.
  claim if result is some(explanation) and explanation.status is :sound {
    built_ins.can_all_combine(program, order_of(program.hierarchy.lineages, class))
  }

  // A broken chain is always shown.
  claim if result is some(explanation) and explanation.status is :broken {
    spec order = order_of(program.hierarchy.lineages, class)
    every each in plans_for(program, order, request) {
      shows_if_broken(explanation.lines, program, order, each)
    }
  }

  // So is the reason that a class has no order, or the built-ins that clash in it.
  claim not has_conflict(program, class) or result?.lines == lineage_text.lines(program, class)

  claim (result is none) == has_nothing_to_check(program, request, class)

  var lines = lineage_text.lines(program, class)
  if refusal(program, class) is some(status) { return Explanation { class, status, lines } }

  order = program.hierarchy.order(class) else panic("a class with no order is refused")
  methods = methods_to_check(program, order, request)
  if methods.is_empty() { return none }
  if request.classes.is_empty() and why_not_concrete(program, class, order) is some(reason) {
    return Explanation { class, status: :not_concrete, lines: lines + [reason], methods }
  }

  plans = plans_for(program, order, request)
  var verdict = Verdict.sound
  for at, planned in plans {
    invariant (verdict is :broken)
      == any each in plans[..at] { each.check(program, order).verdict is :broken }

    invariant (verdict is :sound)
      == every each in plans[..at] { each.check(program, order).verdict is :sound }

    invariant every each in plans[..at] { shows_if_broken(lines, program, order, each) }

    invariant verdict is not :sound or every each in plans[..at] {
      if each.call is some(call) { accepts(each.subject(program, order), call) }
    }

    checked = planned.check(program, order)
    verdict = verdict.worse(checked.verdict)
    if checked.verdict is :broken or not request.problems_only {
      lines.append(chain_text.lines(planned.subject(program, order), checked))
    }
  }

  Explanation { class, status: status_of(verdict), lines, methods }
}

spec fn has_nothing_to_check(program: Program, request: Request, class: Size) -> Bool {
  opaque
  not has_conflict(program, class)
    and methods_to_check(program, order_of(program.hierarchy.lineages, class), request).is_empty()
}

spec fn is_due(program: Program, request: Request, class: Size) -> Bool {
  request.asks_about(program, class) and not has_nothing_to_check(program, request, class)
}

fn explain_all(program: Program, request: Request) -> List<Explanation> {
  claim every each in result { is_fair(program, request, each.class, each.status) }

  // Each class that has something to check is explained once.
  claim every class in 0..program.classes.size {
    result.count(each => each.class == class) == if is_due(program, request, class) { 1 } else { 0 }
  }

  var explanations = List<Explanation>()
  for class in 0..program.classes.size {
    invariant every other in 0..program.classes.size {
      explanations.count(each => each.class == other)
        == if other < class and is_due(program, request, other) { 1 } else { 0 }
    }

    if request.asks_about(program, class) and explain(program, class, request) is some(found) {
      explanations.push(found)
    }
  }

  explanations
}

fn worst(explanations: [Explanation]) -> Verdict {
  claim (result is :broken) == any each in explanations { each.status is :broken | :impossible }
  claim (result is :sound) == every each in explanations { each.status is :sound | :not_concrete }

  var verdict = Verdict.sound
  for each in explanations {
    if each.status.verdict is some(own) { verdict = verdict.worse(own) }
  }

  verdict
}

// File names and the text of a base could hold escapes for the terminal.
fn heading(program: Program, class: Size, status: Status) -> Text {
  "{printf.replace_control_chars(lineage_text.name_and_place(program, class))}: {status.words}\n"
}

fn printed_line(line: Str) -> Text { "  {printf.replace_control_chars(line)}\n" }

fn section(program: Program, explanation: Explanation) -> Text {
  claim result.starts_with(heading(program, explanation.class, explanation.status))
  claim every line in explanation.lines { result.contains(printed_line(line)) }

  lines = explanation.lines.map(line => printed_line(line))
  heading(program, explanation.class, explanation.status) + lines.join("") + "\n"
}

fn tally(count: Int, status: Status) -> Text { "{count.with_commas()} {status.words}" }

fn tallies(explanations: [Explanation]) -> List<Text> {
  claim every status: Status {
    spec count = explanations.count(each => each.status == status)
    count == 0 or result.has(tally(count, status))
  }

  claim every text in result {
    any status: Status {
      text == tally(explanations.count(each => each.status == status), status)
    }
  }

  Status.all.filter_map(status => {
    count = explanations.count(each => each.status == status)
    if count == 0 { none } else { tally(count, status) }
  })
}

fn summary(explanations: [Explanation]) -> Text {
  claim every each in tallies(explanations) { result.contains(each) }

  counts = tallies(explanations)
  total = explanations.size.with_noun("class", "classes")
  if counts.is_empty() { "{total}\n" } else { "{total}: {counts.join(", ")}\n" }
}

fn text_of(program: Program, explanations: [Explanation], problems_only: Bool) -> Text {
  claim result.ends_with(summary(explanations))
  claim every each in explanations {
    if each.status is :broken | :impossible | :perhaps_impossible or not problems_only {
      result.contains(section(program, each))
    }
  }

  shown = explanations.filter(each => each.status.is_problem or not problems_only)
  shown.map(each => section(program, each)).join("") + summary(explanations)
}

fn unmatched(program: Program, request: Request, explanations: [Explanation]) -> List<Text> {
  var classes_left = Set.of(request.classes), methods_left = Set.of(request.methods)
  for class, each in program.classes {
    if request.asks_about(program, class) { classes_left.retain(name => name != each.name) }
  }

  for each in explanations { methods_left.retain(name => not each.methods.has(name)) }
  classes_left.map(name => "no class is named {name}")
    + methods_left.map(name => "no method named {name} was found")
}

pub fn Report.of(program: Program, request: Request) -> Report {
  claim result.verdict == worst(explain_all(program, request))
  claim result.text == text_of(program, explain_all(program, request), request.problems_only)

  // No conflict is ever left out, whatever its class's status is.
  claim every each in explain_all(program, request) {
    not has_conflict(program, each.class) or result.text.contains(section(program, each))
  }

  explanations = explain_all(program, request)
  Report {
    text: text_of(program, explanations, request.problems_only),
    verdict: worst(explanations),
    unmatched: unmatched(program, request, explanations),
  }
}
