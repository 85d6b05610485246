// Words a chain: the methods that run, in order, with each thing that goes wrong marked.
import ./chain { Caveat, Chain }
import ./lineage_text { place }
import ./methods { Obscurity }
import ./program { Program }
import ./review { Absence, NotRun, Reviewed }
import ./steps { Doubt, Fault, Misfit, Shield, Step }
import ./subject { Subject }
import ./trace { max_paths, max_steps }

fn fault_text(fault: Fault) -> Text {
  match fault {
    :repeated(step) => "REPEATED: it already ran at step {step + 1}"
    :endless(step) => "REPEATED: it's still running from step {step + 1}, so this may never end"
    :unexpected(keyword) => "LEFTOVER: it doesn't accept {keyword}"
    :dropped(keyword) => "LEFTOVER: {keyword} is dropped here"
    :doubled(keyword) => "WRONG ARGUMENTS: {keyword} is given twice"
    :missing(name) => "WRONG ARGUMENTS: {name} is missing"
    :too_many_positional(count) => "WRONG ARGUMENTS: {count} too many by position"
    :absent_keyword(keyword) => "WRONG ARGUMENTS: {keyword} isn't in its keywords"
    :intercepted(keyword, step) => {
      "WRONG ARGUMENTS: {keyword} falls back on its default, because step {step + 1} kept it"
    }
    :no_parent_method(line) => "BAD CALL: line {line} calls a parent's method that doesn't exist"
    :not_an_ancestor(line) => "BAD CALL: line {line} gives super a class that isn't in the order"
  }
}

table obscurity_text(obscurity: Obscurity) -> Str {
  :indirect_super => "uses super other than to call the parent directly"
  :nested_call    => "calls a parent from a nested function or a comprehension"
  :call_in_loop   => "calls a parent in a loop"
  :call_in_try    => "has a parent call that depends on an exception"
  :calls_itself   => "uses this same method on self"
  :other_class    => "doesn't pass its own class to __new__"
  :stale_class    => "uses a bare super() with slots=True, which fails before Python 3.14"
  :too_deep       => "has branches that nest too deeply to follow"
  :mention(_)     => "uses a parent's method other than to call it on self"
}

fn misfit_text(misfit: Misfit) -> Text {
  match misfit {
    :unexpected(keyword) => "it doesn't accept {keyword}"
    :missing(name) => "{name} is missing"
    :too_many_positional(count) => "it doesn't accept {count} by position"
  }
}

table shield_text(shield: Shield) -> Str {
  :decorator    => "a decorator may add an __init__ that does"
  :unknown_base => "an unknown base may really come before it"
}

fn doubt_text(doubt: Doubt) -> Text {
  match doubt {
    :unknown_base => "what it does can't be seen"
    :not_plainly_defined => "it isn't a plain method definition"
    :decorated(decorator) => "@{decorator} may change it"
    :obscure(line, obscurity) => "line {line} {obscurity_text(obscurity)}"
    :unknown_target(line) => "line {line} calls a class that can't be identified"
    :wrapped_target(line, wrapper) => "{wrapper} may change the class that line {line} calls"
    :unseen_arguments(line) => "line {line} passes arguments that can't be seen"
    :unseen_keyword(keyword) => "{keyword} may not be in its keywords"
    :side_door(helper) => "it may also call a parent through {helper}"
    :caught(line) => "it may carry on after an exception cuts the call at line {line} short"
    :not_started(:coroutine) => "it only runs if it's awaited, which wasn't seen"
    :not_started(_) => "it only runs if it's iterated, which wasn't seen"
    :unsafe_new => "Python may refuse to make a built-in exception or container this way"
    :too_many_steps => "only the first {max_steps} steps were followed"
    :perhaps_refused(misfit, shield) => "{misfit_text(misfit)}, but {shield_text(shield)}"
  }
}

fn caveat_text(program: Program, caveat: Caveat) -> Text {
  match caveat {
    :unknown_base(class) => "the source of {program.classes[class].name} wasn't read"
    :class_wrapper(class, wrapper) => "{wrapper} may change {program.classes[class].name}"
    :slots(class, built_in) => "the __slots__ of {program.classes[class].name} may clash with {program.classes[built_in].name}"
    :moved_setup => "a written __new__ moves OSError's setup out of __init__"
    :new_calls_init(class) =>
      "{program.classes[class].name}.__new__ calls an __init__, so the setup may run twice"
    :new_returns_nothing(class) =>
      "{program.classes[class].name}.__new__ doesn't return its object, so the setup may never run"
    :unseen_keywords => "it's given keywords that can't be seen"
    :too_many_paths => "only the first {max_paths} paths were followed"
    :always_raises => "every path raises an exception"
  }
}

fn title(subject: Subject, class: Size, line: Int?) -> Text {
  origin = if line is some(number) { place(subject.program, class, number) } else { "unknown" }
  "{subject.program.classes[class].name}.{subject.name} ({origin})"
}

fn step_line(subject: Subject, at: Size, step: Step) -> Text {
  var parts = List<Text>()
  if step.caller is some(caller) and caller + 1 != at { parts.push("called by step {caller + 1}") }
  reads = if step.doubts.any(doubt => doubt is :unknown_base | :not_plainly_defined) {
    "gets"
  } else {
    "reads"
  }

  if not step.taken.is_empty() { parts.push("takes {step.taken.join(", ")}") }
  if not step.read.is_empty() { parts.push("{reads} {step.read.join(", ")}") }
  if not step.passed.is_empty() { parts.push("passes on {step.passed.join(", ")}") }
  "{at + 1}. {title(subject, step.class, step.line)} {parts.join("; ")}".trim_end()
}

fn mark_line(mark: Str) -> Text { "     {mark}" }

fn step_marks(step: Step) -> List<Text> {
  claim every fault in step.faults { result.has(mark_line(fault_text(fault))) }

  step.faults.map(fault => mark_line(fault_text(fault)))
    + step.doubts.map(doubt => mark_line("UNSURE: {doubt_text(doubt)}"))
}

fn skip_reason(subject: Subject, steps: [Step], class: Size) -> Text {
  at = review.step_to_blame(subject, steps, class)
  cause = if steps[at].calls_made == 0 { "calls no parent" } else { "calls past it" }
  "step {at + 1} {cause}"
}

fn absence_line(subject: Subject, steps: [Step], not_run: NotRun) -> Text? {
  class = not_run.definer.class
  mark = match not_run.absence {
    :skipped => "SKIPPED: {skip_reason(subject, steps, class)}"
    :perhaps_skipped => "UNSURE: it may be skipped"
    :perhaps_needed => "UNSURE: it's skipped, and its decorator may give it something to do"
    :overridden => "is overridden"
    :replaced => "is replaced on purpose"
    :nothing_to_run => return none
  }

  "-  {title(subject, class, not_run.definer.line)} {mark}"
}

fn path_lines(subject: Subject, path: Reviewed) -> List<Text> {
  claim every step in path.run.steps {
    every fault in step.faults { result.has(mark_line(fault_text(fault))) }
  }

  claim every each in path.not_run {
    if each.absence is :skipped | :perhaps_skipped | :replaced {
      absence_line(subject, path.run.steps, each) is some(line) and result.has(line)
    }
  }

  var lines = List<Text>()
  for at, step in path.run.steps {
    invariant every earlier in path.run.steps[..at] {
      every fault in earlier.faults { lines.has(mark_line(fault_text(fault))) }
    }

    lines.push(step_line(subject, Size(at), step))
    lines.append(step_marks(step))
  }

  if path.run.raises { lines.push("-  an exception is raised") }
  lines + path.not_run.filter_map(each => absence_line(subject, path.run.steps, each))
}

// A repeat is the same finding on every path, whichever step it repeats.
type Finding = repeat | fault(Fault) | doubt(Doubt) | absent(Absence)

// Returns each thing that's marked on the path, with the class that it's about.
fn findings(path: Reviewed) -> List<(Size, Finding)> {
  claim every step in path.run.steps {
    every fault in step.faults {
      result.has((step.class, if fault is :repeated(_) { Finding.repeat } else { :fault(fault) }))
    }
  }

  claim every each in path.not_run {
    if each.absence is :skipped | :perhaps_skipped | :replaced {
      result.has((each.definer.class, :absent(each.absence)))
    }
  }

  // Nothing is made up, which would let one path hide another's mark.
  claim every entry in result {
    match entry.1 {
      :fault(fault) => any step in path.run.steps {
        step.class == entry.0 and step.faults.has(fault)
      }
      :repeat => any step in path.run.steps {
        step.class == entry.0 and any fault in step.faults { fault is :repeated(_) }
      }
      :doubt(doubt) => any step in path.run.steps {
        step.class == entry.0 and step.doubts.has(doubt)
      }
      :absent(absence) => any each in path.not_run {
        each.definer.class == entry.0 and each.absence == absence
      }
    }
  }

  var found = List<(Size, Finding)>()
  for step in path.run.steps {
    for fault in step.faults {
      found.push((step.class, if fault is :repeated(_) { :repeat } else { :fault(fault) }))
    }

    for doubt in step.doubts { found.push((step.class, :doubt(doubt))) }
  }

  for each in path.not_run {
    if each.absence is :skipped | :perhaps_skipped | :perhaps_needed | :replaced {
      found.push((each.definer.class, :absent(each.absence)))
    }
  }

  found
}

// Returns the longest path that finishes, and each other that has something new to mark.
fn paths_to_show(paths: [Reviewed]) -> List<Reviewed> {
  claim every path in result { paths.has(path) }
  claim every path in paths {
    every finding in findings(path) {
      any other in result { findings(other).has(finding) }
    }
  }

  var shown = List<Reviewed>(), seen = Set<(Size, Finding)>()
  sorted = paths.sorted_by(path => (path.run.raises, -path.run.steps.size))
  for at, path in sorted {
    invariant every finding in seen {
      any other in shown { findings(other).has(finding) }
    }

    invariant every earlier in sorted[..at] {
      every finding in findings(earlier) { seen.has(finding) }
    }

    found = findings(path)
    if shown.is_empty() or found.any(finding => not seen.has(finding)) { shown.push(path) }
    seen.extend(found)
  }

  shown
}

fn path_heading(program: Program, path: Reviewed) -> Text {
  conditions = path.run.choices.map(choice => {
    verb = if choice.is_taken { "is" } else { "isn't" }
    "the branch at {place(program, choice.class, choice.line)} {verb} taken"
  })

  if conditions.is_empty() { "on one path:" } else { "if {conditions.join(" and ")}:" }
}

// A path's lines go under its heading, if it has one.
fn indented(chain: Chain, line: Str) -> Text {
  if chain.paths.size > 1 { "    {line}" } else { "  {line}" }
}

pub fn lines(subject: Subject, chain: Chain) -> List<Text> {
  claim every path in paths_to_show(chain.paths) {
    every line in path_lines(subject, path) { result.has(indented(chain, line)) }
  }

  by_position: List<Text> = List.filled(chain.call.positional, "_")
  arguments = by_position + chain.call.keywords.map(name => "{name}=")
  class = subject.program.classes[subject.order[0]].name
  called = if subject.is_statement { "class {class}" } else { chain.name }
  var lines: List<Text> = ["{called}({arguments.join(", ")}): {chain.verdict.name}"]
  shown = paths_to_show(chain.paths)
  for at, path in shown {
    invariant every earlier in shown[..at] {
      every line in path_lines(subject, earlier) { lines.has(indented(chain, line)) }
    }

    if chain.paths.size > 1 { lines.push("  {path_heading(subject.program, path)}") }
    lines.append(path_lines(subject, path).map(line => indented(chain, line)))
  }

  others = chain.paths.size - shown.size
  if others > 0 {
    lines.push("  nothing more on {others.with_noun("other path", "other paths")}")
  }

  lines + chain.caveats.map(caveat => "  UNSURE: {caveat_text(subject.program, caveat)}")
}
