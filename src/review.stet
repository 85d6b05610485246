// Looks over a finished run for what no single step shows: methods that never ran or ran twice,
// and keywords that didn't get where they were wanted.
import ./built_ins
import ./hierarchy
import ./members
import ./steps { Fault, Run, Step, ends_at, is_accounted_for }
import ./subject { Subject }
import ./wrappers

// A class in the order that has its own version of the method.
pub data Definer {
  class: Size,
  line: Int,
  is_empty: Bool,
  is_decorated: Bool,
  is_dataclass_init: Bool,
  is_certain: Bool,
}

pub type Absence =
  | skipped
  | perhaps_skipped  // Code that couldn't be followed, or wasn't read, may call it.
  | perhaps_needed   // Its body is empty, but a decorator may give it something to do.
  | overridden
  | replaced        // An __init__ that ran has a comment that says so.
  | nothing_to_run  // It's empty, or it's a built-in's that the object works without.

pub data NotRun { definer: Definer, absence: Absence }

pub data Reviewed { run: Run, not_run: List<NotRun> }

pub spec fn has_run(steps: [Step], class: Size) -> Bool {
  any step in steps { step.class == class }
}

pub spec fn has_no_repeats(steps: [Step]) -> Bool {
  every j in 0..steps.size {
    steps[j].is_empty or every i in 0..j { steps[i].class != steps[j].class }
  }
}

pub spec fn is_used(steps: [Step], keyword: Text) -> Bool {
  any step in steps { step.taken.has(keyword) or step.read.has(keyword) }
}

// A dataclass that inherits from this one has run the __init__ that was written for it.
pub spec fn has_stand_in(subject: Subject, steps: [Step], class: Size) -> Bool {
  any step in steps {
    members.member(subject.program, step.class, subject.name)?.is_dataclass_init == true
      and hierarchy.order_of(subject.program.hierarchy.lineages, step.class).has(class)
  }
}

// The class's method is among the steps and has the comment.
pub spec fn has_run_with_comment(subject: Subject, steps: [Step], class: Size) -> Bool {
  has_run(steps, class)
    and members.member(subject.program, class, subject.name)?.method?.says_replaces == true
}

// An __init__ with the comment has run, and its class inherits this one's setup.
pub spec fn is_above_a_comment(subject: Subject, steps: [Step], class: Size) -> Bool {
  any heir in subject.order {
    has_run_with_comment(subject, steps, heir)
      and built_ins.is_heir_to_setup(subject.program, heir, class)
  }
}

pub spec fn is_seen_to(subject: Subject, steps: [Step], definer: Definer) -> Bool {
  has_run(steps, definer.class)
    or (definer.is_empty and not definer.is_decorated)
    or is_spared(subject, steps, definer.class)
    or (definer.is_dataclass_init and has_stand_in(subject, steps, definer.class))
    or is_above_a_comment(subject, steps, definer.class)
}

// If it's my method and does anything, it ran or was stood in for, or else it's marked.
pub spec fn is_run_or_marked(subject: Subject, path: Reviewed, definer: Definer) -> Bool {
  subject.program.is_built_in(definer.class)
    or definer.is_empty
    or has_run(path.run.steps, definer.class)
    or (definer.is_dataclass_init and has_stand_in(subject, path.run.steps, definer.class))
    or any each in path.not_run {
      each.definer == definer and each.absence is :skipped | :perhaps_skipped | :replaced
    }
}

pub spec fn replaces_only_by_comment(subject: Subject, path: Reviewed) -> Bool {
  every each in path.not_run {
    if each.absence is :replaced {
      subject.name == "__init__" and is_above_a_comment(subject, path.run.steps, each.definer.class)
    }
  }
}

// A review only adds faults.
pub spec fn is_review_of(before: Step, after: Step) -> Bool {
  after == Step { ..before, faults: after.faults }
    and every fault in before.faults { after.faults.has(fault) }
}

pub fn definers(subject: Subject) -> List<Definer> {
  // No class that has the method is left out, or wrongly excused.
  claim every class in subject.classes() {
    if members.member(subject.program, class, subject.name) is some(member) {
      any definer in result {
        definer.class == class
          and definer.is_dataclass_init == member.is_dataclass_init
          and (not definer.is_empty or member.method?.is_empty == true)
          and if member.method is some(method) {
            definer.is_decorated or every each in method.decorators {
              wrappers.is_harmless(subject.program, class, each)
            }
          }
      }
    }
  }

  subject.classes().filter_map(class => {
    member = try members.member(subject.program, class, subject.name)
    is_empty = member.method?.is_empty == true
    is_decorated = member.method is some(method)
      and not method.decorators.all(each => wrappers.is_harmless(subject.program, class, each))
    Definer {
      class,
      line: member.line,
      is_empty,
      is_decorated,
      is_dataclass_init: member.is_dataclass_init,
      is_certain: member.is_certain,
    }
  })
}

// A method may replace its own ancestors', or choose among them. One that only calls its parent on
// some paths has thought about what follows it, so it may cut off any class.
fn overrides(subject: Subject, step: Step, class: Size) -> Bool {
  if step.hands_on { return false }
  if subject.program.hierarchy.inherits(step.class, class) { return true }
  method = members.member(subject.program, step.class, subject.name)?.method else return false
  step.calls_made == 0 and method.parent_uses.any(use => use.name == subject.name)
}

// A dataclass's __init__ sets the fields of the dataclasses that it inherits from.
fn sets_fields_of(subject: Subject, step: Step, class: Size) -> Bool {
  members.member(subject.program, step.class, subject.name)?.is_dataclass_init == true
    and subject.program.hierarchy.inherits(step.class, class)
}

// Whether it's a built-in whose method needn't run. Of those that need their setup any one will do,
// so if none ran, just the first is missed.
pub fn is_spared(subject: Subject, steps: [Step], class: Size) -> Bool {
  claim if result { subject.program.is_built_in(class) }

  program = subject.program
  if not program.is_built_in(class) { return false }
  if not (subject.is_setup() and built_ins.needs_setup(program, class)) { return true }
  needy = subject.classes().filter(each => {
    built_ins.needs_setup(program, each) and members.member(program, each, subject.name) is not none
  })

  needy.first() != class or steps.any(step => needy.has(step.class))
}

// Returns the step of the nearest class before this one in the order that did run.
pub fn step_to_blame(subject: Subject, steps: [Step], class: Size) -> Size {
  position = subject.order.find(class) else panic("a definer is in the order")
  for earlier in reverse subject.order[..position] {
    if steps.find_where(step => step.class == earlier) is some(at) { return at }
  }

  panic("the first definer always runs")
}

// Returns the classes in the order whose __init__ ran, and has the comment.
fn commented_classes(subject: Subject, steps: [Step]) -> List<Size> {
  claim every class in result {
    subject.name == "__init__"
      and subject.order.has(class)
      and has_run_with_comment(subject, steps, class)
  }

  if not subject.is_setup() { return [] }
  steps.map(step => step.class).filter(class => {
    members.member(subject.program, class, subject.name)?.method?.says_replaces == true
      and subject.order.has(class)
  })
}

// Returns the classes of the steps that led to this one.
fn callers(steps: [Step], at: Size) -> List<Size> {
  var classes = List<Size>(), called = at
  while steps[called].caller is some(caller) {
    classes.push(steps[caller].class)
    called = caller
  }

  classes
}

// A comment only speaks for what its class inherits, since it can't know of a sibling's setup. If
// its __init__ leads to the step that's to blame, that has to be a parent with no say of its own.
fn is_replaced(subject: Subject, steps: [Step], commented: [Size], class: Size) -> Bool {
  claim if result {
    any heir in commented { built_ins.is_heir_to_setup(subject.program, heir, class) }
  }

  if commented.is_empty() { return false }
  program = subject.program
  at = step_to_blame(subject, steps, class)
  blamed = steps[at].class
  has_own_say = built_ins.inherits_setup(program, blamed, class)

  // This only saves time.
  if has_own_say and commented.has(blamed) { return true }

  leaders = callers(steps, at)
  commented.any(each => {
    built_ins.inherits_setup(program, each, class)
      and (not leaders.has(each) or (program.hierarchy.inherits(each, blamed) and not has_own_say))
  })
}

fn absence(subject: Subject, steps: [Step], commented: [Size], definer: Definer) -> Absence {
  if definer.is_empty and not definer.is_decorated { return :nothing_to_run }
  if is_spared(subject, steps, definer.class) { return :nothing_to_run }
  if definer.is_dataclass_init and steps.any(step => sets_fields_of(subject, step, definer.class)) {
    return :overridden
  }

  if steps.any(step => step.doubts.any(doubt => doubt.may_hide_calls())) { return :perhaps_skipped }
  is_overridden =
    not subject.is_setup() and steps.any(step => overrides(subject, step, definer.class))
  if is_overridden { return :overridden }

  // The first test only saves time.
  is_unsure = steps.any(step => subject.may_come_later(step.class))
    and subject.may_come_later(steps[step_to_blame(subject, steps, definer.class)].class)
  if not is_unsure and is_replaced(subject, steps, commented, definer.class) { return :replaced }
  if definer.is_empty { return :perhaps_needed }
  if is_unsure or not definer.is_certain { :perhaps_skipped } else { :skipped }
}

// Returns the keywords that end in this step's **kwargs, if nobody used them or somebody needed
// them.
fn dropped(subject: Subject, run: Run, at: Size, used_elsewhere: [Text]) -> List<Fault> {
  steps = run.steps
  step = steps[at]
  is_override = step.calls_made == 0 and not subject.is_setup()
  if is_override or not step.doubts.is_empty() { return [] }

  step.unspent.filter_map(keyword => {
    // A value that the chain gives the same name doesn't make up for the first caller's.
    was_used = steps.any(other => other.makes_use_of(keyword))
      and (run.used.has(keyword) or not steps[0].received.keywords.has(keyword))
    is_wanted = steps[at + 1..].any(later => later.defaulted.has(keyword))
    is_lost = not (was_used or used_elsewhere.has(keyword))
    if is_wanted or is_lost { Fault.dropped(keyword) } else { none }
  })
}

// Returns the last step on the way here that had the keyword, if it used it and kept it.
fn keeper(steps: [Step], at: Size, keyword: Text) -> Size? {
  var called = at
  while not (steps[called].received.keywords.has(keyword) or steps[called].received.is_open) {
    caller = try steps[called].caller
    if steps[caller].makes_use_of(keyword) { return caller }
    called = caller
  }

  none
}

// A class may hold a keyword back from its own ancestors, but it can't know of a sibling's needs.
fn intercepted(subject: Subject, steps: [Step], at: Size) -> List<Fault> {
  steps[at].defaulted.filter_map(keyword => {
    by = try keeper(steps, at, keyword)
    is_deliberate = subject.program.hierarchy.inherits(steps[by].class, steps[at].class)
    if is_deliberate { none } else { Fault.intercepted(keyword, by) }
  })
}

fn repeated(steps: [Step], at: Size) -> List<Fault> {
  step = steps[at]
  first = steps[..at].find_where(earlier => earlier.class == step.class) else return []
  is_marked = step.faults.any(fault => fault is :endless(_))
  if step.is_empty or is_marked { [] } else { [:repeated(first)] }
}

fn reviewed_step(subject: Subject, run: Run, at: Size, used_elsewhere: [Text]) -> Step {
  claim is_review_of(run.steps[at], result)
  claim if subject.name == "__init__"
      and not run.raises
      and result.faults.is_empty()
      and result.doubts.is_empty() {
    every keyword in result.unspent { is_used(run.steps, keyword) or used_elsewhere.has(keyword) }
  }

  claim if result.faults.is_empty() and not result.is_empty {
    every i in 0..at { run.steps[i].class != result.class }
  }

  step = run.steps[at]

  // A run that raises was never going to use all of its keywords.
  lost = if run.raises { List<Fault>() } else { dropped(subject, run, at, used_elsewhere) }
  faults = repeated(run.steps, at) + step.faults + intercepted(subject, run.steps, at) + lost
  Step { ..step, faults }
}

pub fn review(subject: Subject, definers: [Definer], run: Run, used_elsewhere: [Text]) -> Reviewed {
  claim result.run.raises == run.raises and result.run.forks == run.forks
  claim result.run.steps.size == run.steps.size
  claim every at, step in run.steps { is_review_of(step, result.run.steps[at]) }
  claim if not result.has_fault() { has_no_repeats(result.run.steps) }
  claim if subject.name == "__init__"
      and not (run.raises or result.has_fault() or result.has_doubt()) {
    every definer in definers { is_seen_to(subject, result.run.steps, definer) }
  }

  claim if subject.name == "__init__" and not run.raises {
    every definer in definers { is_run_or_marked(subject, result, definer) }
  }

  claim replaces_only_by_comment(subject, result)

  // A keyword may only be left in **kwargs if some method used it.
  claim if subject.name == "__init__"
      and not (run.raises or result.has_fault() or result.has_doubt()) {
    every step in run.steps {
      every keyword in step.unspent { is_used(run.steps, keyword) or used_elsewhere.has(keyword) }
    }
  }

  steps =
    List.filled_by(run.steps.size, at => reviewed_step(subject, run, Size(at), used_elsewhere))
  absent = definers.filter(
    definer => not run.raises and not steps.any(step => step.class == definer.class)
  )
  commented = commented_classes(subject, steps)
  not_run =
    absent.map(definer => NotRun { definer, absence: absence(subject, steps, commented, definer) })
  Reviewed { run: Run { ..run, steps }, not_run }
}

pub fn Reviewed.has_fault(self) -> Bool {
  @run.steps.any(step => not step.faults.is_empty())
    or @not_run.any(each => each.absence is :skipped)
}

pub fn Reviewed.has_doubt(self) -> Bool {
  @run.steps.any(step => not step.doubts.is_empty())
    or @not_run.any(each => each.absence is :perhaps_skipped | :perhaps_needed)
}
