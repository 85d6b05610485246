// Follows a method's calls to its parents for one class and one set of arguments.
part proofs/trace

import ./arguments { Arguments, Fate }
import ./explorer { Explorer }
import ./members
import ./methods { Action, Call, Condition, Ending, Handling, Lookup, Method }
import ./parents { Reached }
import ./peeks
import ./program { Program }
import ./receipt { Receipt }
import ./steps { Choice, Doubt, Fault, Run, Shield, Step, ends_at, is_accounted_for, is_cut_off }
import ./subject { Subject }
import ./wrappers

// Python gives up at this depth by default, and stacked diamonds can double the steps at each
// level.
pub const max_steps = 1000

// Each independent branch doubles the number of paths.
pub const max_paths = 1024

// What became of the keywords, on any path. `wanted` has the first caller's that a method asked for
// by name, and `refused` those that one shut out. `supplied` has those that the chain fills in.
pub data Usage {
  wanted: Set<Text> = Set(),
  refused: Set<Text> = Set(),
  supplied: Set<Text> = Set(),
}

// Takes one of the first caller's keywords, as a method receives it.
fn Usage.note(edit self, method: Method, keyword: Text, fate: Fate) {
  match fate {
    :taken => @wanted.add(keyword)
    :collected => if method.peeks.keywords.has(keyword) { @wanted.add(keyword) }
    :unexpected | :doubled => @refused.add(keyword)
  }
}

pub data Trace { runs: List<Run>, usage: Usage, is_complete: Bool }

pub fn Trace.faults(self) -> List<Fault> {
  @runs.flat_map(run => run.steps.flat_map(step => step.faults))
}

pub fn Trace.always_raises(self) -> Bool { @runs.all(run => run.raises) }

// The class has a plain method, with no unfamiliar decorator and no parent call that's obscure.
pub spec fn is_in_plain_sight(subject: Subject, class: Size, is_empty: Bool) -> Bool {
  opaque
  members.member(subject.program, class, subject.name) returns _
    and members.member(subject.program, class, subject.name)?.method is some(method)
    and is_empty == method.is_empty
    and is_plain(subject.program, class, method)
}

pub spec fn is_plain(program: Program, class: Size, method: Method) -> Bool {
  (every each in method.decorators {
    wrappers.is_harmless(program, class, each) returns _
      and wrappers.is_harmless(program, class, each)
  }) and every each in method.obscurities { each.1 is :mention(_) }
}

// No keyword that the step received has gone missing, and it has a mark if it couldn't be followed.
pub spec fn is_told_in_full(subject: Subject, steps: [Step], at: Size) -> Bool {
  at < steps.size
    and (every keyword in steps[at].received.keywords { is_accounted_for(steps, at, keyword) })
    and (not steps[at].faults.is_empty()
      or not steps[at].doubts.is_empty()
      or is_in_plain_sight(subject, steps[at].class, steps[at].is_empty))
}

pub spec fn is_whole(subject: Subject, arguments: Arguments, steps: [Step]) -> Bool {
  steps.size > 0
    and steps[0].received == arguments
    and every at in 0..steps.size { is_told_in_full(subject, steps, at) }
}

pub spec fn is_trace_of(subject: Subject, arguments: Arguments, traced: Trace) -> Bool {
  (not traced.is_complete or explorer.cover_every_path(traced.runs))
    and every run in traced.runs { is_whole(subject, arguments, run.steps) }
}

// On no path does a method refuse an argument, or lack one.
pub spec fn accepts(subject: Subject, call: Arguments) -> Bool {
  opaque
  every run in trace(subject, call).runs {
    every step in run.steps {
      every fault in step.faults { not fault.is_refusal() }
    }
  }
}

// Follows every path. Some class in the order has to provide the method.
pub fn trace(subject: Subject, arguments: Arguments) -> Trace {
  claim is_trace_of(subject, arguments, result)
  claim result.is_complete or result.runs.size == max_paths

  first = parents.reach(subject, subject.classes())
    else panic("the caller checked that the method exists")
  side_doors = members.side_doors(subject.program, subject.order, subject.name)

  // Python neither awaits nor iterates what __init__ returns. Any other caller is taken to.
  handling: Handling = if subject.name == "__init__" { :starts(:plain) } else { :returns }
  var tracer = Tracer { subject, side_doors }
  while not tracer.explorer.is_complete and tracer.explorer.runs.size != max_paths {
    raises = tracer.enter(first, arguments, Set.of(arguments.keywords), handling) is :threw
    tracer.explorer.finish(Run { ..replace(edit tracer.run, Run {}), raises })
  }

  Tracer { explorer: explored, usage, .. } = take tracer
  Trace { is_complete: explored.is_complete, runs: explored.runs, usage }
}

type Tracer {
  subject: Subject,
  side_doors: Set<Text>,
  explorer: Explorer = Explorer.new(),
  run: Run = Run {},
  active: List<Size> = [],  // The steps that have started and not finished.
  usage: Usage = Usage {},
}

// A running method's *args and **kwargs. Each keyword says whether the first caller passed it.
type Frame {
  step: Size,
  extra_positional: Size,
  kwargs: Map<Text, Bool>,
  is_open: Bool,
  awaiting_peek: List<Text>,  // The keywords that aren't read until this path gets to a peek.
  handling: Handling,  // What becomes of its result. It's :returns if the first caller gets it.
}

// Returns none if the test could go either way.
fn Frame.meets(self, condition: Condition) -> Bool? {
  match condition {
    :has(keyword) | :lacks(keyword) => {
      has = if keyword is some(key) { @kwargs.has(key) } else { not @kwargs.is_empty() }
      if @is_open and not has { none } else { has == (condition is :has(_)) }
    }
    :all_of(parts) | :any_of(parts) => {
      decisive = condition is :any_of(_)
      answers = parts.map(part => @meets(part))
      if answers.has(decisive) { decisive } else if answers.has(none) { none } else { not decisive }
    }
    :unseen => none
  }
}

// Runs the class's method as a new step.
fn Tracer.enter(
  edit self,
  reached: Reached,
  arguments: Arguments,
  from_caller: Set<Text>,
  handling: Handling,
) -> Ending {
  claim identical(@subject, old @subject) and @explorer.runs == old @explorer.runs
  claim has_entered(@subject, old @run.steps, @run.steps, arguments)

  Reached { class, shield } = reached
  member = if parents.is_stranger(@subject, class) {
    none
  } else {
    members.member(@subject.program, class, @subject.name)
  }

  at = @run.steps.size
  @run.steps.push(Step { class, line: member?.line, caller: @active.last(), received: arguments })
  method = member?.method else {
    @run.steps[at].doubts.push(if member is none { :unknown_base } else { :not_plainly_defined })
    @run.steps[at].read = arguments.keywords
    @run.used.add_all(from_caller)
    @usage.wanted.add_all(from_caller)
    return :fell_through
  }

  if @active.first_where(step => @run.steps[step].class == class) is some(step) {
    @run.steps[at].faults.push(:endless(step))
    return :fell_through
  }

  @run.steps[at].is_empty = method.is_empty
  @run.steps[at].doubts = @doubts_about(class, method)
  if method.kind is not :plain and handling is :starts(kind) and kind != method.kind {
    @run.steps[at].doubts.push(:not_started(method.kind))
  }

  var frame = @receive(at, method, arguments, from_caller, handling, shield)
  @active.push(at)
  spec received = @run.steps
  ending = @perform(edit frame, peeks.actions_to_follow(method, frame.awaiting_peek))

  // The method's body has lost none of the keywords that it received.
  prove is_told_in_full(@subject, @run.steps, at)
  _ = @active.pop()
  if ending is :threw { :threw } else { :fell_through }
}

fn Tracer.doubts_about(self, class: Size, method: Method) -> List<Doubt> {
  claim if result.is_empty() { is_plain(@subject.program, class, method) }

  program = @subject.program
  var doubts = List<Doubt>()
  for decorator in method.decorators {
    if not wrappers.is_harmless(program, class, decorator) {
      doubts.push(:decorated(decorator.text))
    }
  }

  for (line, obscurity) in method.obscurities {
    is_unrelated = obscurity is :mention(owner)
      and not (program.class_named(class, owner) is some(named) and @subject.order.has(named))
    if not is_unrelated { doubts.push_unique(:obscure(line, obscurity)) }
  }

  for helper in method.helpers {
    if @side_doors.has(helper) { doubts.push(:side_door(helper)) }
  }

  is_objects_new =
    @subject.name == "__new__" and program.is_stub(class) and not program.is_built_in(class)
  if is_objects_new and @subject.order.any(each => program.is_built_in(each)) {
    doubts.push(:unsafe_new)
  }

  doubts
}

// Hands the arguments to the method's parameters, and the rest to its *args and **kwargs.
fn Tracer.receive(
  edit self,
  at: Size,
  method: Method,
  arguments: Arguments,
  from_caller: Set<Text>,
  handling: Handling,
  shield: Shield?,
) -> Frame {
  proved require at < @run.steps.size and @run.steps[at].unspent.is_empty()
  claim result.step == at and holds_unspent(result, @run.steps)
  claim only_adds_to(old @run.steps, @run.steps, at)
  claim every keyword in arguments.keywords { ends_at(@run.steps[at], keyword) }

  receipt = Receipt.of(@subject, @run.steps, method, arguments, shield)
  receipt.record(edit @run.steps[at], method.signature, arguments.keywords)
  @usage.supplied.extend(receipt.matched.by_position)

  var kwargs = Map<Text, Bool>(), awaiting_peek = List<Text>()
  for i, keyword in arguments.keywords {
    invariant every j in 0..i {
      receipt.matched.fates[j] is not :collected or kwargs.has(arguments.keywords[j])
    }

    fate = receipt.matched.fates[i]
    is_from_caller = from_caller.has(keyword)
    if fate is :collected { kwargs[keyword] = is_from_caller }
    if receipt.credits[i] is :own_path { awaiting_peek.push(keyword) }
    if is_from_caller {
      @usage.note(method, keyword, fate)
      if receipt.uses(i) { @run.used.add(keyword) }
    }
  }

  Frame {
    step: at,
    extra_positional: receipt.matched.extra_positional,
    kwargs,
    is_open: arguments.is_open,
    awaiting_peek,
    handling,
  }
}

fn Tracer.perform(edit self, edit frame: Frame, actions: [Action]) -> Ending {
  proved require holds_unspent(frame, @run.steps)
  claim identical(@subject, old @subject) and @explorer.runs == old @explorer.runs
  claim frame.step == old frame.step and holds_unspent(frame, @run.steps)
  claim advances(@subject, old @run.steps, @run.steps, frame.step)

  for action in actions {
    spec before = @run.steps
    ending = @perform_one(edit frame, action)
    proof advances_add_up(@subject, old @run.steps, before, @run.steps, frame.step)
    if ending is not :fell_through { return ending }
  }

  :fell_through
}

fn Tracer.perform_one(edit self, edit frame: Frame, action: Action) -> Ending {
  proved require holds_unspent(frame, @run.steps)
  claim identical(@subject, old @subject) and @explorer.runs == old @explorer.runs
  claim frame.step == old frame.step and holds_unspent(frame, @run.steps)
  claim advances(@subject, old @run.steps, @run.steps, frame.step)

  if peeks.is_idle(action, frame.awaiting_peek) { return :fell_through }
  match action {
    :call(call) => return @call_parent(frame, call)
    :look_up(lookup) => @look_up(edit frame, lookup)
    :peek(keyword) => @peek(edit frame, keyword)
    :put(keyword) => {
      frame.kwargs[keyword] = false
      @usage.supplied.add(keyword)
    }
    :put_default(keyword) => _ = frame.kwargs.get_or_insert(keyword, false)
    :lose_track => {
      edit step = @run.steps[frame.step]
      step.read.append(replace(edit step.unspent, []))
      for keyword, is_from_caller in frame.kwargs {
        if is_from_caller { @run.used.add(keyword) }
      }

      frame.kwargs = Map()
      frame.is_open = true
    }
    :choose(branches) => {
      branch = branches[@explorer.pick(branches.size)]
      class = @run.steps[frame.step].class
      @run.choices.push(Choice { class, line: branch.line, is_taken: branch.is_taken })
      return @perform(edit frame, branch.actions)
    }
    :if_kwargs(line, condition, taken, not_taken) => {
      answer = frame.meets(condition)
      is_taken = answer else (@explorer.pick(2) == 0)
      if answer is none {
        @run.choices.push(Choice { class: @run.steps[frame.step].class, line, is_taken })
      }

      return @perform(edit frame, if is_taken { taken } else { not_taken })
    }
    :clean_up(body, cleanup) => {
      ending = @perform(edit frame, body)
      cleanup_ending = @perform(edit frame, cleanup)
      return if cleanup_ending is :fell_through { ending } else { cleanup_ending }
    }
    :leave => return :left
    :throw => return :threw
  }

  :fell_through
}

fn Tracer.peek(edit self, edit frame: Frame, only: Text?) {
  proved require holds_unspent(frame, @run.steps)
  claim frame.step == old frame.step and holds_unspent(frame, @run.steps)
  claim only_adds_to(old @run.steps, @run.steps, frame.step)
  claim every other: Text {
    if ends_at((old @run.steps)[frame.step], other) { ends_at(@run.steps[frame.step], other) }
  }

  seen =
    frame.awaiting_peek.filter(each => (only is none or only == each) and frame.kwargs.has(each))
  frame.awaiting_peek.retain(each => only is some(one) and one != each)
  @run.used.extend(seen.filter(each => frame.kwargs.get(each) == true))

  edit step = @run.steps[frame.step]
  step.unspent.retain(each => not seen.has(each))
  step.read.append(seen.filter(each => not step.read.has(each)))
}

fn Tracer.look_up(edit self, edit frame: Frame, lookup: Lookup) {
  proved require holds_unspent(frame, @run.steps)
  claim frame.step == old frame.step and holds_unspent(frame, @run.steps)
  claim only_adds_to(old @run.steps, @run.steps, frame.step)
  claim every other: Text {
    if ends_at((old @run.steps)[frame.step], other) { ends_at(@run.steps[frame.step], other) }
  }

  keyword = lookup.keyword
  edit step = @run.steps[frame.step]
  is_from_caller = frame.kwargs.get(keyword) else {
    if frame.is_open {
      if lookup.is_required { step.doubts.push_unique(:unseen_keyword(keyword)) }
    } else if lookup.is_required {
      step.faults.push_unique(:absent_keyword(keyword))
    } else if not step.taken.has(keyword) {
      step.defaulted.push_unique(keyword)
    }

    return
  }

  if is_from_caller {
    @run.used.add(keyword)
    @usage.wanted.add(keyword)
  }

  step.unspent.retain(other => other != keyword)
  if lookup.is_removed {
    step.taken.push_unique(keyword)
    frame.kwargs.retain((other, _) => other != keyword)
  } else {
    step.read.push_unique(keyword)
  }
}

fn Tracer.call_parent(edit self, frame: Frame, call: Call) -> Ending {
  proved require holds_unspent(frame, @run.steps)
  claim identical(@subject, old @subject) and @explorer.runs == old @explorer.runs
  claim holds_unspent(frame, @run.steps)
  claim advances(@subject, old @run.steps, @run.steps, frame.step)

  // A call that isn't followed leaves a mark.
  claim @run.steps.size > old @run.steps.size or is_cut_off(@run.steps[frame.step])

  (arguments, from_caller) = @send(frame, call)
  parent = @find_parent(frame.step, call) else return :fell_through

  if @run.steps.size == max_steps {
    @run.steps[frame.step].doubts.push_unique(:too_many_steps)
    return :fell_through
  }

  called = @run.steps.size
  handling = if call.handling is :returns { frame.handling } else { call.handling }
  ending = @enter(parent, arguments, from_caller, handling)

  // An exception could end the parent's method before it has made its own calls.
  if call.is_caught
      and (ending is :threw or @run.steps[called + 1..].any(step => not step.is_empty)) {
    @run.steps[frame.step].doubts.push_unique(:caught(call.line))
  }

  ending
}

// Returns the call's arguments, and which of its keywords came from the first caller.
fn Tracer.send(edit self, frame: Frame, call: Call) -> (Arguments, Set<Text>) {
  proved require holds_unspent(frame, @run.steps)
  claim holds_unspent(frame, @run.steps) and only_adds_to(old @run.steps, @run.steps, frame.step)
  claim hands_over((old @run.steps)[frame.step], @run.steps[frame.step], result.0.keywords)

  edit step = @run.steps[frame.step]
  var keywords = call.keywords, from_caller = Set<Text>()
  @usage.supplied.extend(call.keywords)
  if call.passes_kwargs {
    step.unspent.clear()
    spec cleared = step
    for keyword, is_from_caller in frame.kwargs {
      invariant step == Step { ..cleared, faults: step.faults }
      invariant every fault in cleared.faults { step.faults.has(fault) }
      invariant every each, _ in frame.kwargs { _rest.has(each) or keywords.has(each) }

      if call.keywords.has(keyword) {
        step.faults.push_unique(:doubled(keyword))
        if is_from_caller { @usage.refused.add(keyword) }
      } else {
        keywords.push(keyword)
        if is_from_caller { from_caller.add(keyword) }
      }
    }
  }

  is_open = call.is_open
    or (call.passes_kwargs and frame.is_open)
    or (call.passes_args and step.received.is_open)
  if is_open and not step.received.is_open { step.doubts.push_unique(:unseen_arguments(call.line)) }
  step.calls_made += 1
  step.passed = Set.of(step.passed + keywords).keys()
  positional = call.positional + if call.passes_args { frame.extra_positional } else { 0 }
  (Arguments { positional, keywords, is_open }, from_caller)
}

// Returns the class whose method the call reaches. If there's none, it notes why on the step.
fn Tracer.find_parent(edit self, at: Size, call: Call) -> Reached? {
  proved require at < @run.steps.size
  claim only_adds_to(old @run.steps, @run.steps, at)
  claim @run.steps[at].unspent == (old @run.steps)[at].unspent
  claim hands_over((old @run.steps)[at], @run.steps[at], [])
  claim result is not none or is_cut_off(@run.steps[at])

  // An unknown base may bring any ancestors, so with one in the order super is never a bad call.
  claim call.target is :named(_)
    or @run.steps[at].faults == (old @run.steps)[at].faults
    or every class in @subject.order { @subject.program.classes[class].declared is not none }

  Subject { program, order, .. } = @subject
  edit step = @run.steps[at]
  start = parents.start_of(@subject, step.class, call.target)
  is_super = call.target is not :named(_)
  if is_super and start == step.class { step.hands_on = true }

  // An unknown base's ancestors may be anywhere after it in the real order.
  may_reach_unseen = is_super and order.any(class => program.is_unknown(class))
  classes = parents.classes_to_search(@subject, start, call.target) else {
    if is_super and start is not none and not may_reach_unseen {
      step.faults.push_unique(:not_an_ancestor(call.line))
    } else {
      step.doubts.push_unique(:unknown_target(call.line))
    }

    return none
  }

  // The chain's caveats only cover the classes in its order.
  if start is some(named) and not order.has(named) {
    for wrapper in classes.flat_map(class => wrappers.unfamiliar(program, class)) {
      step.doubts.push_unique(:wrapped_target(call.line, wrapper.text))
    }
  }

  // Code that's hard to follow often tests for the parent's method first.
  parent = parents.reach(@subject, classes)
  if parent is none and not step.doubts.any(doubt => doubt is :obscure(_, _)) {
    if may_reach_unseen {
      step.doubts.push_unique(:unknown_target(call.line))
    } else {
      step.faults.push_unique(:no_parent_method(call.line))
    }
  }

  parent
}
