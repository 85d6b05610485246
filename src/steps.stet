// The record of one way through a chain: the methods that run, and what's wrong with each.
import ./arguments { Arguments }
import ./methods { Kind, Obscurity }

pub type Fault =
  | repeated(Size)  // It already ran at this step.
  | endless(Size)   // It's still running from this step.
  | unexpected(Text)
  | doubled(Text)
  | missing(Text)
  | too_many_positional(Size)
  | absent_keyword(Text)
  | dropped(Text)
  | intercepted(Text, Size)  // This earlier step took the keyword.
  | no_parent_method(Int)    // The call's line.
  | not_an_ancestor(Int)

// Whether Python would stop here, because of the arguments.
pub fn Fault.is_refusal(self) -> Bool {
  self is :unexpected(_) | :doubled(_) | :missing(_) | :too_many_positional(_) | :absent_keyword(_)
}

// A way for a call not to fit a signature, which one that can't be seen might allow.
pub type Misfit = unexpected(Text) | missing(Text) | too_many_positional(Size)

fn Misfit.fault(self) -> Fault {
  match self {
    :unexpected(keyword) => :unexpected(keyword)
    :missing(name) => :missing(name)
    :too_many_positional(count) => :too_many_positional(count)
  }
}

// What may get a call before the stub that it seems to reach.
pub type Shield = decorator | unknown_base

// A reason that what happens at a step isn't known. An Int is a line.
pub type Doubt =
  | unknown_base
  | not_plainly_defined
  | decorated(Text)
  | obscure(Int, Obscurity)
  | unknown_target(Int)
  | wrapped_target(Int, Text)  // A class outside the order has this decorator or metaclass.
  | unseen_arguments(Int)
  | unseen_keyword(Text)  // It needs this from a **kwargs that was lost track of.
  | side_door(Text)
  | caught(Int)  // It may carry on after an exception has cut this call short.
  | not_started(Kind)
  | unsafe_new  // It's object's __new__, and the class needs a built-in's.
  | too_many_steps
  | perhaps_refused(Misfit, Shield)  // A stub would refuse the call, if it's really reached.

// Whether a method that seems not to run might run after all.
pub fn Doubt.may_hide_calls(self) -> Bool {
  self is not :decorated(_)
    | :unseen_arguments(_)
    | :unseen_keyword(_)
    | :caught(_)
    | :not_started(_)
    | :unsafe_new
    | :perhaps_refused(_, _)
    | :obscure(_, :other_class | :stale_class)
}

pub data Step {
  class: Size,
  line: Int?,  // It's none for an unknown base.
  caller: Size?,
  received: Arguments,
  is_empty: Bool = false,
  calls_made: Size = 0,
  hands_on: Bool = false,  // It leaves it to super to find the next class.

  // What became of parameters and keywords, by name.
  taken: List<Text> = [],
  read: List<Text> = [],
  passed: List<Text> = [],
  unspent: List<Text> = [],    // in **kwargs, and neither used nor passed on
  defaulted: List<Text> = [],  // wanted, but not received
  faults: List<Fault> = [],
  doubts: List<Doubt> = [],
}

pub fn Step.makes_use_of(self, keyword: Text) -> Bool { @taken.has(keyword) or @read.has(keyword) }

// It's only a doubt if something else may get the call first.
pub fn Step.refuse(edit self, take misfit: Misfit, shield: Shield?) {
  if shield is some(why) {
    @doubts.push(:perhaps_refused(misfit, why))
  } else {
    @faults.push(misfit.fault())
  }
}

pub data Choice { class: Size, line: Int, is_taken: Bool }

pub data Fork { picked: Size, options: Size } where picked < options

// `forks` has every pick that the run made, and `choices` has those to tell the user of.
pub data Run {
  steps: List<Step> = [],
  choices: List<Choice> = [],
  forks: List<Fork> = [],
  used: Set<Text> = Set(),  // The first caller's keywords whose own values were taken or read.
  raises: Bool = false,
}

// The step is marked with a reason that a keyword can't be followed any further.
pub spec fn is_cut_off(step: Step) -> Bool {
  (any fault in step.faults {
    fault is :endless(_) | :no_parent_method(_) | :not_an_ancestor(_)
  })
    or any doubt in step.doubts {
      doubt is :unknown_target(_) | :obscure(_, _) | :too_many_steps
    }
}

pub spec fn ends_at(step: Step, keyword: Text) -> Bool {
  step.taken.has(keyword)
    or step.read.has(keyword)
    or step.unspent.has(keyword)
    or step.faults.has(:unexpected(keyword))
    or step.faults.has(:doubled(keyword))
    or step.doubts.has(:perhaps_refused(:unexpected(keyword), :decorator))
    or step.doubts.has(:perhaps_refused(:unexpected(keyword), :unknown_base))
    or is_cut_off(step)
}

// This step or a later one says what became of the keyword.
pub spec fn is_accounted_for(steps: [Step], from: Size, keyword: Text) -> Bool {
  any at in from..steps.size { ends_at(steps[at], keyword) }
}
