// Checks one method of one class, and gives the verdict.
part proofs/chain

import ./arguments { Arguments }
import ./built_ins
import ./caller
import ./construction
import ./explorer
import ./hierarchy
import ./review { Definer, Reviewed }
import ./steps { Run, Step, ends_at, is_accounted_for }
import ./subject { Subject }
import ./trace { accepts, is_told_in_full, is_whole }
import ./wrappers

pub type Verdict = sound | unsure | broken

pub fn Verdict.worse(self, other: Verdict) -> Verdict {
  if Int(other) > Int(self) { other } else { self }
}

// A reason not to trust the chain that no one step is to blame for.
pub type Caveat =
  | unknown_base(Size)
  | class_wrapper(Size, Text)  // A decorator, a metaclass or a subscript may change this class.
  | slots(Size, Size)          // This class's __slots__ may clash with this built-in.
  | moved_setup
  | new_calls_init(Size)  // This class's __new__ does.
  | new_returns_nothing(Size)
  | unseen_keywords
  | too_many_paths
  | always_raises

pub data Chain {
  name: Text,
  call: Arguments,
  paths: List<Reviewed>,
  caveats: List<Caveat>,
  verdict: Verdict,
}

fn class_wrappers(subject: Subject) -> List<Caveat> {
  subject.order.flat_map(class => {
    wrappers.unfamiliar(subject.program, class).map(each => Caveat.class_wrapper(class, each.text))
  })
}

// Returns those that hold whatever the call is.
fn class_caveats(subject: Subject) -> List<Caveat> {
  claim if result.is_empty() {
    every class in subject.order {
      subject.program.classes[class].declared is not none
        and wrappers.unfamiliar(subject.program, class).is_empty()
    }
  }

  unknown = subject.order.filter(class => subject.program.is_unknown(class))
  var caveats = unknown.map(class => Caveat.unknown_base(class)) + class_wrappers(subject)
  caveats.append(
    built_ins.slot_clashes(subject.program, subject.order)
      .map(((class, built_in)) => Caveat.slots(class, built_in))
  )
  if built_ins.has_moved_setup(subject.program, subject.order) { caveats.push(:moved_setup) }
  if subject.name is "__init__" | "__new__" {
    caveats.append(construction.caveats(subject.program, subject.order))
  }

  caveats
}

// Some class in the order has to provide the method. `used_elsewhere` has the keywords that another
// chain uses, from the same call.
pub fn check(subject: Subject, given: Arguments?, used_elsewhere: [Text] = []) -> Chain {
  proved require hierarchy.is_whole_order(subject.program.hierarchy.lineages, subject.order)

  // The verdict. It's broken exactly when there's a fault or a skip to show.
  claim (result.verdict is :broken) == any path in result.paths {
    (any step in path.run.steps { not step.faults.is_empty() })
      or any each in path.not_run { each.absence is :skipped }
  }

  // It's only unsure if there's a reason to show.
  claim if result.verdict is :unsure {
    not result.caveats.is_empty() or any path in result.paths {
      (any step in path.run.steps { not step.doubts.is_empty() })
        or any each in path.not_run { each.absence is :perhaps_skipped | :perhaps_needed }
    }
  }

  // It's only sound if every class in the order was read and is as it's written, and if the chain
  // was fully followed, and can finish.
  claim if result.verdict is :sound {
    result.caveats.is_empty()
      and (every class in subject.order {
        subject.program.classes[class].declared is not none
          and wrappers.unfamiliar(subject.program, class).is_empty()
      })
      and (any path in result.paths { not path.run.raises })
      and every path in result.paths {
        every step in path.run.steps { step.faults.is_empty() and step.doubts.is_empty() }
      }
  }

  // The paths. However the branches go, one goes that way, or the chain says that it may not.
  claim result.caveats.has(:too_many_paths) or every wishes: List<Size> {
    any path in result.paths { explorer.grants(path.run.forks, wishes) }
  }

  // Repeats. If a method that does anything runs twice, it's broken, whatever is replaced.
  claim result.verdict is :broken
    or every path in result.paths { review.has_no_repeats(path.run.steps) }

  // Skips. No __init__ of mine is cut off without a mark, or left out of a sound chain unawares.
  claim if subject.name == "__init__" {
    every path in result.paths {
      path.run.raises or every definer in review.definers(subject) {
        review.is_run_or_marked(subject, path, definer)
          and (result.verdict is not :sound or review.is_seen_to(subject, path.run.steps, definer))
      }
    }
  }

  // Nothing is called replaced unless it's an __init__ that a commented one on that path inherits.
  claim every path in result.paths { review.replaces_only_by_comment(subject, path) }

  // Arguments. A call that's given is the one that's checked, and it's broken if that's refused.
  claim if given is some(call) {
    result.call == call and (result.verdict is :broken or accepts(subject, call))
  }

  // On every path, each keyword that a step receives is accounted for, from the first call on.
  claim every path in result.paths { is_whole(subject, result.call, path.run.steps) }

  // A sound __init__ loses none of its caller's keywords.
  claim if result.verdict is :sound and subject.name == "__init__" {
    every path in result.paths {
      path.run.raises or every keyword in result.call.keywords {
        review.is_used(path.run.steps, keyword) or used_elsewhere.has(keyword)
      }
    }
  }

  (call, traced) = caller.assume_call(subject, given)
  definers = review.definers(subject)
  paths = traced.runs.map(run => review.review(subject, definers, run, used_elsewhere))

  prove every at, run in traced.runs { is_whole(subject, call, paths[at].run.steps) } by {
    a_review_keeps_it_whole(subject, call, run.steps, paths[at].run.steps)
  }

  prove every at, run in traced.runs {
    if subject.name == "__init__"
        and not (run.raises or paths[at].has_fault() or paths[at].has_doubt()) {
      every keyword in call.keywords {
        review.is_used(paths[at].run.steps, keyword) or used_elsewhere.has(keyword)
      }
    }
  } by {
    each_keyword_is_used(subject, call, run.steps, paths[at].run.steps, used_elsewhere)
  }

  prove every at, run in traced.runs {
    paths[at].has_fault() or every step in run.steps { step.faults.is_empty() }
  } by {
    a_review_keeps_each_fault(run.steps, paths[at].run.steps)
  }

  var caveats = class_caveats(subject)
  if call.is_open { caveats.push(:unseen_keywords) }
  if not traced.is_complete { caveats.push(:too_many_paths) }
  if traced.always_raises() { caveats.push(:always_raises) }

  verdict: Verdict = if paths.any(path => path.has_fault()) {
    :broken
  } else if caveats.is_empty() and not paths.any(path => path.has_doubt()) {
    :sound
  } else {
    :unsure
  }

  Chain { name: subject.name, call, paths, caveats, verdict }
}
