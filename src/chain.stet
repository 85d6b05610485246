// Checks one method of one class, and gives the verdict.
import ./arguments { Arguments }
import ./caller
import ./members
import ./review { Definer, Reviewed }
import ./trace { Subject }

pub type Verdict = sound | unsure | broken

pub fn Verdict.worse(self, other: Verdict) -> Verdict {
  if Int(other) > Int(self) { other } else { self }
}

// A reason not to trust the chain that no one step is to blame for.
pub type Caveat =
  | unknown_base(Size)
  | class_wrapper(Size, Text)  // This class has a decorator or a metaclass that may change it.
  | too_many_paths
  | always_raises

pub data Chain {
  name: Text,
  call: Arguments,
  paths: List<Reviewed>,
  caveats: List<Caveat>,
  verdict: Verdict,
}

fn class_wrappers(subject: Subject) -> List<Caveat> {
  var caveats = List<Caveat>()
  for class in subject.order {
    definition = subject.program.definition(class) else continue
    var wrappers = copy definition.decorators
    if definition.metaclass is some(metaclass) { wrappers.push(metaclass) }
    for wrapper in wrappers {
      if not members.is_harmless(subject.program, class, wrapper) {
        caveats.push(:class_wrapper(class, wrapper.text))
      }
    }
  }

  caveats
}

// Some class in the order has to provide the method.
pub fn check(subject: Subject, keywords: [Text]?) -> Chain {
  (call, traced) = caller.assume_call(subject, keywords)
  definers = review.definers(subject)
  paths = traced.runs.map(run => review.review(subject, definers, run))

  unknown = subject.order.filter(class => subject.program.is_unknown(class))
  var caveats = unknown.map(class => Caveat.unknown_base(class)) + class_wrappers(subject)
  if not traced.is_complete { caveats.push(:too_many_paths) }
  if traced.runs.all(run => run.raises) { caveats.push(:always_raises) }

  verdict: Verdict = if paths.any(path => path.has_fault()) {
    :broken
  } else if caveats.is_empty() and not paths.any(path => path.has_doubt()) {
    :sound
  } else {
    :unsure
  }

  Chain { name: subject.name, call, paths, caveats, verdict }
}
