// A method's peeks at **kwargs count for all of its paths, which keeps the paths few. This finds
// the keywords whose loss that could hide.
import ./arguments { has_keyword }
import ./caller
import ./members
import ./methods { Action, Call, Ending, Method }
import ./parents
import ./steps { Step }
import ./subject { Subject }

// What a way through a method does with a keyword, from the least to the most.
type Use = ignored | held_back | passed_on | looked_up | peeked

data Way { use: Use = :ignored, ending: Ending = :fell_through }

fn Way.then(self, next: Way) -> Way {
  Way {
    use: if Int(next.use) > Int(@use) { next.use } else { @use },
    ending: if next.ending is :fell_through { @ending } else { next.ending },
  }
}

// One keyword in the **kwargs of one class's method, or with none, any that the method doesn't
// name.
type Watch { subject: read Subject, class: Size, keyword: Text? }

// Returns what the ways that don't raise do with the keyword.
fn Watch.uses_in(self, method: Method) -> List<Use> {
  @ways(method.actions_with_peeks).filter(way => way.ending is not :threw).map(way => way.use)
}

fn Watch.ways(self, actions: [Action]) -> List<Way> {
  var ways: List<Way> = [Way {}]
  for action in actions {
    var longer = List<Way>()
    for next in @ways_through(action) {
      for way in ways {
        longer.push_unique(if way.ending is :fell_through { way.then(next) } else { way })
      }
    }

    ways = longer
  }

  ways
}

fn Watch.ways_through(self, action: Action) -> List<Way> {
  match action {
    :peek(keyword) if keyword is none or keyword == @keyword => [Way { use: :peeked }]
    :look_up(lookup) if @keyword == lookup.keyword => [Way { use: :looked_up }]
    :lose_track => [Way { use: :looked_up }]
    :call(call) if @only_raises(call) => [Way { ending: :threw }]
    :call(call) => [Way { use: if call.passes_kwargs { :passed_on } else { :held_back } }]
    :peek(_) | :look_up(_) | :put(_) | :put_default(_) => [Way {}]
    :choose(branches) => branches.flat_map(branch => @ways(branch.actions))
    :if_kwargs(_, _, taken, not_taken) => @ways(taken) + @ways(not_taken)
    :clean_up(body, cleanup) => {
      last = @ways(cleanup)
      @ways(body).flat_map(way => last.map(next => way.then(next)))
    }
    :leave => [Way { ending: :left }]
    :throw => [Way { ending: :threw }]
  }
}

fn Watch.only_raises(self, call: Call) -> Bool {
  parent = parents.callee(@subject, @class, call.target) else return false
  method = members.member(@subject.program, parent, @subject.name)?.method else return false
  method.actions is [:throw] and not call.is_caught
}

// Returns the keywords that the methods which have yet to run ask for by name.
fn wanted_later(subject: Subject, steps: [Step], class: Size, method: Method) -> Set<Text> {
  Subject { program, name, .. } = subject
  var later = Set.of(subject.classes())
  for use in method.parent_uses {
    named = program.class_named(class, use.owner else continue) else continue
    later.extend(program.hierarchy.order(named) else continue)
  }

  for step in steps { _ = later.swap_remove(step.class) }
  var wanted = Set<Text>()
  for each in later {
    wanted.extend(caller.keywords_wanted(members.member(program, each, name)?.method else continue))
  }

  wanted
}

// The keywords that a method peeks at, where that doesn't see to them on every path.
pub data Gaps {
  to_follow: List<Text> = [],  // They're only read on a path that gets to a peek.
  passed_on: List<Text> = [],  // Each path that doesn't read them leaves them to a parent.
}

// The last of the steps is the method's, and `keywords` are those that it receives.
pub fn gaps(
  subject: Subject,
  steps: [Step],
  class: Size,
  method: Method,
  keywords: [Text],
) -> Gaps {
  var found = Gaps {}
  if not keywords.any(keyword => method.may_peek_at(keyword)) { return found }
  named = caller.keywords_wanted(method)
  uses_of_others = Watch { subject, class, keyword: none }.uses_in(method)
  var wanted: Set<Text>? = none
  for keyword in keywords {
    if not method.may_peek_at(keyword) or has_keyword(method.signature, keyword) { continue }
    uses = if named.has(keyword) {
      Watch { subject, class, keyword }.uses_in(method)
    } else {
      copy uses_of_others
    }

    if uses.all(use => use is :looked_up | :peeked) { continue }

    if wanted is none { wanted = wanted_later(subject, steps, class, method) }
    is_wanted = wanted?.has(keyword) == true

    // Any method but __init__ may replace its ancestors', and then owes them no keywords.
    may_drop = uses.has(:held_back) or (uses.has(:ignored) and subject.is_setup())
    if not uses.has(:peeked) or (is_wanted and may_drop) {
      found.to_follow.push(keyword)
    } else if is_wanted and uses.has(:passed_on) {
      found.passed_on.push(keyword)
    }
  }

  found
}

// Whether the action does nothing but peek, and at none of these keywords.
pub fn is_idle(action: Action, keywords: [Text]) -> Bool {
  match action {
    :peek(keyword) => if keyword is some(one) { not keywords.has(one) } else { keywords.is_empty() }
    :choose(branches) => branches.all(branch => branch.actions.all(each => is_idle(each, keywords)))
    :if_kwargs(_, _, first, second) | :clean_up(first, second) => {
      first.all(each => is_idle(each, keywords)) and second.all(each => is_idle(each, keywords))
    }
    :call(_) | :look_up(_) | :put(_) | :put_default(_) | :lose_track | :leave | :throw => false
  }
}
