// Decides when a peek counts as a use of a keyword. A peek is a read that leaves **kwargs as it is
// and can't raise, such as `kwargs.get("color")`, `"color" in kwargs` or printing it.
//
// The rule is that a peek counts on the path that makes it. But if no later method wants the
// keyword, a peek on any path that doesn't raise counts for all of the method's paths.
//
// A method's actions are kept in two forms, for speed. Each branch doubles the paths to follow, and
// real code has many branches that only differ in what they peek at. So Method.actions leaves out
// the peeks and merges those branches, and the tracer follows that, with each peek counted as the
// method begins. It only follows Peeks.actions where that could hide the loss of a keyword.
// pieces.py builds both forms in one reading.
import ./arguments { has_keyword }
import ./members
import ./methods { Action, Call, Ending, Method, Peeks }
import ./parents
import ./steps { Step }
import ./subject { Subject }

// What a method's peeks do for a keyword that it receives.
pub table Credit | is_read: Bool | is_used: Bool {
  no_peek        | false         | false

  // The peeks count for every path, from the start.
  every_path     | true          | true

  // It's shown as read, but the paths with no peek leave it to a parent, which has yet to use it.
  passed_on      | true          | false

  // It's only read on a path that gets to a peek, so the tracer has to wait for one.
  own_path       | false         | false
}

fn may_see(peeks: Peeks, keyword: Text) -> Bool { peeks.is_at_all or peeks.keywords.has(keyword) }

// Returns a credit for each keyword that the method receives. The last of the steps is its own.
pub fn credits(subject: Subject, steps: [Step], method: Method, keywords: [Text]) -> List<Credit> {
  var found = List.filled(keywords.size, Credit.no_peek)
  if not keywords.any(keyword => may_see(method.peeks, keyword)) { return found }
  class = steps[steps.size - 1].class
  named = method.keywords_wanted()
  uses_of_others = Watch { subject, class, keyword: none }.uses_in(method)
  var wanted: Set<Text>? = none
  for at, keyword in keywords {
    if not may_see(method.peeks, keyword) or has_keyword(method.signature, keyword) { continue }
    uses = if named.has(keyword) {
      Watch { subject, class, keyword }.uses_in(method)
    } else {
      copy uses_of_others
    }

    // This is slow to work out, and doesn't matter if every path reads the keyword.
    if wanted is none and not uses.all(use => use is :looked_up | :peeked) {
      wanted = wanted_later(subject, steps, class, method)
    }

    found[at] = credit(uses, wanted?.has(keyword) == true, subject.is_setup())
  }

  found
}

// `uses` has what the method's paths do with the keyword, apart from those that raise.
fn credit(uses: [Use], is_wanted_later: Bool, is_setup: Bool) -> Credit {
  if uses.all(use => use is :looked_up | :peeked) { return :every_path }
  if not uses.has(:peeked) { return :own_path }
  if not is_wanted_later { return :every_path }

  // Any method but __init__ may replace its ancestors', and then owes them no keywords.
  may_drop = uses.has(:held_back) or (uses.has(:ignored) and is_setup)
  if may_drop { :own_path } else if uses.has(:passed_on) { :passed_on } else { :every_path }
}

// Returns the form to follow, given the keywords whose credit is :own_path.
pub fn actions_to_follow(method: Method, awaiting_peek: [Text]) -> [Action] {
  from method

  if awaiting_peek.is_empty() { method.actions } else { method.peeks.actions }
}

// Whether the action does nothing but peek, and at none of these keywords.
pub fn is_idle(action: Action, keywords: [Text]) -> Bool {
  match action {
    :peek(keyword) => if keyword is some(one) { not keywords.has(one) } else { keywords.is_empty() }
    :choose(branches) => branches.all(branch => branch.actions.all(each => is_idle(each, keywords)))
    :if_kwargs(_, _, first, second) | :clean_up(first, second) => {
      first.all(each => is_idle(each, keywords)) and second.all(each => is_idle(each, keywords))
    }
    :call(_) | :look_up(_) | :put(_) | :put_default(_) | :lose_track | :leave | :throw => false
  }
}

// What a way through a method does with a keyword, from the least to the most.
type Use = ignored | held_back | passed_on | looked_up | peeked

data Way { use: Use = :ignored, ending: Ending = :fell_through }

fn Way.then(self, next: Way) -> Way {
  Way {
    use: if Int(next.use) > Int(@use) { next.use } else { @use },
    ending: if next.ending is :fell_through { @ending } else { next.ending },
  }
}

// One keyword in the **kwargs of one class's method, or with none, any that the method doesn't
// name.
type Watch { subject: read Subject, class: Size, keyword: Text? }

// Returns what the ways that don't raise do with the keyword.
fn Watch.uses_in(self, method: Method) -> List<Use> {
  @ways(method.peeks.actions).filter(way => way.ending is not :threw).map(way => way.use)
}

fn Watch.ways(self, actions: [Action]) -> List<Way> {
  var ways: List<Way> = [Way {}]
  for action in actions {
    var longer = List<Way>()
    for next in @ways_through(action) {
      for way in ways {
        longer.push_unique(if way.ending is :fell_through { way.then(next) } else { way })
      }
    }

    ways = longer
  }

  ways
}

fn Watch.ways_through(self, action: Action) -> List<Way> {
  match action {
    :peek(keyword) if keyword is none or keyword == @keyword => [Way { use: :peeked }]
    :look_up(lookup) if @keyword == lookup.keyword => [Way { use: :looked_up }]
    :lose_track => [Way { use: :looked_up }]
    :call(call) if @only_raises(call) => [Way { ending: :threw }]
    :call(call) => [Way { use: if call.passes_kwargs { :passed_on } else { :held_back } }]
    :peek(_) | :look_up(_) | :put(_) | :put_default(_) => [Way {}]
    :choose(branches) => branches.flat_map(branch => @ways(branch.actions))
    :if_kwargs(_, _, taken, not_taken) => @ways(taken) + @ways(not_taken)
    :clean_up(body, cleanup) => {
      last = @ways(cleanup)
      @ways(body).flat_map(way => last.map(next => way.then(next)))
    }
    :leave => [Way { ending: :left }]
    :throw => [Way { ending: :threw }]
  }
}

fn Watch.only_raises(self, call: Call) -> Bool {
  parent = parents.callee(@subject, @class, call.target) else return false
  method = members.member(@subject.program, parent, @subject.name)?.method else return false
  method.actions is [:throw] and not call.is_caught
}

// Returns the keywords that the methods which have yet to run ask for by name.
fn wanted_later(subject: Subject, steps: [Step], class: Size, method: Method) -> Set<Text> {
  Subject { program, name, .. } = subject
  var later = Set.of(subject.classes())
  for use in method.parent_uses {
    named = program.class_named(class, use.owner else continue) else continue
    later.extend(program.hierarchy.order(named) else continue)
  }

  for step in steps { _ = later.swap_remove(step.class) }
  var wanted = Set<Text>()
  for each in later {
    later_method = members.member(program, each, name)?.method else continue
    wanted.extend(later_method.keywords_wanted())
  }

  wanted
}
