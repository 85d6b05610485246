// What a method does about its parents and its **kwargs, with all else left out. flow.py fills
// these in.
import ./syntax { Reference }

pub type Passing = by_position | either | by_keyword
pub data Parameter { name: Text, passing: Passing, is_required: Bool }

// The parameters leave out `self`.
pub data Signature { parameters: List<Parameter>, has_args: Bool, has_kwargs: Bool }

pub type Target =
  | next              // super()
  | after(Reference)  // super(Base, self)
  | after_own_type    // super(type(self), self)
  | named(Reference)  // Base.method(self)

// A call of a coroutine or a generator runs nothing until its result is awaited or iterated.
pub type Kind = plain | coroutine | generator | async_generator

// What a method does with the result of a call.
pub type Handling =
  | starts(Kind)  // It does what makes this kind of method run, which for :plain is nothing.
  | returns       // It's a plain method, and leaves that to its own caller.

// A call of a parent's method of the same name. `is_open` means that it also unpacks something
// other than the method's own *args and **kwargs.
pub data Call {
  line: Int,
  target: Target,
  positional: Size,
  keywords: List<Text>,
  passes_args: Bool,
  passes_kwargs: Bool,
  is_open: Bool,
  handling: Handling,
  is_caught: Bool,  // The method may carry on if the call raises an exception.
}

// A use of one entry of **kwargs. If it's required, it raises KeyError when that isn't there.
pub data Lookup { keyword: Text, is_required: Bool, is_removed: Bool }

// What a test asks of **kwargs. With no keyword, it asks about any at all.
pub type Condition =
  | has(Text?)
  | lacks(Text?)
  | all_of(List<Condition>)
  | any_of(List<Condition>)
  | unseen  // It depends on something else.

pub type Action =
  | call(Call)
  | look_up(Lookup)
  | peek(Text?)  // It reads this keyword if it's there, or with none, all of them.
  | put(Text)
  | put_default(Text)
  | lose_track            // **kwargs may have changed in any way.
  | choose(List<Branch>)  // One of them runs, and nothing here says which.
  | if_kwargs(line: Int, condition: Condition, taken: List<Action>, not_taken: List<Action>)
  | clean_up(List<Action>, List<Action>)  // The second list runs however the first one ends.
  | leave
  | throw

pub data Branch { line: Int, is_taken: Bool, actions: List<Action> }

pub type Ending = fell_through | left | threw

// The ways in which a method may call a parent that can't be followed.
pub type Obscurity =
  | indirect_super
  | nested_call
  | call_in_loop
  | call_in_try
  | calls_itself
  | other_class  // __new__ isn't given the method's own class.
  | stale_class  // The class has been replaced by one with slots, which super() may not know.
  | too_deep
  | mention(Reference)  // Something's method of this name is used, but not called on self.

// A use of a parent's method. `name` is none if it could be any, and `owner` is none for super or
// in a loop over the bases.
pub data ParentUse { name: Text?, owner: Reference? }

// What a __new__ does with its object.
pub data Making { calls_init: Bool, returns_nothing: Bool }

// A method's reads that leave **kwargs as it is. peeks.stet says when they count, and why their
// actions are kept apart.
pub data Peeks {
  keywords: List<Text> = [],   // those that it peeks at by name
  is_at_all: Bool = false,     // It also peeks at all of them at once, as by printing **kwargs.
  actions: List<Action> = [],  // the method's, with the peeks in place, if it has any
}

pub data Method {
  kind: Kind = :plain,
  signature: Signature,
  decorators: List<Reference> = [],
  actions: List<Action> = [],  // with no peeks
  peeks: Peeks = Peeks {},
  obscurities: List<(Int, Obscurity)> = [],  // each with its line
  parent_uses: List<ParentUse> = [],  // including those of other names
  mentions: List<ParentUse> = [],  // the uses that aren't plain calls, where they may matter
  helpers: List<Text> = [],  // the other attributes of self and of parents that it uses
  is_empty: Bool = false,  // It has only a docstring, `pass` or `...`, or it's left to subclasses.
  says_replaces: Bool = false,  // Its `def` line ends with the comment `# chains: replaces`.
  making: Making? = none,
}

fn keywords_looked_up(actions: [Action]) -> List<Text> {
  actions.flat_map(action => match action {
    :look_up(lookup) => [lookup.keyword]
    :choose(branches) => branches.flat_map(branch => keywords_looked_up(branch.actions))
    :if_kwargs(_, _, first, second) | :clean_up(first, second) => {
      keywords_looked_up(first) + keywords_looked_up(second)
    }
    :call(_) | :peek(_) | :put(_) | :put_default(_) | :lose_track | :leave | :throw => List<Text>()
  })
}

// Returns the keywords that it asks for by name, as a parameter or in its **kwargs.
pub fn Method.keywords_wanted(self) -> List<Text> {
  named = @signature.parameters.filter(parameter => parameter.passing is not :by_position)
  named.map(parameter => parameter.name) + keywords_looked_up(@actions) + @peeks.keywords
}
