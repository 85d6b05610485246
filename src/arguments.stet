// Matches a call's arguments to a method's parameters, as Python does.
import ./methods { Parameter, Signature }

// `self` isn't counted. `is_open` means that the call also has arguments that can't be seen.
pub data Arguments { positional: Size = 0, keywords: List<Text> = [], is_open: Bool = false }

pub fn Arguments.is_empty(self) -> Bool { self == Arguments {} }

pub type Fate =
  | taken      // by a parameter of that name
  | collected  // in **kwargs
  | unexpected
  | doubled  // Its parameter was already filled by position.

pub data Matched {
  fates: List<Fate>,  // one for each keyword
  by_position: List<Text>,
  extra_positional: Size,
  missing: List<Text>,
  defaulted: List<Text>,
}

fn takes_keyword(parameter: Parameter, keyword: Str) -> Bool {
  parameter.name == keyword and parameter.passing is not :by_position
}

pub fn has_keyword(signature: Signature, keyword: Str) -> Bool {
  signature.parameters.any(parameter => takes_keyword(parameter, keyword))
}

fn fate(signature: Signature, by_position: [Text], keyword: Text) -> Fate {
  if has_keyword(signature, keyword) {
    if by_position.has(keyword) { :doubled } else { :taken }
  } else if signature.has_kwargs {
    :collected
  } else {
    :unexpected
  }
}

pub fn match_up(signature: Signature, arguments: Arguments) -> Matched {
  // Every keyword is accounted for, and it's only refused if the method has no room for it.
  claim result.fates.size == arguments.keywords.size
  claim every i, keyword in arguments.keywords {
    spec is_named = any parameter in signature.parameters {
      parameter.name == keyword and parameter.passing is not :by_position
    }

    match result.fates[i] {
      :taken => is_named and not result.by_position.has(keyword)
      :doubled => is_named and result.by_position.has(keyword)
      :collected => not is_named and signature.has_kwargs
      :unexpected => not is_named and not signature.has_kwargs
    }
  }

  positional = signature.parameters.filter(parameter => parameter.passing is not :by_keyword)
  by_position = positional.first_items(arguments.positional).map(parameter => parameter.name)
  unfilled = signature.parameters.filter(parameter => {
    not arguments.is_open
      and not by_position.has(parameter.name)
      and not arguments.keywords.any(keyword => takes_keyword(parameter, keyword))
  })

  Matched {
    fates: arguments.keywords.map(keyword => fate(signature, by_position, keyword)),
    extra_positional: arguments.positional - by_position.size,
    by_position,
    missing: unfilled.filter(parameter => parameter.is_required).map(parameter => parameter.name),
    defaulted: unfilled.filter(parameter => not parameter.is_required).map(each => each.name),
  }
}
