// The __init__ that @dataclass writes. It sets the fields of every dataclass in the order, calls
// __post_init__, and calls no parent, so it skips the setup of any other base.
import ./methods { Method, Parameter, Signature }
import ./syntax { Field }

// Takes the class's own fields and those that it inherits.
pub fn init(fields: [Field]) -> Method {
  in_init = fields.filter(field => field.is_in_init)
  parameters = in_init.sorted_by(field => field.is_keyword_only).map(field => Parameter {
    name: field.name,
    passing: if field.is_keyword_only { :by_keyword } else { :either },
    is_required: field.fallback is :required,
  })

  Method {
    kind: :plain,
    signature: Signature { parameters, has_args: false, has_kwargs: false },
    decorators: [],
    actions: [],
    actions_with_peeks: [],
    obscurities: [],
    parent_uses: [],
    mentions: [],
    helpers: ["__post_init__"],
    peeks: [],
    reads_all_kwargs: false,
    is_empty: false,
    says_replaces: false,
  }
}
