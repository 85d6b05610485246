import ./helpers { method_of }

fn matched(parameters: Str, arguments: Arguments) -> Matched {
  match_up(method_of(parameters, "pass").signature, arguments)
}

test "each keyword has its fate" {
  arguments = Arguments { positional: 1, keywords: ["a", "b", "c"] }
  expect matched("a, b", arguments).fates == [:doubled, :taken, :unexpected]
  expect matched("a, *, b, **rest", arguments).fates == [:doubled, :taken, :collected]
}

test "a positional-only parameter isn't filled by its name" {
  result = matched("a, /, **rest", Arguments { keywords: ["a"] })
  expect result.fates == [:collected] and result.missing == ["a"]
}

test "what isn't passed is missing or has its default" {
  result = matched("a, b, c=1, *, d, e=2", Arguments { positional: 1 })
  expect result.by_position == ["a"]
  expect result.missing == ["b", "d"] and result.defaulted == ["c", "e"]
}

test "positional arguments don't spill into keyword-only parameters" {
  result = matched("a, *rest, b", Arguments { positional: 3 })
  expect result.extra_positional == 2 and result.missing == ["b"]
}

test "nothing is known to be missing from arguments that can't be seen" {
  expect matched("a", Arguments { is_open: true }).missing == []
}
