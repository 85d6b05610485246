import ./helpers { method_of }

fn sketch(actions: [Action]) -> Text {
  actions
    .map(action => match action {
      :call(call) => if call.is_open { "open call" } else { "call" }
      :look_up(lookup) => {
        verb = if lookup.is_removed { "pop" } else { "read" }
        "{verb} {lookup.keyword}" + if lookup.is_required { "" } else { "?" }
      }
      :put(keyword) => "put {keyword}"
      :put_default(keyword) => "put {keyword}?"
      :lose_track => "lost"
    })
    .join(", ")
}

fn read(body: Str) -> Method { method_of("*args, **kw", body) }
fn actions(body: Str) -> Text { sketch(read(body).actions) }
fn obscurities(body: Str) -> List<Obscurity> { read(body).obscurities.map(each => each.1) }

test "a parent call has its arguments" {
  expect read("super().f(1, 2, *args, a=3, **kw)").actions == [
    :call(Call {
      line: 3,
      target: :next,
      positional: 2,
      keywords: ["a"],
      passes_args: true,
      passes_kwargs: true,
      is_open: false,
    }),
  ]
}

test "each way to name the parent is known" {
  expect read("super(A, self).f()").actions is [:call(Call { target: :after(_), .. })]
  expect read("super(type(self), self).f()").actions
    is [:call(Call { target: :after_own_type, .. })]
  expect read("m.B.f(self, 1)").actions is [:call(Call { target: :named(_), positional: 1, .. })]
  expect actions("super().g()\nself.file.f(1)\nclass B:\n def f(self): super().f()") == ""
}

test "arguments that can't be seen make a call open" {
  expect actions("super().f(**options)") == "open call"
  expect actions("args = args[1:]\nsuper().f(*args)") == "open call"
  expect actions("super().f(**kw, a=kw.pop('a'))") == "pop a, open call"
}

test "changes to kwargs are kept in the order that they run" {
  expect actions("super().f(a=kw.pop('a', 1), **kw)\ndel kw['b']") == "pop a?, call, pop b"
  expect actions("kw['a'] = kw['b']\nkw.setdefault('c', 1)") == "read b, put a, put c?"
  expect actions("kw.update(\{'a': 1}, b=2)") == "put a, put b"
}

test "any other use of kwargs loses track of it" {
  body = each("tidy(kw)", "kw.pop(name)", "kw = \{}", "kw.update(more)", "[kw.pop('a') for _ in x]")
  expect actions(body) == "lost"
}

test "reading kwargs doesn't change it" {
  method = read("kw.get('a')\nlog('b' in kw, **kw)")
  expect method.actions == [] and method.peeks == ["a", "b"] and method.reads_all_kwargs
}

test "a parent call that can't be followed is noted" {
  expect obscurities("parent = super()\nparent.f()") is [:indirect_super, :mention(_)]
  expect obscurities("run(super().f)") == [:indirect_super]
  expect obscurities("super(A, other).f()") == [:indirect_super]
  expect obscurities("later(lambda: super().f())") == [:nested_call]
  expect obscurities("self.f()") == [:calls_itself]
}

expect read("'Says what it does.'\nraise NotImplementedError()").is_empty
expect not read("self.ready = True").is_empty
