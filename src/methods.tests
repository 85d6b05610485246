import ./helpers { method_of }

fn sketch(actions: [Action]) -> Text {
  actions
    .map(action => match action {
      :call(call) => if call.is_open { "open call" } else { "call" }
      :look_up(lookup) => {
        verb = if lookup.is_removed { "pop" } else { "read" }
        "{verb} {lookup.keyword}" + if lookup.is_required { "" } else { "?" }
      }
      :peek(keyword) => "peek {keyword else "all"}"
      :put(keyword) => "put {keyword}"
      :put_default(keyword) => "put {keyword}?"
      :lose_track => "lost"
      :choose(branches) => "(" + branches.map(branch => sketch(branch.actions)).join(" | ") + ")"
      :if_kwargs(_, :has(keyword), present, absent)
          | :if_kwargs(_, :lacks(keyword), absent, present) => {
        "has {keyword else "any"} ({sketch(present)} | {sketch(absent)})"
      }
      :if_kwargs(_, _, taken, not_taken) => "if ({sketch(taken)} | {sketch(not_taken)})"
      :clean_up(body, cleanup) => "({sketch(body)}) finally ({sketch(cleanup)})"
      :leave => "return"
      :throw => "raise"
    })
    .join(", ")
}

fn read(body: Str) -> Method { method_of("*args, **kw", body) }
fn actions(body: Str) -> Text { sketch(read(body).actions) }
fn obscurities(body: Str) -> List<Obscurity> { read(body).obscurities.map(each => each.1) }

test "a parent call has its arguments" {
  expect read("super().f(1, 2, *args, a=3, **kw)").actions == [
    :call(Call {
      line: 3,
      target: :next,
      positional: 2,
      keywords: ["a"],
      passes_args: true,
      passes_kwargs: true,
      is_open: false,
      handling: :starts(:plain),
      is_caught: false,
    }),
  ]
}

test "each way to name the parent is known" {
  expect read("super(A, self).f()").actions is [:call(Call { target: :after(_), .. })]
  expect read("super(type(self), self).f()").actions
    is [:call(Call { target: :after_own_type, .. })]
  expect read("super(self.__class__, self).f()").actions
    == read("super(type(self), self).f()").actions
  expect read("m.B.f(self, 1)").actions is [:call(Call { target: :named(_), positional: 1, .. })]
  expect actions("super().g()\nself.file.f(1)\nclass B:\n def f(self): super().f()") == ""
}

test "arguments that can't be seen make a call open" {
  expect actions("super().f(**options)") == "open call"
  expect actions("args = args[1:]\nsuper().f(*args)") == "open call"
  expect actions("super().f(**kw, a=kw.pop('a'))") == "pop a, open call"
}

test "changes to kwargs are kept in the order that they run" {
  expect actions("super().f(a=kw.pop('a', 1), **kw)\ndel kw['b']") == "pop a?, call, pop b"
  expect actions("kw['a'] = kw['b']\nkw.setdefault('c', 1)") == "read b, put a, put c?"
  expect actions("kw.update(\{'a': 1}, b=2)") == "put a, put b"
}

test "any other use of kwargs loses track of it" {
  body = each("tidy(kw)", "kw.pop(name)", "kw = \{}", "kw.update(more)", "[kw.pop('a') for _ in x]")
  expect actions(body) == "lost"
}

test "reading kwargs doesn't change it" {
  method = read("kw.get('a')\nlog('b' in kw, **kw)")
  expect method.actions == [] and method.peeks.keywords == ["a", "b"] and method.peeks.is_at_all
}

expect not read("if len(kw) > 0: work()").peeks.is_at_all

test "a parent call that can't be followed is noted" {
  expect obscurities("parent = super()\nparent.f()") is [:indirect_super, :mention(_)]
  expect obscurities("run(super().f)") == [:indirect_super]
  expect obscurities("super(A, other).f()") == [:indirect_super]
  expect obscurities("later(lambda: super().f())") == [:nested_call]
  expect obscurities("self.f()") == [:calls_itself]
}

expect read("'Says what it does.'\nraise NotImplementedError()").is_empty
expect not read("self.ready = True").is_empty

test "only branches that matter to the chain are kept" {
  expect actions("if a: raise E\nif b: x = 1\nsuper().f()\nif c: return 1\nreturn 2") == "call"
  expect actions("if a: return\nsuper().f()") == "(return | ), call"
  expect actions("if a: super().f(1)\nelif b: super().f(2)") == "(call | call | )"
  expect actions("a and super().f()") == "(call | )"
  expect actions("match a:\n case 1: super().f()\n case _: kw['a'] = 1") == "(call | put a)"
  expect actions("if a: kw['a'] = 1\nelse: kw.setdefault('a')") == "(put a | put a?)"
}

test "a test of kwargs is kept as a test" {
  expect actions("if 'a' not in kw: kw['a'] = 1") == "has a ( | put a)"
  expect actions("if kw: raise TypeError") == "has any (raise | )"
  expect actions("if 'a' in kw and ready: return\nkw['b']") == "if (return | ), read b"
}

test "a test that changes kwargs can't be asked again afterward" {
  expect actions("if 'a' in kw and kw.pop('a'): super().f()") == "has a (pop a | ), (call | )"
}

test "a test that nests deeply is still read" {
  condition = "'a' in kw and (b or (".repeat(40) + "c" + "))".repeat(40)
  expect obscurities("if {condition}: super().f()") == [:too_deep]
}

test "a loop is only followed as far as it can be" {
  expect obscurities("for x in xs: super().f(x)") == [:call_in_loop]
  expect actions("for x in xs:\n if x: return\nsuper().f()") == "(return | ), call"
  expect actions("while x: kw.pop('a')").starts_with("lost")
}

test "a handler is a branch, unless the block that it guards has a part in the chain" {
  expect actions("try: return cache[0]\nexcept E: super().f()") == "( | call)"
  expect actions("try: kw.pop('a')\nexcept KeyError: pass") == "pop a?"
  expect actions("try: load(kw.pop('a'))\nexcept OSError: return\nsuper().f()")
    == "pop a, ( | return), call"
  expect actions("try: return 1\nfinally: super().f()") == "(return) finally (call)"
  expect obscurities("try: super().f()\nexcept E: log()") == []
  expect obscurities("try: super().f(1)\nexcept E: super().f()") == [:call_in_try]
  expect obscurities("try: load(); super().f()\nexcept E: log()") == [:call_in_try]
}

test "a long run of elifs is read" {
  expect actions("if a: pass\n" + "elif b: super().f()\n".repeat(500)).count("call") == 500
}

test "branches that nest too deeply are noted, and the file is still read" {
  expect obscurities("if a: pass\n" + "elif 'k' in kw: super().f()\n".repeat(24)) == []
  expect obscurities("if a: pass\n" + "elif 'k' in kw: super().f()\n".repeat(500)) == [:too_deep]
  levels = each(25, 26)
  nested =
    List.filled_by(levels, level => " ".repeat(level) + "if a:\n{" ".repeat(level)} super().f()\n")
  expect obscurities(nested.join("")).is_empty() == (levels == 25)
}

test "a parent call is noted if anything before it in a try could raise" {
  body = each(
    "try: super().f(load())\nexcept E: pass",
    "try:\n if a: raise E\n else: super().f()\nexcept E: pass",
    "try: load(); super().f()\nexcept E:\n if a: return\n raise",
    "try: load(); super().f()\nfinally: return",
  )

  expect obscurities(body) == [:call_in_try]
}

expect obscurities("try: load(); super().f()\nexcept E: raise\nfinally: close()") == []

test "a handler is still a way on when its block ends by leaving, or when it edits kwargs" {
  expect actions("try: return load(kw.pop('a'))\nexcept E: pass\nsuper().f()")
    == "pop a, (return | ), call"
  expect actions("try: kw.pop('a')\nexcept KeyError: kw['b'] = 1; return\nsuper().f()")
    == "pop a?, lost, ( | put b, return), call"
  expect obscurities("try:\n kw.pop('a')\n if a: return load()\nexcept E: pass\nsuper().f()")
    == [:call_in_try]
}

test "an edit that an exception may have cut off isn't counted on" {
  expect actions("try: kw.pop('a'); kw.pop('b')\nexcept KeyError: pass")
    == "pop a?, pop b?, ( | lost)"
  expect obscurities("try: load(); kw.pop('a')\nfinally: super().f(**kw)") == [:call_in_try]
}
