import ./helpers { program_of, subject_of }

// Returns the call for a class whose __init__ has these parameters and body, below this root.
fn call_for(root: Str, parameters: Str, body: Str) -> Text {
  program = program_of("""
    class Root:
      def __init__(self, {root}): pass
    class Child(Root):
      def __init__(self, {parameters}): {body}
    """)

  (call, _) = assume_call(subject_of(program, "__init__"), none)
  "_ ".repeat(call.positional) + call.keywords.join(" ")
}

test "without **kwargs, the call has just the first method's parameters" {
  expect call_for("size", "a, /, b, *, c=1", "super().__init__(1)") == "_ b c"
}

test "with **kwargs, it also has what the chain asks for" {
  expect call_for("size, color=0", "a, **kw", "kw.pop('b', 0); super().__init__(**kw)")
    == "a b size color"
}

test "a keyword that the chain fills in itself is left out" {
  expect call_for("size, color", "**kw", "super().__init__(size=1, **kw)") == "color"
  expect call_for("size, color", "**kw", "super().__init__(1, **kw)") == "color"
  expect call_for("size", "**kw", "kw['size'] = 1; super().__init__(**kw)") == ""
}

test "a keyword stays if it's read, or silently dropped, since those are the mistakes to find" {
  expect call_for("size", "**kw", "super().__init__(size=kw.get('size'), **kw)") == "size"
  expect call_for("size=0", "**kw", "super().__init__()") == "size"
}

test "*args is only filled where keywords can't do the job" {
  expect call_for("size", "*args, **kw", "super().__init__(*args, **kw)") == "size"
  expect call_for("size, color", "a, *args", "super().__init__(*args)") == "_ _ _ "
  expect call_for("size", "*args", "super().__init__()") == ""
}

test "a built-in's optional parameters get nothing" {
  (base, name, call) = each(
    ("ImportError", "__init__", Arguments {}),
    ("Passing, ImportError", "__init__", Arguments {}),
    ("list", "sort", Arguments {}),
    ("dict", "pop", Arguments { positional: 1 }),
  )

  program = program_of("""
    class Passing:
      def __init__(self, *args, **kw): super().__init__(*args, **kw)
    class A({base}): pass
    """)

  expect assume_call(subject_of(program, name), none).0 == call
}

test "*args is filled for a built-in, even if an unknown base may come before it" {
  program = program_of("class A(list, Unknown):\n def insert(self, *args): super().insert(*args)")
  expect assume_call(subject_of(program, "insert"), none).0.positional == 2
}
