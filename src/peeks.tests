import ./chain { Chain }
import ./helpers { program_of, subject_of }

// Checks a class whose __init__ has this body, and whose parent wants `color`.
fn checked(body: Str) -> Chain {
  program = program_of("""
    class A:
     def __init__(self, color=None, **kw): work()
    class B(A):
     def __init__(self, **kw):
      {body.replace("\n", "\n  ")}
    """)

  chain.check(subject_of(program, "__init__"), none)
}

// Returns what the first step reads on each path, and then its faults.
fn paths(body: Str) -> List<Text> {
  checked(body).paths.map(path => {
    step = path.run.steps[0]
    (step.read + step.faults.map(fault => "{fault}")).join(" ")
  })
}

test "a branch that only reads a keyword is a path, if that keyword is lost without it" {
  branch = each("if big: kw.get('color')", "try:\n if big: kw.get('color')\nexcept E: raise")
  expect paths("{branch}\nsuper().__init__()") == ["color", `dropped("color")`]
  expect paths("{branch}\nsuper().__init__(**kw)") == ["color"]
  expect paths("kw.get('text') or kw.get('title')\nsuper().__init__(color=1)") == ["text title"]
}

test "reads that lose nothing make no paths, and don't crowd out one that does" {
  reads = List.filled_by(20, n => "if big: kw.get('k{n}')\n").join("")
  expect checked(reads + "super().__init__(**kw)").verdict is :sound
  expect paths("if big: kw.get('color')\n{reads}super().__init__()").size == 2
}

test "reads that nest too deeply to follow lose nothing unless it's wanted" {
  tests = "if kw.get('k'): pass\n" + "elif kw.get('j'): pass\n".repeat(500)
  expect checked(tests + "super().__init__(**kw)").verdict is :sound
  expect checked(tests + "else: kw.get('color')\nsuper().__init__()").verdict is :broken
}

test "a keyword is wanted by a method that's replaced on purpose, or called by name" {
  (bases, call) = each(("A", "pass"), ("", "A.__init__(self)"))
  program = program_of("""
    class A:
     def __init__(self, color=None): work()
    class B({bases}):
     def __init__(self, **kw):  # chains: replaces
      if big: kw.get('color')
      {call}
    """)

  expect chain.check(subject_of(program, "__init__"), none).verdict is :broken
}

test "a method that replaces its parent's on one path needn't read a keyword there" {
  program = program_of("""
    class A:
     def save(self, color=None): work()
    class B(A):
     def save(self, **kw):
      if cached: return kw.get('color') if big else None
      super().save(**kw)
    """)

  found = chain.check(subject_of(program, "save"), none)
  expect found.verdict is :sound and found.paths.size == 2
}
