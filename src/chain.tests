import ./helpers { program_of, subject_of }

// Checks a method of the last class. In the source, `f(` at the start of a line defines it.
// Returns the verdict, and then each fault and each method that doesn't run.
fn findings(name: Str, text: Str) -> Text {
  program = program_of(text.replace("\n f(", "\n def f(").replace("f(", "{name}("))
  chain = check(subject_of(program, name), none)
  var found: List<Text> = [chain.verdict.name]
  for path in chain.paths {
    for step in path.run.steps {
      for fault in step.faults {
        found.push_unique("{program.classes[step.class].name} {fault}")
      }
    }

    for each in path.not_run {
      if each.absence is :nothing_to_run { continue }
      found.push_unique("{program.classes[each.definer.class].name} {each.absence.name}")
    }
  }

  found.join(", ")
}

fn setup(text: Str) -> Text { findings("__init__", text) }

// The class C(A, B), where A and B both inherit from R, and A has this method.
fn diamond(parameters: Str, body: Str) -> Text {
  """
    class R:
     f(self): work()
    class A(R):
     f(self, {parameters}): {body}
    class B(R):
     f(self, b=0, **kw): super().f(**kw)
    class C(A, B): pass
    """
}

expect setup(diamond("a, **kw", "super().f(**kw)")) == "sound"

test "a class that doesn't call super cuts off the rest" {
  expect setup(diamond("a", "work()")) == "broken, B skipped, R skipped"
  expect setup(diamond("a", "R.f(self)")) == "broken, B skipped"
  expect setup(diamond("a, **kw", "a and super().f(**kw)"))
    == `broken, A dropped("b"), B skipped, R skipped`
}

expect setup("class A:\n f(self): super(object, self).f()") == "broken, A no_parent_method(2)"

test "a method that runs twice is marked, unless it's empty" {
  twice = "\nclass D(A, B):\n f(self): A.f(self); B.f(self)"
  expect setup(diamond("", "R.f(self)") + twice) == "broken, R repeated(2)"
  expect setup(diamond("", "R.f(self)").replace("work()", "pass") + twice) == "sound"
}

test "a keyword that's read but not removed is left over at the end" {
  expect setup(diamond("**kw", "kw.get('a'); super().f(**kw)")) == `broken, R unexpected("a")`
}

test "a keyword that isn't passed on is dropped" {
  expect setup(diamond("**kw", "super().f()")) == `broken, A dropped("b")`
}

test "a keyword may be held back from an ancestor, but not from a sibling" {
  expect setup(diamond("b, **kw", "super().f(**kw)")) == `broken, B intercepted("b", 0)`
  expect setup(diamond("b, **kw", "super().f(b=b, **kw)")) == "sound"
  expect setup("class A:\n f(self, a=0): work()\nclass B(A):\n f(self, a): super().f()") == "sound"
}

test "a parent may ignore the keywords that are meant for another" {
  text = """
    class A:
     f(self, a, **kw): work()
    class B:
     f(self, b, **kw): work()
    class C(A, B):
     f(self, **kw): A.f(self, **kw); B.f(self, **kw)
    """

  expect setup(text) == "sound"
}

test "any other method may replace its ancestors', but not cut off a sibling's unawares" {
  expect findings("save", diamond("", "work()")) == "broken, B skipped, R overridden"
  expect findings("save", diamond("**kw", "x or super().f(**kw)"))
    == "sound, B overridden, R overridden"
}

test "any other method may choose among its ancestors' by name" {
  expect findings("save", diamond("", "work()") + "\nclass D(A, B):\n f(self): A.f(self)")
    == "sound, B overridden, R overridden"
  expect findings("save", diamond("", "R.f(self)")) == "broken, B skipped"
}

test "an unknown base is never sound, wherever it is and whether or not it's reached" {
  bases = each("U", "U, A", "A, U")
  body = each("pass", "f(self): work()", "f(self): super().f()", "f(self): U.f(self)")
  expect not setup("class A:\n f(self): work()\nclass C({bases}):\n {body}").starts_with("sound")
}

test "an unknown base may call what follows it, but doesn't hide what goes wrong before it" {
  expect setup("class A:\n f(self): work()\nclass C(U, A): pass") == "unsure, A perhaps_skipped"
  expect setup(diamond("", "work()") + "\nclass D(C, U): pass") == "broken, B skipped, R skipped"
}

test "a dataclass stands in for the dataclasses above it, but skips any other base's setup" {
  data = "from dataclasses import dataclass\n@dataclass\nclass A:\n a: int\n"
  expect setup(data + "@dataclass\nclass B(A):\n b: int") == "sound, A overridden"
  expect setup(data + "class B(A):\n f(self): work()") == "broken, A skipped"
  expect setup(data + "class B(A):\n f(self): super().f()") == `broken, A missing("a")`

  mixed = data + "class P:\n f(self): work()\n@dataclass\nclass B(P):\n b: int"
  expect setup(mixed) == "broken, P skipped"
  expect setup(mixed + "\n def __post_init__(self): super().f()") == "unsure, P perhaps_skipped"
}

test "code that may change a class leaves it unsure" {
  expect setup("@register\nclass A: pass\nclass B(A): pass") == "unsure"
  expect setup("class A(metaclass=Meta): pass") == "unsure"
  expect setup("import abc, typing\n@typing.final\nclass A(metaclass=abc.ABCMeta): pass") == "sound"
}

test "a path that raises skips nothing, and a chain with no other path isn't sound" {
  expect setup(diamond("**kw", "raise E")) == "unsure"
}

test "a chain with too many paths to follow isn't sound" {
  edits = List.filled_by(11, n => "x and kw.setdefault('k{n}', 1)").join("; ")
  expect setup("class A:\n f(self, **kw): {edits}") == "unsure"
}

test "an empty method that's skipped isn't sound if a decorator may give it something to do" {
  text = "class A:\n @assign_fields\n f(self, size): pass\nclass B(A):\n f(self): work()"
  expect setup(text) == "unsure, A perhaps_needed"
  expect setup(text.replace("assign_fields", "classmethod")) == "sound"
  expect findings("save", text) == "sound, A overridden"
}

test "a class outside the order is unsure to call if something may change it" {
  text = "@register\nclass A:\n f(self): work()\nclass B:\n f(self): A.f(self)"
  expect setup(text) == "unsure" and setup(text.replace("@register", "")) == "sound"
}

test "a keyword that's only read is kept from a sibling just as one that's taken is" {
  use = each("kw.get('b')", "kw['b']", "log(**kw)", "self.options = kw")
  expect setup(diamond("**kw", "{use}; super().f()")) == `broken, B intercepted("b", 0)`
}

test "a sibling wants a keyword that it gets from **kwargs" {
  text = """
    class A:
     f(self, color, **kw): super().f(**kw)
    class B:
     f(self, **kw): self.color = kw.get('color')
    class C(A, B): pass
    """

  expect setup(text) == `broken, B intercepted("color", 0)`
}

test "a keyword that may be among unseen arguments isn't said to be kept" {
  text = diamond("**kw", "tidy(kw); super().f(**kw)")
    .replace("f(self): work()", "f(self, b=0): work()")
    .replace("b=0, **kw): super().f(**kw)", "b=0): super().f()")
  expect setup(text) == "unsure"
}

test "the caller's keyword is dropped even if the parent is given another of that name" {
  arguments = each("size=1", "1")
  program = program_of("""
    class A:
      def __init__(self, size): work()
    class B(A):
      def __init__(self, **kw): super().__init__({arguments})
    """)

  chain = check(subject_of(program, "__init__"), Arguments { keywords: ["size"] })
  expect chain.paths[0].run.steps[0].faults == [:dropped("size")]
}

test "a chain isn't sound if a swallowed exception could cut it short" {
  expect setup(diamond("**kw", "\n  with suppress(OSError): load(); super().f(**kw)")) == "unsure"

  // If load() raises, D carries on without B and R.
  above = diamond("**kw", "load(); super().f(**kw)") + "\nclass D(C):\n f(self, **kw):\n  "
  guard =
    each("try: ...\n  except OSError: pass", "try: ...\n  finally: return", "with suppress(E): ...")
  expect setup(above + guard.replace("...", "super().f(**kw)")) == "unsure"
  expect setup(above + "try: super().f(**kw)\n  except OSError: close(); raise") == "sound"
}

test "a KeyError that's suppressed is no fault" {
  body = "\n  kw.pop('a')\n  with suppress(KeyError): kw.pop('a')\n  super().f(**kw)"
  expect setup(diamond("**kw", body)) == "sound"
}

test "a coroutine or a generator that's called and never started isn't sound" {
  text = each(
    "class A:\n async def f(self): work()\nclass B(A):\n f(self): super().f()",
    "class A:\n async def f(self): work()\nclass B(A):\n async def f(self): A.f(self)",
    "class A:\n async def f(self): work()\nclass B(A):\n async def f(self): return super().f()",
    "class A:\n f(self): yield 1\nclass B(A):\n f(self): super().f(); yield 2",
  )

  expect findings("close", text) == "unsure"
}

test "a super call that has the wrong class, or none, isn't sound" {
  expect findings("__new__", "class A:\n f(cls): return super().f()") == "unsure"

  text = """
    from dataclasses import dataclass
    class A:
     f(self): work()
    @dataclass(slots=True)
    class B(A):
     f(self): super().f()
    """

  expect findings("__post_init__", text) == "unsure"
  expect findings("__post_init__", text.replace("super()", "super(B, self)")) == "sound"
}

// A class below these bases, whose method has this body.
fn below(bases: Str, body: Str) -> Text { "class C({bases}):\n f(self): {body}" }

test "a built-in's arguments are checked by number and name" {
  expect setup(below("KeyError", "super().f(1, 2, 3)")) == "sound"
  expect setup(below("KeyError", "super().f(name=1)")) == `broken, KeyError unexpected("name")`
  expect setup(below("dict", "super().f(1, iterable=2)")) == "sound"
  expect setup(below("dict", "super().f(1, 2)")) == "broken, dict too_many_positional(1)"
  expect findings("insert", below("list", "super().f(1)")) == `broken, list missing("object")`
}

test "a built-in that lacks the method lets the call go on" {
  expect findings("add", "class A:\n f(self): work()\n" + below("list, A", "super().f()"))
    == "sound"
}

test "an attribute of a built-in that isn't a method can't be followed" {
  expect findings("__hash__", below("dict", "return super().f()")) == "unsure"
}

test "a sibling may not keep a built-in's keyword, but may share a name with its other parameters" {
  text = "class A:\n f(self, name, iterable): super().f()\n"
  expect setup(text + "class C(A, ImportError): pass")
    == `broken, ImportError intercepted("name", 0)`
  expect setup(text + "class C(A, list): pass") == "sound"
}

test "four built-ins need their setup, or that of a built-in below them" {
  base =
    each("OSError", "BrokenPipeError", "SyntaxError", "TabError", "StopIteration", "SystemExit")
  expect setup(below(base, "work()")) == "broken, {base} skipped"
  expect setup(below(base, "super().f()")) == "sound"
  expect setup("class C(KeyError, {base}): pass") == "broken, {base} skipped"
  expect findings("__str__", below(base, "work()")) == "sound"
}

test "any other built-in may be skipped" {
  base = each("dict", "list", "set", "ImportError", "StopAsyncIteration", "KeyboardInterrupt")
  expect setup(below(base, "work()")) == "sound"
  expect setup(below("TimeoutError, ConnectionError", "ConnectionError.f(self)")) == "sound"
}

test "a built-in's setup may be lost on one path, or to a dataclass" {
  expect setup(below("OSError", "x and super().f()")) == "broken, OSError skipped"
  expect setup(below("OSError", "later(super().__init__)")) == "unsure, OSError perhaps_skipped"
  expect setup("import dataclasses\n@dataclasses.dataclass\nclass C(OSError): pass")
    == "broken, OSError skipped"
}

test "object's __new__ doesn't stand in for a built-in's" {
  expect findings("__new__", below(each("dict", "KeyError"), "return object.f(self)")) == "unsure"
  expect findings("__new__", below("KeyError", "return Exception.f(self)")) == "sound"
}

test "with an unknown base, what a built-in cuts off is unsure, but not what my own class does" {
  mixin = "class A(Exception):\n f(self): work()\n"
  expect setup(mixin + "class C(KeyError, A, U): pass") == "unsure, A perhaps_skipped"
  expect setup("class C(KeyError, OSError, U): pass") == "unsure, OSError perhaps_skipped"
  expect setup(mixin + below("A, U", "Exception.f(self)")) == "broken, A skipped"
  expect setup(below("OSError, U", "work()")) == "broken, OSError skipped"
}

test "a decorator only shields a built-in's __init__ if the call passes over its class" {
  above = "@fields\nclass A: pass\n"
  expect setup(above + below("A, Exception", "super().f(a=1)")) == "unsure"
  expect setup(above + below("Exception, A", "super().f(a=1)"))
    == `broken, Exception unexpected("a")`
  expect findings("clear", above + below("A, list", "super().f(1)"))
    == "broken, list too_many_positional(1)"
}

test "with an unknown base, a call that a built-in refuses is unsure" {
  expect findings("append", below("list, U", "super().f({each("", "1, 2", "1, a=2")})")) == "unsure"
}

test "a call to a built-in that isn't in the order is never sound" {
  other = each("", "class Other(ValueError): pass\n")
  expect setup(other + below(each("", "dict", "Exception"), "ValueError.f(self)")) == "unsure"
}

test "slots that Python may refuse beside a built-in leave the class unsure" {
  (text, verdict) = each(
    ("class A:\n __slots__ = ('size',)", "unsure"),
    ("class A:\n __slots__ = ()\n __slots__ += names", "unsure"),
    ("class A(Exception):\n __slots__ = 'size'", "unsure"),
    (
      "import dataclasses\n@dataclasses.dataclass(slots=True, init=False)\nclass A:\n size: int",
      "unsure",
    ),
    ("class A(ImportError):\n __slots__ = ('size',)", "sound"),
    ("class A:\n __slots__ = ()", "sound"),
    ("class A:\n __slots__ = ['__weakref__']", "sound"),
  )

  expect setup(text + "\nclass C(A, ImportError): pass") == verdict
  expect setup(text + "\nclass C(A): pass") == "sound"
}

const comment = "  # chains: replaces"

test "the comment covers what its class inherits, but not a sibling that it cuts off" {
  text = diamond("", "work()" + comment)
  expect setup(text) == "broken, B skipped, R replaced"
  expect setup(diamond("", "R.f(self)" + comment)) == "broken, B skipped"
  expect setup(text + "\n" + below("A, B", "A.f(self)").replace("C", "D") + comment)
    == "sound, B replaced, R replaced"
}

// The class B(A), whose method has the comment and calls no parent.
const replacing = "class A:\n f(self): work()\nclass B(A):\n f(self): work()  # chains: replaces\n"

test "the comment only carries over to a subclass, on the paths that run its __init__" {
  expect setup(replacing + below("B", "super().f()")) == "sound, A replaced"
  expect setup(replacing + below("B", "x and super().f()"))
    == "broken, A replaced, B skipped, A skipped"
  expect setup(replacing + below("A", "B.f(self)")) == "broken, A skipped"
}

test "the comment does nothing on another method" {
  name = each("save", "__new__", "__post_init__")
  expect findings(name, diamond("", "work()" + comment)) == "broken, B skipped, R overridden"
  expect findings(name, diamond("", "R.f(self)") + "\nclass D(C):\n f(self): super().f()" + comment)
    == findings(name, diamond("", "R.f(self)") + "\nclass D(C):\n f(self): super().f()")
}

test "the comment covers an empty __init__ with a decorator, and a dataclass's" {
  above = each(
    "class A:\n @assign_fields\n f(self, size): pass\n",
    "import dataclasses\n@dataclasses.dataclass\nclass A:\n size: int\n",
  )

  expect setup(above + below("A", each("work()", "pass")) + comment) == "sound, A replaced"
}

test "the comment settles no doubt about what runs" {
  above = "class A(Exception):\n f(self): work()\n"
  expect setup(above + below("A", "later(super().__init__)") + comment)
    == "unsure, A perhaps_skipped"
  expect setup(above + below("KeyError, A, U", "super().f()") + comment)
    == "unsure, A perhaps_skipped"
  expect setup(above + below("A, U", "work()") + comment) == "unsure, A replaced"
}

test "the comment doesn't excuse a parent that it calls for skipping its own" {
  child = below("B", each("super().f()", "B.f(self)")) + comment
  expect setup(replacing.replace(comment, "") + child) == "broken, A skipped"
  expect setup(replacing + child) == "sound, A replaced"
}

test "the comment covers a base that another of its class's bases cuts off" {
  bases = "class A:\n f(self): work()\nclass B:\n f(self): work()\n"
  expect setup(bases + below(each("A, B", "dict, B"), "super().f()") + comment)
    == "sound, B replaced"
}

test "a comment where nothing is replaced doesn't excuse a sibling that cuts the chain" {
  text = """
    class A:
     f(self): work()
    class B(A):
     f(self): super().f()  # chains: replaces
    class M({each("", "A")}):
     f(self): work()
    class C(B, M, A): pass
    """

  expect setup(text) == "broken, A skipped"
}

test "a subclass may run a sibling's setup beside the one that replaces its parent's" {
  mixin = "class M:\n f(self): work()\n"
  expect setup(replacing + mixin + below("B, M, A", "B.f(self); M.f(self)")) == "sound, A replaced"
}

test "the comment covers a built-in's setup under any of its names, if its class inherits that" {
  (base, expected) = each(
    ("OSError", "sound, TimeoutError replaced"),
    ("ConnectionError", "sound, ConnectionError replaced"),
    ("Exception", "broken, TimeoutError skipped"),
  )

  expect setup(below(base, "work()") + comment + "\nclass D(C, TimeoutError): pass") == expected
}

test "the comment doesn't excuse a parent for skipping a built-in's setup" {
  child = "\nclass D(C, TimeoutError):\n f(self): super().f()" + comment
  expect setup(below("OSError", "work()") + child) == "broken, TimeoutError skipped"
  expect setup(below("Exception", "work()") + child) == "sound, TimeoutError replaced"
}

test "a method that a dataclass may not have is only perhaps skipped" {
  (name, option) = each(("__repr__", "repr"), ("__init__", "init"))
  text = """
    from dataclasses import dataclass
    class A:
     f(self): work()
    @dataclass({option}=VALUE)
    class B: pass
    class C(A, B): pass
    """

  expect findings(name, text) == "unsure, B perhaps_skipped"
  expect findings(name, text.replace("{option}=", "**")) == "unsure, B perhaps_skipped"
  expect findings(name, text.replace("VALUE", "True")) == "broken, B skipped"
  expect findings(name, text.replace("VALUE", "False, **more")) == "sound"
}

test "total_ordering only writes a comparison that no ancestor has" {
  text = """
    from functools import total_ordering
    {each("class A:\n f(self, other): work()", "@total_ordering\nclass A:\n def __gt__(self, other): work()")}
    @total_ordering
    class B(A): pass
    """

  expect findings("__le__", text) == "sound"
}

test "a function's own name hides one that's imported with `as`" {
  text = "from contextlib import suppress as guard\nclass A:\n f(self): work()\n"
  body = "\n  with guard(E): load(); super().f()"
  expect setup(text + below("A", body)) == "unsure"
  expect setup(text + below("A", body).replace("(self)", "(self, guard)")) == "sound"
}

test "another name for super only excuses a skip if it may make the call" {
  text = "up = super\nclass A:\n f(self): work()\n" + below("A", "self.close()")
  expect setup(text + "\n def close(self): up(C, self).f()") == "unsure, A perhaps_skipped"
  expect setup(text + "\n def close(self): up(C, self).close()") == "broken, A skipped"
}
