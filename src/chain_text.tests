import ./helpers { program_of, subject_of }

fn explained(text: Str) -> Text {
  program = program_of(text)
  subject = subject_of(program, "__init__")
  lines(subject, chain.check(subject, none)).join("\n")
}

test "a repeat, a skip and a leftover keyword are each marked where they happen" {
  text = """
    class Root:
      def __init__(self): self.count = 0
    class Left(Root):
      def __init__(self, size, **kw): Root.__init__(self)
    class Right(Root):
      def __init__(self, color): super().__init__()
    class Both(Left, Right):
      def __init__(self, name, /, **kw): super().__init__(**kw); Root.__init__(self)
    """

  expect explained(text) == """
    __init__(_, size=, color=): broken
      1. Both.__init__ (a.py:8) takes name; passes on size, color
      2. Left.__init__ (a.py:4) takes size
           LEFTOVER: color is dropped here
      3. Root.__init__ (a.py:2)
      4. Root.__init__ (a.py:2) called by step 1
           REPEATED: it already ran at step 3
      -  Right.__init__ (a.py:6) SKIPPED: step 2 calls past it
    """
}

test "a path is only shown if it has something new" {
  text = """
    class A:
      def __init__(self, size=0): self.size = size
    class B(A):
      def __init__(self, **kw):
        if small: kw["size"] = 1
        if ready: return
        super().__init__(**kw)
    """

  expect explained(text) == """
    __init__(size=): broken
      if the branch at a.py:5 is taken and the branch at a.py:6 isn't taken:
        1. B.__init__ (a.py:4) passes on size
        2. A.__init__ (a.py:2) takes size
      if the branch at a.py:5 is taken and the branch at a.py:6 is taken:
        1. B.__init__ (a.py:4)
             LEFTOVER: size is dropped here
        -  A.__init__ (a.py:2) SKIPPED: step 1 calls no parent
      nothing more on 2 other paths
    """
}

test "an unknown base is named" {
  expect explained("import tk\nclass A(tk.Frame):\n def __init__(self): super().__init__(a=1)")
    == """
      __init__(): unsure
        1. A.__init__ (a.py:3) passes on a
        2. tk.Frame.__init__ (unknown) gets a
             UNSURE: what it does can't be seen
        UNSURE: the source of tk.Frame wasn't read
      """
}

test "each reason to be unsure of a chain is given" {
  text = """
    @register
    class Helper:
      def __init__(self): work()
    class Base:
      @assign_fields
      def __init__(self, size): pass
    class Child(Base):
      def __init__(self, **kw): tidy(kw); Helper.__init__(self); kw["name"]
    """

  expect explained(text) == """
    __init__(name=, size=): unsure
      1. Child.__init__ (a.py:8) reads name, size
           UNSURE: register may change the class that line 8 calls
           UNSURE: name may not be in its keywords
      2. Helper.__init__ (a.py:3)
      -  Base.__init__ (a.py:6) UNSURE: it may be skipped
    """

  // With nothing to change Helper, it's certain that Base isn't called.
  expect explained(text.replace("@register", ""))
    .ends_with("UNSURE: it's skipped, and its decorator may give it something to do")
}

test "a call that may be cut short or never started is marked at the step that it's about" {
  text = """
    class Root:
      async def __init__(self): work()
    class Base(Root):
      def __init__(self): super().__init__()
    class Child(Base):
      def __init__(self):
        with suppress(OSError): super().__init__()
    """

  expect explained(text) == """
    __init__(): unsure
      1. Child.__init__ (a.py:6)
           UNSURE: it may carry on after an exception cuts the call at line 7 short
      2. Base.__init__ (a.py:4)
      3. Root.__init__ (a.py:2)
           UNSURE: it only runs if it's awaited, which wasn't seen
    """
}

test "arguments that a decorator may take are still named" {
  expect explained(
    "@attr.s\nclass A: pass\nclass B(A):\n def __init__(self): super().__init__(1, x=2)"
  ) == """
    __init__(): unsure
      1. B.__init__ (a.py:4) passes on x
      2. object.__init__ (built in)
           UNSURE: it doesn't accept x, but a decorator may add an __init__ that does
           UNSURE: it doesn't accept 1 by position, but a decorator may add an __init__ that does
      UNSURE: attr.s may change A
    """
}

test "what a built-in refuses or cuts off is still named, if an unknown base may come first" {
  text = """
    class A:
      def __init__(self): work()
    class B(set, A, lib.Bag):
      def __init__(self): super().__init__(1, 2, x=3)
    """

  expect explained("import lib\n" + text) == """
    __init__(): unsure
      1. B.__init__ (a.py:5) passes on x
      2. set.__init__ (built in) takes iterable
           UNSURE: it doesn't accept x, but an unknown base may really come before it
           UNSURE: it doesn't accept 1 by position, but an unknown base may really come before it
      -  A.__init__ (a.py:3) UNSURE: it may be skipped
      UNSURE: the source of lib.Bag wasn't read
    """
}

test "a path on which an __init__ is replaced is shown" {
  text = """
    class A:
      def __init__(self): work()
    class B(A):
      def __init__(self, now):  # chains: replaces
        if now: super().__init__()
    """

  expect explained(text) == """
    __init__(now=): sound
      if the branch at a.py:5 is taken:
        1. B.__init__ (a.py:4) takes now
        2. A.__init__ (a.py:2)
      if the branch at a.py:5 isn't taken:
        1. B.__init__ (a.py:4) takes now
        -  A.__init__ (a.py:2) is replaced on purpose
    """
}
