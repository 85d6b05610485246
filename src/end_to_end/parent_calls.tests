// The ways to call a parent, and what can hide such a call.
import server/scenarios { CommandResult, run_command }
import ../main { with_files }

test "a private method doesn't reach its parent's of the same spelling" with scenarios {
  source = "class A:\n def __load(self): work()\nclass B(A):\n def __load(self): super().__load()"
  with_files([("a.py", source)], () => {
    result = run_command("a.py")
    expect result.exit_code == 1 and result.stdout.contains("_B__load(): broken")
    expect result.stdout.contains("BAD CALL: line 4")
  })
}

test "another name for super leaves the chain unsure, with no skip" with scenarios {
  source = """
    _super = super
    class Base:
        def __init__(self): self.ready = True
    class Aliased(Base):
        def __init__(self): _super(Aliased, self).__init__()
    class Plain(Base):
        def __init__(self): super().__init__()
    """

  with_files([("alias.py", source)], () => {
    expect run_command("--problems alias.py")
      == CommandResult { exit_code: 3, stdout: "3 classes: 2 sound, 1 unsure\n" }
  })
}

const loop_over_bases = """
  class A:
      def close(self):
          print("a")
  class B(A): pass
  class C(A): pass
  class D(B, C):
      def close(self):
          for base in D.__bases__:
              base.close(self)
  """

test "a method that calls its namesake in a loop over the bases is followed" with scenarios {
  with_files([("loop.py", loop_over_bases)], () => {
    result = run_command("loop.py -c D")
    expect result.exit_code == 3 and result.stdout.contains("close(): unsure")
    expect result.stdout.count("UNSURE: line 8 calls a parent in a loop") == 1
  })
}

test "a base with a control character inside an f-string's braces is just unknown" with scenarios {
  odd = "class Odd(make(f\"\{'\u{1}'}\")):\n    pass\n"
  with_files([("loop.py", loop_over_bases), ("odd.py", odd)], () => {
    expect run_command("--problems loop.py odd.py")
      == CommandResult { exit_code: 3, stdout: "5 classes: 3 sound, 2 unsure\n" }
  })
}

test "an __init__ that's a generator or a coroutine isn't sound" with scenarios {
  source = """
    class Base:
        def __init__(self): self.ready = True
    class Yields(Base):
        def __init__(self):
            yield
            super().__init__()
    class Waits:
        async def __init__(self): self.ready = True
    class Helper(Base):
        def __init__(self):
            def rows(): yield 1
            self.rows = rows
            super().__init__()
    """

  with_files([("lazy.py", source)], () => {
    expect run_command("--problems lazy.py")
      == CommandResult { exit_code: 3, stdout: "4 classes: 2 sound, 2 unsure\n" }
  })
}

test "a parent's coroutine is only sound if it's awaited, and no exception can cut it off"
    with scenarios {
  source = """
    class Link:
        async def close(self):
            print("closed")

    class Waits(Link):
        async def close(self):
            await super().close()

    class Forgets(Link):
        async def close(self):
            super().close()

    class Flushes(Link):
        async def close(self):
            try:
                self.flush()
                await super().close()
            except OSError:
                pass

    class Other:
        pass
    """

  with_files([("links.py", source)], () => {
    expect run_command("--method close links.py") == CommandResult {
      exit_code: 3,
      stdout: """
        Link (links.py:1): sound
          order: Link, object
          close(): sound
            1. Link.close (links.py:2)

        Waits (links.py:5): sound
          order: Waits, Link, object
          close(): sound
            1. Waits.close (links.py:6)
            2. Link.close (links.py:2)

        Forgets (links.py:9): unsure
          order: Forgets, Link, object
          close(): unsure
            1. Forgets.close (links.py:10)
            2. Link.close (links.py:2)
                 UNSURE: it only runs if it's awaited, which wasn't seen

        Flushes (links.py:13): unsure
          order: Flushes, Link, object
          close(): unsure
            1. Flushes.close (links.py:14)
                 UNSURE: line 15 has a parent call that depends on an exception
            2. Link.close (links.py:2)

        4 classes: 2 sound, 2 unsure

        """,
    }
  })
}

test "a decorator may take arguments that object refuses, but doesn't excuse a skip"
    with scenarios {
  source = """
    import attr

    @attr.s
    class Base:
        x = attr.ib()

    class Child(Base):
        def __init__(self):
            super().__init__(x=1)

    class Forgetful(Child):
        def __init__(self):
            self.y = 2
    """

  with_files([("fields.py", source)], () => {
    expect run_command("--problems fields.py") == CommandResult {
      exit_code: 1,
      stdout: """
        Forgetful (fields.py:11): broken
          order: Forgetful, Child, Base, object
          __init__(): broken
            1. Forgetful.__init__ (fields.py:12)
            -  Child.__init__ (fields.py:8) SKIPPED: step 1 calls no parent
            UNSURE: attr.s may change Base

        3 classes: 2 unsure, 1 broken

        """,
    }
  })
}
