// __new__, and how it shares a call with __init__.
import server/scenarios { CommandResult, run_command }
import ../main { with_files }

test "a class is broken if no call suits both __new__ and __init__" with scenarios {
  source = """
    class Single:
        def __new__(cls):
            return super().__new__(cls)

    class Config(Single):
        def __init__(self, path):
            self.path = path

    class Db:
        def __new__(cls, *args, **kwargs):
            return super().__new__(cls, *args, **kwargs)

        def __init__(self, url):
            self.url = url

    class ByPosition:
        def __new__(cls, value):
            return super().__new__(cls)

        def __init__(self, val):
            self.val = val
    """

  with_files([("make.py", source)], () => {
    expect run_command("--problems make.py") == CommandResult {
      exit_code: 1,
      stdout: """
        Config (make.py:5): broken
          order: Config, Single, object
          __new__(path=): broken
            1. Single.__new__ (make.py:2)
                 LEFTOVER: it doesn't accept path
            2. object.__new__ (built in)

        Db (make.py:9): broken
          order: Db, object
          __new__(url=): broken
            1. Db.__new__ (make.py:10) passes on url
            2. object.__new__ (built in)
                 LEFTOVER: it doesn't accept url

        4 classes: 2 sound, 2 broken

        """,
    }
  })
}

test "a __new__ that calls no parent only has to suit __init__ if it's followed" with scenarios {
  source = """
    class Factory:
      def __new__(cls): return cls.make()
      def __init__(self, path): work()
    class Base:
      def __new__(cls, path): return super().__new__(cls)
      def __init__(self, path): work()
    class Cached(Base):
      def __new__(cls): return cls.only
    """

  with_files([("a.py", source)], () => {
    expect run_command("a.py -c Factory -c Base").exit_code == 0
    expect run_command("a.py -c Cached").stdout.contains("__new__(path=): broken")
  })
}

test "--keyword goes to __new__ alone if the only __init__ is object's" with scenarios {
  source = """
    class Point:
        def __new__(cls, x):
            return super().__new__(cls)
    """

  with_files([("point.py", source)], () => {
    expect run_command("--keyword x point.py") == CommandResult {
      stdout: """
        Point (point.py:1): sound
          order: Point, object
          __init__(): sound
            1. object.__init__ (built in)
          __new__(x=): sound
            1. Point.__new__ (point.py:2) takes x
            2. object.__new__ (built in)

        1 class: 1 sound

        """,
    }
  })
}

test "--keyword goes to both __new__ and __init__, and either may use it" with scenarios {
  source = """
    class Pool:
        def __new__(cls, *args, **kwargs):
            return super().__new__(cls)

        def __init__(self, size=1):
            self.size = size

    class Cache:
        def __new__(cls):
            return super().__new__(cls)

        def __init__(self, size=1):
            self.size = size
    """

  with_files([("pool.py", source)], () => {
    expect run_command("--problems --keyword size pool.py") == CommandResult {
      exit_code: 1,
      stdout: """
        Cache (pool.py:8): broken
          order: Cache, object
          __new__(size=): broken
            1. Cache.__new__ (pool.py:9)
                 LEFTOVER: it doesn't accept size
            2. object.__new__ (built in)

        2 classes: 1 sound, 1 broken

        """,
    }
  })
}

test "with --keyword, __new__ and __init__ get the same arguments by position" with scenarios {
  source = """
    class A:
      def __new__(cls, key, /, size): return super().__new__(cls)
    class B(A):
      def __init__(self, key, size): work()
    class C(A):
      def __init__(self, size): work()
    """

  with_files([("a.py", source)], () => {
    expect run_command("a.py -c B -k size").stdout.count("(_, size=): sound") == 2
    expect run_command("a.py -c C -k size").stdout.contains("key is missing")
  })
}

test "a read in __new__ only excuses __init__ if it's on a path that doesn't raise" with scenarios {
  (statement, exit_code) =
    each(("if bad: log(kw.get('a'))", 0), ("if kw.get('b'): raise E(kw['a'])", 1))
  source = """
    class A:
      def __new__(cls, **kw):
        {statement}
        return super().__new__(cls)
      def __init__(self, b, **kw): work()
    """

  with_files([("a.py", source)], () => {
    expect run_command("a.py -k a -k b").exit_code == exit_code
  })
}

test "a class is unsure if its __new__ may repeat or prevent its setup" with scenarios {
  source = """
    class Base:
        def __init__(self): print("setup")
    class Twice(Base):
        def __new__(cls):
            obj = super().__new__(cls)
            obj.__init__()
            return obj
    class Below(Twice): pass
    class Forgot(Base):
        def __new__(cls):
            super().__new__(cls)
    class Once(Base):
        def __new__(cls):
            obj = super().__new__(cls)
            obj.made = True
            return obj
    """

  with_files([("made.py", source)], () => {
    expect run_command("--problems made.py")
      == CommandResult { exit_code: 3, stdout: "5 classes: 2 sound, 3 unsure\n" }
  })
}

test "the reason is given if a __new__ may repeat or prevent the setup" with scenarios {
  (body, reason) = each(
    (
      "obj = make(cls); obj.__init__(); return obj",
      "calls an __init__, so the setup may run twice",
    ),
    ("super().__new__(cls)", "doesn't return its object, so the setup may never run"),
  )

  with_files([("a.py", "class A:\n def __new__(cls): {body}")], () => {
    result = run_command("a.py {each("", "-m __init__", "-m __new__")}".trim_end())
    expect result.exit_code == 3 and result.stdout.contains("    UNSURE: A.__new__ {reason}\n")
  })
}
