// The methods that Python writes for a class, and a dataclass's __post_init__.
import server/scenarios { CommandResult, run_command }
import ../main { with_files }

test "the methods that a dataclass is given are steps" with scenarios {
  source = """
    from dataclasses import dataclass
    class Redacted:
        def __repr__(self): return super().__repr__().replace("secret", "***")
    @dataclass
    class User(Redacted):
        password: str
    @dataclass(repr=False)
    class Admin(Redacted):
        password: str
    @dataclass
    class Point:
        x: int
    class Traced:
        def __eq__(self, other):
            print("compared")
            return super().__eq__(other)
    class Pin(Point, Traced): pass
    """

  with_files([("users.py", source)], () => {
    expect run_command("--class User --class Admin --class Pin users.py") == CommandResult {
      exit_code: 1,
      stdout: """
        User (users.py:5): sound
          order: User, Redacted, object
          __init__(password=): sound
            1. User.__init__ (users.py:5) takes password
          __repr__(): sound
            1. User.__repr__ (users.py:5)
            -  Redacted.__repr__ (users.py:3) is overridden

        Admin (users.py:8): sound
          order: Admin, Redacted, object
          __init__(password=): sound
            1. Admin.__init__ (users.py:8) takes password
          __repr__(): sound
            1. Redacted.__repr__ (users.py:3)
            2. object.__repr__ (built in)

        Pin (users.py:17): broken
          order: Pin, Point, Traced, object
          __init__(x=): sound
            1. Point.__init__ (users.py:11) takes x
          __eq__(other=): broken
            1. Point.__eq__ (users.py:11) takes other
            -  Traced.__eq__ (users.py:14) SKIPPED: step 1 calls no parent

        3 classes: 2 sound, 1 broken

        """,
    }
  })
}

test "a chain stops at the __hash__ that a class loses by defining __eq__" with scenarios {
  source = """
    class Key:
        def __hash__(self): return 1
    class Loose(Key):
        def __eq__(self, other): return True
    class Tight(Loose):
        def __hash__(self): return super().__hash__()
    """

  with_files([("keys.py", source)], () => {
    expect run_command("--class Tight keys.py") == CommandResult {
      exit_code: 3,
      stdout: """
        Tight (keys.py:5): unsure
          order: Tight, Loose, Key, object
          __init__(): sound
            1. object.__init__ (built in)
          __hash__(): unsure
            1. Tight.__hash__ (keys.py:6)
            2. Loose.__hash__ (keys.py:3)
                 UNSURE: it isn't a plain method definition
            -  Key.__hash__ (keys.py:2) UNSURE: it may be skipped

        1 class: 1 unsure

        """,
    }
  })
}

test "a generated method is unsure if its option can't be read, and total_ordering's is a step"
    with scenarios {
  source = """
    from dataclasses import dataclass
    from functools import total_ordering
    from settings import COMPARE

    class Traced:
        def __eq__(self, other):
            return super().__eq__(other)

    @dataclass(eq=COMPARE)
    class Point:
        x: int

    class Pin(Point, Traced):
        pass

    @total_ordering
    class Version:
        def __lt__(self, other):
            return True

    class Release(Version):
        def __ge__(self, other):
            return super().__ge__(other)
    """

  with_files([("given.py", source)], () => {
    expect run_command("--class Pin --class Release given.py") == CommandResult {
      exit_code: 3,
      stdout: """
        Pin (given.py:13): unsure
          order: Pin, Point, Traced, object
          __init__(x=): sound
            1. Point.__init__ (given.py:10) takes x
          __eq__(): unsure
            1. Point.__eq__ (given.py:10)
                 UNSURE: it isn't a plain method definition
            -  Traced.__eq__ (given.py:6) UNSURE: it may be skipped

        Release (given.py:21): sound
          order: Release, Version, object
          __init__(): sound
            1. object.__init__ (built in)
          __ge__(other=): sound
            1. Release.__ge__ (given.py:22) takes other
            2. Version.__ge__ (given.py:17) takes other

        2 classes: 1 sound, 1 unsure

        """,
    }
  })
}

test "a sibling's __post_init__ is skipped, and an ancestor's is overridden" with scenarios {
  source = """
    from dataclasses import dataclass
    @dataclass
    class Timed:
        def __post_init__(self): self.started = 0
    @dataclass
    class Logged:
        def __post_init__(self): self.log = []
    @dataclass
    class Job(Timed, Logged):
        name: str
    @dataclass
    class Untimed(Timed):
        def __post_init__(self): self.started = None
    """

  with_files([("jobs.py", source)], () => {
    expect run_command("--class Timed --class Job --class Untimed jobs.py") == CommandResult {
      exit_code: 1,
      stdout: """
        Timed (jobs.py:3): sound
          order: Timed, object
          __init__(): sound
            1. Timed.__init__ (jobs.py:3)

        Job (jobs.py:9): broken
          order: Job, Timed, Logged, object
          __init__(name=): sound
            1. Job.__init__ (jobs.py:9) takes name
            -  Timed.__init__ (jobs.py:3) is overridden
            -  Logged.__init__ (jobs.py:6) is overridden
          __post_init__(): broken
            1. Timed.__post_init__ (jobs.py:4)
            -  Logged.__post_init__ (jobs.py:7) SKIPPED: step 1 calls no parent

        Untimed (jobs.py:12): sound
          order: Untimed, Timed, object
          __init__(): sound
            1. Untimed.__init__ (jobs.py:12)
            -  Timed.__init__ (jobs.py:3) is overridden
          __post_init__(): sound
            1. Untimed.__post_init__ (jobs.py:13)
            -  Timed.__post_init__ (jobs.py:4) is overridden

        3 classes: 2 sound, 1 broken

        """,
    }
  })
}

test "--keyword doesn't go to __post_init__, unless --method names it" with scenarios {
  source = """
    from dataclasses import dataclass
    class A:
      def __post_init__(self): work()
    @dataclass
    class B(A):
      size: int
      def __post_init__(self): work()
    """

  with_files([("a.py", source)], () => {
    expect run_command("a.py -c B -k size").stdout.contains("__post_init__(): sound")
    expect run_command("a.py -c B -k size -m __post_init__").stdout.contains("(size=): broken")
    expect not run_command("a.py -c B -m __init__").stdout.contains("__post_init__")
  })
}
