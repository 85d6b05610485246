// The comment `# chains: replaces`.
import server/scenarios { CommandResult, run_command }
import ../main { with_files }

test "a comment says that an __init__ replaces its parent's" with scenarios {
  source = """
    class Credentials:
        def __init__(self, key):
            self.key = key

    class Refreshed(Credentials):
        def __init__(self, fetch):  # chains: replaces
            self.fetch = fetch

    class Deferred(Refreshed):
        def __init__(self):  # noqa: D107  # chains: replaces\u{20}\u{20}
            self.fetch = None
    """

  with_files([("creds.py", source)], () => {
    expect run_command("creds.py") == CommandResult {
      exit_code: 0,
      stdout: """
        Credentials (creds.py:1): sound
          order: Credentials, object
          __init__(key=): sound
            1. Credentials.__init__ (creds.py:2) takes key

        Refreshed (creds.py:5): sound
          order: Refreshed, Credentials, object
          __init__(fetch=): sound
            1. Refreshed.__init__ (creds.py:6) takes fetch
            -  Credentials.__init__ (creds.py:2) is replaced on purpose

        Deferred (creds.py:9): sound
          order: Deferred, Refreshed, Credentials, object
          __init__(): sound
            1. Deferred.__init__ (creds.py:10)
            -  Refreshed.__init__ (creds.py:6) is replaced on purpose
            -  Credentials.__init__ (creds.py:2) is replaced on purpose

        3 classes: 3 sound

        """,
    }
  })
}

test "the comment carries over to the subclasses that run its __init__" with scenarios {
  source = """
    class Container:
        def __init__(self):
            self.contents = []

    class Bit(Container):
        def __init__(self):  # chains: replaces
            self.contents = ()

    class Raw(Bit):
        pass

    class Tagged(Bit):
        def __init__(self, tag):
            super().__init__()
            self.tag = tag

    class Blank(Bit):
        def __init__(self):
            self.tag = None
    """

  with_files([("bits.py", source)], () => {
    expect run_command("--class Raw --class Tagged --class Blank bits.py") == CommandResult {
      exit_code: 1,
      stdout: """
        Raw (bits.py:9): sound
          order: Raw, Bit, Container, object
          __init__(): sound
            1. Bit.__init__ (bits.py:6)
            -  Container.__init__ (bits.py:2) is replaced on purpose

        Tagged (bits.py:12): sound
          order: Tagged, Bit, Container, object
          __init__(tag=): sound
            1. Tagged.__init__ (bits.py:13) takes tag
            2. Bit.__init__ (bits.py:6)
            -  Container.__init__ (bits.py:2) is replaced on purpose

        Blank (bits.py:17): broken
          order: Blank, Bit, Container, object
          __init__(): broken
            1. Blank.__init__ (bits.py:18)
            -  Bit.__init__ (bits.py:6) SKIPPED: step 1 calls no parent
            -  Container.__init__ (bits.py:2) SKIPPED: step 1 calls no parent

        3 classes: 2 sound, 1 broken

        """,
    }
  })
}

test "the comment covers calling past a parent, and a built-in's setup" with scenarios {
  source = """
    class Client:
        def __init__(self, host):
            self.host = host

    class Connected(Client):
        def __init__(self, host):
            super().__init__(host)
            self.socket = connect(host)

    class Offline(Connected):
        def __init__(self, host):  # chains: replaces
            Client.__init__(self, host)

    class Unreachable(OSError):
        def __init__(self, reason):  # chains: replaces
            self.reason = reason
    """

  with_files([("net.py", source)], () => {
    expect run_command("--class Offline --class Unreachable net.py") == CommandResult {
      exit_code: 0,
      stdout: """
        Offline (net.py:10): sound
          order: Offline, Connected, Client, object
          __init__(host=): sound
            1. Offline.__init__ (net.py:11) takes host
            2. Client.__init__ (net.py:2) takes host
            -  Connected.__init__ (net.py:6) is replaced on purpose

        Unreachable (net.py:14): sound
          order: Unreachable, OSError, Exception, BaseException, object
          __init__(reason=): sound
            1. Unreachable.__init__ (net.py:15) takes reason
            -  OSError.__init__ (built in) is replaced on purpose

        2 classes: 2 sound

        """,
    }
  })
}

test "the comment hides no repeat and no wrong argument" with scenarios {
  source = """
    class Job:
        def __init__(self, name):
            self.name = name

    class Timed(Job):
        def __init__(self, name):
            super().__init__(name)
            self.started = 0

    class Twice(Timed):
        def __init__(self, name):  # chains: replaces
            Job.__init__(self, name)
            Job.__init__(self, name)

    class Nameless(Timed):
        def __init__(self):  # chains: replaces
            Job.__init__(self)
    """

  with_files([("jobs.py", source)], () => {
    expect run_command("--problems jobs.py") == CommandResult {
      exit_code: 1,
      stdout: """
        Twice (jobs.py:10): broken
          order: Twice, Timed, Job, object
          __init__(name=): broken
            1. Twice.__init__ (jobs.py:11) takes name
            2. Job.__init__ (jobs.py:2) takes name
            3. Job.__init__ (jobs.py:2) called by step 1; takes name
                 REPEATED: it already ran at step 2
            -  Timed.__init__ (jobs.py:6) is replaced on purpose

        Nameless (jobs.py:15): broken
          order: Nameless, Timed, Job, object
          __init__(): broken
            1. Nameless.__init__ (jobs.py:16)
            2. Job.__init__ (jobs.py:2)
                 WRONG ARGUMENTS: name is missing
            -  Timed.__init__ (jobs.py:6) is replaced on purpose

        4 classes: 2 sound, 2 broken

        """,
    }
  })
}

test "the comment only counts on the def line of an __init__" with scenarios {
  source = """
    class Base:
        def __init__(self):
            self.ready = True

    class Above(Base):  # chains: replaces
        # chains: replaces
        def __init__(self):
            self.ready = False  # chains: replaces

    class Quoted(Base):
        def __init__(self, note=\"\"\"# chains: replaces
        \"\"\"):
            self.note = note

    class Wrapped(Base):
        def __init__(  # chains: replaces
            self, size
        ):
            self.size = size

    class Lazy(Base):
        def __init__(self, now):  # chains: replaces
            if now:
                super().__init__()

    class Needless(Base):
        def __init__(self):  # chains: replaces
            super().__init__()
    """

  with_files([("places.py", source)], () => {
    expect run_command("--problems places.py") == CommandResult {
      exit_code: 1,
      stdout: """
        Above (places.py:5): broken
          order: Above, Base, object
          __init__(): broken
            1. Above.__init__ (places.py:7)
            -  Base.__init__ (places.py:2) SKIPPED: step 1 calls no parent

        Quoted (places.py:10): broken
          order: Quoted, Base, object
          __init__(note=): broken
            1. Quoted.__init__ (places.py:11) takes note
            -  Base.__init__ (places.py:2) SKIPPED: step 1 calls no parent

        6 classes: 4 sound, 2 broken

        """,
    }
  })
}

test "the comment hides no leftover keyword" with scenarios {
  source = """
    class Styled:
        def __init__(self, color):
            self.color = color

    class Plain(Styled):
        def __init__(self, **kwargs):  # chains: replaces
            self.color = None
    """

  with_files([("paint.py", source)], () => {
    expect run_command("--class Plain --keyword color paint.py") == CommandResult {
      exit_code: 1,
      stdout: """
        Plain (paint.py:5): broken
          order: Plain, Styled, object
          __init__(color=): broken
            1. Plain.__init__ (paint.py:6)
                 LEFTOVER: color is dropped here
            -  Styled.__init__ (paint.py:2) is replaced on purpose

        1 class: 1 broken

        """,
    }
  })
}
