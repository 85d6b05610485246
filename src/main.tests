// These tests run the real main on a simulated machine, with the real Python parser.
import server/scenarios { CommandResult, run_command, write_file }

pub fn with_files(files: [(Str, Str)], scene: fn()) {
  scenarios.run(main, autostart: false, () => {
    for (name, text) in files { write_file(name, text) }
    scene()
  })
}

test "a class is broken if no call suits both __new__ and __init__" with scenarios {
  source = """
    class Single:
        def __new__(cls):
            return super().__new__(cls)

    class Config(Single):
        def __init__(self, path):
            self.path = path

    class Db:
        def __new__(cls, *args, **kwargs):
            return super().__new__(cls, *args, **kwargs)

        def __init__(self, url):
            self.url = url

    class ByPosition:
        def __new__(cls, value):
            return super().__new__(cls)

        def __init__(self, val):
            self.val = val
    """

  with_files([("make.py", source)], () => {
    expect run_command("--problems make.py") == CommandResult {
      exit_code: 1,
      stdout: """
        Config (make.py:5): broken
          order: Config, Single, object
          __new__(path=): broken
            1. Single.__new__ (make.py:2)
                 LEFTOVER: it doesn't accept path
            2. object.__new__ (built in)

        Db (make.py:9): broken
          order: Db, object
          __new__(url=): broken
            1. Db.__new__ (make.py:10) passes on url
            2. object.__new__ (built in)
                 LEFTOVER: it doesn't accept url

        4 classes: 2 sound, 2 broken

        """,
    }
  })
}

test "--keyword goes to __new__ alone if the only __init__ is object's" with scenarios {
  source = """
    class Point:
        def __new__(cls, x):
            return super().__new__(cls)
    """

  with_files([("point.py", source)], () => {
    expect run_command("--keyword x point.py") == CommandResult {
      stdout: """
        Point (point.py:1): sound
          order: Point, object
          __init__(): sound
            1. object.__init__ (built in)
          __new__(x=): sound
            1. Point.__new__ (point.py:2) takes x
            2. object.__new__ (built in)

        1 class: 1 sound

        """,
    }
  })
}

test "--keyword goes to both __new__ and __init__, and either may use it" with scenarios {
  source = """
    class Pool:
        def __new__(cls, *args, **kwargs):
            return super().__new__(cls)

        def __init__(self, size=1):
            self.size = size

    class Cache:
        def __new__(cls):
            return super().__new__(cls)

        def __init__(self, size=1):
            self.size = size
    """

  with_files([("pool.py", source)], () => {
    expect run_command("--problems --keyword size pool.py") == CommandResult {
      exit_code: 1,
      stdout: """
        Cache (pool.py:8): broken
          order: Cache, object
          __new__(size=): broken
            1. Cache.__new__ (pool.py:9)
                 LEFTOVER: it doesn't accept size
            2. object.__new__ (built in)

        2 classes: 1 sound, 1 broken

        """,
    }
  })
}

test "with --keyword, __new__ and __init__ get the same arguments by position" with scenarios {
  source = """
    class A:
      def __new__(cls, key, /, size): return super().__new__(cls)
    class B(A):
      def __init__(self, key, size): work()
    class C(A):
      def __init__(self, size): work()
    """

  with_files([("a.py", source)], () => {
    expect run_command("a.py -c B -k size").stdout.count("(_, size=): sound") == 2
    expect run_command("a.py -c C -k size").stdout.contains("key is missing")
  })
}

test "a class statement's keywords are followed through __init_subclass__" with scenarios {
  source = """
    class Plugin:
        def __init_subclass__(cls, tag=None, **kwargs):
            super().__init_subclass__(**kwargs)
            cls.tag = tag

    class Csv(Plugin, tagg="csv"):
        pass

    class Json(Plugin, tag="json"):
        pass

    class Command:
        def __init_subclass__(cls, verb, **kwargs):
            super().__init_subclass__(**kwargs)
            cls.verb = verb

    class Quit(Command):
        pass
    """

  with_files([("plugins.py", source)], () => {
    expect run_command("--problems plugins.py") == CommandResult {
      exit_code: 1,
      stdout: """
        Csv (plugins.py:6): broken
          order: Csv, Plugin, object
          class Csv(tagg=): broken
            1. Plugin.__init_subclass__ (plugins.py:2) passes on tagg
            2. object.__init_subclass__ (built in)
                 LEFTOVER: it doesn't accept tagg

        Quit (plugins.py:17): broken
          order: Quit, Command, object
          class Quit(): broken
            1. Command.__init_subclass__ (plugins.py:13)
                 WRONG ARGUMENTS: verb is missing
            2. object.__init_subclass__ (built in)

        5 classes: 3 sound, 2 broken

        """,
    }
  })
}

const plugins = """
  import abc
  class Plugin:
    def __init_subclass__(cls, tag=None, **kw): super().__init_subclass__(**kw)
  class Own(Plugin, tag=1):
    def __init_subclass__(cls, verb): work()
  class Unpacked(Plugin, metaclass=abc.ABCMeta, **options): pass
  class Made(Plugin, metaclass=Meta, tagg=1): pass
  class Heir(Made, tagg=1): pass
  class Mixed(Plugin, Unknown, tagg=1): pass
  class Open(Plugin, **options): pass
  """

test "a statement's chain comes last, and starts after the class itself" with scenarios {
  with_files([("a.py", plugins)], () => {
    expect run_command("a.py -c Own{each("", " -k size")}").stdout.contains("""
        class Own(tag=): sound
          1. Plugin.__init_subclass__ (a.py:3) takes tag
          2. object.__init_subclass__ (built in)

      1 class
      """)

    expect not run_command("a.py -m __init_subclass__").stdout.contains("  class ")
  })
}

test "a statement is unsure if its keywords, or what takes them, can't be seen" with scenarios {
  with_files([("a.py", plugins)], () => {
    unpacked = run_command("a.py -c Unpacked")
    expect unpacked.exit_code == 3 and unpacked.stdout.contains("keywords that can't be seen")
    others = run_command("a.py -c Made -c Heir -c Mixed -c Open").stdout
    expect others.ends_with("4 classes: 4 unsure\n") and not others.contains("  class ")
  })
}

test "a __new__ that calls no parent only has to suit __init__ if it's followed" with scenarios {
  source = """
    class Factory:
      def __new__(cls): return cls.make()
      def __init__(self, path): work()
    class Base:
      def __new__(cls, path): return super().__new__(cls)
      def __init__(self, path): work()
    class Cached(Base):
      def __new__(cls): return cls.only
    """

  with_files([("a.py", source)], () => {
    expect run_command("a.py -c Factory -c Base").exit_code == 0
    expect run_command("a.py -c Cached").stdout.contains("__new__(path=): broken")
  })
}

test "a statement lacks a keyword if its base raises without it, but not if it always does"
    with scenarios {
  (body, exit_code) = each(("if 'tag' not in kw: raise TypeError", 3), ("raise TypeError", 0))
  source = "class A:\n def __init_subclass__(cls, **kw):\n  {body}\nclass B(A): pass"
  with_files([("a.py", source[..])], () => {
    result = run_command("a.py -c B")
    expect result.exit_code == exit_code
    expect result.stdout.contains("class B(): unsure") == (exit_code == 3)
  })
}

test "a built-in is a step, but isn't reported itself, and may be skipped" with scenarios {
  source = """
    class AppError(Exception):
        pass

    class Quiet(AppError):
        def __init__(self, code):
            self.code = code

    class Disk(IOError, ValueError):
        def __init__(self, path):
            super().__init__("no room for " + path)

    class Registry(dict):
        pass
    """

  with_files([("errors.py", source)], () => {
    expect run_command("errors.py") == CommandResult {
      stdout: """
        AppError (errors.py:1): sound
          order: AppError, Exception, BaseException, object
          __init__(): sound
            1. Exception.__init__ (built in)

        Quiet (errors.py:4): sound
          order: Quiet, AppError, Exception, BaseException, object
          __init__(code=): sound
            1. Quiet.__init__ (errors.py:5) takes code

        Disk (errors.py:8): sound
          order: Disk, OSError, ValueError, Exception, BaseException, object
          __init__(path=): sound
            1. Disk.__init__ (errors.py:9) takes path
            2. OSError.__init__ (built in)

        Registry (errors.py:12): sound
          order: Registry, dict, object
          __init__(): sound
            1. dict.__init__ (built in)

        4 classes: 4 sound

        """,
    }
  })
}

test "a built-in cuts off the classes after it" with scenarios {
  source = """
    class LoggedMixin:
        def __init__(self, log=None, **kwargs):
            super().__init__(**kwargs)
            self.log = log

        def __setitem__(self, key, value):
            print(key)
            super().__setitem__(key, value)

    class Cache(dict, LoggedMixin):
        pass

    class Good(LoggedMixin, dict[str, int]):
        pass
    """

  with_files([("cache.py", source)], () => {
    expect run_command("--class Cache --class Good cache.py") == CommandResult {
      exit_code: 1,
      stdout: """
        Cache (cache.py:10): broken
          order: Cache, dict, LoggedMixin, object
          __init__(log=): broken
            1. dict.__init__ (built in) reads log
            -  LoggedMixin.__init__ (cache.py:2) SKIPPED: step 1 calls no parent
          __setitem__(_, _): broken
            1. dict.__setitem__ (built in) takes key, value
            -  LoggedMixin.__setitem__ (cache.py:6) SKIPPED: step 1 calls no parent

        Good (cache.py:13): sound
          order: Good, LoggedMixin, dict, object
          __init__(log=): sound
            1. LoggedMixin.__init__ (cache.py:2) takes log
            2. dict.__init__ (built in)
          __setitem__(key=, value=): sound
            1. LoggedMixin.__setitem__ (cache.py:6) takes key, value
            2. dict.__setitem__ (built in) takes key, value

        2 classes: 1 sound, 1 broken

        """,
    }
  })
}

test "an exception takes any arguments by position, but only its own keywords" with scenarios {
  source = """
    class ApiError(Exception):
        def __init__(self, text, status=500):
            super().__init__(text)
            self.status = status

    class BadInput(ValueError, ApiError):
        pass

    class NotFound(ApiError, KeyError):
        pass

    class Denied(Exception):
        def __init__(self, user):
            super().__init__("denied", user=user)

    class NoPlugin(ImportError):
        def __init__(self, plugin):
            super().__init__("no such plugin", name=plugin)
    """

  with_files([("api.py", source)], () => {
    expect run_command("--problems api.py") == CommandResult {
      exit_code: 1,
      stdout: """
        BadInput (api.py:6): broken
          order: BadInput, ValueError, ApiError, Exception, BaseException, object
          __init__(): broken
            1. ValueError.__init__ (built in)
            -  ApiError.__init__ (api.py:2) SKIPPED: step 1 calls no parent

        Denied (api.py:12): broken
          order: Denied, Exception, BaseException, object
          __init__(user=): broken
            1. Denied.__init__ (api.py:13) takes user; passes on user
            2. Exception.__init__ (built in)
                 LEFTOVER: it doesn't accept user

        5 classes: 3 sound, 2 broken

        """,
    }
  })
}

test "a built-in may lack a method, or have one repeated" with scenarios {
  source = """
    class Stack(list):
        def add(self, item):
            super().add(item)

    class Base(Exception):
        def __init__(self):
            Exception.__init__(self, "base")

    class Twice(Base):
        def __init__(self):
            Base.__init__(self)
            Exception.__init__(self, "twice")
    """

  with_files([("stack.py", source)], () => {
    expect run_command("--problems stack.py") == CommandResult {
      exit_code: 1,
      stdout: """
        Stack (stack.py:1): broken
          order: Stack, list, object
          add(item=): broken
            1. Stack.add (stack.py:2) takes item
                 BAD CALL: line 3 calls a parent's method that doesn't exist

        Twice (stack.py:9): broken
          order: Twice, Base, Exception, BaseException, object
          __init__(): broken
            1. Twice.__init__ (stack.py:10)
            2. Base.__init__ (stack.py:6)
            3. Exception.__init__ (built in)
            4. Exception.__init__ (built in) called by step 1
                 REPEATED: it already ran at step 3

        3 classes: 1 sound, 2 broken

        """,
    }
  })
}

test "a class is impossible if Python can't combine its built-ins" with scenarios {
  source = """
    class Odd(Exception, ValueError):
        pass

    class Rows(list):
        pass

    class Table(Rows, dict):
        pass

    class Unparsed(FileNotFoundError, SyntaxError):
        pass

    class Missing(KeyError, AttributeError):
        pass
    """

  with_files([("clash.py", source)], () => {
    expect run_command("--problems clash.py") == CommandResult {
      exit_code: 1,
      stdout: """
        Odd (clash.py:1): impossible
          conflict: Exception, ValueError
            the order of ValueError puts ValueError before Exception
            its own list of bases puts Exception before ValueError

        Table (clash.py:7): impossible
          order: Table, Rows, list, dict, object
          conflict: list, dict
            Python can't combine these built-ins

        Unparsed (clash.py:10): impossible
          order: Unparsed, FileNotFoundError, OSError, SyntaxError, Exception, BaseException, object
          conflict: FileNotFoundError, SyntaxError
            Python can't combine these built-ins

        5 classes: 2 sound, 3 impossible

        """,
    }
  })
}

test "built-ins that clash are reported for any class, whatever is asked" with scenarios {
  source = "class RowsMixin(KeyError, Unknown, list, set): pass\nclass A:\n def f(self): pass"
  with_files([("a.py", source)], () => {
    result = run_command("a.py --problems{each("", " -m f", " -k size")}")
    expect result.exit_code == 1 and result.stdout.starts_with("RowsMixin (a.py:1): impossible\n")
    expect result.stdout.contains("conflict: KeyError, list\n")
  })
}

test "built-ins that clash are only perhaps impossible if something may change the bases"
    with scenarios {
  (source, is_sure) = each(
    ("@change\nclass A(list): pass\nclass C(A, dict): pass", false),
    ("class C(list, dict, metaclass=Meta): pass", false),
    ("class A(list):\n def __class_getitem__(cls, key): pass\nclass C(A[1], dict): pass", false),
    ("class A(list, dict, metaclass=Meta): pass\nclass C(A): pass", false),
    ("@change\nclass C(list[int], dict[str, int]): pass", true),
    ("@change\nclass A(list, dict): pass\nclass C(A, metaclass=Meta): pass", true),
    ("import typing\nclass C(list, dict, typing.Generic[T], Unknown): pass", true),
  )

  with_files([("a.py", source)], () => {
    result = run_command("a.py --problems -c C")
    expect result.exit_code == if is_sure { 1 } else { 3 }
    expect result.stdout.contains("conflict: list, dict\n")
    expect result.stdout.contains("may settle this") == not is_sure
  })
}

test "a built-in that keeps a message or a value mustn't be skipped" with scenarios {
  source = """
    class Gone(FileNotFoundError):
        def __init__(self, path):
            self.path = path

    class Quit(SystemExit):
        def __init__(self, reason):
            BaseException.__init__(self, reason)

    class Kept(FileNotFoundError):
        def __init__(self, path):
            OSError.__init__(self, 2, "gone", path)
    """

  with_files([("lost.py", source)], () => {
    expect run_command("--problems lost.py") == CommandResult {
      exit_code: 1,
      stdout: """
        Gone (lost.py:1): broken
          order: Gone, FileNotFoundError, OSError, Exception, BaseException, object
          __init__(path=): broken
            1. Gone.__init__ (lost.py:2) takes path
            -  FileNotFoundError.__init__ (built in) SKIPPED: step 1 calls no parent

        Quit (lost.py:5): broken
          order: Quit, SystemExit, BaseException, object
          __init__(reason=): broken
            1. Quit.__init__ (lost.py:6) takes reason
            2. BaseException.__init__ (built in)
            -  SystemExit.__init__ (built in) SKIPPED: step 1 calls past it

        3 classes: 1 sound, 2 broken

        """,
    }
  })
}

test "--keyword goes to a built-in's __init__ as well as to a written __new__" with scenarios {
  source = """
    class Coded(Exception):
        def __new__(cls, code):
            return super().__new__(cls, code)

    class Options(dict):
        pass
    """

  with_files([("coded.py", source)], () => {
    expect run_command("--problems --keyword code coded.py") == CommandResult {
      exit_code: 1,
      stdout: """
        Coded (coded.py:1): broken
          order: Coded, Exception, BaseException, object
          __init__(code=): broken
            1. Exception.__init__ (built in)
                 LEFTOVER: it doesn't accept code

        2 classes: 1 sound, 1 broken

        """,
    }
  })
}

test "one call has to suit a written __new__ and a built-in's __init__" with scenarios {
  (base, parameters, exit_code) = each(
    ("Exception", "a, b", 0),
    ("Exception", "*, a", 1),
    ("ImportError", "*, name", 0),
    ("dict", "a, b", 0),
    ("set", "a, b", 1),
    ("list", "a, b, /", 1),
    ("list", "a, b", 0),  // Python accepts C(1, b=2).
    ("FileNotFoundError", "a", 3),
  )

  source = "class C({base}):\n def __new__(cls, {parameters}): return super().__new__(cls)"
  with_files([("a.py", source[..])], () => expect run_command("a.py").exit_code == exit_code)
}

test "a written __new__ leaves a class below OSError unsure, even if it isn't followed"
    with scenarios {
  with_files([("a.py", "class C(IOError):\n def __new__(cls): return make()")], () => {
    result = run_command("a.py")
    expect result.exit_code == 3 and result.stdout.contains("UNSURE: a written __new__ moves")
  })
}

test "OSError's __new__ leaves the keywords to a written __init__" with scenarios {
  source = "class A(OSError): pass\nclass B(A):\n def __init__(self, path): super().__init__(path)"
  with_files([("a.py", source)], () => {
    expect run_command("a.py -m __new__ -k path -c A").exit_code == 1
    expect run_command("a.py -m __new__ -k path -c B").exit_code == 0
  })
}

test "a built-in's refusal is unsure behind an unknown base or a decorator" with scenarios {
  doubt = """
    import attr
    from lib import LibError

    class Mine(Exception):
        pass

    class Both(Mine, LibError):
        def __init__(self):
            super().__init__(code=1)

    @attr.s(auto_exc=True)
    class Fielded(Exception):
        code = attr.ib()

    class Child(Fielded):
        def __init__(self):
            super().__init__(code=1)

    class Tag(str):
        pass
    """

  star = """
    from lib import *

    class Dropped(ConnectionError):
        pass
    """

  with_files([("doubt.py", doubt), ("star.py", star)], () => {
    expect run_command("--problems doubt.py star.py")
      == CommandResult { exit_code: 3, stdout: "6 classes: 1 sound, 5 unsure\n" }
  })
}

test "a built-in's name is unknown if a star import of unread code may have replaced it"
    with scenarios {
  (module, exit_code) = each(("lib", 3), (".", 3), (".passing", 3), (".listing", 0), (".plain", 0))
  source = "from {module} import *\nclass A({each("TimeoutError", "dict[str, int]")}): pass"
  files = [
    ("p/a.py", source[..]),
    ("p/passing.py", "from lib import *"),
    ("p/listing.py", "from lib import *\n__all__ = ['x']"),
    ("p/plain.py", "x = 1"),
  ]

  with_files(files, () => expect run_command("p").exit_code == exit_code)
}

test "a comment says that an __init__ replaces its parent's" with scenarios {
  source = """
    class Credentials:
        def __init__(self, key):
            self.key = key

    class Refreshed(Credentials):
        def __init__(self, fetch):  # chains: replaces
            self.fetch = fetch

    class Deferred(Refreshed):
        def __init__(self):  # noqa: D107  # chains: replaces\u{20}\u{20}
            self.fetch = None
    """

  with_files([("creds.py", source)], () => {
    expect run_command("creds.py") == CommandResult {
      exit_code: 0,
      stdout: """
        Credentials (creds.py:1): sound
          order: Credentials, object
          __init__(key=): sound
            1. Credentials.__init__ (creds.py:2) takes key

        Refreshed (creds.py:5): sound
          order: Refreshed, Credentials, object
          __init__(fetch=): sound
            1. Refreshed.__init__ (creds.py:6) takes fetch
            -  Credentials.__init__ (creds.py:2) is replaced on purpose

        Deferred (creds.py:9): sound
          order: Deferred, Refreshed, Credentials, object
          __init__(): sound
            1. Deferred.__init__ (creds.py:10)
            -  Refreshed.__init__ (creds.py:6) is replaced on purpose
            -  Credentials.__init__ (creds.py:2) is replaced on purpose

        3 classes: 3 sound

        """,
    }
  })
}

test "the comment carries over to the subclasses that run its __init__" with scenarios {
  source = """
    class Container:
        def __init__(self):
            self.contents = []

    class Bit(Container):
        def __init__(self):  # chains: replaces
            self.contents = ()

    class Raw(Bit):
        pass

    class Tagged(Bit):
        def __init__(self, tag):
            super().__init__()
            self.tag = tag

    class Blank(Bit):
        def __init__(self):
            self.tag = None
    """

  with_files([("bits.py", source)], () => {
    expect run_command("--class Raw --class Tagged --class Blank bits.py") == CommandResult {
      exit_code: 1,
      stdout: """
        Raw (bits.py:9): sound
          order: Raw, Bit, Container, object
          __init__(): sound
            1. Bit.__init__ (bits.py:6)
            -  Container.__init__ (bits.py:2) is replaced on purpose

        Tagged (bits.py:12): sound
          order: Tagged, Bit, Container, object
          __init__(tag=): sound
            1. Tagged.__init__ (bits.py:13) takes tag
            2. Bit.__init__ (bits.py:6)
            -  Container.__init__ (bits.py:2) is replaced on purpose

        Blank (bits.py:17): broken
          order: Blank, Bit, Container, object
          __init__(): broken
            1. Blank.__init__ (bits.py:18)
            -  Bit.__init__ (bits.py:6) SKIPPED: step 1 calls no parent
            -  Container.__init__ (bits.py:2) SKIPPED: step 1 calls no parent

        3 classes: 2 sound, 1 broken

        """,
    }
  })
}

test "the comment covers calling past a parent, and a built-in's setup" with scenarios {
  source = """
    class Client:
        def __init__(self, host):
            self.host = host

    class Connected(Client):
        def __init__(self, host):
            super().__init__(host)
            self.socket = connect(host)

    class Offline(Connected):
        def __init__(self, host):  # chains: replaces
            Client.__init__(self, host)

    class Unreachable(OSError):
        def __init__(self, reason):  # chains: replaces
            self.reason = reason
    """

  with_files([("net.py", source)], () => {
    expect run_command("--class Offline --class Unreachable net.py") == CommandResult {
      exit_code: 0,
      stdout: """
        Offline (net.py:10): sound
          order: Offline, Connected, Client, object
          __init__(host=): sound
            1. Offline.__init__ (net.py:11) takes host
            2. Client.__init__ (net.py:2) takes host
            -  Connected.__init__ (net.py:6) is replaced on purpose

        Unreachable (net.py:14): sound
          order: Unreachable, OSError, Exception, BaseException, object
          __init__(reason=): sound
            1. Unreachable.__init__ (net.py:15) takes reason
            -  OSError.__init__ (built in) is replaced on purpose

        2 classes: 2 sound

        """,
    }
  })
}

test "the comment hides no repeat and no wrong argument" with scenarios {
  source = """
    class Job:
        def __init__(self, name):
            self.name = name

    class Timed(Job):
        def __init__(self, name):
            super().__init__(name)
            self.started = 0

    class Twice(Timed):
        def __init__(self, name):  # chains: replaces
            Job.__init__(self, name)
            Job.__init__(self, name)

    class Nameless(Timed):
        def __init__(self):  # chains: replaces
            Job.__init__(self)
    """

  with_files([("jobs.py", source)], () => {
    expect run_command("--problems jobs.py") == CommandResult {
      exit_code: 1,
      stdout: """
        Twice (jobs.py:10): broken
          order: Twice, Timed, Job, object
          __init__(name=): broken
            1. Twice.__init__ (jobs.py:11) takes name
            2. Job.__init__ (jobs.py:2) takes name
            3. Job.__init__ (jobs.py:2) called by step 1; takes name
                 REPEATED: it already ran at step 2
            -  Timed.__init__ (jobs.py:6) is replaced on purpose

        Nameless (jobs.py:15): broken
          order: Nameless, Timed, Job, object
          __init__(): broken
            1. Nameless.__init__ (jobs.py:16)
            2. Job.__init__ (jobs.py:2)
                 WRONG ARGUMENTS: name is missing
            -  Timed.__init__ (jobs.py:6) is replaced on purpose

        4 classes: 2 sound, 2 broken

        """,
    }
  })
}

test "the comment only counts on the def line of an __init__" with scenarios {
  source = """
    class Base:
        def __init__(self):
            self.ready = True

    class Above(Base):  # chains: replaces
        # chains: replaces
        def __init__(self):
            self.ready = False  # chains: replaces

    class Quoted(Base):
        def __init__(self, note=\"\"\"# chains: replaces
        \"\"\"):
            self.note = note

    class Wrapped(Base):
        def __init__(  # chains: replaces
            self, size
        ):
            self.size = size

    class Lazy(Base):
        def __init__(self, now):  # chains: replaces
            if now:
                super().__init__()

    class Needless(Base):
        def __init__(self):  # chains: replaces
            super().__init__()
    """

  with_files([("places.py", source)], () => {
    expect run_command("--problems places.py") == CommandResult {
      exit_code: 1,
      stdout: """
        Above (places.py:5): broken
          order: Above, Base, object
          __init__(): broken
            1. Above.__init__ (places.py:7)
            -  Base.__init__ (places.py:2) SKIPPED: step 1 calls no parent

        Quoted (places.py:10): broken
          order: Quoted, Base, object
          __init__(note=): broken
            1. Quoted.__init__ (places.py:11) takes note
            -  Base.__init__ (places.py:2) SKIPPED: step 1 calls no parent

        6 classes: 4 sound, 2 broken

        """,
    }
  })
}

test "the comment hides no leftover keyword" with scenarios {
  source = """
    class Styled:
        def __init__(self, color):
            self.color = color

    class Plain(Styled):
        def __init__(self, **kwargs):  # chains: replaces
            self.color = None
    """

  with_files([("paint.py", source)], () => {
    expect run_command("--class Plain --keyword color paint.py") == CommandResult {
      exit_code: 1,
      stdout: """
        Plain (paint.py:5): broken
          order: Plain, Styled, object
          __init__(color=): broken
            1. Plain.__init__ (paint.py:6)
                 LEFTOVER: color is dropped here
            -  Styled.__init__ (paint.py:2) is replaced on purpose

        1 class: 1 broken

        """,
    }
  })
}

test "a sibling's __post_init__ is skipped, and an ancestor's is overridden" with scenarios {
  source = """
    from dataclasses import dataclass
    @dataclass
    class Timed:
        def __post_init__(self): self.started = 0
    @dataclass
    class Logged:
        def __post_init__(self): self.log = []
    @dataclass
    class Job(Timed, Logged):
        name: str
    @dataclass
    class Untimed(Timed):
        def __post_init__(self): self.started = None
    """

  with_files([("jobs.py", source)], () => {
    expect run_command("--class Timed --class Job --class Untimed jobs.py") == CommandResult {
      exit_code: 1,
      stdout: """
        Timed (jobs.py:3): sound
          order: Timed, object
          __init__(): sound
            1. Timed.__init__ (jobs.py:3)

        Job (jobs.py:9): broken
          order: Job, Timed, Logged, object
          __init__(name=): sound
            1. Job.__init__ (jobs.py:9) takes name
            -  Timed.__init__ (jobs.py:3) is overridden
            -  Logged.__init__ (jobs.py:6) is overridden
          __post_init__(): broken
            1. Timed.__post_init__ (jobs.py:4)
            -  Logged.__post_init__ (jobs.py:7) SKIPPED: step 1 calls no parent

        Untimed (jobs.py:12): sound
          order: Untimed, Timed, object
          __init__(): sound
            1. Untimed.__init__ (jobs.py:12)
            -  Timed.__init__ (jobs.py:3) is overridden
          __post_init__(): sound
            1. Untimed.__post_init__ (jobs.py:13)
            -  Timed.__post_init__ (jobs.py:4) is overridden

        3 classes: 2 sound, 1 broken

        """,
    }
  })
}

test "--keyword doesn't go to __post_init__, unless --method names it" with scenarios {
  source = """
    from dataclasses import dataclass
    class A:
      def __post_init__(self): work()
    @dataclass
    class B(A):
      size: int
      def __post_init__(self): work()
    """

  with_files([("a.py", source)], () => {
    expect run_command("a.py -c B -k size").stdout.contains("__post_init__(): sound")
    expect run_command("a.py -c B -k size -m __post_init__").stdout.contains("(size=): broken")
    expect not run_command("a.py -c B -m __init__").stdout.contains("__post_init__")
  })
}

test "a read in __new__ only excuses __init__ if it's on a path that doesn't raise" with scenarios {
  (statement, exit_code) =
    each(("if bad: log(kw.get('a'))", 0), ("if kw.get('b'): raise E(kw['a'])", 1))
  source = """
    class A:
      def __new__(cls, **kw):
        {statement}
        return super().__new__(cls)
      def __init__(self, b, **kw): work()
    """

  with_files([("a.py", source)], () => {
    expect run_command("a.py -k a -k b").exit_code == exit_code
  })
}

test "the methods that a dataclass is given are steps" with scenarios {
  source = """
    from dataclasses import dataclass
    class Redacted:
        def __repr__(self): return super().__repr__().replace("secret", "***")
    @dataclass
    class User(Redacted):
        password: str
    @dataclass(repr=False)
    class Admin(Redacted):
        password: str
    @dataclass
    class Point:
        x: int
    class Traced:
        def __eq__(self, other):
            print("compared")
            return super().__eq__(other)
    class Pin(Point, Traced): pass
    """

  with_files([("users.py", source)], () => {
    expect run_command("--class User --class Admin --class Pin users.py") == CommandResult {
      exit_code: 1,
      stdout: """
        User (users.py:5): sound
          order: User, Redacted, object
          __init__(password=): sound
            1. User.__init__ (users.py:5) takes password
          __repr__(): sound
            1. User.__repr__ (users.py:5)
            -  Redacted.__repr__ (users.py:3) is overridden

        Admin (users.py:8): sound
          order: Admin, Redacted, object
          __init__(password=): sound
            1. Admin.__init__ (users.py:8) takes password
          __repr__(): sound
            1. Redacted.__repr__ (users.py:3)
            2. object.__repr__ (built in)

        Pin (users.py:17): broken
          order: Pin, Point, Traced, object
          __init__(x=): sound
            1. Point.__init__ (users.py:11) takes x
          __eq__(other=): broken
            1. Point.__eq__ (users.py:11) takes other
            -  Traced.__eq__ (users.py:14) SKIPPED: step 1 calls no parent

        3 classes: 2 sound, 1 broken

        """,
    }
  })
}

test "a chain stops at the __hash__ that a class loses by defining __eq__" with scenarios {
  source = """
    class Key:
        def __hash__(self): return 1
    class Loose(Key):
        def __eq__(self, other): return True
    class Tight(Loose):
        def __hash__(self): return super().__hash__()
    """

  with_files([("keys.py", source)], () => {
    expect run_command("--class Tight keys.py") == CommandResult {
      exit_code: 3,
      stdout: """
        Tight (keys.py:5): unsure
          order: Tight, Loose, Key, object
          __init__(): sound
            1. object.__init__ (built in)
          __hash__(): unsure
            1. Tight.__hash__ (keys.py:6)
            2. Loose.__hash__ (keys.py:3)
                 UNSURE: it isn't a plain method definition
            -  Key.__hash__ (keys.py:2) UNSURE: it may be skipped

        1 class: 1 unsure

        """,
    }
  })
}

test "a class is unsure if its __new__ may repeat or prevent its setup" with scenarios {
  source = """
    class Base:
        def __init__(self): print("setup")
    class Twice(Base):
        def __new__(cls):
            obj = super().__new__(cls)
            obj.__init__()
            return obj
    class Below(Twice): pass
    class Forgot(Base):
        def __new__(cls):
            super().__new__(cls)
    class Once(Base):
        def __new__(cls):
            obj = super().__new__(cls)
            obj.made = True
            return obj
    """

  with_files([("made.py", source)], () => {
    expect run_command("--problems made.py")
      == CommandResult { exit_code: 3, stdout: "5 classes: 2 sound, 3 unsure\n" }
  })
}

test "the reason is given if a __new__ may repeat or prevent the setup" with scenarios {
  (body, reason) = each(
    (
      "obj = make(cls); obj.__init__(); return obj",
      "calls an __init__, so the setup may run twice",
    ),
    ("super().__new__(cls)", "doesn't return its object, so the setup may never run"),
  )

  with_files([("a.py", "class A:\n def __new__(cls): {body}")], () => {
    result = run_command("a.py {each("", "-m __init__", "-m __new__")}".trim_end())
    expect result.exit_code == 3 and result.stdout.contains("    UNSURE: A.__new__ {reason}\n")
  })
}

test "a generated method is unsure if its option can't be read, and total_ordering's is a step"
    with scenarios {
  source = """
    from dataclasses import dataclass
    from functools import total_ordering
    from settings import COMPARE

    class Traced:
        def __eq__(self, other):
            return super().__eq__(other)

    @dataclass(eq=COMPARE)
    class Point:
        x: int

    class Pin(Point, Traced):
        pass

    @total_ordering
    class Version:
        def __lt__(self, other):
            return True

    class Release(Version):
        def __ge__(self, other):
            return super().__ge__(other)
    """

  with_files([("given.py", source)], () => {
    expect run_command("--class Pin --class Release given.py") == CommandResult {
      exit_code: 3,
      stdout: """
        Pin (given.py:13): unsure
          order: Pin, Point, Traced, object
          __init__(x=): sound
            1. Point.__init__ (given.py:10) takes x
          __eq__(): unsure
            1. Point.__eq__ (given.py:10)
                 UNSURE: it isn't a plain method definition
            -  Traced.__eq__ (given.py:6) UNSURE: it may be skipped

        Release (given.py:21): sound
          order: Release, Version, object
          __init__(): sound
            1. object.__init__ (built in)
          __ge__(other=): sound
            1. Release.__ge__ (given.py:22) takes other
            2. Version.__ge__ (given.py:17) takes other

        2 classes: 1 sound, 1 unsure

        """,
    }
  })
}
