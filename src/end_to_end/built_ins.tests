// The built-in exceptions and containers as bases.
import server/scenarios { CommandResult, run_command }
import ../main { with_files }

test "a built-in is a step, but isn't reported itself, and may be skipped" with scenarios {
  source = """
    class AppError(Exception):
        pass

    class Quiet(AppError):
        def __init__(self, code):
            self.code = code

    class Disk(IOError, ValueError):
        def __init__(self, path):
            super().__init__("no room for " + path)

    class Registry(dict):
        pass
    """

  with_files([("errors.py", source)], () => {
    expect run_command("errors.py") == CommandResult {
      stdout: """
        AppError (errors.py:1): sound
          order: AppError, Exception, BaseException, object
          __init__(): sound
            1. Exception.__init__ (built in)

        Quiet (errors.py:4): sound
          order: Quiet, AppError, Exception, BaseException, object
          __init__(code=): sound
            1. Quiet.__init__ (errors.py:5) takes code

        Disk (errors.py:8): sound
          order: Disk, OSError, ValueError, Exception, BaseException, object
          __init__(path=): sound
            1. Disk.__init__ (errors.py:9) takes path
            2. OSError.__init__ (built in)

        Registry (errors.py:12): sound
          order: Registry, dict, object
          __init__(): sound
            1. dict.__init__ (built in)

        4 classes: 4 sound

        """,
    }
  })
}

test "a built-in cuts off the classes after it" with scenarios {
  source = """
    class LoggedMixin:
        def __init__(self, log=None, **kwargs):
            super().__init__(**kwargs)
            self.log = log

        def __setitem__(self, key, value):
            print(key)
            super().__setitem__(key, value)

    class Cache(dict, LoggedMixin):
        pass

    class Good(LoggedMixin, dict[str, int]):
        pass
    """

  with_files([("cache.py", source)], () => {
    expect run_command("--class Cache --class Good cache.py") == CommandResult {
      exit_code: 1,
      stdout: """
        Cache (cache.py:10): broken
          order: Cache, dict, LoggedMixin, object
          __init__(log=): broken
            1. dict.__init__ (built in) reads log
            -  LoggedMixin.__init__ (cache.py:2) SKIPPED: step 1 calls no parent
          __setitem__(_, _): broken
            1. dict.__setitem__ (built in) takes key, value
            -  LoggedMixin.__setitem__ (cache.py:6) SKIPPED: step 1 calls no parent

        Good (cache.py:13): sound
          order: Good, LoggedMixin, dict, object
          __init__(log=): sound
            1. LoggedMixin.__init__ (cache.py:2) takes log
            2. dict.__init__ (built in)
          __setitem__(key=, value=): sound
            1. LoggedMixin.__setitem__ (cache.py:6) takes key, value
            2. dict.__setitem__ (built in) takes key, value

        2 classes: 1 sound, 1 broken

        """,
    }
  })
}

test "an exception takes any arguments by position, but only its own keywords" with scenarios {
  source = """
    class ApiError(Exception):
        def __init__(self, text, status=500):
            super().__init__(text)
            self.status = status

    class BadInput(ValueError, ApiError):
        pass

    class NotFound(ApiError, KeyError):
        pass

    class Denied(Exception):
        def __init__(self, user):
            super().__init__("denied", user=user)

    class NoPlugin(ImportError):
        def __init__(self, plugin):
            super().__init__("no such plugin", name=plugin)
    """

  with_files([("api.py", source)], () => {
    expect run_command("--problems api.py") == CommandResult {
      exit_code: 1,
      stdout: """
        BadInput (api.py:6): broken
          order: BadInput, ValueError, ApiError, Exception, BaseException, object
          __init__(): broken
            1. ValueError.__init__ (built in)
            -  ApiError.__init__ (api.py:2) SKIPPED: step 1 calls no parent

        Denied (api.py:12): broken
          order: Denied, Exception, BaseException, object
          __init__(user=): broken
            1. Denied.__init__ (api.py:13) takes user; passes on user
            2. Exception.__init__ (built in)
                 LEFTOVER: it doesn't accept user

        5 classes: 3 sound, 2 broken

        """,
    }
  })
}

test "a built-in may lack a method, or have one repeated" with scenarios {
  source = """
    class Stack(list):
        def add(self, item):
            super().add(item)

    class Base(Exception):
        def __init__(self):
            Exception.__init__(self, "base")

    class Twice(Base):
        def __init__(self):
            Base.__init__(self)
            Exception.__init__(self, "twice")
    """

  with_files([("stack.py", source)], () => {
    expect run_command("--problems stack.py") == CommandResult {
      exit_code: 1,
      stdout: """
        Stack (stack.py:1): broken
          order: Stack, list, object
          add(item=): broken
            1. Stack.add (stack.py:2) takes item
                 BAD CALL: line 3 calls a parent's method that doesn't exist

        Twice (stack.py:9): broken
          order: Twice, Base, Exception, BaseException, object
          __init__(): broken
            1. Twice.__init__ (stack.py:10)
            2. Base.__init__ (stack.py:6)
            3. Exception.__init__ (built in)
            4. Exception.__init__ (built in) called by step 1
                 REPEATED: it already ran at step 3

        3 classes: 1 sound, 2 broken

        """,
    }
  })
}

test "a class is impossible if Python can't combine its built-ins" with scenarios {
  source = """
    class Odd(Exception, ValueError):
        pass

    class Rows(list):
        pass

    class Table(Rows, dict):
        pass

    class Unparsed(FileNotFoundError, SyntaxError):
        pass

    class Missing(KeyError, AttributeError):
        pass
    """

  with_files([("clash.py", source)], () => {
    expect run_command("--problems clash.py") == CommandResult {
      exit_code: 1,
      stdout: """
        Odd (clash.py:1): impossible
          conflict: Exception, ValueError
            the order of ValueError puts ValueError before Exception
            its own list of bases puts Exception before ValueError

        Table (clash.py:7): impossible
          order: Table, Rows, list, dict, object
          conflict: list, dict
            Python can't combine these built-ins

        Unparsed (clash.py:10): impossible
          order: Unparsed, FileNotFoundError, OSError, SyntaxError, Exception, BaseException, object
          conflict: FileNotFoundError, SyntaxError
            Python can't combine these built-ins

        5 classes: 2 sound, 3 impossible

        """,
    }
  })
}

test "built-ins that clash are reported for any class, whatever is asked" with scenarios {
  source = "class RowsMixin(KeyError, Unknown, list, set): pass\nclass A:\n def f(self): pass"
  with_files([("a.py", source)], () => {
    result = run_command("a.py --problems{each("", " -m f", " -k size")}")
    expect result.exit_code == 1 and result.stdout.starts_with("RowsMixin (a.py:1): impossible\n")
    expect result.stdout.contains("conflict: KeyError, list\n")
  })
}

test "built-ins that clash are only perhaps impossible if something may change the bases"
    with scenarios {
  (source, is_sure) = each(
    ("@change\nclass A(list): pass\nclass C(A, dict): pass", false),
    ("class C(list, dict, metaclass=Meta): pass", false),
    ("class A(list):\n def __class_getitem__(cls, key): pass\nclass C(A[1], dict): pass", false),
    ("class A(list, dict, metaclass=Meta): pass\nclass C(A): pass", false),
    ("@change\nclass C(list[int], dict[str, int]): pass", true),
    ("@change\nclass A(list, dict): pass\nclass C(A, metaclass=Meta): pass", true),
    ("import typing\nclass C(list, dict, typing.Generic[T], Unknown): pass", true),
  )

  with_files([("a.py", source)], () => {
    result = run_command("a.py --problems -c C")
    expect result.exit_code == if is_sure { 1 } else { 3 }
    expect result.stdout.contains("conflict: list, dict\n")
    expect result.stdout.contains("may settle this") == not is_sure
  })
}

test "a built-in that keeps a message or a value mustn't be skipped" with scenarios {
  source = """
    class Gone(FileNotFoundError):
        def __init__(self, path):
            self.path = path

    class Quit(SystemExit):
        def __init__(self, reason):
            BaseException.__init__(self, reason)

    class Kept(FileNotFoundError):
        def __init__(self, path):
            OSError.__init__(self, 2, "gone", path)
    """

  with_files([("lost.py", source)], () => {
    expect run_command("--problems lost.py") == CommandResult {
      exit_code: 1,
      stdout: """
        Gone (lost.py:1): broken
          order: Gone, FileNotFoundError, OSError, Exception, BaseException, object
          __init__(path=): broken
            1. Gone.__init__ (lost.py:2) takes path
            -  FileNotFoundError.__init__ (built in) SKIPPED: step 1 calls no parent

        Quit (lost.py:5): broken
          order: Quit, SystemExit, BaseException, object
          __init__(reason=): broken
            1. Quit.__init__ (lost.py:6) takes reason
            2. BaseException.__init__ (built in)
            -  SystemExit.__init__ (built in) SKIPPED: step 1 calls past it

        3 classes: 1 sound, 2 broken

        """,
    }
  })
}

test "--keyword goes to a built-in's __init__ as well as to a written __new__" with scenarios {
  source = """
    class Coded(Exception):
        def __new__(cls, code):
            return super().__new__(cls, code)

    class Options(dict):
        pass
    """

  with_files([("coded.py", source)], () => {
    expect run_command("--problems --keyword code coded.py") == CommandResult {
      exit_code: 1,
      stdout: """
        Coded (coded.py:1): broken
          order: Coded, Exception, BaseException, object
          __init__(code=): broken
            1. Exception.__init__ (built in)
                 LEFTOVER: it doesn't accept code

        2 classes: 1 sound, 1 broken

        """,
    }
  })
}

test "one call has to suit a written __new__ and a built-in's __init__" with scenarios {
  (base, parameters, exit_code) = each(
    ("Exception", "a, b", 0),
    ("Exception", "*, a", 1),
    ("ImportError", "*, name", 0),
    ("dict", "a, b", 0),
    ("set", "a, b", 1),
    ("list", "a, b, /", 1),
    ("list", "a, b", 0),  // Python accepts C(1, b=2).
    ("FileNotFoundError", "a", 3),
  )

  source = "class C({base}):\n def __new__(cls, {parameters}): return super().__new__(cls)"
  with_files([("a.py", source[..])], () => expect run_command("a.py").exit_code == exit_code)
}

test "a written __new__ leaves a class below OSError unsure, even if it isn't followed"
    with scenarios {
  with_files([("a.py", "class C(IOError):\n def __new__(cls): return make()")], () => {
    result = run_command("a.py")
    expect result.exit_code == 3 and result.stdout.contains("UNSURE: a written __new__ moves")
  })
}

test "OSError's __new__ leaves the keywords to a written __init__" with scenarios {
  source = "class A(OSError): pass\nclass B(A):\n def __init__(self, path): super().__init__(path)"
  with_files([("a.py", source)], () => {
    expect run_command("a.py -m __new__ -k path -c A").exit_code == 1
    expect run_command("a.py -m __new__ -k path -c B").exit_code == 0
  })
}

test "a built-in's refusal is unsure behind an unknown base or a decorator" with scenarios {
  doubt = """
    import attr
    from lib import LibError

    class Mine(Exception):
        pass

    class Both(Mine, LibError):
        def __init__(self):
            super().__init__(code=1)

    @attr.s(auto_exc=True)
    class Fielded(Exception):
        code = attr.ib()

    class Child(Fielded):
        def __init__(self):
            super().__init__(code=1)

    class Tag(str):
        pass
    """

  star = """
    from lib import *

    class Dropped(ConnectionError):
        pass
    """

  with_files([("doubt.py", doubt), ("star.py", star)], () => {
    expect run_command("--problems doubt.py star.py")
      == CommandResult { exit_code: 3, stdout: "6 classes: 1 sound, 5 unsure\n" }
  })
}

test "a built-in's name is unknown if a star import of unread code may have replaced it"
    with scenarios {
  (module, exit_code) = each(("lib", 3), (".", 3), (".passing", 3), (".listing", 0), (".plain", 0))
  source = "from {module} import *\nclass A({each("TimeoutError", "dict[str, int]")}): pass"
  files = [
    ("p/a.py", source[..]),
    ("p/passing.py", "from lib import *"),
    ("p/listing.py", "from lib import *\n__all__ = ['x']"),
    ("p/plain.py", "x = 1"),
  ]

  with_files(files, () => expect run_command("p").exit_code == exit_code)
}
