// A class statement's keywords, and __init_subclass__.
import server/scenarios { CommandResult, run_command }
import ../main { with_files }

test "a class statement's keywords are followed through __init_subclass__" with scenarios {
  source = """
    class Plugin:
        def __init_subclass__(cls, tag=None, **kwargs):
            super().__init_subclass__(**kwargs)
            cls.tag = tag

    class Csv(Plugin, tagg="csv"):
        pass

    class Json(Plugin, tag="json"):
        pass

    class Command:
        def __init_subclass__(cls, verb, **kwargs):
            super().__init_subclass__(**kwargs)
            cls.verb = verb

    class Quit(Command):
        pass
    """

  with_files([("plugins.py", source)], () => {
    expect run_command("--problems plugins.py") == CommandResult {
      exit_code: 1,
      stdout: """
        Csv (plugins.py:6): broken
          order: Csv, Plugin, object
          class Csv(tagg=): broken
            1. Plugin.__init_subclass__ (plugins.py:2) passes on tagg
            2. object.__init_subclass__ (built in)
                 LEFTOVER: it doesn't accept tagg

        Quit (plugins.py:17): broken
          order: Quit, Command, object
          class Quit(): broken
            1. Command.__init_subclass__ (plugins.py:13)
                 WRONG ARGUMENTS: verb is missing
            2. object.__init_subclass__ (built in)

        5 classes: 3 sound, 2 broken

        """,
    }
  })
}

const plugins = """
  import abc
  class Plugin:
    def __init_subclass__(cls, tag=None, **kw): super().__init_subclass__(**kw)
  class Own(Plugin, tag=1):
    def __init_subclass__(cls, verb): work()
  class Unpacked(Plugin, metaclass=abc.ABCMeta, **options): pass
  class Made(Plugin, metaclass=Meta, tagg=1): pass
  class Heir(Made, tagg=1): pass
  class Mixed(Plugin, Unknown, tagg=1): pass
  class Open(Plugin, **options): pass
  """

test "a statement's chain comes last, and starts after the class itself" with scenarios {
  with_files([("a.py", plugins)], () => {
    expect run_command("a.py -c Own{each("", " -k size")}").stdout.contains("""
        class Own(tag=): sound
          1. Plugin.__init_subclass__ (a.py:3) takes tag
          2. object.__init_subclass__ (built in)

      1 class
      """)

    expect not run_command("a.py -m __init_subclass__").stdout.contains("  class ")
  })
}

test "a statement is unsure if its keywords, or what takes them, can't be seen" with scenarios {
  with_files([("a.py", plugins)], () => {
    unpacked = run_command("a.py -c Unpacked")
    expect unpacked.exit_code == 3 and unpacked.stdout.contains("keywords that can't be seen")
    others = run_command("a.py -c Made -c Heir -c Mixed -c Open").stdout
    expect others.ends_with("4 classes: 4 unsure\n") and not others.contains("  class ")
  })
}

test "a statement lacks a keyword if its base raises without it, but not if it always does"
    with scenarios {
  (body, exit_code) = each(("if 'tag' not in kw: raise TypeError", 3), ("raise TypeError", 0))
  source = "class A:\n def __init_subclass__(cls, **kw):\n  {body}\nclass B(A): pass"
  with_files([("a.py", source[..])], () => {
    result = run_command("a.py -c B")
    expect result.exit_code == exit_code
    expect result.stdout.contains("class B(): unsure") == (exit_code == 3)
  })
}
