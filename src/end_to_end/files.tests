// Which files are read, and what the names in them mean.
import server/scenarios { CommandResult, run_command }
import ../main { with_files }

test "a folder is read once, without its hidden folders" with scenarios {
  files = [
    ("p/__init__.py", ""),
    ("p/a.py", "class Model: pass"),
    ("p/b.py", "from p import a\nclass Model(a.Model): pass"),
    ("p/.venv/c.py", "class Hidden: pass"),
  ]

  with_files(files, () => {
    output = run_command("p p/a.py").stdout
    expect output.contains("order: Model (p/b.py:2), Model (p/a.py:1), object\n")
    expect output.count("order:") == 2
  })
}

test "a file that can't be read is named, and the rest are still explained" with scenarios {
  with_files([("a.py", "class A: pass"), ("bad.py", "\nclass"), ("docs/notes.txt", "")], () => {
    result = run_command("bad.py missing.py docs a.py")
    expect result.exit_code == 2 and result.stdout.contains("order: A, object")
    expect result.stderr.lines() == [
      "chains: bad.py:2: invalid syntax",
      "chains: missing.py: no such file or folder",
      "chains: docs: no Python files",
    ]
  })
}

test "a package's classes are told apart by their places, even if one of its files is broken"
    with scenarios {
  items = """
    from . import base

    class Model(base.Model):
        def __init__(self, **kwargs):
            self.price = kwargs.pop("price")
            super().__init__(**kwargs)
    """

  files = [
    ("shop/__init__.py", ""),
    ("shop/base.py", "class Model:\n    def __init__(self, key):\n        self.key = key\n"),
    ("shop/broken.py", "x = 1\nclass\n"),
    ("shop/items.py", items),
  ]

  with_files(files, () => {
    expect run_command("shop") == CommandResult {
      exit_code: 2,
      stdout: """
        Model (shop/base.py:1): sound
          order: Model, object
          __init__(key=): sound
            1. Model.__init__ (shop/base.py:2) takes key

        Model (shop/items.py:3): sound
          order: Model (shop/items.py:3), Model (shop/base.py:1), object
          __init__(price=, key=): sound
            1. Model.__init__ (shop/items.py:4) takes price; passes on key
            2. Model.__init__ (shop/base.py:2) takes key

        2 classes: 2 sound

        """,
      stderr: "chains: shop/broken.py:2: invalid syntax\n",
    }
  })
}

test "a stray file isn't taken for one of Python's standard modules" with scenarios {
  jobs = """
    from queue import Queue

    class Jobs(Queue):
        def __init__(self):
            self.done = 0
    """

  stray = "class Queue:\n    pass\n"
  with_files([("app/__init__.py", ""), ("app/jobs.py", jobs), ("tools/queue.py", stray)], () => {
    expect run_command("--class Jobs app tools") == CommandResult {
      exit_code: 3,
      stdout: """
        Jobs (app/jobs.py:3): unsure
          order: Jobs, queue.Queue (unknown), object
          __init__(): unsure
            1. Jobs.__init__ (app/jobs.py:4)
            UNSURE: the source of queue.Queue wasn't read

        1 class: 1 unsure

        """,
    }
  })
}

// Python accepts each of these. With the same Base, B would have a parent ahead of its own child.
test "unknown bases that only share a name don't make a hierarchy impossible" with scenarios {
  (first, second) = each(
    ("from .base import Base", "from .base import Base"),
    ("from one import *", "from other import *"),
    ("Base = make()", "Base = make()"),
  )

  parent = "{first}\nclass A(Base): pass"
  child = "from p.a import A\n{second}\nclass B(Base, A): pass"
  files = [
    ("p/a.py", parent[..]),
    ("q/b.py", child[..]),
    ("q/c.py", "Base = make()\nclass A(Base): pass\nBase = make()\nclass B(Base, A): pass"),
  ]

  with_files(files, () => expect run_command(".").stdout.ends_with("4 classes: 4 unsure\n"))
}

test "a familiar name may be imported under another" with scenarios {
  source = """
    from contextlib import suppress as ignoring
    from dataclasses import dataclass, dataclass as dc, field as dc_field
    from typing import ClassVar as Shared
    @dataclass
    class Item:
        size: int = dc_field(init=False, default=0)
        name: str
    class Good(Item):
        def __init__(self): super().__init__("x")
    class Bad(Item):
        def __init__(self): super().__init__(size=1, name="x")
    class Quiet(Item):
        def __init__(self):
            with ignoring(OSError):
                open("missing")
                super().__init__("x")
    @dc
    class Tag:
        count: Shared[int]
        text: str
    class Note(Tag):
        def __init__(self): super().__init__("x")
    """

  with_files([("renamed.py", source)], () => {
    expect run_command("--problems renamed.py") == CommandResult {
      exit_code: 1,
      stdout: """
        Bad (renamed.py:10): broken
          order: Bad, Item, object
          __init__(): broken
            1. Bad.__init__ (renamed.py:11) passes on size, name
            2. Item.__init__ (renamed.py:5) takes name
                 LEFTOVER: it doesn't accept size

        6 classes: 4 sound, 1 unsure, 1 broken

        """,
    }
  })
}
