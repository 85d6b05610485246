// Keywords that are kept, doubled or only read on some paths.
import server/scenarios { CommandResult, run_command }
import ../main { with_files }

test "a keyword that a sibling keeps, or that's given twice, is a wrong argument" with scenarios {
  source = """
    class Root:
        def __init__(self):
            self.count = 0

    class Sized(Root):
        def __init__(self, size, **kwargs):
            super().__init__(**kwargs)

    class Padded(Root):
        def __init__(self, size=0, **kwargs):
            super().__init__(**kwargs)

    class Panel(Sized, Padded):
        pass

    class Frame(Sized):
        def __init__(self, size):
            super().__init__(size, size=1)
    """

  with_files([("panels.py", source)], () => {
    expect run_command("--problems panels.py") == CommandResult {
      exit_code: 1,
      stdout: """
        Panel (panels.py:13): broken
          order: Panel, Sized, Padded, Root, object
          __init__(size=): broken
            1. Sized.__init__ (panels.py:6) takes size
            2. Padded.__init__ (panels.py:10)
                 WRONG ARGUMENTS: size falls back on its default, because step 1 kept it
            3. Root.__init__ (panels.py:2)

        Frame (panels.py:16): broken
          order: Frame, Sized, Root, object
          __init__(size=): broken
            1. Frame.__init__ (panels.py:17) takes size; passes on size
            2. Sized.__init__ (panels.py:6) takes size
                 WRONG ARGUMENTS: size is given twice
            3. Root.__init__ (panels.py:2)

        5 classes: 3 sound, 2 broken

        """,
    }
  })
}

test "a keyword that's read on one path is left over on another" with scenarios {
  source = """
    class Shape:
        def __init__(self, color=None): self.color = color
    class Box(Shape):
        def __init__(self, big, **kwargs):
            if big: super().__init__(color=kwargs.get("color"))
            else: super().__init__()
    class Disc(Shape):
        def __init__(self, size, **kwargs):
            if size < 0: raise ValueError(f"bad size, with \{kwargs}")
            super().__init__()
    class Label:
        def __init__(self, **kwargs):
            self.text = kwargs.get("text") or kwargs.get("title")
    """

  with_files([("shapes.py", source)], () => {
    expect run_command("--problems shapes.py") == CommandResult {
      exit_code: 1,
      stdout: """
        Box (shapes.py:3): broken
          order: Box, Shape, object
          __init__(big=, color=): broken
            if the branch at shapes.py:5 is taken:
              1. Box.__init__ (shapes.py:4) takes big; reads color; passes on color
              2. Shape.__init__ (shapes.py:2) takes color
            if the branch at shapes.py:5 isn't taken:
              1. Box.__init__ (shapes.py:4) takes big
                   LEFTOVER: color is dropped here
              2. Shape.__init__ (shapes.py:2)

        Disc (shapes.py:7): broken
          order: Disc, Shape, object
          __init__(size=, color=): broken
            1. Disc.__init__ (shapes.py:8) takes size
                 LEFTOVER: color is dropped here
            2. Shape.__init__ (shapes.py:2)

        4 classes: 2 sound, 2 broken

        """,
    }
  })
}

test "a read in a try only counts in the handler if nothing before it could raise" with scenarios {
  source = """
    class Shape:
        def __init__(self, color=None):
            self.color = color

    class Logged(Shape):
        def __init__(self, debug, **kwargs):
            if debug:
                print(kwargs.get("color"))
            super().__init__(**kwargs)

    class Early(Shape):
        def __init__(self, **kwargs):
            try:
                self.tint = kwargs.get("color")
                open("theme")
            except OSError:
                pass
            super().__init__()

    class Late(Shape):
        def __init__(self, **kwargs):
            try:
                open("theme")
                self.tint = kwargs.get("color")
            except OSError:
                pass
            super().__init__()
    """

  with_files([("tints.py", source)], () => {
    expect run_command("--problems tints.py") == CommandResult {
      exit_code: 1,
      stdout: """
        Late (tints.py:20): broken
          order: Late, Shape, object
          __init__(color=): broken
            if the branch at tints.py:25 isn't taken:
              1. Late.__init__ (tints.py:21) reads color
              2. Shape.__init__ (tints.py:2)
            if the branch at tints.py:25 is taken:
              1. Late.__init__ (tints.py:21)
                   LEFTOVER: color is dropped here
              2. Shape.__init__ (tints.py:2)

        4 classes: 3 sound, 1 broken

        """,
    }
  })
}
