// Which classes and methods are reported, and the exit code.
import server/scenarios { CommandResult, run_command }
import ../main { with_files }

const shop = """
  from abc import ABC, abstractmethod
  class Item(ABC):
    def __init__(self, name): self.name = name
    @abstractmethod
    def price(self): ...
  class TaxMixin:
    def __init__(self, rate, **kw): super().__init__(**kw)
    def price(self): return super().price() * 2
  class Book(Item):
    def price(self): return 1
  class TaxedBook(TaxMixin, Book): pass
  class Backwards(Book, TaxMixin): pass
  class Cart(tuple): pass
  """

test "each concrete class has its order, and each method that it inherits in a chain"
    with scenarios {
  with_files([("shop.py", shop)], () => {
    expect run_command("shop.py --class TaxedBook") == CommandResult {
      stdout: """
        TaxedBook (shop.py:11): sound
          order: TaxedBook, TaxMixin, Book, Item, ABC, object
          __init__(rate=, name=): sound
            1. TaxMixin.__init__ (shop.py:7) takes rate; passes on name
            2. Item.__init__ (shop.py:3) takes name
          price(): sound
            1. TaxMixin.price (shop.py:8)
            2. Book.price (shop.py:10)

        1 class: 1 sound

        """,
    }
  })
}

test "the exit code is that of the worst class" with scenarios {
  with_files([("shop.py", shop)], () => {
    expect run_command("shop.py -c Book").exit_code == 0
    expect run_command("shop.py -c Book -c Cart").exit_code == 3
    all = run_command("shop.py")
    expect all.exit_code == 1
    expect all.stdout.ends_with("6 classes: 2 sound, 1 unsure, 1 broken, 2 not concrete\n")
  })
}

test "a class that isn't concrete is only checked if it's named" with scenarios {
  protocol = "import typing\nclass P(typing.Protocol[T]): pass"
  with_files([("shop.py", shop), ("p.py", protocol)], () => {
    output = run_command(".").stdout
    expect output.contains("it leaves price abstract") and output.contains("named as a mixin")
    expect output.contains("it's a protocol")
    expect run_command("shop.py -c TaxMixin").stdout.contains("BAD CALL: line 8")
  })
}

test "--problems leaves out all but the broken classes" with scenarios {
  with_files([("shop.py", shop)], () => {
    output = run_command("shop.py --problems").stdout
    expect output.starts_with("Backwards (shop.py:12): broken") and output.count("order:") == 1
  })
}

test "--method and --keyword choose the call" with scenarios {
  with_files([("shop.py", shop)], () => {
    expect not run_command("shop.py -m price").stdout.contains("__init__")
    result = run_command("shop.py -c TaxedBook -k rate -k nmae")
    expect result.exit_code == 1 and result.stdout.contains("LEFTOVER: it doesn't accept nmae")
    expect result.stdout.contains("WRONG ARGUMENTS: name is missing")
  })
}

test "a name that matches nothing is an error" with scenarios {
  with_files([("shop.py", shop)], () => {
    expect run_command("shop.py -c Bok -m cost") == CommandResult {
      exit_code: 2,
      stdout: "0 classes\n",
      stderr: "chains: no class is named Bok\nchains: no method named cost was found\n",
    }
  })
}

test "a class is as bad as its worst chain, with or without --problems" with scenarios {
  // Here __init__ is sound, and the chains that follow it aren't.
  above = "class A:\n def f(self): work()\n def g(self): work()\nclass B(A):\n"
  unsure = " @cached\n def f(self): super().f()\n"
  broken = " def g(self): super().g(); super().g()\n"
  (methods, exit_code, status) =
    each((copy unsure, 3, "unsure"), (unsure + broken, 1, "broken"), (broken + unsure, 1, "broken"))

  option = each("", " --problems")
  source = above + methods + "class C: pass"
  with_files([("a.py", source[..])], () => {
    result = run_command("a.py{option}")
    expect result.exit_code == exit_code
    expect result.stdout.ends_with("3 classes: 2 sound, 1 {status}\n")
    expect result.stdout.contains("B (a.py:4): {status}\n") == (option == "" or status == "broken")
    expect result.stdout.contains("REPEATED") == (status == "broken")
  })
}

test "each class that isn't concrete says why, and a generated method can make one concrete"
    with scenarios {
  source = """
    from abc import ABC, abstractmethod
    from dataclasses import dataclass
    from typing import Protocol

    class Event(ABC):
        @abstractmethod
        def __repr__(self): ...

    class Sized(Protocol):
        def size(self): ...

    class LogMixin:
        pass

    @dataclass
    class Click(Event):
        x: int
    """

  with_files([("kinds.py", source)], () => {
    expect run_command("kinds.py") == CommandResult {
      exit_code: 0,
      stdout: """
        Event (kinds.py:5): not concrete
          order: Event, ABC, object
          it leaves __repr__ abstract

        Sized (kinds.py:9): not concrete
          order: Sized, typing.Protocol (unknown), object
          it's a protocol

        LogMixin (kinds.py:12): not concrete
          order: LogMixin, object
          it's named as a mixin

        Click (kinds.py:16): sound
          order: Click, Event, ABC, object
          __init__(x=): sound
            1. Click.__init__ (kinds.py:16) takes x

        4 classes: 1 sound, 3 not concrete

        """,
    }
  })
}
