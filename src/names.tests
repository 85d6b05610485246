import ./syntax { Syntax }

// Says what the first base of the last class in the first file is.
fn base(files: [(Str, Str)]) -> Text {
  names = Names.of(files.map(((name, text)) => {
    Source { name, location: "/work/{name}", module: Syntax.parse(text) }
  }))

  class = names.sources[0].module.classes.last() else panic("the file has a class")
  match names.meaning(0, class.bases[0]) {
    :class(found) => {
      source = names.sources[found.file]
      "{source.name}:{source.module.classes[found.index].line}"
    }
    :outside(dotted) => dotted
    :module(_) => "a module"
    :unknown(_) => "unknown"
  }
}

fn base_in(text: Str) -> Text {
  base([("a.py", text), ("b.py", "class B: pass\nclass _C: pass")])
}

test "a base is the latest class of that name before it" {
  expect base_in("class A: pass\nclass A: pass\nclass X(A): pass") == "a.py:2"
  expect base_in("class A: pass\nclass A(A): pass") == "a.py:1"
  expect base_in("class X(dict): pass") == "builtins.dict"
}

test "imports and aliases are followed" {
  expect base_in("from b import B as Base\nclass X(Base): pass") == "b.py:1"
  expect base_in("import b\nAlias = b.B\nclass X(Alias[int]): pass") == "b.py:1"
  expect base_in("from . import b\nclass X(b.B): pass") == "b.py:1"
  expect base_in("from lib import ui\nclass X(ui.View): pass") == "lib.ui.View"
}

test "a star import gives the public names" {
  expect base_in("from b import *\nclass X(B): pass") == "b.py:1"
  expect base_in("from b import *\nclass X(_C): pass") == "builtins._C"
  hidden = "__all__ = []\nclass B: pass"
  expect base([("a.py", "class B: pass\nfrom b import *\nclass X(B): pass"), ("b.py", hidden)])
    == "a.py:1"
}

test "a computed __all__ may or may not replace an earlier name" {
  computed = ("b.py", "__all__ = public()\nclass B: pass")
  expect base([("a.py", "from b import *\nclass X(B): pass"), computed]) == "b.py:2"
  expect base([("a.py", "class B: pass\nfrom b import *\nclass X(B): pass"), computed]) == "unknown"
}

test "a name that could be either of two things is unknown" {
  expect base_in("try:\n from b import B\nexcept E:\n B = object\nclass X(B): pass") == "unknown"
  expect base_in("class A: pass\nA = wrap(A)\nclass X(A): pass") == "unknown"
  expect base_in("class A: pass\nfrom lib import *\nclass X(A): pass") == "unknown"
  expect base_in("class A: pass\ndef f(A):\n class X(A): pass") == "unknown"
  expect base_in("class A: pass\nfor A in z:\n class X(A): pass") == "unknown"
}

test "inside one branch, that branch's class is certain" {
  expect base_in("if c:\n class A: pass\nelse:\n class A: pass\n class X(A): pass") == "a.py:4"
}

test "nested scopes follow Python's rules" {
  expect base_in("class O:\n class I: pass\nclass X(O.I): pass") == "a.py:2"
  expect base_in("class A: pass\nclass O:\n class A: pass\n def f():\n  class X(A): pass")
    == "a.py:1"
  expect base_in("def f():\n class X(B): pass\nfrom b import B") == "b.py:1"
}

test "a package passes on its modules and their names" {
  package = ("p/__init__.py", "from . import m\nfrom .m import M")
  module = ("p/m.py", "class M: pass")
  expect base([("a.py", "from p import M\nclass X(M): pass"), package, module]) == "p/m.py:1"
  expect base([("a.py", "import p.m\nclass X(p.m.M): pass"), package, module]) == "p/m.py:1"
}

test "a circle of imports ends" {
  expect base([("a.py", "from b import B\nclass X(B): pass"), ("b.py", "from a import B")])
    == "unknown"
}

test "a long run of aliases neither overflows the stack nor takes forever" {
  long = List.filled_by(20_000, n => "A{n + 1} = A{n}\n").join("")
  expect base_in("class A0: pass\n{long}class X(A20000): pass") == "unknown"
  forked = List.filled_by(60, n => "A{n + 1} = A{n}\nif c: A{n + 1} = A{n}\n").join("")
  expect base_in("class A0: pass\n{forked}class X(A60): pass") == "a.py:1"
}

test "a star import of a module that wasn't read may give any name but a few" {
  expect base_in("from lib import *\nclass X(View): pass") == "unknown"
  expect base_in("from lib import *\nfrom ui import *\nclass X(object): pass") == "builtins.object"
}

test "a name is unknown if what it holds depends on when it's used" {
  text = each(
    "from lib import A\ndef make():\n class X(A): pass\nmake()\nfrom b import B as A",
    "class A: pass\ndef load():\n global A\n from lib import A\nload()\nclass X(A): pass",
    "def f():\n class A: pass\n def g():\n  global A\n  class X(A): pass",
    "class A: pass\nfor _ in z:\n class X(A): pass\n A = dict",
    "try: frozenset\nexcept NameError:\n class frozenset: pass\nclass X(frozenset): pass",
  )

  expect base_in(text) == "unknown"
}

test "a method knows its own class, and a global leaves other functions' names alone" {
  expect base_in("from lib import A\nclass A(A):\n def f(self):\n  class X(A): pass") == "a.py:2"
  expect base_in("def f():\n global A\n A = 1\ndef g():\n class A: pass\n class X(A): pass")
    == "a.py:5"
}

test "a module in a circle of imports may be seen before it has finished" {
  themed = ("p/themed.py", "from p import Button\nclass Button(Button): pass")
  package = ("p/__init__.py", "from .plain import Button\nfrom .themed import Button")
  expect base([themed, package, ("p/plain.py", "class Button: pass")]) == "unknown"

  // With no circle, only its last value can be seen.
  user = ("a.py", "from p import Button\nclass X(Button): pass")
  expect base([user, package, ("p/themed.py", "class Button: pass")]) == "p/themed.py:1"
}
