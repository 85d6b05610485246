// These tests call the real Python code, in its sandbox.

test "a class has its line, bases, metaclass and decorators" {
  module = Syntax.parse("\n@frozen(True)\nclass A(b.B, C[int], make(), metaclass=M): pass")
  [class] = module.classes else panic("there's one class")
  expect class.name == "A" and class.line == 3 and class.metaclass?.text == "M"
  expect class.bases.map(base => base.path) == [["b", "B"], ["C"], []]
  expect class.bases.map(base => base.text) == ["b.B", "C[int]", "make()"]
  expect class.decorators.map(decorator => decorator.text) == ["frozen"]
}

test "imports are bindings" {
  module = Syntax.parse("import a.b, c.d as e\nfrom ..f import g as h\nfrom . import *")
  expect module.scopes[0].bindings.map((name, bindings) => (name, bindings[0].value)) == [
    ("a", :module(Import { level: 0, path: ["a"] })),
    ("e", :module(Import { level: 0, path: ["c", "d"] })),
    ("h", :member(Import { level: 2, path: ["f"] }, "g")),
    ("*", :module(Import { level: 1, path: [] })),
  ]
}

test "a binding in a block that may not run is marked" {
  module = Syntax.parse("A = 1\nif x:\n  class A: pass")
  expect module.scopes[0].bindings.get("A") is some([first, second])
    and first.sure_until is none
    and second.sure_until is not none
}

test "__all__ is only trusted if it's a plain list" {
  expect Syntax.parse("__all__ = ['A']").exports == :listed(["A"])
  expect Syntax.parse("__all__ = ['A']\n__all__.append('B')").exports == :computed
}

test "the file's own encoding is used" {
  module = Syntax.parse(concat(["# coding: latin-1\nclass Caf", [0xe9], ": pass"]))
  expect module.classes[0].name == "Café"
}

test "the file isn't run" {
  expect Syntax.parse("raise SystemExit\nimport missing").classes == []
}

test "what isn't Python is refused" {
  expect Syntax.parse("\nclass A(:") fails Unreadable { line: 2, .. }
  expect Syntax.parse("\0") fails Unreadable { .. }
  expect Syntax.parse([0xff]) fails Unreadable { .. }
  expect Syntax.parse("x = " + "-".repeat(100_000) + "1") fails Unreadable { .. }
  expect Syntax.parse("x = 1" + "+1".repeat(100_000)) fails Unreadable { .. }
}

test "any bytes are read or refused" (source: List<u8>) {
  _ = Syntax.parse(source) catch _ {}
}

test "a valid literal is read wherever an expression is named" {
  character = each("\t", "\u{1}", "\u{1b}", "\u{7f}", "\u{85}", "\u{a0}", "\u{200b}", "é")
  literal = each(`"C"`, `f"C"`, `f"{'C'}"`, `f"{x:C}"`, `f"{x:{'C'}}"`, `f"{f'C'}"`, "0xN")
    .replace("C", character)
    .replace("N", "f".repeat(4000))
  source = each(
    "class A(make(X)): pass",
    "class A(Box[X]): pass",
    "class A(metaclass=make(X)): pass",
    "@table[X]\nclass A: pass",
    "class A:\n @table[X]\n def f(self): make(X).f(self); super(make(X), self).f()",
  )

  expect Syntax.parse(source.replace("X", literal)).classes.size == 1
}

fn built_in(name: Str) -> BuiltIn? { Syntax.built_ins().first_where(each => each.names.has(name)) }

test "the exceptions, the warnings and three containers are described" {
  expect built_in(each("dict", "list", "set", "BaseException", "UnicodeError", "Warning"))
    is not none
  expect built_in(each("str", "frozenset", "ExceptionGroup", "UnicodeDecodeError")) is none
  expect built_in("IOError") == built_in("OSError")
  expect built_in("TabError")?.solid_base == "SyntaxError"
  expect built_in("KeyError")?.solid_base == "BaseException"
}

test "a stub has just the methods that its class has itself" {
  stub = built_in("KeyError")?.stub else panic("it's described")
  module = Syntax.parse(stub)
  expect module.classes[0].bases[0].text == "LookupError"
  expect module.scopes[1].bindings.has("__str__") and not module.scopes[1].bindings.has("__repr__")
}

test "an exception's stub has its own keywords" {
  expect built_in("UnboundLocalError")?.stub.contains("__init__(self, /, *args, name=None, )")
    == true
  expect built_in("OSError")?.stub.contains("__init__(self, /, *args, )") == true
}

// Whether the first class's method f has the comment.
fn says_replaces(source: [u8]) -> Bool {
  module = Syntax.parse(source)
  some([binding]) = module.scopes[1].bindings.get("f") else panic("it has the method")
  binding.value is :method(method) and method.says_replaces
}

test "the comment is read from the end of a def line" {
  method = each(
    "def f(self):  # chains: replaces\n  pass",
    "def f(self):# chains: replaces \t \n  pass",
    "def f(self):  # noqa: it's \"\"\" fine  # chains: replaces\n  pass",
    "def f(self, mark='#'): pass  # chains: replaces",
    "def f(  # chains: replaces\n  self): pass",
    "def f(self, note='a'  # chains: replaces\n  'b'): pass",
    "@wrap\n async def f(self):  # chains: replaces\n  pass",
  )

  expect says_replaces("class A:\n {method}".replace("\n", each("\n", "\r\n", "\r")))
}

test "the comment isn't read from another line, from a string or in other words" {
  method = each(
    "# chains: replaces\n def f(self): pass",
    "@wrap  # chains: replaces\n def f(self): pass",
    "def f(self):\n  pass  # chains: replaces",
    "def f(\n  self):  # chains: replaces\n  pass",
    "def f(self, note='''# chains: replaces\n  '''): pass",
    "def f(self): f'''\{self} # chains: replaces\n  '''",
    "def f(self): '# chains: replaces'",
    "def f(self, note='# chains: replaces'):  # noqa\n  pass",
    "def f(self):  # chains: replaces  # noqa\n  pass",
    "def f(self):  # chains: replaces nothing\n  pass",
    "def f(self):  # no chains: replaces\n  pass",
  )

  expect not says_replaces("class A:  # chains: replaces\n {method}")
}

test "the comment's line is found and decoded as the parser does it" {
  (top, default) = each(
    (concat(["\u{feff}"]), concat(["é"])),
    (concat(["'\u{c}\u{1c}\u{85}\u{2028}'\n\u{c}\n"]), concat(["\u{2028}"])),
    (concat(["# ", [0xff], "\n"]), concat([""])),
    (concat(["# coding: latin-1 ", [0xe9], "\r"]), concat([[0xe9, 0x85]])),
    (concat(["# coding: shift_jis\n"]), concat([[0x95, 0x5c]])),  // Its second byte is a backslash.
  )

  expect says_replaces(concat([
    top,
    "class A:\n def f(self, a='''",
    default,
    "'''): pass  # chains: replaces",
  ]))
}
