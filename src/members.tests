import ./helpers { last_order, program_of }

fn with_order<T: Owned>(text: Str, ask: fn(Program, [Size]) -> T) -> T {
  program = program_of(text)
  ask(program, last_order(program))
}

fn init_of(text: Str) -> Text {
  with_order(text, (program, order) => {
    class = provider(program, order, "__init__") else panic("object has one")
    is_plain = member(program, class, "__init__")?.method is not none
    program.classes[class].name + if is_plain { "" } else { "?" }
  })
}

test "a method comes from the first class that has it, or may have it" {
  expect init_of("class A:\n def __init__(self): pass\nclass B(A, str): pass") == "A"
  expect init_of("class A:\n def __init__(self): pass\nclass B(str, A): pass") == "str?"
  expect init_of("class A:\n def __init__(self): pass\nclass B(dict, A): pass") == "dict"
  expect init_of("class A: pass") == "object"
  expect init_of("import dataclasses\n@dataclasses.dataclass(init=False)\nclass A: pass")
    == "object"
}

test "a method that isn't plainly defined can't be followed" {
  expect init_of("class A:\n __init__ = make()") == "A?"
  expect init_of("class A:\n if c:\n  def __init__(self): pass") == "A?"
  expect init_of("class A:\n def __init__(*args): pass") == "A?"
  expect init_of("import dataclasses\n@dataclasses.dataclass(init=maybe)\nclass A: pass") == "A?"
  expect init_of("import dataclasses\n@dataclasses.dataclass\nclass A(Unknown): pass") == "A?"
}

test "an abstract method counts until something implements it" {
  base = "from abc import *\nimport abc\nclass A:\n @abc.abstractmethod\n def f(self): pass\n"
  expect with_order(base + "class B(A): pass", abstract_methods) == ["f"]
  expect with_order(base + "class B(A):\n def f(self): pass", abstract_methods) == []
  expect with_order(base + "class B(dict, A): pass", abstract_methods) == []

  // There the star import may have replaced dict.
  expect with_order(base + "import builtins\nclass B(builtins.dict, A): pass", abstract_methods)
    == ["f"]
}

const calls = """
  class A: pass
  class B(A):
    def save(self): super().save()
    def load(self): A.load(self)
    def visit(self, visitor): visitor.visit(self)
    def reset(self): super().__init__()
    def restart(self): self.reset()
  """

test "only a method that calls a parent's is chained" {
  expect with_order(calls, chained_methods).keys() == ["save", "load"]
}

test "helpers that lead to a parent's method are found" {
  doors = with_order(calls, (program, order) => side_doors(program, order, "__init__"))
  expect doors.keys() == ["reset", "restart"]
}

test "a parent's method counts however it's got at" {
  text = """
    class A: pass
    class B(A):
      @classmethod
      def set_up(cls): A.set_up()
      def close(self): later(super().close)
      def load(self): getattr(A, "load")(self)
      def walk(self): B.walk(self.child); os.walk(self.path)
      @property
      def size(self): return super().size
      def reset(self):
        for base in B.__bases__: base.__init__(self)
      def restart(self): later(super().__init__)
    """

  expect with_order(text, chained_methods).keys() == ["set_up", "close", "load"]
  doors = with_order(text, (program, order) => side_doors(program, order, "__init__"))
  expect doors.keys() == ["reset", "restart"]
}

test "a method that a dataclass is given implements an abstract one" {
  base = "import abc, dataclasses\nclass A:\n @abc.abstractmethod\n def __repr__(self): pass\n"
  expect with_order(base + "@dataclasses.dataclass\nclass B(A): pass", abstract_methods) == []
  expect with_order(base + "@dataclasses.dataclass(repr=False)\nclass B(A): pass", abstract_methods)
    == ["__repr__"]
}
