import ./helpers { last_class, program_of }

test "the parameters are those that Python gives a dataclass" {
  program = program_of("""
    from dataclasses import KW_ONLY, dataclass, field
    @dataclass
    class A:
      a: int
      b: int = field(kw_only=True)
      shared: "typing.ClassVar[int]" = 0
      cache: dict = field(init=False)
    @dataclass(frozen=False)
    class B(A):
      c: list = field(default_factory=list)
      a: int = 1
      _: KW_ONLY
      d: int
    """)

  method = program.generated_inits.get(last_class(program)) else panic("it's a dataclass")
  expect method.signature.parameters.map(each => (each.name, each.passing, each.is_required)) == [
    ("a", :either, false),
    ("c", :either, false),
    ("b", :by_keyword, true),
    ("d", :by_keyword, true),
  ]
}

// Returns the parameters that a call of the last class has to fill.
fn required(text: Str) -> List<Text> {
  program = program_of("from dataclasses import dataclass, field\n{text}")
  method = program.generated_inits.get(last_class(program)) else panic("it's a dataclass")
  method.signature.parameters.filter(each => each.is_required).map(each => each.name)
}

test "a field with only a type takes its default from an ancestor's attribute" {
  child = "\n@dataclass\nclass B(A):\n a: int"
  expect required("class A:\n a = 1" + child) == []
  expect required("@dataclass\nclass A:\n a: int = field(default=1)" + child) == []
  expect required("@dataclass\nclass A:\n a: int = field(default_factory=int)" + child) == ["a"]
}

test "in a diamond, the first parent's version of a field wins, even if it's inherited" {
  text = """
    @dataclass
    class Root: a: int
    @dataclass
    class Left(Root): pass
    @dataclass
    class Right(Root): a: int = 1
    @dataclass
    class Both(Left, Right): pass
    """

  expect required(text) == ["a"]
}

expect required("@dataclass(init=False)\nclass A:\n a: int\n@dataclass\nclass B(A): pass") == ["a"]

test "a built-in's method is a field's default, but its slot isn't" {
  expect required("@dataclass\nclass A(dict):\n size: int\n items: list") == ["size"]
  expect required("@dataclass\nclass A(ModuleNotFoundError):\n name: str") == ["name"]
}

expect required("def secret(): return field()\n@dataclass\nclass A:\n token: str = secret()") == []
