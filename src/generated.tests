import ./helpers { last_class, program_of }

test "the parameters are those that Python gives a dataclass" {
  program = program_of("""
    from dataclasses import KW_ONLY, dataclass, field
    @dataclass
    class A:
      a: int
      b: int = field(kw_only=True)
      shared: "typing.ClassVar[int]" = 0
      cache: dict = field(init=False)
    @dataclass(frozen=False)
    class B(A):
      c: list = field(default_factory=list)
      a: int = 1
      _: KW_ONLY
      d: int
    """)

  method = program.generated_inits.get(last_class(program)) else panic("it's a dataclass")
  expect method.signature.parameters.map(each => (each.name, each.passing, each.is_required)) == [
    ("a", :either, false),
    ("c", :either, false),
    ("b", :by_keyword, true),
    ("d", :by_keyword, true),
  ]
}
