import ./helpers { last_order, program_of }

// Whether no call suits methods with these parameters. `statement` is the first in __new__.
fn clashes(new: Str, statement: Str, init: Str) -> Bool {
  program = program_of("""
    class A:
      def __new__(cls, {new}):
        {statement}
        return super().__new__(cls)
      def __init__(self, {init}): work()
    """)

  shared_call(program, last_order(program), []) is not none
}

test "a call may suit both methods by position, or by leaving an argument out" {
  expect not clashes("value", "", "val") and clashes("value", "", "*, val")
  expect not clashes("", "", "size=1") and clashes("", "", "size")
  expect not clashes("*, a, **kw", "", "*, b, **kw")
}

test "a call has to get past a test of **kwargs" {
  expect not clashes("**kw", "assert 'a' in kw and 'b' in kw", "c, **kw")
  expect clashes("**kw", "assert not kw", "path")
}

test "a __new__ that makes the object on any path has to suit __init__" {
  expect clashes("", "if cls.only: return cls.only", "path")
}
