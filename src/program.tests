import ./conflicts
import ./helpers { last_class, program_of }

fn order_of(text: Str) -> Text {
  program = program_of(text)
  class = last_class(program)
  order = program.hierarchy.order(class) else {
    return if conflicts.is_impossible(program, class) { "impossible" } else { "perhaps impossible" }
  }

  order
    .map(each => program.classes[each].name + if program.is_unknown(each) { "?" } else { "" })
    .join(" ")
}

test "every class ends with object, whether or not it says so" {
  expect order_of("class A(object): pass\nclass B: pass\nclass C(A, B): pass") == "C A B object"
}

test "an unknown base is one class, however it's spelled" {
  text = """
    import lib
    from lib import View as V
    class A(V): pass
    class B(lib.View): pass
    class C(A, B, str): pass
    """

  expect order_of(text) == "C A B lib.View? str? object"
}

test "two calls aren't taken for the same base" {
  expect order_of("class A(make(), make()): pass") == "A make()? make()? object"
}

test "ABC and Generic are known, and Generic gives way to a later generic base" {
  text = """
    from abc import ABC
    from typing import Generic
    class A(Generic[T]): pass
    class B(Generic[T], A[T], ABC): pass
    """

  expect order_of(text) == "B A Generic ABC object"
}

test "a conflict is certain if no unknown base could undo it" {
  expect order_of("class A(str): pass\nclass B(str, A): pass\nclass C(B): pass") == "impossible"
  expect order_of("class A(str, str): pass") == "impossible"
}

// Python accepts this, since BadValue inherits from Error.
test "a conflict that rests on an unknown base's place isn't called impossible" {
  text = """
    class A(Error): pass
    class B(BadValue): pass
    class C(A, B): pass
    class D(B, Error): pass
    class E(C, D): pass
    """

  expect order_of(text) == "perhaps impossible"
}

// Python accepts this if `bases` is empty.
expect order_of("class A(object, *bases): pass") == "perhaps impossible"

// Python accepts each of these, given the right Meta or decorator.
test "a conflict that a metaclass or a decorator could settle isn't called impossible" {
  text = each(
    "class A: pass\nclass B(A): pass\nclass C(A, B, metaclass=Meta): pass",
    "class A(metaclass=Meta): pass\nclass B(A): pass\nclass C(A, B): pass",
    "class A: pass\n@replace\nclass B(A): pass\nclass C(A, B): pass\nclass D(C): pass",
    "import typing\nclass A(typing.TypedDict): pass\nclass B(A): pass\nclass C(A, B): pass",
  )

  expect order_of(text) == "perhaps impossible"
}

test "a harmless wrapper, or the class's own decorator, settles nothing" {
  above = "import abc\nclass A(metaclass=abc.ABCMeta): pass\nclass B(A): pass\n"
  expect order_of(above + "@replace\nclass C(A, B): pass") == "impossible"
}

test "two entries of one table aren't taken for the same base" {
  expect order_of("from lib import mixins\nclass A(mixins['a'], mixins['b']): pass")
    == "A mixins['a']? mixins['b']? object"
}

test "a class with its own __class_getitem__ may give any base" {
  text = "class Box:\n def __class_getitem__(cls, key): return make(key)\n"
  expect order_of(text + "class A(Box[1], Box[2]): pass") == "perhaps impossible"
}

test "Generic doesn't give way to a built-in generic" {
  expect order_of("import typing\nclass A(typing.Generic[T], list[T]): pass")
    == "A Generic list object"
}

// Python accepts this, since it leaves Generic out.
test "an unknown base after Generic may be a generic alias" {
  text = """
    from typing import Generic
    class Box(Generic[T]): pass
    Alias = Other[T]
    class A(Generic[T], Box, Alias): pass
    """

  expect order_of(text) == "perhaps impossible"
  expect order_of(text.replace(", Alias", "")) == "impossible"
}

test "Generic that's listed twice is left out both times or neither" {
  text = "from typing import Generic, List\nclass A(Generic[T], List[T], Generic[T]): pass"
  expect order_of(text) == "A typing.List? object"
  expect order_of(text.replace("List[T], ", "")) == "impossible"
}

test "a built-in exception or container has its real ancestors, however it's spelled" {
  base = each("dict", "builtins.dict", "dict[str, int]", "Table")
  expect order_of("import builtins\nTable = dict\nclass A({base}): pass") == "A dict object"
  expect order_of("class A(IOError, KeyError): pass")
    == "A OSError KeyError LookupError Exception BaseException object"

  expect order_of("class A({each("Exception, ValueError", "IOError, OSError")}): pass")
    == "impossible"
}

test "any other built-in is unknown" {
  base = each("str", "ExceptionGroup", "BaseExceptionGroup", "UnicodeEncodeError", "KeyError[int]")
  expect order_of("class A({base}): pass") == "A {base}? object"
}
