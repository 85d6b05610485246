#!/usr/bin/env python3
"""Tries the ways to write a parent call, and checks what $PROGRAM says against whether the parent really runs."""
import collections
import inspect
import itertools
import re
import warnings

from small_cases import check_none_wrong, reports_on_last_classes

warnings.simplefilter("ignore")

# To make a C and call its `method` should call `ran` once. If it does and the case is plain, C has to be sound.
Case = collections.namedtuple("Case", "source method is_plain")


class Anything(tuple):
    """A result that can be awaited or iterated."""

    def __await__(self):
        return iter(self)

    async def __aiter__(self):
        yield


def finish(result):
    """Does what a caller would with a method's result."""
    if inspect.isasyncgen(result):

        async def drain(items):
            return [each async for each in items]

        result = drain(result)
    list(result.__await__() if inspect.iscoroutine(result) else result if inspect.isgenerator(result) else [])


def works(case):
    runs = []
    names = {"__name__": __name__, "ran": lambda: runs.append(1) or Anything(), "finish": finish}
    exec(case.source, names)
    try:
        finish(getattr(names["C"](), case.method)())
    except (TypeError, AttributeError):
        return False
    return len(runs) == 1


def coroutines_and_generators():
    tops = ["def f(self): return ran()", "async def f(self): ran()"]
    tops += ["def f(self): yield ran()", "async def f(self): yield ran()", "def f(self): lambda: (yield); return ran()"]
    plain = [
        "def f(self): ...", "def f(self): return ...", "def f(self): ...; yield", "def f(self): yield from ...",
        "def f(self): yield; return ...", "def f(self): list(...)", "def f(self): [*...]",
        "def f(self):\n  for _ in ...: yield", "async def f(self): ...", "async def f(self): return ...",
        "async def f(self): await ...", "async def f(self):\n  async for _ in ...: yield",
    ]
    other = ["def f(self): finish(...)", "def f(self): kept = ...", "async def f(self): kept = ...; await kept"]
    middles = ["pass", "def f(self): return super().f()"]
    for top, middle, own, call in itertools.product(tops, middles, plain + other, ["super().f()", "B.f(self)"]):
        source = f"class A:\n {top}\nclass B(A):\n {middle}\nclass C(B):\n {own.replace('...', call)}\n"
        yield Case(source, "f", own in plain)

        # Python only accepts None from the first __init__.
        setup = re.sub(r"\bf\(", "__init__(", source)
        setup = setup.replace("return ran()", "ran()") if own == "def f(self): return ..." else setup
        yield Case(setup, "__repr__", own in plain)


def private_names():
    spellings = ["f", "__f", "_A__f", "_C__f", "__f__"]
    for top, own, call in itertools.product(spellings, spellings, ["super().{}()", "_A.{}(self)"]):
        source = f"class _A:\n def {top}(self): ran()\nclass C(_A):\n def {own}(self): {call.format(own)}\n"
        yield Case(source, "_C__f" if own == "__f" else own, True)
    for parameter, keyword in itertools.product(spellings, spellings):
        source = f"class A:\n def f(self, {parameter}): ran()\nclass C(A):\n def f(self): super().f({keyword}=1)\n"
        yield Case(source, "f", True)
    inner = "class A:\n class __B:\n  def f(self): ran()\n class D(__B):\n  def f(self): A.{}.f(self)\n"
    for spelling in ["__B", "_A__B"]:
        yield Case(inner.format(spelling) + "class C(A.D):\n def f(self): super().f()\n", "f", True)


def indirect_calls():
    """Each way to get at the parent's method, with and without a plain call beside it."""
    anywhere = ["super().F()", "A.F(self)", "up = super().F; up()", "up = super(); up.F()", "up = A.F; up(self)"]
    anywhere += ["A.F(self=self)", "getattr(A, 'F')(self)", "getattr(super(), 'F')()", "me = self; A.F(me)"]
    in_setup = ["[base.F(self) for base in C.__bases__]", "C.__bases__[0].F(self)"]
    for count, call in itertools.product([1, 2], anywhere):
        source = f"class A:\n def F(self): ran()\nclass C(A):\n def F(self): {'; '.join([call] * count)}\n"
        yield Case(source.replace("F", "f"), "f", False)
    for count, call in itertools.product([1, 2], ["super().f()", "A.f()", "A.f.__func__(cls)"]):
        body = "; ".join([call] * count)
        source = f"class A:\n @classmethod\n def f(cls): ran()\nclass C(A):\n @classmethod\n def f(cls): {body}\n"
        yield Case(source, "f", False)
    for beside, call in itertools.product(["", "super().F()"], anywhere + in_setup):
        source = f"class A:\n def F(self): ran()\nclass C(A):\n def F(self): self.g(); {beside}\n def g(self): {call}\n"
        yield Case(source.replace("F", "__init__"), "__repr__", False)


def other_names_for_super():
    """Each way for the file to name super, before or after the class, with a call through it or two."""
    settings = [
        "up = super", "up: type = super", "first = up = super", "up, size = super, len", "first = super\nup = first",
        "if True:\n up = super", "try: from missing import up\nexcept ImportError: up = super",
        "up = None or super", "up = super if True else None", "import builtins\nup = builtins.super",
        "from builtins import super as up",
    ]
    methods = [
        ("__init__(self)", "up(C, self).__init__()", "__repr__"), ("f(self)", "up(C, self).f()", "f"),
        ("f(self)", "parent = up(C, self); parent.f()", "f"), ("f(self, other=0)", "up(C, self).f(self)", "f"),
        ("__new__(cls)", "up(C, cls).__new__(cls)", "__repr__"),
    ]
    for setting, (head, call, method), count in itertools.product(settings, methods, [1, 2]):
        ending = "; return object.__new__(cls)" if "cls" in head else ""
        classes = f"class A:\n def {head}: ran(){ending}\nclass C(A):\n def {head}: {'; '.join([call] * count)}{ending}\n"
        yield Case(f"{setting}\n{classes}", method, False)
        yield Case(f"{classes}{setting}\n", method, False)

    # These have nothing to do with super.
    for parameters, call in [("", "size('')"), ("up=len", "up('')")]:
        own = f"def __init__(self, {parameters}): {call}; super().__init__()"
        yield Case(f"up, size = super, len\nclass A:\n def __init__(self): ran()\nclass C(A):\n {own}\n", "__repr__", True)


def loops_over_bases():
    """Each way to go through the bases, with each way to call their method. C has one base or two."""
    lists = ["C.__bases__", "reversed(type(self).__bases__)", "self.__class__.__mro__[1:-2]", "C.mro()[1:-2]"]
    lists += ["getattr(C, '__bases__')"]
    loops = [
        "for base in L: X", "[X for base in L]", "list(X for base in L)", "for _, base in enumerate(L): X",
        "found = L\n  for base in found: X", "for each in L: base = each; X", "for base in L: (lambda: X)()",
        "left = list(L)\n  while left: base = left.pop(); X", "for base in [each for each in L]: X",
    ]
    calls = ["base.f(self)", "base.f(self=self)", "up = base.f; up(self)", "getattr(base, 'f', None)(self)"]
    calls += ["[base][0].f(self)", "vars(base.__base__)['f'](self)", "base.__base__.__dict__.get('f')(self)"]
    above = "class A:\n def f(self): ran()\nclass B(A): pass\nclass D(A): pass\nclass log:\n def f(*args): pass\n"
    for bases, items, loop in itertools.product(["B", "B, D"], lists, loops):
        start, loop = f"{above}class C({bases}):\n def f(self):\n  ", loop.replace("L", items)
        for call in calls:
            if ";" not in call or loop.endswith("X"):
                yield Case(start + loop.replace("X", call), "f", False)
        yield Case(start + "super().f(); self.g()\n def g(self):\n  " + loop.replace("X", calls[0]), "f", False)
        if "self" not in items:
            yield Case((start + loop.replace("X", "base.f()")).replace(" def", " @classmethod\n def"), "f", False)

        # These have nothing to do with a parent's method.
        for call in ["log.f(base)", "hasattr(base, 'f')"]:
            yield Case(start + "super().f()\n  " + loop.replace("X", call), "f", True)


def receivers():
    """Each way for a call to say what it's about, under each decorator that the command trusts."""
    calls = ["super().__new__", "super(C, cls).__new__", "A.__new__"]
    for call, arguments in itertools.product(calls, ["cls", "", "1", "*args", "cls, *args", "C"]):
        source = "class A:\n def __new__(cls): ran(); return object.__new__(cls)\n"
        source += f"class C(A):\n def __new__(cls, *args): return {call}({arguments})\n"
        yield Case(source, "__repr__", arguments.startswith("cls"))

    options = ["", "slots=True", "slots=False", "slots=bool(1)", "**dict(slots=True)", "frozen=True", "init=False"]
    decorators = ["typing.final", "functools.total_ordering", *(f"dataclasses.dataclass({each})" for each in options)]
    calls = ["super().f()", "super(C, self).f()", "super(type(self), self).f()", "A.f(self)"]
    for decorator, call in itertools.product(decorators, calls):
        source = "import dataclasses, functools, typing\nclass A:\n def f(self): ran()\n __lt__ = None\n"
        yield Case(f"{source}@{decorator}\nclass C(A):\n def f(self): {call}\n", "f", "**" not in decorator)


def check(family):
    cases = list(family())
    reports = reports_on_last_classes(family.__name__, [case.source for case in cases])
    wrong = []
    for case, (status, report) in zip(cases, reports):
        allowed = ["broken", "unsure"] if not works(case) else ["sound"] if case.is_plain else ["sound", "unsure"]
        if status not in allowed:
            wrong.append((status, f"{case.source}\n{report}"))
    check_none_wrong(wrong)


check(coroutines_and_generators)
check(private_names)
check(indirect_calls)
check(other_names_for_super)
check(loops_over_bases)
check(receivers)
