#!/usr/bin/env python3
"""Imports each of Python's own names with `as`, and checks that $PROGRAM's report stays the same."""
import builtins
import contextlib
import dataclasses
import functools
import re
import typing

from made_up import CATCHERS, KWARGS_TESTS, Recipe, rng
from small_cases import check_none_wrong, reports_on_last_classes

MODULES = {name: module for module in [typing, functools, dataclasses, contextlib, builtins] for name in dir(module)}

ABOVE = "class A:\n def __init__(self, a=0): work()\n def f(self): work()\n"
BODIES = [
    "@staticmethod\n def f(self): A.f(self)", "@classmethod\n def f(cls): A.f(cls)",
    "@property\n def f(self): return super().f", "@cached_property\n def f(self): return super().f",
    "def __init__(self): super(type(self), self).__init__()", "def __init__(self): getattr(A, '__init__')(self)",
    "def __init__(self):\n  try: super().__init__()\n  except AttributeError: pass",
    "def __init__(self): raise NotImplementedError\nclass C(B):\n def __init__(self): A.__init__(self)",
    *(f"def __init__(self, **kw): {use}(kw); super().__init__(**kw)" for use in ["dict", "len", "list", "repr", "sorted"]),
    *(f"def g(self): yield\nclass C(B):\n def g(self): {use}(super().g())" for use in ["set", "tuple"]),
    *(
        f"def __init__(self, **kw):\n  try: kw.pop('a'); kw.pop('a')\n  except {error}: pass\n  super().__init__()"
        for error in ["KeyError", "LookupError", "Exception"]
    ),
    "pass\n@dataclass(slots=True, init=False)\nclass C(B):\n def f(self): super().f()",
    "pass\n@dataclass\nclass C:\n a: 'ClassVar[int]'\n _: 'KW_ONLY'\n b: int",
]


def hierarchies():
    rng.seed(1)
    for recipe in [Recipe(300, dataclasses=0.8), Recipe(200, branches=CATCHERS), Recipe(100, branches=KWARGS_TESTS)]:
        yield from ("".join(recipe.hierarchy().values()) for _ in range(recipe.count))
    yield from (f"{ABOVE}class B(A):\n {body}\n" for body in BODIES)


def imported(source, suffix, is_in_function):
    """Returns the source with an import of each name that it uses, under that name and the suffix."""
    uses = r"(?<![.\w])(?!super\b|None|True|False)[a-zA-Z]\w+"
    names = sorted({name for name in re.findall(uses, source) if name in MODULES})
    imports = "; ".join(f"from {MODULES[name].__name__} import {name} as {name}{suffix}" for name in names)
    text = imports + "\n" + re.sub(uses, lambda use: use[0] + suffix * (use[0] in names), source)
    return "def make():\n " + text.replace("\n", "\n ") if is_in_function else text


def check(is_in_function):
    sources = list(hierarchies())
    own, renamed = (
        reports_on_last_classes("renamed", [imported(source, suffix, is_in_function) for source in sources])
        for suffix in ["", "_2"]
    )
    check_none_wrong([
        (status, f"{source}\n{report}\nand not\n{expected}")
        for source, (_, expected), (status, report) in zip(sources, own, renamed) if report.replace("_2", "") != expected
    ])


check(is_in_function=False)
check(is_in_function=True)
