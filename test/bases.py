#!/usr/bin/env python3
"""Tries the ways to name a base, and checks what $PROGRAM is sure of against the classes that Python builds."""
import builtins
import collections
import contextlib
import importlib
import itertools
import re
import sys
from unittest import mock

from small_cases import check_none_wrong, reports_in, save

sys.dont_write_bytecode = True


def orders_built(module):
    """Imports the module, and returns every order that each of its classes was built with."""
    orders, build = collections.defaultdict(list), builtins.__build_class__

    def recording(*args, **kwargs):
        built = build(*args, **kwargs)
        orders[built.__name__].append([each.__name__ for each in built.__mro__])
        return built

    with mock.patch("builtins.__build_class__", recording):
        with contextlib.suppress(TypeError, NameError, ImportError, AttributeError):
            importlib.import_module(module)
    return orders


def is_true(status, report, real):
    order = re.search(r"order: (.*)", report)
    if not order or "may change" in report:
        return status != "impossible"

    # An unknown base may bring more classes, but can't take away those that were read.
    known = [each for each in order[1].split(", ") if "(unknown)" not in each]
    return set(known) <= set(real) if "(unknown)" in order[1] else known == real


def subscripts():
    above = """import collections.abc, typing
T = typing.TypeVar("T")
class A: pass
class B(A): pass
class Box(typing.Generic[T]): pass
class Picker:
    def __class_getitem__(cls, key): return table[key]
class Heir(Picker): pass
table = [A, B, dict]
"""
    bases = ["A", "Box", "Box[T]", "typing.Generic[T]", "typing.List[T]", "list[T]", "collections.abc.Iterable[T]"]
    bases += [f"{owner}[{key}]" for owner in ["table", "Picker", "Heir"] for key in range(3)]
    for first, second in itertools.product(bases, bases):
        yield {"__init__.py": f"{above}class C({first}, {second}): pass\n"}
        yield {"__init__.py": f"{above}class C({first}): pass\nclass D({second}, C): pass\n"}


def check(family):
    folder, cases = family.__name__, dict(zip(case_numbers, family()))
    for number, files in cases.items():
        save(folder, number, files)
    sys.path.insert(0, folder)
    built = {number: orders_built(f"case{number}") for number in cases}

    wrong, compared = [], collections.Counter()
    for (number, _, _), (status, report) in reports_in(folder).items():
        for real in built[number][report.split()[0]]:
            compared[status] += len(real) > 2
            if not is_true(status, report, real):
                listing = "".join(f"# {name}\n{text}\n" for name, text in cases[number].items())
                wrong.append((status, listing + report))
    check_none_wrong(wrong)
    assert min(compared["sound"], compared["unsure"]) >= 100, compared


# No two cases share a number, since Python remembers the packages that it has imported.
case_numbers = itertools.count()

check(subscripts)
