#!/usr/bin/env python3
"""Tries the ways to name a base, and checks what $PROGRAM is sure of against the classes that Python builds."""
import builtins
import collections
import contextlib
import importlib.machinery
import itertools
import pathlib
import random
import re
import sys
import textwrap
from unittest import mock

from small_cases import check_none_wrong, reports_in, save

sys.dont_write_bytecode = True


def orders_built(module):
    """Imports the module, and returns every order that each of its classes was built with."""
    orders, build = collections.defaultdict(list), builtins.__build_class__

    def recording(*args, **kwargs):
        built = build(*args, **kwargs)
        orders[built.__name__].append([each.__name__ for each in built.__mro__])
        return built

    with mock.patch("builtins.__build_class__", recording):
        with contextlib.suppress(TypeError, NameError, ImportError, AttributeError):
            importlib.import_module(module)
    return orders


def is_true(status, report, real):
    order = re.search(r"order: (.*)", report)
    if not order or "may change" in report:
        return status != "impossible"

    # An unknown base may bring more classes, but can't take away those that were read.
    known = [each for each in order[1].split(", ") if "(unknown)" not in each]
    return set(known) <= set(real) if "(unknown)" in order[1] else known == real


def subscripts():
    above = """import collections.abc, typing
T = typing.TypeVar("T")
class A: pass
class B(A): pass
class Box(typing.Generic[T]): pass
class Picker:
    def __class_getitem__(cls, key): return table[key]
class Heir(Picker): pass
table = [A, B, dict]
Alias = typing.List[T]
"""
    bases = ["A", "Box", "Box[T]", "typing.Generic[T]", "typing.List[T]", "list[T]", "collections.abc.Iterable[T]"]
    bases += [f"{owner}[{key}]" for owner in ["table", "Picker", "Heir"] for key in range(3)]
    bases += ["Alias", "typing.Sized"]
    for first, second in itertools.product(bases, bases):
        yield {"__init__.py": f"{above}class C({first}, {second}): pass\n"}
        yield {"__init__.py": f"{above}class C(typing.Generic[T], {first}, {second}): pass\n"}
        yield {"__init__.py": f"{above}class C({first}): pass\nclass D({second}, C): pass\n"}


# K is a new class or function, N and M are names that are bound many times, and P is one of the modules.
STATEMENTS = [
    "class K: pass\nN = K", "class K: pass\nN = K", "class K(N): pass", "class K(N): pass", "class K(N): pass\nN = K",
    "N = M", "N = dict", "from P import N", "from P import N as M", "from P import *", "from . import one",
    "from . import two\nclass K(two.N): pass", "for each in calls: each()",
]

# Each `...` stands for some more statements.
BLOCKS = [
    "if True:\n...", "if False:\n...", "if False:\n...\nelse:\n...", "for _ in 'ab':\n...", "class K:\n...",
    "try:\n...\nexcept (NameError, ImportError):\n...", "def K():\n...\nK()", "def K():\n...\ncalls.append(K)",
    "def K():\n global N\n...\ncalls.append(K)", "def K():\n global N\n...\nK()", "class K(M):\n...\nN = K.N",
    "def K():\n N = M\n def inner():\n  nonlocal N\n  N = dict\n inner()\n...\nK()",
]


def rebound_names():
    rng, numbers = random.Random(1), itertools.count()

    def statement(depth, is_top):
        choices = STATEMENTS if is_top else [each for each in STATEMENTS if not re.search("import|calls", each)]
        template = rng.choice(BLOCKS if depth < 2 and rng.random() < 0.4 else choices)
        words = dict(zip("NM", rng.sample(["Base", "Other", "set"], 2)))
        words |= {"K": f"K{next(numbers)}", "P": rng.choice([".", ".one", ".two"])}
        is_top = is_top and not template.startswith(("def", "class"))
        text = re.sub(r"\b[KNMP]\b", lambda word: words[word[0]], template)
        return re.sub(r"\.\.\.", lambda _: textwrap.indent(block(rng.randint(1, 3), depth + 1, is_top), " "), text)

    def block(size, depth=0, is_top=True):
        return "\n".join(statement(depth, is_top) for _ in range(size))

    def module():
        name = f"K{next(numbers)}"
        return f"calls = []\nclass {name}: pass\n{rng.choice(['Base', 'Base = Other'])} = {name}\n{block(6)}\n"

    for _ in range(3000):
        yield {"__init__.py": module() + "from . import one, two\n", "one.py": module(), "two.py": module()}


def check(family):
    folder, cases = family.__name__, dict(zip(case_numbers, family()))
    for number, files in cases.items():
        save(folder, number, files)
    sys.path.insert(0, folder)
    built = {number: orders_built(f"case{number}") for number in cases}

    wrong, compared = [], collections.Counter()
    for (number, _, _), (status, report) in reports_in(folder).items():
        for real in built[number][report.split()[0]]:
            compared[status] += len(real) > 2
            if not is_true(status, report, real):
                listing = "".join(f"# {name}\n{text}\n" for name, text in cases[number].items())
                wrong.append((status, listing + report))
    check_none_wrong(wrong)
    assert min(compared["sound"], compared["unsure"]) >= 100, compared


def check_standard_names():
    """A namesake of a standard module is only its source if Python finds it from the importer's folder or above."""
    find = importlib.machinery.PathFinder.find_spec
    folders = ["", "app/", "app/inner/", "application/", "tools/"]
    forms = [("N", ["N.py"]), ("N", ["N/__init__.py"])]
    forms += [("N.sub", ["N/__init__.py", "N/sub.py"]), ("N.sub", ["N/sub.py"])]
    imports = ["from M import Base", "from M import *", "import M; Base = M.Base"]

    # Each case has a name of its own, since two strays would make each other unknown.
    names = sorted(filter(find, sys.stdlib_module_names - {"abc", "dataclasses", "functools", "typing"}))
    cases = {}
    for home, place, (module, paths), statement in itertools.product(folders[:3], folders, forms, imports):
        name, number = names.pop(), next(case_numbers)
        files = {place + path.replace("N", name): "class Base: pass\n" for path in paths}
        files[f"{home}user.py"] = f"{statement.replace('M', module.replace('N', name))}\nclass C(Base): pass\n"
        save("standard", number, files)
        cases[number] = (name, f"{home}user.py", files)

    wrong, reports = [], reports_in("standard")
    for number, (name, user, files) in cases.items():
        above = [str(each) for each in pathlib.Path("standard", f"case{number}", user).parents]
        is_hidden = find(name, above + sys.path).origin != find(name).origin
        status, report = reports[number, user, 2]
        if status != ("sound" if is_hidden else "unsure"):
            wrong.append((status, f"{files}\n{report}"))
    check_none_wrong(wrong)


# No two cases share a number, since Python remembers the packages that it has imported.
case_numbers = itertools.count()

check(subscripts)
check(rebound_names)
check_standard_names()
