#!/usr/bin/env python3
"""Reads **kwargs on some paths of an __init__, and checks the keywords that $PROGRAM calls lost against every real path."""
import collections
import random
import re

from branches import Branches
from made_up import indented
from small_cases import check_none_wrong, reports_on_last_classes

# Each keyword's value is its name in capitals, and `saw` notes those in what it's shown.
KEYWORDS = "ab"
READS = ["saw(kw.get('a'))", "saw(kw.get('b'))"] * 3 + ["saw(f'{kw}')", "saw(**kw)", "saw([v for v in kw.values()])"]
STATEMENTS = [
    "READ", "READ or READ", "flip() and READ", "READ if flip() else READ", "assert flip(), READ", "assert READ",
    "if flip(): raise Halt(READ)", "if flip():\n...", "if flip():\n...\nelse:\n...", "if READ:\n...\nelif READ:\n...",
    "if flip() or READ: raise Halt", "assert flip() and READ", "if not (flip() and READ):\n...",
    "match flip():\n  case True if READ:\n...\n  case _:\n...", "for _ in range(flip()):\n...",
    "while READ:\n...\n    break", "for _ in range(flip()):\n    if READ: continue\n    raise Halt(READ)",
    "try:\n    risky()\n...\nexcept Stop:\n...", "try:\n    saw(kw.get('a'))\n    risky()\nexcept Stop:\n...",
    "with suppress(Stop):\n    risky()\n    READ", "try:\n    pass\nfinally:\n    READ",
    "def check():\n    if flip(): raise Halt(READ)\ncheck()", "if flip():\n    READ\n    Abstract.__init__(self)",
]
CALLS = ["super().__init__()", "super().__init__(**kw)", "super().__init__(a=0)", "super().__init__(x=READ)"]

ABOVE = """from contextlib import suppress
class Abstract:
    def __init__(self): raise NotImplementedError
class Base(Abstract):
    def __init__(self, {wanted}x=0, **kw): saw({taken})
class Middle(Base):
    {middle}
"""

rng = random.Random(1)


class Stop(Exception):
    """What the made-up methods may catch."""


class Halt(Exception):
    """What they never do."""


def block(calls, depth):
    """Returns some statements. One of the calls comes before each return."""
    statements = []
    for _ in range(rng.randint(1, 2)):
        text = rng.choice([each for each in STATEMENTS if depth < 2 or "..." not in each])

        # A parent call in a loop or a `try` can't be followed.
        is_plain = calls and not re.match("for|while|try", text)
        if is_plain or "Abstract" not in text:
            statements.append(re.sub(r"\.\.\.", lambda _: indented(block(is_plain and calls, depth + 1))[:-1], text))
    endings = [[], [], ["raise Halt"], [rng.choice(calls), "return"] if calls else []]
    return statements + rng.choice(endings if depth else [[]]) or ["pass"]


def hierarchy():
    wanted = rng.choice(["", "a"])
    calls = [each for each in CALLS if wanted or "a=0" not in each]
    middle = rng.choice(["pass", "pass", f"def __init__(self, x=0, **kw): {calls[2 if wanted else 1]}"])
    body = [rng.choice(calls), *block(["pass"], 0)] if rng.random() < 0.3 else [*block(calls, 0), rng.choice(calls)]
    own = re.sub("READ", lambda _: rng.choice(READS), "def __init__(self, **kw):\n" + indented(body))
    above = ABOVE.format(wanted=wanted and "a=0, ", taken=wanted, middle=middle)
    return f"{above}class C(Middle):\n{indented([own])}"


def finished_paths(source):
    """Returns the keywords whose values were seen, for each way through the branches that doesn't raise."""

    def saw(*values, **more):
        seen.update(each for each in KEYWORDS if repr(each.upper()) in f"{values}{more}")
        return branches.flip()

    def risky():
        if branches.flip():
            raise Stop

    branches, paths = Branches(), []
    names = {"flip": branches.flip, "saw": saw, "risky": risky, "Stop": Stop, "Halt": Halt}
    exec(source, names)
    for _ in branches.every_way():
        seen = set()
        try:
            names["C"](**{each: each.upper() for each in KEYWORDS})
            paths.append(seen)
        except (Halt, AssertionError, NotImplementedError):
            pass
    return paths


def lost(source, paths):
    """A keyword that Base wants has to be seen on every path, and any other on at least one."""
    wanted = "a" if "self, a=0" in source else ""
    return {each for each in KEYWORDS if not (all if each in wanted else any)(each in seen for seen in paths)}


def check():
    sources = [source for _ in range(4000) if (source := hierarchy()).count("(") < 45]
    reports = reports_on_last_classes("reads", sources, *(f"--keyword={each}" for each in KEYWORDS))
    wrong, tried = [], collections.Counter()
    for source, (status, report) in zip(sources, reports):
        if paths := finished_paths(source):
            expected = lost(source, paths)
            tried[len(expected)] += 1
            if (status, set(re.findall(r"(\w) is dropped", report))) != ("broken" if expected else "sound", expected):
                wrong.append((status, f"{source}\n{report}"))
    check_none_wrong(wrong)
    assert min(tried[count] for count in range(3)) >= 50, tried


check()
