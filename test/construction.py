#!/usr/bin/env python3
"""Makes up classes with __new__ and __init__, and checks what $PROGRAM says against every call that Python accepts."""
import collections
import itertools
import random
import re

from small_cases import check_none_wrong, reports_on_last_classes

SIGNATURES = [
    "", "a", "b", "a=0", "a, b", "b, a", "a, b=0", "a, /", "a=0, /", "a, /, b", "*, a", "*, b=0", "a, *, b", "*args",
    "a, *args", "*args, b", "**kw", "a, **kw", "b=0, **kw", "c, /, **kw", "c=0, /, **kw", *["*args, **kw"] * 6,
]
USES = [
    "kw.pop('a')", "kw.pop('b', 0)", "kw['b']", "kw.get('a')", "kw.pop('a') if 'a' in kw else kw.pop('b')",
    "assert not kw", "assert 'b' in kw",
]
CALLS = [
    (positional, keywords)
    for positional in range(5) for size in range(4) for keywords in itertools.combinations("abc", size)
]

rng = random.Random(1)


def method(name):
    parameters = rng.choice(SIGNATURES)
    use = rng.choice(USES) if "kw" in parameters and rng.random() < 0.3 else "pass"
    passed = ["me"] if name == "__new__" else []
    passed += [each for each in ["*args", "**kw"] if each in parameters and rng.random() < 0.6]
    return f" def {name}(me, {parameters}):\n  {use}\n  return super().{name}({', '.join(passed)})\n"


def hierarchy(*names):
    """Returns a class C(A). Each method is in one of the two, or in both."""
    bodies = {"A": "", "C": ""}
    for name in names:
        for owner in rng.choice(["A", "C", "AC"]):
            bodies[owner] += method(name)
    return f"class A:\n pass\n{bodies['A']}class C(A):\n pass\n{bodies['C']}"


def calls_that_work(source):
    names, working = {}, []
    exec(source, names)
    for positional, keywords in CALLS:
        try:
            names["C"](*[1] * positional, **dict.fromkeys(keywords, 1))
            working.append((positional, keywords))
        except (TypeError, KeyError, AssertionError):
            pass
    return working


def chains(report):
    return re.findall(r"\n  __\w+\(.*(?:\n    .*)*", report)


def check_assumed_calls():
    """If Python accepts some call, each chain is as it would be alone. Otherwise the class is broken."""
    sources = [hierarchy("__new__", "__init__") for _ in range(3000)]
    choices = [[], ["-m__init__", "-m__new__"], ["-m__init__"], ["-m__new__"]]
    runs = [reports_on_last_classes("assumed", sources, *options) for options in choices]
    wrong, tried = [], collections.Counter()
    for source, (status, report), (_, both), (_, init), (_, new) in zip(sources, *runs):
        can_be_made = bool(calls_that_work(source))
        tried[can_be_made, status] += 1
        if can_be_made:
            is_right = chains(report) == chains(init) + chains(new)
        else:
            is_right = status == "broken" or (status == "unsure" and "every path raises" in report)
        if not is_right or both != report:
            wrong.append((status, f"{source}\n{report}"))
    check_none_wrong(wrong)
    assert min(tried[True, "sound"], tried[False, "broken"]) >= 300, tried


check_assumed_calls()
