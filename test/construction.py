#!/usr/bin/env python3
"""Makes up classes with __new__ and __init__, and checks what $PROGRAM says against every call that Python accepts."""
import collections
import itertools
import random
import re

from small_cases import check_none_wrong, reports_on_last_classes

SIGNATURES = [
    "", "a", "b", "a=0", "a, b", "b, a", "a, b=0", "a, /", "a=0, /", "a, /, b", "*, a", "*, b=0", "a, *, b", "*args",
    "a, *args", "*args, b", "**kw", "a, **kw", "b=0, **kw", "c, /, **kw", "c=0, /, **kw", *["*args, **kw"] * 6,
]
USES = [
    "kw.pop('a')", "kw.pop('b', 0)", "kw['b']", "kw.get('a')", "kw.pop('a') if 'a' in kw else kw.pop('b')",
    "assert not kw", "assert 'b' in kw",
]
CALLS = [
    (positional, keywords)
    for positional in range(5) for size in range(4) for keywords in itertools.combinations("abc", size)
]

rng = random.Random(1)


def method(name):
    parameters = rng.choice(SIGNATURES)
    use = rng.choice(USES) if "kw" in parameters and rng.random() < 0.3 else "pass"
    passed = ["me"] if name == "__new__" else []
    passed += [each for each in ["*args", "**kw"] if each in parameters and rng.random() < 0.6]
    return f" def {name}(me, {parameters}):\n  {use}\n  return super().{name}({', '.join(passed)})\n"


def hierarchy(*names):
    """Returns a class C(A). Each method is in one of the two, or in both."""
    bodies = {"A": "", "C": ""}
    for name in names:
        for owner in rng.choice(["A", "C", "AC"]):
            bodies[owner] += method(name)
    return f"class A:\n pass\n{bodies['A']}class C(A):\n pass\n{bodies['C']}"


def calls_that_work(source):
    names, working = {}, []
    exec(source, names)
    for positional, keywords in CALLS:
        try:
            names["C"](*[1] * positional, **dict.fromkeys(keywords, 1))
            working.append((positional, keywords))
        except (TypeError, KeyError, AssertionError):
            pass
    return working


def chains(report):
    return re.findall(r"\n  __\w+\(.*(?:\n    .*)*", report)


def check_assumed_calls():
    """If Python accepts some call, each chain is as it would be alone. Otherwise the class is broken."""
    sources = [hierarchy("__new__", "__init__") for _ in range(3000)]
    choices = [[], ["-m__init__", "-m__new__"], ["-m__init__"], ["-m__new__"]]
    runs = [reports_on_last_classes("assumed", sources, *options) for options in choices]
    wrong, tried = [], collections.Counter()
    for source, (status, report), (_, both), (_, init), (_, new) in zip(sources, *runs):
        can_be_made = bool(calls_that_work(source))
        tried[can_be_made, status] += 1
        if can_be_made:
            is_right = chains(report) == chains(init) + chains(new)
        else:
            is_right = status == "broken" or (status == "unsure" and "every path raises" in report)
        if not is_right or both != report:
            wrong.append((status, f"{source}\n{report}"))
    check_none_wrong(wrong)
    assert min(tried[True, "sound"], tried[False, "broken"]) >= 300, tried


def is_right_with(keywords, source, status, report):
    working = calls_that_work(source)
    arguments = re.findall(r"\n  __\w+\((.*)\):", report)[-1]
    if (arguments.count("_"), keywords) not in working:
        # The command only passes by position what can't go by keyword.
        return status != "sound" and (0, keywords) not in working

    # Python doesn't mind a keyword that's lost. With one of each method, that's one that neither uses.
    if source.count("def __new__") == 1 and source.count("def __init__") <= 1:
        are_used = all(re.search(rf"\b{each}\b(?!(=0)?, /)", source) for each in keywords)
        return status == ("sound" if are_used else "broken") or "else" in source
    return status == "sound" or "is dropped here" in report


def check_keywords(keywords):
    sources = [hierarchy("__new__", *rng.choice([[], ["__init__"], ["__init__"]])) for _ in range(1500)]
    reports = reports_on_last_classes("given", sources, *(f"--keyword={each}" for each in keywords))
    cases = [(source, status, report) for source, (status, report) in zip(sources, reports)]
    check_none_wrong([(case[1], "\n".join(case)) for case in cases if not is_right_with(keywords, *case)])
    assert sum(status == "sound" for status, _ in reports) >= 50


MAKERS = ["super().__new__(cls)", "object.__new__(cls)", "make(cls)"]
NEW_BODIES = [
    "return NEW", "obj = NEW; obj.made = cls.__init__ is not None; return obj", "obj = NEW; obj.__init__(); return obj",
    "obj = NEW; Base.__init__(obj); return obj", "obj = NEW; getattr(obj, '__init__')(); return obj",
    "obj = NEW; init = cls.__init__; init(obj); return obj", "obj = NEW; [obj.__init__() for _ in 'x']; return obj",
]
FORGETFUL_BODIES = ["NEW", "obj = NEW; return", "obj = NEW; return None", "def made(): return 1\n  obj = NEW"]


def times_set_up(source):
    names = {"runs": [], "make": object.__new__}
    exec(source, names)
    try:
        made = names["C"]()
    except AttributeError:  # A parent's __new__ gave None.
        return 0
    return 0 if made is None else names["runs"].count(made)


def check_setup_runs_once(*options):
    """Whatever each __new__ does with the object, a class is sound just if Python sets it up once."""
    bodies = [body.replace("NEW", maker) for body in NEW_BODIES for maker in MAKERS]
    bodies += [body.replace("NEW", maker) for body in FORGETFUL_BODIES for maker in MAKERS[:2]]
    methods = ["pass", *(f"def __new__(cls):\n  {body}" for body in bodies)]
    base = "class Base:\n def __init__(self): runs.append(self)\n"
    sources = [f"{base}class A(Base):\n {a}\nclass C(A):\n {c}\n" for a in methods for c in methods]
    reports = reports_on_last_classes("once", sources, *options)
    check_none_wrong([
        (status, f"{source}\n{report}") for source, (status, report) in zip(sources, reports)
        if status != ("sound" if times_set_up(source) == 1 else "unsure") or (status == "unsure") != ("UNSURE" in report)
    ])


check_setup_runs_once()
check_setup_runs_once("--method=__init__")
check_assumed_calls()
check_keywords(("a",))
check_keywords(("a", "b"))
