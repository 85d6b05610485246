#!/usr/bin/env python3
"""Checks what $PROGRAM says of classes below the built-in exceptions and containers against what Python does."""
import builtins
import collections
import itertools
import random
import re

from small_cases import check_none_wrong, reports_on_last_classes

UNKNOWN = {"BaseExceptionGroup", "ExceptionGroup", "UnicodeDecodeError", "UnicodeEncodeError", "UnicodeTranslateError"}
EXCEPTIONS = [name for name, each in vars(builtins).items() if isinstance(each, type) and issubclass(each, BaseException)]
KNOWN = ["dict", "list", "set", *(name for name in EXCEPTIONS if name not in UNKNOWN)]

# Each parameter of a built-in takes one of these, so a call that fails with them all has the wrong number or names.
VALUES = [0, "ab", None, [], {}, ("file", 1, 1, "text")]

rng = random.Random(1)


def built(source, **names):
    """Returns the class C, or None if Python refuses one of the classes."""
    try:
        exec(source, names)
    except TypeError:
        return None
    return names["C"]


def check(family, cases, is_right, *options):
    """Each case is a tuple that begins with its source. Returns how many got each status."""
    reports = reports_on_last_classes(family, [case[0] for case in cases], *options)
    results = [(case, status, report) for case, (status, report) in zip(cases, reports)]
    check_none_wrong([(status, f"{case}\n{report}") for case, status, report in results if not is_right(*case, status, report)])
    return collections.Counter(status for status, _ in reports)


def is_right_about_bases(source, status, report):
    real = built(source)
    if real is None:
        return status == "impossible"
    return f"\n  order: {', '.join(each.__name__ for each in real.__mro__)}\n" in report and "impossible" not in status


def check_every_pair():
    cases = [(f"class C({first}, {second}): pass\n",) for first, second in itertools.product(KNOWN, KNOWN)]
    check("pairs", cases, is_right_about_bases)
    check("unknown", [(f"class C({name}): pass\n",) for name in UNKNOWN], lambda _, status, __: status == "unsure")


def check_slots():
    slots = ["()", "[]", "'a'", "('a',)", "('__dict__', '__weakref__')"]
    bases = ["dict", "list", "set", "Exception", "ImportError"]
    cases = [
        (f"class A({above}):\n __slots__ = {each}\nclass C(A, {base}): pass\n",)
        for above, each, base in itertools.product(["", *bases], slots, bases)
    ]
    cases = [case for case in cases if built(case[0].partition("class C")[0] + "C = A")]
    check("slots", cases, lambda source, status, _: (status == "sound") == (built(source) is not None))


def accepts(source, name, count):
    real = built(source)
    for values in itertools.product(VALUES, repeat=count):
        real.given = values
        try:
            if name == "__new__":
                real.__new__(real)
            else:
                vars(real)[name].__get__(real.__base__.__new__(real))()
        except TypeError:
            continue
        except (AttributeError, LookupError, ValueError):
            pass
        return True
    return False


def check_every_method():
    """Calls each method that a built-in has itself, and a few that it may lack."""
    cases = []
    for base in KNOWN:
        own = [name for name, value in vars(getattr(builtins, base)).items() if callable(value)]
        for name in dict.fromkeys([*own, "add", "append", "__repr__"]):
            keywords = ["name", "path", "obj", "msg"] if name == "__init__" else []
            keywords += ["key", "reverse", "default", "iterable"] if base.islower() else ["value"]
            for count, keyword in [*((count, None) for count in range(5)), *itertools.product(range(2), keywords)]:
                passed = ["me"] * (name == "__new__") + [f"C.given[{at}]" for at in range(count)]
                passed += [f"{keyword}=0"] if keyword else []
                body = f"return super().{name}({', '.join(passed)})"
                cases.append((f"class C({base}):\n def {name}(me): {body}\n", name, count))

    def is_right(source, name, count, status, _):
        is_there = hasattr(built(source).__base__, name)
        at_best = "unsure" if name == "__new__" and issubclass(built(source), OSError) else "sound"
        return status == (at_best if is_there and accepts(source, name, count) else "broken")

    tried = check("methods", cases, is_right)
    assert min(tried["sound"], tried["broken"]) >= 500, tried


FAMILIES = [
    ["dict"], ["list"], ["set"], ["Exception", "ValueError", "KeyError", "ImportError"], ["Exception", "SystemExit"],
    ["Exception", "ValueError", "OSError", "TimeoutError", "ConnectionError"], ["KeyError", "StopIteration", "TabError"],
]
SIGNATURES = ["", "a", "a, b", "*, a", "name=0", "a, **kw", "*args", "**kw", "*args, **kw"]


def method(owner, name, bases):
    parameters = rng.choice(SIGNATURES)
    passed = rng.choice([[], ["V"], ["V"], ["V", "V"]])
    passed += [each for each in ["*args", "**kw"] if each in parameters and rng.random() < 0.8]
    passed += [f"{rng.choice(['code', 'path'])}=V"] * (rng.random() < 0.1)
    if name == "__new__":
        return f" def __new__(me, {parameters}): return super().__new__({', '.join(['me', *passed])})\n"
    named = [f"{base}.__init__({', '.join(['me', *passed])})" for base in bases]
    call = rng.choice(["pass", *named, *[f"super().__init__({', '.join(passed)})"] * 4])
    return f" def __init__(me, {parameters}): ran.append('{owner}'); {call}\n"


def hierarchy():
    family, source = rng.choice(FAMILIES), ""
    for owner, mine in [("A", []), ("B", ["A"]), ("C", ["A", "B"])]:
        bases = rng.sample(family + mine, min(rng.randint(owner == "C", 3), len(family + mine)))
        source += f"class {owner}({', '.join(bases)}):\n pass\n"
        source += "".join(method(owner, name, bases) for name, odds in [("__init__", 0.6), ("__new__", 0.1)] if rng.random() < odds)
    return source


def outcome(source, positional, keywords):
    """Returns the object, or None if Python refuses the call, and my classes whose __init__ ran."""
    ran, value = [], VALUES[-1] if "Tab" in source else ()
    try:
        return built(source, ran=ran, V=value)(*[value] * positional, **dict.fromkeys(keywords, value)), ran
    except TypeError:
        return None, ran


def can_be_made(source):
    keywords = [each for size in range(3) for each in itertools.combinations(["a", "b", "name"], size)]
    return any(outcome(source, count, each)[0] is not None for count in range(5) for each in keywords)


def is_right_about_hierarchy(source, status, report):
    real = built(source)
    if real is None or "impossible" in status:
        return real is None and status == "impossible"
    if "__new__(" in report and issubclass(real, OSError):
        return status != "sound"

    calls = dict(re.findall(r"\n  (__\w+)\((.*)\):", report))
    is_refused = bool(re.search("doesn't accept|is missing|too many|given twice", report))
    if len(set(calls.values())) > 1:
        return is_refused or can_be_made(source)

    made, ran = outcome(source, calls["__init__"].count("_"), re.findall(r"(\w+)=", calls["__init__"]))
    if made is None or is_refused:
        return made is None and is_refused and status == "broken"

    mine = [each.__name__ for each in real.__mro__ if each.__name__ in "ABC" and "__init__" in vars(each)]
    return (
        re.findall(r"\d\. ([ABC])\.__init__", report) == ran
        and re.findall(r"-  ([ABC])\.__init__ \S+ SKIPPED", report) == [each for each in mine if each not in ran]
        and status != "unsure"
    )


def check_hierarchies(*options):
    sources = (hierarchy() for _ in range(6000))
    cases = [(source,) for source in sources if built(source.partition("class C")[0] + "C = B")]
    tried = check("hierarchies", cases, is_right_about_hierarchy, *options)
    assert min(tried["sound"], tried["broken"], tried["impossible"]) >= 100, tried


def check_lost_messages():
    """A built-in is SKIPPED just if the object says less than one of its base would."""
    def said(made):
        # An ImportError is shown with its message whether or not it has a `msg`.
        return [str(made), *(getattr(made, each, None) for each in ["errno", "value", "code"])]

    def is_right(source, status, report):
        real = built(source)
        is_lost = said(real(2, VALUES[-1])) != said(real.__base__(2, VALUES[-1]))
        return ("(built in) SKIPPED" in report) == is_lost and status == ("broken" if is_lost else "sound")

    sources = [
        f"class C({name}):\n def __init__(me, *args): {call}\n"
        for name in KNOWN[3:]
        for call in ["pass", *(f"{each.__name__}.__init__(me, *args)" for each in getattr(builtins, name).__mro__[:-1])]
    ]
    check("messages", [(source,) for source in sources], is_right)


check_every_pair()
check_slots()
check_every_method()
check_hierarchies()
check_hierarchies("--keyword=a")
check_lost_messages()
