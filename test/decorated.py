#!/usr/bin/env python3
"""Puts a decorator on each class in turn. $PROGRAM may only say "broken" if Python fails whatever that adds."""
import itertools

from small_cases import check_none_wrong, reports_on_last_classes

CALLS = [("", "super().__init__()"), ("", "super().__init__(x=1)"), ("**kw", "super().__init__(**kw)"), ("", "pass")]
LAST_CALLS = [("", "super().__init__(1)"), ("", "A.__init__(self, x=1)"), ("", "super(B, self).__init__(1, x=1)")]


def bodies(name, calls):
    return ["pass"] + [f"def __init__(self, {parameters}): ran.append('{name}'); {call}" for parameters, call in calls]


def hierarchies():
    for a, b, c in itertools.product(bodies("A", CALLS), bodies("B", CALLS), bodies("C", CALLS + LAST_CALLS)):
        for above_b, above_c in [("A", "B"), ("", "B, A")]:
            source = f"class A:\n {a}\nclass B({above_b}):\n {b}\nclass C({above_c}):\n {c}\n"
            yield source.replace("class A", "class A(metaclass=Meta)")
            yield from (source.replace(f"class {name}", f"@fields\nclass {name}") for name in "ABC")


def add_init(real):
    if "__init__" not in vars(real):
        real.__init__ = lambda *args, **kw: None
    return real


def works(source, decorator, keywords):
    """Whether Python makes a C, and runs each __init__ that's written."""
    names = {"ran": [], "fields": decorator, "Meta": type}
    exec(source, names)
    try:
        names["C"](**dict.fromkeys(keywords))
    except TypeError:
        return False
    return len(names["ran"]) == source.count("def __init__")


def check(*keywords):
    sources, wrong = list(hierarchies()), []
    reports = reports_on_last_classes("decorated", sources, *(f"--keyword={each}" for each in keywords))
    for source, (status, report) in zip(sources, reports):
        may_work = works(source, add_init, keywords) or works(source, lambda real: real, keywords)
        if status != ("unsure" if may_work else "broken"):
            wrong.append((status, f"{source}\n{report}"))
    check_none_wrong(wrong)


check()
check("x")
