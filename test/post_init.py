#!/usr/bin/env python3
"""Puts dataclasses and __post_init__ everywhere in a diamond, and checks that $PROGRAM tells of each one that's left out."""
import itertools
import re

from small_cases import check_none_wrong, reports_on_last_classes

SHAPES = [{"R": "", "A": above, "B": "R", "C": "A, B"} for above in ["", "R"]]
ENDINGS = [None, "pass", "super().__post_init__()"]


def hierarchies():
    for shape, endings in itertools.product(SHAPES, itertools.product(ENDINGS, repeat=4)):
        for dataclasses in ["", "R", "A", "B", "C", "AB", "RABC"]:
            source = "from dataclasses import dataclass\n"
            for (name, bases), ending in zip(shape.items(), endings):
                body = f"def __post_init__(self): ran.append('{name}'); {ending}" if ending else "pass"
                source += "@dataclass\n" * (name in dataclasses) + f"class {name}({bases}):\n {body}\n"
            yield source


def left_out(source):
    """Returns the classes whose __post_init__ a sibling cuts off, and those whose own heir does."""
    names = {"__name__": __name__, "ran": []}
    exec(source, names)
    try:
        object.__new__(names["C"]).__post_init__()
    except AttributeError:  # There's none, or all of them ran and the last called a parent.
        return [], []
    absent = [each for each in names["C"].__mro__ if "__post_init__" in vars(each) and each.__name__ not in names["ran"]]
    overridden = [each for each in absent if issubclass(names[names["ran"][-1]], each)]
    return [each.__name__ for each in absent if each not in overridden], [each.__name__ for each in overridden]


def check(*options):
    sources, wrong = list(hierarchies()), []
    for source, (status, report) in zip(sources, reports_on_last_classes("diamonds", sources, *options)):
        is_followed = "@dataclass" in source or ("super" in source and not options)
        skipped, overridden = left_out(source) if is_followed else ([], [])
        marked = [re.findall(rf"(\w)\.__post_init__ \S+ {mark}", report) for mark in ["SKIPPED", "is overridden"]]
        if marked != [skipped, overridden] or (skipped and status != "broken"):
            wrong.append((status, f"{source}\n{report}"))
    check_none_wrong(wrong)


check()
check("--keyword=size")
