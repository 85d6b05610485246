#!/usr/bin/env python3
"""Makes up class statements with keywords, and checks what $PROGRAM says against whether Python accepts them."""
import collections
import random
import re

from small_cases import check_none_wrong, reports_on_last_classes

HEADER = """import abc
class Meta(type):
 def __new__(*args, **kw): return type.__new__(*args)
"""
SIGNATURES = ["", "a", "a=0", "a, **kw", "*, b, **kw", *["**kw", "a=0, **kw", "b=0, **kw"] * 3]
USES = ["kw.pop('a')", "kw.pop('b', 0)", "kw.get('a')", "kw['b'] = 1", "assert 'a' in kw"]
OTHER_KEYWORDS = ["metaclass=abc.ABCMeta", "metaclass=Meta", "**options", "metaclass=abc.ABCMeta, **options"]
STOPS_PYTHON = re.compile(r"doesn't accept|given twice|is missing|isn't in its|every path raises")

rng = random.Random(1)


def definition(name, bases):
    keywords = [f"{each}=1" for each in "ab" if rng.random() < 0.3]
    keywords += [rng.choice(OTHER_KEYWORDS)] if rng.random() < 0.07 else []
    source = f"class {name}({', '.join(bases + keywords)}):\n pass\n"
    if rng.random() < 0.6:
        parameters = rng.choice(SIGNATURES)
        body = [f"ran.append('{name}')"]
        body += [rng.choice(USES)] if "kw" in parameters and rng.random() < 0.3 else []
        passed = "**kw" if "kw" in parameters and rng.random() < 0.9 else ""
        body += [f"super().__init_subclass__({passed})"] if rng.random() < 0.8 else []
        source += f" def __init_subclass__(cls, {parameters}): {'; '.join(body)}\n"
    return source


def run(source, names):
    """Returns the classes whose __init_subclass__ ran, or None if Python refused the source."""
    names["ran"] = []
    try:
        exec(source, names)
    except (TypeError, KeyError, AssertionError):
        return None
    return names["ran"]


def cases():
    for _ in range(10_000):
        above = HEADER + definition("A", []) + definition("B", rng.choice([[], ["A"]]))
        last = definition("C", rng.choice([[], ["A"], ["B"], ["B", "A"], ["B", "A"]]))
        names = {"__name__": __name__, "options": rng.choice([{}, {"c": 1}])}
        if run(above, names) is not None:
            yield above + last, run(last, names)


def always_raises(source):
    """Whether a base raises for this statement, and no keywords would get past it. Then it doesn't lack one."""
    try:
        exec(source, {"ran": []})
    except AssertionError:
        tries = [re.sub(r"(class C\(.*)\)", rf"\1, {each})", source) for each in ["a=1", "b=1", "a=1, b=1"]]
        return all(run(each, {}) is None for each in tries)
    except (TypeError, KeyError):
        return False


def is_right(source, ran, status, report):
    chain = report.partition("\n  class C(")[2]
    if "**options" in source:
        return status != "sound" or (ran is not None and "**options" not in source.partition("class C")[2])
    if "Meta may change" in report:
        return not chain
    has_keywords = re.search(r"class C\(.*=1", source)
    if ran is None and not (has_keywords or chain) and always_raises(source):
        return True
    if ran is None:
        return status != "sound" and bool(STOPS_PYTHON.search(chain or report))
    if not has_keywords:
        return not chain
    return re.findall(r"\d\. ([ABC])\.", chain) == ran and not STOPS_PYTHON.search(chain)


sources, runs = zip(*cases())
wrong, tried = [], collections.Counter()
for source, ran, (status, report) in zip(sources, runs, reports_on_last_classes("statements", sources)):
    tried[ran is not None, status] += "\n  class C(" in report
    if not is_right(source, ran, status, report):
        wrong.append((status, f"{source}\n{report}"))
check_none_wrong(wrong)
assert min(tried[True, "sound"], tried[False, "broken"]) >= 100, tried
