#!/usr/bin/env python3
"""Asks Python which methods it gives a class, and checks that $PROGRAM treats each as if it were written there."""
import inspect
import itertools
import re

from small_cases import check_none_wrong, reports_on_last_classes

OPTIONS = {"init": True, "repr": True, "eq": True, "order": False, "unsafe_hash": False, "frozen": False, "slots": False}
BODIES = [[], ["__eq__"], ["__hash__"], ["__lt__"], ["__repr__", "__getstate__"]]
HEADER = "from dataclasses import dataclass\nfrom functools import total_ordering\n"


def methods_given(decorator, body, flag=None):
    """Returns the parameters of each method that Python adds, with None for a __hash__ of None."""
    names = {"__name__": __name__, "FLAG": flag}
    try:
        exec(f"{HEADER}{decorator}\nclass A:\n pass\n" + "".join(f" def {each}(self): ...\n" for each in body), names)
    except (TypeError, ValueError):
        return None
    return {
        name: value and ", ".join(inspect.signature(value).parameters)
        for name, value in vars(names["A"]).items()
        if name not in body and (inspect.isfunction(value) or name == "__hash__")
    }


ALL = methods_given("@dataclass(order=True, frozen=True, slots=True)", [])


def source(decorator, body, written):
    """C calls each method of A, whose sibling B has them all. A has the `written` ones besides its body."""
    members = [f"def {name}({each}): work()" if each else f"{name} = None" for name, each in written.items()]
    members += [f"def {name}({ALL[name]}): work()" for name in body]
    text = f"{HEADER}{decorator}\nclass A:\n pass\n" + "".join(f" {each}\n" for each in members)
    text += "class B:\n" + "".join(f" def {name}({each}): work()\n" for name, each in ALL.items())
    calls = [f" def {name}({each}): super().{name}({each.partition(', ')[2]})\n" for name, each in ALL.items()]
    return text + "class C(A, B):\n" + "".join(calls)


def chains(folder, sources):
    """Returns the last class's chains by their names, without line numbers."""
    reports = [re.sub(r" \(case\S+", "", report) for _, report in reports_on_last_classes(folder, sources)]
    return [{name: text for text, name in re.findall(r"\n  ((\w+)\(.*(?:\n    .*)*)", report)} for report in reports]


def dataclass_with(options):
    return f"@dataclass({', '.join(f'{name}={value}' for name, value in options.items() if value != OPTIONS[name])})"


def check_known_options():
    decorators = ["", "@dataclass", "@total_ordering", "@total_ordering\n@dataclass"]
    settings = itertools.product([True, False], repeat=len(OPTIONS))
    decorators += [dataclass_with(dict(zip(OPTIONS, each))) for each in settings]
    cases = [(decorator, body, methods_given(decorator, body)) for decorator in decorators for body in BODIES]
    cases = [case for case in cases if case[2] is not None]
    given = chains("given", [source(decorator, body, {}) for decorator, body, _ in cases])
    written = chains("written", [source("", body, methods) for _, body, methods in cases])
    check_none_wrong([
        (name, f"{decorator} with {body}\n{got[name]}\nand not\n{expected[name]}")
        for (decorator, body, _), got, expected in zip(cases, given, written) for name in ALL if got[name] != expected[name]
    ])


def check_unread_options():
    """A chain is unsure if the option could change it, and otherwise it's the same as with either value."""
    cases = [
        (dataclass_with({**others, name: "FLAG"}), body)
        for others in [{}, {"eq": False}, {"frozen": True}, {"unsafe_hash": True}] for name in OPTIONS for body in BODIES
    ]
    cases = [case for case in cases if None not in (methods_given(*case, True), methods_given(*case, False))]
    unread, on, off = (
        chains(value, [source(decorator.replace("FLAG", value), body, {}) for decorator, body in cases])
        for value in ["FLAG", "True", "False"]
    )
    check_none_wrong([
        (name, f"{case}\n{got[name]}")
        for case, got, first, second in zip(cases, unread, on, off) for name in ALL
        if not (got[name] == first[name] if first[name] == second[name] else "): unsure\n" in got[name])
    ])


check_known_options()
check_unread_options()
