#!/usr/bin/env python3
"""Makes up hierarchies, and compares what $PROGRAM says of them with what Python really does."""
import collections
import os
import re
import subprocess
import tempfile

from made_up import KEYWORDS, Recipe

STOPS_PYTHON = re.compile(r"doesn't accept|given twice|is missing|too many|isn't in its|never end|in the order")


class World:
    """One hierarchy as Python runs it. `real` has the classes that it accepted."""

    def __init__(self, sources):
        self.sources = sources
        self.ran, self.used = [], set()
        self.real = {"note": self.note}
        for source in sources.values():
            try:
                exec(source, self.real)
            except (TypeError, NameError):
                pass

    def note(self, name, variables):
        self.ran.append(name)
        looked_up = re.findall(r"(?:kw\.pop\(|kw\.get\(|kw\[|if )'(\w)'(?!\] =)", self.sources[name])
        self.used |= {each for each in KEYWORDS if variables.get(each)}
        self.used |= set(looked_up) & set(variables.get("kw", []))

    def call(self, real, method, positional, keywords):
        """Returns False if Python refuses the call, or one that it leads to."""
        self.ran, self.used = [], set()
        try:
            getattr(real, method)(object.__new__(real), *[1] * positional, **dict.fromkeys(keywords, 1))
        except (TypeError, KeyError, AttributeError, RecursionError, NameError):  # The last is for a refused class.
            return False
        return True


def marked(report, mark):
    return re.findall(rf"(\w+)\.\w+ \S+ {mark}", report)


def check_absences(recipe, world, real, report):
    """Checks what the report says of the methods that didn't run, and returns the skipped ones."""
    absent = [each for each in real.__mro__[:-1] if recipe.method in vars(each) and each.__name__ not in world.ran]
    skipped = marked(report, "SKIPPED")
    assert marked(report, "(?:SKIPPED|is overridden)") == [each.__name__ for each in absent]
    for each in absent:
        may_be_replaced = recipe.method != "__init__" and any(issubclass(world.real[name], each) for name in world.ran)
        assert may_be_replaced or each.__name__ in skipped
    return skipped


def compare(recipe, world, name, status, report):
    """Checks one class's report against the real class, and returns what came of it."""
    real = world.real.get(name)
    assert (status == "impossible") == (real is None)
    if real is None:
        return "impossible"
    assert re.search(r"order: (.*)", report)[1] == ", ".join(each.__name__ for each in real.__mro__)

    # A call of a class that Python refused can't be followed, and fails for another reason.
    if "can't be identified" in report:
        assert status != "sound"
        return "unsure"

    arguments = re.search(rf"  {recipe.method}\((.*)\):", report)[1]
    keywords = re.findall(r"(\w)=", arguments)
    assert not recipe.keywords or keywords == list(recipe.keywords)

    # super(object, self).__init__ reaches no parent, but the super object's own __init__.
    # That raises or does nothing, depending on its arguments.
    calls_past_object = "doesn't exist" in report
    if not world.call(real, recipe.method, arguments.count("_"), keywords):
        assert status == "broken" and (STOPS_PYTHON.search(report) or calls_past_object)
        return "raises"
    assert not STOPS_PYTHON.search(report) and (recipe.method == "__init__" or not calls_past_object)

    assert [name for name in re.findall(r"\d+\. (\w+)\.", report) if name != "object"] == world.ran
    skipped = check_absences(recipe, world, real, report)
    repeats = len(world.ran) - len(set(world.ran))
    assert report.count("REPEATED") == repeats
    if recipe.method == "__init__" and not calls_past_object:
        assert all(f"{each} is dropped here" in report for each in set(keywords) - world.used)

    has_lost_keyword = "is dropped here" in report or "falls back on its default" in report
    assert status == ("broken" if skipped or repeats or has_lost_keyword or calls_past_object else "sound")
    return "repeats" if repeats else "skips" if skipped else "loses a keyword" if has_lost_keyword else "sound"


def reports_on(recipe, worlds):
    """Returns each class's status and report, by its world's number and its name."""
    options = [f"--keyword={each}" for each in recipe.keywords]
    options += [] if recipe.method == "__init__" else ["--method", recipe.method]
    with tempfile.TemporaryDirectory(dir=".") as folder:
        for number, world in enumerate(worlds):
            with open(f"{folder}/m{number}.py", "w") as file:
                file.write("".join(world.sources.values()))
        result = subprocess.run([os.environ["PROGRAM"], ".", *options], cwd=folder, capture_output=True, text=True)

    assert result.returncode == 1 and not result.stderr, result.stderr
    reports = {}
    for report in result.stdout.split("\n\n")[:-1]:
        name, number, status = re.match(r"(\w+) \(m(\d+)\.py:\d+\): (.*)", report).groups()
        reports[int(number), name] = (status, report)
    return reports


def check(recipe, *expected_outcomes):
    worlds = [World(recipe.hierarchy()) for _ in range(recipe.count)]
    reports = reports_on(recipe, worlds)
    outcomes = collections.Counter()
    for number, world in enumerate(worlds):
        for name in world.sources:
            if name in world.real and not hasattr(world.real[name], recipe.method):
                assert (number, name) not in reports
                continue
            status, report = reports[number, name]
            try:
                outcomes[compare(recipe, world, name, status, report)] += 1
            except AssertionError:
                print(recipe, "".join(world.sources.values()), report, f"Python ran {world.ran[:20]}", sep="\n")
                raise

    print(recipe, dict(outcomes))
    assert all(outcomes[each] >= 10 for each in expected_outcomes), "some outcome was hardly tried"


EVERY_OUTCOME = ["impossible", "raises", "repeats", "skips", "loses a keyword", "sound"]

check(Recipe(1500), *EVERY_OUTCOME)
check(Recipe(1000, method="save", risk=0.5), *EVERY_OUTCOME)
for given in ["a", "ab", "cba"]:
    check(Recipe(500, keywords=given, risk=0.3), "raises", "skips", "loses a keyword", "sound")
check(Recipe(1000, method="save", keywords="b", risk=0.3), "raises", "skips", "sound")
