#!/usr/bin/env python3
"""Makes up hierarchies, and compares what $PROGRAM says of them with what Python really does."""
import collections
import itertools
import multiprocessing
import re
import sys

from made_up import BRANCHES, CATCHERS, KWARGS_TESTS, TANGLES, Recipe, rng
from worlds import MAX_PATHS, STOPS_PYTHON, Path, World, assumed_call, marked, reports_on

sys.dont_write_bytecode = True

# No two worlds share a number, since Python remembers the packages that it has imported.
world_numbers = itertools.count()


def check_shown_path(recipe, world, real, paths, shown):
    """Checks that Python can take this path, and that each repeat and absence on it is marked."""
    ran = [name for name in re.findall(r"\d+\. (\w+)\.", shown) if name != "object"]
    ending = "raises" if "an exception is raised" in shown else "finishes"
    assert (ran, ending) in [(path.ran, path.ending) for path in paths]
    assert shown.count("REPEATED") == len(ran) - len(set(ran))

    absent = Path(ran, ending).absent(real, recipe.method)
    assert marked(shown, "(?:SKIPPED|is overridden)") == absent
    for name in absent:
        if recipe.method == "__init__":
            assert (name in marked(shown, "SKIPPED")) != world.is_stood_in_for(name, ran)
        else:
            assert name in marked(shown, "SKIPPED") or world.heirs(name, ran) or recipe.branches


def check_promises(recipe, world, real, status, report):
    """Where the command can't see everything, it may be unsure, but what it's sure of has to be true."""
    assert status != "impossible" or real is None
    if status == "sound":
        assert real and not world.hidden & {each.__name__ for each in real.__mro__}
        for path in itertools.islice(world.paths(real, recipe.method, *assumed_call(recipe, report)), MAX_PATHS):
            assert path.ending != "refused" and not path.repeated() and not path.absent(real, recipe.method)
    return status


def compare(recipe, world, name, status, report):
    """Checks one class's report against the real class, and returns what came of it."""
    real = world.real.get(name)
    if world.hidden and world.involves_hidden(name):
        return "partly hidden, " + check_promises(recipe, world, real, status, report)
    assert (status == "impossible") == (real is None)
    if real is None:
        return "impossible"
    assert re.search(r"order: (.*)", report)[1] == ", ".join(each.__name__ for each in real.__mro__)

    # A call of a class that Python refused can't be followed, and fails for another reason.
    # Nor can a very long chain, or a call in a `finally` whose keywords depend on an exception.
    if re.search("can't be identified|only the first|depends on an exception", report):
        assert status != "sound"
        return "unsure"

    if set(recipe.branches) & set(TANGLES + CATCHERS):
        return check_promises(recipe, world, real, status, report)

    # super(object, self).__init__ reaches no parent, but the super object's own __init__.
    # That raises or does nothing, depending on its arguments.
    calls_past_object = "doesn't exist" in report
    positional, keywords = assumed_call(recipe, report)
    paths = []
    for path in world.paths(real, recipe.method, positional, keywords):
        if path.ending == "refused":
            assert status == "broken" and (STOPS_PYTHON.search(report) or calls_past_object)
            return "raises"
        if path.repeated() and "may never end" in report:
            assert status == "broken"
            return "repeats"
        paths.append(path)
        if len(paths) > MAX_PATHS:
            assert status != "sound" or not any(each.repeated() for each in paths)
            return "too many paths to try"
    assert not STOPS_PYTHON.search(report) and (recipe.method == "__init__" or not calls_past_object)

    headed = re.split(r"\n    (?:if the branch|on one path)", report)
    for shown in headed[1:] or headed:
        check_shown_path(recipe, world, real, paths, shown)

    # What goes wrong on any of Python's paths is marked on one that's shown.
    skipped = set(marked(report, "SKIPPED"))
    repeated = {name for path in paths for name in path.repeated()}
    assert set(re.findall(r"(\w+)\.\w+ .*\n +REPEATED", report)) == repeated
    finished = [path for path in paths if path.ending == "finishes"]
    if recipe.method == "__init__":
        absences = [(name, path.ran) for path in finished for name in path.absent(real, recipe.method)]
        assert skipped == {name for name, ran in absences if not world.is_stood_in_for(name, ran)}
        lost = {each for path in finished for each in set(keywords) - path.used}
        assert calls_past_object or all(f"{each} is dropped here" in report for each in lost)

    has_lost_keyword = "is dropped here" in report or "falls back on its default" in report
    assert status == "broken" or not any(path.withheld for path in finished)
    is_broken = skipped or repeated or has_lost_keyword or calls_past_object
    assert status == ("broken" if is_broken else "sound" if finished else "unsure")
    return "repeats" if repeated else "skips" if skipped else "loses a keyword" if has_lost_keyword else status


def check(recipe, expected_outcomes):
    rng.seed(repr(recipe))
    worlds = [World(recipe.hierarchy()) for _ in range(recipe.count)]

    # The command doesn't judge a dataclass's fields, such as one with no default after one that has.
    worlds = {next(world_numbers): world for world in worlds if not world.has_bad_fields}
    reports = reports_on(recipe, worlds)
    outcomes = collections.Counter()
    for number, world in worlds.items():
        for name in world.sources:
            if name in world.hidden or (name in world.real and not hasattr(world.real[name], recipe.method)):
                assert (number, name) not in reports
                continue
            status, report = reports[number, name]
            try:
                outcomes[compare(recipe, world, name, status, report)] += 1
            except AssertionError:
                print(recipe, "".join(world.sources.values()), report, sep="\n", flush=True)
                raise

    print(recipe, dict(outcomes), flush=True)
    assert all(outcomes[each] >= 10 for each in expected_outcomes), "some outcome was hardly tried"


EVERY_OUTCOME = ["impossible", "raises", "repeats", "skips", "loses a keyword", "sound"]
PARTLY_HIDDEN = [f"partly hidden, {status}" for status in ["unsure", "broken", "impossible"]]

# Each has the outcomes that it must reach.
BATCHES = [
    (Recipe(1500), EVERY_OUTCOME),
    (Recipe(1000, method="save", risk=0.5), EVERY_OUTCOME),
    *((Recipe(500, keywords=given, risk=0.3), EVERY_OUTCOME) for given in ["a", "ab", "cba"]),
    (Recipe(1000, method="save", keywords="b", risk=0.3), ["raises", "skips", "sound"]),
    (Recipe(1500, risk=0.1, branches=BRANCHES), EVERY_OUTCOME),
    (Recipe(500, method="save", risk=0.1, branches=BRANCHES), ["raises", "repeats", "skips", "sound"]),
    (Recipe(600, risk=0.1, branches=KWARGS_TESTS), ["raises", "skips", "sound"]),
    (Recipe(600, keywords="a", risk=0.1, branches=KWARGS_TESTS), ["raises", "skips", "sound"]),
    (Recipe(3000, risk=0.1, branches=BRANCHES[:2] + TANGLES), ["sound", "unsure", "broken"]),
    (Recipe(2000, risk=0.1, branches=BRANCHES[:2] + CATCHERS), ["sound", "unsure", "broken"]),
    (Recipe(1000, risk=0.3, dataclasses=0.6), ["raises", "skips", "sound"]),
    (Recipe(1000, risk=0.3, dataclasses=0.8, keywords="a"), ["raises", "skips", "sound"]),
    (Recipe(500, risk=0.3, is_spread=True), EVERY_OUTCOME),
    (Recipe(1000, risk=0.3, is_spread=True, hidden=0.2), ["sound", *PARTLY_HIDDEN]),
]

if __name__ == "__main__":
    with multiprocessing.Pool() as pool:
        pool.starmap(check, BATCHES, chunksize=1)
