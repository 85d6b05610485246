#!/usr/bin/env python3
"""Puts `# chains: replaces` in made-up hierarchies, and checks that it changes only what it should."""
import collections
import itertools
import multiprocessing
import re
import sys

sys.dont_write_bytecode = True

from made_up import BRANCHES, Recipe, rng
from worlds import MAX_PATHS, MAX_STEPS, STOPS_PYTHON, TooLong, World, assumed_call, marked, reports_on

COMMENT = "  # chains: replaces"


class CommentedWorld(World):
    """Its paths also have `running`: for each class, those that were running when it first began."""

    def __init__(self, sources):
        self.commented = {name for name, source in sources.items() if "def " in source and rng.random() < 0.4}
        super().__init__({
            name: re.sub(r"(def .*)", rf"\1{COMMENT}", source) if name in self.commented else source
            for name, source in sources.items()
        })

    def note(self, name, variables):
        self.path.ran.append(name)
        if len(self.path.ran) > MAX_STEPS:
            raise TooLong
        frame = sys._getframe(1)
        running = self.frames.get(frame.f_back, [])
        self.frames[frame] = [*running, name]
        vars(self.path).setdefault("running", {}).setdefault(name, running)

    def is_replaced(self, real, path, absent):
        order = [each.__name__ for each in real.__mro__]
        last = [name for name in order[: order.index(absent)] if name in path.ran][-1]
        for name in self.heirs(absent, self.commented & set(path.ran) & set(order)):
            is_own_skip = self.heirs(absent, [last]) or not self.heirs(last, [name])
            if not (name in path.running[last] and is_own_skip):
                return True
        return False


def step_marks(report):
    """Returns each mark below a step, with its class. A repeat is the same whichever step it repeats."""
    steps = re.findall(r"\d+\. (\w+)\..*((?:\n +[A-Z ]+: .*)*)", re.sub(r"already ran at step \d+|\n {4}UNSURE.*", "", report))
    return {(name, mark.strip()) for name, marks in steps for mark in marks.splitlines() if mark}


def compare(recipe, world, name, before, after):
    """Checks one class's report with the comments against its report without them, and against Python."""
    (old_status, old), (status, report) = before, after
    if "replaced on purpose" not in report:
        assert after == before
    real = world.real.get(name)
    if real is None:
        return "impossible"

    # Only skips are excused.
    assert step_marks(report) == step_marks(old)
    assert assumed_call(recipe, report) == assumed_call(recipe, old)
    skipped, replaced = set(marked(report, "SKIPPED")), set(marked(report, "is replaced on purpose"))
    assert skipped | replaced == set(marked(old, "SKIPPED"))
    has_fault = re.search("REPEATED|LEFTOVER|WRONG ARGUMENTS|BAD CALL", old)
    assert status == ("broken" if skipped or has_fault else "unsure" if "UNSURE" in old else "sound")
    if recipe.method != "__init__":
        assert not replaced
        return old_status

    paths = list(itertools.islice(world.paths(real, recipe.method, *assumed_call(recipe, report)), MAX_PATHS))
    if len(paths) < MAX_PATHS and not (STOPS_PYTHON.search(old) or re.search("UNSURE|BAD CALL", old)):
        absences = [(each, world.is_replaced(real, path, each)) for path in paths for each in path.absent(real, "__init__")]
        assert replaced == {each for each, is_replaced in absences if is_replaced}
        assert skipped == {each for each, is_replaced in absences if not is_replaced}
    return f"{status} with a replacement" if replaced else status


def check(recipe, expected_outcomes):
    rng.seed(repr(recipe))
    plain = {number: World(recipe.hierarchy()) for number in range(recipe.count)}
    worlds = {number: CommentedWorld(world.sources) for number, world in plain.items()}
    before, after = reports_on(recipe, plain), reports_on(recipe, worlds)
    assert before.keys() == after.keys()
    outcomes = collections.Counter()
    for number, name in after:
        try:
            outcomes[compare(recipe, worlds[number], name, before[number, name], after[number, name])] += 1
        except AssertionError:
            print("".join(worlds[number].sources.values()), before[number, name][1], after[number, name][1], sep="\n")
            raise

    print(recipe, dict(outcomes), flush=True)
    assert all(outcomes[each] >= 10 for each in expected_outcomes), "some outcome was hardly tried"


EVERY_OUTCOME = ["sound", "broken", "sound with a replacement", "broken with a replacement"]
BATCHES = [
    (Recipe(1500, risk=0.3), EVERY_OUTCOME),
    (Recipe(1000, keywords="a", risk=0.3), EVERY_OUTCOME),
    (Recipe(1500, risk=0.1, branches=BRANCHES), EVERY_OUTCOME),
    (Recipe(500, method="save", risk=0.3), ["sound", "broken"]),
]

if __name__ == "__main__":
    with multiprocessing.Pool() as pool:
        pool.starmap(check, BATCHES, chunksize=1)
