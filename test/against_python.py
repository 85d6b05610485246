#!/usr/bin/env python3
"""Makes up hierarchies, and compares what $PROGRAM says of them with what Python really does."""
import collections
import contextlib
import dataclasses
import importlib
import inspect
import itertools
import multiprocessing
import pathlib
import re
import sys
import tempfile

import command
from branches import Branches
from made_up import BRANCHES, CATCHERS, HEADER, KEYWORDS, KWARGS_TESTS, TANGLES, Recipe, rng
from spread import mentions, spread

STOPS_PYTHON = re.compile(r"doesn't accept|given twice|is missing|too many|isn't in its|never end|in the order")
LOOKUP = re.compile(r"(?<!setdefault\()'([a-z])'(?!\] =)")
MAX_STEPS, MAX_PATHS = 200, 500

# The value of each of the first caller's keywords. The made-up methods pass 1 for their own.
GIVEN = 2

sys.dont_write_bytecode = True

# No two worlds share a number, since Python remembers the packages that it has imported.
world_numbers = itertools.count()


class Stop(Exception):
    """What a made-up method raises on purpose."""


class TooLong(Exception):
    """Ends a chain that would never end."""


@dataclasses.dataclass
class Path:
    ran: list = dataclasses.field(default_factory=list)
    ending: str = "finishes"
    used: set = dataclasses.field(default_factory=set)  # The caller's keywords that a method took, read or replaced.
    withheld: set = dataclasses.field(default_factory=set)  # Those that a class wanted, and a sibling held back.

    def repeated(self):
        return {name for name in self.ran if self.ran.count(name) > 1}

    def absent(self, real, method):
        definers = [each.__name__ for each in real.__mro__[:-1] if method in vars(each)]
        return [name for name in definers if name not in self.ran and self.ending == "finishes"]


class World:
    """One hierarchy as Python runs it. `real` has the classes that it accepted."""

    def __init__(self, sources):
        self.sources = sources
        self.branches = Branches()
        self.real = {"note": self.note, "flip": self.branches.flip, "risky": self.risky}
        self.real |= {"work": lambda: None, "lock": contextlib.nullcontext(), "Halt": Stop}
        self.real |= {f"Stop{name}": type(name, (Stop,), {}) for name in sources}
        exec(HEADER, self.real)
        self.real["dataclass"] = self.dataclass
        self.generated, self.hidden = set(), set()
        self.has_bad_fields = False
        for source in sources.values():
            try:
                exec(source, self.real)
            except (TypeError, NameError):
                pass
            if self.has_bad_fields:
                break

    def save_as_package(self, folder, top, hidden_share):
        """Takes the real classes from Python's own import of the files, and then removes the hidden ones."""
        modules, texts = spread(top, self.sources, self.real)
        files = {module: pathlib.Path(folder, *module.split(".")).with_suffix(".py") for module in texts}
        for module, file in files.items():
            file.parent.mkdir(parents=True, exist_ok=True)
            file.write_text(texts[module])

        importlib.invalidate_caches()
        for name, module in modules.items():
            try:
                imported = importlib.import_module(module)
                imported.note = self.note
                self.real[name] = getattr(imported, name)
            except TypeError:
                assert name not in self.real

        self.hidden = {name for name in modules if rng.random() < hidden_share}
        for name in self.hidden:
            files[modules[name]].unlink()

    def involves_hidden(self, name):
        return name in self.hidden or any(map(self.involves_hidden, mentions(self.sources[name]) - {name}))

    def dataclass(self, real=None, **options):
        """Makes a real dataclass, and has the __init__ that Python writes take part in the record."""
        if real is None:
            return lambda real: self.dataclass(real, **options)
        is_written = "__init__" in vars(real)
        try:
            dataclasses.dataclass(real, **options)
        except TypeError:
            self.has_bad_fields = True
        if not is_written and (generated := vars(real).get("__init__")):
            signature = inspect.signature(generated)
            real.__init__ = lambda *args, **kw: self.note(real.__name__, signature.bind(*args, **kw).arguments)
            self.generated.add(real.__name__)
        return real

    def heirs(self, name, names):
        return {each for each in names if issubclass(self.real[each], self.real[name])}

    def is_stood_in_for(self, name, ran):
        return name in self.generated and bool(self.heirs(name, ran) & self.generated)

    def note(self, name, variables):
        self.path.ran.append(name)
        if len(self.path.ran) > MAX_STEPS:
            raise TooLong
        looked_up = LOOKUP.findall(self.sources[name])
        replaced = re.findall(r"kw(?:\.update\(|\[')(\w)(?:=|'\] =)", self.sources[name])
        self.path.used |= {each for each in KEYWORDS if variables.get(each) == GIVEN}
        self.path.used |= {each for each in looked_up + replaced if variables.get("kw", {}).get(each) == GIVEN}

        frame = sys._getframe(1)
        received = {each for each in KEYWORDS if variables.get(each) or each in variables.get("kw", [])}
        self.frames[frame] = (name, received)
        before_any_branch = self.sources[name].partition("\n" + " " * 9)[0]
        for keyword in {*LOOKUP.findall(before_any_branch), *variables} & set(KEYWORDS) - received:
            holder = self.last_holder(frame, keyword)
            if holder and not self.heirs(name, [holder]):
                self.path.withheld.add(keyword)

    def last_holder(self, frame, keyword):
        """Returns the class of the nearest caller that received the keyword."""
        while (frame := frame.f_back) in self.frames:
            name, received = self.frames[frame]
            if keyword in received:
                return name
        return None

    def risky(self, error):
        if self.branches.flip():
            raise error

    def paths(self, real, method, positional, keywords):
        """Makes the call once for each way that the branches can go."""
        for _ in self.branches.every_way():
            self.path, self.frames = Path(), {}
            try:
                getattr(real, method)(object.__new__(real), *[1] * positional, **dict.fromkeys(keywords, GIVEN))
            except (Stop, AssertionError):
                self.path.ending = "raises"
            except (TypeError, KeyError, AttributeError, TooLong, NameError):  # The last is for a refused class.
                self.path.ending = "refused"
            yield self.path


def marked(report, mark):
    return re.findall(rf"(\w+)\.\w+ \S+ {mark}", report)


def check_shown_path(recipe, world, real, paths, shown):
    """Checks that Python can take this path, and that each repeat and absence on it is marked."""
    ran = [name for name in re.findall(r"\d+\. (\w+)\.", shown) if name != "object"]
    ending = "raises" if "an exception is raised" in shown else "finishes"
    assert (ran, ending) in [(path.ran, path.ending) for path in paths]
    assert shown.count("REPEATED") == len(ran) - len(set(ran))

    absent = Path(ran, ending).absent(real, recipe.method)
    assert marked(shown, "(?:SKIPPED|is overridden)") == absent
    for name in absent:
        if recipe.method == "__init__":
            assert (name in marked(shown, "SKIPPED")) != world.is_stood_in_for(name, ran)
        else:
            assert name in marked(shown, "SKIPPED") or world.heirs(name, ran) or recipe.branches


def assumed_call(recipe, report):
    arguments = re.search(rf"  {recipe.method}\((.*)\):", report)[1]
    keywords = re.findall(r"(\w)=", arguments)
    assert not recipe.keywords or keywords == list(recipe.keywords)
    return arguments.count("_"), keywords


def check_promises(recipe, world, real, status, report):
    """Where the command can't see everything, it may be unsure, but what it's sure of has to be true."""
    assert status != "impossible" or real is None
    if status == "sound":
        assert real and not world.hidden & {each.__name__ for each in real.__mro__}
        for path in itertools.islice(world.paths(real, recipe.method, *assumed_call(recipe, report)), MAX_PATHS):
            assert path.ending != "refused" and not path.repeated() and not path.absent(real, recipe.method)
    return status


def compare(recipe, world, name, status, report):
    """Checks one class's report against the real class, and returns what came of it."""
    real = world.real.get(name)
    if world.hidden and world.involves_hidden(name):
        return "partly hidden, " + check_promises(recipe, world, real, status, report)
    assert (status == "impossible") == (real is None)
    if real is None:
        return "impossible"
    assert re.search(r"order: (.*)", report)[1] == ", ".join(each.__name__ for each in real.__mro__)

    # A call of a class that Python refused can't be followed, and fails for another reason.
    # Nor can a very long chain, or a call in a `finally` whose keywords depend on an exception.
    if re.search("can't be identified|only the first|depends on an exception", report):
        assert status != "sound"
        return "unsure"

    if set(recipe.branches) & set(TANGLES + CATCHERS):
        return check_promises(recipe, world, real, status, report)

    # super(object, self).__init__ reaches no parent, but the super object's own __init__.
    # That raises or does nothing, depending on its arguments.
    calls_past_object = "doesn't exist" in report
    positional, keywords = assumed_call(recipe, report)
    paths = []
    for path in world.paths(real, recipe.method, positional, keywords):
        if path.ending == "refused":
            assert status == "broken" and (STOPS_PYTHON.search(report) or calls_past_object)
            return "raises"
        if path.repeated() and "may never end" in report:
            assert status == "broken"
            return "repeats"
        paths.append(path)
        if len(paths) > MAX_PATHS:
            assert status != "sound" or not any(each.repeated() for each in paths)
            return "too many paths to try"
    assert not STOPS_PYTHON.search(report) and (recipe.method == "__init__" or not calls_past_object)

    headed = re.split(r"\n    (?:if the branch|on one path)", report)
    for shown in headed[1:] or headed:
        check_shown_path(recipe, world, real, paths, shown)

    # What goes wrong on any of Python's paths is marked on one that's shown.
    skipped = set(marked(report, "SKIPPED"))
    repeated = {name for path in paths for name in path.repeated()}
    assert set(re.findall(r"(\w+)\.\w+ .*\n +REPEATED", report)) == repeated
    finished = [path for path in paths if path.ending == "finishes"]
    if recipe.method == "__init__":
        absences = [(name, path.ran) for path in finished for name in path.absent(real, recipe.method)]
        assert skipped == {name for name, ran in absences if not world.is_stood_in_for(name, ran)}
        lost = {each for path in finished for each in set(keywords) - path.used}
        assert calls_past_object or all(f"{each} is dropped here" in report for each in lost)

    has_lost_keyword = "is dropped here" in report or "falls back on its default" in report
    assert status == "broken" or not any(path.withheld for path in finished)
    is_broken = skipped or repeated or has_lost_keyword or calls_past_object
    assert status == ("broken" if is_broken else "sound" if finished else "unsure")
    return "repeats" if repeated else "skips" if skipped else "loses a keyword" if has_lost_keyword else status


def run(folder, options):
    """Returns each class's status and report, by its world's number and its name, and then the summary."""
    exit_code, reports, summary = command.run(folder, options)
    assert exit_code == 1
    by_class = {(int(re.match(r"m(\d+)", each.file)[1]), each.name): (each.status, each.text) for each in reports}
    return by_class, summary


def reports_on(recipe, numbered):
    options = [f"--keyword={each}" for each in recipe.keywords]
    options += [] if recipe.method == "__init__" else ["--method", recipe.method]
    with tempfile.TemporaryDirectory(dir=".") as folder:
        sys.path.insert(0, folder)
        for number, world in numbered.items():
            if recipe.is_spread:
                world.save_as_package(folder, f"m{number}", recipe.hidden)
            else:
                pathlib.Path(folder, f"m{number}.py").write_text(HEADER + "".join(world.sources.values()))
        reports, summary = run(folder, options)
        problems, same_summary = run(folder, [*options, "--problems"])

    counts = {words: int(count.replace(",", "")) for count, words in re.findall(r"(\d[\d,]*) ([a-z ]+)", summary)}
    assert counts == {"classes": len(reports), **collections.Counter(status for status, _ in reports.values())}
    assert same_summary == summary
    assert problems == {key: each for key, each in reports.items() if each[0] == "broken" or "order:" not in each[1]}
    return reports


def check(recipe, expected_outcomes):
    rng.seed(repr(recipe))
    worlds = [World(recipe.hierarchy()) for _ in range(recipe.count)]

    # The command doesn't judge a dataclass's fields, such as one with no default after one that has.
    worlds = {next(world_numbers): world for world in worlds if not world.has_bad_fields}
    reports = reports_on(recipe, worlds)
    outcomes = collections.Counter()
    for number, world in worlds.items():
        for name in world.sources:
            if name in world.hidden or (name in world.real and not hasattr(world.real[name], recipe.method)):
                assert (number, name) not in reports
                continue
            status, report = reports[number, name]
            try:
                outcomes[compare(recipe, world, name, status, report)] += 1
            except AssertionError:
                print(recipe, "".join(world.sources.values()), report, sep="\n", flush=True)
                raise

    print(recipe, dict(outcomes), flush=True)
    assert all(outcomes[each] >= 10 for each in expected_outcomes), "some outcome was hardly tried"


EVERY_OUTCOME = ["impossible", "raises", "repeats", "skips", "loses a keyword", "sound"]
PARTLY_HIDDEN = [f"partly hidden, {status}" for status in ["unsure", "broken", "impossible"]]

# Each has the outcomes that it must reach.
BATCHES = [
    (Recipe(1500), EVERY_OUTCOME),
    (Recipe(1000, method="save", risk=0.5), EVERY_OUTCOME),
    *((Recipe(500, keywords=given, risk=0.3), EVERY_OUTCOME) for given in ["a", "ab", "cba"]),
    (Recipe(1000, method="save", keywords="b", risk=0.3), ["raises", "skips", "sound"]),
    (Recipe(1500, risk=0.1, branches=BRANCHES), EVERY_OUTCOME),
    (Recipe(500, method="save", risk=0.1, branches=BRANCHES), ["raises", "repeats", "skips", "sound"]),
    (Recipe(600, risk=0.1, branches=KWARGS_TESTS), ["raises", "skips", "sound"]),
    (Recipe(600, keywords="a", risk=0.1, branches=KWARGS_TESTS), ["raises", "skips", "sound"]),
    (Recipe(3000, risk=0.1, branches=BRANCHES[:2] + TANGLES), ["sound", "unsure", "broken"]),
    (Recipe(2000, risk=0.1, branches=BRANCHES[:2] + CATCHERS), ["sound", "unsure", "broken"]),
    (Recipe(1000, risk=0.3, dataclasses=0.6), ["raises", "skips", "sound"]),
    (Recipe(1000, risk=0.3, dataclasses=0.8, keywords="a"), ["raises", "skips", "sound"]),
    (Recipe(500, risk=0.3, is_spread=True), EVERY_OUTCOME),
    (Recipe(1000, risk=0.3, is_spread=True, hidden=0.2), ["sound", *PARTLY_HIDDEN]),
]

if __name__ == "__main__":
    with multiprocessing.Pool() as pool:
        pool.starmap(check, BATCHES, chunksize=1)
