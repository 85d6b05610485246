"""Runs made-up hierarchies both in Python and through $PROGRAM, for the scripts that compare the two."""
import collections
import contextlib
import dataclasses
import importlib
import inspect
import pathlib
import re
import sys
import tempfile

import command
from branches import Branches
from made_up import HEADER, KEYWORDS, rng
from spread import mentions, spread

STOPS_PYTHON = re.compile(r"doesn't accept|given twice|is missing|too many|isn't in its|never end|in the order")
LOOKUP = re.compile(r"(?<!setdefault\()'([a-z])'(?!\] =)")
MAX_STEPS, MAX_PATHS = 200, 500

# The value of each of the first caller's keywords. The made-up methods pass 1 for their own.
GIVEN = 2


class Stop(Exception):
    """What a made-up method raises on purpose."""


class TooLong(Exception):
    """Ends a chain that would never end."""


@dataclasses.dataclass
class Path:
    ran: list = dataclasses.field(default_factory=list)
    ending: str = "finishes"
    used: set = dataclasses.field(default_factory=set)  # The caller's keywords that a method took, read or replaced.
    withheld: set = dataclasses.field(default_factory=set)  # Those that a class wanted, and a sibling held back.

    def repeated(self):
        return {name for name in self.ran if self.ran.count(name) > 1}

    def absent(self, real, method):
        definers = [each.__name__ for each in real.__mro__[:-1] if method in vars(each)]
        return [name for name in definers if name not in self.ran and self.ending == "finishes"]


class World:
    """One hierarchy as Python runs it. `real` has the classes that it accepted."""

    def __init__(self, sources):
        self.sources = sources
        self.branches = Branches()
        self.real = {"note": self.note, "flip": self.branches.flip, "risky": self.risky}
        self.real |= {"work": lambda: None, "lock": contextlib.nullcontext(), "Halt": Stop}
        self.real |= {f"Stop{name}": type(name, (Stop,), {}) for name in sources}
        exec(HEADER, self.real)
        self.real["dataclass"] = self.dataclass
        self.generated, self.hidden = set(), set()
        self.has_bad_fields = False
        for source in sources.values():
            try:
                exec(source, self.real)
            except (TypeError, NameError):
                pass
            if self.has_bad_fields:
                break

    def save_as_package(self, folder, top, hidden_share):
        """Takes the real classes from Python's own import of the files, and then removes the hidden ones."""
        modules, texts = spread(top, self.sources, self.real)
        files = {module: pathlib.Path(folder, *module.split(".")).with_suffix(".py") for module in texts}
        for module, file in files.items():
            file.parent.mkdir(parents=True, exist_ok=True)
            file.write_text(texts[module])

        importlib.invalidate_caches()
        for name, module in modules.items():
            try:
                imported = importlib.import_module(module)
                imported.note = self.note
                self.real[name] = getattr(imported, name)
            except TypeError:
                assert name not in self.real

        self.hidden = {name for name in modules if rng.random() < hidden_share}
        for name in self.hidden:
            files[modules[name]].unlink()

    def involves_hidden(self, name):
        return name in self.hidden or any(map(self.involves_hidden, mentions(self.sources[name]) - {name}))

    def dataclass(self, real=None, **options):
        """Makes a real dataclass, and has the __init__ that Python writes take part in the record."""
        if real is None:
            return lambda real: self.dataclass(real, **options)
        is_written = "__init__" in vars(real)
        try:
            dataclasses.dataclass(real, **options)
        except TypeError:
            self.has_bad_fields = True
        if not is_written and (generated := vars(real).get("__init__")):
            signature = inspect.signature(generated)
            real.__init__ = lambda *args, **kw: self.note(real.__name__, signature.bind(*args, **kw).arguments)
            self.generated.add(real.__name__)
        return real

    def heirs(self, name, names):
        return {each for each in names if issubclass(self.real[each], self.real[name])}

    def is_stood_in_for(self, name, ran):
        return name in self.generated and bool(self.heirs(name, ran) & self.generated)

    def note(self, name, variables):
        self.path.ran.append(name)
        if len(self.path.ran) > MAX_STEPS:
            raise TooLong
        looked_up = LOOKUP.findall(self.sources[name])
        replaced = re.findall(r"kw(?:\.update\(|\[')(\w)(?:=|'\] =)", self.sources[name])
        self.path.used |= {each for each in KEYWORDS if variables.get(each) == GIVEN}
        self.path.used |= {each for each in looked_up + replaced if variables.get("kw", {}).get(each) == GIVEN}

        frame = sys._getframe(1)
        received = {each for each in KEYWORDS if variables.get(each) or each in variables.get("kw", [])}
        self.frames[frame] = (name, received)
        before_any_branch = self.sources[name].partition("\n" + " " * 9)[0]
        for keyword in {*LOOKUP.findall(before_any_branch), *variables} & set(KEYWORDS) - received:
            holder = self.last_holder(frame, keyword)
            if holder and not self.heirs(name, [holder]):
                self.path.withheld.add(keyword)

    def last_holder(self, frame, keyword):
        """Returns the class of the nearest caller that received the keyword."""
        while (frame := frame.f_back) in self.frames:
            name, received = self.frames[frame]
            if keyword in received:
                return name
        return None

    def risky(self, error):
        if self.branches.flip():
            raise error

    def paths(self, real, method, positional, keywords):
        """Makes the call once for each way that the branches can go."""
        for _ in self.branches.every_way():
            self.path, self.frames = Path(), {}
            try:
                getattr(real, method)(object.__new__(real), *[1] * positional, **dict.fromkeys(keywords, GIVEN))
            except (Stop, AssertionError):
                self.path.ending = "raises"
            except (TypeError, KeyError, AttributeError, TooLong, NameError):  # The last is for a refused class.
                self.path.ending = "refused"
            yield self.path


def run(folder, options):
    """Returns each class's status and report, by its world's number and its name, and then the summary."""
    exit_code, reports, summary = command.run(folder, options)
    assert exit_code == 1
    by_class = {(int(re.match(r"m(\d+)", each.file)[1]), each.name): (each.status, each.text) for each in reports}
    return by_class, summary


def reports_on(recipe, numbered):
    options = [f"--keyword={each}" for each in recipe.keywords]
    options += [] if recipe.method == "__init__" else ["--method", recipe.method]
    with tempfile.TemporaryDirectory(dir=".") as folder:
        sys.path.insert(0, folder)
        for number, world in numbered.items():
            if recipe.is_spread:
                world.save_as_package(folder, f"m{number}", recipe.hidden)
            else:
                pathlib.Path(folder, f"m{number}.py").write_text(HEADER + "".join(world.sources.values()))
        reports, summary = run(folder, options)
        problems, same_summary = run(folder, [*options, "--problems"])

    counts = {words: int(count.replace(",", "")) for count, words in re.findall(r"(\d[\d,]*) ([a-z ]+)", summary)}
    assert counts == {"classes": len(reports), **collections.Counter(status for status, _ in reports.values())}
    assert same_summary == summary
    assert problems == {key: each for key, each in reports.items() if each[0] == "broken" or "order:" not in each[1]}
    return reports


def marked(report, mark):
    return re.findall(rf"(\w+)\.\w+ \S+ {mark}", report)


def assumed_call(recipe, report):
    arguments = re.search(rf"  {recipe.method}\((.*)\):", report)[1]
    keywords = re.findall(r"(\w)=", arguments)
    assert not recipe.keywords or keywords == list(recipe.keywords)
    return arguments.count("_"), keywords
