#!/usr/bin/env python3
"""Makes up hierarchies, and compares what $PROGRAM says of them with what Python really does."""
import collections
import os
import random
import re
import subprocess

FILES = 1500
KEYWORDS = "abc"
STOPS_PYTHON = re.compile(r"doesn't accept|given twice|is missing|too many|isn't in its|never end|in the order")

rng = random.Random(2027)


def parent_call(name, earlier, has_args, has_kwargs):
    arguments = ["1"] * rng.choice([0, 0, 0, 0, 1, 2])
    arguments += ["*args"] if has_args and rng.random() < 0.8 else []
    arguments += [f"{keyword}=1" for keyword in KEYWORDS if rng.random() < 0.1]
    arguments += ["**kw"] if has_kwargs and rng.random() < 0.85 else []
    other = rng.choice(earlier or ["object"])
    if rng.random() < 0.25:
        return f"{other}.__init__({', '.join(['self', *arguments])})"
    start = rng.choice([""] * 12 + [f"{name}, self"] * 3 + [f"{other}, self", "type(self), self"])
    return f"super({start}).__init__({', '.join(arguments)})"


def init(name, earlier):
    own = rng.sample(KEYWORDS, rng.choice([0, 0, 1, 1, 2]))
    required = rng.randint(0, len(own))
    parameters = ["self"] + own[:required] + [f"{each}=0" for each in own[required:]]
    has_args, has_kwargs = rng.random() < 0.25, rng.random() < 0.8
    if rng.random() < 0.1:
        parameters.insert(rng.randint(1, len(parameters)), "/")
    if has_args:
        parameters.append("*args")
    elif own and parameters[-1] != "/" and rng.random() < 0.2:
        parameters.insert(-1, "*")
    parameters += ["**kw"] if has_kwargs else []

    edits = [
        "kw.pop('K')", "kw.pop('K', 0)", "kw.get('K')", "kw['K']", "kw['K'] = 1", "kw.setdefault('K', 1)",
        "kw.update(K=1)", "if 'K' in kw: del kw['K']", "try: kw.pop('K')\n        except KeyError: pass",
    ]
    body = [rng.choice(edits).replace("'K'", repr(keyword)).replace("K=", f"{keyword}=")
            for keyword in KEYWORDS if has_kwargs and rng.random() < 0.15]
    body += [parent_call(name, earlier, has_args, has_kwargs) for _ in range(rng.choice([0, 1, 1, 1, 1, 1, 2]))]
    rng.shuffle(body)
    lines = [f"ran.append('{name}')", *body]
    return f"    def __init__({', '.join(parameters)}):\n" + "".join(f"        {line}\n" for line in lines)


def hierarchy():
    """Returns each class's source by its name."""
    classes = {}
    for name in "ABCDEFG"[: rng.randint(2, 7)]:
        earlier = list(classes)
        bases = rng.sample(earlier, min(len(earlier), rng.choice([0, 1, 1, 2, 2, 3])))
        if rng.random() < 0.8:
            bases.sort(reverse=True)
        body = init(name, bases or earlier) if rng.random() < 0.8 else "    pass\n"
        classes[name] = f"class {name}({', '.join(bases)}):\n{body}"
    return classes


def compare(status, report, real, ran):
    """Checks one class's report against the real class, which is None if Python refused it."""
    assert (status == "impossible") == (real is None)
    if real is None:
        return "impossible"
    assert re.search(r"order: (.*)", report)[1] == ", ".join(each.__name__ for each in real.__mro__)

    arguments = re.search(r"  __init__\((.*)\):", report)[1].replace("_", "1").replace("=", "=1")
    ran.clear()

    # super(object, self).__init__ reaches no parent, but the super object's own __init__.
    # That raises or does nothing, depending on its arguments.
    calls_past_object = "doesn't exist" in report
    try:
        eval(f"real({arguments})")
    except (TypeError, KeyError, RecursionError, NameError):  # The last is for a class that Python refused.
        assert status == "broken" and (STOPS_PYTHON.search(report) or calls_past_object)
        return "raises"
    assert not STOPS_PYTHON.search(report)

    assert [name for name in re.findall(r"\d+\. (\w+)\.__init__", report) if name != "object"] == ran
    skipped = [each.__name__ for each in real.__mro__[:-1] if "__init__" in vars(each) and each.__name__ not in ran]
    assert re.findall(r"(\w+)\.__init__ \S+ SKIPPED", report) == skipped
    repeats = len(ran) - len(set(ran))
    assert report.count("REPEATED") == repeats
    has_lost_keyword = "is dropped here" in report or "falls back on its default" in report
    assert status == ("broken" if skipped or repeats or has_lost_keyword or calls_past_object else "sound")
    return "repeats" if repeats else "skips" if skipped else "loses a keyword" if has_lost_keyword else "sound"


def main():
    programs = [hierarchy() for _ in range(FILES)]
    for number, classes in enumerate(programs):
        with open(f"m{number}.py", "w") as file:
            file.write("".join(classes.values()))

    result = subprocess.run([os.environ["PROGRAM"], "."], capture_output=True, text=True)
    assert result.returncode == 1 and not result.stderr, result.stderr
    reports = {}
    for report in result.stdout.split("\n\n")[:-1]:
        name, number, status = re.match(r"(\w+) \(m(\d+)\.py:\d+\): (.*)", report).groups()
        reports[int(number), name] = (status, report)

    outcomes = collections.Counter()
    for number, classes in enumerate(programs):
        scope = {"ran": []}
        for name, source in classes.items():
            try:
                exec(source, scope)
            except (TypeError, NameError):
                pass
            status, report = reports[number, name]

            # A call of a class that Python refused can't be followed, and fails for another reason.
            if status != "impossible" and "can't be identified" in report:
                assert status != "sound"
                continue
            try:
                outcomes[compare(status, report, scope.get(name), scope["ran"])] += 1
            except AssertionError:
                print("".join(classes.values()), report, f"Python ran {scope['ran'][:20]}", sep="\n")
                raise

    print(dict(outcomes))
    assert len(outcomes) == 6 and min(outcomes.values()) >= 10, "some outcome was hardly tried"


main()
