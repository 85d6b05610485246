"""Makes up hierarchies for the scripts. Each method tells `note` that it ran, and with what."""
import random
import re
from dataclasses import dataclass, field

KEYWORDS = "abc"
EDITS = [
    "kw.pop('K')", "kw.pop('K', 0)", "kw.get('K')", "kw['K']", "kw['K'] = 1", "kw.setdefault('K', 1)",
    "kw.update(K=1)", "if 'K' in kw: del kw['K']", "try: kw.pop('K')\nexcept KeyError: pass",
]

# Each `...` stands for some more statements, and `flip()` is tried both ways.
BRANCHES = [
    "if flip():\n...", "if flip():\n...\nelse:\n...", "if flip():\n...\nelif flip():\n...",
    "match flip():\n  case True:\n...", "match flip():\n  case True:\n...\n  case _:\n...",
    "try:\n...\nfinally:\n...", "with lock:\n...", "if 'K' in kw:\n...\nelse:\n...", "if not kw:\n...",
]

# Ways to ask what's in **kw. To the command, a keyword's value is as unknown as `flip()` is.
QUESTIONS = [
    "'K' in kw", "'K' not in kw", "'K' in kw.keys()", "kw", "len(kw)", "len(kw) > 0", "len(kw) != 0", "len(kw) == 0",
    "(kw.get('K') and flip())", "(kw.get('K', False) and flip())", "(kw.get('K') is not None and flip())",
    "(kw.get('K') is None or flip())", "(kw.get('K') == 'fast' or 'K' in kw and flip())", "flip()",
]
FORMS = ["{}", "not {}", "{} and {}", "{} or {}", "not ({} and not {})"]
CONDITIONS = [form.format(first, second) for form in FORMS for first in QUESTIONS for second in QUESTIONS]
KWARGS_TESTS = [
    statement.format(condition)
    for statement in ["if {}:\n...", "if {}:\n...\nelse:\n...", "with lock:\n    assert {}\n..."]
    for condition in CONDITIONS
]

# These can't always be followed exactly. `risky()` may raise the class's own Stop.
TANGLES = [
    "try:\n...\nexcept Stop:\n...", "try:\n...\nexcept Stop:\n...\nelse:\n...", "try:\n...\nexcept KeyError:\n...",
    "try:\n    risky(Stop)\n...\nexcept Stop:\n...", "try:\n...\nexcept Stop:\n...\n    raise",
    "try:\n...\nfinally:  # This one may leave.\n...", "for _ in range(flip() + flip()):\n...",
    "for _ in range(flip()):\n    if flip(): break\n...\nelse:\n...",
]

# Every class's Stop is a Halt, so these also catch what's raised further up the chain.
CATCHERS = [
    "with suppress(Halt):\n...", "with lock, suppress(Stop):\n    risky(Stop)\n...", "with suppress(KeyError):\n...",
    "try:\n...\nexcept Halt:\n...", "with lock:\n    risky(Stop)\n...",
]

HEADER = """from contextlib import suppress
from dataclasses import KW_ONLY, InitVar, dataclass, field
from typing import ClassVar
"""
DATACLASSES = ["@dataclass"] * 4 + ["@dataclass(kw_only=True)", "@dataclass(eq=False)", "@dataclass(init=False)"]
FIELDS = [
    "K: int", "K: int", "K: int = 0", "K: int = 0", "K: int = field(default=0)", "K: int = field(default_factory=int)",
    "K: int = field(kw_only=True)", "K: int = field(init=False)", "K: ClassVar[int] = 0", "K: InitVar[int] = 0",
    "K = 0", "_: KW_ONLY\nK: int",
]

rng = random.Random()  # Each batch seeds it.


def indented(blocks):
    return "".join(f"    {line}\n" for block in blocks for line in block.splitlines())


def edit(keyword):
    return rng.choice(EDITS).replace("'K'", repr(keyword)).replace("K=", f"{keyword}=")


@dataclass
class Recipe:
    """What one batch of hierarchies has in it, and how the command is asked about them."""

    count: int
    method: str = "__init__"
    keywords: str = ""  # Each letter is given as a --keyword.
    risk: float = 1  # At 1, most calls end in a TypeError. Less leaves more chains running to the end.
    branches: list = field(default=(), repr=False)
    dataclasses: float = 0  # The share of classes that are.
    is_spread: bool = False  # Each class has a file of its own.
    hidden: float = 0  # The share of those files that the command isn't given.

    def risks(self, chance):
        return rng.random() < chance * self.risk

    def parent_call(self, name, earlier, has_args, has_kwargs):
        arguments = ["1"] * rng.choice([1, 2]) if self.risks(1 / 3) else []
        arguments += ["*args"] if has_args and rng.random() < 0.8 else []
        arguments += [f"{keyword}=1" for keyword in KEYWORDS if self.risks(0.1)]
        arguments += ["**kw"] if has_kwargs and rng.random() < 0.85 else []
        other = rng.choice(earlier or ["object"])
        if rng.random() < 0.25:
            return f"{other}.{self.method}({', '.join(['self', *arguments])})"
        start = rng.choice([""] * 12 + [f"{name}, self"] * 3 + [f"{other}, self", "type(self), self"])
        return f"super({start}).{self.method}({', '.join(arguments)})"

    def branched(self, name, statements, has_kwargs, depth=0, may_leave=True):
        """Shares the statements out among branches, with some ways to leave early."""
        if not self.branches or depth == 3 or rng.random() < 0.55:
            ending = rng.choice(["work()"] * 4 + (["return", f"raise Stop{name}"] if may_leave else []))
            shortcut = rng.choice(["flip() and ", "flip() or "]) if self.branches and rng.random() < 0.1 else ""
            statements = [shortcut + each if each.startswith("super") else each for each in statements]
            return statements + [ending] if depth else statements

        branch = rng.choice([each for each in self.branches if has_kwargs or "kw" not in each])
        text, *parts = branch.replace("'K'", repr(rng.choice(KEYWORDS))).replace("Stop", f"Stop{name}").split("...")
        start, end = sorted(rng.choices(range(len(statements) + 1), k=2))
        for part in parts:
            inner = statements[start:end] if rng.random() < (0.2 if "except" in text else 0.8) else []
            if has_kwargs and "except" in branch and rng.random() < 0.3:
                inner = inner + [edit(rng.choice(KEYWORDS))]

            # Leaving a `finally` would hide the errors that are being compared.
            is_cleanup = text.endswith("finally:\n")
            text += indented(self.branched(name, inner, has_kwargs, depth + 1, may_leave and not is_cleanup))
            text += part.removeprefix("\n")
        return statements[:start] + [text] + statements[end:]

    def definition(self, name, earlier):
        own = rng.sample(KEYWORDS, rng.choice([0, 0, 1, 1, 2]))
        required = rng.randint(0, len(own)) if self.risks(1) else 0
        parameters = ["self"] + own[:required] + [f"{each}=0" for each in own[required:]]
        has_args, has_kwargs = rng.random() < 0.25, not self.risks(0.2)
        if rng.random() < 0.1:
            parameters.insert(rng.randint(1, len(parameters)), "/")
        if has_args:
            parameters.append("*args")
        elif own and parameters[-1] != "/" and rng.random() < 0.2:
            parameters.insert(-1, "*")
        parameters += ["**kw"] if has_kwargs else []

        body = [edit(keyword) for keyword in KEYWORDS if has_kwargs and rng.random() < 0.15]

        # Only __init__ has object's to end the chain.
        calls = rng.choice([0, 1, 1, 1, 1, 1, 2] if self.method == "__init__" else [0, 0, 1, 1, 2])
        body += [self.parent_call(name, earlier, has_args, has_kwargs) for _ in range(calls)]
        rng.shuffle(body)
        body = self.branched(name, body, has_kwargs)
        return f"def {self.method}({', '.join(parameters)}):\n" + indented([f"note('{name}', locals())", *body])

    def hierarchy(self):
        """Returns each class's source by its name."""
        classes = {}
        for name in "ABCDEFG"[: rng.randint(2, 7)]:
            earlier = list(classes)
            bases = rng.sample(earlier, min(len(earlier), rng.choice([0, 1, 1, 2, 2, 3])))
            if rng.random() < 0.8:
                bases.sort(reverse=True)
            is_dataclass = rng.random() < self.dataclasses
            has_method = rng.random() < (0.1 if is_dataclass else 0.8)
            body = [self.definition(name, bases or earlier) if has_method else "pass"]
            if self.dataclasses and (is_dataclass or rng.random() < 0.2):
                fields = FIELDS if is_dataclass else ["K: int", "K = 0"]
                body += [re.sub(r"\bK\b", each, rng.choice(fields)) for each in rng.sample(KEYWORDS, rng.randint(0, 2))]
            decorator = f"{rng.choice(DATACLASSES)}\n" if is_dataclass else ""
            classes[name] = f"{decorator}class {name}({', '.join(bases)}):\n{indented(body)}"
        return classes
