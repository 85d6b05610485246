"""Lays a made-up hierarchy out as a package, with a file for each class and every kind of import."""
import re

from made_up import HEADER, rng

# Each is an import, and how the class is spelled after it.
IMPORTS = [
    ("from {module} import {name}", "{name}"),
    ("from {module} import {name} as Other{name}", "Other{name}"),
    ("from {module} import *", "{name}"),
    ("from {relative} import {name}", "{name}"),
    ("from {package} import {file}", "{file}.{name}"),
    ("from {package}.exports_{file} import {name}", "{name}"),
    ("import {module}", "{module}.{name}"),
    ("import {module} as module_{file}", "module_{file}.{name}"),
    ("import {module}\nAlias{name} = {module}.{name}", "Alias{name}"),
]

CLASS_NAME = re.compile(r"(?<!')\b[A-G]\b")


def mentions(source):
    return set(CLASS_NAME.findall(source))


def spread(top, sources, accepted):
    """Returns each class's module, and each module's text."""
    packages = {name: rng.choice([top, f"{top}.inner"]) for name in sources}
    modules = {name: f"{packages[name]}.file_{name.lower()}" for name in sources}
    texts = {f"{top}.__init__": "", f"{top}.inner.__init__": ""}
    for name, source in sources.items():
        imports, spellings = "", {}
        bases = mentions(re.search(r"class .*", source)[0])

        # To import a class that Python refused would stop this one from being defined.
        for other in sorted((mentions(source) & set(accepted) | bases) - {name}):
            dots = "." * (packages[name].count(".") + 1)
            statement, spelling = (
                each.format(
                    name=other, module=modules[other], package=packages[other], file=f"file_{other.lower()}",
                    relative=dots + modules[other].removeprefix(f"{top}."),
                )
                for each in rng.choice(IMPORTS)
            )
            imports += f"{statement}\n"
            spellings[other] = spelling

        texts[modules[name]] = HEADER + imports + CLASS_NAME.sub(lambda each: spellings.get(each[0], each[0]), source)
        texts[f"{packages[name]}.exports_file_{name.lower()}"] = f"from .file_{name.lower()} import {name}\n"
    return modules, texts
