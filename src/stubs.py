"""Describes this Python's own exceptions and containers. See BuiltIn in syntax.stet."""
import builtins
import types

from stet import BuiltIn

CONTAINERS = (dict, list, set)

# The parameters after `self`, where Python gives none, or gives any though it takes fewer.
PARAMETERS = {
    "/": "dict.clear dict.copy dict.items dict.keys dict.values dict.__sizeof__ set.clear set.copy set.pop"
    " set.__reduce__ set.__sizeof__ BaseException.__reduce__ AttributeError.__getstate__",
    "key, /": "dict.__getitem__ set.__contains__",
    "index, /": "list.__getitem__",
    "object, /": "set.add set.discard set.remove dict.__class_getitem__ list.__class_getitem__ set.__class_getitem__",
    "other, /": "set.isdisjoint set.issubset set.issuperset set.symmetric_difference set.symmetric_difference_update",
    "/, *others": "set.difference set.difference_update set.intersection set.intersection_update set.union set.update",
    "state, /": "BaseException.__setstate__",
    "tb, /": "BaseException.with_traceback",
    "note, /": "BaseException.add_note",
    "/, *args": "OSError.__new__",
    "iterable=(), /": "list.__init__ set.__init__",
    "iterable=(), /, **entries": "dict.__init__ dict.update",
}
LISTED = {method: parameters for parameters, methods in PARAMETERS.items() for method in methods.split()}


def is_known(value):
    if not (isinstance(value, type) and issubclass(value, BaseException)):
        return value in CONTAINERS
    return not issubclass(value, BaseExceptionGroup) and UnicodeError not in value.__mro__[1:]


def slots_of(real):
    return [name for name, value in vars(real).items() if isinstance(value, types.MemberDescriptorType)]


def takes_keyword(exception, keyword):
    try:
        exception(**{keyword: None})
    except TypeError:
        return False
    return True


def signature(real, name):
    """Returns None for an attribute that isn't a method, or whose parameters can't be found."""
    if name == "__init__" and issubclass(real, BaseException):
        keywords = [slot for owner in real.__mro__ for slot in slots_of(owner) if takes_keyword(real, slot)]
        return f"(self, /, *args, {''.join(f'{each}=None, ' for each in keywords)})"
    for owner in real.__mro__:
        if parameters := LISTED.get(f"{owner.__name__}.{name}"):
            return f"(self, {parameters})"
    given = getattr(vars(real)[name], "__text_signature__", None)
    return given and given.replace("$", "").replace("<unrepresentable>", "None")


def stub(real):
    lines = [f"class {real.__name__}({real.__base__.__name__}):"]
    for name in vars(real):
        if parameters := signature(real, name):
            # The body isn't empty, so a repeat matters.
            lines.append(f" def {name}{parameters}: {'dict(entries)' if '**entries' in parameters else 'work'}")
        else:
            lines.append(f" {name} = ...")
    return "\n".join(lines) + "\n"


def solid_base(real):
    return [each for each in real.__mro__ if each.__basicsize__ == real.__basicsize__][-1]


def describe():
    names = {}
    for name, value in vars(builtins).items():
        if is_known(value):
            names.setdefault(value, []).append(name)
    return [
        BuiltIn(names[real], stub(real), solid_base(real).__name__, slots_of(real))
        for real in sorted(names, key=lambda real: len(real.__mro__))
    ]
