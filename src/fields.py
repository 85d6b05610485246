"""Reads what a @dataclass needs to write a class's methods. See generated.stet."""
import ast

from aliases import Familiar
from nodes import dotted_path
from stet import DataclassOptions, Fallback, Field

FALLBACKS = {"default": Fallback.attribute, "default_factory": Fallback.factory}

# These are in the order of DataclassOptions.
DEFAULTS = dict(init=True, repr=True, eq=True, order=False, unsafe_hash=False, frozen=False, slots=False)


def last_name(node):
    """Returns the c of a.b.c, a.b.c(…) or a.b.c[…], even in quotes."""
    match node:
        case ast.Call(inner) | ast.Subscript(inner):
            return last_name(inner)
        case ast.Constant(str(text)):
            return text.partition("[")[0].rpartition(".")[2].strip()
    return (dotted_path(node) or [None])[-1]


def switch(node, name, default):
    """Returns the call's value for this keyword, or None unless it's a plain constant."""
    given = {keyword.arg: keyword.value for keyword in node.keywords} if isinstance(node, ast.Call) else {}
    if name in given:
        return bool(given[name].value) if isinstance(given[name], ast.Constant) else None
    return None if None in given else default


def switches(node, **defaults):
    """Returns None unless all of them can be read."""
    values = {name: switch(node, name, default) for name, default in defaults.items()}
    return None if None in values.values() else values


def dataclass_decorators(node):
    return [each for each in node.decorator_list if last_name(each) == Familiar.dataclass]


def may_be_given_slots(node):
    return any(switch(each, "slots", False) is not False for each in dataclass_decorators(node))


def read_options(node):
    decorators = dataclass_decorators(node)
    values = [switch(decorators[0], name, default) if decorators else None for name, default in DEFAULTS.items()]
    return DataclassOptions(*values)


def read_fields(node):
    """Returns None if the class isn't a dataclass, or if its own fields can't all be read."""
    decorators = dataclass_decorators(node)
    options = decorators and switches(decorators[0], init=True, kw_only=False)
    if not options:
        return None

    fields, is_keyword_only = [], options["kw_only"]
    for statement in node.body:
        match statement:
            case ast.AnnAssign(annotation=annotation) if last_name(annotation) == Familiar.KW_ONLY:
                is_keyword_only = True
            case ast.AnnAssign(ast.Name(name), annotation) if last_name(annotation) == Familiar.ClassVar:
                fields.append(Field(name, False, False, Fallback.inherited))
            case ast.AnnAssign(ast.Name(name), _, ast.Call() as call) if last_name(call) == Familiar.field:
                if not (own := switches(call, init=True, kw_only=is_keyword_only)):
                    return None
                given = [FALLBACKS[keyword.arg] for keyword in call.keywords if keyword.arg in FALLBACKS]
                fields.append(Field(name, own["init"], own["kw_only"], given[0] if given else Fallback.required))
            case ast.AnnAssign(ast.Name(name), _, value):
                fields.append(Field(name, True, is_keyword_only, Fallback.attribute if value else Fallback.inherited))
            case ast.If() | ast.Try():
                return None
    return fields
