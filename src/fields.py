"""Reads what a @dataclass needs to write a class's methods. See generated.stet."""
import ast

from aliases import Familiar
from nodes import dotted_path
from stet import DataclassOptions, Fallback, Field

FALLBACKS = {"default": Fallback.attribute, "default_factory": Fallback.factory}

# What each option is if the decorator doesn't give it.
DEFAULTS = dict(init=True, repr=True, eq=True, order=False, unsafe_hash=False, frozen=False, slots=False, kw_only=False)
UNREADABLE = DataclassOptions(**dict.fromkeys(DEFAULTS))


def last_name(node):
    """Returns the c of a.b.c, a.b.c(…) or a.b.c[…], even in quotes."""
    match node:
        case ast.Call(inner) | ast.Subscript(inner):
            return last_name(inner)
        case ast.Constant(str(text)):
            return text.partition("[")[0].rpartition(".")[2].strip()
    return (dotted_path(node) or [None])[-1]


def switches(node, defaults):
    """Returns the call's value for each of these keywords, which is None unless it's a plain constant."""
    given = {keyword.arg: keyword.value for keyword in node.keywords} if isinstance(node, ast.Call) else {}
    known = {name: bool(value.value) for name, value in given.items() if isinstance(value, ast.Constant)}
    unpacks = None in given
    return {name: known.get(name) if unpacks or name in given else default for name, default in defaults.items()}


def read_dataclass(node):
    """Returns the class's options, its own fields and whether it may be given slots."""
    decorators = [each for each in node.decorator_list if last_name(each) == Familiar.dataclass]
    all_options = [DataclassOptions(**switches(each, DEFAULTS)) for each in decorators]
    options = all_options[0] if all_options else UNREADABLE
    return options, read_fields(node, options), any(each.slots is not False for each in all_options)


def read_fields(node, options):
    """Returns None if the class isn't a dataclass, or if its own fields can't all be read."""
    if options.init is None or options.kw_only is None:
        return None

    fields, is_keyword_only = [], options.kw_only
    for statement in node.body:
        match statement:
            case ast.AnnAssign(annotation=annotation) if last_name(annotation) == Familiar.KW_ONLY:
                is_keyword_only = True
            case ast.AnnAssign(ast.Name(name), annotation) if last_name(annotation) == Familiar.ClassVar:
                fields.append(Field(name, False, False, Fallback.inherited))
            case ast.AnnAssign(ast.Name(name), _, ast.Call() as call) if last_name(call) == Familiar.field:
                own = switches(call, dict(init=True, kw_only=is_keyword_only))
                if None in own.values():
                    return None
                given = [FALLBACKS[keyword.arg] for keyword in call.keywords if keyword.arg in FALLBACKS]
                fields.append(Field(name, own["init"], own["kw_only"], given[0] if given else Fallback.required))
            case ast.AnnAssign(ast.Name(name), _, value):
                fields.append(Field(name, True, is_keyword_only, Fallback.attribute if value else Fallback.inherited))
            case ast.If() | ast.Try():
                return None
    return fields
