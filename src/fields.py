"""Reads what a @dataclass needs to write a class's __init__. See generated.stet."""
import ast

from flow import dotted_path
from stet import Dataclass, Fallback, Field

FALLBACKS = {"default": Fallback.attribute, "default_factory": Fallback.factory}


def last_name(node):
    """Returns the c of a.b.c, a.b.c(…) or a.b.c[…], even in quotes."""
    match node:
        case ast.Call(inner) | ast.Subscript(inner):
            return last_name(inner)
        case ast.Constant(str(text)):
            return text.partition("[")[0].rpartition(".")[2].strip()
    return (dotted_path(node) or [None])[-1]


def switches(node, **defaults):
    """Returns the call's values for these keywords, or None unless they're plain constants."""
    values = dict(defaults)
    for keyword in node.keywords if isinstance(node, ast.Call) else []:
        if keyword.arg is None or keyword.arg in defaults:
            if not isinstance(keyword.value, ast.Constant):
                return None
            values[keyword.arg] = bool(keyword.value.value)
    return values


def may_be_given_slots(node):
    decorators = [each for each in node.decorator_list if last_name(each) == "dataclass"]
    return any(switches(each, slots=False) != {"slots": False} for each in decorators)


def read_dataclass(node):
    """Returns None if the class isn't a dataclass, or if its own fields can't all be read."""
    decorator = next((each for each in node.decorator_list if last_name(each) == "dataclass"), None)
    options = decorator and switches(decorator, init=True, kw_only=False)
    if not options:
        return None

    fields, is_keyword_only = [], options["kw_only"]
    for statement in node.body:
        match statement:
            case ast.AnnAssign(annotation=annotation) if last_name(annotation) == "KW_ONLY":
                is_keyword_only = True
            case ast.AnnAssign(ast.Name(name), annotation) if last_name(annotation) == "ClassVar":
                fields.append(Field(name, False, False, Fallback.inherited))
            case ast.AnnAssign(ast.Name(name), _, ast.Call() as call) if last_name(call) == "field":
                if not (own := switches(call, init=True, kw_only=is_keyword_only)):
                    return None
                given = [FALLBACKS[keyword.arg] for keyword in call.keywords if keyword.arg in FALLBACKS]
                fields.append(Field(name, own["init"], own["kw_only"], given[0] if given else Fallback.required))
            case ast.AnnAssign(ast.Name(name), _, value):
                fields.append(Field(name, True, is_keyword_only, Fallback.attribute if value else Fallback.inherited))
            case ast.If() | ast.Try():
                return None
    return Dataclass(fields, options["init"])
