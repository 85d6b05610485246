"""Reads what a @dataclass needs to write a class's __init__. See generated.stet."""
import ast

from flow import dotted_path
from stet import Field


def last_name(node):
    """Returns the c of a.b.c, a.b.c(…) or a.b.c[…], even in quotes."""
    match node:
        case ast.Call(inner) | ast.Subscript(inner):
            return last_name(inner)
        case ast.Constant(str(text)):
            return text.partition("[")[0].rpartition(".")[2].strip()
    return (dotted_path(node) or [None])[-1]


def switches(node, **defaults):
    """Returns the call's values for these keywords, or None unless they're plain constants."""
    values = dict(defaults)
    for keyword in node.keywords if isinstance(node, ast.Call) else []:
        if keyword.arg is None or keyword.arg in defaults:
            if not isinstance(keyword.value, ast.Constant):
                return None
            values[keyword.arg] = bool(keyword.value.value)
    return values


def dataclass_fields(node):
    """Returns the class's own fields, or None if it isn't a dataclass with a plain __init__."""
    decorator = next((each for each in node.decorator_list if last_name(each) == "dataclass"), None)
    options = decorator and switches(decorator, init=True, kw_only=False)
    if not options or not options["init"]:
        return None

    fields, is_keyword_only = [], options["kw_only"]
    for statement in node.body:
        match statement:
            case ast.AnnAssign(annotation=annotation) if last_name(annotation) == "KW_ONLY":
                is_keyword_only = True
            case ast.AnnAssign(ast.Name(name), annotation) if last_name(annotation) == "ClassVar":
                fields.append(Field(name, False, False, False))
            case ast.AnnAssign(ast.Name(name), _, ast.Call() as call) if last_name(call) == "field":
                if not (own := switches(call, init=True, kw_only=is_keyword_only)):
                    return None
                has_default = any(keyword.arg in ("default", "default_factory") for keyword in call.keywords)
                fields.append(Field(name, own["init"], own["kw_only"], has_default))
            case ast.AnnAssign(ast.Name(name), _, value):
                fields.append(Field(name, True, is_keyword_only, value is not None))
            case ast.If() | ast.Try():
                return None
    return fields
