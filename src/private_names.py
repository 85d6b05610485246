"""Respells private names as Python's compiler does. Inside class A, __x stands for _A__x."""
import ast
import re

MAY_BE_PRIVATE = re.compile(rb"__(?<!\w__)(?!\w*__\b)")

# Where each kind of node has its name. A keyword in a call is left as it's written.
NAME_FIELDS = {
    ast.Name: "id", ast.Attribute: "attr", ast.arg: "arg", ast.FunctionDef: "name", ast.AsyncFunctionDef: "name",
}


def respelled(name, class_name):
    prefix = class_name.lstrip("_")
    return f"_{prefix}{name}" if prefix and name.startswith("__") and not name.endswith("__") else name


def bound_name(node):
    """Returns the name that a class is stored under, which needn't be its own."""
    return getattr(node, "bound_name", node.name)


def respell(tree, source):
    pending = [(tree, "")] if MAY_BE_PRIVATE.search(source) else []
    while pending:
        node, class_name = pending.pop()
        if field := NAME_FIELDS.get(type(node)):
            setattr(node, field, respelled(getattr(node, field), class_name))
        if is_class := isinstance(node, ast.ClassDef):
            node.bound_name = respelled(node.name, class_name)
        for child in ast.iter_child_nodes(node):
            pending.append((child, node.name if is_class and isinstance(child, ast.stmt) else class_name))
