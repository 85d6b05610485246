"""Small questions about a syntax tree's nodes, which several readers ask."""
import ast


def dotted_path(node):
    """Returns the parts of a name such as a.b.c, or no parts for any other expression."""
    attributes = []
    while isinstance(node, ast.Attribute):
        attributes.append(node.attr)
        node = node.value
    return [node.id, *reversed(attributes)] if isinstance(node, ast.Name) else []


def is_name(node, name):
    return isinstance(node, ast.Name) and node.id == name


def is_key(node):
    return isinstance(node, ast.Constant) and isinstance(node.value, str) and node.value.isprintable()


def kwargs_name(function):
    return function.args.kwarg.arg if function.args.kwarg else None
