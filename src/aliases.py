"""Respells a file's own names for the familiar ones, since the readers go by spelling."""
import ast
import re
import types

from nodes import dotted_path

# Python's own names that the readers know by their spelling. A reader writes Familiar.len and never "len", so that
# it can only look for a name that's listed here, and so gets its spelling back after an `import … as`.
FAMILIAR = {
    "AttributeError", "ClassVar", "Exception", "KW_ONLY", "KeyError", "LookupError", "NotImplementedError",
    "cached_property", "classmethod", "dataclass", "dict", "field", "getattr", "len", "list", "property", "repr", "set",
    "sorted", "staticmethod", "suppress", "tuple", "type",
}
Familiar = types.SimpleNamespace(**{name: name for name in FAMILIAR})

# Any other name for super is given this spelling. A call through one isn't followed.
RENAMED_SUPER = "<super>"

FUNCTIONS = (ast.FunctionDef, ast.AsyncFunctionDef, ast.Lambda)
SCOPES = (*FUNCTIONS, ast.ClassDef)


def written_name(node):
    """Returns the first part of a dotted name as the file has it, which is what gets looked up."""
    while isinstance(node, ast.Attribute):
        node = node.value
    return getattr(node, "written_id", node.id)


def statements_in(node, leaving_out=()):
    for block in ("body", "handlers", "cases", "orelse", "finalbody"):
        for statement in getattr(node, block, []):
            if not isinstance(statement, leaving_out):
                yield statement
                yield from statements_in(statement, leaving_out)


def body_of(scope):
    return [scope.body] if isinstance(scope, ast.Lambda) else scope.body


def nodes_in(scope):
    """Yields the scope's own nodes, which leaves out the bodies of the scopes inside it."""
    pending = list(body_of(scope))
    while pending:
        yield (node := pending.pop())
        inner = set(body_of(node)) if isinstance(node, SCOPES) else ()
        pending += [child for child in ast.iter_child_nodes(node) if child not in inner]


def imported(nodes):
    aliases = [alias for node in nodes if isinstance(node, ast.ImportFrom) for alias in node.names]
    return {alias.asname: alias.name for alias in aliases if alias.asname and alias.name in FAMILIAR}


def names_set(target, value, supers):
    """Yields the names in the target that the assignment may set to super."""
    match target, value:
        case _, ast.BoolOp(_, options):
            for option in options:
                yield from names_set(target, option, supers)
        case _, ast.IfExp(_, first, second):
            for option in (first, second):
                yield from names_set(target, option, supers)
        case ast.Tuple(targets) | ast.List(targets), ast.Tuple(values) | ast.List(values):
            for pair in zip(targets, values):
                yield from names_set(*pair, supers)
        case ast.Name(name), _ if ".".join(dotted_path(value)) in supers:
            yield name


def names_for_super(tree):
    own = {"super", "builtins.super"}
    supers = set(own)
    for statement in statements_in(tree, leaving_out=SCOPES):
        match statement:
            case ast.Assign(targets, value):
                supers.update([name for target in targets for name in names_set(target, value, supers)])
            case ast.AnnAssign(target, _, value):
                supers.update(list(names_set(target, value, supers)))
            case ast.ImportFrom(names=aliases):
                supers.update(alias.asname for alias in aliases if alias.asname and alias.name == "super")
    return supers - own


def local_names(function, nodes):
    for node in [*ast.iter_child_nodes(function.args), *nodes]:
        match node:
            case ast.arg(name) | ast.Name(name, ast.Store()) | ast.FunctionDef(name) | ast.ClassDef(name):
                yield name
            case ast.alias(name, asname):
                yield asname or name


def restore_in(scope, outer):
    nodes = list(nodes_in(scope))
    hidden = set(local_names(scope, nodes)) if isinstance(scope, FUNCTIONS) else ()
    spellings = {alias: name for alias, name in outer.items() if alias not in hidden} | imported(nodes)
    for node in nodes:
        match node:
            case ast.Name(alias, ast.Load()) if alias in spellings:
                node.id, node.written_id = spellings[alias], alias
            case ast.AnnAssign(annotation=ast.Constant(str(text)) as quoted):
                quoted.value = re.sub(r"^\s*(\w+)", lambda first: spellings.get(first[1], first[1]), text)
            case _ if isinstance(node, SCOPES):
                restore_in(node, spellings)


def restore_spellings(tree):
    supers = dict.fromkeys(names_for_super(tree), RENAMED_SUPER)
    if supers or imported(statements_in(tree)):
        restore_in(tree, supers)
