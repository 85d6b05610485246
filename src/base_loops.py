"""Finds the methods that a loop over __bases__ or __mro__ gets from those classes."""
import ast

from aliases import Familiar

BASE_LISTS = ("__bases__", "__mro__", "mro")


def draws_on_bases(expression, holders):
    for node in ast.walk(expression):
        match node:
            case ast.Attribute(attr=name) | ast.Constant(name) if name in BASE_LISTS:
                return True
            case ast.Name(name) if name in holders:
                return True
    return False


def holders_in(function):
    """Returns the variables that may hold a list of bases, or something out of one."""
    flows = []
    for node in ast.walk(function):
        match node:
            case ast.Assign(targets, value):
                flows += [(target, value) for target in targets]
            case (
                ast.For(target, value) | ast.comprehension(target, value) | ast.NamedExpr(target, value)
                | ast.AnnAssign(target, _, value) | ast.AugAssign(target, _, value)
            ) if value:
                flows.append((target, value))

    holders = set()
    while True:
        targets = [node for target, value in flows if draws_on_bases(value, holders) for node in ast.walk(target)]
        found = {node.id for node in targets if isinstance(node, ast.Name) and isinstance(node.ctx, ast.Store)}
        if found == holders:
            return holders
        holders = found


def heads_of(loop):
    match loop:
        case ast.For(iter=head) | ast.While(test=head):
            return [head]
    return [each.iter for each in getattr(loop, "generators", [])]


def methods_reached(loop, holders, own_name, receiver):
    """Yields the method's own name if the loop gets it from a base, and any other that it calls on the receiver."""
    if not any(draws_on_bases(head, holders) for head in heads_of(loop)):
        return
    for node in ast.walk(loop):
        match node:
            case (
                ast.Call(ast.Attribute(owner, name), [ast.Name(first), *_])
            ) if first == receiver and draws_on_bases(owner, holders):
                yield name
            case (
                ast.Attribute(ast.Name() | ast.Subscript() as owner, name)
                | ast.Subscript(owner, ast.Constant(name))
                | ast.Call(ast.Name(Familiar.getattr), [owner, ast.Constant(name), *_])
                | ast.Call(ast.Attribute(owner, "get"), [ast.Constant(name), *_])
            ) if name == own_name and draws_on_bases(owner, holders):
                yield name
