"""What a `def` says of its method, apart from the order in which the body runs."""
import ast

from aliases import Familiar
from nodes import dotted_path, is_name
from stet import Kind, Making, Parameter, Passing, Signature


def takes_self(function):
    is_static = any(dotted_path(decorator) == [Familiar.staticmethod] for decorator in function.decorator_list)
    return bool(function.args.posonlyargs or function.args.args) and (not is_static or function.name == "__new__")


def is_class_method(function):
    is_implicit = function.name in ("__init_subclass__", "__class_getitem__")
    return is_implicit or any(is_name(decorator, Familiar.classmethod) for decorator in function.decorator_list)


def is_property(function):
    names = (Familiar.property, Familiar.cached_property, "getter", "setter", "deleter")
    return any(name in names for decorator in function.decorator_list for name in dotted_path(decorator)[-1:])


def signature(args):
    positional = [(each.arg, Passing.by_position) for each in args.posonlyargs]
    positional += [(each.arg, Passing.either) for each in args.args]
    required = len(positional) - len(args.defaults)
    parameters = [Parameter(name, passing, index < required) for index, (name, passing) in enumerate(positional)]
    for each, default in zip(args.kwonlyargs, args.kw_defaults):
        parameters.append(Parameter(each.arg, Passing.by_keyword, default is None))
    return Signature(parameters[1:], args.vararg is not None, args.kwarg is not None)


def is_placeholder(statement):
    match statement:
        case ast.Raise(ast.Call(error) | error):
            return is_name(error, Familiar.NotImplementedError)
        case ast.Pass() | ast.Expr(ast.Constant()):
            return True
    return False


def own_nodes(function, kinds):
    """Yields the nodes of these kinds, apart from those in nested functions."""
    pending = list(function.body)
    while pending:
        node = pending.pop()
        if isinstance(node, kinds):
            yield node
        if not isinstance(node, (ast.Name, ast.Constant, ast.FunctionDef, ast.AsyncFunctionDef, ast.Lambda)):
            pending += ast.iter_child_nodes(node)


def kind_of(function):
    is_async = isinstance(function, ast.AsyncFunctionDef)
    if any(own_nodes(function, (ast.Yield, ast.YieldFrom))):
        return Kind.async_generator if is_async else Kind.generator
    return Kind.coroutine if is_async else Kind.plain


def is_none(value):
    return value is None or (isinstance(value, ast.Constant) and value.value is None)


def is_init(node):
    match node:
        case ast.Attribute(_, "__init__") | ast.Call(ast.Name(Familiar.getattr), [_, ast.Constant("__init__"), *_]):
            return True
    return False


def making_in(function):
    """Describes what a __new__ does with its object."""
    holders, callees = set(), []
    for node in ast.walk(function):
        match node:
            case ast.Call(callee):
                callees.append(callee)
            case (
                ast.Assign([*_, ast.Name(name)], value) | ast.AnnAssign(ast.Name(name), _, value)
                | ast.NamedExpr(ast.Name(name), value)
            ) if is_init(value):
                holders.add(name)
    calls_init = any(is_init(callee) or any(is_name(callee, name) for name in holders) for callee in callees)
    return Making(calls_init, all(is_none(each.value) for each in own_nodes(function, ast.Return)))
