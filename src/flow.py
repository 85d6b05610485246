"""Boils a method down to its calls to parents and its uses of **kwargs, in the order that they run. See methods.stet.

This file follows the control flow. parent_uses.py and kwargs_uses.py read the calls and the uses themselves.
"""
import ast
import functools
from collections import namedtuple

import peeks
from actions import MAX_DEPTH, choose, depth, without_last_returns
from conditions import condition_of, joined_test, plain_test, short_circuit
from definitions import is_placeholder, kind_of, making_in, signature
from handlers import arrange_finally, arrange_try, as_try, finally_hides_call, is_suppress, try_hides_call
from kwargs_uses import KwargsReader
from nodes import is_name, kwargs_name
from parent_uses import PARENT_USES, SUPERS, ParentReader
from pieces import JUMP, LEAVE, LOSE_TRACK, MAY_RAISE, NOTHING, THROW, branching, combined, in_turn, perhaps
from stet import Action, Branch, Condition, Method, Obscurity

LEAVES = (ast.Constant, ast.expr_context, ast.operator, ast.cmpop)

# Any other node that isn't a leaf is taken to be able to raise an exception.
NEVER_RAISE = (ast.Name, ast.keyword, ast.Starred)

OPPOSITES = {ast.NotIn: ast.In, ast.IsNot: ast.Is, ast.NotEq: ast.Eq}

# What syntax.py knows of a method from the code around it.
Setting = namedtuple("Setting", [
    "reference",  # A function that returns the Reference for an expression in the method.
    "rebound_names",  # The names that it binds more than once.
    "is_given_slots",  # Its class may be a dataclass with slots=True.
])


def read_method(function, setting, decorators, says_replaces):
    kind = kind_of(function)
    reader = FlowReader(function, kind, setting)
    body = reader.read_block(function.body)
    parents = reader.parents
    actions = without_last_returns(body.actions)
    if depth(actions) > MAX_DEPTH:
        parents.obscure(function, Obscurity.too_deep)
        actions = [Action.lose_track]
    return Method(
        kind=kind,
        signature=signature(function.args),
        decorators=decorators,
        actions=actions,
        peeks=peeks.describe(function, body, actions, reader.kwargs.peeked),
        obscurities=parents.obscurities,
        parent_uses=parents.parent_uses,
        mentions=parents.mentions,
        helpers=list(dict.fromkeys(parents.helpers)),
        is_empty=all(map(is_placeholder, function.body)),
        says_replaces=says_replaces,
        making=making_in(function) if function.name == "__new__" else None,
    )


def block_of(statements, pieces):
    rest = NOTHING
    for statement, piece in reversed(list(zip(statements, pieces))):
        rest = piece + (peeks.after_jump(statement, rest) if piece.jumps else rest)
    return rest


def arrange_cases(cases, *pieces):
    branches = [Branch(case.pattern.lineno, True, piece.actions) for case, piece in zip(cases, pieces)]
    last = cases[-1]
    if last.guard or not (isinstance(last.pattern, ast.MatchAs) and last.pattern.pattern is None):
        branches.append(Branch(last.pattern.lineno, False, []))
    return choose(branches)


class FlowReader:
    """Each `read` function returns the Piece for some code."""

    def __init__(self, function, kind, setting):
        self.kwargs = KwargsReader(kwargs_name(function))
        self.parents = ParentReader(function, kind, setting)
        self.watched_names = (*SUPERS, self.kwargs.name)

    def read_all(self, nodes):
        return in_turn([self.read(node) for node in nodes if node is not None])

    def read_block(self, statements):
        return block_of(statements, [self.read(each) for each in statements])

    def read(self, node):
        # Most nodes are leaves that can't matter.
        if isinstance(node, ast.Name) and node.id not in self.watched_names or isinstance(node, LEAVES):
            return NOTHING

        # The readers don't keep read_all, since that cycle would leave each syntax tree to the slow collector.
        piece = (
            self.kwargs.read(node, self.read_all)
            or (self.parents.read(node, self.read_all) if isinstance(node, PARENT_USES) else self.read_control(node))
            or self.read_all(ast.iter_child_nodes(node))
        )
        return piece if isinstance(node, NEVER_RAISE) else piece + MAY_RAISE

    def read_control(self, node):
        """Returns None if the node just runs its parts in order."""
        match node:
            case ast.Assign(targets, value):
                return self.read_all([value, *targets])
            case ast.ClassDef():
                # Its methods have parents of their own.
                return self.read_all(each for each in ast.walk(node) if is_name(each, self.kwargs.name))
            case ast.FunctionDef() | ast.AsyncFunctionDef() | ast.Lambda():
                return self.read_nested(node)
            case ast.ListComp() | ast.SetComp() | ast.DictComp() | ast.GeneratorExp():
                return self.read_nested(node)
            case ast.Return(value):
                return self.read_all([value]) + LEAVE
            case ast.Raise(error, cause):
                return self.read_all([error, cause]) + THROW
            case ast.Break() | ast.Continue():
                return JUMP
            case ast.If(test, body, otherwise):
                return self.read_if(test, body, otherwise)
            case ast.IfExp(test, body, otherwise):
                return self.read_if(test, [body], [otherwise])
            case ast.Assert(test, message):
                return self.read_if(test, [], [ast.Raise(message, None)])
            case ast.BoolOp(_, [*tests, last]):
                return short_circuit(node, [self.read_test(each) for each in tests], self.read(last))
            case ast.Match(subject, cases):
                return self.read(subject) + self.read_cases(cases)
            case ast.For() | ast.AsyncFor() | ast.While():
                return self.read_loop(node)
            case ast.Try() | ast.TryStar():
                return self.read_finally(node)
            case ast.With(items) if any(map(is_suppress, items)):
                return self.read_block(as_try(node))
            case ast.With(items, body) | ast.AsyncWith(items, body):
                return self.read_block([*items, *body])
        return None

    def read_if(self, node, body, otherwise):
        test = self.read_test(node)
        taken = test.peeks_if_passed + self.read_block(body)
        not_taken = test.peeks_if_failed + self.read_block(otherwise)
        return test.piece + branching(test.condition, node, taken, not_taken)

    def read_test(self, node):
        match node:
            case ast.UnaryOp(ast.Not(), inner):
                return self.read_test(inner).opposite()
            case ast.Compare(left, [operator], right) if type(operator) in OPPOSITES:
                return self.read_test(ast.Compare(left, [OPPOSITES[type(operator)]()], right)).opposite()
            case ast.BoolOp(_, operands):
                return joined_test(node, [self.read_test(each) for each in operands])
            case ast.Name() if is_name(node, self.kwargs.name):
                return plain_test(NOTHING, Condition.has(None))
        return plain_test(self.read(node), condition_of(node, self.kwargs.name))

    def read_cases(self, cases):
        tried, pieces = NOTHING, []
        for case in cases:
            guard = self.read_all([case.guard])
            pieces.append(guard + self.read_block(case.body))

            # A guard that fails has still made its peeks.
            tried += perhaps(case.guard, peeks.on_any_path(guard))
        return tried + combined(functools.partial(arrange_cases, cases), *pieces)

    def read_loop(self, node):
        if isinstance(node, ast.While):
            head = self.read(node.test)
            start = peeks.on_every_path(head)  # The test runs at least once.
        else:
            start, head = self.read(node.iter), self.read(node.target)
        body = head + self.read_block(node.body)
        self.parents.note_bases_in(node, Obscurity.call_in_loop)
        if body.edits:
            start += LOSE_TRACK
        if body.calls:
            self.parents.obscure(node, Obscurity.call_in_loop)
        else:
            body = perhaps(node, body)

        # The `else` is only sure to run if nothing breaks out.
        otherwise = self.read_block(node.orelse)
        if node.orelse and any(isinstance(inner, ast.Break) for inner in ast.walk(node)):
            otherwise = perhaps(node.orelse[0], otherwise)
        return (start + body + otherwise)._replace(jumps=False)

    def read_finally(self, node):
        guarded, cleanup = self.read_try(node), self.read_block(node.finalbody)
        if finally_hides_call(guarded, cleanup):
            self.parents.obscure(node, Obscurity.call_in_try)
        return combined(arrange_finally, guarded, cleanup)

    def read_try(self, node):
        statements = [self.read(each) for each in node.body]
        body = block_of(node.body, statements)
        handlers = [self.read_block(each.body) for each in node.handlers]
        otherwise = self.read_block(node.orelse)
        if try_hides_call(node, body, handlers):
            self.parents.obscure(node, Obscurity.call_in_try)
        whole = combined(functools.partial(arrange_try, node), body, *handlers, otherwise) if handlers else body

        # These have been made in the handlers too.
        return peeks.before_any_exception(statements[0]) + whole

    def read_nested(self, node):
        """Reads code that may run any number of times, or later. It's taken to peek where it's written."""
        inner = self.read_all(ast.iter_child_nodes(node))
        self.parents.note_bases_in(node, Obscurity.nested_call)
        if inner.calls:
            self.parents.obscure(node, Obscurity.nested_call)
        unfollowed = inner._replace(actions=[], with_peeks=[])
        return peeks.on_any_path(inner) + unfollowed + (LOSE_TRACK if inner.edits else NOTHING)
