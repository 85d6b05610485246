"""Works out what the test of a branch asks of **kwargs, and joins the tests of an `and` or an `or`."""
import ast
from collections import namedtuple

import peeks
from actions import changes_kwargs
from aliases import Familiar
from nodes import is_key, is_name
from pieces import NOTHING, branching, in_turn
from stet import Condition


def condition_of(test, kwargs):
    """Takes the name that the method gives its **kwargs."""
    match test:
        case ast.Compare(key, [ast.In()], [ast.Call(ast.Attribute(owner, "keys")) | owner]) if (
            is_name(owner, kwargs) and is_key(key)
        ):
            return Condition.has(key.value)
        case ast.Call(ast.Name(Familiar.len), [whole]) if is_name(whole, kwargs):
            return Condition.has(None)
        case ast.Compare(ast.Call(ast.Name(Familiar.len)) as size, [ast.Gt()], [ast.Constant(0)]):
            return condition_of(size, kwargs)
        case ast.Compare(ast.Call(ast.Name(Familiar.len)) as size, [ast.Eq()], [ast.Constant(0)]):
            return negated(condition_of(size, kwargs))
        case ast.Compare(value, [ast.Is()], [ast.Constant(None)]):
            return condition_on_value(value, kwargs, lambda default: default is None)
        case ast.Compare(value, [ast.Eq()], [ast.Constant(other)]):
            return condition_on_value(value, kwargs, lambda default: default == other)
    return condition_on_value(test, kwargs, bool)


def condition_on_value(node, kwargs, passes):
    """The value of kwargs.get(…) is only known if the keyword isn't there."""
    match node:
        case ast.Call(ast.Attribute(owner, "get"), [key] | [key, ast.Constant()] as args) if (
            is_name(owner, kwargs) and is_key(key)
        ):
            if passes(args[1].value if args[1:] else None):
                return Condition.any_of([Condition.lacks(key.value), Condition.unseen])
            return Condition.all_of([Condition.has(key.value), Condition.unseen])
    return Condition.unseen


def negated(condition):
    match condition:
        case Condition.has(keyword):
            return Condition.lacks(keyword)
        case Condition.lacks(keyword):
            return Condition.has(keyword)
        case Condition.all_of(parts):
            return Condition.any_of(list(map(negated, parts)))
        case Condition.any_of(parts):
            return Condition.all_of(list(map(negated, parts)))
    return condition


class Test(namedtuple("Test", "piece condition peeks_if_passed peeks_if_failed")):
    """The test of a branch. `condition` is what has to be in **kwargs, after it has run, for it to have passed."""

    def opposite(self):
        return Test(self.piece, negated(self.condition), self.peeks_if_failed, self.peeks_if_passed)


def plain_test(piece, condition):
    made = peeks.on_every_path(piece)
    return Test(piece, condition, made, made)


def short_circuit(node, tests, last):
    """Returns an `and` or an `or`, given its last operand and the tests before it."""
    rest = last
    for operand, test in reversed(list(zip(node.values, tests))):
        taken, not_taken = (rest, NOTHING) if isinstance(node.op, ast.And) else (NOTHING, rest)
        rest = test.piece + branching(test.condition, operand, taken, not_taken)
    return rest


def joined_test(node, tests):
    """Every operand has run if an `and` passed, or if an `or` failed."""
    is_and = isinstance(node.op, ast.And)
    piece = short_circuit(node, tests[:-1], tests[-1].piece)
    conditions = [each.condition for each in tests]
    if changes_kwargs(piece.actions) or all(each == Condition.unseen for each in conditions):
        test = plain_test(piece, Condition.unseen)
    else:
        test = plain_test(piece, Condition.all_of(conditions) if is_and else Condition.any_of(conditions))
    if is_and:
        return test._replace(peeks_if_passed=in_turn(each.peeks_if_passed for each in tests))
    return test._replace(peeks_if_failed=in_turn(each.peeks_if_failed for each in tests))
