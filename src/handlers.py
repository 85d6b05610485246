"""Works out the actions of a `try` from the pieces of its blocks, and tells when they may miss a parent call."""
import ast

from actions import choose, may_fall_through, may_reach, rewritten
from aliases import Familiar
from nodes import dotted_path, is_name
from pieces import LOSE_TRACK
from stet import Action, Branch


def is_suppress(item):
    manager = item.context_expr
    return isinstance(manager, ast.Call) and dotted_path(manager.func)[-1:] == [Familiar.suppress]


def as_try(node):
    """Returns code that does what a `with` does, in which each suppress(…) is a `try`."""
    body = node.body
    for item in reversed(node.items):
        if is_suppress(item):
            handler = ast.ExceptHandler(ast.Tuple(item.context_expr.args), None, [], lineno=node.lineno)
            body = [ast.Try(body, [handler], [], [], lineno=node.lineno)]
        body = [item, *body]
    return body


def catches(node, *names):
    """Whether one of the try's handlers names one of these exceptions."""
    written = [inner for handler in node.handlers if handler.type for inner in ast.walk(handler.type)]
    return any(is_name(each, name) for each in written for name in names)


def carries_on(handler):
    return may_fall_through(handler.actions) or may_reach(handler.actions, Action.leave)


def part_way(body):
    """Splits a last `return` or `raise` off a try's block, since a handler may run in its place."""
    return (body.actions, []) if may_fall_through(body.actions) else (body.actions[:-1], body.actions[-1:])


def try_hides_call(node, body, handlers):
    """Whether an exception in the block may decide which parent calls are made."""
    if not (handlers and (body.calls or body.edits)):
        return False
    if any(each.calls for each in handlers) or (body.calls and catches(node, Familiar.AttributeError)):
        return True
    start, _ = part_way(body)
    may_miss_handler = may_reach(start, Action.throw) or (
        may_reach(start, Action.leave) and any(may_fall_through(each.actions) for each in handlers)
    )
    return any(map(carries_on, handlers)) and (body.may_miss_call or may_miss_handler)


def forgiven(action):
    """Returns the action as it is in a block whose KeyError is caught."""
    match action:
        case Action.look_up(lookup):
            return Action.look_up(lookup._replace(is_required=False))
    return action


def caught(action):
    """Returns the action as it is in a block whose exceptions the method may survive."""
    match action:
        case Action.call(call):
            return Action.call(call._replace(is_caught=True))
    return action


def survived(node, actions):
    """Returns a block's actions as they are if the method carries on after a handler."""
    is_bare = any(handler.type is None for handler in node.handlers)
    if is_bare or catches(node, Familiar.KeyError, Familiar.LookupError, Familiar.Exception):
        actions = rewritten(actions, forgiven)
    return rewritten(actions, caught)


def one_of(node, no_exception, handlers):
    branches = [Branch(handler.lineno, True, actions) for handler, actions in zip(node.handlers, handlers)]
    return choose([Branch(node.handlers[0].lineno, False, no_exception), *branches])


def arrange_try(node, body, *rest):
    *handlers, otherwise = rest
    if not (body.calls or body.edits):
        return one_of(node, body.actions + otherwise.actions, [each.actions for each in handlers])

    # The block could stop anywhere, so it's followed to its end, and try_hides_call tells what that may miss.
    start, ending = part_way(body)
    no_exception = ending or otherwise.actions
    if any(map(carries_on, handlers)):
        start = survived(node, start)
    handlers_edit = any(each.edits for each in handlers)
    if handlers_edit:
        start = [*start, Action.lose_track]
    if any(each.calls for each in handlers):
        return start + no_exception
    if body.may_miss_edit and not handlers_edit:
        handlers = [LOSE_TRACK + each if carries_on(each) else each for each in handlers]
    return start + one_of(node, no_exception, [each.actions for each in handlers])


def swallows_exceptions(cleanup):
    return may_reach(cleanup.actions, Action.leave)


def finally_hides_call(guarded, cleanup):
    """With the block half done, a return in the `finally` skips its call, and a call there gets other keywords."""
    return (guarded.may_miss_call and swallows_exceptions(cleanup)) or (guarded.may_miss_edit and cleanup.calls)


def arrange_finally(guarded, cleanup):
    actions = rewritten(guarded.actions, caught) if swallows_exceptions(cleanup) else guarded.actions
    return [Action.clean_up(actions, cleanup.actions)] if cleanup.actions else actions
