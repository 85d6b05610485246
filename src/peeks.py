"""Puts each peek at **kwargs on the paths that make it. peeks.stet says what a peek is, and when one counts.

Nothing here changes a piece's `actions`, which have no peeks.
"""
import itertools

from actions import MAX_DEPTH, blocks_in, depth, either, is_peek, may_reach, without_last_returns
from pieces import NOTHING, Piece
from stet import Action, Peeks


def peek_at(keyword):
    """With no keyword, it's a peek at all of them."""
    return Piece(with_peeks=[Action.peek(keyword)], early_peeks=[Action.peek(keyword)])


def only(peeks):
    return Piece(with_peeks=peeks) if peeks else NOTHING


def peeks_in(actions):
    """Returns the peeks at any depth, apart from those in a block that's sure to raise."""
    if actions[-1:] == [Action.throw] and not may_reach(actions, Action.leave):
        return []
    inner = [peek for action in actions for block in blocks_in(action) for peek in peeks_in(block)]
    return [*filter(is_peek, actions), *inner]


def on_any_path(piece):
    return only(peeks_in(piece.with_peeks))


def on_every_path(piece):
    return only(list(filter(is_peek, piece.with_peeks)))


def before_any_exception(piece):
    return only([action for action in piece.with_peeks if action in piece.early_peeks])


def after_jump(statement, rest):
    """What follows a `break` or a `continue` may not run."""
    return rest._replace(with_peeks=either(statement, rest.with_peeks, []))


def actions_with_peeks(function, body, actions):
    with_peeks = without_last_returns(body.with_peeks)
    if depth(with_peeks) <= MAX_DEPTH:
        return with_peeks
    return [*itertools.takewhile(is_peek, with_peeks), *either(function, peeks_in(with_peeks), []), *actions]


def describe(function, body, actions, peeked):
    """Takes the method's body, the actions that it has without its peeks, and the keyword of each peek."""
    keywords = [each for each in dict.fromkeys(peeked) if each is not None]
    return Peeks(keywords, None in peeked, actions_with_peeks(function, body, actions) if peeked else [])
