"""Sums up a piece of a method's code, in a form that can be joined to the pieces around it."""
from collections import namedtuple

from actions import branch_on
from stet import Action, Condition

# A piece's fields, as they are for code that does nothing.
FIELDS = dict(
    # What it does, without its peeks and with them. peeks.stet says why both are kept.
    actions=[],
    with_peeks=[],

    # What's written in it, on any of its paths.
    calls=False,  # a parent
    edits=False,  # **kwargs, or looks a keyword up in it
    jumps=False,  # by `break` or `continue`, in a loop that's around it
    may_raise=False,

    # What's written after something that may raise, and what's written before.
    may_miss_call=False,
    may_miss_edit=False,
    early_peeks=[],
)


class Piece(namedtuple("Piece", FIELDS, defaults=FIELDS.values())):
    """`first + second` is the piece that runs one and then the other."""

    def __add__(self, later):
        # Nearly all pieces are one of these two, so this saves time.
        if later is NOTHING or (later is MAY_RAISE and self.may_raise):
            return self
        if self is NOTHING:
            return later
        return Piece(
            actions=self.actions + later.actions,
            with_peeks=self.with_peeks + later.with_peeks,
            calls=self.calls or later.calls,
            edits=self.edits or later.edits,
            jumps=self.jumps or later.jumps,
            may_raise=self.may_raise or later.may_raise,
            may_miss_call=self.may_miss_call or later.may_miss_call or (self.may_raise and later.calls),
            may_miss_edit=self.may_miss_edit or later.may_miss_edit or (self.may_raise and later.edits),
            early_peeks=self.early_peeks if self.may_raise else self.early_peeks + later.early_peeks,
        )


def doing(action, **facts):
    return Piece([action], [action], **facts)


NOTHING = Piece()
MAY_RAISE = Piece(may_raise=True)
JUMP = Piece(jumps=True)
LEAVE, THROW, LOSE_TRACK = doing(Action.leave), doing(Action.throw), doing(Action.lose_track)


def in_turn(pieces):
    return sum(pieces, NOTHING)


def combined(arrange, *pieces):
    """Returns the piece whose actions `arrange` makes from these pieces', which are given in their written order."""
    whole = in_turn(pieces)
    if not (whole.actions or whole.with_peeks):
        return whole
    actions = with_peeks = arrange(*pieces)
    if any(each.with_peeks != each.actions for each in pieces):
        with_peeks = arrange(*[each._replace(actions=each.with_peeks) for each in pieces])
    return whole._replace(actions=actions, with_peeks=with_peeks)


def branching(condition, node, taken, not_taken):
    return combined(lambda first, second: branch_on(condition, node, first.actions, second.actions), taken, not_taken)


def perhaps(node, piece):
    return branching(Condition.unseen, node, piece, NOTHING)
