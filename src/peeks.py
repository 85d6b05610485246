"""Reads a method again, keeping the branches that only differ in what they read from **kwargs. See peeks.stet."""
import ast
import itertools

from actions import MAX_DEPTH, blocks_in, branch_on, depth, either, is_peek, may_reach, without_last_returns
from flow import MethodReader
from stet import Action


def peeks_in(actions):
    """Returns the peeks at any depth, apart from those in a block that's sure to raise."""
    if actions[-1:] == [Action.throw] and not may_reach(actions, Action.leave):
        return []
    inner = [peek for action in actions for block in blocks_in(action) for peek in peeks_in(block)]
    return [*filter(is_peek, actions), *inner]


class PeekReader(MethodReader):
    def __init__(self, *args):
        super().__init__(*args)
        self.jumps = 0  # The `break` and `continue` statements so far, in the loops that are being read.
        self.risks_at_peeks = []
        self.actions_of = {}  # for each node that has been read

    def actions(self, plain_actions):
        actions = without_last_returns(self.read_all(self.function.body))
        if depth(actions) <= MAX_DEPTH:
            return actions
        return [*itertools.takewhile(is_peek, actions), *either(self.function, peeks_in(actions), []), *plain_actions]

    def peek(self, keyword):
        self.risks_at_peeks.append((self.risks, Action.peek(keyword)))
        return [Action.peek(keyword)]

    def sure_peeks(self, test, outcome):
        """Returns the peeks that have been made if the test came out this way."""
        match test:
            case ast.UnaryOp(ast.Not(), inner):
                return self.sure_peeks(inner, not outcome)
            case ast.BoolOp(operator, operands) if isinstance(operator, ast.And) == outcome:
                return [peek for each in operands for peek in self.sure_peeks(each, outcome)]
        return list(filter(is_peek, self.actions_of[test]))

    def read(self, node):
        self.actions_of[node] = super().read(node)
        return self.actions_of[node]

    def read_test(self, test):
        self.actions_of[test], condition = super().read_test(test)
        return self.actions_of[test], condition

    def read_all(self, nodes):
        """What follows a `break` or a `continue` may not run."""
        actions, jumps, nodes = [], self.jumps, filter(None, nodes)
        for node in nodes:
            actions += self.read(node)
            self.jumps += isinstance(node, (ast.Break, ast.Continue))
            if self.jumps > jumps:
                return actions + either(node, self.read_all(nodes), [])
        return actions

    def read_if(self, test, taken, not_taken):
        actions, condition = self.read_test(test)
        taken = self.sure_peeks(test, True) + self.read_all(taken)
        return actions + branch_on(condition, test, taken, self.sure_peeks(test, False) + self.read_all(not_taken))

    def read_cases(self, cases):
        """A guard that fails has still been run."""
        actions = super().read_cases(cases)
        guards = [case.guard for case in cases if case.guard]
        return [action for each in guards for action in either(each, peeks_in(self.actions_of[each]), [])] + actions

    def read_loop(self, node):
        """The test of a `while` runs at least once."""
        jumps = self.jumps
        actions = super().read_loop(node)
        self.jumps = jumps
        first_test = self.actions_of[node.test] if isinstance(node, ast.While) else []
        return [*filter(is_peek, first_test), *actions]

    def read_try(self, node):
        """What's read before anything could raise has been read in the handlers too."""
        risks, first = self.risks, len(self.risks_at_peeks)
        actions = super().read_try(node)
        early = [peek for at, peek in self.risks_at_peeks[first:] if at == risks]
        return [action for action in self.actions_of[node.body[0]] if action in early] + actions

    def read_nested(self, node):
        """Code that may run later is taken to peek where it's written."""
        actions = super().read_nested(node)
        return peeks_in([action for child in ast.iter_child_nodes(node) for action in self.actions_of[child]]) + actions
