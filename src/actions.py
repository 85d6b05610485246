"""Builds and examines lists of actions. See Action in methods.stet."""
from stet import Action, Branch, Condition, Lookup

# Stet refuses a value that nests much deeper than this many branches.
MAX_DEPTH = 25


def blocks_in(action):
    match action:
        case Action.choose(branches):
            return [branch.actions for branch in branches]
        case Action.if_kwargs(_, _, first, second) | Action.clean_up(first, second):
            return [first, second]
    return []


def is_peek(action):
    match action:
        case Action.peek():
            return True
    return False


def only_peeks(actions):
    return all(is_peek(each) or (blocks_in(each) and all(map(only_peeks, blocks_in(each)))) for each in actions)


def choose(branches):
    """Returns the actions for a choice, keeping only the branches that make a difference."""
    distinct = []
    for branch in branches:
        match branch.actions:
            case [*before, Action.throw] if only_peeks(before):
                continue  # This checks the method's input, and isn't a way through the chain.
            case [Action.choose(inner)]:
                options = inner
            case _:
                options = [branch]
        distinct += [option for option in options if all(option.actions != kept.actions for kept in distinct)]
    if len(distinct) > 1:
        return [Action.choose(distinct)]
    return distinct[0].actions if distinct else [Action.throw]


def either(node, taken, not_taken):
    return choose([Branch(node.lineno, True, taken), Branch(node.lineno, False, not_taken)])


def branch_on(condition, node, taken, not_taken):
    if condition == Condition.unseen or taken == not_taken:
        return either(node, taken, not_taken)
    return [Action.if_kwargs(node.lineno, condition, taken, not_taken)]


def without_last_returns(actions):
    """Drops each return that has nothing after it, so that it doesn't count as another path."""
    kept = []
    for action in reversed(actions):
        match action:
            case Action.leave if not kept:
                pass
            case Action.choose(branches) if not kept:
                kept = choose([each._replace(actions=without_last_returns(each.actions)) for each in branches])[::-1]
            case _:
                kept.append(action)
    return kept[::-1]


def nested_in(part):
    """Returns the lists of actions or of conditions that an action or a condition holds."""
    match part:
        case Condition.all_of(conditions) | Condition.any_of(conditions):
            return [conditions]
        case Action.if_kwargs(_, condition, taken, not_taken):
            return [[condition], taken, not_taken]
    return blocks_in(part)


def depth(parts):
    return max((1 + depth(inner) for part in parts for inner in nested_in(part)), default=0)


def may_reach(actions, ending):
    return ending in actions or any(may_reach(block, ending) for action in actions for block in blocks_in(action))


def may_fall_through(actions):
    return actions[-1:] not in ([Action.leave], [Action.throw])


def changes_kwargs(actions):
    for action in actions:
        match action:
            case Action.look_up(Lookup(is_removed=True)) | Action.put() | Action.put_default() | Action.lose_track:
                return True
    return any(changes_kwargs(block) for action in actions for block in blocks_in(action))


def rewritten(actions, change):
    """Applies the change to each action, however deep in branches it is."""

    def rewrite(action):
        match action:
            case Action.choose(branches):
                return Action.choose([each._replace(actions=rewritten(each.actions, change)) for each in branches])
            case Action.if_kwargs(line, condition, taken, not_taken):
                return Action.if_kwargs(line, condition, rewritten(taken, change), rewritten(not_taken, change))
            case Action.clean_up(body, cleanup):
                return Action.clean_up(rewritten(body, change), rewritten(cleanup, change))
        return change(action)

    return list(map(rewrite, actions))
