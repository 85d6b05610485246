"""Boils a method down to its calls to parents and its uses of **kwargs. See methods.stet."""
import ast
import functools

from actions import (
    MAX_DEPTH, branch_on, changes_kwargs, choose, depth, either, may_fall_through, may_reach, only_peeks, rewritten,
    without_last_returns,
)
from aliases import RENAMED_SUPER, Familiar
from base_loops import BASE_LISTS, holders_in, methods_reached
from definitions import is_class_method, is_placeholder, is_property, kind_of, making_in, signature
from nodes import dotted_path, is_key, is_name
from stet import Action, Branch, Call, Condition, Handling, Kind, Lookup, Method, Obscurity, ParentUse, Target

LEAVES = (ast.Constant, ast.expr_context, ast.operator, ast.cmpop)

# Any other node that isn't a leaf is taken to be able to raise an exception.
NEVER_RAISE = (ast.Name, ast.keyword, ast.Starred)

SUPERS = ("super", RENAMED_SUPER)

# Each of these iterates its argument.
COLLECTORS = (Familiar.dict, Familiar.list, Familiar.set, Familiar.sorted, Familiar.tuple)

OPPOSITES = {ast.NotIn: ast.In, ast.IsNot: ast.Is, ast.NotEq: ast.Eq}


def is_super(node, spelling="super"):
    return isinstance(node, ast.Call) and is_name(node.func, spelling)


def handlings_in(function, kind):
    """Returns what's done with each value that the function awaits, iterates or returns."""
    handlings = {}
    for node in ast.walk(function):
        match node:
            case ast.Await(value):
                handlings[value] = Handling.starts(Kind.coroutine)
            case ast.AsyncFor(iter=value):
                handlings[value] = Handling.starts(Kind.async_generator)
            case ast.For(iter=value) | ast.YieldFrom(value) | ast.Starred(value):
                handlings[value] = Handling.starts(Kind.generator)
            case ast.Call(ast.Name(name), [value]) if name in COLLECTORS:
                handlings[value] = Handling.starts(Kind.generator)
            case ast.Return(value) if kind == Kind.plain:
                handlings[value] = Handling.returns
    return handlings


def short_circuit(node, tests, last):
    """Returns the actions of an `and` or an `or`, given its last operand's and the tests before it."""
    rest = last
    for operand, (actions, condition) in reversed(list(zip(node.values, tests))):
        taken, not_taken = (rest, []) if isinstance(node.op, ast.And) else ([], rest)
        rest = actions + branch_on(condition, operand, taken, not_taken)
    return rest


def negated(condition):
    match condition:
        case Condition.has(keyword):
            return Condition.lacks(keyword)
        case Condition.lacks(keyword):
            return Condition.has(keyword)
        case Condition.all_of(parts):
            return Condition.any_of(list(map(negated, parts)))
        case Condition.any_of(parts):
            return Condition.all_of(list(map(negated, parts)))
    return condition


def carries_on(handler):
    return may_fall_through(handler.actions) or may_reach(handler.actions, Action.leave)


def forgiven(action):
    """Returns the action as it is in a block whose KeyError is caught."""
    match action:
        case Action.look_up(lookup):
            return Action.look_up(lookup._replace(is_required=False))
    return action


def caught(action):
    """Returns the action as it is in a block whose exceptions the method may survive."""
    match action:
        case Action.call(call):
            return Action.call(call._replace(is_caught=True))
    return action


def is_suppress(item):
    manager = item.context_expr
    return isinstance(manager, ast.Call) and dotted_path(manager.func)[-1:] == [Familiar.suppress]


def as_try(node):
    """Returns code that does what a `with` does, in which each suppress(…) is a `try`."""
    body = node.body
    for item in reversed(node.items):
        if is_suppress(item):
            handler = ast.ExceptHandler(ast.Tuple(item.context_expr.args), None, [], lineno=node.lineno)
            body = [ast.Try(body, [handler], [], [], lineno=node.lineno)]
        body = [item, *body]
    return body


def catches(handler, *names):
    return handler.type is not None and any(is_name(node, name) for node in ast.walk(handler.type) for name in names)


class MethodReader:
    """Each `read` function returns the actions of some code, in the order that they'd run."""

    def __init__(self, function, reference, rebound_names, is_given_slots):
        self.function = function
        self.reference = reference
        self.is_given_slots = is_given_slots
        self.name = function.name
        self.kind = kind_of(function)
        args = function.args
        self.receiver = (args.posonlyargs + args.args)[0].arg
        self.args = args.vararg.arg if args.vararg and args.vararg.arg not in rebound_names else None
        self.kwargs = args.kwarg.arg if args.kwarg else None
        self.obscurities, self.parent_uses, self.mentions, self.helpers, self.peeks = [], [], [], [], []
        self.reads_all_kwargs = self.has_seen_bases = False

        # These count what has been read so far, to tell what a piece of code contains.
        self.calls = self.edits = self.risks = 0

        # How many things could have raised before the latest call, and before the latest edit.
        self.risks_at_call = self.risks_at_edit = 0

    @functools.cached_property
    def handlings(self):
        return handlings_in(self.function, self.kind)

    @functools.cached_property
    def base_holders(self):
        return holders_in(self.function)

    def method(self, decorators, says_replaces):
        body = self.function.body
        actions = without_last_returns(self.read_all(body))
        if depth(actions) > MAX_DEPTH:
            self.obscure(self.function, Obscurity.too_deep)
            actions = [Action.lose_track]
        return Method(
            kind=self.kind,
            signature=signature(self.function.args),
            decorators=decorators,
            actions=actions,
            actions_with_peeks=[],
            obscurities=self.obscurities,
            parent_uses=self.parent_uses,
            mentions=self.mentions,
            helpers=list(dict.fromkeys(self.helpers)),
            peeks=list(dict.fromkeys(self.peeks)),
            reads_all_kwargs=self.reads_all_kwargs,
            is_empty=all(map(is_placeholder, body)),
            says_replaces=says_replaces,
            making=making_in(self.function) if self.name == "__new__" else None,
        )

    def obscure(self, node, obscurity):
        self.obscurities.append((node.lineno, obscurity))

    def mention(self, name, owner):
        # A property that reads its parent's isn't a chain of methods.
        if name == "__init__" or (name == self.name and not is_property(self.function)):
            self.mentions.append(ParentUse(name, owner))

    def note_bases_in(self, loop, obscurity):
        if not self.has_seen_bases or is_property(self.function):
            return
        for name in dict.fromkeys(methods_reached(loop, self.base_holders, self.name, self.receiver)):
            self.mentions.append(ParentUse(name, None))
            if name == self.name:
                self.obscure(loop, obscurity)

    def edit(self, action):
        self.edits += 1
        self.risks_at_edit = self.risks
        return [action]

    def peek(self, keyword):
        """With no keyword, it's a peek at all of them."""
        if keyword is None:
            self.reads_all_kwargs = True
        else:
            self.peeks.append(keyword)
        return []

    def read_all(self, nodes):
        return [action for node in nodes if node is not None for action in self.read(node)]

    def read(self, node):
        # Most nodes are leaves that can't matter.
        if isinstance(node, ast.Name) and node.id not in (*SUPERS, self.kwargs) or isinstance(node, LEAVES):
            return []
        if isinstance(node, ast.Attribute) and node.attr in BASE_LISTS:
            self.has_seen_bases = True
        for reader in (self.read_kwargs_use, self.read_parent_use, self.read_control):
            if (actions := reader(node)) is not None:
                break
        else:
            actions = self.read_all(ast.iter_child_nodes(node))
        self.risks += not isinstance(node, NEVER_RAISE)
        return actions

    def read_control(self, node):
        """Returns None if the node just runs its parts in order."""
        match node:
            case ast.Assign(targets, value):
                return self.read_all([value, *targets])
            case ast.ClassDef():
                # Its methods have parents of their own.
                return self.read_all(each for each in ast.walk(node) if is_name(each, self.kwargs))
            case ast.FunctionDef() | ast.AsyncFunctionDef() | ast.Lambda():
                return self.read_nested(node)
            case ast.ListComp() | ast.SetComp() | ast.DictComp() | ast.GeneratorExp():
                return self.read_nested(node)
            case ast.Return(value):
                return self.read_all([value]) + [Action.leave]
            case ast.Raise(error, cause):
                return self.read_all([error, cause]) + [Action.throw]
            case ast.If(test, body, otherwise):
                return self.read_if(test, body, otherwise)
            case ast.IfExp(test, body, otherwise):
                return self.read_if(test, [body], [otherwise])
            case ast.Assert(test, message):
                return self.read_if(test, [], [ast.Raise(message, None)])
            case ast.BoolOp(_, [*tests, last]):
                return short_circuit(node, [self.read_test(each) for each in tests], self.read(last))
            case ast.Match(subject, cases):
                return self.read(subject) + self.read_cases(cases)
            case ast.For() | ast.AsyncFor() | ast.While():
                return self.read_loop(node)
            case ast.Try() | ast.TryStar():
                return self.read_finally(node)
            case ast.With(items) if any(map(is_suppress, items)):
                return self.read_all(as_try(node))
        return None

    def read_if(self, test, taken, not_taken):
        actions, condition = self.read_test(test)
        return actions + branch_on(condition, test, self.read_all(taken), self.read_all(not_taken))

    def read_test(self, test):
        """Also returns what has to be in **kwargs, after the test has run, for it to have passed."""
        match test:
            case ast.UnaryOp(ast.Not(), inner):
                actions, condition = self.read_test(inner)
                return actions, negated(condition)
            case ast.Compare(left, [operator], right) if type(operator) in OPPOSITES:
                actions, condition = self.read_test(ast.Compare(left, [OPPOSITES[type(operator)]()], right))
                return actions, negated(condition)
            case ast.BoolOp(operator, operands):
                parts = [self.read_test(each) for each in operands]
                actions = short_circuit(test, parts[:-1], parts[-1][0])
                conditions = [condition for _, condition in parts]
                if changes_kwargs(actions) or all(each == Condition.unseen for each in conditions):
                    return actions, Condition.unseen
                return actions, (Condition.all_of if isinstance(operator, ast.And) else Condition.any_of)(conditions)
            case ast.Name() if self.is_kwargs(test):
                return [], Condition.has(None)
        return self.read(test), self.condition(test)

    def condition(self, test):
        match test:
            case ast.Compare(key, [ast.In()], [ast.Call(ast.Attribute(owner, "keys")) | owner]) if (
                self.is_kwargs(owner) and is_key(key)
            ):
                return Condition.has(key.value)
            case ast.Call(ast.Name(Familiar.len), [whole]) if self.is_kwargs(whole):
                return Condition.has(None)
            case ast.Compare(ast.Call(ast.Name(Familiar.len)) as size, [ast.Gt()], [ast.Constant(0)]):
                return self.condition(size)
            case ast.Compare(ast.Call(ast.Name(Familiar.len)) as size, [ast.Eq()], [ast.Constant(0)]):
                return negated(self.condition(size))
            case ast.Compare(value, [ast.Is()], [ast.Constant(None)]):
                return self.condition_on_value(value, lambda default: default is None)
            case ast.Compare(value, [ast.Eq()], [ast.Constant(other)]):
                return self.condition_on_value(value, lambda default: default == other)
        return self.condition_on_value(test, bool)

    def condition_on_value(self, node, passes):
        """The value of kwargs.get(…) is only known if the keyword isn't there."""
        match node:
            case ast.Call(ast.Attribute(owner, "get"), [key] | [key, ast.Constant()] as args) if (
                self.is_kwargs(owner) and is_key(key)
            ):
                if passes(args[1].value if args[1:] else None):
                    return Condition.any_of([Condition.lacks(key.value), Condition.unseen])
                return Condition.all_of([Condition.has(key.value), Condition.unseen])
        return Condition.unseen

    def read_cases(self, cases):
        branches = [Branch(case.pattern.lineno, True, self.read_all([case.guard, *case.body])) for case in cases]
        last = cases[-1]
        if last.guard or not (isinstance(last.pattern, ast.MatchAs) and last.pattern.pattern is None):
            branches.append(Branch(last.pattern.lineno, False, []))
        return choose(branches)

    def read_loop(self, node):
        start = [] if isinstance(node, ast.While) else self.read(node.iter)
        calls, edits = self.calls, self.edits
        body = self.read_all([node.test if isinstance(node, ast.While) else node.target, *node.body])
        self.note_bases_in(node, Obscurity.call_in_loop)
        if self.edits > edits:
            start.append(Action.lose_track)
        if self.calls > calls:
            self.obscure(node, Obscurity.call_in_loop)
        else:
            body = either(node, body, [])

        # The `else` is only sure to run if nothing breaks out.
        otherwise = self.read_all(node.orelse)
        may_break = any(isinstance(inner, ast.Break) for inner in ast.walk(node))
        return start + body + (either(node.orelse[0], otherwise, []) if otherwise and may_break else otherwise)

    def read_finally(self, node):
        risks = self.risks
        actions = self.read_try(node)
        may_miss_call, may_miss_edit = self.risks_at_call > risks, self.risks_at_edit > risks
        calls = self.calls
        cleanup = self.read_all(node.finalbody)

        # With the block half done, a return here swallows the exception, and a call gets other keywords.
        is_survived = may_reach(cleanup, Action.leave)
        if (may_miss_call and is_survived) or (may_miss_edit and self.calls > calls):
            self.obscure(node, Obscurity.call_in_try)
        actions = rewritten(actions, caught) if is_survived else actions
        return [Action.clean_up(actions, cleanup)] if cleanup else actions

    def read_try(self, node):
        calls, edits, risks = self.calls, self.edits, self.risks
        body = self.read_all(node.body)
        calls_in_body, edits_in_body = self.calls, self.edits
        may_miss_call, may_miss_edit = self.risks_at_call > risks, self.risks_at_edit > risks
        handlers = [Branch(handler.lineno, True, self.read_all(handler.body)) for handler in node.handlers]
        handlers_call, handlers_edit = self.calls > calls_in_body, self.edits > edits_in_body
        otherwise = self.read_all(node.orelse)
        if not handlers:
            return body
        if (calls_in_body, edits_in_body) == (calls, edits):
            return choose([Branch(handlers[0].line, False, body + otherwise), *handlers])

        # The block could stop anywhere, so it's followed to its end, and what that may miss is noted.
        if not may_fall_through(body):
            body, otherwise = body[:-1], body[-1:]
        is_survived = any(map(carries_on, handlers))
        may_miss_handler = may_reach(body, Action.throw) or (
            may_reach(body, Action.leave) and any(may_fall_through(handler.actions) for handler in handlers)
        )
        expects_no_method = calls_in_body > calls and any(
            catches(each, Familiar.AttributeError) for each in node.handlers
        )
        if handlers_call or expects_no_method or (is_survived and (may_miss_call or may_miss_handler)):
            self.obscure(node, Obscurity.call_in_try)
        forgives = is_survived and any(
            each.type is None or catches(each, Familiar.KeyError, Familiar.LookupError, Familiar.Exception)
            for each in node.handlers
        )
        body = rewritten(body, forgiven) if forgives else body
        body = rewritten(body, caught) if is_survived else body
        if handlers_edit:
            body.append(Action.lose_track)
        elif may_miss_edit:
            handlers = [
                each._replace(actions=[Action.lose_track, *each.actions]) if carries_on(each) else each
                for each in handlers
            ]
        if handlers_call:
            return body + otherwise
        return body + choose([Branch(handlers[0].line, False, otherwise), *handlers])

    def read_nested(self, node):
        """Reads code that may run any number of times, or later."""
        calls, edits = self.calls, self.edits
        self.read_all(ast.iter_child_nodes(node))
        self.note_bases_in(node, Obscurity.nested_call)
        if self.calls > calls:
            self.obscure(node, Obscurity.nested_call)
        return [Action.lose_track] if self.edits > edits else []

    def is_kwargs(self, node):
        return is_name(node, self.kwargs)

    def read_kwargs_use(self, node):
        """Returns None if the node doesn't use **kwargs directly."""
        match node:
            case ast.Call(ast.Attribute(owner, method), args, keywords) if self.is_kwargs(owner):
                return self.read_all(args + keywords) + self.kwargs_method(method, args, keywords)
            case ast.Subscript(owner, key, context) if self.is_kwargs(owner) and is_key(key):
                if isinstance(context, ast.Store):
                    return self.edit(Action.put(key.value))
                return self.edit(Action.look_up(Lookup(key.value, True, isinstance(context, ast.Del))))
            case ast.AugAssign(ast.Subscript(owner, key), _, value) if self.is_kwargs(owner) and is_key(key):
                return self.edit(Action.look_up(Lookup(key.value, True, False))) + self.read(value)
            case ast.Compare(key, [ast.In() | ast.NotIn()], [ast.Call(ast.Attribute(owner, "keys")) | owner]) if (
                self.is_kwargs(owner) and is_key(key)
            ):
                return self.peek(key.value)
            case ast.Call(ast.Name(Familiar.len), [whole]) if self.is_kwargs(whole):
                return []
            case (
                ast.keyword(None, whole)
                | ast.FormattedValue(whole)
                | ast.Call(ast.Name(Familiar.dict | Familiar.list | Familiar.sorted | Familiar.repr), [whole], [])
            ) if self.is_kwargs(whole):
                return self.peek(None)
            case ast.Name() if self.is_kwargs(node):
                return self.edit(Action.lose_track)
        return None

    def kwargs_method(self, method, args, keywords):
        match method, args:
            case "pop", [key, *default] if is_key(key):
                return self.edit(Action.look_up(Lookup(key.value, not default, True)))
            case "setdefault", [key, *_] if is_key(key):
                return self.edit(Action.put_default(key.value))
            case "get", [key, *_] if is_key(key):
                return self.peek(key.value)
            case "get" | "items" | "keys" | "values" | "copy", _:
                return self.peek(None)
            case "update", [] | [ast.Dict()]:
                keys = (args[0].keys if args else []) + [ast.Constant(keyword.arg) for keyword in keywords]
                if all(map(is_key, keys)):
                    return [action for key in keys for action in self.edit(Action.put(key.value))]
        return self.edit(Action.lose_track)

    def read_parent_use(self, node):
        """Returns None if the node doesn't use a parent's method, or one of self's, directly."""
        match node:
            case ast.Call(ast.Attribute(owner, name), args) if is_super(owner):
                self.parent_uses.append(ParentUse(name, None))
                if name == self.name and (target := self.super_target(owner)) is not None:
                    if target == Target.next and self.is_given_slots:
                        self.obscure(node, Obscurity.stale_class)

                    # __new__ is static, so the class is passed by hand.
                    if name == "__new__" and not (args and is_name(args[0], self.receiver)):
                        self.obscure(node, Obscurity.other_class)
                    return self.parent_call(node, target, args[1:] if name == "__new__" else args)
            case ast.Call(ast.Attribute(owner, name), [first, *args]) if (
                is_name(first, self.receiver) and not is_name(owner, self.receiver)
                and not is_super(owner, RENAMED_SUPER)
            ):
                self.parent_uses.append(ParentUse(name, self.reference(owner)))
                if name != self.name:
                    self.helpers.append(name)
                elif not is_class_method(self.function):
                    return self.parent_call(node, Target.named(self.reference(owner)), args)
            case ast.Call(ast.Name(Familiar.getattr), [owner, name, *default]) if (
                dotted_path(owner) and is_key(name)
            ):
                return self.read_all([ast.Attribute(owner, name.value, ast.Load(), lineno=node.lineno), *default])
            case ast.Attribute(owner, name) if is_super(owner) or is_name(owner, self.receiver):
                if is_super(owner):
                    self.mention(name, None)
                if name != self.name:
                    self.helpers.append(name)
                else:
                    self.obscure(node, Obscurity.indirect_super if is_super(owner) else Obscurity.calls_itself)
                return []
            case ast.Attribute(owner, self.name | "__init__" as name) if dotted_path(owner):
                reference = self.reference(owner)
                self.mention(name, reference)
                if name == self.name:
                    self.obscure(node, Obscurity.mention(reference))
            case ast.Attribute(owner, name) if is_super(owner, RENAMED_SUPER):
                self.parent_uses += [ParentUse(name, None), ParentUse(self.name, None)]
                self.obscure(node, Obscurity.indirect_super)
                return self.read_all(owner.args)
            case ast.Name(name) if name in SUPERS:
                self.parent_uses.append(ParentUse(None, None))
                self.obscure(node, Obscurity.indirect_super)
        return None

    def super_target(self, node):
        own_class = [self.receiver, "__class__"]
        match node.args:
            case []:
                return Target.next
            case [ast.Call(ast.Name(Familiar.type), [ast.Name(self.receiver)]), ast.Name(self.receiver)]:
                return Target.after_own_type
            case [start, ast.Name(self.receiver)] if dotted_path(start) in ([self.receiver], own_class):
                return Target.after_own_type
            case [start, ast.Name(self.receiver)]:
                return Target.after(self.reference(start))
        return None

    def parent_call(self, node, target, args):
        actions, positional, keywords = [], 0, []
        passes_args = passes_kwargs = is_open = False
        for arg in args:
            if not isinstance(arg, ast.Starred):
                positional += 1
            elif is_name(arg.value, self.args) and not passes_args:
                passes_args = True
            else:
                is_open = True
            actions += self.read(arg)

        for keyword in node.keywords:
            if keyword.arg is None and self.is_kwargs(keyword.value) and not passes_kwargs:
                passes_kwargs = True
                continue
            later = self.read(keyword)
            actions += later

            # An edit after **kwargs was unpacked comes too late for this call.
            is_open |= keyword.arg is None or (passes_kwargs and not only_peeks(later))
            if keyword.arg is not None:
                keywords.append(keyword.arg)

        self.calls += 1
        self.risks_at_call = self.risks
        call = Call(
            node.lineno, target, positional, keywords, passes_args, passes_kwargs, is_open,
            self.handlings.get(node, Handling.starts(Kind.plain)), is_caught=False,
        )
        return actions + [Action.call(call)]
