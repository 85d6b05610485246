"""Boils a method down to its calls to parents and its uses of **kwargs. See methods.stet."""
import ast
import functools

import peeks
from actions import MAX_DEPTH, choose, depth, without_last_returns
from aliases import RENAMED_SUPER, Familiar
from base_loops import BASE_LISTS, holders_in, methods_reached
from conditions import condition_of, joined_test, plain_test, short_circuit
from definitions import is_class_method, is_placeholder, is_property, kind_of, making_in, signature
from handlers import arrange_finally, arrange_try, as_try, finally_hides_call, is_suppress, try_hides_call
from nodes import dotted_path, is_key, is_name
from pieces import JUMP, LEAVE, LOSE_TRACK, MAY_RAISE, NOTHING, THROW, branching, combined, doing, in_turn, perhaps
from stet import Action, Branch, Call, Condition, Handling, Kind, Lookup, Method, Obscurity, ParentUse, Target

LEAVES = (ast.Constant, ast.expr_context, ast.operator, ast.cmpop)

# Any other node that isn't a leaf is taken to be able to raise an exception.
NEVER_RAISE = (ast.Name, ast.keyword, ast.Starred)

SUPERS = ("super", RENAMED_SUPER)

# Each of these iterates its argument.
COLLECTORS = (Familiar.dict, Familiar.list, Familiar.set, Familiar.sorted, Familiar.tuple)

OPPOSITES = {ast.NotIn: ast.In, ast.IsNot: ast.Is, ast.NotEq: ast.Eq}


def is_super(node, spelling="super"):
    return isinstance(node, ast.Call) and is_name(node.func, spelling)


def handlings_in(function, kind):
    """Returns what's done with each value that the function awaits, iterates or returns."""
    handlings = {}
    for node in ast.walk(function):
        match node:
            case ast.Await(value):
                handlings[value] = Handling.starts(Kind.coroutine)
            case ast.AsyncFor(iter=value):
                handlings[value] = Handling.starts(Kind.async_generator)
            case ast.For(iter=value) | ast.YieldFrom(value) | ast.Starred(value):
                handlings[value] = Handling.starts(Kind.generator)
            case ast.Call(ast.Name(name), [value]) if name in COLLECTORS:
                handlings[value] = Handling.starts(Kind.generator)
            case ast.Return(value) if kind == Kind.plain:
                handlings[value] = Handling.returns
    return handlings


def block_of(statements, pieces):
    rest = NOTHING
    for statement, piece in reversed(list(zip(statements, pieces))):
        rest = piece + (peeks.after_jump(statement, rest) if piece.jumps else rest)
    return rest


def arrange_cases(cases, *pieces):
    branches = [Branch(case.pattern.lineno, True, piece.actions) for case, piece in zip(cases, pieces)]
    last = cases[-1]
    if last.guard or not (isinstance(last.pattern, ast.MatchAs) and last.pattern.pattern is None):
        branches.append(Branch(last.pattern.lineno, False, []))
    return choose(branches)


def editing(action):
    return doing(action, edits=True)


class MethodReader:
    """Each `read` function returns the Piece for some code."""

    def __init__(self, function, reference, rebound_names, is_given_slots):
        self.function = function
        self.reference = reference
        self.is_given_slots = is_given_slots
        self.name = function.name
        self.kind = kind_of(function)
        args = function.args
        self.receiver = (args.posonlyargs + args.args)[0].arg
        self.args = args.vararg.arg if args.vararg and args.vararg.arg not in rebound_names else None
        self.kwargs = args.kwarg.arg if args.kwarg else None
        self.obscurities, self.parent_uses, self.mentions, self.helpers = [], [], [], []
        self.peeked = []
        self.has_seen_bases = False

    @functools.cached_property
    def handlings(self):
        return handlings_in(self.function, self.kind)

    @functools.cached_property
    def base_holders(self):
        return holders_in(self.function)

    def method(self, decorators, says_replaces):
        body = self.read_block(self.function.body)
        actions = without_last_returns(body.actions)
        if depth(actions) > MAX_DEPTH:
            self.obscure(self.function, Obscurity.too_deep)
            actions = [Action.lose_track]
        return Method(
            kind=self.kind,
            signature=signature(self.function.args),
            decorators=decorators,
            actions=actions,
            actions_with_peeks=peeks.actions_with_peeks(self.function, body, actions) if self.peeked else [],
            obscurities=self.obscurities,
            parent_uses=self.parent_uses,
            mentions=self.mentions,
            helpers=list(dict.fromkeys(self.helpers)),
            peeks=[each for each in dict.fromkeys(self.peeked) if each is not None],
            reads_all_kwargs=None in self.peeked,
            is_empty=all(map(is_placeholder, self.function.body)),
            says_replaces=says_replaces,
            making=making_in(self.function) if self.name == "__new__" else None,
        )

    def obscure(self, node, obscurity):
        self.obscurities.append((node.lineno, obscurity))

    def mention(self, name, owner):
        # A property that reads its parent's isn't a chain of methods.
        if name == "__init__" or (name == self.name and not is_property(self.function)):
            self.mentions.append(ParentUse(name, owner))

    def note_bases_in(self, loop, obscurity):
        if not self.has_seen_bases or is_property(self.function):
            return
        for name in dict.fromkeys(methods_reached(loop, self.base_holders, self.name, self.receiver)):
            self.mentions.append(ParentUse(name, None))
            if name == self.name:
                self.obscure(loop, obscurity)

    def peek(self, keyword):
        self.peeked.append(keyword)
        return peeks.peek_at(keyword)

    def read_all(self, nodes):
        return in_turn([self.read(node) for node in nodes if node is not None])

    def read_block(self, statements):
        return block_of(statements, [self.read(each) for each in statements])

    def read(self, node):
        # Most nodes are leaves that can't matter.
        if isinstance(node, ast.Name) and node.id not in (*SUPERS, self.kwargs) or isinstance(node, LEAVES):
            return NOTHING
        if isinstance(node, ast.Attribute) and node.attr in BASE_LISTS:
            self.has_seen_bases = True
        piece = (
            self.read_kwargs_use(node) or self.read_parent_use(node) or self.read_control(node)
            or self.read_all(ast.iter_child_nodes(node))
        )
        return piece if isinstance(node, NEVER_RAISE) else piece + MAY_RAISE

    def read_control(self, node):
        """Returns None if the node just runs its parts in order."""
        match node:
            case ast.Assign(targets, value):
                return self.read_all([value, *targets])
            case ast.ClassDef():
                # Its methods have parents of their own.
                return self.read_all(each for each in ast.walk(node) if is_name(each, self.kwargs))
            case ast.FunctionDef() | ast.AsyncFunctionDef() | ast.Lambda():
                return self.read_nested(node)
            case ast.ListComp() | ast.SetComp() | ast.DictComp() | ast.GeneratorExp():
                return self.read_nested(node)
            case ast.Return(value):
                return self.read_all([value]) + LEAVE
            case ast.Raise(error, cause):
                return self.read_all([error, cause]) + THROW
            case ast.Break() | ast.Continue():
                return JUMP
            case ast.If(test, body, otherwise):
                return self.read_if(test, body, otherwise)
            case ast.IfExp(test, body, otherwise):
                return self.read_if(test, [body], [otherwise])
            case ast.Assert(test, message):
                return self.read_if(test, [], [ast.Raise(message, None)])
            case ast.BoolOp(_, [*tests, last]):
                return short_circuit(node, [self.read_test(each) for each in tests], self.read(last))
            case ast.Match(subject, cases):
                return self.read(subject) + self.read_cases(cases)
            case ast.For() | ast.AsyncFor() | ast.While():
                return self.read_loop(node)
            case ast.Try() | ast.TryStar():
                return self.read_finally(node)
            case ast.With(items) if any(map(is_suppress, items)):
                return self.read_block(as_try(node))
            case ast.With(items, body) | ast.AsyncWith(items, body):
                return self.read_block([*items, *body])
        return None

    def read_if(self, node, body, otherwise):
        test = self.read_test(node)
        taken = test.peeks_if_passed + self.read_block(body)
        not_taken = test.peeks_if_failed + self.read_block(otherwise)
        return test.piece + branching(test.condition, node, taken, not_taken)

    def read_test(self, node):
        match node:
            case ast.UnaryOp(ast.Not(), inner):
                return self.read_test(inner).opposite()
            case ast.Compare(left, [operator], right) if type(operator) in OPPOSITES:
                return self.read_test(ast.Compare(left, [OPPOSITES[type(operator)]()], right)).opposite()
            case ast.BoolOp(_, operands):
                return joined_test(node, [self.read_test(each) for each in operands])
            case ast.Name() if self.is_kwargs(node):
                return plain_test(NOTHING, Condition.has(None))
        return plain_test(self.read(node), condition_of(node, self.kwargs))

    def read_cases(self, cases):
        tried, pieces = NOTHING, []
        for case in cases:
            guard = self.read_all([case.guard])
            pieces.append(guard + self.read_block(case.body))

            # A guard that fails has still made its peeks.
            tried += perhaps(case.guard, peeks.on_any_path(guard))
        return tried + combined(functools.partial(arrange_cases, cases), *pieces)

    def read_loop(self, node):
        if isinstance(node, ast.While):
            head = self.read(node.test)
            start = peeks.on_every_path(head)  # The test runs at least once.
        else:
            start, head = self.read(node.iter), self.read(node.target)
        body = head + self.read_block(node.body)
        self.note_bases_in(node, Obscurity.call_in_loop)
        if body.edits:
            start += LOSE_TRACK
        if body.calls:
            self.obscure(node, Obscurity.call_in_loop)
        else:
            body = perhaps(node, body)

        # The `else` is only sure to run if nothing breaks out.
        otherwise = self.read_block(node.orelse)
        if node.orelse and any(isinstance(inner, ast.Break) for inner in ast.walk(node)):
            otherwise = perhaps(node.orelse[0], otherwise)
        return (start + body + otherwise)._replace(jumps=False)

    def read_finally(self, node):
        guarded, cleanup = self.read_try(node), self.read_block(node.finalbody)
        if finally_hides_call(guarded, cleanup):
            self.obscure(node, Obscurity.call_in_try)
        return combined(arrange_finally, guarded, cleanup)

    def read_try(self, node):
        statements = [self.read(each) for each in node.body]
        body = block_of(node.body, statements)
        handlers = [self.read_block(each.body) for each in node.handlers]
        otherwise = self.read_block(node.orelse)
        if try_hides_call(node, body, handlers):
            self.obscure(node, Obscurity.call_in_try)
        whole = combined(functools.partial(arrange_try, node), body, *handlers, otherwise) if handlers else body

        # These have been made in the handlers too.
        return peeks.before_any_exception(statements[0]) + whole

    def read_nested(self, node):
        """Reads code that may run any number of times, or later. It's taken to peek where it's written."""
        inner = self.read_all(ast.iter_child_nodes(node))
        self.note_bases_in(node, Obscurity.nested_call)
        if inner.calls:
            self.obscure(node, Obscurity.nested_call)
        unfollowed = inner._replace(actions=[], with_peeks=[])
        return peeks.on_any_path(inner) + unfollowed + (LOSE_TRACK if inner.edits else NOTHING)

    def is_kwargs(self, node):
        return is_name(node, self.kwargs)

    def read_kwargs_use(self, node):
        """Returns None if the node doesn't use **kwargs directly."""
        match node:
            case ast.Call(ast.Attribute(owner, method), args, keywords) if self.is_kwargs(owner):
                return self.read_all(args + keywords) + self.kwargs_method(method, args, keywords)
            case ast.Subscript(owner, key, context) if self.is_kwargs(owner) and is_key(key):
                if isinstance(context, ast.Store):
                    return editing(Action.put(key.value))
                return editing(Action.look_up(Lookup(key.value, True, isinstance(context, ast.Del))))
            case ast.AugAssign(ast.Subscript(owner, key), _, value) if self.is_kwargs(owner) and is_key(key):
                return editing(Action.look_up(Lookup(key.value, True, False))) + self.read(value)
            case ast.Compare(key, [ast.In() | ast.NotIn()], [ast.Call(ast.Attribute(owner, "keys")) | owner]) if (
                self.is_kwargs(owner) and is_key(key)
            ):
                return self.peek(key.value)
            case ast.Call(ast.Name(Familiar.len), [whole]) if self.is_kwargs(whole):
                return NOTHING
            case (
                ast.keyword(None, whole)
                | ast.FormattedValue(whole)
                | ast.Call(ast.Name(Familiar.dict | Familiar.list | Familiar.sorted | Familiar.repr), [whole], [])
            ) if self.is_kwargs(whole):
                return self.peek(None)
            case ast.Name() if self.is_kwargs(node):
                return editing(Action.lose_track)
        return None

    def kwargs_method(self, method, args, keywords):
        match method, args:
            case "pop", [key, *default] if is_key(key):
                return editing(Action.look_up(Lookup(key.value, not default, True)))
            case "setdefault", [key, *_] if is_key(key):
                return editing(Action.put_default(key.value))
            case "get", [key, *_] if is_key(key):
                return self.peek(key.value)
            case "get" | "items" | "keys" | "values" | "copy", _:
                return self.peek(None)
            case "update", [] | [ast.Dict()]:
                keys = (args[0].keys if args else []) + [ast.Constant(keyword.arg) for keyword in keywords]
                if all(map(is_key, keys)):
                    return in_turn(editing(Action.put(key.value)) for key in keys)
        return editing(Action.lose_track)

    def read_parent_use(self, node):
        """Returns None if the node doesn't use a parent's method, or one of self's, directly."""
        match node:
            case ast.Call(ast.Attribute(owner, name), args) if is_super(owner):
                self.parent_uses.append(ParentUse(name, None))
                if name == self.name and (target := self.super_target(owner)) is not None:
                    if target == Target.next and self.is_given_slots:
                        self.obscure(node, Obscurity.stale_class)

                    # __new__ is static, so the class is passed by hand.
                    if name == "__new__" and not (args and is_name(args[0], self.receiver)):
                        self.obscure(node, Obscurity.other_class)
                    return self.parent_call(node, target, args[1:] if name == "__new__" else args)
            case ast.Call(ast.Attribute(owner, name), [first, *args]) if (
                is_name(first, self.receiver) and not is_name(owner, self.receiver)
                and not is_super(owner, RENAMED_SUPER)
            ):
                self.parent_uses.append(ParentUse(name, self.reference(owner)))
                if name != self.name:
                    self.helpers.append(name)
                elif not is_class_method(self.function):
                    return self.parent_call(node, Target.named(self.reference(owner)), args)
            case ast.Call(ast.Name(Familiar.getattr), [owner, name, *default]) if (
                dotted_path(owner) and is_key(name)
            ):
                return self.read_all([ast.Attribute(owner, name.value, ast.Load(), lineno=node.lineno), *default])
            case ast.Attribute(owner, name) if is_super(owner) or is_name(owner, self.receiver):
                if is_super(owner):
                    self.mention(name, None)
                if name != self.name:
                    self.helpers.append(name)
                else:
                    self.obscure(node, Obscurity.indirect_super if is_super(owner) else Obscurity.calls_itself)
                return NOTHING
            case ast.Attribute(owner, self.name | "__init__" as name) if dotted_path(owner):
                reference = self.reference(owner)
                self.mention(name, reference)
                if name == self.name:
                    self.obscure(node, Obscurity.mention(reference))
            case ast.Attribute(owner, name) if is_super(owner, RENAMED_SUPER):
                self.parent_uses += [ParentUse(name, None), ParentUse(self.name, None)]
                self.obscure(node, Obscurity.indirect_super)
                return self.read_all(owner.args)
            case ast.Name(name) if name in SUPERS:
                self.parent_uses.append(ParentUse(None, None))
                self.obscure(node, Obscurity.indirect_super)
        return None

    def super_target(self, node):
        own_class = [self.receiver, "__class__"]
        match node.args:
            case []:
                return Target.next
            case [ast.Call(ast.Name(Familiar.type), [ast.Name(self.receiver)]), ast.Name(self.receiver)]:
                return Target.after_own_type
            case [start, ast.Name(self.receiver)] if dotted_path(start) in ([self.receiver], own_class):
                return Target.after_own_type
            case [start, ast.Name(self.receiver)]:
                return Target.after(self.reference(start))
        return None

    def parent_call(self, node, target, args):
        arguments, positional, keywords = NOTHING, 0, []
        passes_args = passes_kwargs = is_open = False
        for arg in args:
            if not isinstance(arg, ast.Starred):
                positional += 1
            elif is_name(arg.value, self.args) and not passes_args:
                passes_args = True
            else:
                is_open = True
            arguments += self.read(arg)

        for keyword in node.keywords:
            if keyword.arg is None and self.is_kwargs(keyword.value) and not passes_kwargs:
                passes_kwargs = True
                continue
            later = self.read(keyword)
            arguments += later

            # An edit after **kwargs was unpacked comes too late for this call.
            is_open |= keyword.arg is None or (passes_kwargs and bool(later.actions))
            if keyword.arg is not None:
                keywords.append(keyword.arg)

        call = Call(
            node.lineno, target, positional, keywords, passes_args, passes_kwargs, is_open,
            self.handlings.get(node, Handling.starts(Kind.plain)), is_caught=False,
        )
        return arguments + doing(Action.call(call), calls=True)
