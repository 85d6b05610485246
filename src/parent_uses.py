"""Reads a method's calls to its parents, and notes each use of one that can't be followed."""
import ast
import functools

from aliases import RENAMED_SUPER, Familiar
from base_loops import BASE_LISTS, holders_in, methods_reached
from definitions import is_class_method, is_property
from nodes import dotted_path, is_key, is_name, kwargs_name
from pieces import NOTHING, doing
from stet import Action, Call, Handling, Kind, Obscurity, ParentUse, Target

SUPERS = ("super", RENAMED_SUPER)

# The kinds of node that ParentReader reads.
PARENT_USES = (ast.Call, ast.Attribute, ast.Name)

# Each of these iterates its argument.
COLLECTORS = (Familiar.dict, Familiar.list, Familiar.set, Familiar.sorted, Familiar.tuple)


def is_super(node, spelling="super"):
    return isinstance(node, ast.Call) and is_name(node.func, spelling)


def handlings_in(function, kind):
    """Returns what's done with each value that the function awaits, iterates or returns."""
    handlings = {}
    for node in ast.walk(function):
        match node:
            case ast.Await(value):
                handlings[value] = Handling.starts(Kind.coroutine)
            case ast.AsyncFor(iter=value):
                handlings[value] = Handling.starts(Kind.async_generator)
            case ast.For(iter=value) | ast.YieldFrom(value) | ast.Starred(value):
                handlings[value] = Handling.starts(Kind.generator)
            case ast.Call(ast.Name(name), [value]) if name in COLLECTORS:
                handlings[value] = Handling.starts(Kind.generator)
            case ast.Return(value) if kind == Kind.plain:
                handlings[value] = Handling.returns
    return handlings


class ParentReader:
    """See Method in methods.stet for the lists that this fills."""

    def __init__(self, function, kind, setting):
        self.function = function
        self.kind = kind
        self.reference = setting.reference
        self.is_given_slots = setting.is_given_slots
        self.name = function.name
        args = function.args
        self.receiver = (args.posonlyargs + args.args)[0].arg
        self.args = args.vararg.arg if args.vararg and args.vararg.arg not in setting.rebound_names else None
        self.kwargs = kwargs_name(function)
        self.obscurities, self.parent_uses, self.mentions, self.helpers = [], [], [], []
        self.has_seen_bases = False

    @functools.cached_property
    def handlings(self):
        return handlings_in(self.function, self.kind)

    @functools.cached_property
    def base_holders(self):
        return holders_in(self.function)

    def obscure(self, node, obscurity):
        self.obscurities.append((node.lineno, obscurity))

    def mention(self, name, owner):
        # A property that reads its parent's isn't a chain of methods.
        if name == "__init__" or (name == self.name and not is_property(self.function)):
            self.mentions.append(ParentUse(name, owner))

    def note_bases_in(self, loop, obscurity):
        if not self.has_seen_bases or is_property(self.function):
            return
        for name in dict.fromkeys(methods_reached(loop, self.base_holders, self.name, self.receiver)):
            self.mentions.append(ParentUse(name, None))
            if name == self.name:
                self.obscure(loop, obscurity)

    def read(self, node, read_all):
        """Returns None unless the node uses a parent's method or one of self's. `read_all` reads the code inside it."""
        if isinstance(node, ast.Attribute) and node.attr in BASE_LISTS:
            self.has_seen_bases = True
        match node:
            case ast.Call(ast.Attribute(owner, name), args) if is_super(owner):
                self.parent_uses.append(ParentUse(name, None))
                if name == self.name and (target := self.super_target(owner)) is not None:
                    if target == Target.next and self.is_given_slots:
                        self.obscure(node, Obscurity.stale_class)

                    # __new__ is static, so the class is passed by hand.
                    if name == "__new__" and not (args and is_name(args[0], self.receiver)):
                        self.obscure(node, Obscurity.other_class)
                    return self.parent_call(node, target, args[1:] if name == "__new__" else args, read_all)
            case ast.Call(ast.Attribute(owner, name), [first, *args]) if (
                is_name(first, self.receiver) and not is_name(owner, self.receiver)
                and not is_super(owner, RENAMED_SUPER)
            ):
                self.parent_uses.append(ParentUse(name, self.reference(owner)))
                if name != self.name:
                    self.helpers.append(name)
                elif not is_class_method(self.function):
                    return self.parent_call(node, Target.named(self.reference(owner)), args, read_all)
            case ast.Call(ast.Name(Familiar.getattr), [owner, name, *default]) if (
                dotted_path(owner) and is_key(name)
            ):
                return read_all([ast.Attribute(owner, name.value, ast.Load(), lineno=node.lineno), *default])
            case ast.Attribute(owner, name) if is_super(owner) or is_name(owner, self.receiver):
                if is_super(owner):
                    self.mention(name, None)
                if name != self.name:
                    self.helpers.append(name)
                else:
                    self.obscure(node, Obscurity.indirect_super if is_super(owner) else Obscurity.calls_itself)
                return NOTHING
            case ast.Attribute(owner, self.name | "__init__" as name) if dotted_path(owner):
                reference = self.reference(owner)
                self.mention(name, reference)
                if name == self.name:
                    self.obscure(node, Obscurity.mention(reference))
            case ast.Attribute(owner, name) if is_super(owner, RENAMED_SUPER):
                self.parent_uses += [ParentUse(name, None), ParentUse(self.name, None)]
                self.obscure(node, Obscurity.indirect_super)
                return read_all(owner.args)
            case ast.Name(name) if name in SUPERS:
                self.parent_uses.append(ParentUse(None, None))
                self.obscure(node, Obscurity.indirect_super)
        return None

    def super_target(self, node):
        own_class = [self.receiver, "__class__"]
        match node.args:
            case []:
                return Target.next
            case [ast.Call(ast.Name(Familiar.type), [ast.Name(self.receiver)]), ast.Name(self.receiver)]:
                return Target.after_own_type
            case [start, ast.Name(self.receiver)] if dotted_path(start) in ([self.receiver], own_class):
                return Target.after_own_type
            case [start, ast.Name(self.receiver)]:
                return Target.after(self.reference(start))
        return None

    def parent_call(self, node, target, args, read_all):
        arguments, positional, keywords = NOTHING, 0, []
        passes_args = passes_kwargs = is_open = False
        for arg in args:
            if not isinstance(arg, ast.Starred):
                positional += 1
            elif is_name(arg.value, self.args) and not passes_args:
                passes_args = True
            else:
                is_open = True
            arguments += read_all([arg])

        for keyword in node.keywords:
            if keyword.arg is None and is_name(keyword.value, self.kwargs) and not passes_kwargs:
                passes_kwargs = True
                continue
            later = read_all([keyword])
            arguments += later

            # An edit after **kwargs was unpacked comes too late for this call.
            is_open |= keyword.arg is None or (passes_kwargs and bool(later.actions))
            if keyword.arg is not None:
                keywords.append(keyword.arg)

        call = Call(
            node.lineno, target, positional, keywords, passes_args, passes_kwargs, is_open,
            self.handlings.get(node, Handling.starts(Kind.plain)), is_caught=False,
        )
        return arguments + doing(Action.call(call), calls=True)
