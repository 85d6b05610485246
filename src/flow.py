"""Boils a method down to its calls to parents and its uses of **kwargs. See methods.stet."""
import ast

from stet import Action, Call, Lookup, Method, Obscurity, Parameter, ParentUse, Passing, Signature, Target


def dotted_path(node):
    """Returns the parts of a name such as a.b.c, or no parts for any other expression."""
    attributes = []
    while isinstance(node, ast.Attribute):
        attributes.append(node.attr)
        node = node.value
    return [node.id, *reversed(attributes)] if isinstance(node, ast.Name) else []


def is_name(node, name):
    return isinstance(node, ast.Name) and node.id == name


def is_super(node):
    return isinstance(node, ast.Call) and is_name(node.func, "super")


def is_key(node):
    return isinstance(node, ast.Constant) and isinstance(node.value, str) and node.value.isprintable()


def is_placeholder(statement):
    match statement:
        case ast.Raise(ast.Call(error) | error):
            return is_name(error, "NotImplementedError")
        case ast.Pass() | ast.Expr(ast.Constant()):
            return True
    return False


def signature(args):
    positional = [(each.arg, Passing.by_position) for each in args.posonlyargs]
    positional += [(each.arg, Passing.either) for each in args.args]
    required = len(positional) - len(args.defaults)
    parameters = [Parameter(name, passing, index < required) for index, (name, passing) in enumerate(positional)]
    for each, default in zip(args.kwonlyargs, args.kw_defaults):
        parameters.append(Parameter(each.arg, Passing.by_keyword, default is None))
    return Signature(parameters[1:], args.vararg is not None, args.kwarg is not None)


class MethodReader:
    """Each `read` function returns the actions of some code, in the order that they'd run."""

    def __init__(self, function, reference, rebound_names):
        self.function = function
        self.reference = reference
        self.name = function.name
        args = function.args
        self.receiver = (args.posonlyargs + args.args)[0].arg
        self.args = args.vararg.arg if args.vararg and args.vararg.arg not in rebound_names else None
        self.kwargs = args.kwarg.arg if args.kwarg else None
        self.obscurities, self.parent_uses, self.helpers, self.peeks = [], [], [], []
        self.reads_all_kwargs = False

        # These count what has been read so far, to tell what a piece of code contains.
        self.calls = self.edits = 0

    def method(self, decorators):
        body = self.function.body
        actions = self.read_all(body)
        return Method(
            signature(self.function.args), decorators, actions, self.obscurities, self.parent_uses,
            list(dict.fromkeys(self.helpers)), list(dict.fromkeys(self.peeks)), self.reads_all_kwargs,
            all(map(is_placeholder, body)),
        )

    def obscure(self, node, obscurity):
        self.obscurities.append((node.lineno, obscurity))

    def edit(self, action):
        self.edits += 1
        return [action]

    def read_all(self, nodes):
        return [action for node in nodes if node is not None for action in self.read(node)]

    def read(self, node):
        for reader in (self.read_kwargs_use, self.read_parent_use, self.read_control):
            if (actions := reader(node)) is not None:
                return actions
        return self.read_all(ast.iter_child_nodes(node))

    def read_control(self, node):
        """Returns None if the node just runs its parts in order."""
        match node:
            case ast.Assign(targets, value):
                return self.read_all([value, *targets])
            case ast.ClassDef():
                # Its methods have parents of their own.
                return self.read_all(each for each in ast.walk(node) if is_name(each, self.kwargs))
            case ast.FunctionDef() | ast.AsyncFunctionDef() | ast.Lambda():
                return self.read_nested(node)
            case ast.ListComp() | ast.SetComp() | ast.DictComp() | ast.GeneratorExp():
                return self.read_nested(node)
            case ast.If() | ast.IfExp() | ast.BoolOp() | ast.Match() | ast.For() | ast.While() | ast.Try():
                return self.read_nested(node)
        return None

    def read_nested(self, node):
        """Reads code that may run any number of times, or later."""
        calls, edits = self.calls, self.edits
        self.read_all(ast.iter_child_nodes(node))
        if self.calls > calls:
            self.obscure(node, Obscurity.nested_call)
        return [Action.lose_track] if self.edits > edits else []

    def is_kwargs(self, node):
        return is_name(node, self.kwargs)

    def read_kwargs_use(self, node):
        """Returns None if the node doesn't use **kwargs directly."""
        match node:
            case ast.Call(ast.Attribute(owner, method), args, keywords) if self.is_kwargs(owner):
                return self.read_all(args + keywords) + self.kwargs_method(method, args, keywords)
            case ast.Subscript(owner, key, context) if self.is_kwargs(owner) and is_key(key):
                if isinstance(context, ast.Store):
                    return self.edit(Action.put(key.value))
                return self.edit(Action.look_up(Lookup(key.value, True, isinstance(context, ast.Del))))
            case ast.AugAssign(ast.Subscript(owner, key), _, value) if self.is_kwargs(owner) and is_key(key):
                return self.edit(Action.look_up(Lookup(key.value, True, False))) + self.read(value)
            case ast.Compare(key, [ast.In() | ast.NotIn()], [owner]) if self.is_kwargs(owner) and is_key(key):
                self.peeks.append(key.value)
                return []
            case ast.keyword(None, whole) | ast.FormattedValue(whole) | ast.Call(
                ast.Name("len" | "dict" | "list" | "sorted" | "repr"), [whole], []
            ) if self.is_kwargs(whole):
                self.reads_all_kwargs = True
                return []
            case ast.Name() if self.is_kwargs(node):
                return self.edit(Action.lose_track)
        return None

    def kwargs_method(self, method, args, keywords):
        match method, args:
            case "pop", [key, *default] if is_key(key):
                return self.edit(Action.look_up(Lookup(key.value, not default, True)))
            case "setdefault", [key, *_] if is_key(key):
                return self.edit(Action.put_default(key.value))
            case "get", [key, *_] if is_key(key):
                self.peeks.append(key.value)
                return []
            case "get" | "items" | "keys" | "values" | "copy", _:
                self.reads_all_kwargs = True
                return []
            case "update", [] | [ast.Dict()]:
                keys = (args[0].keys if args else []) + [ast.Constant(keyword.arg) for keyword in keywords]
                if all(map(is_key, keys)):
                    return [action for key in keys for action in self.edit(Action.put(key.value))]
        return self.edit(Action.lose_track)

    def read_parent_use(self, node):
        """Returns None if the node doesn't use a parent's method, or one of self's, directly."""
        match node:
            case ast.Expr(ast.Call(ast.Attribute(owner, self.name))) if is_super(owner):
                if isinstance(self.function, ast.AsyncFunctionDef):
                    self.obscure(node, Obscurity.not_awaited)
            case ast.Call(ast.Attribute(owner, name), args) if is_super(owner):
                self.parent_uses.append(ParentUse(name, None))
                if name == self.name and (target := self.super_target(owner)) is not None:
                    # __new__ is static, so the class is passed by hand.
                    return self.parent_call(node, target, args[1:] if name == "__new__" else args)
            case ast.Call(ast.Attribute(owner, name), [first, *args]) if (
                is_name(first, self.receiver) and not is_name(owner, self.receiver)
            ):
                self.parent_uses.append(ParentUse(name, self.reference(owner)))
                if name == self.name:
                    return self.parent_call(node, Target.named(self.reference(owner)), args)
                self.helpers.append(name)
            case ast.Attribute(owner, name) if is_super(owner) or is_name(owner, self.receiver):
                if name != self.name:
                    self.helpers.append(name)
                else:
                    self.obscure(node, Obscurity.indirect_super if is_super(owner) else Obscurity.calls_itself)
                return []
            case ast.Attribute(owner, self.name) if dotted_path(owner):
                self.obscure(node, Obscurity.mention(self.reference(owner)))
            case ast.Name("super"):
                self.parent_uses.append(ParentUse(None, None))
                self.obscure(node, Obscurity.indirect_super)
        return None

    def super_target(self, node):
        match node.args:
            case []:
                return Target.next
            case [ast.Call(ast.Name("type"), [ast.Name(self.receiver)]), ast.Name(self.receiver)]:
                return Target.after_own_type
            case [ast.Attribute(ast.Name(self.receiver), "__class__") | ast.Name(self.receiver), ast.Name(self.receiver)]:
                return Target.after_own_type
            case [start, ast.Name(self.receiver)]:
                return Target.after(self.reference(start))
        return None

    def parent_call(self, node, target, args):
        actions, positional, keywords = [], 0, []
        passes_args = passes_kwargs = is_open = False
        for arg in args:
            if not isinstance(arg, ast.Starred):
                positional += 1
            elif is_name(arg.value, self.args) and not passes_args:
                passes_args = True
            else:
                is_open = True
            actions += self.read(arg)

        for keyword in node.keywords:
            if keyword.arg is None and self.is_kwargs(keyword.value) and not passes_kwargs:
                passes_kwargs = True
                continue
            later = self.read(keyword)
            actions += later

            # An edit after **kwargs was unpacked comes too late for this call.
            is_open |= keyword.arg is None or (passes_kwargs and bool(later))
            if keyword.arg is not None:
                keywords.append(keyword.arg)

        self.calls += 1
        call = Call(node.lineno, target, positional, keywords, passes_args, passes_kwargs, is_open)
        return actions + [Action.call(call)]
