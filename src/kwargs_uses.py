"""Reads what a method does to its **kwargs."""
import ast

from aliases import Familiar
from nodes import is_key, is_name
from peeks import peek_at
from pieces import NOTHING, doing, in_turn
from stet import Action, Lookup


def editing(action):
    return doing(action, edits=True)


class KwargsReader:
    def __init__(self, name):
        self.name = name
        self.peeked = []  # The keyword of each peek, which is None for one at all of them.

    def peek(self, keyword):
        self.peeked.append(keyword)
        return peek_at(keyword)

    def is_kwargs(self, node):
        return is_name(node, self.name)

    def read(self, node, read_all):
        """Returns None if the node doesn't use **kwargs directly. `read_all` reads the code inside a use."""
        if self.name is None:
            return None
        match node:
            case ast.Call(ast.Attribute(owner, method), args, keywords) if self.is_kwargs(owner):
                return read_all(args + keywords) + self.method_call(method, args, keywords)
            case ast.Subscript(owner, key, context) if self.is_kwargs(owner) and is_key(key):
                if isinstance(context, ast.Store):
                    return editing(Action.put(key.value))
                return editing(Action.look_up(Lookup(key.value, True, isinstance(context, ast.Del))))
            case ast.AugAssign(ast.Subscript(owner, key), _, value) if self.is_kwargs(owner) and is_key(key):
                return editing(Action.look_up(Lookup(key.value, True, False))) + read_all([value])
            case ast.Compare(key, [ast.In() | ast.NotIn()], [ast.Call(ast.Attribute(owner, "keys")) | owner]) if (
                self.is_kwargs(owner) and is_key(key)
            ):
                return self.peek(key.value)
            case ast.Call(ast.Name(Familiar.len), [whole]) if self.is_kwargs(whole):
                return NOTHING
            case (
                ast.keyword(None, whole)
                | ast.FormattedValue(whole)
                | ast.Call(ast.Name(Familiar.dict | Familiar.list | Familiar.sorted | Familiar.repr), [whole], [])
            ) if self.is_kwargs(whole):
                return self.peek(None)
            case ast.Name() if self.is_kwargs(node):
                return editing(Action.lose_track)
        return None

    def method_call(self, method, args, keywords):
        match method, args:
            case "pop", [key, *default] if is_key(key):
                return editing(Action.look_up(Lookup(key.value, not default, True)))
            case "setdefault", [key, *_] if is_key(key):
                return editing(Action.put_default(key.value))
            case "get", [key, *_] if is_key(key):
                return self.peek(key.value)
            case "get" | "items" | "keys" | "values" | "copy", _:
                return self.peek(None)
            case "update", [] | [ast.Dict()]:
                keys = (args[0].keys if args else []) + [ast.Constant(keyword.arg) for keyword in keywords]
                if all(map(is_key, keys)):
                    return in_turn(editing(Action.put(key.value)) for key in keys)
        return editing(Action.lose_track)
