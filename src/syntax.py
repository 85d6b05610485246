"""The Python side of syntax.stet. It describes a file's scopes and classes, and runs none of it."""
import ast
import builtins
import gc
import sys
import warnings

import stubs
from aliases import restore_spellings, written_name
from comments import has_comment, lines_ending_with_replaces
from definitions import takes_self
from fields import read_dataclass
from flow import Setting, read_method
from nodes import dotted_path
from private_names import bound_name, respell
from stet import Binding, Bound, ClassDef, Exports, Import, Module, Reference, Scope, ScopeKind, Unreadable

# Each `elif` nests one level deeper, and the readers here take a few calls for each level.
sys.setrecursionlimit(5000)
warnings.simplefilter("ignore")

# A syntax tree has many objects and no cycles, so frequent collections only waste time.
gc.set_threshold(100_000)


def parse(source):
    try:
        return ModuleReader().read(source)
    except SyntaxError as error:
        raise Unreadable(error.lineno or None, error.msg.encode(errors="replace").decode()) from None
    except ValueError as error:
        raise Unreadable(None, str(error)) from None
    except (RecursionError, MemoryError):
        raise Unreadable(None, "the code is nested too deeply") from None


def predefined_names():
    return dir(builtins)


def built_ins():
    return stubs.describe()


def standard_modules():
    return sorted(sys.stdlib_module_names)


def literal_exports(tree, source):
    """Returns __all__, if it's set to a list of names and never mentioned again."""
    for statement in tree.body:
        match statement:
            case ast.Assign([ast.Name("__all__")], ast.List(items) | ast.Tuple(items)):
                names = [item.value if isinstance(item, ast.Constant) else None for item in items]
                if all(isinstance(name, str) and name.isidentifier() for name in names):
                    return Exports.listed(names) if source.count(b"__all__") == 1 else None
    return None


def sets_no_slots(statement):
    match statement:
        case ast.Assign([ast.Name("__slots__")], value) | ast.AnnAssign(ast.Name("__slots__"), _, value):
            items = value.elts if isinstance(value, (ast.Tuple, ast.List)) else [value]
            return all(isinstance(each, ast.Constant) and each.value in ("__dict__", "__weakref__") for each in items)
    return False


class ModuleReader:
    def __init__(self):
        self.scopes = []
        self.classes = []
        self.imports = []
        self.position = 0
        self.line = 1
        self.scopes_given_slots = set()
        self.replaces_lines = {}

        # The bindings of each scope, as (its list for the name, its index), in the order made.
        self.made = []

        # For each scope that's partway through a loop, where the outermost one began.
        self.loop_starts = {}

        # The `global` and `nonlocal` statements of each scope.
        self.declarations = {}

    def read(self, source):
        tree = ast.parse(source)
        respell(tree, source)
        restore_spellings(tree)
        self.replaces_lines = lines_ending_with_replaces(source)
        self.read_block(tree.body, self.add_scope(ScopeKind.module, None))
        has_all = "__all__" in self.scopes[0].bindings
        exports = (literal_exports(tree, source) or Exports.computed) if has_all else Exports.public_names
        return Module(self.scopes, self.classes, exports, self.imports)

    def next_position(self):
        self.position += 1
        return self.position

    def add_scope(self, kind, parent):
        self.scopes.append(Scope(kind, parent, {}, [], self.position))
        self.made.append([])
        return len(self.scopes) - 1

    def end_scope(self, scope):
        self.scopes[scope] = self.scopes[scope]._replace(end=self.next_position())
        for declaration in self.declarations.get(scope, []):
            self.scopes[scope].volatile.extend(declaration.names)
            bound = [name for name in declaration.names if name in self.scopes[scope].bindings]
            for owner in [0] if isinstance(declaration, ast.Global) else self.inner_scopes_around(scope):
                self.scopes[owner].volatile.extend(bound)

    def inner_scopes_around(self, scope):
        while (scope := self.scopes[scope].parent) != 0:
            yield scope

    def note_import(self, scope, level, path):
        if scope == 0:
            self.imports.append((self.next_position(), Import(level, path)))

    def bind(self, scope, name, value=Bound.other):
        bindings = self.scopes[scope].bindings.setdefault(name, [])
        self.made[scope].append((bindings, len(bindings)))
        at = self.next_position()
        bindings.append(Binding(value, self.line, at, self.loop_starts.get(scope, at), None))

    def reference(self, node, scope):
        is_subscripted = isinstance(node, ast.Subscript)
        name = node.value if is_subscripted else node
        if path := dotted_path(name):
            path[0] = written_name(name)
        try:
            text = ".".join(path) if path and not is_subscripted else ast.unparse(node)
        except ValueError:  # Some valid literals can't be written back.
            text, path = f"<expression at line {node.lineno}>", []
        return Reference(text, path, is_subscripted, scope, self.next_position())

    def read_block(self, statements, scope):
        for statement in statements:
            self.read_statement(statement, scope)

    def read_optional_block(self, statements, scope):
        """Reads a block that may not run, or may stop partway."""
        first = len(self.made[scope])
        self.read_block(statements, scope)
        end = self.next_position()
        for bindings, index in self.made[scope][first:]:
            bindings[index] = bindings[index]._replace(sure_until=end)
        del self.made[scope][first:]

    def read_statement(self, node, scope):
        self.line = node.lineno
        match node:
            case ast.ClassDef():
                self.read_class(node, scope)
            case ast.FunctionDef() | ast.AsyncFunctionDef():
                self.read_function(node, scope)
            case ast.Import(aliases):
                for alias in aliases:
                    path = alias.name.split(".")
                    for size in range(len(path)):
                        self.note_import(scope, 0, path[: size + 1])
                    module = Import(0, path if alias.asname else path[:1])
                    self.bind(scope, alias.asname or path[0], Bound.module(module))
            case ast.ImportFrom(name, aliases, level):
                module = Import(level, name.split(".") if name else [])
                self.note_import(scope, level, module.path)
                for alias in aliases:
                    self.note_import(scope, level, [*module.path, alias.name])
                    value = Bound.module(module) if alias.name == "*" else Bound.member(module, alias.name)
                    self.bind(scope, alias.asname or alias.name, value)
            case ast.Global() | ast.Nonlocal():
                self.declarations.setdefault(scope, []).append(node)
            case ast.For() | ast.AsyncFor() | ast.While() if scope not in self.loop_starts:
                self.loop_starts[scope] = self.next_position()
                self.read_other(node, scope)
                del self.loop_starts[scope]
            case ast.AnnAssign(value=None):
                pass
            case ast.Assign([ast.Name(name)], value) | ast.AnnAssign(ast.Name(name), _, value) if dotted_path(value):
                self.bind(scope, name, Bound.alias(self.reference(value, scope)))
            case _:
                self.read_other(node, scope)

    def read_other(self, statement, scope):
        """Binds the names that the statement assigns, and then reads the blocks inside it."""
        blocks, pending = [], [statement]
        while pending:
            node = pending.pop()
            match node:
                case ast.Name(name, ast.Store() | ast.Del()):
                    self.bind(scope, name)
                    continue
                case ast.Name() | ast.Constant() | ast.comprehension():
                    continue
                case ast.ExceptHandler(name=str(name)) | ast.MatchAs(name=str(name)):
                    self.bind(scope, name)
            children = []
            for _, value in ast.iter_fields(node):
                items = value if isinstance(value, list) else [value]
                if items and isinstance(items[0], ast.stmt):
                    blocks.append(items)
                else:
                    children += [item for item in items if isinstance(item, ast.AST)]
            pending += reversed(children)

        for block in sorted(blocks, key=lambda block: block[0].lineno):
            self.read_optional_block(block, scope)

    def read_function(self, node, scope):
        inner = self.add_scope(ScopeKind.function, scope)
        for parameter in ast.iter_child_nodes(node.args):
            if isinstance(parameter, ast.arg):
                self.bind(inner, parameter.arg)
        self.read_block(node.body, inner)

        value = Bound.other
        if self.scopes[scope].kind == ScopeKind.class_ and takes_self(node):
            decorators = [self.decorator(decorator, scope) for decorator in node.decorator_list]
            rebound = {name for name, bindings in self.scopes[inner].bindings.items() if len(bindings) > 1}
            is_given_slots = scope in self.scopes_given_slots
            setting = Setting(lambda expression: self.reference(expression, inner), rebound, is_given_slots)
            says_replaces = node.lineno in self.replaces_lines and has_comment(self.replaces_lines[node.lineno])
            value = Bound.method(read_method(node, setting, decorators, says_replaces))
        self.line = node.lineno
        self.bind(scope, node.name, value)
        self.end_scope(inner)

    def read_class(self, node, scope):
        decorators = [self.decorator(decorator, scope) for decorator in node.decorator_list]
        bases = [self.reference(base, scope) for base in node.bases]

        # A `**options` among the keywords may hold a metaclass.
        given = [keyword.value for keyword in node.keywords if keyword.arg in ("metaclass", None)]
        metaclass = self.reference(given[0], scope) if given else None
        keywords = [keyword.arg for keyword in node.keywords if keyword.arg not in ("metaclass", None)]
        unpacks = any(keyword.arg is None for keyword in node.keywords)

        inner = self.add_scope(ScopeKind.class_, scope)
        index = len(self.classes)
        options, fields, is_given_slots = read_dataclass(node)
        if is_given_slots:
            self.scopes_given_slots.add(inner)
        self.classes.append(ClassDef(
            node.name, node.lineno, inner, bases, metaclass, keywords, unpacks, decorators, options, fields, False,
        ))
        self.read_block(node.body, inner)
        slot_lists = len(self.scopes[inner].bindings.get("__slots__", []))
        if is_given_slots or (slot_lists and slot_lists != sum(map(sets_no_slots, node.body))):
            self.classes[index] = self.classes[index]._replace(may_have_slots=True)
        self.line = node.lineno
        self.bind(scope, bound_name(node), Bound.class_(index))
        self.end_scope(inner)

    def decorator(self, node, scope):
        return self.reference(node.func if isinstance(node, ast.Call) else node, scope)
