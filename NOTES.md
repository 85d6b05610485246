# Notes

## Rules that must always hold
1. In every order, each class appears once, ahead of its parents, with its parents in their declared order.
2. A hierarchy is only called impossible if it is, and the report names the classes that conflict.
3. A chain through an unknown base is never called sound. Nor is one with code that couldn't be followed.
4. No setup is skipped or run twice without my being told.
5. No keyword argument goes missing from the account: a method takes it, collects it or refuses it.
6. My code is only read. It's never run or changed.
7. A class is never called sound if no one call suits the `__new__` and `__init__` chains that were followed, or if its statement's chain refuses a keyword.
8. `--problems` never leaves out a conflict that the full report shows.
9. A class is never called sound if Python would refuse its built-in bases, or would refuse the number or names of the arguments that the call shown brings to a built-in.
10. No `__init__` of mine that does anything is cut off by a built-in without my being told.
11. The comment `# chains: replaces` changes nothing in the report of a class whose chain doesn't run the commented `__init__`.
12. The comment never hides a repeat, a leftover keyword or a wrong argument.
13. In a dataclass or a class below one, no sibling's `__post_init__` is skipped without my being told.
14. In a sound `__init__`, a keyword that a later method wants is taken or read on every path that doesn't raise.
15. No method is left out of a sound chain for being generated.

## Other rules
- "Sound" is about the call that's printed above the chain. `--keyword` checks another.
- Every class is concrete but one with an abstract method left, a protocol, or one whose name ends in `Mixin`. A mixin with another name is checked on its own, and may be called broken.
- A class is only impossible because of its order, or because of two built-ins that Python can't combine. Two classes of mine whose `__slots__` clash go unchecked.
- It's a fault to override `__init__` without calling the parent's, unless it has the comment. Any other method may replace or choose among its own ancestors', or call its parent on only some paths. It's only at fault if it cuts off a sibling class unawares.
- A folder is searched for `.py` files, leaving out hidden names, `site-packages` and linked folders. A link to a file outside the folder is reported as unreadable.
- Files are parsed by the Python that the command was built with, so newer syntax is reported as unreadable.
- An import is only followed to a file that was given, and any folder outside a package is taken to be on Python's path. If several could match, the one in a folder above the importer wins, or else the name is unknown.
- An absolute import of a standard module only matches a module or a package in the importer's folder or one above it. A folder with no `__init__.py` isn't a package here. The standard modules are those of the Python that the command was built with.
- A name that could be either of two things is an unknown base. That happens after `try: import … except: …`, if `global` or `nonlocal` sets it, or if it's bound again and a loop, a function or a circle of imports could see either value. A name that leads through more than 500 aliases and imports is unknown too.
- A familiar name that a file imports with `as`, such as `field`, `ClassVar`, `dataclass` or `suppress`, is read as it is under its own name, unless a function has a name of its own that hides it. One that another file has renamed isn't, so a `field` that's got that way counts as a helper function.
- A base such as `Box[int]` is taken for `Box` if that was read, or is one of Python's own generics, and is otherwise unknown. A `__class_getitem__` that was written for `Box` counts as an unfamiliar decorator of the class with that base.
- A base that Python can't write back out, such as one with a control character inside an f-string's braces, is unknown, and is named by its line.
- An unknown base is ordered as if it inherited straight from `object`. A conflict that its real ancestors might settle is "perhaps impossible", which counts as unsure, though `--problems` prints it. So is one that an unfamiliar metaclass, an ancestor's unfamiliar decorator, `TypedDict` or an unknown base after `Generic[T]` might settle. Any other unknown base is taken to leave the bases of the classes below it alone.
- A private name is spelled as Python stores it, in the report and for `--method`, so `__load` in class `A` is `_A__load`.
- A method with only `pass`, `...`, a docstring or `raise NotImplementedError` may be skipped or repeated freely, though with an unfamiliar decorator that leaves the chain unsure. Any other repeat is a fault, even a deliberate one.
- Only calls to a parent's method of the same name are steps. One that's made from a helper, a loop or a nested function, through a variable, or to a class method by its class's name leaves the chain unsure at best, as does an unfamiliar decorator or metaclass. A property that reads its parent's isn't followed.
- A method that uses a name which its file's top level sets to `super`, or imports `super` as, is followed, and is unsure at best. What it seems to skip is only perhaps skipped.
- A method that gets its namesake from a class in a loop or a comprehension over `__bases__`, `__mro__` or `mro()` is followed, and is unsure at best. Elsewhere, `x.close(self)` on an unknown `x` doesn't make `close` a chain, since visitors look the same. Nor does a parent call that's only in a helper.
- Code outside the classes is trusted not to call a parent, replace a method or swallow an exception, apart from `suppress`. So a parent that's called from a plain function or by another name, as after `_up = Base.__init__`, is marked as skipped, and a repeat there is missed.
- A parent's coroutine or generator leaves the chain unsure, unless it's awaited or iterated right where it's called, or a plain method returns it to a caller that does. Python does neither with an `__init__`, so a chain that starts at an `async` one, or one with `yield`, is unsure at best.
- Conditions aren't evaluated, so a fault may be on a path that can't happen. The exception is what an `if` or an `assert` asks of `**kwargs`: whether it's empty, has a keyword, or gives `get` its default. A path that raises skips nothing. A keyword that a method itself refuses, as by `assert not kwargs`, makes such a path, so the chain is unsure and not broken.
- In a `try` or a `with suppress(…)`, almost anything is taken to be able to raise, and so is any parent that's called there. If that could cut off a parent call and the method still carry on, the chain is unsure. So is one that needs a keyword from a `**kwargs` that was changed in a loop or handed to other code.
- The longest path is shown, and any other that has something new to mark. Past 1,024 paths, 1,000 steps on a path or 25 nested branches in a method, the chain is unsure at best.
- If a call reaches the `__init__` of `object` or a built-in by passing over a class that has an unfamiliar decorator and no written `__init__`, the arguments that it would refuse are named, and leave the chain unsure. Every other fault under a decorator is still a fault.
- After an argument that Python would refuse, the trace carries on without it, to show the rest of the chain.
- The assumed call leaves out a keyword that the chain fills in itself, or that a signature shuts out before anything uses it. It only fills `*args` if a parameter would otherwise be missing.
- If `__new__` and `__init__` are both written and both followed, and no call suits both, then `__new__` is checked with `__init__`'s call. A dataclass's `__init__` counts as written, and so does a built-in exception's or container's. That holds even for a `__new__` that calls no parent, if its chain is followed, so a factory may be called broken. A call suits a chain if no path refuses or lacks an argument, and it doesn't make every path raise. Keywords that a method only tests for are tried singly and all together.
- If some one call suits both `__new__` and `__init__`, each chain shows its own, even if the `__init__` is a built-in's. So an exception with only `__new__(cls, code)` is sound and shows `__new__(code=)`, though `--keyword code` calls it broken. Rule 9 is about the call shown and its own chain.
- A `__new__` that calls no parent only has to suit an `__init__`, written or built in, if its chain is followed. Without `--keyword` or `--method`, a lone one isn't.
- A class's `__init__` and `__new__` chains are unsure at best if a `__new__` that runs for it calls any `__init__`, or calls a parent's `__new__` and has no `return` with a value other than `None`. That holds even if the `__new__` chain isn't shown. An `__init__` that's called by a helper isn't seen, and nor is a `return` that's missing on only some paths.
- Without `--method`, each `--keyword` goes to any written `__new__` as well as to `__init__`, or to `__new__` alone if the only `__init__` is `object`'s. If both get the keywords, they get the same arguments by position too.
- A dropped keyword is only a fault if no method used it, or a later one in its chain wanted it. If `__new__` and `__init__` share a call, a use on any path of either that doesn't raise counts for the other, but it doesn't excuse keeping the keyword from a later method that wanted it. Another value that the chain passes under the same name doesn't count as a use of the caller's. A class may keep a keyword from its own ancestors, but not from a sibling, whether it takes it or only reads it.
- A read that leaves `**kwargs` as it is, such as `kwargs.get("color")`, `"color" in kwargs` or printing it, only counts on its own path if a later method wants the keyword. That's one that names it and has yet to run, even if it's given another value or is replaced on purpose. If none does, a read on any of the method's paths that doesn't raise counts for them all. There a path raises if the method does, or if it calls a parent that only raises.
- A branch that only reads keywords is only shown as a path if one of them could be dropped without it. A loop may not run at all. A nested function or a comprehension is taken to read where it's written.
- A class statement's keywords, apart from `metaclass`, are followed through `__init_subclass__`, from after the class itself. That's the class's last chain if it has such keywords or lacks a required one, or if the chain refuses an argument of its own and no other chain of that name is broken. There's none with `--method`, or with an unknown base or an unfamiliar metaclass in the order. `**options` leaves it unsure, and counts as an unfamiliar metaclass unless it follows a `metaclass=`. So `class Csv(Plugin, tagg=1, **options)` is unsure, and has no statement chain. A statement with no keywords isn't checked against a base whose `__init_subclass__` always raises.
- A dataclass's `__init__` calls no parent. It stands in for the dataclasses above it, and skips any other base. With `slots=True`, a bare `super()` in it is unsure, since that fails before Python 3.14.
- Each other method that `@dataclass` gives a class counts as if it were written at the class's line and called no parent, even a frozen one's `__setattr__`. So does a comparison that `@total_ordering` adds. They don't make a chain worth following, and they do implement an abstract method. They're the methods of Python 3.11, which has no `__replace__`.
- A class that defines `__eq__` and no `__hash__` counts as having `__hash__ = None` at its line, and so does a dataclass that Python makes unhashable. A chain that reaches that is unsure.
- If a method depends on a dataclass's option that isn't a plain constant, a chain that reaches it or would be at fault for skipping it is unsure.
- A `__post_init__` that's followed is judged like any method other than `__init__`, so it may override its own ancestors'. Two or more in a dataclass's order are followed even with `--keyword`, with a call of their own.

### The comment `# chains: replaces`
- It counts at the end of the line that has an `__init__`'s `def`, spelled just so, even if the signature goes on below or the body is on that line. Another comment may come before it, and spaces or tabs after it.
- On each path where that `__init__` runs, in its class or a subclass, each `__init__` that its class inherits and that doesn't run is replaced on purpose, and isn't a fault. A path with something new that's replaced is shown.
- It doesn't cover a sibling's `__init__`, since the commented class doesn't inherit it. So `class C(Commented, Mixin)` is broken if the mixin is cut off, until `C` has a commented `__init__` of its own.
- It doesn't cover a parent that it calls for skipping that parent's own ancestor: the comment belongs on the parent. It does if the parent only cuts off another of the commented class's bases, since no other comment could say so.
- A skip stays a fault if it's blamed on a step that the commented `__init__` led to, and that step's class inherits the skipped one itself, or is a sibling of the commented class.
- A built-in's setup counts as one, so a comment below `OSError` also covers a `TimeoutError` that a subclass adds.
- An `__init__` that unseen code may call stays unsure. An empty one with an unfamiliar decorator is replaced like any other.
- The assumed call still has the keywords that a replaced `__init__` asks for, so one that ends unused in `**kwargs` is left over.

### Built-in exceptions and containers
"A built-in" here is one of those that README.md lists, and not `object`, `ABC` or `Generic`.
- Built-ins are never reported or counted, and their methods never make a chain worth following.
- A built-in's name is an unknown base if a star import of unread code may have replaced it. That includes a folder whose `__init__.py` wasn't read.
- A class with two built-ins that Python can't combine is impossible. It's shown with its order and the first such pair in it, and has no chains. It's perhaps impossible if a decorator, a metaclass or a subscript may settle that, both for it and for each ancestor that has such a pair.
- Each method that a built-in has is a step that calls no parent, so it can cut off a class of mine, and can be repeated. An attribute that isn't a method, such as `dict.__hash__`, leaves a chain that reaches it unsure. So does a call to a built-in that isn't in the order.
- Arguments are checked by number and name, and not by value. An exception's `__init__` takes any number by position, and no keyword but its own. `dict`'s reads any keyword. `list`'s ignores keywords below a written `__new__`, as Python's does.
- The assumed call passes nothing for a built-in's optional parameters. A sibling still may not keep one of its keywords from it, such as `ImportError`'s `name`.
- A built-in's methods may be skipped freely, and aren't listed then. But below `OSError`, `SyntaxError`, `StopIteration` or `SystemExit`, the `__init__` of that built-in or of one below it has to run, or the first of them in the order is SKIPPED.
- A written `__new__` leaves every chain of a class below `OSError` unsure at best. A skipped `OSError.__init__` is still a fault there, and so is a keyword that reaches it, though Python does the setup in `OSError.__new__`.
- A chain that reaches `object.__new__` below a built-in is unsure, since Python refuses that.
- A class whose `__slots__` may clash with a built-in base is unsure. It isn't called impossible, since the slots may be computed.
- With an unknown base in the order, what a built-in refuses or cuts off is named, and only leaves the chain unsure. A built-in cuts off a method if it's the nearest class before it in the order that ran. A repeat is still a fault, and so is a method that mine skips.
