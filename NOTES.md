# Notes

## Rules that must always hold
1. In every order, each class appears once, ahead of its parents, with its parents in their declared order.
2. A hierarchy is only called impossible if it is, and the report names the classes that conflict, even with `--problems`.
3. A chain through an unknown base is never called sound. Nor is one with code that couldn't be followed.
4. No setup is skipped or run twice without my being told. That includes an `__init__` that a built-in cuts off, and a sibling's `__post_init__` in a dataclass or a class below one.
5. No keyword argument goes missing from the account: a method takes it, collects it or refuses it. In a sound `__init__`, one that a later method wants is taken or read on every path that doesn't raise.
6. My code is only read. It's never run or changed.
7. A class is never called sound if no one call suits the `__new__` and `__init__` chains that were followed, or if its statement's chain refuses a keyword.
8. Nor is it if Python would refuse its built-in bases, or the number or names of the arguments that a chain's shown call brings to a built-in.
9. The comment `# chains: replaces` never hides a repeat, a leftover keyword or a wrong argument, and changes nothing for a class whose chain doesn't run the commented `__init__`.
10. No method is left out of a sound chain for being generated.

## Other rules

### Files and names
- A folder is searched for `.py` files, leaving out hidden names, `site-packages` and linked folders. A link to a file outside the folder is unreadable.
- The syntax, the standard modules and the built-ins are those of the Python that the command was built with, so a file with newer syntax is unreadable.
- An import is only followed to a file that was given, and any folder outside a package is taken to be on Python's path. If several could match, the one in a folder above the importer wins, or else the name is unknown. A standard module's name only matches a module, or a package with an `__init__.py`, in the importer's folder or above.
- A name that could be either of two things is an unknown base. That happens after `try: import … except: …`, if `global` or `nonlocal` sets it, or if it's bound again and a loop, a function or a circle of imports could see either value. A name that leads through more than 500 aliases and imports is unknown too.
- A familiar name that a file imports with `as`, such as `field`, `ClassVar`, `dataclass` or `suppress`, is read as it is under its own name, unless a function has a name of its own that hides it.
- A base such as `Box[int]` is taken for `Box` if that was read, or is one of Python's own generics, and is otherwise unknown. A `__class_getitem__` that was written for `Box` counts as an unfamiliar decorator of the class with that base.
- A base that Python can't write back out, such as one with a control character inside an f-string's braces, is unknown, and is named by its line.
- A private name is spelled as Python stores it, in the report and for `--method`, so `__load` in class `A` is `_A__load`.

### Classes and orders
- Every class is concrete but one with an abstract method left, a protocol, or one whose name ends in `Mixin`. A class that isn't concrete counts as sound in the exit code.
- A class that has none of the methods that `--method` names is left out, unless Python would refuse it.
- An unknown base is ordered as if it inherited straight from `object`. A conflict that its real ancestors might settle is "perhaps impossible", which counts as unsure. So is one that an unfamiliar metaclass, an ancestor's unfamiliar decorator, `TypedDict` or an unknown base after `Generic[T]` might settle. Any other unknown base is taken to leave the bases of the classes below it alone.

### Skips and repeats
- It's a fault to override `__init__` without calling the parent's, unless it has the comment. Any other method may replace or choose among its own ancestors', or call its parent on only some paths. It's only at fault if it cuts off a sibling class unawares.
- A method with only `pass`, `...`, a docstring or `raise NotImplementedError` may be skipped or repeated freely, though with an unfamiliar decorator that leaves the chain unsure. Any other repeat is a fault, even a deliberate one.

### Parent calls
- A parent call that's made from a helper, a loop or a nested function, through a variable, or to a class method by its class's name leaves the chain unsure at best. A property that reads its parent's isn't followed.
- A method is followed, and is unsure at best, if it uses another name that its file's top level gives `super`, or gets its namesake from a class in a loop or a comprehension over `__bases__`, `__mro__` or `mro()`. What it seems to skip is only perhaps skipped.
- Elsewhere, `x.close(self)` on an unknown `x` doesn't make `close` a chain, since visitors look the same. Nor does a parent call that's only in a helper.
- A parent's coroutine or generator leaves the chain unsure, unless it's awaited or iterated right where it's called, or a plain method returns it to a caller that does. Python does neither with an `__init__`, so a chain that starts at an `async` one, or one with `yield`, is unsure at best.

### Paths
- The only conditions that are evaluated are what an `if` or an `assert` asks of `**kwargs`: whether it's empty, has a keyword, or gives `get` its default.
- A path that raises skips nothing. A keyword that a method itself refuses, as by `assert not kwargs`, makes such a path. If every path raises, the chain is unsure at best.
- In a `try` or a `with suppress(…)`, almost anything is taken to be able to raise, and so is any parent that's called there. If that could cut off a parent call and the method still carry on, the chain is unsure.
- The longest path is shown, and any other that has something new to mark or to list as replaced. Past 1,024 paths, 1,000 steps on a path or 25 nested branches in a method, the chain is unsure at best.

### Arguments
- The assumed call leaves out a keyword that the chain fills in itself, or that a signature shuts out before anything uses it. It only fills `*args` if a parameter would otherwise be missing.
- After an argument that Python would refuse, the trace carries on without it, to show the rest of the chain.
- If a call reaches the `__init__` of `object` or a built-in by passing over a class that has an unfamiliar decorator and no written `__init__`, the arguments that it would refuse are named, and only leave the chain unsure.
- A chain is unsure if it needs a keyword from a `**kwargs` that was changed in a loop or handed to other code.
- A dropped keyword is only a fault if no method used it, or a later one in its chain wanted it. Another value that a parent call passes under the same name isn't a use of the caller's. A class may keep a keyword from its own ancestors, but not from a sibling, whether it takes it or only reads it.
- A read that leaves `**kwargs` as it is, such as `kwargs.get("color")`, `"color" in kwargs` or printing it, only counts on its own path if a later method wants the keyword. That's one that names it and has yet to run, even if it's given another value or is replaced on purpose. If none does, a read on any of the method's paths that doesn't raise counts for them all. There a path raises if the method does, or if it calls a parent that only raises.
- A branch that only reads keywords is only shown as a path if one of them could be dropped without it. A nested function or a comprehension is taken to read where it's written.

### `__new__` with `__init__`
- **When they're checked together.** A written `__new__` is followed if it calls a parent's, if `--method` names it, or if there's a `--keyword` and no `--method`. Whenever it's followed beside an `__init__` other than `object`'s, one call has to suit both, so a factory may be called broken. A call suits a chain if no path refuses or lacks an argument, and it doesn't make every path raise. Keywords that a method only tests for are tried singly and all together.
- **Which call is shown.** If some call suits both, each chain shows its own, so a keyword that's shown for one may have to be passed by position. Otherwise `__new__` is checked with `__init__`'s call. With `--keyword`, both get the keywords and the same arguments by position, or `__new__` alone gets them if the only `__init__` is `object`'s and there's no `--method`. So an exception with only `__new__(cls, code)` is sound, though `--keyword code` calls it broken.
- **What a shared call's keywords count for.** A use on any path of either chain that doesn't raise counts for the other, but doesn't excuse keeping the keyword from a later method that wanted it.
- **When `__new__` may repeat or prevent the setup.** Both chains are unsure at best if a `__new__` that runs for the class calls any `__init__`, or calls a parent's `__new__` and has no `return` with a value other than `None`. That holds even if the `__new__` chain isn't shown.

### Class statements
- A class statement's keywords, apart from `metaclass`, are followed through `__init_subclass__`, from after the class itself, under a heading such as `class Csv(tag=)`. That's the class's last chain if it has such keywords or lacks a required one, or if the chain refuses an argument of its own and no other chain of that name is broken.
- There's no such chain with `--method`, or with an unknown base or an unfamiliar metaclass in the order. `**options` leaves it unsure, and counts as an unfamiliar metaclass unless it follows a `metaclass=`.

### Methods that Python writes
- Each method that `@dataclass` gives a class, and each comparison that `@total_ordering` adds, counts as if it were written at the class's line and called no parent. They don't make a chain worth following, and they do implement an abstract method. They're the methods of Python 3.11, which has no `__replace__`.
- A dataclass's `__init__` stands in for the dataclasses above it, and skips any other base. With `slots=True`, a bare `super()` in the class is unsure, since that fails before Python 3.14.
- A class that defines `__eq__` and no `__hash__` counts as having `__hash__ = None` at its line, and so does a dataclass that Python makes unhashable. A chain that reaches that is unsure.
- If a method depends on a dataclass's option that isn't a plain constant, a chain that reaches it or would be at fault for skipping it is unsure.
- `__post_init__` is followed if two or more classes have it in an order with a dataclass, and may override its own ancestors'. It has a call of its own, and only gets `--keyword` if `--method` names it.

### The comment `# chains: replaces`
- It only counts at the end of the line that has an `__init__`'s `def`, spelled just so, even if the signature goes on below or the body is on that line. Another comment may come before it, and spaces or tabs after it.
- On each path where that `__init__` runs, each `__init__` that its class inherits and that doesn't run is replaced on purpose, unless unseen code may call it. That includes an empty one with an unfamiliar decorator. The built-ins' setup counts as one, so a comment below `OSError` also covers a `TimeoutError` that a subclass adds.
- A skip is a fault all the same if it's blamed on a step that the commented `__init__` led to, and that step's class inherits the skipped one itself, or is a sibling of the commented class. So a parent that skips its own ancestor needs its own comment, but one that only cuts off another of the commented class's bases doesn't.
- The assumed call has the keywords that a replaced `__init__` asks for, so one that ends unused in `**kwargs` is left over.

### Built-ins
"A built-in" is one of the containers, exceptions and warnings that README.md names, and not `object`, `ABC` or `Generic`. The three classes below `UnicodeError` are unknown bases.
- Built-ins are never reported or counted, and their methods never make a chain worth following.
- `builtins.dict` and `dict[str, int]` are `dict`, and `IOError` is `OSError`. A built-in's name is an unknown base if a star import of unread code may have replaced it. That includes a folder whose `__init__.py` wasn't read.
- A class with two built-ins that Python can't combine, such as `list` and `dict`, is impossible. It's shown with its order and the first such pair in it, and has no chains. It's perhaps impossible if a decorator, a metaclass or a subscript may settle that, both for it and for each ancestor that has such a pair. A class whose `__slots__` may clash with a built-in base is only unsure, since the slots may be computed.
- Each method that a built-in has is a step, and can be repeated. An attribute that isn't a method, such as `dict.__hash__`, leaves a chain that reaches it unsure. So does a call to a built-in that isn't in the order, and so does `object.__new__` below a built-in, which Python refuses.
- Arguments are checked by number and name, and not by value. An exception's `__init__` takes any number by position, and no keyword but its own. `dict`'s reads any keyword. `list`'s ignores keywords below a written `__new__`, as Python's does.
- The assumed call passes nothing for a built-in's optional parameters, but a sibling may not keep one of its keywords from it, such as `ImportError`'s `name`.
- A built-in's methods may be skipped freely, and aren't listed then. But below `OSError`, `SyntaxError`, `StopIteration` or `SystemExit`, the `__init__` of that built-in or of one below it has to run, or the first of them in the order is SKIPPED.
- A written `__new__` leaves every chain of a class below `OSError` unsure at best, since Python then does the setup in `OSError.__new__`. A skipped `OSError.__init__` is a fault even there, and so is a keyword that reaches it.
- With an unknown base in the order, what a built-in refuses or cuts off is named, and only leaves the chain unsure. A built-in cuts off a method if it's the nearest class before it in the order that ran.
