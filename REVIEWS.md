# Reviews

## 2027-01-08, at 2906158
I read the code, and compared some 40 small hierarchies with what Python 3.11 does: dataclasses, abstract classes, uses of `**kwargs`, class methods, `__new__`, and the comment `# chains: replaces` in odd places. I ran it on Python's library and on a folder of installed packages (31,000 classes, under a minute each), and checked a few of the faults against their source. I tried other encodings, CRLF, a file cut short, links, pipes, the same file twice, a project with copies of itself inside, 30,000 classes in a file and chains of over 1,024 paths. Nothing panicked or took over a minute.

### Bugs, worst first
In each of them the command exits with 0.

**1. A chain goes straight through a method that Python writes, and shows steps that never run.**

    from dataclasses import dataclass
    class Redacted:
        def __repr__(self): return super().__repr__().replace("secret", "***")
    @dataclass
    class User(Redacted):
        password: str

`repr(User("secret"))` gives `User(password='secret')`. The dataclass has its own `__repr__`, and `Redacted`'s never runs. The report should show that, or be unsure. It says `__repr__(): sound`, with the steps `Redacted.__repr__` and `object.__repr__`. It's the same for a dataclass's `__eq__`, even where that cuts off a sibling's, and for a frozen one's `__setattr__`. It also goes through the `__hash__ = None` that a class gets by defining `__eq__`:

    class A:
        def __hash__(self): return 1
    class B(A):
        def __eq__(self, other): return True
    class C(B):
        def __hash__(self): return super().__hash__()

`hash(C())` raises TypeError, so `C` isn't sound. It's called sound, with the steps `C.__hash__` and `A.__hash__`.

**2. A concrete dataclass is called "not concrete", so its skipped setup isn't reported.**

    from abc import ABC, abstractmethod
    from dataclasses import dataclass
    class Event(ABC):
        def __init__(self): self.handlers = []
        @abstractmethod
        def __repr__(self): ...
    @dataclass
    class Click(Event):
        x: int

Python makes `Click(1)`, and it has no `handlers`. It has no abstract method left, so it should be broken, with `Event.__init__` SKIPPED (rule 4 in NOTES.md). `--problems` prints only `2 classes: 2 not concrete`. An abstract `__eq__` does the same.

**3. A nested function's own `**kwargs` hides a dropped keyword.**

    class A:
        def __init__(self, color=None): self.color = color
    class B(A):
        def __init__(self, **kwargs):
            self.log = lambda *args, **kwargs: print(*args, **kwargs)
            super().__init__()

`B(color="red").color` is None, and nothing reads the keyword. It should be `LEFTOVER: color is dropped here`, as it is when a nested function's parameter has another name. It says that `B.__init__` "reads color", and is sound. So is `--keyword colour`. A nested `def`, or a method of a nested class, does the same.

**4. A dataclass is sound though its `__post_init__` refuses what its `__init__` passes.**

    from dataclasses import dataclass, InitVar
    @dataclass
    class A:
        def __post_init__(self): self.ready = True
    @dataclass
    class C(A):
        db: InitVar[int]

Every call, such as `C(1)`, raises TypeError, since the inherited `__post_init__` is given `db`. That's a wrong argument, so `C` isn't sound. It says `__init__(db=): sound`. If `C` has a `__post_init__(self)` that calls its parent's, that chain is printed too, as `__post_init__(): sound`, a call that Python never makes.

**5. A call between a class method and an ordinary method is sound, though Python refuses it.**

    class Base:
        @classmethod
        def make(cls, name): return name
    class C(Base):
        def make(self, name): return Base.make(self, name)

`C().make(name=1)` raises TypeError for one argument too many. NOTES.md says that a call "to a class method by its class's name leaves the chain unsure at best". It says `make(name=): sound`. The reverse is sound too: a class method that calls `super().go(name)`, where the parent's `go` is an ordinary method, so that Python finds `name` missing.

**6. The comment excuses a parent for skipping its own ancestor, if an unrelated base comes between them.**

    class Grand:
        def __init__(self): self.g = 1
    class Parent(Grand):
        def __init__(self): self.p = 1
    class Log:
        def __init__(self): self.l = 1
    class Other(Grand): pass
    class Child(Parent, Log, Other):
        def __init__(self):  # chains: replaces
            Parent.__init__(self)
            Log.__init__(self)

README.md says that a parent that's called needs its own comment "if that skips an ancestor of its own". So `--class Child` should be broken, as it is with the bases `(Parent, Other, Log)`, where the same methods run. It's sound, and `Grand.__init__` "is replaced on purpose".

### For the owner to decide
I saw each of these. They're deliberate or within the written rules, but could hurt a user.

- **Should `__post_init__` count as setup?** If dataclasses `A` and `B` each have one that calls no parent, then a dataclass `C(A, B)` never runs `B`'s, and is sound. That's the spec's silent skip, in the way that dataclasses do their setup. Likewise `class D(A, Generic[T])` is sound if `A.__init_subclass__` calls no parent, though `D[int]` then fails.
- **Should printing `**kwargs` count as using it?** Put `print(f"making {kwargs}")` in place of the lambda in bug 3, and `B` is sound, though `color` never reaches `A`. It is with `kwargs.get(SIZE)` too. One debug line excuses every keyword, even a misspelt one.
- **Should an overwritten keyword be marked?** A mixin with `kwargs["timeout"] = 30` before `super().__init__(**kwargs)` is sound with `--keyword timeout`, though its sibling never gets the caller's value. `super().__init__(timeout=30)` loses the same value, and is LEFTOVER.
- **Is a class sound if only a call with no arguments works?** With `__new__(cls, *a, **k)` passing everything to `object.__new__`, and `__init__(self, x=0)`, it shows `__init__(x=): sound`. Any call that passes `x` raises TypeError, by position too. Only `--keyword x` finds it.
- **Should a class that Python won't define be sound?** A dataclass whose required field follows an inherited one with a default is sound, which README.md doesn't mention. So are the two cases that it does: clashing `__slots__`, and a base that forbids subclasses.
- **Is a class abstract without `ABC`?** If a plain base has an `@abstractmethod`, Python makes its subclasses all the same. They're "not concrete", so a skipped `__init__` there passes `--problems`.
- **Should a parent that's called from a plain function be trusted?** `super().__init__(); setup(self)`, where `setup` calls `Base.__init__`, runs it twice and is sound.
- **Is it a fault to take one of two keywords?** `if "stream" in kwargs: … else: kwargs["path"]` is broken, because the assumed call passes both. It's sound with either `--keyword`, and no comment can quiet it.
- **Should a package's files be judged without its `__init__.py`?** Given only app/h.py and app/logging.py, as a commit hook might, it takes `import logging` for the second, and calls a good class broken. Given the folder, it doesn't.

## 2027-01-08, a second review, at 0a7e975
The code is unchanged since the review above, so I looked elsewhere. I read the code, and compared some 55 small hierarchies with Python 3.11: what a `__new__` does with its object, keywords that are read or refused on only one path, names imported with `as`, `slots=True`, static methods, keywords named `cls` or `self`, and `match` guards. I also tried submodules whose names are bound twice, a script inside a package, linked modules, odd file names, very long expressions, and the time that deep, wide and branching families take. Nothing panicked.

### Bugs, worst first
The command exits with 0 in each, unless it says otherwise.

**1. A keyword that's read on one path counts as read on all of them, which hides its loss.**

    class A:
        def __init__(self, color=None): self.color = color
    class B(A):
        def __init__(self, big, **kwargs):
            if big: super().__init__(color=kwargs.get("color"))
            else: super().__init__()

`B(big=False, color="red").color` is None, and nothing on that path reads the keyword. README.md says that in a sound `__init__` each keyword is "taken or read on every path that doesn't raise". So it should be `LEFTOVER: color is dropped here`, as it is with `kwargs["color"]`. It's sound, with "nothing more on 1 other path". It's also sound if the only read is on a path that raises, as in `if size < 0: raise ValueError(f"bad size, with {kwargs}")` before `super().__init__()`, and then even a misspelt `--keyword colour` passes.

**2. A `__new__` can run the setup twice, or not at all, and be sound.**

    class Base:
        def __init__(self): print("setup")
    class C(Base):
        def __new__(cls):
            obj = super().__new__(cls)
            obj.__init__()
            return obj

`C()` prints "setup" twice. By rule 4 in NOTES.md it should be REPEATED, or at least unsure. Both chains are sound, and `Base.__init__` is shown once. It's the same if `__new__` calls `Base.__init__` by name. And if a `__new__` is only `super().__new__(cls)`, with `return` forgotten, the call gives None and no `__init__` runs, but the class is sound and its `__init__` is shown as a step.

**3. A base is taken from the wrong module, if a package binds a submodule's name before importing it.**

    # pkg/__init__.py
    from .old import *
    from .base import Base
    # pkg/old/__init__.py
    from . import base
    # pkg/old/base.py
    class Base: pass
    # pkg/base.py
    class Base:
        def __init__(self): self.x = 1
    # pkg/job.py
    from . import base
    class Job(base.Base):
        def __init__(self): self.y = 1

In Python, `Job`'s parent is the `Base` of pkg/base.py, and `Job()` has no `x`. So it should be broken, as it is without the star import, or else unsure, since "a name that could be either of two things is an unknown base". `--problems pkg` prints `3 classes: 3 sound`.

**4. A familiar name that's imported with `as` is misread, with no warning.**

    from dataclasses import dataclass, field as dc_field
    @dataclass
    class A:
        size: int = dc_field(init=False, default=0)
        name: str
    class Bad(A):
        def __init__(self): super().__init__(size=1, name="x")

`Bad()` raises TypeError for `size`, so it should be broken or unsure. It's sound, and `A.__init__` "takes size, name". The correct call, `super().__init__("x")`, is called broken with "name is missing", and exits with 1. I saw these too:
- With `ClassVar as Shared`, a class variable is taken for a parameter, and a correct call is broken.
- With `token: str = secret()`, where `secret` returns `field(repr=False)`, a call that lacks `token` is sound.
- With `dataclass as dc`, a bare `super().close()` under `@dc(slots=True, init=False)` is sound, and raises TypeError. NOTES.md says that it's unsure.
- With `suppress as ignoring`, an `__init__` that has `open("missing")` and then `super().__init__()` inside `with ignoring(OSError):` is sound, and skips its parent. NOTES.md says that it's unsure.

**5. A dataclass with `slots=True` is sound though its statement fails.**

    from dataclasses import dataclass
    class Plugin:
        def __init_subclass__(cls, tag, **kwargs):
            super().__init_subclass__(**kwargs)
            cls.tag = tag
    @dataclass(slots=True)
    class Csv(Plugin, tag="csv"):
        path: str

Python makes `Csv` twice, the second time with no keywords, so importing the file raises TypeError for the missing `tag`. With `tag=None` as a default, `Csv.tag` silently ends as None. That's a repeat and a wrong argument, so it isn't sound. Both say `class Csv(tag=): sound`.

**6. A static method that calls its parent's isn't followed, and its class is sound.**

    class A:
        @staticmethod
        def check(value, strict): print("A")
    class B(A):
        @staticmethod
        def check(value): return A.check(value)

`B.check(1)` raises TypeError for `strict`. README.md says that it follows "every other method that calls a parent's", and NOTES.md makes no exception for these. So `B` should be broken or unsure. It's sound, and `check` isn't mentioned. It's the same with `super(B, B).check(…)`, with a bare `super()` there, which fails, and with `def close(): super().close()`, where `self` was forgotten.

**7. A keyword that has the name of a method's first parameter is accepted.**

    class C:
        def __new__(cls, *args, **kwargs): return super().__new__(cls)
        def __init__(self, *, cls): self.kind = cls

`C(cls=int)` raises TypeError, since `__new__` gets `cls` twice, so no call can make a `C`. By rule 7 it can't be sound. It's sound, even with `--keyword cls`. So are `class Ints(Handler, cls=int)` below an `__init_subclass__(cls, **kwargs)` that pops `cls`, and `super().__init__(self=url)` to an `__init__(self, **kwargs)` that reads its keywords. Python refuses both.

**8. Two more ways to misjudge whether a class is concrete** (see bug 2 of the first review).

    from abc import ABC, abstractmethod
    class A(ABC):
        def __init__(self): self.ready = True
        @property
        @abstractmethod
        def name(self): ...
    class B(A):
        __slots__ = ("name",)
        def __init__(self, name): self.name = name

The slot fills the abstract property, so Python makes `B("x")`, with no `ready`. It should be broken, with `A.__init__` SKIPPED. It's "not concrete". So is a `@dataclass(slots=True)` with the field `name`. The other way round, an `ABC` whose only abstract method is a `@staticmethod` with no parameters is checked as concrete. If it has a `super().close()` that's meant for a sibling, it's called broken, and correct code exits with 1.

**9. A parent call in a `match` guard can be repeated unmarked.**

    class A:
        def ok(self, x): print("A")
    class B(A):
        def ok(self, x):
            match x:
                case 1 if super().ok(x): return 1
                case _: return super().ok(x)

`B().ok(1)` runs `A.ok` twice, since the guard fails. It should be REPEATED. It's sound.

**10. One forgotten `*args, **kwargs` turns seconds into minutes.** This writes a file of 63 lines:

    print("class Base:\n    def __init__(self, parent, title): self.p = parent")
    for i in range(10):
        options = ", ".join(f"o{i}_{j}=None" for j in range(5))
        print(f"class F{i}Mixin:\n    def __init__(self, *args, {options}, **kwargs):")
        print(f"        if o{i}_0: kwargs.setdefault('title', 'x')")
        print(f"        super().__init__({'' if i == 9 else '*args, **kwargs'})")
    print(f"class W({', '.join(f'F{i}Mixin' for i in range(10))}, Base): pass")
    for i in range(20): print(f"class S{i}(W): pass")

`--problems` takes 143 s to call `W` and its subclasses broken, which is the right verdict. It should take seconds: it takes 3 s if the last mixin passes its arguments on.

**11. `--method` says that a method doesn't exist, if its class is impossible.**

    class A:
        def save(self): return 1
    class B(A): pass
    class C(A, B):
        def save(self): return 2

`--class C --method save` should show the conflict and exit with 1, since both options are right. It shows the conflict, then says "no method named save was found", and exits with 2.

### For the owner to decide
I saw each of these. They're deliberate or within the written rules, but could hurt a user.

- **Should an abstract class's statement be checked?** A misspelt keyword in `class Reader(Plugin, tagg="r")` stops the file from being imported. If `Reader` is abstract it has no chains, its concrete subclass is sound, and the command exits with 0.
- **Should an argument that's lost by position be marked?** A mixin with `__init__(self, *args, **kwargs)` that calls `super().__init__(**kwargs)` swallows the `name` that its subclass passes by position. Its sibling falls back on `name=None`, and the class is sound.
- **Should a parameter that's never used count as taken?** `def __init__(self, color=None): super().__init__()` is sound, though the parent wanted `color` and the value goes nowhere. So is `super().__init__(height, width)` to a parent that takes `(width, height)`.
- **Should a script find the module beside it?** pkg/scripts/job.py has `from base import Base`, and there's a base.py beside it. Since pkg is a package, an unrelated tools/base.py is used instead, and a skipped `__init__` is sound.
- **Where does a linked module live?** app/job.py links to shared/job.py, and has `from .base import Base`. Given the folder, it uses app/base.py, as Python does, and is broken. Given `app/*.py shared/*.py`, it uses shared/base.py, and app/job.py is sound.
- **Should awaiting a plain parent be unsure?** `await super().close()` is sound where the parent's `close` is a plain method that returns nothing, so that every call raises TypeError. An `async def __init__` is sound too.
- **Should other ways to repeat the setup be unsure?** After `super().__init__()`, each of these runs it again and is sound: `self.reset()` where the base's body has `reset = __init__`, a static helper that calls `Base.__init__(obj)`, and `self.__post_init__()` below a dataclass.
- **Should a parent call under another name be checked?** `def store(self): super().save()` is sound though `save` lacks an argument.
- **Does `sys.exit()` end a path?** `if ok: super().__init__()` with `else: sys.exit(1)` is broken for a skip, though no object is made on that path.
