# Reviews

## 2027-01-08, at 2906158
I read the code, and compared some 40 small hierarchies with what Python 3.11 does: dataclasses, abstract classes, uses of `**kwargs`, class methods, `__new__`, and the comment `# chains: replaces` in odd places. I ran it on Python's library and on a folder of installed packages (31,000 classes, under a minute each), and checked a few of the faults against their source. I tried other encodings, CRLF, a file cut short, links, pipes, the same file twice, a project with copies of itself inside, 30,000 classes in a file and chains of over 1,024 paths. Nothing panicked or took over a minute.

### Bugs, worst first
In each of them the command exits with 0.

**1. A chain goes straight through a method that Python writes, and shows steps that never run.**

    from dataclasses import dataclass
    class Redacted:
        def __repr__(self): return super().__repr__().replace("secret", "***")
    @dataclass
    class User(Redacted):
        password: str

`repr(User("secret"))` gives `User(password='secret')`. The dataclass has its own `__repr__`, and `Redacted`'s never runs. The report should show that, or be unsure. It says `__repr__(): sound`, with the steps `Redacted.__repr__` and `object.__repr__`. It's the same for a dataclass's `__eq__`, even where that cuts off a sibling's, and for a frozen one's `__setattr__`. It also goes through the `__hash__ = None` that a class gets by defining `__eq__`:

    class A:
        def __hash__(self): return 1
    class B(A):
        def __eq__(self, other): return True
    class C(B):
        def __hash__(self): return super().__hash__()

`hash(C())` raises TypeError, so `C` isn't sound. It's called sound, with the steps `C.__hash__` and `A.__hash__`.

**2. A concrete dataclass is called "not concrete", so its skipped setup isn't reported.**

    from abc import ABC, abstractmethod
    from dataclasses import dataclass
    class Event(ABC):
        def __init__(self): self.handlers = []
        @abstractmethod
        def __repr__(self): ...
    @dataclass
    class Click(Event):
        x: int

Python makes `Click(1)`, and it has no `handlers`. It has no abstract method left, so it should be broken, with `Event.__init__` SKIPPED (rule 4 in NOTES.md). `--problems` prints only `2 classes: 2 not concrete`. An abstract `__eq__` does the same.

**3. A nested function's own `**kwargs` hides a dropped keyword.**

    class A:
        def __init__(self, color=None): self.color = color
    class B(A):
        def __init__(self, **kwargs):
            self.log = lambda *args, **kwargs: print(*args, **kwargs)
            super().__init__()

`B(color="red").color` is None, and nothing reads the keyword. It should be `LEFTOVER: color is dropped here`, as it is when a nested function's parameter has another name. It says that `B.__init__` "reads color", and is sound. So is `--keyword colour`. A nested `def`, or a method of a nested class, does the same.

**4. A dataclass is sound though its `__post_init__` refuses what its `__init__` passes.**

    from dataclasses import dataclass, InitVar
    @dataclass
    class A:
        def __post_init__(self): self.ready = True
    @dataclass
    class C(A):
        db: InitVar[int]

Every call, such as `C(1)`, raises TypeError, since the inherited `__post_init__` is given `db`. That's a wrong argument, so `C` isn't sound. It says `__init__(db=): sound`. If `C` has a `__post_init__(self)` that calls its parent's, that chain is printed too, as `__post_init__(): sound`, a call that Python never makes.

**5. A call between a class method and an ordinary method is sound, though Python refuses it.**

    class Base:
        @classmethod
        def make(cls, name): return name
    class C(Base):
        def make(self, name): return Base.make(self, name)

`C().make(name=1)` raises TypeError for one argument too many. NOTES.md says that a call "to a class method by its class's name leaves the chain unsure at best". It says `make(name=): sound`. The reverse is sound too: a class method that calls `super().go(name)`, where the parent's `go` is an ordinary method, so that Python finds `name` missing.

**6. The comment excuses a parent for skipping its own ancestor, if an unrelated base comes between them.**

    class Grand:
        def __init__(self): self.g = 1
    class Parent(Grand):
        def __init__(self): self.p = 1
    class Log:
        def __init__(self): self.l = 1
    class Other(Grand): pass
    class Child(Parent, Log, Other):
        def __init__(self):  # chains: replaces
            Parent.__init__(self)
            Log.__init__(self)

README.md says that a parent that's called needs its own comment "if that skips an ancestor of its own". So `--class Child` should be broken, as it is with the bases `(Parent, Other, Log)`, where the same methods run. It's sound, and `Grand.__init__` "is replaced on purpose".

### For the owner to decide
I saw each of these. They're deliberate or within the written rules, but could hurt a user.

- **Should `__post_init__` count as setup?** If dataclasses `A` and `B` each have one that calls no parent, then a dataclass `C(A, B)` never runs `B`'s, and is sound. That's the spec's silent skip, in the way that dataclasses do their setup. Likewise `class D(A, Generic[T])` is sound if `A.__init_subclass__` calls no parent, though `D[int]` then fails.
- **Should printing `**kwargs` count as using it?** Put `print(f"making {kwargs}")` in place of the lambda in bug 3, and `B` is sound, though `color` never reaches `A`. It is with `kwargs.get(SIZE)` too. One debug line excuses every keyword, even a misspelt one.
- **Should an overwritten keyword be marked?** A mixin with `kwargs["timeout"] = 30` before `super().__init__(**kwargs)` is sound with `--keyword timeout`, though its sibling never gets the caller's value. `super().__init__(timeout=30)` loses the same value, and is LEFTOVER.
- **Is a class sound if only a call with no arguments works?** With `__new__(cls, *a, **k)` passing everything to `object.__new__`, and `__init__(self, x=0)`, it shows `__init__(x=): sound`. Any call that passes `x` raises TypeError, by position too. Only `--keyword x` finds it.
- **Should a class that Python won't define be sound?** A dataclass whose required field follows an inherited one with a default is sound, which README.md doesn't mention. So are the two cases that it does: clashing `__slots__`, and a base that forbids subclasses.
- **Is a class abstract without `ABC`?** If a plain base has an `@abstractmethod`, Python makes its subclasses all the same. They're "not concrete", so a skipped `__init__` there passes `--problems`.
- **Should a parent that's called from a plain function be trusted?** `super().__init__(); setup(self)`, where `setup` calls `Base.__init__`, runs it twice and is sound.
- **Is it a fault to take one of two keywords?** `if "stream" in kwargs: … else: kwargs["path"]` is broken, because the assumed call passes both. It's sound with either `--keyword`, and no comment can quiet it.
- **Should a package's files be judged without its `__init__.py`?** Given only app/h.py and app/logging.py, as a commit hook might, it takes `import logging` for the second, and calls a good class broken. Given the folder, it doesn't.
