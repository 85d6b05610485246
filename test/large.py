#!/usr/bin/env python3
"""Runs $PROGRAM on hierarchies that are far deeper, wider and more tangled than real ones."""
import os
import subprocess


def check(source, exit_code, summary, *options):
    with open("large.py", "w") as file:
        file.write(source)
    result = subprocess.run([os.environ["PROGRAM"], "large.py", *options], capture_output=True, text=True)
    assert (result.returncode, result.stderr) == (exit_code, ""), (result.returncode, result.stderr)
    assert result.stdout.splitlines()[-1] == summary, result.stdout[-200:]


def cooperative(name, bases, parameters=""):
    return f"class {name}({bases}):\n def __init__(self, {parameters}**kw): super().__init__(**kw)\n"


many = "".join(cooperative(f"C{n}", "") for n in range(10_000))
check(many, 0, "10,000 classes: 10,000 sound")

deep = cooperative("C0", "") + "".join(cooperative(f"C{n + 1}", f"C{n}") for n in range(1100))
check(deep, 0, "1 class: 1 sound", "--class", "C900")
check(deep, 3, "1 class: 1 unsure", "--class", "C1100")

wide = "".join(cooperative(f"C{n}", "", f"k{n}, ") for n in range(500))
check(wide + f"class All({', '.join(f'C{n}' for n in range(500))}): pass", 0, "501 classes: 501 sound")

# Each reads every keyword on just one of its paths.
logging = wide.replace(": super()", ": debug and print(f'{kw}'); super()")
check(logging + f"class All({', '.join(f'C{n}' for n in range(500))}): pass", 0, "501 classes: 501 sound")

descendants = "".join(cooperative(f"C{n + 1}", f"C{n}") for n in range(900))
check(cooperative("C0", "OSError") + descendants, 0, "901 classes: 901 sound")
replacing = "class C0(OSError):\n def __init__(self): work()  # chains: replaces\n"
check(replacing + descendants, 0, "901 classes: 901 sound")

# Each calls past its parent, so half of each order is replaced.
leaping = "".join(
    f"class C{n + 2}(C{n + 1}):\n def __init__(self): C{n}.__init__(self)  # chains: replaces\n" for n in range(900)
)
check(replacing + cooperative("C1", "C0") + leaping, 0, "1 class: 1 sound", "--class", "C901")

clashing = "@wrap\nclass Rows(list): pass\nclass C0(Rows, dict): pass\n"
check(clashing + descendants, 3, "902 classes: 1 unsure, 901 perhaps impossible")

# No call suits both __new__ and __init__ here, so the search for one has to run to its end.
handing_on = " def __new__(cls, *args, **kw): return super().__new__(cls, *args, **kw)\n"
shutting_out = " def __new__(cls, *args): return super().__new__(cls)\n"
mixins = "".join(
    f"class C{n}:\n def __init__(self, k{n}, *args, **kw): kw.get('p{n}'); super().__init__(*args, **kw)\n"
    for n in range(100)
)
mixins += "class Last:\n def __init__(self, *args, key, **kw): work()\n"
for new in [handing_on, shutting_out]:
    bases = "".join(f"C{n}, " for n in range(100))
    check(f"{mixins}class All({bases}Last):\n{new}", 1, "1 class: 1 broken", "--class", "All")

# Each diamond doubles the steps, and each branch doubles the paths.
diamonds = "class D0:\n def __init__(self): work()\n" + "".join(
    f"class L{n}(D{n}):\n def __init__(self):\n  if lazy: D{n}.__init__(self)\n"
    f"class R{n}(D{n}):\n def __init__(self): D{n}.__init__(self)\n"
    f"class D{n + 1}(L{n}, R{n}):\n def __init__(self): L{n}.__init__(self); R{n}.__init__(self)\n"
    for n in range(30)
)
check(diamonds, 1, "1 class: 1 broken", "--class", "D30")
