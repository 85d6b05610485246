// These tests run the real main on a simulated machine, with the real Python parser.
import server/scenarios { CommandResult, run_command, write_file }

fn with_files(files: [(Str, Str)], scene: fn()) {
  scenarios.run(main, autostart: false, () => {
    for (name, text) in files { write_file(name, text) }
    scene()
  })
}

test "a folder is read once, without its hidden folders" with scenarios {
  files = [
    ("p/__init__.py", ""),
    ("p/a.py", "class Model: pass"),
    ("p/b.py", "from p import a\nclass Model(a.Model): pass"),
    ("p/.venv/c.py", "class Hidden: pass"),
  ]

  with_files(files, () => {
    output = run_command("p p/a.py").stdout
    expect output.contains("order: Model (p/b.py:2), Model (p/a.py:1), object\n")
    expect output.count("order:") == 2
  })
}

test "an impossible hierarchy is reported with the conflicting classes" with scenarios {
  source = """
    class X: pass
    class Y: pass
    class A(X, Y): pass
    class B(Y, X): pass
    class C(A, B): pass
    class D(C): pass
    class E(X, A): pass
    class F(X, X): pass
    """

  with_files([("a.py", source)], () => {
    result = run_command("a.py")
    expect result.exit_code == 1
    expect result.stdout.contains("""
        conflict: X, Y
          the order of B puts Y before X
          the order of A puts X before Y
      """)

    expect result.stdout.contains("its parent C (a.py:5) has no order")
    expect result.stdout.contains("its own list of bases puts X before A")
    expect result.stdout.contains("X is listed twice as a base")
  })
}

test "classes that inherit from each other are named" with scenarios {
  files = [("a.py", "from b import B\nclass A(B): pass"), ("b.py", "import a\nclass B(a.A): pass")]
  with_files(files, () => {
    result = run_command(".")
    expect result.exit_code == 1 and result.stdout.contains("these inherit from each other: A, B")
  })
}

test "a file that can't be read is named, and the rest are still explained" with scenarios {
  with_files([("a.py", "class A: pass"), ("bad.py", "\nclass"), ("docs/notes.txt", "")], () => {
    result = run_command("bad.py missing.py docs a.py")
    expect result.exit_code == 2 and result.stdout.contains("order: A, object")
    expect result.stderr.lines() == [
      "chains: bad.py:2: invalid syntax",
      "chains: missing.py: no such file or folder",
      "chains: docs: no Python files",
    ]
  })
}
