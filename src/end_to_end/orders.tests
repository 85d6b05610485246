// Classes that have no lookup order, or may have none.
import server/scenarios { CommandResult, run_command }
import ../main { with_files }

test "an impossible hierarchy is reported with the conflicting classes" with scenarios {
  source = """
    class X: pass
    class Y: pass
    class A(X, Y): pass
    class B(Y, X): pass
    class C(A, B): pass
    class D(C): pass
    class E(X, A): pass
    class F(X, X): pass
    """

  with_files([("a.py", source)], () => {
    result = run_command("a.py")
    expect result.exit_code == 1
    expect result.stdout.contains("""
        conflict: X, Y
          the order of B puts Y before X
          the order of A puts X before Y
      """)

    expect result.stdout.contains("its parent C (a.py:5) has no order")
    expect result.stdout.contains("its own list of bases puts X before A")
    expect result.stdout.contains("X is listed twice as a base")
  })
}

test "classes that inherit from each other are named" with scenarios {
  files = [("a.py", "from b import B\nclass A(B): pass"), ("b.py", "import a\nclass B(a.A): pass")]
  with_files(files, () => {
    result = run_command(".")
    expect result.exit_code == 1 and result.stdout.contains("these inherit from each other: A, B")
  })
}

test "a class that's perhaps impossible counts as unsure, and says why" with scenarios {
  source = "class A: pass\nclass B(A): pass\nclass C(A, B, metaclass=Meta): pass"
  with_files([("a.py", source)], () => {
    result = run_command("a.py")
    expect result.exit_code == 3 and result.stdout.contains("a metaclass may settle this")
    expect run_command("a.py --problems") == CommandResult {
      exit_code: 3,
      stdout: """
        C (a.py:3): perhaps impossible
          conflict: A, B
            the order of B puts B before A
            its own list of bases puts A before B
            a subscript, a decorator or a metaclass may settle this

        3 classes: 2 sound, 1 perhaps impossible

        """,
    }
  })
}

test "--problems shows a conflict that a decorator may settle" with scenarios {
  source = """
    from app import register

    @register
    class A:
        pass

    class B(A):
        pass

    class C(A, B):
        pass
    """

  with_files([("order.py", source)], () => {
    expect run_command("--problems order.py") == CommandResult {
      exit_code: 3,
      stdout: """
        C (order.py:10): perhaps impossible
          conflict: A, B
            the order of B puts B before A
            its own list of bases puts A before B
            a subscript, a decorator or a metaclass may settle this

        3 classes: 2 unsure, 1 perhaps impossible

        """,
    }
  })
}
