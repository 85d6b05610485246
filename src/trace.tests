import ./helpers { program_of, subject_of }
import ./steps { Fault }

// Traces the last class's method f. In the source, `f(` at the start of a line defines it.
fn traced(text: Str, keywords: List<Text> = []) -> (Program, Trace) {
  program = program_of(text.replace("\n f(", "\n def f("))
  result = trace(subject_of(program, "f"), Arguments { keywords })
  (program, result)
}

fn paths(text: Str, keywords: List<Text> = []) -> List<Text> {
  (program, result) = traced(text, keywords)
  result.runs.map(run => run.steps.map(step => program.classes[step.class].name).join(" "))
}

fn first_steps(text: Str, keywords: List<Text> = []) -> List<Step> {
  traced(text, keywords).1.runs[0].steps
}

fn faults(text: Str, keywords: List<Text> = []) -> List<Fault> {
  first_steps(text, keywords).flat_map(step => step.faults)
}

fn doubts(text: Str) -> List<Doubt> { first_steps(text).flat_map(step => step.doubts) }

const root = "class R:\n f(self, size=0): pass\n"

fn child(body: Str) -> Text { root + "class A(R):\n f(self, **kw):\n  {body}\n" }

test "super goes to the next class in the object's order, and a name goes to that class" {
  sides = child("super().f()") + "class B(R):\n f(self): R.f(self)\n"
  expect paths(sides + "class C(A, B): pass") == ["A B R"]
  expect paths(sides + "class C(B, A): pass") == ["B R"]
  expect paths(sides + "class C(A, B):\n f(self): super(A, self).f()") == ["C B R"]
  expect paths(sides + "class C(A, B):\n f(self): A.f(self); B.f(self)") == ["C A B R B R"]
}

test "keywords are taken, read or passed on" {
  steps = first_steps(child("kw.pop('a'); kw['size']; super().f(**kw)"), ["a", "size"])
  expect steps[0].taken == ["a"] and steps[0].read == ["size"] and steps[0].passed == ["size"]
  expect steps[1].taken == ["size"]
}

test "arguments that Python would refuse are faults" {
  expect faults(child("super().f(**kw)"), ["a"]) == [:unexpected("a")]
  expect faults(child("super().f(size=1, **kw)"), ["size"]) == [:doubled("size")]
  expect faults(child("super().f(1, **kw)"), ["size"]) == [:doubled("size")]
  expect faults(child("super().f(1, 2, 3)")) == [:too_many_positional(2)]
  expect faults(child("kw.pop('a')")) == [:absent_keyword("a")]
  expect faults("class A:\n f(self, a): pass") == [:missing("a")]
}

test "a call that has nowhere to go is a fault" {
  expect faults("class A:\n f(self): super().f()") == [:no_parent_method(2)]
  expect faults(root + "class B:\n f(self): super(R, self).f()") == [:not_an_ancestor(4)]
  expect faults(child("super(type(self), self).f()") + "class B(A): pass") == [:endless(0)]
}

test "every branch is followed, but a test of kwargs only the way that it goes" {
  expect paths(child("if x: return\n  super().f()")) == ["A", "A R"]
  expect paths(child("if 'a' in kw: super().f()"), ["a"]) == ["A R"]
  expect paths(child("if 'a' in kw: super().f()")) == ["A"]
  expect paths(child("tidy(kw)\n  if 'a' in kw: super().f()")) == ["A R", "A"]
  expect paths(child("try: return\n  finally: super().f()")) == ["A R"]
}

test "what can't be followed is a doubt" {
  expect doubts("class A(str):\n f(self): super().f()") == [:unknown_base]
  expect doubts("class A:\n @cached\n f(self): pass") == [:decorated("cached")]
  expect doubts(child("base.f(self)")) == [:unknown_target(5)]
  expect doubts(child("tidy(kw); super().f(**kw)")) == [:unseen_arguments(5)]
  expect doubts(child("tidy(kw); kw.pop('a'); kw.pop('b', 0)")) == [:unseen_keyword("a")]
  expect doubts(child("self.g()\n def g(self): super().f()")) == [:side_door("g")]
  expect doubts(child("run(R.f)")) is [:obscure(5, :mention(_))]
  expect doubts(child("os.f(1)")) == []

  // Here the class would arrive as a second argument.
  expect doubts(root + "class A(R):\n @classmethod\n f(cls): R.f(cls)") is [:obscure(5, _)]
}

test "a chain with too many paths or steps is cut short, and says so" {
  many_paths = traced(child("if x: super().f()\n  ".repeat(40))).1
  expect many_paths.runs.size == max_paths and not many_paths.is_complete
  expect traced(child("if x: super().f()\n  ".repeat(10))).1.is_complete

  var doubling = "class C0:\n f(self): pass\n"
  for n in 0..60 {
    doubling.add("class C{n + 1}(C{n}):\n f(self): super().f(); super().f()\n")
  }

  expect first_steps(doubling).size == max_steps and doubts(doubling).has(:too_many_steps)
}

test "a keyword isn't needed where a test of kwargs keeps it from being looked up" {
  body = each(
    "if 'a' in kw and ready: kw['a']",
    "if 'a' in kw and kw['a']: kw.pop('a')",
    "if kw.get('a'): kw['a']",
    "if kw.get('a') is not None: kw.pop('a')",
    "if not 'a' in kw.keys(): return\n  kw['a']",
  )

  expect traced(child(body)).1.runs.all(run => run.steps[0].faults.is_empty())
}

test "a method that refuses leftover keywords raises, however it tests for them" {
  body = each("assert not kw, kw", "if len(kw) > 0: raise E", "assert len(kw) == 0")
  expect traced(child(body), ["a"]).1.runs.map(run => run.raises) == [true]
  expect traced(child(body)).1.runs.map(run => run.raises) == [false]
}

test "super may find the method among an unknown base's ancestors" {
  text = "class A(Unknown):\n f(self): super(Unknown, self).f()"
  expect faults(text) == [] and doubts(text) == [:unknown_target(2)]
  expect faults(root + "class A(Unknown, R):\n f(self): super(Unknown, self).f(color=1)") == []
}

test "a built-in that isn't in the order is as unknown as any other class" {
  base = each("", "Unknown", "KeyError")
  caller = "class A({base}):\n f(self): OSError.f(self)"
  expect doubts(caller) == [:unknown_target(2)]
  expect doubts("class Other(OSError): pass\n" + caller) == [:unknown_base]
}
