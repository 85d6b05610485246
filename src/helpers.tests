import ./methods { Method }
import ./names { Source }
import ./program { Program }
import ./subject { Subject }
import ./syntax { Syntax }

pub fn program_of(text: Str) -> Program {
  Program.of([Source { name: "a.py", location: "/work/a.py", module: Syntax.parse(text) }])
}

// Returns the last class that the program's file defines.
pub fn last_class(program: Program) -> Size {
  program.classes.find_last_where(class => class.declared is not none) else panic("it has a class")
}

pub fn last_order(program: Program) -> [Size] {
  program.hierarchy.order(last_class(program)) else panic("it has an order")
}

// Returns the last class's chain of this name.
pub fn subject_of(program: Program, name: Str) -> Subject {
  Subject { program, order: last_order(program), name }
}

// Reads a method named f. Its body is given without indentation.
pub fn method_of(parameters: Str, body: Str) -> Method {
  indented = body.replace("\n", "\n  ")
  module = Syntax.parse("class A:\n def f(self, {parameters}):\n  {indented}")
  some([binding]) = module.scopes[1].bindings.get("f") else panic("it has the method")
  :method(method) = binding.value else panic("it's a plain method")
  method
}
