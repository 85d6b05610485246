import ./methods { Method }
import ./names { Source }
import ./program { Program }
import ./syntax { Syntax }

pub fn program_of(text: Str) -> Program {
  Program.of([Source { name: "a.py", location: "/work/a.py", module: Syntax.parse(text) }])
}

// Returns the last class that the program's file defines.
pub fn last_class(program: Program) -> Size {
  program.classes.find_last_where(class => class.declared is not none) else panic("it has a class")
}

// Reads a method named f. Its body is given without indentation.
pub fn method_of(parameters: Str, body: Str) -> Method {
  indented = body.replace("\n", "\n  ")
  module = Syntax.parse("class A:\n def f(self, {parameters}):\n  {indented}")
  some([binding]) = module.scopes[1].bindings.get("f") else panic("it has the method")
  :method(method) = binding.value else panic("it's a plain method")
  method
}
