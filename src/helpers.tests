import ./names { Source }
import ./program { Program }
import ./syntax { Syntax }

pub fn program_of(text: Str) -> Program {
  Program.of([Source { name: "a.py", location: "/work/a.py", module: Syntax.parse(text) }])
}

// Returns the last class that the program's file defines.
pub fn last_class(program: Program) -> Size {
  program.classes.find_last_where(class => class.declared is not none) else panic("it has a class")
}
