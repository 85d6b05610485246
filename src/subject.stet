// Says which chain is meant: one method of one class.
import ./program { Program }

// The method `name` of the class whose lookup order is `order`.
pub data Subject {
  program: read Program,
  order: [Size],
  name: Str,
  is_statement: Bool = false,  // It's called by the class statement, which skips the class itself.
}

// Returns the classes whose methods belong in the chain.
pub fn Subject.classes(self) -> [Size] {
  if @is_statement { @order[1..] } else { @order }
}

// An unknown base may itself inherit from a built-in, and so really come before it.
pub fn Subject.may_come_later(self, class: Size) -> Bool {
  @program.is_built_in(class) and @order.any(each => @program.is_unknown(each))
}

// Every class's setup has to run unless a comment replaces it. Any other method needs no comment.
pub fn Subject.is_setup(self) -> Bool { @name == "__init__" }
