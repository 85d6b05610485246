# Notes

## Open questions about the spec
- **Which call is checked?** The spec tracks keyword arguments, but a class doesn't say what its callers pass. The command assumes a caller who passes every keyword that the chain asks for, and prints that call. "Sound" is about that call.
- **Which classes are concrete?** Taken to be all but those with an abstract method left, protocols, and classes whose name ends in `Mixin`.
- **Is it a fault to override a method without calling the parent's?** Taken to be one for `__init__`, and not for other methods, unless it also cuts off a class that the overriding class doesn't inherit from.

## Rules that must always hold
1. In every order, each class appears once, ahead of its parents, with its parents in their declared order.
2. A hierarchy is only called impossible if it is, and the report names the classes that conflict.
3. A chain through an unknown base is never called sound. Nor is one with code that couldn't be followed.
4. No setup is skipped or run twice without my being told.
5. No keyword argument goes missing from the account: a method takes it, collects it or refuses it.
6. My code is only read. It's never run or changed.
