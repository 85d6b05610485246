test "the example from Python's guide to the method resolution order" {
  (o, a, b, c, d, e, k1, k2, k3, z) = (0, 1, 2, 3, 4, 5, 6, 7, 8, 9)
  hierarchy =
    Hierarchy.of([[], [o], [o], [o], [o], [o], [a, b, c], [d, b, e], [d, a], [k1, k2, k3]])
  expect hierarchy.lineages[z] == :order([z, k1, k2, k3, d, a, b, c, e, o])
}

test "a parent may be listed after its child" {
  expect Hierarchy.of([[1, 2], [3], [3], []]).lineages[0] == :order([0, 1, 2, 3])
}

test "a parent ahead of its own child is a conflict, and what inherits from it is impossible" {
  hierarchy = Hierarchy.of([[], [0], [0, 1], [2]])
  expect hierarchy.lineages[2] == :conflict([
    Demand { earlier: 1, later: 0, list: 1 },
    Demand { earlier: 0, later: 1, list: 2 },
  ])

  expect hierarchy.lineages[3] == :impossible_parent(2)
}

test "classes that inherit from each other are named together" {
  expect Hierarchy.of([[1], [0], [1], [3]]).lineages
    == [:circular([0, 1]), :circular([0, 1]), :impossible_parent(1), :circular([3])]
}

type Few = Size where it < 6

test "any parents give an answer, and a class with one possible parent has an order" (
  drawn: [List<Few>; 6],
) {
  parents: List<List<Size>> = drawn.map(bases => bases.map(parent => Size(parent)))
  hierarchy = Hierarchy.of(parents)
  for class, bases in parents {
    if bases is [parent] and hierarchy.order(parent) is some(inherited) {
      expect hierarchy.lineages[class] == :order([class] + inherited)
    }
  }
}
