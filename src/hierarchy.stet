// Works out every class's lookup order from its parents. A class is its position in `parents`.
import graph
import ./c3 { Demand }

pub type Lineage =
  | order(List<Size>)
  | conflict(List<Demand>)  // A demand's list is a parent's position, or past them for the bases.
  | circular(List<Size>)    // These classes inherit from each other.
  | impossible_parent(Size)

// The class is ahead of its parents, and they're in their declared order.
spec fn is_placed(parents: [List<Size>], order: [Size], class: Size) -> Bool {
  class < parents.size
    and (every parent in parents[class] { c3.precedes(order, class, parent) })
    and c3.keeps(order, parents[class])
}

pub spec fn is_lawful(parents: [List<Size>], order: [Size]) -> Bool {
  c3.is_distinct(order) and every class in order { is_placed(parents, order, class) }
}

proof fn stays_placed(parents: [List<Size>], list: [Size], order: [Size], class: Size) {
  require is_placed(parents, list, class), list.has(class), c3.keeps(order, list)
  claim is_placed(parents, order, class)
}

proof fn leads_its_ancestors(parents: [List<Size>], ancestors: [Size], class: Size) {
  require class < parents.size, not ancestors.has(class)
  require is_lawful(parents, ancestors), c3.keeps(ancestors, parents[class])
  claim is_lawful(parents, [class] + ancestors)

  order = [class] + ancestors
  prove every ancestor in ancestors { is_placed(parents, order, ancestor) }
}

spec fn are_lawful(parents: [List<Size>], lineages: [Lineage]) -> Bool {
  lineages.size == parents.size and every class in 0..lineages.size {
    if lineages[class] is :order(order) {
      order.size > 0 and order[0] == class and is_lawful(parents, order)
    }
  }
}

pub type Hierarchy { pub readonly parents: List<List<Size>>, pub readonly lineages: List<Lineage> }
  claim are_lawful(@parents, @lineages)

// Returns the class's lineage, given those of its parents.
fn lineage_of(class: Size, parents: [List<Size>], lineages: [Lineage]) -> Lineage {
  proved require are_lawful(parents, lineages)
  claim if result is :order(order) {
    order.size > 0 and order[0] == class and is_lawful(parents, order)
  }

  bases = parents[class]
  var lists = List<List<Size>>()
  for parent in bases {
    :order(inherited) = lineages[parent] else return :impossible_parent(parent)
    lists.push(inherited)
  }

  lists.push(bases)
  match c3.merge(lists) {
    :conflict(demands) => :conflict(demands)
    :order(ancestors) => {
      if ancestors.has(class) { panic("a class that inherits from itself was set aside") }

      // Each ancestor is lawfully placed in some parent's order, and the merge keeps that order.
      prove every k in 0..bases.size {
        every ancestor in lists[k] { is_placed(parents, ancestors, ancestor) }
      } by {
        stays_placed(parents, lists[k], ancestors, ancestor)
      }

      proof leads_its_ancestors(parents, ancestors, class)
      :order([class] + ancestors)
    }
  }
}

pub fn Hierarchy.of(parents: [List<Size>]) -> Hierarchy {
  require parents.all(bases => bases.all(parent => parent < parents.size))
  claim result.parents == parents

  inheritance = graph.Graph.of(parents, (edges, bases) => {
    for parent in bases { edges.add(parent) }
  })

  // Parents come before their children here, and classes that inherit from each other together.
  groups = inheritance.strongly_connected_components().to_lists()
  var lineages = List.filled(parents.size, Lineage.circular([]))
  for members in groups {
    group = members.map(class => Size(class)).sorted()
    for class in group {
      is_circular = group.size > 1 or parents[class].has(class)
      lineages[class] = if is_circular {
        :circular(group)
      } else {
        lineage_of(class, parents, lineages)
      }
    }
  }

  Hierarchy { parents, lineages }
}

// Returns none if the class is impossible.
pub fn Hierarchy.order(self, class: Size) -> [Size]? {
  claim if result is some(order) { order.first() == class and is_lawful(@parents, order) }

  :order(order) = @lineages[class] else return none
  order[..]
}

pub fn Hierarchy.inherits(self, class: Size, ancestor: Size) -> Bool {
  @order(class) is some(order) and order.has(ancestor)
}
