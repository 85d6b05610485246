// Works out every class's lookup order from its parents. A class is its position in `parents`.
part proofs/hierarchy

import graph
import ./c3 { Demand }

pub type Lineage =
  | order(List<Size>)
  | conflict(List<Demand>)  // A demand's list is a parent's position, or past them for the bases.
  | circular(List<Size>)    // These classes inherit from each other.
  | impossible_parent(Size)

// The class is ahead of its parents, and they're in their declared order.
spec fn is_placed(parents: [List<Size>], order: [Size], class: Size) -> Bool {
  class < parents.size
    and (every parent in parents[class] { c3.precedes(order, class, parent) })
    and c3.keeps(order, parents[class])
}

pub spec fn is_lawful(parents: [List<Size>], order: [Size]) -> Bool {
  c3.is_distinct(order) and every class in order { is_placed(parents, order, class) }
}

// Whatever else the order has, each of these classes that's in it is ahead of its parents.
pub spec fn honors(order: [Size], parents: [List<Size>]) -> Bool {
  c3.is_distinct(order) and every class in order {
    class >= parents.size or every parent in parents[class] { c3.precedes(order, class, parent) }
  }
}

pub spec fn has_order(lineages: [Lineage], class: Size) -> Bool {
  class < lineages.size and lineages[class] is :order(_)
}

pub spec fn order_of(lineages: [Lineage], class: Size) -> List<Size> {
  if class < lineages.size and lineages[class] is :order(order) { order } else { [] }
}

pub spec fn is_whole_order(lineages: [Lineage], order: [Size]) -> Bool {
  order.first() is some(class) and order == order_of(lineages, class)
}

// What Python merges for a class with these bases: each one's order, and then the bases themselves.
pub spec fn lists_for(lineages: [Lineage], bases: List<Size>) -> [List<Size>] {
  bases.map(parent => order_of(lineages, parent)) + [bases]
}

// A class stands in an empty circle until its lineage has been worked out.
fn Lineage.is_pending(self) -> Bool { self is :circular([]) }

// The class has the order that Python gives it, or else a true reason that it has none.
pub spec fn is_right(
  parents: [List<Size>],
  lineages: [Lineage],
  class: Size,
  own: Lineage,
) -> Bool {
  class < parents.size and match own {
    :order(order) => order.size > 0
      and order[0] == class
      and is_lawful(parents, order)
      and (every parent in parents[class] { has_order(lineages, parent) })
      and (every ancestor in order[1..] { has_order(lineages, ancestor) })
      and c3.is_merge(lists_for(lineages, parents[class]), order[1..])
    :conflict(demands) => (every parent in parents[class] { has_order(lineages, parent) })
      and c3.is_circle(demands)
      and every demand in demands { c3.is_made_by(demand, lists_for(lineages, parents[class])) }
    :circular(group) => group.has(class) and every member in group {
      member < parents.size and any parent in parents[member] { group.has(parent) }
    }
    :impossible_parent(parent) => parents[class].has(parent)
      and parent < lineages.size
      and lineages[parent] is not :order(_) | :circular([])
  }
}

spec fn are_right_so_far(parents: [List<Size>], lineages: [Lineage]) -> Bool {
  lineages.size == parents.size and every class in 0..lineages.size {
    lineages[class] is :circular([]) or is_right(parents, lineages, class, lineages[class])
  }
}

pub type Hierarchy { pub readonly parents: List<List<Size>>, pub readonly lineages: List<Lineage> }
  claim @lineages.size == @parents.size
  claim every class in 0..@lineages.size { is_right(@parents, @lineages, class, @lineages[class]) }

// Returns the class's lineage, given those of its parents.
fn lineage_of(class: Size, parents: [List<Size>], lineages: [Lineage]) -> Lineage {
  proved require are_right_so_far(parents, lineages)
  claim is_right(parents, lineages, class, result)

  bases = parents[class]
  var lists = List<List<Size>>()
  for at, parent in bases {
    invariant every each in bases[..at] { has_order(lineages, each) }

    if lineages[parent].is_pending() { panic("parents come before their children") }
    :order(inherited) = lineages[parent] else return :impossible_parent(parent)
    lists.push(inherited)
  }

  lists.push(bases)
  match c3.merge(lists) {
    :conflict(demands) => :conflict(demands)
    :order(ancestors) => {
      if ancestors.has(class) { panic("a class that inherits from itself was set aside") }

      // Each ancestor is lawfully placed in some parent's order, and the merge keeps that order.
      prove every k in 0..bases.size {
        every ancestor in lists[k] { is_placed(parents, ancestors, ancestor) }
      } by {
        stays_placed(parents, lists[k], ancestors, ancestor)
      }

      proof leads_its_ancestors(parents, ancestors, class)
      :order([class] + ancestors)
    }
  }
}

pub fn Hierarchy.of(parents: [List<Size>]) -> Hierarchy {
  require parents.all(bases => bases.all(parent => parent < parents.size))
  claim result.parents == parents

  inheritance = graph.Graph.of(parents, (edges, bases) => {
    for parent in bases { edges.add(parent) }
  })

  // Parents come before their children here, and classes that inherit from each other together.
  groups = inheritance.strongly_connected_components().to_lists()
  var lineages = List.filled(parents.size, Lineage.circular([]))
  for members in groups {
    invariant are_right_so_far(parents, lineages)

    group = members.map(class => Size(class)).sorted()
    is_circular = group.all(class => parents[class].any(parent => group.has(parent)))
    for class in group {
      if not lineages[class].is_pending() { panic("each class is in one group") }
      lineage: Lineage = if is_circular {
        :circular(group)
      } else {
        lineage_of(class, parents, lineages)
      }

      proof stay_right(parents, lineages, class, lineage)
      lineages[class] = lineage
    }
  }

  if lineages.any(lineage => lineage.is_pending()) { panic("each class is in one group") }
  Hierarchy { parents, lineages }
}

// Returns none if the class is impossible.
pub fn Hierarchy.order(self, class: Size) -> [Size]? {
  claim if result is some(order) { order.first() == class and is_lawful(@parents, order) }

  :order(order) = @lineages[class] else return none
  order[..]
}

pub fn Hierarchy.inherits(self, class: Size, ancestor: Size) -> Bool {
  @order(class) is some(order) and order.has(ancestor)
}
