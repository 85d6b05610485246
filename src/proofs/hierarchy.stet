part of hierarchy

proof fn stays_placed(parents: [List<Size>], list: [Size], order: [Size], class: Size) {
  require is_placed(parents, list, class), list.has(class), c3.keeps(order, list)
  claim is_placed(parents, order, class)
}

proof fn leads_its_ancestors(parents: [List<Size>], ancestors: [Size], class: Size) {
  require class < parents.size, not ancestors.has(class)
  require is_lawful(parents, ancestors), c3.keeps(ancestors, parents[class])
  claim is_lawful(parents, [class] + ancestors)
}

// What's known of a class only rests on classes that are no longer pending.
proof fn stay_right(parents: [List<Size>], lineages: [Lineage], class: Size, own: Lineage) {
  require are_right_so_far(parents, lineages), is_right(parents, lineages, class, own)
  require lineages[class] is :circular([])
  claim are_right_so_far(parents, lineages.with_item_at(class, own))

  after = lineages.with_item_at(class, own)
  prove every other in 0..lineages.size {
    after[other] is :circular([]) or is_right(parents, after, other, after[other])
  } by {
    if after[other] is :order(_) | :conflict(_) {
      prove lists_for(after, parents[other]) == lists_for(lineages, parents[other])
    }
  }
}

// The last member of a circle in the order would have a parent after it.
pub proof fn no_order_has_a_circle(parents: [List<Size>], group: [Size], order: [Size], from: Int) {
  require honors(order, parents), 0 <= from <= order.size
  require every member in group {
    member < parents.size and any parent in parents[member] { group.has(parent) }
  }

  claim every at in from..order.size { not group.has(order[at]) }
  decreases order.size - from

  if from < order.size { no_order_has_a_circle(parents, group, order, from + 1) }
}

// Python accepts a class if it has accepted its parents, and their orders have a merge.
pub proof fn what_python_accepts_gets_its_order(hierarchy: Hierarchy, class: Size, merged: [Size]) {
  require class < hierarchy.parents.size
  require every parent in hierarchy.parents[class] { has_order(hierarchy.lineages, parent) }
  require c3.is_merge(lists_for(hierarchy.lineages, hierarchy.parents[class]), merged)
  claim hierarchy.lineages[class] is :order(order) and order == [class] + merged

  lists = lists_for(hierarchy.lineages, hierarchy.parents[class])
  match hierarchy.lineages[class] {
    :order(order) => c3.has_one_merge(lists, order[1..], merged)
    :conflict(demands) => c3.a_circle_rules_out_every_order(lists, demands, merged)
    :circular(group) => {
      prove every parent in hierarchy.parents[class] { not group.has(parent) } by {
        no_order_has_a_circle(hierarchy.parents, group, order_of(hierarchy.lineages, parent), 0)
      }
    }
    :impossible_parent(_) => {}
  }
}

// An order only depends on the parents of the classes that are in it.
pub proof fn orders_agree(one: Hierarchy, other: Hierarchy, class: Size, from: Int) {
  require has_order(one.lineages, class), 0 <= from <= order_of(one.lineages, class).size
  require every each in order_of(one.lineages, class) {
    each < one.parents.size
      and each < other.parents.size
      and other.parents[each] == one.parents[each]
  }

  spec order = order_of(one.lineages, class)
  claim every at in from..order.size {
    has_order(other.lineages, order[at])
      and order_of(other.lineages, order[at]) == order_of(one.lineages, order[at])
  }

  decreases order_of(one.lineages, class).size - from

  if from < order.size {
    orders_agree(one, other, class, from + 1)
    each = order[from]

    prove lists_for(other.lineages, other.parents[each])
      == lists_for(one.lineages, one.parents[each])
    what_python_accepts_gets_its_order(other, each, order_of(one.lineages, each)[1..])
  }
}

// A class's order has only its ancestors, so they follow it in any order that honors the parents.
pub proof fn ancestors_follow(hierarchy: Hierarchy, class: Size, order: [Size], at: Int) {
  require honors(order, hierarchy.parents), 0 <= at < order.size, order[at] == class
  claim every ancestor in order_of(hierarchy.lineages, class) {
    ancestor == class or c3.precedes(order, class, ancestor)
  }

  decreases order.size - at

  if has_order(hierarchy.lineages, class) {
    prove every parent in hierarchy.parents[class] {
      every ancestor in order_of(hierarchy.lineages, parent) { c3.precedes(order, class, ancestor) }
    } by {
      if order.find(parent) is some(later) { ancestors_follow(hierarchy, parent, order, later) }
    }
  }
}
