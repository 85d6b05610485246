part of conflicts

// The demand comes from the class's own bases, from inheritance, or from an order that's all known.
spec fn is_firm(program: Program, class: Size, demand: Demand) -> Bool {
  Hierarchy { parents, lineages } = program.hierarchy
  class >= parents.size
    or demand.list >= parents[class].size
    or order_of(lineages, demand.earlier).has(demand.later)
    or has_no_unknown(program, order_of(lineages, parents[class][demand.list]))
}

spec fn is_hopeless(program: Program, class: Size) -> Bool {
  class < program.hierarchy.lineages.size and match program.hierarchy.lineages[class] {
    :conflict(demands) => every demand in demands { is_firm(program, class, demand) }
    :circular(_) => true
    :order(_) | :impossible_parent(_) => false
  }
}

// Any real order for the class would have the culprit in it.
spec fn dooms(program: Program, culprit: Size, class: Size) -> Bool {
  every real: Hierarchy {
    not (may_be_real(program, real) and has_order(real.lineages, class))
      or order_of(real.lineages, class).has(culprit)
  }
}

proof fn a_firm_demand_is_real(program: Program, real: Hierarchy, class: Size, demand: Demand) {
  require may_be_real(program, real), class < program.classes.size, has_order(real.lineages, class)
  require real.parents[class] == program.hierarchy.parents[class], is_firm(program, class, demand)
  require every parent in real.parents[class] { has_order(program.hierarchy.lineages, parent) }
  require c3.is_made_by(
    demand,
    hierarchy.lists_for(program.hierarchy.lineages, real.parents[class]),
  )
  claim c3.precedes(order_of(real.lineages, class), demand.earlier, demand.later)

  seen = program.hierarchy
  order = order_of(real.lineages, class)
  bases = real.parents[class]
  if demand.list < bases.size {
    parent = bases[demand.list]
    inherited = order_of(seen.lineages, parent)
    prove c3.precedes(inherited, demand.earlier, demand.later)
    if has_no_unknown(program, inherited) {
      hierarchy.orders_agree(seen, real, parent, 0)
      prove hierarchy.lists_for(real.lineages, bases)[demand.list] == inherited
      prove c3.precedes(order[1..], demand.earlier, demand.later)
    } else {
      prove order.has(parent)
      if order.find(parent) is some(at) { hierarchy.ancestors_follow(seen, parent, order, at) }
      prove order.has(demand.earlier)
      if order.find(demand.earlier) is some(at) {
        hierarchy.ancestors_follow(seen, demand.earlier, order, at)
      }
    }
  } else {
    prove c3.precedes(bases, demand.earlier, demand.later)
  }
}

proof fn is_in_no_real_order(program: Program, real: Hierarchy, culprit: Size, class: Size) {
  require may_be_real(program, real), is_hopeless(program, culprit), has_order(real.lineages, class)
  claim not order_of(real.lineages, class).has(culprit)

  match program.hierarchy.lineages[culprit] {
    :circular(group) => {
      hierarchy.no_order_has_a_circle(
        program.hierarchy.parents,
        group,
        order_of(real.lineages, class),
        0,
      )
    }
    :conflict(demands) => if has_order(real.lineages, culprit) {
      prove program.classes[culprit].declared is not none
      order = order_of(real.lineages, culprit)
      prove every demand in demands { c3.precedes(order, demand.earlier, demand.later) } by {
        a_firm_demand_is_real(program, real, culprit, demand)
      }

      c3.no_order_meets_a_circle(demands, order)
    }
    :order(_) | :impossible_parent(_) => {}
  }
}

proof fn a_hopeless_ancestor_is_fatal(program: Program, culprit: Size, class: Size) {
  require is_hopeless(program, culprit), dooms(program, culprit, class)
  claim is_never_accepted(program, class)

  prove every real: Hierarchy {
    if may_be_real(program, real) and has_order(real.lineages, class) {
      not order_of(real.lineages, class).has(culprit)
    }
  } by {
    is_in_no_real_order(program, real, culprit, class)
  }
}

// The claims above aren't empty: the unknown bases may really inherit straight from object.
pub proof fn what_was_read_may_be_real(program: Program) {
  claim may_be_real(program, program.hierarchy)
}
