// The merge at the heart of C3 linearization. Classes are plain numbers here.

// One list's demand that a class comes before another. `list` is that list's position.
pub data Demand { earlier: Size, later: Size, list: Size }

pub type Merged = order(List<Size>) | conflict(List<Demand>)

pub spec fn is_distinct(order: [Size]) -> Bool {
  every j in 0..order.size {
    every i in 0..j { order[i] != order[j] }
  }
}

pub spec fn precedes(order: [Size], earlier: Size, later: Size) -> Bool {
  any j in 0..order.size {
    order[j] == later and any i in 0..j { order[i] == earlier }
  }
}

// The order has all of the list's classes, in the same sequence.
pub spec fn keeps(order: [Size], list: [Size]) -> Bool {
  (every j in 0..list.size { order.has(list[j]) }) and every j in 0..list.size {
    every i in 0..j { precedes(order, list[i], list[j]) }
  }
}

// The class hasn't been placed, but all that any list has ahead of it has been.
spec fn is_ready(lists: [List<Size>], placed: [Size], class: Size) -> Bool {
  not placed.has(class) and every k in 0..lists.size {
    every j in 0..lists[k].size {
      lists[k][j] != class or every i in 0..j { placed.has(lists[k][i]) }
    }
  }
}

// C3's rule: of the classes that are ready, take the one in the earliest list.
spec fn is_next(lists: [List<Size>], placed: [Size], class: Size) -> Bool {
  is_ready(lists, placed, class) and any k in 0..lists.size {
    lists[k].has(class) and every earlier in 0..k {
      every other in lists[earlier] { not is_ready(lists, placed, other) }
    }
  }
}

spec fn follows_the_rule(lists: [List<Size>], order: [Size]) -> Bool {
  opaque
  every j in 0..order.size { is_next(lists, order[..j], order[j]) }
}

// The order is the one that Python makes of these lists.
pub spec fn is_merge(lists: [List<Size>], order: [Size]) -> Bool {
  is_distinct(order)
    and (every list in lists { keeps(order, list) })
    and (every class in order {
      any list in lists { list.has(class) }
    })
    and follows_the_rule(lists, order)
}

pub spec fn is_made_by(demand: Demand, lists: [List<Size>]) -> Bool {
  demand.list < lists.size and precedes(lists[demand.list], demand.earlier, demand.later)
}

// Each demand's earlier class is the next one's later class, all the way round.
pub spec fn is_circle(demands: [Demand]) -> Bool {
  demands.size > 0
    and (every i in 1..demands.size { demands[i - 1].earlier == demands[i].later })
    and demands[demands.size - 1].earlier == demands[0].later
}

// `done[k]` says how many of the classes in `lists[k]` have been placed.
spec fn fits(lists: [List<Size>], done: [Size]) -> Bool {
  done.size == lists.size and every k in 0..lists.size { done[k] <= lists[k].size }
}

spec fn is_waiting(lists: [List<Size>], done: [Size], class: Size) -> Bool {
  any k in 0..lists.size {
    any i in done[k] + 1..lists[k].size { lists[k][i] == class }
  }
}

// Each of the first `count` lists is finished, or its head is waiting.
spec fn are_stuck(lists: [List<Size>], done: [Size], count: Int) -> Bool {
  every k in 0..min(count, min(lists.size, done.size)) {
    if done[k] < lists[k].size { is_waiting(lists, done, lists[k][done[k]]) }
  }
}

// The order has exactly the done part of each list.
spec fn has_placed(lists: [List<Size>], done: [Size], order: [Size]) -> Bool {
  fits(lists, done) and every k in 0..lists.size {
    every i in 0..lists[k].size { order.has(lists[k][i]) == (i < done[k]) }
  }
}

proof fn keeps_to_the_rule(lists: [List<Size>], done: [Size], order: [Size], class: Size) {
  require has_placed(lists, done, order), follows_the_rule(lists, order)
  require not is_waiting(lists, done, class)
  require any k in 0..lists.size {
    done[k] < lists[k].size and lists[k][done[k]] == class and are_stuck(lists, done, k)
  }

  claim follows_the_rule(lists, order + [class])
}

// Returns a demand that keeps the class from being placed next, if there is one.
fn obstacle(lists: [List<Size>], done: [Size], class: Size) -> Demand? {
  proved require fits(lists, done)
  claim (result is not none) == is_waiting(lists, done, class)
  claim if result is some(demand) {
    is_made_by(demand, lists)
      and demand.later == class
      and done[demand.list] < lists[demand.list].size
      and demand.earlier == lists[demand.list][done[demand.list]]
  }

  for k, list in lists {
    for i in done[k] + 1..list.size {
      if list[i] == class {
        return Demand { earlier: list[done[k]], later: class, list: k }
      }
    }
  }

  none
}

// Returns the first class at the head of a list that isn't waiting in any list's tail.
fn next_class(lists: [List<Size>], done: [Size]) -> Size? {
  proved require fits(lists, done)
  claim if result is some(class) {
    not is_waiting(lists, done, class) and any k in 0..lists.size {
      done[k] < lists[k].size and lists[k][done[k]] == class and are_stuck(lists, done, k)
    }
  } else {
    are_stuck(lists, done, lists.size)
  }

  for k, list in lists {
    if done[k] < list.size and obstacle(lists, done, list[done[k]]) is none { return list[done[k]] }
  }

  none
}

// When every head is waiting for another head, following the waits leads round in a circle.
fn find_circle(lists: [List<Size>], done: [Size], start: Size) -> List<Demand> {
  proved require fits(lists, done)
  claim is_circle(result)
  claim every demand in result { is_made_by(demand, lists) }

  var demands = List<Demand>(), class = start
  loop {
    invariant every demand in demands { is_made_by(demand, lists) }
    invariant every i in 1..demands.size { demands[i - 1].earlier == demands[i].later }
    invariant demands.is_empty() or demands[demands.size - 1].earlier == class

    if demands.find_where(demand => demand.later == class) is some(at) { return demands[at..] }
    demand = obstacle(lists, done, class) else panic("every head is waiting")
    demands.push(demand)
    class = demand.earlier
  }
}

// Merges the lists into one order that keeps the sequence of each, as Python does.
pub fn merge(lists: [List<Size>]) -> Merged {
  claim if result is :order(order) { is_merge(lists, order) }
  claim if result is :conflict(demands) {
    is_circle(demands) and every demand in demands { is_made_by(demand, lists) }
  }

  var order = List<Size>(), done = List.filled(lists.size, Size(0))
  loop {
    // The order has exactly the done part of each list, and keeps its sequence.
    invariant has_placed(lists, done, order) and follows_the_rule(lists, order)
    invariant every k in 0..lists.size {
      every j in 0..done[k] {
        every i in 0..j { precedes(order, lists[k][i], lists[k][j]) }
      }
    }

    class = next_class(lists, done) else break
    proof keeps_to_the_rule(lists, done, order, class)
    order.push(class)
    done = List.filled_by(lists.size, k => {
      if lists[k].get(done[k]) == class { done[k] + 1 } else { done[k] }
    })
  }

  for k, list in lists {
    if done[k] < list.size { return :conflict(find_circle(lists, done, list[done[k]])) }
  }

  :order(order)
}

// A conflict is never a false alarm: no order at all keeps the lists that it comes from.
pub proof fn a_circle_rules_out_every_order(lists: [List<Size>], demands: [Demand], order: [Size]) {
  require is_circle(demands), every demand in demands { is_made_by(demand, lists) }
  require is_distinct(order)
  claim not every list in lists { keeps(order, list) }

  no_order_meets_a_circle(demands, order)
}

pub proof fn no_order_meets_a_circle(demands: [Demand], order: [Size]) {
  require is_circle(demands), is_distinct(order)
  claim not every demand in demands { precedes(order, demand.earlier, demand.later) }

  if every demand in demands { precedes(order, demand.earlier, demand.later) } {
    prove every i in 0..demands.size { precedes(order, demands[i].earlier, demands[0].later) }
  }
}

proof fn merges_start_alike(lists: [List<Size>], one: [Size], other: [Size], count: Int) {
  require follows_the_rule(lists, one), follows_the_rule(lists, other)
  require 0 <= count <= min(one.size, other.size)
  claim one[..count] == other[..count]

  if count > 0 { merges_start_alike(lists, one, other, count - 1) }
}

// The rule leaves no choice.
pub proof fn has_one_merge(lists: [List<Size>], one: [Size], other: [Size]) {
  require is_merge(lists, one), is_merge(lists, other)
  claim one == other

  merges_start_alike(lists, one, other, min(one.size, other.size))
}
