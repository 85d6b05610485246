expect merge([]) == :order([])
expect merge([[1, 0], [2, 0], [1, 2]]) == :order([1, 2, 0])

// Where several classes could come next, the earliest list wins.
expect merge([[1, 3, 0], [2, 4, 0], [1, 2]]) == :order([1, 3, 2, 4, 0])

test "lists that disagree give the two demands, and not the classes that are merely held up" {
  expect merge([[3, 0], [1, 2, 0], [2, 1, 0]]) == :conflict([
    Demand { earlier: 2, later: 1, list: 2 },
    Demand { earlier: 1, later: 2, list: 1 },
  ])
}

test "a class that's listed twice conflicts with itself" {
  expect merge([[1, 1]]) == :conflict([Demand { earlier: 1, later: 1, list: 0 }])
}

// The merge as "The Python 2.3 Method Resolution Order" words it.
fn textbook_merge(take lists: List<List<Size>>) -> List<Size>? {
  var order = List<Size>()
  loop {
    lists.retain(list => not list.is_empty())
    if lists.is_empty() { return order }
    heads = lists.map(list => list[0])
    head = try heads.first_where(class => not lists.any(list => list[1..].has(class)))
    order.push(head)
    for edit list in lists { list.retain(class => class != head) }
  }
}

type Few = Size where it < 6

test "agrees with the textbook" (drawn: List<Set<Few>>) {
  lists: List<List<Size>> = drawn.map(set => set.map(class => Size(class)))
  match merge(lists) {
    :order(order) => expect textbook_merge(lists) == order
    :conflict(_) => expect textbook_merge(lists) is none
  }
}
