test "each path is followed once, even where the forks depend on earlier picks" {
  var explorer = Explorer.new()
  while not explorer.is_complete {
    if explorer.pick(3) == 1 { _ = explorer.pick(2) }
    explorer.finish(Run {})
  }

  picks: List<List<Size>> = explorer.runs.map(run => run.forks.map(fork => fork.picked))
  expect picks == [[0], [1, 0], [1, 1], [2]]
}
