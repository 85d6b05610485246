// Chooses the branch to take at each fork, so that one run after another follows every path.
import ./steps { Fork, Run }

// `wishes` is any way for the branches to go: the one to take at each fork that's met, in turn.
// Past its end, the first is taken, and a wish that's too high means the last.
spec fn wished(wishes: [Size], at: Int, fork: Fork) -> Int {
  min(wishes.get(at) else 0, fork.options - 1)
}

pub spec fn grants(forks: [Fork], wishes: [Size]) -> Bool {
  every at in 0..forks.size { forks[at].picked == wished(wishes, at, forks[at]) }
}

// However the branches go, one of the runs goes that way.
pub spec fn cover_every_path(runs: [Run]) -> Bool {
  every wishes: List<Size> {
    any run in runs { grants(run.forks, wishes) }
  }
}

// Paths are followed in dictionary order, and this one isn't before the plan.
spec fn is_to_come(plan: [Fork], wishes: [Size]) -> Bool {
  every at in 0..plan.size {
    not grants(plan[..at], wishes) or wished(wishes, at, plan[at]) >= plan[at].picked
  }
}

pub type Explorer {
  pub readonly runs: List<Run> = [],
  pub readonly is_complete: Bool = false,
  plan: List<Fork> = [],  // The path to follow, which goes on by first branches after its end.
  forks_passed: Size = 0,
}
  claim every wishes: List<Size> {
    (any run in @runs { grants(run.forks, wishes) })
      or (not @is_complete and is_to_come(@plan, wishes))
  }

pub fn Explorer.new() -> Explorer { Explorer {} }

// Returns the branch that this run takes at its next fork.
pub fn Explorer.pick(edit self, options: Size) -> Size {
  claim @runs == old @runs and @is_complete == old @is_complete
  claim @forks_passed == old @forks_passed + 1
  claim @plan[@forks_passed - 1].picked == result and @plan[@forks_passed - 1].options == options

  if @forks_passed == @plan.size { @plan.push(Fork { picked: 0, options }) }
  fork = @plan[@forks_passed]
  if fork.options != options { panic("the same picks lead to the same forks") }
  @forks_passed += 1
  fork.picked
}

// Records the run, with the forks that it passed, and plans the next one.
pub fn Explorer.finish(edit self, take run: Run) {
  claim @runs == old @runs + [Run { ..old run, forks: old @plan }]

  if @forks_passed != @plan.size { panic("the same picks lead to the same forks") }
  @runs.push(Run { ..run, forks: @plan })
  @forks_passed = 0
  if next_plan(@plan) is some(plan) { @plan = plan } else { @is_complete = true }
}

// Returns none after the last path.
fn next_plan(plan: [Fork]) -> List<Fork>? {
  claim every wishes: List<Size> {
    if is_to_come(plan, wishes) and not grants(plan, wishes) {
      result is some(next) and is_to_come(next, wishes)
    }
  }

  for at, fork in reverse plan {
    invariant every wishes: List<Size> {
      if is_to_come(plan, wishes) and grants(plan[..at], wishes) { grants(plan, wishes) }
    }

    if fork.picked + 1 < fork.options {
      return plan[..at] + [Fork { ..fork, picked: fork.picked + 1 }]
    }
  }

  none
}
