// Collects one large job by waits for its group, while its parent has another. That takes a
// fraction of a second, and would take minutes if each wait searched the other job again.

import jobcontrol { Collected, JobControl, Notice, Pid }

const time_limit = 10s

type Arrangement = older | newer | in_turn

fn main() {
  for arrangement in Arrangement.all { collect_exits(arrangement) }
}

fn collect_exits(arrangement: Arrangement) {
  size = 500_000
  var jobs = JobControl.new(u32(2 * size + 1))
  shell = jobs.spawn()
  first = start_job(edit jobs, shell, size)
  second = start_job(edit jobs, shell, size)
  if arrangement == :in_turn {
    for at in 0..size {
      for child in [first[at], second[at]] { jobs.exit(child, ignore) }
    }
  } else {
    for child in first + second { jobs.exit(child, ignore) }
  }

  job = if arrangement == :newer { second } else { first }
  group = job[0].own_group()
  start = Clock.monotonic()
  for child in job {
    if jobs.wait(shell, :group(group)) != Collected { child, change: :exited(0) } {
      panic("an exit was lost or out of order")
    }

    if Clock.monotonic() - start > time_limit { panic("{arrangement} took over {time_limit}") }
  }

  Console.print("{(Clock.monotonic() - start).ms()} ms for {size} exits: {arrangement}")
  _ = jobs.wait(shell, :group(group)) catch :no_such_child { return }
  panic("a wait for a group with no children wasn't refused")
}

// Forks children into a group that the first of them leads.
fn start_job(edit jobs: JobControl, shell: Pid, size: Size) -> List<Pid> {
  members = List.filled_by(size, _ => jobs.fork(shell))
  for member in members {
    jobs.set_group(shell, member, members[0].own_group(), ignore)
  }

  members
}

fn ignore(_notice: Notice) {}
