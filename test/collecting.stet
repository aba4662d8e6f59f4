// Collects one large job by waits for its group, while its parent has another. That takes a
// fraction of a second, and would take minutes if each wait searched the other job again.

import jobcontrol { ChildChange, Collected, GroupId, JobControl, Pid }
import random { Rng }
import /tests/common { everything, ignore, pick, start_job }

const time_limit = 10s
const trial_count = 100

type Arrangement = older | newer | in_turn

fn main() {
  for arrangement in Arrangement.all { collect_exits(arrangement) }

  var rng = random.new(1)
  for _ in 0..trial_count { run_trial(random_trial(edit rng), edit rng) }
}

fn collect_exits(arrangement: Arrangement) {
  size = 500_000
  var jobs = JobControl.new(u32(2 * size + 1))
  shell = jobs.spawn()
  first = start_pipeline(edit jobs, shell, size)
  second = start_pipeline(edit jobs, shell, size)
  if arrangement == :in_turn {
    for at in 0..size {
      for child in [first[at], second[at]] { jobs.exit(child, ignore) }
    }
  } else {
    for child in first + second { jobs.exit(child, ignore) }
  }

  job = if arrangement == :newer { second } else { first }
  group = job[0].own_group()
  start = Clock.monotonic()
  for child in job {
    if jobs.wait(shell, :group(group)) != Collected { child, change: :exited(0) } {
      panic("an exit was lost or out of order")
    }

    if Clock.monotonic() - start > time_limit { panic("{arrangement} took over {time_limit}") }
  }

  Console.print("{(Clock.monotonic() - start).ms()} ms for {size} exits: {arrangement}")
  _ = jobs.wait(shell, :group(group)) catch :no_such_child { return }
  panic("a wait for a group with no children wasn't refused")
}

// The order in which the children change.
type Order = as_forked | reversed | shuffled | job_first | job_last

// What happens after each of the job's changes is collected.
type Meanwhile =
  | nothing
  | wait_for_other_job
  | wait_for_its_newest
  | wait_by_other_parent
  | command_runs
  | member_comes_and_goes

data Trial {
  // The two jobs are forked in turn, this many members at a time.
  run_length: Int,
  is_job_older: Bool,
  // Whether each of the job's members has a child of its own in the group.
  has_helpers: Bool,
  order: Order,
  change: ChildChange,
  other_change: ChildChange,
  // Whether the parent waits at each SIGCHLD until there's nothing yet, or only at the end.
  is_prompt: Bool,
  meanwhile: Meanwhile,
}

const trial_size = 200_000

fn random_trial(edit rng: Rng) -> Trial {
  changes = [ChildChange.exited(0), :stopped(:stop), :continued]
  Trial {
    run_length: pick(edit rng, [1, trial_size / 4, trial_size]),
    is_job_older: rng.chance(0.5),
    has_helpers: rng.chance(0.5),
    order: pick(edit rng, Order.all),
    change: pick(edit rng, changes),
    other_change: pick(edit rng, changes),
    is_prompt: rng.chance(0.5),
    meanwhile: pick(edit rng, Meanwhile.all),
  }
}

// A shell with two jobs, and the state of collecting one.
data Family {
  jobs: JobControl,
  shell: Pid,
  group: GroupId,
  other_group: GroupId,
  // A process in the shell's own group, which has a child in each job.
  other_parent: Pid,
  // The members that have changed so far, oldest change first.
  uncollected: Deque<Pid> = Deque(),
  other_changed: List<Pid> = [],
}

fn run_trial(trial: Trial, edit rng: Rng) {
  var children = List<Pid>(), family = start_family(trial, edit children)
  match trial.order {
    :as_forked => {}
    :reversed => children.reverse()
    :shuffled => rng.shuffle(edit children)
    :job_first => children.sort_by_int(child => Int(not family.is_in_job(child)))
    :job_last => children.sort_by_int(child => Int(family.is_in_job(child)))
  }

  deadline = Clock.monotonic() + time_limit
  for child in children {
    if family.is_in_job(child) {
      make_change(edit family.jobs, child, trial.change)
      family.uncollected.push_back(child)
    } else {
      make_change(edit family.jobs, child, trial.other_change)
      family.other_changed.push(child)
    }

    if trial.is_prompt { family.collect(trial, deadline) }
  }

  family.collect(trial, deadline)
}

// Each job also has a leader that never changes, so that no wait for it is refused.
fn start_family(trial: Trial, edit children: List<Pid>) -> Family {
  var jobs = JobControl.new(3 * trial_size + 8)
  shell = jobs.spawn()
  group = start_job(edit jobs, shell).own_group()
  other_group = start_job(edit jobs, shell).own_group()
  other_parent = jobs.fork(shell)
  for id in [other_group, group] {
    child = jobs.fork(other_parent)
    jobs.set_group(other_parent, child, id, ignore)
    if id == other_group { jobs.exit(child, ignore) }
  }

  for at in 0..2 * trial_size {
    is_in_job = (at / trial.run_length % 2 == 0) == trial.is_job_older
    child = jobs.fork(shell)
    jobs.set_group(shell, child, if is_in_job { group } else { other_group }, ignore)
    children.push(child)
  }

  var family = Family { jobs, shell, group, other_group, other_parent }
  for child in children {
    if trial.has_helpers and family.is_in_job(child) { _ = family.jobs.fork(child) }
  }

  family
}

fn Family.is_in_job(self, child: Pid) -> Bool { @jobs.process(child)?.group == @group }

fn make_change(edit jobs: JobControl, child: Pid, change: ChildChange) {
  if change is :exited(status) { return jobs.exit(child, ignore, status) }
  jobs.signal_process(child, :stop, ignore)
  if change == :continued { jobs.signal_process(child, :resume, ignore) }
}

// Waits for the job until there's nothing yet.
fn Family.collect(edit self, trial: Trial, deadline: MonotonicTime) {
  loop {
    if Clock.monotonic() > deadline {
      Log.line("{trial}")
      panic("that trial took over {time_limit}")
    }

    due = @uncollected.pop_front().map(child => Collected { child, change: trial.change })
    if @jobs.wait(@shell, :group(@group), everything) != due {
      Log.line("{trial}")
      panic("in that trial, a change was lost or out of order")
    }

    if due is none { return }
    @interrupt(trial.meanwhile)
  }
}

fn Family.interrupt(edit self, meanwhile: Meanwhile) {
  match meanwhile {
    :nothing => {}
    :wait_for_other_job => _ = @jobs.wait(@shell, :group(@other_group), everything)
    :wait_for_its_newest => {
      if @other_changed.pop() is some(child) { _ = @jobs.wait(@shell, :child(child), everything) }
    }
    :wait_by_other_parent => _ = @jobs.wait(@other_parent, :group(@group), everything)
    :command_runs | :member_comes_and_goes => {
      child = @jobs.fork(@shell)
      group = if meanwhile == :command_runs { child.own_group() } else { @group }
      @jobs.set_group(@shell, child, group, ignore)
      @jobs.exit(child, ignore)
      @jobs.reap(child)
    }
  }
}

// Forks children into a group that the first of them leads.
fn start_pipeline(edit jobs: JobControl, shell: Pid, size: Size) -> List<Pid> {
  members = List.filled_by(size, _ => jobs.fork(shell))
  for member in members {
    jobs.set_group(shell, member, members[0].own_group(), ignore)
  }

  members
}
