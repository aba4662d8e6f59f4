// Runs the package with a million processes, checks its answers there, and prints how long each
// call takes. If any of these calls searched all the processes, this would run for hours.

import jobcontrol { Collected, JobControl, Notice, Pid, WaitOptions }
import random

const max_id = 1 << 20

type Tally { hangups: Int = 0, resumes: Int = 0, child_changes: Int = 0 }

fn Tally.add(edit self, notice: Notice) {
  @hangups += Int(notice.signal == :hangup)
  @resumes += Int(notice.change == :resumed)
  @child_changes += Int(notice.signal == :child_changed)
}

fn main() {
  for bystanders in [0, max_id - 2] { run_short_jobs(bystanders) }
  orphan_jobs(job_size: 1)
  orphan_jobs(job_size: max_id - 1)
  exit_in_random_order()
  collect_stops()
  adopt_stopped_jobs()
  give_up_exited_children()
  give_up_stopped_job()
}

// A shell runs one command after another, beside other jobs that are idle.
fn run_short_jobs(bystanders: Int) {
  var jobs = JobControl.new(max_id), tally = Tally {}
  shell = jobs.spawn()
  for _ in 0..bystanders { _ = start_job(edit jobs, shell, edit tally) }

  start = Clock.monotonic()
  for _ in 0..max_id {
    job = start_job(edit jobs, shell, edit tally)
    jobs.exit(job, notice => tally.add(notice))
    jobs.reap(job)
  }

  report("fork, set_group, exit and reap, beside {bystanders} jobs", start, max_id)
  if tally.hangups != 0 { panic("a job was hung up") }
}

// A shell exits while every other process is a stopped child of it.
fn orphan_jobs(job_size: Int) {
  var jobs = JobControl.new(max_id), tally = Tally {}
  shell = jobs.spawn()
  children = max_id - 1
  for _ in 0..children / job_size {
    group = start_job(edit jobs, shell, edit tally).own_group()
    for _ in 1..job_size {
      jobs.set_group(shell, jobs.fork(shell), group, notice => tally.add(notice))
    }

    jobs.signal_group(group, :suspend, notice => tally.add(notice))
  }

  start = Clock.monotonic()
  jobs.exit(shell, notice => tally.add(notice))
  report("hanging up a process, in jobs of {job_size}", start, children)
  if tally != Tally { hangups: children, resumes: children, child_changes: children } {
    panic("a process missed its notices")
  }
}

// A random tree of processes ends in a random order, which is the worst case for the cache.
fn exit_in_random_order() {
  var jobs = JobControl.new(max_id), tally = Tally {}, rng = random.new(1)
  var pids: List<Pid> = [jobs.spawn()]
  while pids.size < max_id {
    parent = pids[rng.below(pids.size)]
    pids.push(
      if rng.chance(0.5) { start_job(edit jobs, parent, edit tally) } else { jobs.fork(parent) }
    )
  }

  rng.shuffle(edit pids)
  for half in pids.chunks(max_id / 2) {
    recount(jobs)
    start = Clock.monotonic()
    for pid in half {
      jobs.exit(pid, notice => tally.add(notice))
      jobs.reap(pid)
    }

    report("exit and reap, in random order", start, half.size)
  }

  // This fails if any id wasn't freed.
  for _ in 0..max_id { _ = jobs.spawn() }
}

// Every other process is a stopped child of one parent. They stop in a random order.
fn collect_stops() {
  var jobs = JobControl.new(max_id), rng = random.new(1)
  shell = jobs.spawn()
  var children = List.filled_by(max_id - 1, _ => jobs.fork(shell))
  rng.shuffle(edit children)
  for child in children {
    jobs.signal_process(child, :stop, _ => {})
  }

  var start = Clock.monotonic()
  for child in children {
    if jobs.wait(shell, :any_child) is not none or jobs.wait(shell, :child(child)) is not none {
      panic("a wait for exits collected a stop")
    }
  }

  report("a wait that finds nothing yet", start, 2 * children.size)
  start = Clock.monotonic()
  for child in children {
    found = jobs.wait(shell, :any_child, WaitOptions { stops: true })
    if found != Collected { child, change: :stopped(:stop) } { panic("a stop was out of order") }
  }

  report("a wait that collects a stop", start, children.size)
}

// A shell exits with a million stopped jobs, and init adopts them and collects their changes.
fn adopt_stopped_jobs() {
  var jobs = JobControl.new(max_id), tally = Tally {}
  init = jobs.spawn()
  jobs.set_adopter(init)
  shell = jobs.fork(init)
  children = max_id - 2
  for _ in 0..children {
    jobs.signal_process(start_job(edit jobs, shell, edit tally), :stop, _ => {})
  }

  start = Clock.monotonic()
  jobs.exit(shell, notice => tally.add(notice))
  report("hanging up a process, and adopting it", start, children)
  if tally != Tally { hangups: children, resumes: children, child_changes: children + 1 } {
    panic("a process missed its notices")
  }

  var collected = 0
  while jobs.wait(init, :any_child, WaitOptions { continues: true }) is not none { collected += 1 }
  if collected != children + 1 { panic("init missed a change") }
}

// A launcher gives up a million children that have exited, in a random order.
fn give_up_exited_children() {
  var jobs = JobControl.new(max_id), tally = Tally {}, rng = random.new(1)
  init = jobs.spawn()
  jobs.set_adopter(init)
  launcher = jobs.fork(init)
  var children = List.filled_by(max_id - 2, _ => jobs.fork(launcher))
  for child in children {
    jobs.exit(child, _ => {}, status: u32(child))
  }

  rng.shuffle(edit children)

  start = Clock.monotonic()
  for child in children {
    jobs.give_up_child(launcher, child, notice => tally.add(notice))
  }

  report("giving up a child, in random order", start, children.size)
  if tally != Tally { child_changes: children.size } { panic("init missed its notices") }
  for child in children {
    if jobs.wait(init, :any_child) != Collected { child, change: :exited(u32(child)) } {
      panic("an exit was lost or out of order")
    }
  }
}

// A shell gives up the leader of a stopped job, whose children are all the other processes.
fn give_up_stopped_job() {
  var jobs = JobControl.new(max_id), tally = Tally {}
  init = jobs.spawn()
  jobs.set_adopter(init)
  shell = jobs.fork(init)
  leader = start_job(edit jobs, shell, edit tally)
  members = max_id - 2
  for _ in 1..members { _ = jobs.fork(leader) }
  jobs.signal_group(leader.own_group(), :suspend, _ => {})

  start = Clock.monotonic()
  jobs.give_up_child(shell, leader, notice => tally.add(notice))
  report("hanging up a process, in a job that's given up", start, members)
  if tally != Tally { hangups: members, resumes: members, child_changes: members } {
    panic("a process missed its notices")
  }
}

fn recount(jobs: JobControl) {
  var counts = List.filled(max_id + 1, 0)
  for number in 1..=max_id {
    child = jobs.process(Pid(u32(number))) else continue
    parent = jobs.process(child.parent else continue) else panic("a parent is missing")
    if child.state != :exited and parent.group != child.group and parent.session == child.session {
      counts[u32(child.group)] += 1
    }
  }

  for number, count in counts {
    group = jobs.group(Pid(u32(number)).own_group()) else continue
    if group.outside_parents != count { panic("a stored count differs from the recount") }
  }
}

fn start_job(edit jobs: JobControl, shell: Pid, edit tally: Tally) -> Pid {
  child = jobs.fork(shell)
  jobs.set_group(shell, child, child.own_group(), notice => tally.add(notice))
  child
}

fn report(work: Str, start: MonotonicTime, count: Int) {
  nanoseconds = (Clock.monotonic() - start).float_seconds() * 1e9 / F64(count)
  Console.print("{nanoseconds.to_fixed(0).pad_start(5)} ns  {work}")
}
