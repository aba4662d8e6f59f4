// Runs the package with a million processes, checks its answers there, and prints how long each
// call takes. If any of these calls searched all the processes, this would run for hours.

import jobcontrol { Collected, JobControl, Notice, Pid, WaitOptions }
import random
import /tests/common { ignore, start_job }

const max_id = 1 << 20

type NoticeCounts { hangups: Int = 0, resumes: Int = 0, child_changes: Int = 0 }

fn NoticeCounts.add(edit self, notice: Notice) {
  @hangups += Int(notice.signal == :hangup)
  @resumes += Int(notice.change == :resumed)
  @child_changes += Int(notice.signal == :child_changed)
}

fn main() {
  for bystanders in [0, max_id - 2] { run_short_jobs(bystanders) }
  orphan_jobs(job_size: 1)
  orphan_jobs(job_size: max_id - 1)
  exit_in_random_order()
  collect_stops()
  adopt_stopped_jobs()
  give_up_exited_children()
  give_up_stopped_job()
}

// A shell runs one command after another, beside other jobs that are idle.
fn run_short_jobs(bystanders: Int) {
  var jobs = JobControl.new(max_id), notices = NoticeCounts {}
  shell = jobs.spawn()
  for _ in 0..bystanders { _ = start_job(edit jobs, shell) }

  start = Clock.monotonic()
  for _ in 0..max_id {
    job = start_job(edit jobs, shell)
    jobs.exit(job, notice => notices.add(notice))
    jobs.reap(job)
  }

  report("fork, set_group, exit and reap, beside {bystanders} jobs", start, max_id)
  if notices.hangups != 0 { panic("a job was hung up") }
}

// A shell exits while every other process is a stopped child of it.
fn orphan_jobs(job_size: Int) {
  var jobs = JobControl.new(max_id), notices = NoticeCounts {}
  shell = jobs.spawn()
  children = max_id - 1
  for _ in 0..children / job_size {
    group = start_job(edit jobs, shell).own_group()
    for _ in 1..job_size {
      jobs.set_group(shell, jobs.fork(shell), group, notice => notices.add(notice))
    }

    jobs.signal_group(group, :suspend, notice => notices.add(notice))
  }

  start = Clock.monotonic()
  jobs.exit(shell, notice => notices.add(notice))
  report("hanging up a process, in jobs of {job_size}", start, children)
  if notices != NoticeCounts { hangups: children, resumes: children, child_changes: children } {
    panic("a process missed its notices")
  }
}

// A random tree of processes ends in a random order, which is the worst case for the cache.
fn exit_in_random_order() {
  var jobs = JobControl.new(max_id), notices = NoticeCounts {}, rng = random.new(1)
  var pids: List<Pid> = [jobs.spawn()]
  while pids.size < max_id {
    parent = pids[rng.below(pids.size)]
    pids.push(if rng.chance(0.5) { start_job(edit jobs, parent) } else { jobs.fork(parent) })
  }

  rng.shuffle(edit pids)
  for half in pids.chunks(max_id / 2) {
    recount(jobs)
    start = Clock.monotonic()
    for pid in half {
      jobs.exit(pid, notice => notices.add(notice))
      jobs.reap(pid)
    }

    report("exit and reap, in random order", start, half.size)
  }

  // This fails if any id wasn't freed.
  for _ in 0..max_id { _ = jobs.spawn() }
}

// Every other process is a stopped child of one parent. They stop in a random order.
fn collect_stops() {
  var jobs = JobControl.new(max_id), rng = random.new(1)
  shell = jobs.spawn()
  var children = List.filled_by(max_id - 1, _ => jobs.fork(shell))
  rng.shuffle(edit children)
  for child in children { jobs.signal_process(child, :stop, ignore) }

  var start = Clock.monotonic()
  for child in children {
    if jobs.wait(shell, :any_child) is not none or jobs.wait(shell, :child(child)) is not none {
      panic("a wait for exits collected a stop")
    }
  }

  report("a wait that finds nothing yet", start, 2 * children.size)
  start = Clock.monotonic()
  for child in children {
    found = jobs.wait(shell, :any_child, WaitOptions { stops: true })
    if found != Collected { child, change: :stopped(:stop) } { panic("a stop was out of order") }
  }

  report("a wait that collects a stop", start, children.size)
}

// A shell exits with a million stopped jobs, and init adopts them and collects their changes.
fn adopt_stopped_jobs() {
  var jobs = JobControl.new(max_id), notices = NoticeCounts {}
  init = jobs.spawn()
  jobs.set_adopter(init)
  shell = jobs.fork(init)
  children = max_id - 2
  for _ in 0..children {
    jobs.signal_process(start_job(edit jobs, shell), :stop, ignore)
  }

  start = Clock.monotonic()
  jobs.exit(shell, notice => notices.add(notice))
  report("hanging up a process, and adopting it", start, children)
  if notices != NoticeCounts { hangups: children, resumes: children, child_changes: children + 1 } {
    panic("a process missed its notices")
  }

  var collected = 0
  while jobs.wait(init, :any_child, WaitOptions { continues: true }) is not none { collected += 1 }
  if collected != children + 1 { panic("init missed a change") }
}

// A launcher gives up a million children that have exited, in a random order.
fn give_up_exited_children() {
  var jobs = JobControl.new(max_id), notices = NoticeCounts {}, rng = random.new(1)
  init = jobs.spawn()
  jobs.set_adopter(init)
  launcher = jobs.fork(init)
  var children = List.filled_by(max_id - 2, _ => jobs.fork(launcher))
  for child in children { jobs.exit(child, ignore, status: u32(child)) }

  rng.shuffle(edit children)

  start = Clock.monotonic()
  for child in children {
    jobs.give_up_child(launcher, child, notice => notices.add(notice))
  }

  report("giving up a child, in random order", start, children.size)
  if notices != NoticeCounts { child_changes: children.size } { panic("init missed its notices") }
  for child in children {
    if jobs.wait(init, :any_child) != Collected { child, change: :exited(u32(child)) } {
      panic("an exit was lost or out of order")
    }
  }
}

// A shell gives up the leader of a stopped job, whose children are all the other processes.
fn give_up_stopped_job() {
  var jobs = JobControl.new(max_id), notices = NoticeCounts {}
  init = jobs.spawn()
  jobs.set_adopter(init)
  shell = jobs.fork(init)
  leader = start_job(edit jobs, shell)
  members = max_id - 2
  for _ in 1..members { _ = jobs.fork(leader) }
  jobs.signal_group(leader.own_group(), :suspend, ignore)

  start = Clock.monotonic()
  jobs.give_up_child(shell, leader, notice => notices.add(notice))
  report("hanging up a process, in a job that's given up", start, members)
  if notices != NoticeCounts { hangups: members, resumes: members, child_changes: members } {
    panic("a process missed its notices")
  }
}

fn recount(jobs: JobControl) {
  var counts = List.filled(max_id + 1, 0)
  for number in 1..=max_id {
    child = jobs.process(Pid(u32(number))) else continue
    parent = jobs.process(child.parent else continue) else panic("a parent is missing")
    if child.state != :exited and parent.group != child.group and parent.session == child.session {
      counts[u32(child.group)] += 1
    }
  }

  for number, count in counts {
    group = jobs.group(Pid(u32(number)).own_group()) else continue
    if group.outside_parents != count { panic("a stored count differs from the recount") }
  }
}

fn report(work: Str, start: MonotonicTime, count: Int) {
  nanoseconds = (Clock.monotonic() - start).float_seconds() * 1e9 / F64(count)
  Console.print("{nanoseconds.to_fixed(0).pad_start(5)} ns  {work}")
}
