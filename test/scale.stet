// Runs the package with a million processes, checks its answers there, and prints how long each
// call takes. If any of these calls searched all the processes, this would run for hours.

import jobcontrol { JobControl, Notice, Pid }
import random

const max_id = 1 << 20

type Tally { hangups: Int = 0, resumes: Int = 0 }

fn Tally.add(edit self, notice: Notice) {
  @hangups += Int(notice.signal == :hangup)
  @resumes += Int(notice.change == :resumed)
}

fn main() {
  for bystanders in [0, max_id - 2] { run_short_jobs(bystanders) }
  orphan_jobs(job_size: 1)
  orphan_jobs(job_size: max_id - 1)
  exit_in_random_order()
}

// A shell runs one command after another, beside other jobs that are idle.
fn run_short_jobs(bystanders: Int) {
  var jobs = JobControl.new(max_id), tally = Tally {}
  shell = jobs.spawn()
  for _ in 0..bystanders { _ = start_job(edit jobs, shell, edit tally) }

  start = Clock.monotonic()
  for _ in 0..max_id {
    job = start_job(edit jobs, shell, edit tally)
    jobs.exit(job, notice => tally.add(notice))
    jobs.reap(job)
  }

  report("fork, set_group, exit and reap, beside {bystanders} jobs", start, max_id)
  if tally.hangups != 0 { panic("a job was hung up") }
}

// A shell exits while every other process is a stopped child of it.
fn orphan_jobs(job_size: Int) {
  var jobs = JobControl.new(max_id), tally = Tally {}
  shell = jobs.spawn()
  children = max_id - 1
  for _ in 0..children / job_size {
    group = start_job(edit jobs, shell, edit tally).own_group()
    for _ in 1..job_size {
      jobs.set_group(shell, jobs.fork(shell), group, notice => tally.add(notice))
    }

    jobs.signal_group(group, :suspend, notice => tally.add(notice))
  }

  start = Clock.monotonic()
  jobs.exit(shell, notice => tally.add(notice))
  report("hanging up a process, in jobs of {job_size}", start, children)
  if tally != Tally { hangups: children, resumes: children } {
    panic("a process missed its notices")
  }
}

// A random tree of processes ends in a random order, which is the worst case for the cache.
fn exit_in_random_order() {
  var jobs = JobControl.new(max_id), tally = Tally {}, rng = random.new(1)
  var pids: List<Pid> = [jobs.spawn()]
  while pids.size < max_id {
    parent = pids[rng.below(pids.size)]
    pids.push(
      if rng.chance(0.5) { start_job(edit jobs, parent, edit tally) } else { jobs.fork(parent) }
    )
  }

  rng.shuffle(edit pids)
  for half in pids.chunks(max_id / 2) {
    recount(jobs)
    start = Clock.monotonic()
    for pid in half {
      jobs.exit(pid, notice => tally.add(notice))
      jobs.reap(pid)
    }

    report("exit and reap, in random order", start, half.size)
  }

  // This fails if any id wasn't freed.
  for _ in 0..max_id { _ = jobs.spawn() }
}

fn recount(jobs: JobControl) {
  var counts = List.filled(max_id + 1, 0)
  for number in 1..=max_id {
    child = jobs.process(Pid(u32(number))) else continue
    parent = jobs.process(child.parent else continue) else panic("a parent is missing")
    if child.state != :exited and parent.group != child.group and parent.session == child.session {
      counts[u32(child.group)] += 1
    }
  }

  for number, count in counts {
    group = jobs.group(Pid(u32(number)).own_group()) else continue
    if group.outside_parents != count { panic("a stored count differs from the recount") }
  }
}

fn start_job(edit jobs: JobControl, shell: Pid, edit tally: Tally) -> Pid {
  child = jobs.fork(shell)
  jobs.set_group(shell, child, child.own_group(), notice => tally.add(notice))
  child
}

fn report(work: Str, start: MonotonicTime, count: Int) {
  nanoseconds = (Clock.monotonic() - start).float_seconds() * 1e9 / F64(count)
  Console.print("{nanoseconds.to_fixed(0).pad_start(5)} ns  {work}")
}
