import jobcontrol { JobControl, Pid }
import ./common { ignore, no_notices, start_job }
import ./helpers { exit, notices_of, signal_job }

const login = Pid(1)
const shell = Pid(2)
const job = Pid(3)

// A shell in a group of its own, with one job that's stopped.
fn with_stopped_job() -> JobControl {
  var jobs = JobControl.new(8)
  expect jobs.spawn() == login
  expect start_job(edit jobs, login) == shell and start_job(edit jobs, shell) == job
  expect signal_job(edit jobs, job, :stop) == "SIGSTOP 3 stopped, SIGCHLD 2"
  jobs
}

fn fork_into_job(edit jobs: JobControl, parent: Pid) -> Pid {
  child = jobs.fork(parent)
  jobs.set_group(parent, child, job.own_group(), no_notices)
  child
}

test "a stopped job is hung up once when its shell exits, however many members it has" {
  var jobs = with_stopped_job()
  _ = fork_into_job(edit jobs, shell)
  expect jobs.group(job.own_group())?.outside_parents == 2
  expect exit(edit jobs, shell) == "SIGHUP 4, SIGHUP 3, SIGCONT 4, SIGCONT 3 resumed, SIGCHLD 1"
  expect jobs.group(job.own_group())?.is_orphaned() == true
}

test "a job that's running is orphaned quietly, and isn't hung up later" {
  var jobs = with_stopped_job()
  _ = signal_job(edit jobs, job, :resume)
  child = jobs.fork(job)
  expect exit(edit jobs, shell) == "SIGCHLD 1"

  _ = signal_job(edit jobs, job, :stop)
  expect exit(edit jobs, job) == "" and jobs.process(child)?.state == :stopped
}

test "a job isn't hung up while it has another outside parent" {
  var jobs = with_stopped_job()
  member = fork_into_job(edit jobs, login)
  expect exit(edit jobs, shell) == "SIGCHLD 1"

  // Now it's the exit of one of its own members that orphans it.
  expect exit(edit jobs, member) == "SIGHUP 3, SIGCONT 3 resumed, SIGCHLD 1"
}

test "a member that has exited doesn't keep its group from being orphaned" {
  var jobs = with_stopped_job()
  expect exit(edit jobs, fork_into_job(edit jobs, login)) == "SIGCHLD 1"
  expect exit(edit jobs, shell) == "SIGHUP 3, SIGCONT 3 resumed, SIGCHLD 1"
}

test "a job is orphaned when its parent leaves the session" {
  var jobs = with_stopped_job()
  jobs.set_group(shell, shell, login.own_group(), no_notices)
  expect notices_of(notify => jobs.start_session(shell, notify))
    == "SIGHUP 3, SIGCONT 3 resumed, SIGCHLD 2"
}

test "a job is orphaned when its last outside parent joins it" {
  var jobs = with_stopped_job()
  expect exit(edit jobs, login) == ""
  expect notices_of(notify => jobs.set_group(shell, shell, job.own_group(), notify))
    == "SIGHUP 2, SIGHUP 3, SIGCONT 2, SIGCONT 3 resumed, SIGCHLD 2"
}

test "a move that swaps one outside parent for another hangs up nobody" {
  var jobs = with_stopped_job()

  // The job loses the shell as an outside parent, but gains the shell's parent.
  jobs.set_group(shell, shell, job.own_group(), no_notices)
  expect jobs.group(job.own_group())?.outside_parents == 1

  // And the other way round.
  jobs.set_group(shell, shell, shell.own_group(), no_notices)
  expect jobs.group(job.own_group())?.outside_parents == 1
  expect jobs.process(job)?.state == :stopped
}

test "a job that's looked after again can be orphaned again" {
  var jobs = with_stopped_job()
  expect exit(edit jobs, shell) == "SIGHUP 3, SIGCONT 3 resumed, SIGCHLD 1"
  member = fork_into_job(edit jobs, login)
  _ = signal_job(edit jobs, job, :suspend)
  expect exit(edit jobs, member) == "SIGHUP 3, SIGCONT 3 resumed, SIGCHLD 1"
}

test "a stopped process stays stopped if its group was an orphan all along" {
  var jobs = JobControl.new(8)
  leader = jobs.spawn()
  child = jobs.fork(leader)
  jobs.signal_process(child, :stop, ignore)
  expect exit(edit jobs, leader) == "" and jobs.process(child)?.state == :stopped
}
