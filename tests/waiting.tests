import jobcontrol { JobControl, Pid, Refusal, Signal, WaitOptions, WaitTarget }
import ./common { everything, ignore, no_notices, start_job }
import ./helpers {
  bring_forward, console, exit, log_in, press, signal_job, signal_one, start_command, wait,
}

const stops = WaitOptions { stops: true }
const continues = WaitOptions { continues: true }

// Process 1 with some children, which are numbered from 2.
fn with_children(count: Int) -> JobControl {
  var jobs = JobControl.new(8)
  parent = jobs.spawn()
  for _ in 0..count { _ = jobs.fork(parent) }
  jobs
}

test "a shell learns that its job stopped, continued and exited" {
  var jobs = JobControl.new(8)
  shell = jobs.spawn()
  jobs.acquire_terminal(shell, console)
  job = start_job(edit jobs, shell)
  bring_forward(edit jobs, shell, job)
  expect wait(edit jobs, shell, :any_child) == "nothing yet"

  expect press(edit jobs, :suspend) == "SIGTSTP 2 stopped, SIGCHLD 1"
  expect wait(edit jobs, shell, :any_child) == "nothing yet"
  expect wait(edit jobs, shell, :any_child, stops) == "2 stopped by SIGTSTP"
  expect wait(edit jobs, shell, :any_child, stops) == "nothing yet"

  expect signal_job(edit jobs, job, :resume) == "SIGCONT 2 resumed, SIGCHLD 1"
  expect wait(edit jobs, shell, :any_child, continues) == "2 continued"

  expect exit(edit jobs, job, status: 7) == "SIGCHLD 1"
  expect wait(edit jobs, shell, :any_child) == "2 exited with 7"
  expect jobs.process(job) is none
  expect jobs.wait(shell, :any_child) fails :no_such_child
  expect Refusal.no_such_child.errno == "ECHILD"
}

test "a newer change replaces one that wasn't collected" {
  var jobs = with_children(1)
  expect signal_one(edit jobs, 2, :stop) == "SIGSTOP 2 stopped, SIGCHLD 1"
  expect signal_one(edit jobs, 2, :stop) == ""
  expect signal_one(edit jobs, 2, :resume) == "SIGCONT 2 resumed, SIGCHLD 1"
  expect signal_one(edit jobs, 2, :resume) == "SIGCONT 2"
  expect wait(edit jobs, 1, :any_child, stops) == "nothing yet"

  _ = signal_one(edit jobs, 2, :stop)
  _ = exit(edit jobs, 2, status: 9)
  expect wait(edit jobs, 1, :any_child, everything) == "2 exited with 9"
  expect jobs.wait(1, :any_child, everything) fails :no_such_child
}

test "exits come first, then stops, then continues, and the oldest first within each" {
  var jobs = with_children(5)
  for signal in [Signal.stop, :resume] { _ = signal_one(edit jobs, 2, signal) }
  _ = signal_one(edit jobs, 3, :stop)
  for child in [Pid(5), 6, 4] { _ = exit(edit jobs, child) }
  jobs.reap(6)
  for answer in ["5 exited with 0", "4 exited with 0", "3 stopped by SIGSTOP", "2 continued"] {
    expect wait(edit jobs, 1, :any_child, everything) == answer
  }

  expect wait(edit jobs, 1, :any_child, everything) == "nothing yet"
}

test "a wait for a group or a process only collects the caller's children that fit" {
  var jobs = with_children(3)
  for child in [Pid(2), 3] { jobs.set_group(1, child, 2, no_notices) }
  expect jobs.fork(2) == 5
  expect exit(edit jobs, 4) == "SIGCHLD 1" and exit(edit jobs, 5) == "SIGCHLD 2"
  expect wait(edit jobs, 1, :group(2)) == "nothing yet"
  expect jobs.wait(1, :child(5)) fails :no_such_child

  _ = exit(edit jobs, 3, status: 1)
  expect wait(edit jobs, 1, :group(2)) == "3 exited with 1"
  expect wait(edit jobs, 1, :child(4)) == "4 exited with 0"
}

test "a child that moves takes its change to the new group, with no second SIGCHLD" {
  var jobs = with_children(2)
  for child in [Pid(2), 3] { _ = signal_one(edit jobs, child, :stop) }
  for child in [Pid(3), 2] { jobs.set_group(1, child, 3, no_notices) }
  expect jobs.wait(1, :group(1), stops) fails :no_such_child
  expect wait(edit jobs, 1, :group(3), stops) == "2 stopped by SIGSTOP"
  expect wait(edit jobs, 1, :group(3), stops) == "3 stopped by SIGSTOP"
}

test "a child that joins a job that's being collected keeps its place in line" {
  var jobs = with_children(4)
  for child in [Pid(2), 3] { jobs.set_group(1, child, 2, no_notices) }
  for child in [Pid(4), 5] { jobs.set_group(1, child, 4, no_notices) }
  for child in [Pid(4), 2, 5, 3] { _ = exit(edit jobs, child) }
  expect wait(edit jobs, 1, :group(2)) == "2 exited with 0"

  jobs.set_group(1, 4, 2, no_notices)
  expect wait(edit jobs, 1, :group(2)) == "4 exited with 0"
  expect wait(edit jobs, 1, :group(2)) == "3 exited with 0"
  expect jobs.wait(1, :group(2)) fails :no_such_child
  expect wait(edit jobs, 1, :group(4)) == "5 exited with 0"
}

test "changes that a wait for a group passed over can be replaced, and are still collected" {
  var jobs = with_children(3)
  jobs.set_group(1, 4, 4, no_notices)
  for child in [Pid(2), 3] { _ = signal_one(edit jobs, child, :stop) }
  expect wait(edit jobs, 1, :group(4), stops) == "nothing yet"

  _ = signal_one(edit jobs, 3, :resume)
  _ = signal_one(edit jobs, 4, :stop)
  expect wait(edit jobs, 1, :group(4), stops) == "4 stopped by SIGSTOP"
  for answer in ["2 stopped by SIGSTOP", "3 continued", "nothing yet"] {
    expect wait(edit jobs, 1, :group(1), everything) == answer
  }
}

test "a wait for a group finds a new member that has the id of a child that it passed over" {
  var jobs = JobControl.new(3)
  expect [jobs.spawn(), jobs.fork(1), start_job(edit jobs, 1)] == [1, 2, 3]
  _ = exit(edit jobs, 2, status: 1)
  expect wait(edit jobs, 1, :group(3)) == "nothing yet"

  jobs.reap(2)
  expect jobs.fork(1) == 2
  jobs.set_group(1, 2, 3, no_notices)
  expect wait(edit jobs, 1, :group(3)) == "nothing yet"
  _ = exit(edit jobs, 2, status: 6)
  expect wait(edit jobs, 1, :group(3)) == "2 exited with 6"
}

test "a stop keeps the signal that caused it, and a hangup's continue is a change" {
  var jobs = JobControl.new(8), buffer = [u8(0); 4]
  shell = log_in(edit jobs)
  job = start_command(edit jobs, shell)
  expect jobs.read(job, console, edit buffer, ignore) == :signaled
  expect signal_one(edit jobs, job, :stop) == ""
  expect wait(edit jobs, shell, :child(job), everything) == "2 stopped by SIGTTIN"

  bring_forward(edit jobs, shell, job)
  jobs.hang_up(console, ignore)
  expect wait(edit jobs, shell, :child(job), everything) == "2 continued"
}

test "a status keeps all 32 bits, and isn't left for the next process with that id" {
  var jobs = JobControl.new(2)
  shell = jobs.spawn()
  _ = exit(edit jobs, jobs.fork(shell), status: 1)
  jobs.reap(2)
  expect jobs.fork(shell) == 2
  expect wait(edit jobs, shell, :child(2), everything) == "nothing yet"

  _ = exit(edit jobs, 2, status: 0xffff_ffff)
  expect wait(edit jobs, shell, :child(2)) == "2 exited with 4294967295"
}

test "only a running process can wait, and only for a child" {
  var jobs = with_children(1)
  number = each(u32(0), 3, 9, 0xffff_ffff)
  target = each(WaitTarget.child(1), :child(Pid(number)), :group(Pid(number).own_group()))
  expect jobs.wait(1, target) fails :no_such_child
  expect jobs.wait(Pid(number), :any_child) fails :no_such_process

  _ = signal_one(edit jobs, 1, :stop)
  expect exit(edit jobs, 2) == "SIGCHLD 1"
  expect jobs.wait(1, :any_child) fails :not_running
  _ = signal_one(edit jobs, 1, :resume)
  expect wait(edit jobs, 1, :any_child) == "2 exited with 0"
}
