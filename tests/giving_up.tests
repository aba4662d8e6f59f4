import jobcontrol { JobControl, Pid, Refusal, WaitOptions }
import ./common { everything, no_notices, start_job }
import ./helpers { children, exit, init, notices_of, signal_one, wait, with_init }

// Gives up a child, and returns the notices.
fn give_up(edit jobs: JobControl, caller: Pid, child: Pid) -> Text {
  notices_of(notify => jobs.give_up_child(caller, child, notify))
}

test "a running child that's given up carries on, and the adopter collects its exit" {
  var jobs = with_init()
  expect [jobs.fork(init), start_job(edit jobs, 2)] == [2, 3]
  expect give_up(edit jobs, 2, 3) == ""
  expect jobs.process(3) is some(child)
    and (child.state, child.group, child.session) == (:running, 3, 1)
    and child.parent == init
  expect jobs.wait(2, :any_child) fails :no_such_child
  expect wait(edit jobs, init, :child(3)) == "nothing yet"

  expect exit(edit jobs, 3, status: 7) == "SIGCHLD 1"
  expect wait(edit jobs, init, :any_child) == "3 exited with 7"
}

test "an exit that's given up goes to the back of the adopter's line" {
  var jobs = with_init()
  expect [jobs.fork(init), jobs.fork(init), jobs.fork(2)] == [2, 3, 4]
  _ = exit(edit jobs, 4, status: 5)
  _ = exit(edit jobs, 3, status: 6)

  expect give_up(edit jobs, 2, 4) == "SIGCHLD 1"
  expect jobs.wait(2, :child(4)) fails :no_such_child
  for answer in ["3 exited with 6", "4 exited with 5", "nothing yet"] {
    expect wait(edit jobs, init, :any_child) == answer
  }
}

test "a child that's given up brings its continue, and keeps its own children" {
  var jobs = with_init()
  expect [jobs.fork(init), jobs.fork(2), jobs.fork(3)] == [2, 3, 4]
  _ = signal_one(edit jobs, 3, :stop)
  _ = signal_one(edit jobs, 3, :resume)

  expect give_up(edit jobs, 2, 3) == "SIGCHLD 1"
  expect wait(edit jobs, init, :any_child, WaitOptions { continues: true }) == "3 continued"
  expect exit(edit jobs, 4) == "SIGCHLD 3"
  expect wait(edit jobs, 3, :any_child) == "4 exited with 0"
}

test "with no adopter, a child that's given up has no parent, and its change is dropped" {
  var jobs = JobControl.new(8)
  expect [jobs.spawn(), jobs.fork(1), jobs.fork(1)] == [1, 2, 3]
  _ = exit(edit jobs, 3)
  for pid in [Pid(2), 3] {
    expect give_up(edit jobs, 1, pid) == ""
    expect jobs.process(pid) is some(child) and child.parent is none
  }

  expect jobs.wait(1, :any_child) fails :no_such_child
  expect jobs.spawn() == 4
  jobs.set_adopter(4)
  expect jobs.wait(4, :any_child) fails :no_such_child
  jobs.reap(3)
}

test "a process can only give up its own child, and the adopter can't give up any" {
  var jobs = with_init()
  expect [jobs.fork(init), jobs.fork(2), jobs.fork(3)] == [2, 3, 4]
  expect give_up(edit jobs, 2, each(Pid(4), 2, 9, 0, 0xffff_ffff)) fails :no_such_child
  expect give_up(edit jobs, init, 3) fails :no_such_child
  expect give_up(edit jobs, init, 2) fails :is_adopter
  expect (Refusal.no_such_child.errno, Refusal.is_adopter.errno) == ("ECHILD", "EPERM")

  expect give_up(edit jobs, 2, 3) == ""
  expect give_up(edit jobs, 2, 3) fails :no_such_child
}

test "an adopter that was replaced can give up a child that it adopted" {
  var jobs = with_init()
  expect [jobs.fork(init), jobs.fork(2)] == [2, 3]
  _ = exit(edit jobs, 2)
  expect jobs.spawn() == 4
  jobs.set_adopter(4)

  expect give_up(edit jobs, init, 3) == "" and jobs.process(3)?.parent == 4
  expect exit(edit jobs, 3, status: 2) == "SIGCHLD 4"
  expect wait(edit jobs, 4, :any_child) == "3 exited with 2"
}

test "a caller that isn't running is refused before its child is looked at" {
  var jobs = with_init()
  expect [jobs.fork(init), jobs.fork(init)] == [2, 3]
  _ = exit(edit jobs, 3)
  _ = signal_one(edit jobs, init, :stop)
  child = each(Pid(2), 9)
  expect give_up(edit jobs, each(Pid(0), 4, 9), child) fails :no_such_process
  expect give_up(edit jobs, each(init, 3), child) fails :not_running
}

test "a stopped child in a new program and session stays stopped, and its siblings stay in line" {
  var jobs = with_init()
  expect [jobs.fork(init), jobs.fork(2), jobs.fork(2), jobs.fork(2)] == [2, 3, 4, 5]
  jobs.start_session(4, no_notices)
  jobs.exec(4)
  for child in [Pid(5), 4, 3] { _ = signal_one(edit jobs, child, :stop) }

  expect give_up(edit jobs, 2, 4) == "SIGCHLD 1" and children(jobs, 2) == [3, 5]
  expect wait(edit jobs, init, :any_child, everything) == "4 stopped by SIGSTOP"
  for answer in ["5 stopped by SIGSTOP", "3 stopped by SIGSTOP", "nothing yet"] {
    expect wait(edit jobs, 2, :any_child, everything) == answer
  }
}

test "a stopped job that's given up is hung up, and only the adopter hears that it continued" {
  var jobs = with_init()
  expect [jobs.fork(init), start_job(edit jobs, 2)] == [2, 3]
  _ = signal_one(edit jobs, 3, :suspend)
  if each(false, true) { _ = wait(edit jobs, 2, :any_child, everything) }

  expect give_up(edit jobs, 2, 3) == "SIGHUP 3, SIGCONT 3 resumed, SIGCHLD 1"
  for answer in ["3 continued", "nothing yet"] {
    expect wait(edit jobs, init, :any_child, everything) == answer
  }
}

test "a stopped pipeline is only hung up when its last outside parent is lost" {
  var jobs = JobControl.new(8)
  expect [jobs.spawn(), start_job(edit jobs, 1), jobs.fork(1)] == [1, 2, 3]
  jobs.set_group(1, 3, 2, no_notices)
  _ = signal_one(edit jobs, 2, :suspend)

  expect give_up(edit jobs, 1, 2) == "" and jobs.group(2)?.outside_parents == 1
  expect give_up(edit jobs, 1, 3) == "SIGHUP 3, SIGHUP 2, SIGCONT 3, SIGCONT 2 resumed"
  expect jobs.group(2)?.outside_parents == 0
}

test "a running child keeps its change when its job is hung up for a stopped member" {
  var jobs = with_init()
  expect [jobs.fork(init), start_job(edit jobs, 2), jobs.fork(3)] == [2, 3, 4]
  for pid in [Pid(3), 4] { _ = signal_one(edit jobs, pid, :stop) }
  _ = signal_one(edit jobs, 3, :resume)

  expect give_up(edit jobs, 2, 3)
    == "SIGHUP 4, SIGHUP 3, SIGCONT 4 resumed, SIGCHLD 3, SIGCONT 3, SIGCHLD 1"
  expect wait(edit jobs, init, :any_child, everything) == "3 continued"
}

test "a hangup continues a child that the caller once adopted, if it's in the same job" {
  var jobs = with_init()
  expect [jobs.fork(init), jobs.fork(2), start_job(edit jobs, init)] == [2, 3, 4]
  _ = exit(edit jobs, 2)
  jobs.set_group(init, 3, 4, no_notices)
  _ = signal_one(edit jobs, 3, :stop)
  jobs.set_adopter(jobs.spawn())

  expect give_up(edit jobs, init, 4)
    == "SIGHUP 3, SIGHUP 4, SIGCONT 3 resumed, SIGCHLD 1, SIGCONT 4"
  expect wait(edit jobs, init, :child(3), everything) == "3 continued"
}
