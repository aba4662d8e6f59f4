import jobcontrol { Pid }
import ./common { everything, no_notices, start_job }
import ./helpers { children, exit, init, notices_of, signal_one, wait, with_init }

test "the adopter gets each child's change, and a stopped job is still hung up" {
  var jobs = with_init()
  shell = jobs.fork(init)
  jobs.set_group(shell, shell, shell.own_group(), no_notices)
  expect jobs.group(shell.own_group())?.outside_parents == 1
  job = start_job(edit jobs, shell)
  finished = jobs.fork(shell)
  _ = signal_one(edit jobs, job, :stop)
  _ = exit(edit jobs, finished, status: 5)

  expect exit(edit jobs, shell) == "SIGHUP 3, SIGCONT 3 resumed, SIGCHLD 1, SIGCHLD 1, SIGCHLD 1"
  expect jobs.process(job)?.parent == init and jobs.group(job.own_group())?.outside_parents == 0
  exits = List.filled_by(2, _ => wait(edit jobs, init, :any_child, everything))
  expect exits.sorted() == ["2 exited with 0", "4 exited with 5"]
  expect wait(edit jobs, init, :any_child, everything) == "3 continued"
}

test "a new process with the old adopter's id adopts nobody" {
  var jobs = with_init(max_id: 3)
  jobs.exit(init, no_notices)
  expect jobs.set_adopter(each(init, 0, 2, 4)) fails :no_such_process
  jobs.reap(init)
  expect [jobs.spawn(), jobs.fork(2), jobs.spawn()] == [2, 3, 1]
  expect jobs.set_adopter(3) fails :has_parent

  jobs.exit(2, no_notices)
  expect jobs.process(3) is some(child) and child.parent is none
  jobs.set_adopter(init)
  expect jobs.wait(init, :any_child) fails :no_such_child
}

test "an adopted change counts as new, and one that was collected isn't given again" {
  var jobs = with_init()
  shell = jobs.spawn()
  expect [jobs.fork(shell), jobs.fork(shell), jobs.fork(init)] == [3, 4, 5]
  for child in [Pid(3), 4, 5] { _ = signal_one(edit jobs, child, :stop) }
  expect wait(edit jobs, shell, :any_child, everything) == "3 stopped by SIGSTOP"

  expect exit(edit jobs, shell) == "SIGCHLD 1"
  for answer in ["5 stopped by SIGSTOP", "4 stopped by SIGSTOP", "nothing yet"] {
    expect wait(edit jobs, init, :any_child, everything) == answer
  }
}

test "an adopter that's replaced keeps its children until it exits" {
  var jobs = with_init()
  shell = jobs.spawn()
  child = jobs.fork(shell)
  jobs.exit(shell, no_notices)
  next = jobs.spawn()
  _ = signal_one(edit jobs, next, :stop)
  jobs.set_adopter(next)
  expect exit(edit jobs, child) == "SIGCHLD 1"
  expect exit(edit jobs, init) == "SIGCHLD 4" and children(jobs, next) == [child]

  jobs.exit(next, no_notices)
  expect jobs.process(child) is some(orphan) and orphan.parent is none
}

test "no move makes an adopter the outside parent of a child that it adopted" {
  var jobs = with_init()
  shell = jobs.fork(init)
  adopted = jobs.fork(shell)
  _ = exit(edit jobs, shell)
  if each(false, true) { jobs.set_adopter(jobs.spawn()) }

  own = start_job(edit jobs, init)
  jobs.set_group(init, adopted, own.own_group(), no_notices)
  expect jobs.group(own.own_group())?.outside_parents == 1

  _ = signal_one(edit jobs, adopted, :suspend)
  expect notices_of(notify => jobs.set_group(init, own, init.own_group(), notify))
    == "SIGHUP 3, SIGCONT 3 resumed, SIGCHLD 1"
}

test "a child that the adopter forks counts as usual, even with an adopted one's id" {
  var jobs = with_init(max_id: 3)
  shell = jobs.fork(init)
  adopted = jobs.fork(shell)
  for pid in [shell, adopted] { expect exit(edit jobs, pid) == "SIGCHLD 1" }
  jobs.reap(adopted)
  expect start_job(edit jobs, init) == adopted
  expect jobs.group(adopted.own_group())?.outside_parents == 1
}

test "a wait for a group finds an adopted exit that's older than one that it passed over" {
  var jobs = with_init()
  expect [start_job(edit jobs, init), jobs.fork(init), jobs.fork(2)] == [2, 3, 4]
  _ = exit(edit jobs, 4, status: 9)
  _ = exit(edit jobs, 3, status: 5)
  expect wait(edit jobs, init, :group(2)) == "nothing yet"

  expect exit(edit jobs, 2) == "SIGCHLD 1, SIGCHLD 1"
  expect wait(edit jobs, init, :child(2)) == "2 exited with 0"
  expect wait(edit jobs, init, :group(2)) == "4 exited with 9"
  expect jobs.wait(init, :group(2)) fails :no_such_child
  expect wait(edit jobs, init, :any_child) == "3 exited with 5"
}
