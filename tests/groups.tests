import jobcontrol { JobControl, Refusal }
import ./common { no_notices, start_job }
import ./helpers { exit, members, signal_one }

test "a pipeline can join the group of a command that has already exited" {
  var jobs = JobControl.new(8)
  shell = jobs.spawn()
  first = start_job(edit jobs, shell)
  expect exit(edit jobs, first) == "SIGCHLD 1"
  second = jobs.fork(shell)
  jobs.set_group(second, second, first.own_group(), no_notices)
  expect members(jobs, first.own_group()) == [first, second]
  expect members(jobs, shell.own_group()) == [shell]
}

test "a group ends when its last member leaves" {
  var jobs = JobControl.new(8)
  shell = jobs.spawn()
  child = start_job(edit jobs, shell)
  jobs.set_group(child, child, child.own_group(), no_notices)
  expect jobs.group(child.own_group())?.session == shell.own_session()

  jobs.set_group(child, child, shell.own_group(), no_notices)
  expect jobs.group(child.own_group()) is none
  expect jobs.set_group(child, child, each(7, 99), no_notices) fails :no_such_group
}

test "in a move, process 0 is the caller, and group 0 has the moved process's id" {
  var jobs = JobControl.new(8)
  shell = jobs.spawn()
  for _ in 0..3 { _ = jobs.fork(shell) }
  jobs.set_group(2, 0, 0, no_notices)
  expect jobs.process(2)?.group == 2
  jobs.set_group(shell, 3, 0, no_notices)
  expect jobs.process(3)?.group == 3
  jobs.set_group(4, 0, 2, no_notices)
  expect jobs.process(4)?.group == 2
  expect jobs.set_group(shell, 0, 0, no_notices) fails :leads_session
  expect Refusal.leads_session.errno == "EPERM"

  // No other call takes 0 that way, and nor does the caller of this one.
  expect jobs.signal_process(0, :hangup, no_notices) fails :no_such_process
  expect jobs.wait(shell, :group(0)) fails :no_such_child
  expect jobs.set_group(0, each(0, 2), 0, no_notices) fails :no_such_process
}

test "process 0 can join its stopped child's group, and leave it for group 0" {
  var jobs = JobControl.new(8)
  parent = jobs.fork(jobs.spawn())
  child = start_job(edit jobs, parent)
  expect signal_one(edit jobs, child, :suspend) == "SIGTSTP 3 stopped, SIGCHLD 2"
  jobs.set_group(parent, 0, 3, no_notices)
  expect jobs.process(parent)?.group == 3
  jobs.set_group(parent, 0, 0, no_notices)
  expect jobs.process(parent)?.group == 2
}

test "no process joins a group in another session" {
  var jobs = JobControl.new(8)
  shell = jobs.spawn()
  stranger = jobs.spawn()
  child = jobs.fork(shell)
  expect jobs.set_group(
    each(shell, child),
    child,
    stranger.own_group(),
    no_notices,
  ) fails :other_session

  // Nor can a parent fetch back a child that has left the session.
  jobs.start_session(child, no_notices)
  expect jobs.process(child)?.session == child.own_session()
  expect jobs.set_group(shell, child, shell.own_group(), no_notices) fails :other_session
}

test "a process can only move itself, or a child that hasn't started a new program" {
  var jobs = JobControl.new(8)
  shell = jobs.spawn()
  child = jobs.fork(shell)
  grandchild = jobs.fork(child)
  expect jobs.set_group(shell, grandchild, grandchild.own_group(), no_notices) fails :not_a_child
  expect jobs.set_group(shell, 8, 8, no_notices) fails :no_such_process

  jobs.exec(child)
  expect jobs.set_group(shell, child, child.own_group(), no_notices) fails :already_execed
  expect jobs.set_group(child, child, child.own_group(), no_notices) succeeds
}

test "a session's leader stays where it is" {
  var jobs = JobControl.new(8)
  shell = jobs.spawn()
  job = start_job(edit jobs, shell)
  expect jobs.set_group(shell, shell, job.own_group(), no_notices) fails :leads_session
  expect jobs.start_session(shell, no_notices) fails :leads_group
}

test "a process can't start a session while the group that it left has its id" {
  var jobs = JobControl.new(8)
  shell = jobs.spawn()
  leader = start_job(edit jobs, shell)
  member = jobs.fork(leader)
  jobs.set_group(leader, leader, shell.own_group(), no_notices)
  expect jobs.start_session(leader, no_notices) fails :leads_group

  jobs.set_group(member, member, shell.own_group(), no_notices)
  expect jobs.start_session(leader, no_notices) succeeds
}

test "a session keeps its id after its leader's group has ended" {
  var jobs = JobControl.new(2)
  shell = jobs.spawn()
  job = start_job(edit jobs, shell)
  jobs.exit(shell, no_notices)
  jobs.reap(shell)
  expect jobs.group(shell.own_group()) is none
  expect jobs.spawn() fails :out_of_ids

  jobs.exit(job, no_notices)
  jobs.reap(job)
  expect [jobs.spawn(), jobs.spawn()].sorted() == [shell, job]
}
