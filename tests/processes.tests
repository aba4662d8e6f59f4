import jobcontrol { Actions, JobControl, Pid, ProcessInfo }
import ./common { no_notices }
import ./helpers { children, exit, members }

const first_process = ProcessInfo {
  parent: none,
  group: 1,
  session: 1,
  terminal: none,
  state: :running,
  actions: Actions {},
}

test "a child starts in its parent's group and session" {
  var jobs = JobControl.new(4)
  shell = jobs.spawn()
  child = jobs.fork(shell)
  expect jobs.process(shell) == first_process
  expect jobs.process(child) == ProcessInfo { ..first_process, parent: shell }
  expect children(jobs, shell) == [child] and members(jobs, 1) == [shell, child]
}

test "a process that exits stays in its group until it's reaped" {
  var jobs = JobControl.new(4)
  shell = jobs.spawn()
  all = [jobs.fork(shell), jobs.fork(shell), jobs.fork(shell)]
  child = all[each(0..3)]
  expect jobs.reap(child) fails :not_exited

  expect exit(edit jobs, child) == "SIGCHLD 1"
  expect jobs.process(child)?.state == :exited and members(jobs, 1).has(child)
  expect jobs.exit(child, no_notices) fails :no_such_process
  expect jobs.fork(child) fails :not_running

  jobs.reap(child)
  others = all.filter(pid => pid != child)
  expect jobs.process(child) is none
  expect children(jobs, shell) == others and members(jobs, 1) == [shell] + others
}

test "the children of a process that exits have no parent" {
  var jobs = JobControl.new(4)
  shell = jobs.spawn()
  child = jobs.fork(shell)
  jobs.exit(shell, no_notices)
  expect jobs.process(child) == first_process
  expect children(jobs, shell).is_empty()
}

test "an id isn't reused while a group or a session has it" {
  var jobs = JobControl.new(2)
  leader = jobs.spawn()
  child = jobs.fork(leader)
  jobs.exit(leader, no_notices)
  jobs.reap(leader)
  expect jobs.fork(child) fails :out_of_ids

  jobs.exit(child, no_notices)
  jobs.reap(child)
  expect jobs.group(1) is none
  expect [jobs.spawn(), jobs.spawn()] == [leader, child]
  expect jobs.spawn() fails :out_of_ids
}

test "the id that has been free the longest is used first" {
  var jobs = JobControl.new(3), used = List<Pid>()
  shell = jobs.spawn()
  for _ in 0..4 {
    child = jobs.fork(shell)
    used.push(child)
    expect exit(edit jobs, child) == "SIGCHLD 1"
    jobs.reap(child)
  }

  expect used == [2, 3, 2, 3]
}

test "an id that's free or out of range names no process" {
  var jobs = JobControl.new(each(u32(0), 2))
  pid = each(Pid(0), Pid(2), Pid(3), Pid(0xffff_ffff))
  expect jobs.process(pid) is none and jobs.group(pid.own_group()) is none
  expect children(jobs, pid).is_empty() and members(jobs, pid.own_group()).is_empty()
  expect jobs.fork(pid) fails :no_such_process
  expect jobs.exit(pid, no_notices) fails :no_such_process
  expect jobs.reap(pid) fails :no_such_process
}
