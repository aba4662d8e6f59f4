import jobcontrol { Actions, JobControl, Refusal }
import ./common { ignore, no_notices }
import ./helpers {
  bring_forward, console, exit, log_in, press, read, signal_job, signal_one, signaled_by,
  start_command, wait, with_background_job,
}

test "a background reader stops its whole group, and gets its input once it has the foreground" {
  var jobs = JobControl.new(8)
  shell = log_in(edit jobs)
  job = start_command(edit jobs, shell)
  _ = jobs.fork(job)
  expect jobs.type_in(console, "secret") == 6
  expect read(edit jobs, job) == "SIGTTIN 3 stopped, SIGCHLD 2, SIGTTIN 2 stopped, SIGCHLD 1"

  bring_forward(edit jobs, shell, job)
  expect read(edit jobs, job) fails :not_running
  _ = signal_job(edit jobs, job, :resume)
  expect read(edit jobs, job) == "secret"
}

test "a reader that began waiting in the foreground gets nothing once it has lost it" {
  var jobs = JobControl.new(8)
  shell = log_in(edit jobs)
  job = start_command(edit jobs, shell)
  bring_forward(edit jobs, shell, job)
  expect read(edit jobs, job) == "(empty)"

  bring_forward(edit jobs, shell, shell)
  _ = jobs.type_in(console, "ls")
  expect read(edit jobs, job) == "SIGTTIN 2 stopped, SIGCHLD 1"
  expect read(edit jobs, shell) == "ls"
}

test "a background reader gets nothing by handling or ignoring the signal, or by being orphaned" {
  var jobs = JobControl.new(8)
  shell = log_in(edit jobs)
  job = start_command(edit jobs, shell)
  child = jobs.fork(job)
  _ = jobs.type_in(console, "secret")
  jobs.set_actions(job, Actions { background_read: :ignore })
  expect read(edit jobs, job) fails :in_background

  jobs.set_actions(child, Actions { background_read: :handle })
  expect read(edit jobs, child) == "SIGTTIN 3"

  expect exit(edit jobs, job) == "SIGCHLD 1"
  expect read(edit jobs, child) fails :in_background
  expect read(edit jobs, jobs.spawn()) fails :not_own_terminal
  expect read(edit jobs, shell) == "secret"
}

test "one login's input never reaches the next, nor the next one's the first" {
  var jobs = JobControl.new(8)
  first = log_in(edit jobs)
  _ = jobs.type_in(console, "secret")
  jobs.hang_up(console, ignore)
  expect jobs.type_in(console, "more") fails :no_session

  second = log_in(edit jobs)
  expect read(edit jobs, second) == "(empty)"
  _ = jobs.type_in(console, "other")
  expect read(edit jobs, first) fails :not_own_terminal
}

test "a signal key discards unread input" {
  var jobs = JobControl.new(8)
  shell = log_in(edit jobs)
  _ = jobs.type_in(console, "rm notes")
  jobs.press(console, :interrupt, ignore)
  expect read(edit jobs, shell) == "(empty)"
}

test "the quit key reaches the whole foreground job, stops nobody and discards its input" {
  var jobs = with_background_job()
  expect jobs.fork(2) == 3
  bring_forward(edit jobs, 1, 2)
  expect jobs.type_in(console, "abc") == 3
  expect press(edit jobs, :quit) == "SIGQUIT 3, SIGQUIT 2"
  expect jobs.process(each(2, 3))?.state == :running
  expect read(edit jobs, 2) == "(empty)"
}

test "a shell can discard what was typed for a job that exited without reading it" {
  var jobs = JobControl.new(8)
  shell = log_in(edit jobs)
  job = start_command(edit jobs, shell)
  bring_forward(edit jobs, shell, job)
  _ = jobs.type_in(console, "secret")
  _ = exit(edit jobs, job)
  expect wait(edit jobs, shell, :any_child) == "2 exited with 0"
  expect jobs.terminal(console)?.unread_bytes == 6
  for _ in 0..2 {
    expect jobs.discard_input(shell, console, no_notices) == :granted
  }

  bring_forward(edit jobs, shell, shell)
  expect read(edit jobs, shell) == "(empty)"
  _ = jobs.type_in(console, "ls")
  expect read(edit jobs, shell) == "ls"
}

test "a discard that isn't granted loses no input" {
  var jobs = JobControl.new(8)
  shell = log_in(edit jobs)
  job = start_command(edit jobs, shell)
  _ = jobs.type_in(console, "ls")
  expect signaled_by(notify => jobs.discard_input(job, console, notify))
    == "SIGTTOU 2 stopped, SIGCHLD 1"
  expect jobs.discard_input(jobs.spawn(), console, no_notices) fails :not_own_terminal

  jobs.set_actions(shell, Actions {})
  bring_forward(edit jobs, shell, job)
  expect jobs.discard_input(shell, console, no_notices) fails :in_background
  expect Refusal.not_own_terminal.errno == "ENOTTY" and Refusal.in_background.errno == "EIO"

  _ = signal_one(edit jobs, job, :resume)
  expect read(edit jobs, job) == "ls"
}

test "a background discard is signaled if it handles SIGTTOU, and granted if it blocks it" {
  var jobs = with_background_job()
  expect jobs.fork(2) == 3
  jobs.set_actions(2, Actions { background_write: :handle })
  _ = jobs.type_in(console, "ls")
  expect signaled_by(notify => jobs.discard_input(2, console, notify))
    == "SIGTTOU 3 stopped, SIGCHLD 2, SIGTTOU 2"
  expect jobs.terminal(console)?.unread_bytes == 2

  jobs.set_actions(2, Actions { background_write: :block })
  expect jobs.discard_input(2, console, no_notices) == :granted
  expect read(edit jobs, 1) == "(empty)"
}

test "a discard only reaches the caller's own terminal" {
  var jobs = JobControl.new(8, terminal_count: 2)
  expect [jobs.spawn(), jobs.spawn()] == [1, 2]
  jobs.acquire_terminal(1, 0)
  jobs.acquire_terminal(2, 1)
  expect jobs.type_in(0, "a") == 1 and jobs.type_in(1, "b") == 1

  expect jobs.discard_input(1, 1, no_notices) fails :not_own_terminal
  expect jobs.discard_input(1, 2, no_notices) fails :no_such_terminal
  expect Refusal.no_such_terminal.errno == "ENXIO"
  expect jobs.discard_input(1, 0, no_notices) == :granted
  expect read(edit jobs, 1) == "(empty)"
  expect read(edit jobs, 2, terminal: 1) == "b"
}

test "a full terminal says how much it kept" {
  var jobs = JobControl.new(8, input_capacity: 4)
  shell = log_in(edit jobs)
  expect jobs.type_in(console, "abcdef") == 4 and jobs.type_in(console, "ef") == 0
  var no_room = List<u8>()
  expect jobs.read(shell, console, edit no_room, no_notices) == :received(0)
  expect read(edit jobs, shell) == "abcd"
}

test "a terminal with no room keeps nothing, but can still be used" {
  var jobs = JobControl.new(8, input_capacity: 0), buffer = [u8(0); 2]
  shell = jobs.spawn()
  jobs.acquire_terminal(shell, console)
  expect jobs.type_in(console, "a") == 0
  expect jobs.read(shell, console, edit buffer, no_notices) == :empty
  expect jobs.discard_input(shell, console, no_notices) == :granted
}
