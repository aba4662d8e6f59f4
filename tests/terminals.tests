import jobcontrol { JobControl, TerminalInfo }
import ./common { ignore, no_notices }
import ./helpers {
  bring_forward, console, exit, log_in, notices_of, press, signal_job, signaled_by, start_command,
}

const free = TerminalInfo { session: none, foreground: none, stops_writers: false, unread_bytes: 0 }

test "a terminal has one session, and a session has one terminal" {
  var jobs = JobControl.new(8, terminal_count: 2)
  shell = log_in(edit jobs)
  stranger = jobs.spawn()
  expect jobs.terminal(console) == TerminalInfo { ..free, session: 1, foreground: 1 }
  expect jobs.acquire_terminal(stranger, console) fails :terminal_taken
  expect jobs.acquire_terminal(shell, 1) fails :has_terminal
  expect jobs.acquire_terminal(jobs.fork(stranger), 1) fails :not_session_leader
  expect jobs.acquire_terminal(stranger, 2) fails :no_such_terminal
}

test "the foreground can't be taken by another session, or given to one" {
  var jobs = JobControl.new(8)
  shell = log_in(edit jobs)
  stranger = jobs.spawn()
  group = stranger.own_group()
  expect jobs.set_foreground(stranger, console, group, no_notices) fails :not_own_terminal
  expect jobs.set_foreground(shell, console, group, no_notices) fails :other_session
}

test "a background job that grabs the foreground is stopped, or refused if it's orphaned" {
  var jobs = JobControl.new(8)
  shell = log_in(edit jobs)
  job = start_command(edit jobs, shell)
  child = jobs.fork(job)
  expect signaled_by(notify => jobs.set_foreground(job, console, job.own_group(), notify))
    == "SIGTTOU 3 stopped, SIGCHLD 2, SIGTTOU 2 stopped, SIGCHLD 1"

  _ = signal_job(edit jobs, job, :resume)
  expect exit(edit jobs, job) == "SIGCHLD 1"
  expect jobs.set_foreground(child, console, job.own_group(), no_notices) fails :in_background
  expect jobs.terminal(console)?.foreground == shell.own_group()
}

test "keys only signal the foreground" {
  var jobs = JobControl.new(8)
  shell = log_in(edit jobs)
  _ = start_command(edit jobs, shell)
  bring_forward(edit jobs, shell, start_command(edit jobs, shell))
  expect press(edit jobs, :interrupt) == "SIGINT 3"
  expect press(edit jobs, :suspend) == "SIGTSTP 3 stopped, SIGCHLD 1"
}

test "a new job with an old one's id doesn't get its foreground" {
  var jobs = JobControl.new(2)
  shell = log_in(edit jobs)
  job = start_command(edit jobs, shell)
  bring_forward(edit jobs, shell, job)
  expect exit(edit jobs, job) == "SIGCHLD 1"
  jobs.reap(job)
  expect start_command(edit jobs, shell) == job
  expect jobs.terminal(console) == TerminalInfo { ..free, session: 1 }
  jobs.press(console, :interrupt, no_notices)
}

test "a stopped foreground job is hung up once, though its leader's exit also orphans it" {
  var jobs = JobControl.new(8)
  shell = log_in(edit jobs)
  job = start_command(edit jobs, shell)
  bring_forward(edit jobs, shell, job)
  _ = signal_job(edit jobs, job, :suspend)
  expect exit(edit jobs, shell) == "SIGHUP 2, SIGCONT 2 resumed"
  expect jobs.terminal(console) == free and jobs.process(job)?.terminal is none
}

test "a dropped line hangs up the foreground and the leader, whose exit reaches the stopped jobs" {
  var jobs = JobControl.new(8)
  shell = log_in(edit jobs)
  _ = signal_job(edit jobs, start_command(edit jobs, shell), :stop)
  bring_forward(edit jobs, shell, start_command(edit jobs, shell))
  expect notices_of(notify => jobs.hang_up(console, notify))
    == "SIGHUP 3, SIGCONT 3, SIGHUP 1, SIGCONT 1"
  expect jobs.terminal(console) == free
  jobs.hang_up(console, no_notices)

  // The old leader's exit leaves the next login alone.
  next = log_in(edit jobs)
  expect exit(edit jobs, shell) == "SIGHUP 2, SIGCONT 2 resumed"
  expect jobs.terminal(console)?.session == next.own_session()
}

test "a leader in the foreground hears of a dropped line once" {
  var jobs = JobControl.new(8)
  _ = log_in(edit jobs)
  expect notices_of(notify => jobs.hang_up(console, notify)) == "SIGHUP 1, SIGCONT 1"
}

test "the background may write until the terminal stops writers, but may never change settings" {
  var jobs = JobControl.new(8)
  shell = log_in(edit jobs)
  writer = start_command(edit jobs, shell)
  editor = start_command(edit jobs, shell)
  expect jobs.request_write(writer, console, no_notices) == :granted
  expect signaled_by(notify => jobs.request_change(editor, console, notify))
    == "SIGTTOU 3 stopped, SIGCHLD 1"

  expect jobs.set_stops_writers(shell, console, true, no_notices) == :granted
  expect jobs.request_write(shell, console, no_notices) == :granted
  expect signaled_by(notify => jobs.request_write(writer, console, notify))
    == "SIGTTOU 2 stopped, SIGCHLD 1"

  _ = exit(edit jobs, shell)
  expect jobs.terminal(console) == free
}

test "only a terminal's own session may write to it or change it, and not after the line drops" {
  var jobs = JobControl.new(8)
  shell = log_in(edit jobs)
  var outsider = jobs.spawn()
  if each(false, true) {
    jobs.hang_up(console, ignore)
    outsider = shell
  }

  expect jobs.request_write(outsider, console, no_notices) fails :not_own_terminal
  expect jobs.request_change(outsider, console, no_notices) fails :not_own_terminal
}

test "a leader that outlives a dropped line can take the terminal again, until another does" {
  var jobs = JobControl.new(8)
  shell = log_in(edit jobs)
  jobs.hang_up(console, ignore)
  expect jobs.acquire_terminal(shell, console) succeeds

  jobs.hang_up(console, ignore)
  _ = log_in(edit jobs)
  expect jobs.acquire_terminal(shell, console) fails :terminal_taken
}
