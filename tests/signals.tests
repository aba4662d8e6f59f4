import jobcontrol { Actions, JobControl, Signal }
import ./common { everything, start_job }
import ./helpers { exit, signal_job, signal_one, wait, with_background_job }

test "a job stops once and resumes once" {
  var jobs = JobControl.new(8)
  shell = jobs.spawn()
  job = start_job(edit jobs, shell)
  _ = jobs.fork(job)
  expect signal_job(edit jobs, job, :suspend)
    == "SIGTSTP 3 stopped, SIGCHLD 2, SIGTSTP 2 stopped, SIGCHLD 1"
  expect signal_job(edit jobs, job, :stop) == ""
  expect jobs.group(job.own_group())?.stopped_members == 2
  expect jobs.fork(job) fails :not_running

  expect signal_job(edit jobs, job, :resume)
    == "SIGCONT 3 resumed, SIGCHLD 2, SIGCONT 2 resumed, SIGCHLD 1"
  expect signal_job(edit jobs, job, :resume) == "SIGCONT 3, SIGCONT 2"
  expect jobs.group(job.own_group())?.stopped_members == 0
}

test "only SIGSTOP stops an orphaned group" {
  var jobs = JobControl.new(8)
  shell = jobs.spawn()
  signal = each(Signal.suspend, Signal.background_read, Signal.background_write)
  expect signal_job(edit jobs, shell, signal) == ""
  expect signal_job(edit jobs, shell, :stop) == "SIGSTOP 1 stopped"
}

test "a child inherits its parent's actions, and a new program loses the handlers" {
  var jobs = JobControl.new(8)
  shell = jobs.spawn()
  jobs.set_actions(shell, Actions { suspend: :handle, background_write: :ignore })
  job = start_job(edit jobs, shell)
  expect signal_job(edit jobs, job, :suspend) == "SIGTSTP 2"
  expect signal_job(edit jobs, job, :background_write) == ""

  jobs.exec(job)
  expect signal_job(edit jobs, job, :background_write) == ""
  expect signal_job(edit jobs, job, :suspend) == "SIGTSTP 2 stopped, SIGCHLD 1"
}

test "a process that has exited gets no signals" {
  var jobs = JobControl.new(8)
  shell = jobs.spawn()
  job = start_job(edit jobs, shell)
  _ = signal_job(edit jobs, job, :stop)
  expect exit(edit jobs, job) == "SIGCHLD 1"
  expect jobs.group(job.own_group())?.stopped_members == 0
  expect signal_job(edit jobs, job, each(Signal.all)) == ""

  jobs.reap(job)
  expect signal_job(edit jobs, job, :resume) fails :no_such_process
}

test "SIGCHLD leaves a stopped parent stopped, whether a child or the kernel causes it" {
  var jobs = JobControl.new(8)
  shell = jobs.spawn()
  job = start_job(edit jobs, shell)
  expect signal_job(edit jobs, shell, :stop) == "SIGSTOP 1 stopped"
  expect signal_job(edit jobs, job, :stop) == "SIGSTOP 2 stopped, SIGCHLD 1"
  expect signal_job(edit jobs, job, :child_changed) == "SIGCHLD 2"
  expect jobs.process(each(shell, job))?.state == :stopped
}

test "a hangup that the kernel sends comes alone, and leaves a stopped job stopped" {
  var jobs = with_background_job()
  _ = signal_one(edit jobs, 2, :stop)
  expect signal_job(edit jobs, 2, :hangup) == "SIGHUP 2"
  expect jobs.process(2)?.state == :stopped
  for answer in ["2 stopped by SIGSTOP", "nothing yet"] {
    expect wait(edit jobs, 1, :any_child, everything) == answer
  }
}
