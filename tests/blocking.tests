import jobcontrol { Actions, JobControl, Signal }
import ./common { ignore, no_notices }
import ./helpers { bring_forward, console, exit, log_in, press, read, signal_one, start_command }

const blocks_all = Actions { suspend: :block, background_read: :block, background_write: :block }

test "^Z doesn't stop a program that was started with SIGTSTP blocked" {
  var jobs = JobControl.new(8)
  shell = log_in(edit jobs)
  job = start_command(edit jobs, shell)
  bring_forward(edit jobs, shell, job)
  jobs.set_actions(job, blocks_all)
  jobs.exec(job)
  expect press(edit jobs, :suspend) == "SIGTSTP 2"
}

test "a member that blocks SIGTTIN still gets it when its job reads from the background" {
  var jobs = JobControl.new(8)
  reader = start_command(edit jobs, log_in(edit jobs))
  jobs.set_actions(jobs.fork(reader), blocks_all)
  expect read(edit jobs, reader) == "SIGTTIN 3, SIGTTIN 2 stopped, SIGCHLD 1"
}

type Step = fork | exec | lose_parent | lose_foreground | stop_and_resume

// A mask outlasts all these steps, so none of them can change what it does.
test "a blocked signal never stops a process, and is never lost" (steps: List<Step>) {
  var jobs = JobControl.new(u32(steps.size + 2))
  shell = log_in(edit jobs)
  var pid = start_command(edit jobs, shell)
  group = pid.own_group()
  bring_forward(edit jobs, shell, pid)
  jobs.set_actions(pid, blocks_all)
  for step in steps {
    match step {
      :fork => pid = jobs.fork(pid)
      :exec => jobs.exec(pid)
      :lose_parent => {
        child = jobs.fork(pid)
        expected = if jobs.process(pid)?.parent is some(parent) { "SIGCHLD {parent}" } else { "" }
        expect exit(edit jobs, pid) == expected
        pid = child
      }
      :lose_foreground => bring_forward(edit jobs, shell, shell)
      :stop_and_resume => {
        jobs.signal_group(group, :stop, ignore)
        jobs.signal_group(group, :resume, ignore)
      }
    }
  }

  signal = each(Signal.suspend, Signal.background_read, Signal.background_write)
  expect signal_one(edit jobs, pid, signal) == "{signal.posix_name} {pid}"

  // Nor does the terminal signal for it. It lets the process change settings, and refuses a read.
  expect jobs.request_change(pid, console, no_notices) == :granted
  if steps.has(:lose_foreground) {
    var buffer = [u8(0); 4]
    expect jobs.read(pid, console, edit buffer, no_notices) fails :in_background
  }
}
