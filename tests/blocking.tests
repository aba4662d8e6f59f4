import jobcontrol { Actions, JobControl }
import ./helpers { Notices, bring_forward, console, log_in, start_command }

// What the package asks a kernel to say of a process that blocks all three stop signals.
const blocks_all = Actions { suspend: :handle, background_read: :ignore, background_write: :ignore }

test "^Z doesn't stop a program that was started with SIGTSTP blocked" {
  var jobs = JobControl.new(8), notices = Notices {}
  shell = log_in(edit jobs)
  job = start_command(edit jobs, shell)
  bring_forward(edit jobs, shell, job)
  jobs.set_actions(job, blocks_all)
  jobs.exec(job)
  jobs.press(console, :suspend, notice => notices.add(notice))
  expect notices.text() == "SIGTSTP 2"
}

test "a member that blocks SIGTTIN still gets it when its job reads from the background" {
  var jobs = JobControl.new(8), notices = Notices {}, buffer = [u8(0); 4]
  reader = start_command(edit jobs, log_in(edit jobs))
  jobs.set_actions(jobs.fork(reader), blocks_all)
  expect jobs.read(reader, console, edit buffer, notice => notices.add(notice)) == :signaled
  expect notices.text() == "SIGTTIN 3, SIGTTIN 2 stopped"
}
