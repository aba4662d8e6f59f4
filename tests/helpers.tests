import jobcontrol {
  Access, Actions, GroupId, JobControl, Notice, Pid, Reading, Refusal, Signal, SignalKey,
  TerminalId, WaitOptions, WaitTarget,
}
import ./common { no_notices, start_job }

pub fn children(jobs: JobControl, parent: Pid) -> List<Pid> {
  var found = List<Pid>()
  jobs.each_child(parent, child => found.push(child))
  found.sorted()
}

pub fn members(jobs: JobControl, group: GroupId) -> List<Pid> {
  var found = List<Pid>()
  jobs.each_member(group, member => found.push(member))
  found.sorted()
}

// Makes a call, and returns its notices in order, as in "SIGHUP 2, SIGCONT 2 resumed".
pub fn notices_of(call: fn(fn(Notice)) fails Refusal) -> Text fails Refusal {
  var notices = List<Text>()
  call(notice => {
    change = if notice.change == :unchanged { "" } else { " {notice.change.name}" }
    notices.push("{notice.signal.posix_name} {notice.process}{change}")
  })

  notices.join(", ")
}

// The same for a request to use a terminal, which has to be answered with :signaled.
pub fn signaled_by(request: fn(fn(Notice)) -> Access fails Refusal) -> Text fails Refusal {
  notices_of(notify => { expect request(notify) == :signaled })
}

// Sends a signal to a group, and returns the notices.
pub fn signal_job(edit jobs: JobControl, leader: Pid, signal: Signal) -> Text {
  notices_of(notify => jobs.signal_group(leader.own_group(), signal, notify))
}

// Sends a signal to one process, and returns the notices.
pub fn signal_one(edit jobs: JobControl, pid: Pid, signal: Signal) -> Text {
  notices_of(notify => jobs.signal_process(pid, signal, notify))
}

// Ends a process, and returns the notices.
pub fn exit(edit jobs: JobControl, pid: Pid, status: u32 = 0) -> Text {
  notices_of(notify => jobs.exit(pid, notify, status))
}

// Waits, and returns the answer in words.
pub fn wait(
  edit jobs: JobControl,
  caller: Pid,
  target: WaitTarget,
  options: WaitOptions = WaitOptions {},
) -> Text {
  found = jobs.wait(caller, target, options) else return "nothing yet"
  match found.change {
    :exited(status) => "{found.child} exited with {status}"
    :stopped(signal) => "{found.child} stopped by {signal.posix_name}"
    :continued => "{found.child} continued"
  }
}

pub const init = Pid(1)

// A new system whose only process is the adopter.
pub fn with_init(max_id: u32 = 8) -> JobControl {
  var jobs = JobControl.new(max_id)
  jobs.set_adopter(jobs.spawn())
  jobs
}

pub const console = TerminalId(0)

// Process 1 has the console and the foreground, and its child 2 has a group of its own.
pub fn with_background_job() -> JobControl {
  var jobs = JobControl.new(8)
  shell = jobs.spawn()
  jobs.acquire_terminal(shell, console)
  _ = start_job(edit jobs, shell)
  jobs
}

// Starts a shell on the console. Like a real one, it can take the foreground back from its jobs.
pub fn log_in(edit jobs: JobControl) -> Pid {
  shell = jobs.spawn()
  jobs.acquire_terminal(shell, console)
  jobs.set_actions(shell, Actions { background_write: :ignore })
  shell
}

// Starts a job that takes the stop signals in the usual way.
pub fn start_command(edit jobs: JobControl, shell: Pid) -> Pid {
  job = start_job(edit jobs, shell)
  jobs.set_actions(job, Actions {})
  job
}

pub fn bring_forward(edit jobs: JobControl, shell: Pid, leader: Pid) {
  expect jobs.set_foreground(shell, console, leader.own_group(), no_notices) == :granted
}

// Returns the input that a read got, or else the notices that it caused.
pub fn read(edit jobs: JobControl, pid: Pid, terminal: TerminalId = console) -> Text {
  var buffer = [u8(0); 16], reading: Reading = :empty
  notices = notices_of(notify => reading = jobs.read(pid, terminal, edit buffer, notify))
  match reading {
    :received(size) => buffer[..size].utf8_lossy()
    :empty => "(empty)"
    :signaled => notices
  }
}

// Presses a key at the console, and returns the notices.
pub fn press(edit jobs: JobControl, key: SignalKey) -> Text {
  notices_of(notify => jobs.press(console, key, notify))
}
