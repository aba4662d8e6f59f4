// The package's calls and their answers as data, so that a test can draw, keep and compare them.

import jobcontrol {
  Access, Actions, Collected, GroupId, JobControl, Notice, Pid, Reading, Refusal, Signal, SignalKey,
  TerminalId, WaitOptions, WaitTarget,
}

pub type Call =
  | spawn
  | fork(Pid)
  | exec(Pid)
  | exit(Pid, u32)
  | reap(Pid)
  | set_adopter(Pid)
  | give_up_child(Pid, Pid)
  | wait(Pid, WaitTarget, WaitOptions)
  | set_group(Pid, Pid, GroupId)
  | start_session(Pid)
  | set_actions(Pid, Actions)
  | signal_process(Pid, Signal)
  | signal_group(GroupId, Signal)
  | acquire_terminal(Pid, TerminalId)
  | set_foreground(Pid, TerminalId, GroupId)
  | request_write(Pid, TerminalId)
  | request_change(Pid, TerminalId)
  | set_stops_writers(Pid, TerminalId, Bool)
  | press(TerminalId, SignalKey)
  | hang_up(TerminalId)
  | type_in(TerminalId, List<u8>)
  | read(Pid, TerminalId, Size)
  | discard_input(Pid, TerminalId)

pub type Answer =
  | done
  | access(Access)
  | kept(Size)
  | reading(Reading, List<u8>)
  | collected(Collected?)

// Makes a call on the package. It sets `choice` to a new process's id, or the child that a wait
// collected.
pub fn make_call(edit jobs: JobControl, call: Call, edit choice: Pid?, notify: fn(Notice)) -> Answer
    fails Refusal {
  match call {
    :spawn => choice = jobs.spawn()
    :fork(parent) => choice = jobs.fork(parent)
    :exec(pid) => jobs.exec(pid)
    :exit(pid, status) => jobs.exit(pid, notify, status)
    :reap(pid) => jobs.reap(pid)
    :set_adopter(pid) => jobs.set_adopter(pid)
    :give_up_child(caller, child) => jobs.give_up_child(caller, child, notify)
    :wait(pid, target, options) => {
      found = jobs.wait(pid, target, options)
      choice = found?.child
      return :collected(found)
    }
    :set_group(caller, target, group) => jobs.set_group(caller, target, group, notify)
    :start_session(pid) => jobs.start_session(pid, notify)
    :set_actions(pid, actions) => jobs.set_actions(pid, actions)
    :signal_process(pid, signal) => jobs.signal_process(pid, signal, notify)
    :signal_group(group, signal) => jobs.signal_group(group, signal, notify)
    :acquire_terminal(pid, id) => jobs.acquire_terminal(pid, id)
    :set_foreground(pid, id, group) => return :access(jobs.set_foreground(pid, id, group, notify))
    :request_write(pid, id) => return :access(jobs.request_write(pid, id, notify))
    :request_change(pid, id) => return :access(jobs.request_change(pid, id, notify))
    :set_stops_writers(pid, id, is_on) =>
      return :access(jobs.set_stops_writers(pid, id, is_on, notify))
    :press(id, key) => jobs.press(id, key, notify)
    :hang_up(id) => jobs.hang_up(id, notify)
    :type_in(id, bytes) => return :kept(jobs.type_in(id, bytes))
    :read(pid, id, size) => {
      var buffer = List.filled(size, u8(0))
      reading = jobs.read(pid, id, edit buffer, notify)
      return :reading(reading, buffer)
    }
    :discard_input(pid, id) => return :access(jobs.discard_input(pid, id, notify))
  }

  :done
}
