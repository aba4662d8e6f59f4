// This file is only here for its proof, and the package's users can't import it.
//
// The claim isn't on the methods themselves, since it would then forbid a caller's own `notify` to
// allocate. A new method needs a line here.

import ./jobcontrol { Actions, GroupId, JobControl, Notice, Pid, Signal, SignalKey, TerminalId }

pub data Arguments {
  caller: Pid,
  target: Pid,
  group: GroupId,
  terminal: TerminalId,
  actions: Actions,
  signal: Signal,
  key: SignalKey,
  stops_writers: Bool,
}

// Once a JobControl is made, none of its methods uses the heap.
pub fn call_any_method(edit jobs: JobControl, choice: Int, arguments: Arguments, edit bytes: [u8]) {
  claim never allocates
  claim never frees

  Arguments { caller, target, group, terminal, actions, signal, key, stops_writers } = arguments
  match choice {
    0 => _ = jobs.spawn()
    1 => _ = jobs.fork(caller)
    2 => jobs.exec(caller)
    3 => jobs.exit(target, ignore)
    4 => jobs.reap(target)
    5 => jobs.set_group(caller, target, group, ignore)
    6 => jobs.start_session(caller, ignore)
    7 => jobs.set_actions(caller, actions)
    8 => jobs.signal_process(target, signal, ignore)
    9 => jobs.signal_group(group, signal, ignore)
    10 => jobs.acquire_terminal(caller, terminal)
    11 => _ = jobs.set_foreground(caller, terminal, group, ignore)
    12 => _ = jobs.request_write(caller, terminal, ignore)
    13 => _ = jobs.request_change(caller, terminal, ignore)
    14 => _ = jobs.set_stops_writers(caller, terminal, stops_writers, ignore)
    15 => jobs.press(terminal, key, ignore)
    16 => jobs.hang_up(terminal, ignore)
    17 => _ = jobs.type_in(terminal, bytes)
    18 => _ = jobs.read(caller, terminal, edit bytes, ignore)
    19 => _ = jobs.process(target)
    20 => _ = jobs.group(group)
    21 => _ = jobs.terminal(terminal)
    22 => jobs.each_child(target, _ => {})
    else => jobs.each_member(group, _ => {})
  }
}

fn ignore(_notice: Notice) {}
