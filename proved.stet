// This file is only here for its proofs, and the package's users can't import it.
//
// The claims aren't on the methods themselves, since they would then forbid a caller's own `notify`
// to allocate or panic. A new method needs a line here.

import ./jobcontrol {
  Actions, GroupId, JobControl, Notice, Pid, Signal, SignalKey, TerminalId, WaitOptions, WaitTarget,
}

pub data Arguments {
  caller: Pid,
  target: Pid,
  group: GroupId,
  terminal: TerminalId,
  actions: Actions,
  signal: Signal,
  key: SignalKey,
  stops_writers: Bool,
  status: u32,
  children: WaitTarget,
  options: WaitOptions,
}

// A notice function about which the proofs know nothing.
pub port Kernel {
  deliver(notice: Notice)
}

// Whatever it's given, no method panics or runs forever, unless the kernel's own function does.
pub fn call_for_any_kernel(
  edit jobs: JobControl,
  choice: Int,
  arguments: Arguments,
  edit bytes: [u8],
) {
  claim never panics
  claim terminates

  // The kernel is only given the notice that a signal has just caused, and only once.
  claim before Kernel.deliver(notice) {
    last jobcontrol.Tables.apply_signal returned some(notice)
      and not after jobcontrol.Tables.apply_signal returned _ { Kernel.deliver called }
  }

  // The proofs' list only gets the notice that the kernel has just been given, and only once.
  claim before jobcontrol.Tables.record(_, notice, _) {
    last Kernel.deliver(given) returned _
      and given == notice
      and not after Kernel.deliver returned _ { jobcontrol.Tables.record called }
  }

  // Every signal goes through `deliver`, whose own claim is that it records the notice.
  claim never uses jobcontrol.Tables.apply_signal except [jobcontrol.Tables.deliver]

  call_any_method(edit jobs, choice, arguments, edit bytes, notice => Kernel.deliver(notice))
}

// Once a JobControl is made, none of its methods uses the heap.
pub fn call_with_no_heap(
  edit jobs: JobControl,
  choice: Int,
  arguments: Arguments,
  edit bytes: [u8],
) {
  claim never allocates
  claim never frees

  call_any_method(edit jobs, choice, arguments, edit bytes, _ => {})
}

pub fn boot(max_id: u32, terminal_count: u32, input_capacity: Size) -> JobControl {
  claim never panics
  claim terminates

  JobControl.new(max_id, terminal_count, input_capacity)
}

fn call_any_method(
  edit jobs: JobControl,
  choice: Int,
  arguments: Arguments,
  edit bytes: [u8],
  notify: fn(Notice),
) {
  Arguments { caller, target, group, terminal, actions, signal, key, stops_writers, .. } = arguments
  match choice {
    0 => _ = jobs.spawn()
    1 => _ = jobs.fork(caller)
    2 => jobs.exec(caller)
    3 => jobs.exit(target, notify, arguments.status)
    4 => jobs.reap(target)
    5 => jobs.set_group(caller, target, group, notify)
    6 => jobs.start_session(caller, notify)
    7 => jobs.set_actions(caller, actions)
    8 => jobs.signal_process(target, signal, notify)
    9 => jobs.signal_group(group, signal, notify)
    10 => jobs.acquire_terminal(caller, terminal)
    11 => _ = jobs.set_foreground(caller, terminal, group, notify)
    12 => _ = jobs.request_write(caller, terminal, notify)
    13 => _ = jobs.request_change(caller, terminal, notify)
    14 => _ = jobs.set_stops_writers(caller, terminal, stops_writers, notify)
    15 => jobs.press(terminal, key, notify)
    16 => jobs.hang_up(terminal, notify)
    17 => _ = jobs.type_in(terminal, bytes)
    18 => _ = jobs.read(caller, terminal, edit bytes, notify)
    19 => _ = jobs.process(target)
    20 => _ = jobs.group(group)
    21 => _ = jobs.terminal(terminal)
    22 => jobs.each_child(target, _ => {})
    23 => _ = jobs.wait(caller, arguments.children, arguments.options)
    24 => jobs.set_adopter(target)
    25 => jobs.give_up_child(caller, target, notify)
    26 => _ = jobs.discard_input(caller, terminal, notify)
    else => jobs.each_member(group, _ => {})
  }
}
