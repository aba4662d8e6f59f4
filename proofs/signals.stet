// What one signal does to a process, and the record of those that have been sent.

part of jobcontrol

// A notice, and the child whose change it reports, or else no_process.
type Sent { notice: Notice, about: Pid }

spec fn signals_in(notices: [Sent], pid: Int) -> [Signal] {
  opaque
  notices
    .filter(sent => sent.about == no_process and u32(sent.notice.process) == pid)
    .map(sent => sent.notice.signal)
}

// Whether a step stopped and resumed nobody, and added nothing to signals_in. That leaves out each
// SIGCHLD that reports a child's change, so this says nothing about those.
spec fn Tables.keeps_stops_and_signals(self, before: Tables) -> Bool {
  @stopped == before.stopped
    and every pid: u32 { signals_in(@notices, pid) == signals_in(before.notices, pid) }
}

// What sending a signal has done to one process. Only hangups, continues and a SIGTTIN that stops
// it are described in full.
spec fn Tables.has_sent(self, before: Tables, pid: u32, signal: Signal, is_target: Bool) -> Bool {
  signals = signals_in(@notices, pid)
  earlier = signals_in(before.notices, pid)
  if not (is_target and @living.has(pid)) {
    return signals == earlier and @stopped.at(pid) == before.stopped.at(pid)
  }

  match signal {
    :hangup => signals == earlier + [signal] and @stopped.at(pid) == before.stopped.at(pid)
    :resume => signals == earlier + [signal] and @stopped.at(pid) == 0
    :background_read if before.stops_for_reading(pid) =>
      signals == earlier + [signal] and @stopped.at(pid) != 0
    else => signals == earlier or signals == earlier + [signal]
  }
}

// What a signal has done to a process's state, given the notice that it caused, if any.
spec fn Tables.has_applied(
  self,
  before: Tables,
  pid: Pid,
  signal: Signal,
  caused: Notice?,
) -> Bool {
  was_stopped = before.stopped.at(u32(pid)) != 0
  must_stop = signal == :background_read and before.stops_for_reading(u32(pid))
  always_arrives = signal is :hangup | :resume | :child_changed
  notice = caused
    else return @stopped == before.stopped
      and not (@living.has(u32(pid)) and (always_arrives or must_stop))

  @living.has(u32(pid))
    and notice.process == pid
    and notice.signal == signal
    and match notice.change {
      :stopped => not was_stopped
        and not always_arrives
        and @stopped == before.stopped.with_item(u32(pid), @stopped.at(u32(pid)))
        and @stopped.at(u32(pid)) != 0
      :resumed =>
        was_stopped and signal == :resume and @stopped == before.stopped.with_item(u32(pid), 0)
      :unchanged =>
        not must_stop and not (was_stopped and signal == :resume) and @stopped == before.stopped
    }
}

// The change that deliver returns is the one that its signal made.
spec fn Tables.has_delivered(
  self,
  before: Tables,
  pid: u32,
  signal: Signal,
  change: Change,
) -> Bool {
  @has_stopped_or_resumed(before, pid) == (change != :unchanged)
    and if change != :unchanged {
      (@stopped.at(pid) != 0) == (change == :stopped)
        and signals_in(@notices, pid) == signals_in(before.notices, pid) + [signal]
    }
}

spec fn Tables.stops_for_reading(self, pid: u32) -> Bool {
  @entries.get(pid)?.process.actions.background_read == :stop
    and @stopped.at(pid) == 0
    and @looked_after.count(@group_of(pid)) > 0
}
