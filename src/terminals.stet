// Which session owns each terminal, and which of its groups has the foreground.

part of jobcontrol

// Terminals are numbered from 0.
pub type TerminalId = distinct u32

type Terminal {
  session: SessionId = no_session,
  foreground: GroupId = no_group,
  stops_writers: Bool = false,
  input: ByteQueue,
}

// A terminal that has a session has no foreground from the end of that group until it's given
// another.
pub data TerminalInfo {
  session: SessionId?,
  foreground: GroupId?,
  stops_writers: Bool,
  unread_bytes: Size,
}

// The keys that signal the foreground, which are usually ^C, ^\ and ^Z.
pub table SignalKey | signal: Signal {
  interrupt         | :interrupt
  quit              | :quit
  suspend           | :suspend
}

// How a request to use a terminal ended. If it's :signaled, the caller was in the background, so
// its group was sent a stop signal and nothing else was done. Repeat the call when it next runs.
pub type Access = granted | signaled

// Describes a terminal, or returns none if there's no such terminal.
pub fn JobControl.terminal(self, id: TerminalId) -> TerminalInfo? {
  // The foreground is always a group of the terminal's own session, whose leader is alive.
  claim if result?.foreground is some(group) { result?.session == @group_session(group) }
  claim if result?.session is some(session) { @state(Pid(u32(session))) != :exited }

  terminal = try @tables.terminals.get(u32(id))

  TerminalInfo {
    session: if terminal.session == no_session { none } else { terminal.session },
    foreground: if terminal.foreground == no_group { none } else { terminal.foreground },
    stops_writers: terminal.stops_writers,
    unread_bytes: terminal.input.size,
  }
}

// Gives a free terminal to the session that the caller leads, with the caller's group in the
// foreground. If the session has that terminal already, this does nothing.
pub fn JobControl.acquire_terminal(edit self, caller: Pid, id: TerminalId) fails Refusal {
  claim @keeps_other_terminals(old self, id)
  claim if succeeds {
    @owner(id) == caller.own_session() and @stored_session(caller) == @owner(id)
  }

  // It never takes a terminal from another session, or the foreground from a job.
  claim if (old self).owner(id) != no_session {
    identical(self, old self)
  } else {
    fails or @foreground(id) == @stored_group(caller)
  }

  @tables.check_running(caller)
  @tables.check_terminal(id)
  proof has_a_session(@tables, u32(caller))
  session = @tables.session_of(caller)
  if session != caller.own_session() { fail :not_session_leader }
  if @tables.owner(id) == session { return }
  if @tables.entries[u32(session)].session.terminal is not none { fail :has_terminal }
  if @tables.owner(id) != no_session { fail :terminal_taken }

  @tables.entries[u32(session)].session.terminal = id
  @tables.terminals[u32(id)].session = session
  @tables.terminals[u32(id)].foreground = caller.own_group()
}

// Gives the foreground to a group of the caller's session, as tcsetpgrp does. To take it back from
// the background, a shell has to ignore or block :background_write.
pub fn JobControl.set_foreground(
  edit self,
  caller: Pid,
  id: TerminalId,
  group: GroupId,
  notify: fn(Notice),
) -> Access fails Refusal {
  claim @keeps_other_terminals(old self, id)
  claim @foreground(id)
    == if succeeds and result == :granted { group } else { (old self).foreground(id) }

  // Only the terminal's session can choose. From the background, it must ignore or block SIGTTOU.
  claim (succeeds and result == :granted) == (old self).may_set_foreground(caller, id, group)

  // This can't call request_change, since a bad group has to be refused between its two steps:
  // after a bad caller, and before anyone is signaled.
  @tables.check_user(caller, id)
  if not @tables.has_group(group) { fail :no_such_group }
  if @tables.read_group(group).session != @tables.session_of(caller) { fail :other_session }

  access = @tables.admit(caller, id, notify)
  if access == :granted { @tables.give_foreground(id, group) }
  access
}

// Asks whether the caller may write. The background may, unless the terminal stops writers.
pub fn JobControl.request_write(
  edit self,
  caller: Pid,
  id: TerminalId,
  notify: fn(Notice),
) -> Access fails Refusal {
  @tables.check_user(caller, id)
  if @tables.stops_writers(id) { @tables.admit(caller, id, notify) } else { :granted }
}

// Asks whether the caller may change the terminal's settings, as tcsetattr does.
pub fn JobControl.request_change(
  edit self,
  caller: Pid,
  id: TerminalId,
  notify: fn(Notice),
) -> Access fails Refusal {
  claim (succeeds and result == :granted) == (old self).may_change_settings(caller, id)
  claim if succeeds and result == :granted { identical(self, old self) }

  @tables.check_user(caller, id)
  @tables.admit(caller, id, notify)
}

// Sets or clears TOSTOP, which is off at the start of each session.
pub fn JobControl.set_stops_writers(
  edit self,
  caller: Pid,
  id: TerminalId,
  stops_writers: Bool,
  notify: fn(Notice),
) -> Access fails Refusal {
  access = @request_change(caller, id, notify)
  if access == :granted { @tables.store_stops_writers(id, stops_writers) }
  access
}

// Signals the foreground group, if there is one. Unread input is discarded, or else what was typed
// for an interrupted job would reach the shell as commands.
pub fn JobControl.press(edit self, id: TerminalId, key: SignalKey, notify: fn(Notice))
    fails Refusal {
  // A key is input too, so the background never gets it.
  claim @has_signaled_only(old self, (old self).foreground(id), key.signal)

  // It adds no input, and discards all of this terminal's.
  claim @keeps_other_terminals(old self, id) and @unread(id).is_empty()

  @tables.check_terminal(id)
  @tables.clear_input(id)
  foreground = @tables.foreground(id)
  if foreground != no_group { @tables.send_to_group(foreground, key.signal, notify) }
}

// Takes a terminal from its session, as when the line drops. The foreground group and the session's
// leader each get one hangup and one continue.
pub fn JobControl.hang_up(edit self, id: TerminalId, notify: fn(Notice)) fails Refusal {
  claim @keeps_other_terminals(old self, id) and @owner(id) == no_session
  claim every pid: Pid {
    is_hung_up = @state(pid) != :exited
      and (@stored_group(pid) == (old self).foreground(id)
        or pid.own_session() == (old self).owner(id))
    @signals_to(pid)
      == (old self).signals_to(pid) + if is_hung_up { [Signal.hangup, :resume] } else { [] }
  }

  @tables.check_terminal(id)
  session = @tables.owner(id)
  foreground = @tables.foreground(id)
  if session == no_session { return }

  @tables.release_terminal(session, notify)
  leader = Pid(u32(session))
  if @tables.read_process(leader).group != foreground {
    spec released = @tables
    @tables.send(leader, :hangup, notify)
    spec hung_up = @tables
    @tables.send(leader, :resume, notify)
    proof {
      join_reports(old @tables, released, hung_up)
      join_reports(old @tables, hung_up, @tables)
    }
  }
}

// These are for the functions that take a closure, as read_process is.
fn Tables.owner(self, id: TerminalId) -> SessionId {
  proved require u32(id) < @terminals.size

  @terminals[u32(id)].session
}

fn Tables.foreground(self, id: TerminalId) -> GroupId {
  proved require u32(id) < @terminals.size

  @terminals[u32(id)].foreground
}

fn Tables.stops_writers(self, id: TerminalId) -> Bool {
  proved require u32(id) < @terminals.size

  @terminals[u32(id)].stops_writers
}

fn Tables.give_foreground(edit self, id: TerminalId, group: GroupId) {
  proved require @is_valid() and u32(id) < @terminals.size
  proved require @terminals[u32(id)].session != no_session
    and @sessions.at(u32(group)) == u32(@terminals[u32(id)].session)
  claim @is_valid()

  @terminals[u32(id)].foreground = group
}

fn Tables.store_stops_writers(edit self, id: TerminalId, stops_writers: Bool) {
  proved require @is_valid()
    and u32(id) < @terminals.size
    and @terminals[u32(id)].session != no_session
  claim @is_valid()

  @terminals[u32(id)].stops_writers = stops_writers
}

fn Tables.check_terminal(self, id: TerminalId) fails Refusal {
  if u32(id) >= @terminals.size { fail :no_such_terminal }
}

fn Tables.check_user(self, caller: Pid, id: TerminalId) fails Refusal {
  proved require @can_signal()
  claim succeeds
    == (@living.has(u32(caller))
      and @stopped.at(u32(caller)) == 0
      and u32(id) < @terminals.size
      and u32(@terminals[u32(id)].session) == @sessions.at(@group_of(u32(caller))))

  @check_running(caller)
  @check_terminal(id)
  if @terminals[u32(id)].session != @session_of(caller) { fail :not_own_terminal }
}

fn Tables.has_foreground(self, pid: Pid, id: TerminalId) -> Bool {
  proved require @is_id(u32(pid)) and u32(id) < @terminals.size

  @entries[u32(pid)].process.group == @terminals[u32(id)].foreground
}

// The rule for every use of a terminal but a read.
fn Tables.admit(edit self, caller: Pid, id: TerminalId, notify: fn(Notice)) -> Access
    fails Refusal {
  proved require u32(id) < @terminals.size
  proved require @can_signal() and @group_of(u32(caller)) != 0
  claim @can_signal() and if fails { identical(self, old self) }
  claim @has_reported(old self)
  claim if succeeds and result == :granted { identical(self, old self) }
  claim (succeeds and result == :granted)
    == (@group_of(u32(caller)) == u32(@terminals[u32(id)].foreground)
      or (old @entries)[u32(caller)].process.actions.background_write is :ignore | :block)

  action = @read_process(caller).actions.background_write
  if @has_foreground(caller, id) or action.is_ignored_or_blocked() { return :granted }

  @signal_background(caller, :background_write, notify)
  :signaled
}

// An orphaned group is refused instead, since nobody would bring it to the foreground.
fn Tables.signal_background(edit self, caller: Pid, signal: Signal, notify: fn(Notice))
    fails Refusal {
  proved require @can_signal() and @group_of(u32(caller)) != 0
  claim @can_signal() and if fails { identical(self, old self) }
  claim @has_reported(old self)
  claim fails == (@looked_after.count(@group_of(u32(caller))) == 0)
  claim if succeeds {
    every pid: u32 {
      @has_sent(old self, pid, signal, @group_of(pid) == @group_of(u32(caller)))
    }
  }

  group = @read_process(caller).group
  if @read_group(group).outside_parents == 0 { fail :in_background }
  @send_to_group(group, signal, notify)
}

// Frees a session's terminal, if it has one, and hangs up the foreground group.
fn Tables.release_terminal(edit self, session: SessionId, notify: fn(Notice)) {
  proved require @can_signal() and @is_id(u32(session))
  proved require every terminal in @terminals { u32(terminal.foreground) < @entries.size }
  claim @has_freed_terminal(old self, session)
  claim @can_signal()
    and @has_hung_up_and_reported(old self, u32((old self).foreground_of(session)))

  foreground = @free_terminal(session)
  if foreground != no_group { @hang_up_group(foreground, notify) }
}

// Returns the group that had the foreground, or no_group.
fn Tables.free_terminal(edit self, session: SessionId) -> GroupId {
  proved require @mirrors_models() and @is_id(u32(session))
  claim @mirrors_models() and @has_freed_terminal(old self, session)
  claim result == (old self).foreground_of(session)
  claim result == no_group or any was in old @terminals { was.foreground == result }

  id = @entries[u32(session)].session.terminal.take() else return no_group
  @clear_input(id)
  edit terminal = @terminals[u32(id)]
  terminal.session = no_session
  terminal.stops_writers = false
  replace(edit terminal.foreground, no_group)
}

// A group that ends gives up the foreground, or a later group with its id would have it.
fn Tables.leave_foreground(edit self, group: GroupId) {
  proved require @is_valid_until_closed(u32(group)) and group != no_group
  proved require @parents_are_counted()
  claim @is_valid_until_closed(u32(group)) and @parents_are_counted()
  claim @terminals.size == old @terminals.size
  claim every at, was in old @terminals {
    identical(
      @terminals[at],
      if was.foreground == group { Terminal { ..was, foreground: no_group } } else { was },
    )
  }

  session = @entries[u32(group)].group.session
  id = @entries[u32(session)].session.terminal else return
  if @terminals[u32(id)].foreground == group { @terminals[u32(id)].foreground = no_group }
}
