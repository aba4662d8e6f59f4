// The claims' terms for terminals, who may use them, and their input.

part of jobcontrol

// The session that has a terminal, or 0 if none does.
pub spec fn JobControl.owner(self, id: TerminalId) -> SessionId {
  @tables.terminals.get(u32(id))?.session else no_session
}

// A terminal's foreground group, or 0 if it has none.
pub spec fn JobControl.foreground(self, id: TerminalId) -> GroupId {
  @tables.terminals.get(u32(id))?.foreground else no_group
}

// The group that has the foreground in the session that a process leads, or else 0.
pub spec fn JobControl.foreground_under(self, leader: Pid) -> GroupId {
  @tables.foreground_of(leader.own_session())
}

// Whether every terminal but this one is just as it was.
pub spec fn JobControl.keeps_other_terminals(self, before: JobControl, id: TerminalId) -> Bool {
  every other: TerminalId {
    other == id
      or identical(@tables.terminals.get(u32(other)), before.tables.terminals.get(u32(other)))
  }
}

// Whether tcsetattr's rules let a process change a terminal at once.
pub spec fn JobControl.may_change_settings(self, caller: Pid, id: TerminalId) -> Bool {
  action = @tables.entries.get(u32(caller))?.process.actions.background_write
  @state(caller) == :running
    and @stored_session(caller) == @owner(id)
    and @owner(id) != no_session
    and (@stored_group(caller) == @foreground(id) or action == :ignore or action == :block)
}

// Whether tcsetpgrp's rules let a process give a group the foreground at once.
pub spec fn JobControl.may_set_foreground(
  self,
  caller: Pid,
  id: TerminalId,
  group: GroupId,
) -> Bool {
  @may_change_settings(caller, id) and @group_session(group) == @owner(id)
}

// Whether a process is running, in the session that has this terminal, and in its foreground group.
pub spec fn JobControl.is_foreground_reader(self, pid: Pid, id: TerminalId) -> Bool {
  process = @tables.entries.get(u32(pid))?.process else return false
  terminal = @tables.terminals.get(u32(id)) else return false
  process.state == :running
    and terminal.session == @stored_session(pid)
    and terminal.foreground == process.group
}

// Whether a process is running, leaves SIGTTIN to stop it, and is in a group that isn't orphaned.
pub spec fn JobControl.stops_for_reading(self, pid: Pid) -> Bool {
  @state(pid) == :running
    and @tables.entries.get(u32(pid))?.process.actions.background_read == :stop
    and @recount_outside_parents(@stored_group(pid)) > 0
}

// What has been typed at a terminal and not yet read, oldest first.
pub spec fn JobControl.unread(self, id: TerminalId) -> [u8] {
  if @tables.terminals.get(u32(id)) is some(terminal) { terminal.input.contents() } else { [] }
}

// How many unread bytes a terminal can hold.
pub spec fn JobControl.input_capacity(self, id: TerminalId) -> Int {
  if @tables.terminals.get(u32(id)) is some(terminal) { terminal.input.capacity() } else { 0 }
}

// Whether a call changed nothing but the terminals' input, and so signaled nobody.
pub spec fn JobControl.has_changed_only_input(self, before: JobControl) -> Bool {
  identical(@tables, Tables { ..before.tables, terminals: @tables.terminals })
    and @tables.terminals.size == before.tables.terminals.size
    and every id, was in before.tables.terminals {
      identical(@tables.terminals[id], Terminal { ..was, input: @tables.terminals[id].input })
    }
}
