// What a step does to the terminals.

part of jobcontrol

// The foreground group of a session's terminal, or no_group.
spec fn Tables.foreground_of(self, session: SessionId) -> GroupId {
  id = @entries.get(u32(session))?.session.terminal else return no_group
  @terminals.get(u32(id))?.foreground else no_group
}

spec fn Tables.has_freed_terminal(self, before: Tables, session: SessionId) -> Bool {
  @terminals.size == before.terminals.size and every id, was in before.terminals {
    if was.session == session { @terminals[id].is_free() } else { identical(@terminals[id], was) }
  }
}

// Whether the terminals are as they were, except that a group which has ended has no foreground.
spec fn Tables.keeps_terminals(self, before: Tables) -> Bool {
  @terminals.size == before.terminals.size and every id, was in before.terminals {
    identical(@terminals[id], was)
      or (identical(@terminals[id], Terminal { ..was, foreground: no_group })
        and @sessions.at(u32(was.foreground)) == 0)
  }
}
