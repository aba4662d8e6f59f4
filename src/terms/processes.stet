// The claims' terms for processes, their parents, groups and sessions, and their ids.

part of jobcontrol

// A process's state, which is :exited if there's no such process.
pub spec fn JobControl.state(self, pid: Pid) -> State {
  opaque

  claim (result != :exited) == @tables.living.has(u32(pid))
  claim (result == :stopped) == (@tables.stopped.at(u32(pid)) != 0)

  @tables.entries.get(u32(pid))?.process.state else :exited
}

// A process's parent, or 0 if it has none.
pub spec fn JobControl.stored_parent(self, pid: Pid) -> Pid {
  opaque

  claim u32(result) == @tables.parent_of(u32(pid))

  @tables.entries.get(u32(pid))?.process.parent else no_process
}

// The process that adopts children, or 0 if there's none.
pub spec fn JobControl.adopter(self) -> Pid { @tables.adopter }

// Whether a process has been adopted since it started.
pub spec fn JobControl.is_adopted(self, pid: Pid) -> Bool {
  opaque

  claim u32(pid) > @max_id() or result == @tables.adopted.has(u32(pid))

  @tables.entries.get(u32(pid))?.process.is_adopted else false
}

// A process's group, or 0 if there's no such process.
pub spec fn JobControl.stored_group(self, pid: Pid) -> GroupId {
  opaque

  claim u32(result) == @tables.group_of(u32(pid))

  @tables.entries.get(u32(pid))?.process.group else no_group
}

// A group's session, or 0 if there's no such group.
pub spec fn JobControl.group_session(self, id: GroupId) -> SessionId {
  opaque

  claim u32(result) == @tables.sessions.at(u32(id))

  @tables.entries.get(u32(id))?.group.session else no_session
}

// The session of a process's group, or none if there's no such process.
pub spec fn JobControl.stored_session(self, pid: Pid) -> SessionId? {
  group = @stored_group(pid)
  if group == no_group { none } else { @group_session(group) }
}

// Whether every process but this one is in the group and the session that it was in before.
pub spec fn JobControl.has_moved_only(self, before: JobControl, pid: Pid) -> Bool {
  every other: Pid {
    other == pid
      or (@stored_group(other) == before.stored_group(other)
        and @stored_session(other) == before.stored_session(other))
  }
}

// Whether anything refers to this number, as a process, a parent, a group or a session.
pub spec fn JobControl.is_in_use(self, id: Pid) -> Bool {
  opaque

  @stored_group(id) != no_group
    or (any pid: Pid {
      @stored_parent(pid) == id
        or @stored_group(pid) == id.own_group()
        or @stored_session(pid) == id.own_session()
    })
    or any terminal in @tables.terminals {
      terminal.session == id.own_session() or terminal.foreground == id.own_group()
    }
}

// The highest id that a process can have.
pub spec fn JobControl.max_id(self) -> Int { @tables.entries.size - 1 }

// Whether every id is in use.
pub spec fn JobControl.is_full(self) -> Bool {
  opaque

  every id: Pid { not 0 < u32(id) <= @max_id() or @is_in_use(id) }
}
