// What's true of the tables between calls. None of this is compiled. It's stated on the proofs'
// models, which proofs/mirror.stet ties to the records.

part of jobcontrol

// Every JobControl keeps this.
spec fn Tables.is_valid(self) -> Bool {
  @is_valid_until_closed(0)
    and (every number: u32 { @is_free_if_unused(number) })
    and @stops_are_counted()
    and @parents_are_counted()
}

// The rest of the rules, which let this one group be empty, since it has just lost its last member.
spec fn Tables.is_valid_until_closed(self, emptied: u32) -> Bool {
  @mirrors_models()
    and (every number: u32 { @id_is_valid(number, emptied) })
    and every terminal in @terminals { @terminal_is_valid(terminal) }
}

// Only a process has a parent, only a living one has children, and a group has a member. A free id
// names nothing, and a process that has a session's id leads that session.
spec fn Tables.id_is_valid(self, number: u32, emptied: u32) -> Bool {
  is_process = @group_of(number) != 0
  is_group = @sessions.at(number) != 0
  is_session = @sessions.count(number) > 0

  (is_process or (not @living.has(number) and @parent_of(number) == 0))
    and (@living.has(number) or @children.at(number).first == 0)
    and is_group == (@members.at(number).first != 0 or (number == emptied and number != 0))
    and (not @is_free(number) or @is_unused(number))
    and (not (is_process and is_session) or @leads_session(number))
}

spec fn Tables.is_free_if_unused(self, number: u32) -> Bool {
  not (@is_id(number) and @is_unused(number)) or @is_free(number)
}

spec fn Tables.is_unused(self, number: Int) -> Bool {
  @group_of(number) == 0 and @sessions.at(number) == 0 and @sessions.count(number) == 0
}

spec fn Tables.leads_session(self, pid: Int) -> Bool {
  @group_of(pid) == pid and @sessions.at(pid) == pid
}

// A terminal's session has a living leader, and the foreground is one of that session's groups.
spec fn Tables.terminal_is_valid(self, terminal: Terminal) -> Bool {
  session = u32(terminal.session)
  if session == 0 {
    terminal.is_free()
  } else {
    @living.has(session)
      and @leads_session(session)
      and (terminal.foreground == no_group or @sessions.at(u32(terminal.foreground)) == session)
  }
}

spec fn Terminal.is_free(self) -> Bool {
  @session == no_session and @foreground == no_group and @input.size == 0 and not @stops_writers
}

// A living process is in a group, which counts it while it's stopped.
spec fn Tables.stops_are_counted(self) -> Bool {
  every pid: u32 {
    if @living.has(pid) {
      @group_of(pid) != 0 and (@stopped.at(pid) == 0 or @stopped.at(pid) == @group_of(pid))
    } else {
      @stopped.at(pid) == 0
    }
  }
}

// Nobody is its own parent, and each process that has an outside parent is counted by its group.
spec fn Tables.parents_are_counted(self) -> Bool {
  opaque

  every pid: u32 {
    (pid == 0 or @parent_of(pid) != pid) and @looked_after.at(pid) == @due_in(pid)
  }
}

// The group that ought to count a process as having an outside parent, or else 0.
spec fn Tables.due_in(self, pid: u32) -> Int {
  if @can_be_looked_after(pid) {
    @counted_in(@group_of(pid), @group_of(@parent_of(pid)))
  } else {
    0
  }
}

spec fn Tables.can_be_looked_after(self, pid: u32) -> Bool {
  @living.has(pid) and not @adopted.has(pid)
}

// The group that counts such a process, given its own group and its parent's, or else 0.
spec fn Tables.counted_in(self, group: Int, parent_group: Int) -> Int {
  if parent_group != group and @sessions.at(parent_group) == @sessions.at(group) {
    group
  } else {
    0
  }
}

spec fn Tables.has_valid_adopter(self) -> Bool {
  @adopter == no_process or (@living.has(u32(@adopter)) and @parent_of(u32(@adopter)) == 0)
}

// A change is queued for the child's own parent, and matches the child's state. A child that has
// exited always has one.
spec fn Tables.changes_are_true(self) -> Bool {
  opaque

  every pid: u32 {
    Pending { parent, change, .. } = @changes.at(pid)
    if parent == no_process {
      @parent_of(pid) == 0 or @living.has(pid)
    } else {
      u32(parent) == @parent_of(pid) and match change {
        :exited(_) => not @living.has(pid)
        :stopped(_) => @living.has(pid) and @stopped.at(pid) != 0
        :continued => @living.has(pid) and @stopped.at(pid) == 0
      }
    }
  }
}

// What sending a signal needs, which holds even in the middle of an exit or a move.
spec fn Tables.can_signal(self) -> Bool { @mirrors_models() and @stops_are_counted() }
