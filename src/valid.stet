// What's true of the tables between calls. None of this is compiled.
//
// The proofs keep models of the lists and the counts. Each step of a call keeps the records in line
// with those, so the rules can be stated, and proved, on the models alone.

part of jobcontrol

// The queue of free ids is the only list in its model.
const free_queue: u32 = 1

spec fn Tables.is_valid(self) -> Bool {
  @is_valid_until_closed(0)
    and (every number: u32 { @is_free_if_unused(number) })
    and @stops_are_counted()
    and @parents_are_counted()
}

spec fn Tables.stops_are_counted(self) -> Bool {
  every pid: u32 {
    if @living.has(pid) {
      @group_of(pid) != 0 and (@stopped.at(pid) == 0 or @stopped.at(pid) == @group_of(pid))
    } else {
      @stopped.at(pid) == 0
    }
  }
}

spec fn Tables.parents_are_counted(self) -> Bool {
  opaque

  every pid: u32 {
    (pid == 0 or @parent_of(pid) != pid) and @looked_after.at(pid) == @due_in(pid)
  }
}

// The group that ought to count a process as having an outside parent, or else 0.
spec fn Tables.due_in(self, pid: u32) -> Int {
  if @living.has(pid) { @counted_in(@group_of(pid), @group_of(@parent_of(pid))) } else { 0 }
}

// The group that counts a living process, given its own group and its parent's, or else 0.
spec fn Tables.counted_in(self, group: Int, parent_group: Int) -> Int {
  if parent_group != group and @sessions.at(parent_group) == @sessions.at(group) {
    group
  } else {
    0
  }
}

// A group with no members counts nobody.
proof fn counts_nobody(tables: Tables, group: u32) {
  require tables.mirrors_models(), tables.stops_are_counted(), tables.parents_are_counted()
  require group != 0, tables.members.at(group).first == 0
  claim tables.stopped.count(group) == 0 and tables.looked_after.count(group) == 0
  claim every pid: u32 { tables.group_of(pid) != group }

  start_walk(tables.members, group)
  emptiness(tables.stopped, group)
  emptiness(tables.looked_after, group)
}

spec fn Tables.is_free_if_unused(self, number: u32) -> Bool {
  not (@is_id(number) and @is_unused(number)) or @is_free(number)
}

// The rest of the rules, which let this one group be empty, since it has just lost its last member.
spec fn Tables.is_valid_until_closed(self, emptied: u32) -> Bool {
  @mirrors_models()
    and (every number: u32 { @id_is_valid(number, emptied) })
    and every terminal in @terminals { @terminal_is_valid(terminal) }
}

spec fn Tables.id_is_valid(self, number: u32, emptied: u32) -> Bool {
  is_process = @group_of(number) != 0
  is_group = @sessions.at(number) != 0
  is_session = @sessions.count(number) > 0

  (is_process or (not @living.has(number) and @parent_of(number) == 0))
    and (@living.has(number) or @children.at(number).first == 0)
    and is_group == (@members.at(number).first != 0 or (number == emptied and number != 0))
    and (not @is_free(number) or @is_unused(number))
    and (not (is_process and is_session) or @leads_session(number))
}

spec fn Tables.terminal_is_valid(self, terminal: Terminal) -> Bool {
  session = u32(terminal.session)
  if session == 0 {
    terminal.is_free()
  } else {
    @living.has(session)
      and @leads_session(session)
      and (terminal.foreground == no_group or @sessions.at(u32(terminal.foreground)) == session)
  }
}

// This holds even between the steps of a call.
spec fn Tables.mirrors_models(self) -> Bool {
  size = @entries.size
  0 < size <= 1 << 32
    and @members.size() == size
    and @members.is_well_formed()
    and @children.size() == size
    and @children.is_well_formed()
    and @free_ids.size() == size
    and @free_ids.is_well_formed()
    and @sessions.size() == size
    and @sessions.at(0) == 0
    and @stopped.size() == size
    and @stopped.at(0) == 0
    and @looked_after.size() == size
    and @records_mirror_models()
}

spec fn Tables.records_mirror_models(self) -> Bool {
  opaque
  last = @free_ids.at(u32(@last_free))

  u32(@first_free) == @free_ids.at(free_queue).first
    and (@first_free == no_process or (last.list == free_queue and last.next == 0))
    and (every number, entry in @entries { @entry_mirrors_models(number, entry) })
    and every id, terminal in @terminals {
      terminal.session == no_session
        or (@is_id(u32(terminal.session))
          and @entries[u32(terminal.session)].session.terminal is some(own)
          and u32(own) == id)
    }
}

spec fn Tables.entry_mirrors_models(self, number: Int, entry: Entry) -> Bool {
  @process_mirrors_models(number, entry.process)
    and @group_mirrors_models(number, entry.group)
    and entry.session.group_count == (if number == 0 { 0 } else { @sessions.count(number) })
    and if entry.session.terminal is some(id) {
      number != 0 and u32(id) < @terminals.size and u32(@terminals[u32(id)].session) == number
    }
}

spec fn Tables.process_mirrors_models(self, pid: Int, process: Process) -> Bool {
  member = @members.at(pid)
  child = @children.at(pid)
  free = @free_ids.at(pid)

  (process.state != :exited) == @living.has(pid)
    and (process.state == :stopped) == (@stopped.at(pid) != 0)
    and u32(process.group) == member.list
    and (member.list == 0
      or (u32(process.previous_member) == member.previous
        and u32(process.next_member) == member.next))
    and u32(process.parent) == child.list
    and (child.list == 0
      or (u32(process.previous_sibling) == child.previous
        and u32(process.next_sibling) == child.next))
    and u32(process.first_child) == child.first
    and (free.list == 0
      or (free.list == free_queue and child.list == 0 and u32(process.next_sibling) == free.next))
}

spec fn Tables.group_mirrors_models(self, id: Int, group: Group) -> Bool {
  u32(group.first_member) == @members.at(id).first
    and u32(group.session) == @sessions.at(id)
    and u32(group.session) < @entries.size
    and group.stopped_members == (if id == 0 { 0 } else { @stopped.count(id) })
    and group.outside_parents == (if id == 0 { 0 } else { @looked_after.count(id) })
}

spec fn Tables.is_id(self, number: Int) -> Bool { 0 < number < @entries.size }
spec fn Tables.is_free(self, number: Int) -> Bool { @free_ids.at(number).list != 0 }
spec fn Tables.group_of(self, pid: Int) -> Int { @members.at(pid).list }
spec fn Tables.parent_of(self, pid: Int) -> Int { @children.at(pid).list }

spec fn Tables.leads_session(self, pid: Int) -> Bool {
  @group_of(pid) == pid and @sessions.at(pid) == pid
}

spec fn Tables.is_unused(self, number: Int) -> Bool {
  @group_of(number) == 0 and @sessions.at(number) == 0 and @sessions.count(number) == 0
}

// A process's group exists, and so does that group's session.
proof fn has_a_session(tables: Tables, pid: u32) {
  spec group = tables.group_of(pid)
  spec session = tables.sessions.at(group)

  require tables.is_valid(), group != 0

  claim tables.members.at(group).first != 0
    and tables.is_id(session)
    and tables.sessions.count(session) > 0

  neighbors(tables.members, pid)
  prove u32(tables.entries[group].group.session) == session
  bounds(tables.sessions, u32(group), session)
}

spec fn Tables.can_signal(self) -> Bool { @mirrors_models() and @stops_are_counted() }

spec fn Tables.is_blank_group(self, group: u32) -> Bool {
  @members.at(group).first == 0 and @stopped.count(group) == 0 and @looked_after.count(group) == 0
}

proof fn move_keeps_rules(before: Tables, after: Tables, pid: u32, to: u32, session: u32) {
  spec from = u32(before.group_of(pid))

  require before.is_valid(), before.may_move(pid, to, session), after.mirrors_models()
  require identical(after, Tables {
    ..before,
    entries: after.entries,
    members: before.members.without(pid).with_first(to, pid),
    sessions: if before.sessions.at(to) == 0 {
      before.sessions.with_item(to, session)
    } else {
      before.sessions
    },
    stopped: if before.stopped.at(pid) == 0 {
      before.stopped
    } else {
      before.stopped.with_item(pid, to)
    },
  })

  claim after.is_valid_until_closed(from)
  claim every number: u32 { after.is_free_if_unused(number) }
  claim after.stops_are_counted()
  claim after.is_counted_before_move(pid, from)

  has_a_session(before, pid)
  if before.sessions.at(to) == 0 { counts_nobody(before, to) }
  prove after.entries.size == before.entries.size
  prove every other: u32 {
    after.group_of(other) == if other == pid { to } else { before.group_of(other) }
  }

  prove every other: u32 {
    after.sessions.at(other) == if other == to { session } else { before.sessions.at(other) }
  }

  prove every other: u32 {
    other == from or (after.members.at(other).first != 0) == (after.sessions.at(other) != 0)
  }

  prove every other: u32 {
    other == 0 or other == session or after.sessions.count(other) == before.sessions.count(other)
  }

  prove after.sessions.count(session) > 0 by { bounds(after.sessions, to, session) }
}

// With a parent of 0, this is a spawn.
proof fn birth_keeps_rules(before: Tables, after: Tables, pid: u32, parent: u32) {
  spec group = if parent == 0 { pid } else { u32(before.group_of(parent)) }

  require before.is_valid(),
    before.is_free(pid),
    parent == 0 or before.living.has(parent),
    after.mirrors_models()
  require identical(after, Tables {
    ..before,
    entries: after.entries,
    first_free: after.first_free,
    free_ids: before.free_ids.without(pid),
    living: before.living.with_key(pid),
    members: before.members.with_first(group, pid),
    children: if parent == 0 { before.children } else { before.children.with_first(parent, pid) },
    sessions: if parent == 0 { before.sessions.with_item(pid, pid) } else { before.sessions },
  })

  claim after.is_valid_until_closed(0)
  claim every number: u32 { after.is_free_if_unused(number) }
  claim after.stops_are_counted()
  claim after.parents_are_counted()

  if parent != 0 { has_a_session(before, parent) }
  prove after.entries.size == before.entries.size
    and before.is_unused(pid)
    and before.parent_of(pid) == 0
  counts_nobody(before, pid)
  start_walk(before.children, pid)
  prove every other: u32 {
    after.group_of(other) == if other == pid { group } else { before.group_of(other) }
  }

  prove every other: u32 {
    after.parent_of(other) == if other == pid { parent } else { before.parent_of(other) }
  }

  prove every other: u32 {
    after.is_free(other) == (other != pid and before.is_free(other))
  }

  prove every other: u32 {
    other == pid or after.sessions.at(other) == before.sessions.at(other)
  }

  prove every other: u32 {
    other == 0 or other == pid or after.sessions.count(other) == before.sessions.count(other)
  }
}

proof fn exit_keeps_rules(before: Tables, after: Tables, pid: u32) {
  require before.is_valid(), before.living.has(pid), after.can_signal()
  require after.members == before.members,
    after.sessions == before.sessions,
    after.free_ids == before.free_ids
  require identical(after.living, before.living.without(pid)),
    after.children == before.children.with_empty(pid)
  require if before.sessions.at(before.group_of(pid)) == pid {
    after.has_freed_terminal(before, SessionId(pid))
  } else {
    identical(after.terminals, before.terminals)
  }

  require every other: u32 {
    after.looked_after.at(other)
      == if other == pid or before.parent_of(other) == pid {
        0
      } else {
        before.looked_after.at(other)
      }
  }

  claim after.is_valid_until_closed(0)
  claim every number: u32 { after.is_free_if_unused(number) }
  claim after.parents_are_counted()

  all_have_sessions(before)
}

proof fn reap_keeps_rules(before: Tables, after: Tables, pid: u32) {
  spec group = u32(before.group_of(pid))

  require before.is_valid(), group != 0, not before.living.has(pid), after.mirrors_models()
  require identical(after, Tables {
    ..before,
    entries: after.entries,
    members: before.members.without(pid),
    children: if before.parent_of(pid) == 0 {
      before.children
    } else {
      before.children.without(pid)
    },
  })

  claim after.is_valid_until_closed(group)
  claim every number: u32 {
    after.is_free_if_unused(number) or (number == pid and group != pid)
  }

  claim after.stops_are_counted()
  claim after.parents_are_counted()
  claim not after.is_free(pid) and after.group_of(pid) == 0 and after.parent_of(pid) == 0
  claim group == pid or before.sessions.at(group) != pid

  has_a_session(before, pid)
  neighbors(before.children, pid)
  start_walk(before.children, pid)
  prove after.entries.size == before.entries.size
  prove every other: u32 {
    after.group_of(other) == if other == pid { 0 } else { before.group_of(other) }
  }

  prove every other: u32 {
    after.parent_of(other) == if other == pid { 0 } else { before.parent_of(other) }
  }
}

proof fn close_keeps_rules(before: Tables, after: Tables, group: u32) {
  spec session = before.sessions.at(group)

  require group != 0, before.is_valid_until_closed(group), before.members.at(group).first == 0
  require before.parents_are_counted(), after.mirrors_models()
  require every terminal in before.terminals { u32(terminal.foreground) != group }
  require identical(after, Tables {
    ..before,
    entries: after.entries,
    sessions: before.sessions.with_item(group, 0),
  })

  claim after.is_valid_until_closed(0)
  claim after.parents_are_counted()

  start_walk(before.members, group)
  bounds(before.sessions, group, session)
  prove after.entries.size == before.entries.size
  prove every other: u32 {
    after.sessions.at(other) == if other == group { 0 } else { before.sessions.at(other) }
  }
}

proof fn release_keeps_rules(before: Tables, after: Tables, number: u32) {
  require before.is_valid_until_closed(0), before.parents_are_counted(), after.mirrors_models()
  require identical(after, Tables {
    ..before,
    entries: after.entries,
    first_free: after.first_free,
    last_free: after.last_free,
    free_ids: after.free_ids,
  })

  require every id: u32 {
    after.is_free(id) == if id == number { after.is_unused(id) } else { before.is_free(id) }
  }

  claim after.is_valid_until_closed(0)
  claim after.parents_are_counted()
}

proof fn all_have_sessions(tables: Tables) {
  require tables.is_valid()
  claim every pid: u32 {
    session = tables.sessions.at(tables.group_of(pid))
    tables.group_of(pid) == 0 or (session != 0 and tables.sessions.count(session) > 0)
  } by {
    if tables.group_of(pid) != 0 { has_a_session(tables, pid) }
  }
}
