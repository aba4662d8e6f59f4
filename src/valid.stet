// What's true of the tables between calls. None of this is compiled.
//
// The proofs keep models of the lists and the counts. Each step of a call keeps the records in line
// with those, so the rules can be stated, and proved, on the models alone.

part of jobcontrol

// The queue of free ids is the only list in its model.
const free_queue: u32 = 1

spec fn Tables.is_valid(self) -> Bool {
  @is_valid_until_closed(0) and every number: u32 { @is_free_if_unused(number) }
}

spec fn Tables.is_free_if_unused(self, number: u32) -> Bool {
  not (@is_id(number) and @is_unused(number)) or @is_free(number)
}

// The rest of the rules, which let this one group be empty, since it has just lost its last member.
spec fn Tables.is_valid_until_closed(self, emptied: u32) -> Bool {
  @mirrors_models()
    and (every number: u32 { @id_is_valid(number, emptied) })
    and every terminal in @terminals { @terminal_is_valid(terminal) }
}

spec fn Tables.id_is_valid(self, number: u32, emptied: u32) -> Bool {
  is_process = @group_of(number) != 0
  is_group = @sessions.at(number) != 0
  is_session = @sessions.count(number) > 0

  (is_process or (not @living.has(number) and @parent_of(number) == 0))
    and (@living.has(number) or @children.at(number).first == 0)
    and is_group == (@members.at(number).first != 0 or (number == emptied and number != 0))
    and (not @is_free(number) or @is_unused(number))
    and (not (is_process and is_session) or @leads_session(number))
}

spec fn Tables.terminal_is_valid(self, terminal: Terminal) -> Bool {
  session = u32(terminal.session)
  if session == 0 {
    terminal.foreground == no_group and terminal.input.size == 0 and not terminal.stops_writers
  } else {
    @living.has(session)
      and @leads_session(session)
      and (terminal.foreground == no_group or @sessions.at(u32(terminal.foreground)) == session)
  }
}

// This holds even between the steps of a call.
spec fn Tables.mirrors_models(self) -> Bool {
  size = @entries.size
  last = @free_ids.at(u32(@last_free))

  0 < size <= 1 << 32
    and @members.size() == size
    and @members.is_well_formed()
    and @children.size() == size
    and @children.is_well_formed()
    and @free_ids.size() == size
    and @free_ids.is_well_formed()
    and @sessions.size() == size
    and @sessions.at(0) == 0
    and u32(@first_free) == @free_ids.at(free_queue).first
    and (@first_free == no_process or (last.list == free_queue and last.next == 0))
    and (every number, entry in @entries { @entry_mirrors_models(number, entry) })
    and every id, terminal in @terminals {
      terminal.session == no_session
        or (@is_id(u32(terminal.session))
          and @entries[u32(terminal.session)].session.terminal is some(own)
          and u32(own) == id)
    }
}

spec fn Tables.entry_mirrors_models(self, number: Int, entry: Entry) -> Bool {
  Entry { process, group, session } = entry
  member = @members.at(number)
  child = @children.at(number)
  free = @free_ids.at(number)

  (process.state != :exited) == @living.has(number)
    and u32(process.group) == member.list
    and (member.list == 0
      or (u32(process.previous_member) == member.previous
        and u32(process.next_member) == member.next))
    and u32(group.first_member) == member.first
    and u32(process.parent) == child.list
    and (child.list == 0
      or (u32(process.previous_sibling) == child.previous
        and u32(process.next_sibling) == child.next))
    and u32(process.first_child) == child.first
    and (free.list == 0
      or (free.list == free_queue and child.list == 0 and u32(process.next_sibling) == free.next))
    and u32(group.session) == @sessions.at(number)
    and u32(group.session) < @entries.size
    and session.group_count == (if number == 0 { 0 } else { @sessions.count(number) })
    and if session.terminal is some(id) {
      number != 0 and u32(id) < @terminals.size and u32(@terminals[u32(id)].session) == number
    }
}

spec fn Tables.is_id(self, number: Int) -> Bool { 0 < number < @entries.size }
spec fn Tables.is_free(self, number: Int) -> Bool { @free_ids.at(number).list != 0 }
spec fn Tables.group_of(self, pid: Int) -> Int { @members.at(pid).list }
spec fn Tables.parent_of(self, pid: Int) -> Int { @children.at(pid).list }

spec fn Tables.leads_session(self, pid: Int) -> Bool {
  @group_of(pid) == pid and @sessions.at(pid) == pid
}

spec fn Tables.is_unused(self, number: Int) -> Bool {
  @group_of(number) == 0 and @sessions.at(number) == 0 and @sessions.count(number) == 0
}

// A process's group exists, and so does that group's session.
proof fn has_a_session(tables: Tables, pid: u32) {
  spec group = tables.group_of(pid)
  spec session = tables.sessions.at(group)

  require tables.is_valid(), group != 0

  claim tables.members.at(group).first != 0
    and tables.is_id(session)
    and tables.sessions.count(session) > 0

  neighbors(tables.members, pid)
  prove u32(tables.entries[group].group.session) == session
  bounds(tables.sessions, u32(group), session)
}

spec fn Tables.living_are_members(self) -> Bool {
  every pid: u32 { not @living.has(pid) or @group_of(pid) != 0 }
}
