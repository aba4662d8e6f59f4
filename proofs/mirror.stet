// How the records stand for the proofs' models. Each step of a call keeps the two in line, so the
// rules can be stated, and proved, on the models alone.

part of jobcontrol

// The queue of free ids is the only list in its model.
const free_queue: u32 = 1

// This holds even between the steps of a call.
spec fn Tables.mirrors_models(self) -> Bool {
  size = @entries.size
  0 < size <= 1 << 32
    and @members.size() == size
    and @members.is_well_formed()
    and @children.size() == size
    and @children.is_well_formed()
    and @free_ids.size() == size
    and @free_ids.is_well_formed()
    and @sessions.size() == size
    and @sessions.at(0) == 0
    and @stopped.size() == size
    and @stopped.at(0) == 0
    and @looked_after.size() == size
    and @changes.size() == size
    and @bookmarks.among_children.size == size
    and @bookmarks.in_queues.size == size * kind_count
    and @records_mirror_models()
    and bookmarks_are_true(@bookmarks.in_queues, @changes, @members)
}

spec fn Tables.records_mirror_models(self) -> Bool {
  opaque
  last = @free_ids.at(u32(@last_free))

  u32(@first_free) == @free_ids.at(free_queue).first
    and (@first_free == no_process or (last.list == free_queue and last.next == 0))
    and (every number, entry in @entries { @entry_mirrors_models(number, entry) })
    and every id, terminal in @terminals {
      terminal.session == no_session
        or (@is_id(u32(terminal.session))
          and @entries[u32(terminal.session)].session.terminal is some(own)
          and u32(own) == id)
    }
}

spec fn Tables.entry_mirrors_models(self, number: Int, entry: Entry) -> Bool {
  @process_mirrors_models(number, entry.process)
    and @group_mirrors_models(number, entry.group)
    and entry.session.group_count == (if number == 0 { 0 } else { @sessions.count(number) })
    and if entry.session.terminal is some(id) {
      number != 0 and u32(id) < @terminals.size and u32(@terminals[u32(id)].session) == number
    }
}

spec fn Tables.process_mirrors_models(self, pid: Int, process: Process) -> Bool {
  member = @members.at(pid)
  child = @children.at(pid)
  free = @free_ids.at(pid)

  (process.state != :exited) == @living.has(pid)
    and (process.state == :stopped) == (@stopped.at(pid) != 0)
    and process.is_adopted == @adopted.has(pid)
    and u32(process.group) == member.list
    and (member.list == 0
      or (u32(process.previous_member) == member.previous
        and u32(process.next_member) == member.next))
    and u32(process.parent) == child.list
    and (child.list == 0
      or (u32(process.previous_sibling) == child.previous
        and u32(process.next_sibling) == child.next))
    and u32(process.first_child) == child.first
    and (free.list == 0
      or (free.list == free_queue and child.list == 0 and u32(process.next_sibling) == free.next))
}

spec fn Tables.group_mirrors_models(self, id: Int, group: Group) -> Bool {
  u32(group.first_member) == @members.at(id).first
    and u32(group.session) == @sessions.at(id)
    and u32(group.session) < @entries.size
    and group.stopped_members == (if id == 0 { 0 } else { @stopped.count(id) })
    and group.outside_parents == (if id == 0 { 0 } else { @looked_after.count(id) })
}

spec fn Tables.is_id(self, number: Int) -> Bool { 0 < number < @entries.size }

spec fn Tables.is_free(self, number: Int) -> Bool { @free_ids.at(number).list != 0 }

spec fn Tables.group_of(self, pid: Int) -> Int { @members.at(pid).list }

spec fn Tables.parent_of(self, pid: Int) -> Int { @children.at(pid).list }
