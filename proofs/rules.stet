// The proofs that each change to the models keeps the rules in src/valid.stet, and what follows
// from those rules. They're lemmas since a proof that's in a function with a closure is made again
// for each closure.

part of jobcontrol

// A process's group exists, and so does that group's session.
proof fn has_a_session(tables: Tables, pid: u32) {
  spec group = tables.group_of(pid)
  spec session = tables.sessions.at(group)

  require tables.is_valid(), group != 0

  claim tables.members.at(group).first != 0
    and tables.is_id(session)
    and tables.sessions.count(session) > 0
}

proof fn all_have_sessions(tables: Tables) {
  require tables.is_valid()
  claim every pid: u32 {
    session = tables.sessions.at(tables.group_of(pid))
    tables.group_of(pid) == 0 or (session != 0 and tables.sessions.count(session) > 0)
  } by {
    if tables.group_of(pid) != 0 { has_a_session(tables, pid) }
  }
}

proof fn parents_are_alive(tables: Tables) {
  require tables.is_valid()
  claim every pid: u32 {
    parent = tables.parent_of(pid)
    parent == 0 or (tables.living.has(parent) and parent != pid and tables.group_of(pid) != 0)
  } by {
    neighbors(tables.children, pid)
  }
}

// With a parent of 0, this is a spawn.
proof fn birth_keeps_rules(before: Tables, after: Tables, pid: u32, parent: u32) {
  spec group = if parent == 0 { pid } else { u32(before.group_of(parent)) }

  require before.is_valid(),
    before.is_free(pid),
    parent == 0 or before.living.has(parent),
    after.mirrors_models()
  require identical(after, Tables {
    ..before,
    entries: after.entries,
    first_free: after.first_free,
    free_ids: before.free_ids.without(pid),
    living: before.living.with_key(pid),
    adopted: before.adopted.without(pid),
    members: before.members.with_first(group, pid),
    children: if parent == 0 { before.children } else { before.children.with_first(parent, pid) },
    sessions: if parent == 0 { before.sessions.with_item(pid, pid) } else { before.sessions },
  })

  claim after.is_valid_until_closed(0)
  claim every number: u32 { after.is_free_if_unused(number) }
  claim after.stops_are_counted()
  claim after.parents_are_counted()

  if parent != 0 { has_a_session(before, parent) }
  prove after.entries.size == before.entries.size
    and before.is_unused(pid)
    and before.parent_of(pid) == 0
  counts_nobody(before, pid)
  start_walk(before.children, pid)
  prove every other: u32 {
    after.group_of(other) == if other == pid { group } else { before.group_of(other) }
  }

  prove every other: u32 {
    after.parent_of(other) == if other == pid { parent } else { before.parent_of(other) }
  }

  prove every other: u32 {
    after.is_free(other) == (other != pid and before.is_free(other))
  }

  prove every other: u32 {
    other == pid or after.sessions.at(other) == before.sessions.at(other)
  }

  prove every other: u32 {
    other == 0 or other == pid or after.sessions.count(other) == before.sessions.count(other)
  }
}

proof fn birth_keeps_parents(before: JobControl, after: JobControl, child: Pid) {
  spec number = u32(child)

  require before.tables.group_of(number) == 0, after.max_id() == before.max_id()
  require identical(after.tables.living, before.tables.living.with_key(number)),
    identical(after.tables.adopted, before.tables.adopted.without(number))
  require every other: u32 {
    other == number or after.tables.parent_of(other) == before.tables.parent_of(other)
  }

  claim every pid: Pid {
    was = before.stored_parent(pid)
    before.stored_group(pid) == no_group
      or ((was == no_process or after.state(was) != :exited)
        and after.stored_parent(pid) == was
        and after.is_adopted(pid) == before.is_adopted(pid))
  }

  parents_are_alive(before.tables)
}

// In an exit, this process ends and its children are handed over. Otherwise it's given up, and is
// itself handed over.
proof fn handover_keeps_rules(before: Tables, after: Tables, pid: u32, is_exit: Bool) {
  require before.is_valid(), before.group_of(pid) != 0
  require after.can_signal(), after.has_valid_adopter()
  require after.members == before.members,
    after.sessions == before.sessions,
    after.free_ids == before.free_ids
  require if is_exit {
    identical(after.living, before.living.without(pid))
  } else {
    identical(after.living, before.living) and before.parent_of(pid) != 0
  }

  require if is_exit and before.sessions.at(before.group_of(pid)) == pid {
    after.has_freed_terminal(before, SessionId(pid))
  } else {
    identical(after.terminals, before.terminals)
  }

  require every other: u32 {
    is_handed = if is_exit { before.parent_of(other) == pid } else { other == pid }
    after.has_handed_over(before, other, is_handed)
      and after.looked_after.at(other)
        == if is_handed or other == pid { 0 } else { before.looked_after.at(other) }
  }

  claim after.is_valid_until_closed(0)
  claim every number: u32 { after.is_free_if_unused(number) }
  claim after.parents_are_counted()

  all_have_sessions(before)
  prove every number: u32 {
    after.living.has(number) or after.children.at(number).first == 0
  } by {
    if number != 0 {
      start_walk(before.children, number)
      start_walk(after.children, number)
    }
  }
}

proof fn reap_keeps_rules(before: Tables, after: Tables, pid: u32) {
  spec group = u32(before.group_of(pid))

  require before.is_valid(), group != 0, not before.living.has(pid), after.mirrors_models()
  require identical(after, Tables {
    ..before,
    entries: after.entries,
    changes: after.changes,
    bookmarks: after.bookmarks,
    members: before.members.without(pid),
    children: if before.parent_of(pid) == 0 {
      before.children
    } else {
      before.children.without(pid)
    },
  })

  claim after.is_valid_until_closed(group)
  claim every number: u32 {
    after.is_free_if_unused(number) or (number == pid and group != pid)
  }

  claim after.stops_are_counted()
  claim after.parents_are_counted()
  claim not after.is_free(pid) and after.group_of(pid) == 0 and after.parent_of(pid) == 0
  claim every other: u32 {
    after.parent_of(other) == if other == pid { 0 } else { before.parent_of(other) }
  }

  claim group == pid or before.sessions.at(group) != pid

  has_a_session(before, pid)
  neighbors(before.children, pid)
  start_walk(before.children, pid)
  prove after.entries.size == before.entries.size
  prove every other: u32 {
    after.group_of(other) == if other == pid { 0 } else { before.group_of(other) }
  }

  prove every other: u32 {
    after.parent_of(other) == if other == pid { 0 } else { before.parent_of(other) }
  }
}

proof fn move_keeps_rules(before: Tables, after: Tables, pid: u32, to: u32, session: u32) {
  spec from = u32(before.group_of(pid))

  require before.is_valid(), before.may_move(pid, to, session), after.mirrors_models()
  require identical(after, Tables {
    ..before,
    entries: after.entries,
    bookmarks: after.bookmarks,
    members: before.members.without(pid).with_first(to, pid),
    sessions: if before.sessions.at(to) == 0 {
      before.sessions.with_item(to, session)
    } else {
      before.sessions
    },
    stopped: if before.stopped.at(pid) == 0 {
      before.stopped
    } else {
      before.stopped.with_item(pid, to)
    },
  })

  claim after.is_valid_until_closed(from)
  claim every number: u32 { after.is_free_if_unused(number) }
  claim after.stops_are_counted()
  claim after.is_counted_before_move(pid, from)

  has_a_session(before, pid)
  if before.sessions.at(to) == 0 { counts_nobody(before, to) }
  prove after.entries.size == before.entries.size
  prove every other: u32 {
    after.group_of(other) == if other == pid { to } else { before.group_of(other) }
  }

  prove every other: u32 {
    after.sessions.at(other) == if other == to { session } else { before.sessions.at(other) }
  }

  prove every other: u32 {
    other == from or (after.members.at(other).first != 0) == (after.sessions.at(other) != 0)
  }
}

proof fn close_keeps_rules(before: Tables, after: Tables, group: u32) {
  spec session = before.sessions.at(group)

  require group != 0, before.is_valid_until_closed(group), before.members.at(group).first == 0
  require before.parents_are_counted(), after.mirrors_models()
  require every terminal in before.terminals { u32(terminal.foreground) != group }
  require identical(after, Tables {
    ..before,
    entries: after.entries,
    sessions: before.sessions.with_item(group, 0),
  })

  claim after.is_valid_until_closed(0)
  claim after.parents_are_counted()

  start_walk(before.members, group)
  bounds(before.sessions, group, session)
  prove after.entries.size == before.entries.size
  prove every other: u32 {
    after.sessions.at(other) == if other == group { 0 } else { before.sessions.at(other) }
  }
}

proof fn release_keeps_rules(before: Tables, after: Tables, number: u32) {
  require before.is_valid_until_closed(0), before.parents_are_counted(), after.mirrors_models()
  require identical(after, Tables {
    ..before,
    entries: after.entries,
    first_free: after.first_free,
    last_free: after.last_free,
    free_ids: after.free_ids,
  })

  require every id: u32 {
    after.is_free(id) == if id == number { after.is_unused(id) } else { before.is_free(id) }
  }

  claim after.is_valid_until_closed(0)
  claim after.parents_are_counted()
}

proof fn moved_only(before: JobControl, after: JobControl, pid: Pid) {
  require every other: u32 {
    other == u32(pid) or after.tables.group_of(other) == before.tables.group_of(other)
  }

  require every id: u32 {
    before.tables.sessions.at(id) == 0
      or after.tables.sessions.at(id) == 0
      or after.tables.sessions.at(id) == before.tables.sessions.at(id)
  }

  claim after.has_moved_only(before, pid)

  all_have_sessions(before.tables)
  all_have_sessions(after.tables)
}

proof fn free_means_not_in_use(jobs: JobControl, id: Pid) {
  spec tables = jobs.tables
  spec number = u32(id)

  require tables.is_id(number)

  claim tables.is_free(number) == not jobs.is_in_use(id)

  all_have_sessions(tables)
  start_walk(tables.children, number)
  emptiness(tables.sessions, number)
  if not tables.is_free(number) {
    prove every group: u32 {
      tables.sessions.at(group) == 0
        or jobs.stored_group(Pid(u32(tables.members.at(group).first))) == GroupId(group)
    }
  }
}
