// The proof that a move gets the counts right, and hangs up just the groups that it strands.

part of jobcontrol

// A process may start a session of its own. Otherwise it stays in the one that it's in, and can't
// be its leader.
spec fn Tables.may_move(self, pid: Int, to: Int, session: Int) -> Bool {
  from = @group_of(pid)
  stays = session == @sessions.at(from) and session != pid
  from != 0
    and to != from
    and if @sessions.at(to) == 0 {
      to == pid and (stays or session == pid)
    } else {
      stays and @sessions.at(to) == session
    }
}

// The counts are as they were before this process left a group.
spec fn Tables.is_counted_before_move(self, pid: u32, from: Int) -> Bool {
  opaque

  every other: u32 {
    parent = @parent_of(other)
    group = if other == pid { from } else { @group_of(other) }
    parent_group = if parent == pid { from } else { @group_of(parent) }
    (other == 0 or parent != other)
      and @looked_after.at(other)
        == if @can_be_looked_after(other) { @counted_in(group, parent_group) } else { 0 }
  }
}

spec fn Tables.has_just_moved(self, pid: Pid, from: GroupId, to: GroupId) -> Bool {
  @is_counted_before_move(u32(pid), u32(from))
    and @living.has(u32(pid))
    and @group_of(u32(pid)) == u32(to)
    and @is_id(u32(from))
    and from != to
}

// The process and its children before this one have been recounted. No group that it now looks
// after has lost anything.
spec fn Tables.has_counted_move_up_to(
  self,
  start: Tables,
  pid: Pid,
  to: GroupId,
  child: Pid,
) -> Bool {
  opaque
  @looked_after.at(0) == start.looked_after.at(u32(pid))
    and (every other: u32 {
      is_done = other == u32(pid) or start.children.is_before(other, u32(pid), u32(child))
      other == 0
        or @looked_after.at(other)
          == if is_done { start.due_in(other) } else { start.looked_after.at(other) }
    })
    and every group: u32 {
      start.counted_in(group, u32(to)) == 0
        or @looked_after.count(group) >= start.looked_after.count(group)
    }
}

// The child, and nobody else, is now counted as its parent's new group requires.
spec fn Tables.has_recounted(self, before: Tables, child: u32, parent_group: u32) -> Bool {
  due = if @can_be_looked_after(child) { @counted_in(@group_of(child), parent_group) } else { 0 }
  if before.looked_after.at(child) == due {
    @looked_after == before.looked_after
  } else {
    @looked_after == before.looked_after.with_item(child, u32(due))
  }
}

// The child's group can count one more without overflow, if it has to.
spec fn Tables.has_room_for(self, child: u32, parent_group: u32) -> Bool {
  group = @group_of(child)
  group == parent_group
    or group == @looked_after.at(child)
    or group == 0
    or @looked_after.count(group) < @entries.size - 1
}

proof fn before_child_is_recounted(
  start: Tables,
  now: Tables,
  pid: Pid,
  from: GroupId,
  to: GroupId,
  child: Pid,
) {
  spec number = u32(child)

  require start.can_signal(),
    start.has_just_moved(pid, from, to),
    start.parent_of(number) == u32(pid)
  require now.has_counted_move_up_to(start, pid, to, child)

  require now.can_signal(), now.has_same_processes(start)

  claim now.has_room_for(number, u32(to)) by {
    group = u32(now.group_of(number))
    if group != u32(to) and group != 0 and group != now.looked_after.at(number) {
      has_room(now.looked_after, number, u32(pid), group)
    }
  }

  claim child != pid and now.looked_after.at(number) == start.looked_after.at(number)
  claim start.looked_after.at(number)
    == if start.can_be_looked_after(number) {
      start.counted_in(start.group_of(number), u32(from))
    } else {
      0
    }
}

proof fn after_child_is_recounted(
  start: Tables,
  before: Tables,
  now: Tables,
  pid: Pid,
  from: GroupId,
  to: GroupId,
  child: Pid,
) {
  spec number = u32(child)

  require start.can_signal(),
    start.has_just_moved(pid, from, to),
    start.parent_of(number) == u32(pid)
  require before.can_signal(),
    before.has_same_processes(start),
    before.has_counted_move_up_to(start, pid, to, child),
    before.has_hung_up_and_reported(start, 0)
  require now.can_signal(),
    now.has_same_processes(start),
    now.has_recounted(before, number, u32(to)),
    now.has_hung_up_and_reported(before, 0)

  claim now.has_counted_move_up_to(start, pid, to, Pid(u32(start.children.at(number).next)))
  claim now.has_hung_up_and_reported(start, 0)

  walk(start.children, number)
  before_child_is_recounted(start, before, pid, from, to, child)
  bounds(start.looked_after, number, u32(start.group_of(number)))
  join_steps(start, before, now, 0)
}

proof fn after_all_children(start: Tables, now: Tables, pid: Pid, from: GroupId, to: GroupId) {
  require start.can_signal(),
    start.has_just_moved(pid, from, to),
    now.has_counted_move_up_to(start, pid, to, no_process)
  claim now.looked_after.at(0) == start.looked_after.at(u32(pid))
  claim now.looked_after.at(0) == 0 or now.looked_after.at(0) == u32(from)
  claim every other: u32 {
    other == 0
      or (start.parent_of(other) != other and now.looked_after.at(other) == start.due_in(other))
  }
}

proof fn after_move_is_counted(
  start: Tables,
  before: Tables,
  now: Tables,
  pid: Pid,
  from: GroupId,
  to: GroupId,
) {
  require start.can_signal(), start.has_just_moved(pid, from, to)
  require before.can_signal(),
    before.has_same_processes(start),
    before.has_counted_move_up_to(start, pid, to, no_process),
    before.has_hung_up_and_reported(start, 0)
  require now.can_signal(), now.has_same_processes(start)
  require now.has_uncounted(before, 0)

  claim now.parents_are_counted()
  claim now.has_hung_up_and_reported(start, 0)

  after_all_children(start, before, pid, from, to)
  if before.looked_after.at(0) != 0 { join_steps(start, before, now, 0) }
}
