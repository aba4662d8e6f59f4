// The proof that count_exit gets the counts right, and hangs up just the groups that it strands.

part of jobcontrol

// The process and its children before this one are no longer counted, and no count has risen.
spec fn Tables.has_counted_exit_up_to(self, start: Tables, pid: Pid, child: Pid) -> Bool {
  opaque
  (every other: u32 {
    is_done = other == u32(pid) or start.children.is_before(other, u32(pid), u32(child))
    @looked_after.at(other) == if is_done { 0 } else { start.looked_after.at(other) }
  })
    and every group: u32 {
      group == 0 or @looked_after.count(group) <= start.looked_after.count(group)
    }
}

// This process, and nobody else, has stopped being counted, if it was.
spec fn Tables.has_uncounted(self, before: Tables, pid: u32) -> Bool {
  if before.looked_after.at(pid) == 0 {
    identical(self, before)
  } else {
    @looked_after == before.looked_after.with_item(pid, 0) and @has_hung_up(before, 0)
  }
}

proof fn before_any_child(start: Tables, now: Tables, pid: Pid) {
  require start.can_signal(), start.is_counted_before_exit(u32(pid))
  require now.has_uncounted(start, u32(pid))
  claim now.has_counted_exit_up_to(start, pid, Pid(u32(start.children.at(u32(pid)).first)))
  claim now.has_hung_up(start, 0)
}

proof fn before_child_is_uncounted(start: Tables, now: Tables, pid: Pid, child: Pid) {
  spec number = u32(child)

  require start.can_signal(),
    start.is_counted_before_exit(u32(pid)),
    start.parent_of(number) == u32(pid)
  require now.has_counted_exit_up_to(start, pid, child)

  claim now.looked_after.at(number)
    == if start.can_be_looked_after(number) {
      start.counted_in(start.group_of(number), start.group_of(u32(pid)))
    } else {
      0
    }
}

proof fn after_child_is_uncounted(
  start: Tables,
  before: Tables,
  now: Tables,
  pid: Pid,
  child: Pid,
) {
  spec number = u32(child)

  require start.can_signal(), pid != no_process, start.parent_of(number) == u32(pid)
  require before.can_signal(),
    before.has_same_processes(start),
    before.has_counted_exit_up_to(start, pid, child),
    before.has_hung_up(start, 0)
  require now.can_signal(), now.has_same_processes(start), now.has_uncounted(before, number)

  claim now.has_counted_exit_up_to(start, pid, Pid(u32(start.children.at(number).next)))
  claim now.has_hung_up(start, 0)

  walk(start.children, number)
  if before.looked_after.at(number) != 0 { join_steps(start, before, now, 0) }
}

proof fn after_exit_is_counted(start: Tables, now: Tables, pid: Pid) {
  require start.can_signal(), pid != no_process, now.has_counted_exit_up_to(start, pid, no_process)
  claim every group: u32 {
    group == 0 or now.looked_after.count(group) <= start.looked_after.count(group)
  }

  claim every other: u32 {
    now.looked_after.at(other)
      == if other == u32(pid) or start.parent_of(other) == u32(pid) {
        0
      } else {
        start.looked_after.at(other)
      }
  }
}

// Whether a process has gone to the adopter, if it's one that should have, or else been left alone.
spec fn Tables.has_handed_over(self, before: Tables, pid: u32, is_target: Bool) -> Bool {
  @parent_of(pid) == (if is_target { u32(@adopter) } else { before.parent_of(pid) })
    and @adopted.has(pid) == (before.adopted.has(pid) or (is_target and @adopter != no_process))
}

proof fn exit_rescues_dependents(
  before: JobControl,
  after: JobControl,
  pid: Pid,
  lost_terminal: GroupId,
) {
  spec start = before.tables
  spec end = after.tables

  require end.has_sent_hangups(start, u32(lost_terminal))
  require end.members == start.members, identical(end.living, start.living.without(u32(pid)))
  require every other: u32 {
    is_uncounted = other == u32(pid) or start.parent_of(other) == u32(pid)
    end.looked_after.at(other) == if is_uncounted { 0 } else { start.looked_after.at(other) }
  }

  claim after.has_rescued_dependents(before, pid)

  prove every group: GroupId {
    if group != no_group and before.depends_on(group, pid) {
      start.looked_after.count(u32(group)) > 0 and end.looked_after.count(u32(group)) == 0
    }
  } by {
    all_have_sessions(start)
    emptiness(end.looked_after, u32(group))
    prove every other: u32 {
      if start.looked_after.at(other) == u32(group) {
        before.is_looked_after(start.entries[other].process, group)
      }
    }
  }
}
