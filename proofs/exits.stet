// The proof that an exit gets the counts right, hangs up just the groups that it strands, and tells
// each parent once.

part of jobcontrol

// The counts are as they were before this process exited.
spec fn Tables.is_counted_before_exit(self, pid: u32) -> Bool {
  @group_of(pid) != 0 and not @living.has(pid) and every other: u32 {
    @looked_after.at(other)
      == if (other == pid or @living.has(other)) and not @adopted.has(other) {
        @counted_in(@group_of(other), @group_of(@parent_of(other)))
      } else {
        0
      }
  }
}

// The process and its children before this one are no longer counted, and no count has risen.
spec fn Tables.has_counted_exit_up_to(self, start: Tables, pid: Pid, child: Pid) -> Bool {
  opaque
  (every other: u32 {
    is_done = other == u32(pid) or start.children.is_before(other, u32(pid), u32(child))
    @looked_after.at(other) == if is_done { 0 } else { start.looked_after.at(other) }
  })
    and every group: u32 {
      group == 0 or @looked_after.count(group) <= start.looked_after.count(group)
    }
}

proof fn before_any_child(start: Tables, now: Tables, pid: Pid) {
  require start.can_signal(), start.is_counted_before_exit(u32(pid))
  require now.has_uncounted(start, u32(pid))
  claim now.has_counted_exit_up_to(start, pid, Pid(u32(start.children.at(u32(pid)).first)))
  claim now.has_hung_up_and_reported(start, 0)
}

proof fn before_child_is_uncounted(start: Tables, now: Tables, pid: Pid, child: Pid) {
  spec number = u32(child)

  require start.can_signal(),
    start.is_counted_before_exit(u32(pid)),
    start.parent_of(number) == u32(pid)
  require now.has_counted_exit_up_to(start, pid, child)

  claim now.looked_after.at(number)
    == if start.can_be_looked_after(number) {
      start.counted_in(start.group_of(number), start.group_of(u32(pid)))
    } else {
      0
    }
}

proof fn after_child_is_uncounted(
  start: Tables,
  before: Tables,
  now: Tables,
  pid: Pid,
  child: Pid,
) {
  spec number = u32(child)

  require start.can_signal(), pid != no_process, start.parent_of(number) == u32(pid)
  require before.can_signal(),
    before.has_same_processes(start),
    before.has_counted_exit_up_to(start, pid, child),
    before.has_hung_up_and_reported(start, 0)
  require now.can_signal(), now.has_same_processes(start), now.has_uncounted(before, number)

  claim now.has_counted_exit_up_to(start, pid, Pid(u32(start.children.at(number).next)))
  claim now.has_hung_up_and_reported(start, 0)

  walk(start.children, number)
  if before.looked_after.at(number) != 0 { join_steps(start, before, now, 0) }
}

proof fn after_exit_is_counted(start: Tables, now: Tables, pid: Pid) {
  require start.can_signal(), pid != no_process, now.has_counted_exit_up_to(start, pid, no_process)
  claim every group: u32 {
    group == 0 or now.looked_after.count(group) <= start.looked_after.count(group)
  }

  claim every other: u32 {
    now.looked_after.at(other)
      == if other == u32(pid) or start.parent_of(other) == u32(pid) {
        0
      } else {
        start.looked_after.at(other)
      }
  }
}

// What a whole exit does to the changes.
spec fn Tables.has_reported_exit(self, before: Tables, pid: u32, status: u32) -> Bool {
  opaque
  every other: u32 {
    was = before.changes.at(other)
    if @parent_of(other) == 0 {
      @changes.at(other) == Pending {}
        and reports_in(@notices, other) == reports_in(before.notices, other)
    } else if other == pid {
      @has_posted(before, other, :exited(status))
    } else if @has_stopped_or_resumed(before, other) {
      @stopped.at(other) == 0 and @has_posted(before, other, :continued)
    } else if before.parent_of(other) == pid and was.parent != no_process {
      @has_posted(before, other, was.change)
    } else {
      @has_no_news(before, other)
    }
  }
}

proof fn exit_is_reported(
  start: Tables,
  counted: Tables,
  handed: Tables,
  end: Tables,
  pid: u32,
  status: u32,
) {
  require start.changes_are_true(), pid != 0, start.parent_of(pid) != pid
  require counted.has_reported(start),
    counted.children == start.children,
    identical(counted.living, start.living.without(pid))
  require every other: u32 {
    if counted.has_stopped_or_resumed(start, other) { counted.stopped.at(other) == 0 }
  }

  require handed.changes.now() >= counted.changes.now(), identical(handed.living, counted.living)
  require every other: u32 {
    handed.has_handed_over(counted, other, counted.parent_of(other) == pid)
  }

  require every other: u32 {
    handed.has_passed_on_change(counted, other, counted.parent_of(other) == pid)
  }

  require end.has_posted_only(handed, pid, :exited(status)),
    end.children == handed.children,
    identical(end.living, counted.living),
    end.stopped == counted.stopped

  claim end.has_reported_exit(start, pid, status)
  claim end.changes_are_true()
  claim end.parent_of(pid) == 0 or end.has_posted(start, pid, :exited(status))
}

// These two restate the rules on the models in the terms that callers use.
proof fn exit_in_public(before: JobControl, after: JobControl, pid: u32, status: u32) {
  require after.tables.has_reported_exit(before.tables, pid, status)
  require before.tables.living.has(pid),
    identical(after.tables.living, before.tables.living.without(pid))
  require every other: u32 {
    after.tables.has_handed_over(before.tables, other, before.tables.parent_of(other) == pid)
  }

  claim after.has_told_parents(before)

  parents_are_alive(after.tables)
}

proof fn exit_rescues_dependents(
  before: JobControl,
  after: JobControl,
  pid: Pid,
  lost_terminal: GroupId,
) {
  spec start = before.tables
  spec end = after.tables

  require end.has_sent_hangups(start, u32(lost_terminal))
  require end.members == start.members, identical(end.living, start.living.without(u32(pid)))
  require every other: u32 {
    is_uncounted = other == u32(pid) or start.parent_of(other) == u32(pid)
    end.looked_after.at(other) == if is_uncounted { 0 } else { start.looked_after.at(other) }
  }

  claim after.has_rescued_dependents(before, pid)

  prove every group: GroupId {
    if group != no_group and before.depends_on(group, pid) {
      start.looked_after.count(u32(group)) > 0 and end.looked_after.count(u32(group)) == 0
    }
  } by {
    all_have_sessions(start)
    emptiness(end.looked_after, u32(group))
    prove every other: u32 {
      if start.looked_after.at(other) == u32(group) {
        before.is_looked_after(start.entries[other].process, group)
      }
    }
  }
}
