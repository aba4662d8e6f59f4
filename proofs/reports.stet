// The proof that a parent is told of each child's change, once, a step at a time.

part of jobcontrol

spec fn reports_in(notices: [Sent], child: Int) -> [Notice] {
  opaque
  notices
    .filter(sent => sent.about != no_process and u32(sent.about) == child)
    .map(sent => sent.notice)
}

// A child's parent has been given this change, and one SIGCHLD if it's alive.
spec fn Tables.has_posted(self, before: Tables, child: u32, change: ChildChange) -> Bool {
  pending = @changes.at(child)
  earlier = reports_in(before.notices, child)
  u32(pending.parent) == @parent_of(child)
    and pending.change == change
    and pending.time >= before.changes.now()
    and reports_in(@notices, child)
      == if @living.has(@parent_of(child)) {
        earlier + [sigchld_to(pending.parent)]
      } else {
        earlier
      }
}

spec fn Tables.has_no_news(self, before: Tables, child: u32) -> Bool {
  @changes.at(child) == before.changes.at(child)
    and reports_in(@notices, child) == reports_in(before.notices, child)
}

// Just the living children that a step stopped or resumed have had a change posted.
spec fn Tables.has_reported(self, before: Tables) -> Bool {
  opaque
  @changes.now() >= before.changes.now() and every pid: u32 {
    if @parent_of(pid) == 0 or not @has_stopped_or_resumed(before, pid) {
      @has_no_news(before, pid)
    } else if @stopped.at(pid) == 0 {
      @has_posted(before, pid, :continued)
    } else {
      @changes.at(pid).change is :stopped(signal)
        and @has_posted(before, pid, :stopped(signal))
        and signals_in(@notices, pid) == signals_in(before.notices, pid) + [signal]
    }
  }
}

spec fn Tables.has_stopped_or_resumed(self, before: Tables, pid: u32) -> Bool {
  @living.has(pid) and (@stopped.at(pid) == 0) != (before.stopped.at(pid) == 0)
}

// What tell_parent does.
spec fn Tables.has_posted_only(self, before: Tables, child: u32, change: ChildChange) -> Bool {
  @changes.now() >= before.changes.now() and every pid: u32 {
    if pid == child and @parent_of(pid) != 0 {
      @has_posted(before, pid, change)
    } else {
      @has_no_news(before, pid)
    }
  }
}

// Two steps make one, unless both change a process's state, or one stops it and both signal it.
proof fn join_reports(start: Tables, middle: Tables, end: Tables) {
  require middle.has_reported(start), end.has_reported(middle)
  require end.children == middle.children, identical(end.living, middle.living)
  require every pid: u32 {
    if middle.has_stopped_or_resumed(start, pid) {
      not end.has_stopped_or_resumed(middle, pid)
        and (middle.stopped.at(pid) == 0
          or signals_in(end.notices, pid) == signals_in(middle.notices, pid))
    }
  }

  require every pid: u32 {
    if end.has_stopped_or_resumed(middle, pid) and end.stopped.at(pid) != 0 {
      signals_in(middle.notices, pid) == signals_in(start.notices, pid)
    }
  }

  claim end.has_reported(start)
}

proof fn reports_keep_changes_true(before: Tables, after: Tables) {
  about after.has_reported(before)

  require before.changes_are_true(), after.has_reported(before), after.stops_are_counted()
  require after.children == before.children, identical(after.living, before.living)

  claim after.changes_are_true()
}

// Restates the rule on the models in the terms that callers use.
proof fn reports_in_public(before: JobControl, after: JobControl) {
  about after.has_told_parents(before)

  require after.tables.has_reported(before.tables)
  require after.tables.children == before.tables.children,
    identical(after.tables.living, before.tables.living)

  claim after.has_told_parents(before)

  parents_are_alive(after.tables)
}

proof fn telling_wakes_parents(before: JobControl, after: JobControl) {
  about after.has_woken_parents(before)

  require after.has_told_parents(before)

  claim after.has_woken_parents(before)
}

proof fn strangers_stay_apart(before: JobControl, after: JobControl) {
  about after.has_kept_strangers_apart(before)

  require after.has_told_parents(before) or after.tables.notices == before.tables.notices
  require every child: u32 {
    parent = after.tables.parent_of(child)
    before.tables.group_of(child) == 0
      or parent == 0
      or parent == before.tables.parent_of(child)
      or parent == u32(after.adopter())
  }

  claim after.has_kept_strangers_apart(before)
}
