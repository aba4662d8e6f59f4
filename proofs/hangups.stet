// The proof that a call hangs up just the groups that it strands, a step at a time.

part of jobcontrol

// Whether a step sent just the hangups that were due, and told the parents of any that it resumed.
spec fn Tables.has_hung_up_and_reported(self, before: Tables, lost_terminal: Int) -> Bool {
  @has_sent_hangups(before, lost_terminal) and @has_reported(before)
}

// has_hung_up_just_the_stranded on the models.
spec fn Tables.has_sent_hangups(self, before: Tables, lost_terminal: Int) -> Bool {
  opaque
  every pid: u32 {
    group = @group_of(pid)
    if @living.has(pid) and (group == lost_terminal or @has_stranded(before, group)) {
      signals_in(@notices, pid) == signals_in(before.notices, pid) + [Signal.hangup, :resume]
        and @stopped.at(pid) == 0
    } else {
      signals_in(@notices, pid) == signals_in(before.notices, pid)
        and (not @living.has(pid) or (@stopped.at(pid) == 0) == (before.stopped.at(pid) == 0))
    }
  }
}

spec fn Tables.has_stranded(self, before: Tables, group: Int) -> Bool {
  before.looked_after.count(group) > 0 and @looked_after.count(group) == 0 and any member: u32 {
    @group_of(member) == group and @living.has(member) and before.stopped.at(member) != 0
  }
}

// A step that signals nobody, and orphans no group.
proof fn quiet_step(before: Tables, after: Tables) {
  require after.stops_are_counted(),
    after.notices == before.notices,
    identical(after.changes, before.changes)
  require every pid: u32 {
    not after.living.has(pid) or (after.stopped.at(pid) == 0) == (before.stopped.at(pid) == 0)
  }

  require every group: u32 {
    group == 0 or after.looked_after.count(group) >= before.looked_after.count(group)
  }

  require after.mirrors_models()
  claim after.has_hung_up_and_reported(before, 0)
}

// A first step that signals nobody and changes no count makes no difference.
proof fn same_start(start: Tables, middle: Tables, end: Tables, lost_terminal: u32) {
  require end.has_hung_up_and_reported(middle, lost_terminal)
  require middle.notices == start.notices,
    identical(middle.changes, start.changes),
    middle.looked_after == start.looked_after
  require every pid: u32 {
    not end.living.has(pid) or middle.stopped.at(pid) == start.stopped.at(pid)
  }

  claim end.has_hung_up_and_reported(start, lost_terminal)
}

// Two steps make one, unless a count falls to 0 and rises again, or rises from 0 and falls again.
proof fn join_steps(start: Tables, middle: Tables, end: Tables, lost_terminal: u32) {
  require middle.has_hung_up_and_reported(start, lost_terminal),
    end.has_hung_up_and_reported(middle, 0)
  require end.can_signal(),
    end.members == middle.members,
    end.children == middle.children,
    identical(end.living, middle.living)
  require every group: u32 {
    group == 0
      or end.looked_after.count(group) == middle.looked_after.count(group)
      or (start.looked_after.count(group) > 0) == (middle.looked_after.count(group) > 0)
        and (start.looked_after.count(group) > 0 or end.looked_after.count(group) > 0)
      or (middle.looked_after.count(group) > 0 and end.looked_after.count(group) > 0)
  }

  claim end.has_hung_up_and_reported(start, lost_terminal)

  join_reports(start, middle, end)
}

// The loss of one outside parent strands that group or none.
proof fn lost_parent(start: Tables, middle: Tables, end: Tables, member: u32, group: u32) {
  require start.can_signal(),
    start.is_id(group),
    member < start.entries.size,
    start.looked_after.at(member) == group
  require identical(middle, Tables {
    ..start,
    entries: middle.entries,
    looked_after: start.looked_after.with_item(member, 0),
  })

  require end.members == start.members,
    identical(end.living, start.living),
    end.looked_after == middle.looked_after
  require if middle.looked_after.count(group) == 0 and middle.stopped.count(group) > 0 {
    end.has_hung_up_and_reported(middle, group)
  } else {
    identical(end, middle)
  }

  claim end.has_hung_up_and_reported(start, 0)

  emptiness(start.stopped, group)
}

// Restates the rule on the models in the terms that callers use.
proof fn hangups_in_public(before: JobControl, after: JobControl, lost_terminal: GroupId) {
  require after.tables.has_sent_hangups(before.tables, u32(lost_terminal))
  require every pid: u32 {
    before.tables.living.has(pid) or not after.tables.living.has(pid)
  }

  claim after.has_hung_up_just_the_stranded(before, lost_terminal)
}
