// The proof of hand_over, which serves both an exit and giving up a child. Its three steps take the
// tables from `start` to `handed` (the child has its new parent), `counted` (any hangup is done)
// and `end`.

part of jobcontrol

// Whether a process has gone to the adopter, if it's one that should have, or else been left alone.
spec fn Tables.has_handed_over(self, before: Tables, pid: u32, is_target: Bool) -> Bool {
  @parent_of(pid) == (if is_target { u32(@adopter) } else { before.parent_of(pid) })
    and @adopted.has(pid) == (before.adopted.has(pid) or (is_target and @adopter != no_process))
}

// What change_parent does.
spec fn Tables.has_changed_parent(self, before: Tables, child: u32) -> Bool {
  @changes.now() == before.changes.now()
    and (every other: u32 { @has_handed_over(before, other, other == child) })
    and every other: u32 {
      @changes.at(other) == if other == child { Pending {} } else { before.changes.at(other) }
    }
}

// Whether a child's change has gone with it, if it was handed over, or else been left alone.
spec fn Tables.has_passed_on_change(self, before: Tables, child: u32, is_target: Bool) -> Bool {
  was = before.changes.at(child)
  if not is_target { return @has_no_news(before, child) }
  if @adopter != no_process and was.parent != no_process {
    return @has_posted(before, child, was.change)
  }

  @changes.at(child) == Pending {}
    and reports_in(@notices, child) == reports_in(before.notices, child)
}

// What hand_over does to the changes.
spec fn Tables.has_reported_handover(self, before: Tables, child: u32) -> Bool {
  opaque
  every other: u32 {
    if @parent_of(other) != 0 and @has_stopped_or_resumed(before, other) {
      @stopped.at(other) == 0 and @has_posted(before, other, :continued)
    } else {
      @has_passed_on_change(before, other, other == child)
    }
  }
}

proof fn handover_hangs_up(start: Tables, handed: Tables, counted: Tables, end: Tables) {
  require identical(counted, handed) or counted.has_hung_up_and_reported(handed, 0)
  require handed.can_signal(), end.keeps_stops_and_signals(counted)
  require handed.notices == start.notices,
    handed.stopped == start.stopped,
    handed.looked_after == start.looked_after
  require end.members == counted.members,
    identical(end.living, counted.living),
    end.looked_after == counted.looked_after

  claim end.has_sent_hangups(start, 0) and counted.has_hung_up_and_reported(handed, 0)
}

proof fn handover_keeps_changes_true(before: Tables, after: Tables, child: u32) {
  require before.changes_are_true(), before.parent_of(child) != 0
  require after.has_reported_handover(before, child), identical(after.living, before.living)
  require every other: u32 { after.has_handed_over(before, other, other == child) }

  claim after.changes_are_true()
}
