// The claims' terms for a group's counts, and for hanging up the groups that a call orphans.

part of jobcontrol

// Searches all the processes for living members whose parent is in another group of their session.
// Those that were adopted don't count.
pub spec fn JobControl.recount_outside_parents(self, id: GroupId) -> Int {
  opaque

  claim id == no_group or result == @tables.looked_after.count(u32(id)) by {
    if id != no_group {
      matches_search(
        @tables.looked_after,
        u32(id),
        @tables.entries,
        entry => @is_looked_after(entry.process, id),
      )
    }
  }

  @tables.entries.count(entry => @is_looked_after(entry.process, id))
}

spec fn JobControl.is_looked_after(self, process: Process, id: GroupId) -> Bool {
  parent_group = @stored_group(process.parent)
  process.group == id
    and process.state != :exited
    and not process.is_adopted
    and parent_group != no_group
    and parent_group != id
    and @group_session(parent_group) == @group_session(id)
}

// Searches all the processes for a group's stopped members.
pub spec fn JobControl.recount_stopped(self, id: GroupId) -> Int {
  opaque

  claim id == no_group or result == @tables.stopped.count(u32(id)) by {
    if id != no_group {
      matches_search(
        @tables.stopped,
        u32(id),
        @tables.entries,
        entry => entry.process.group == id and entry.process.state == :stopped,
      )
    }
  }

  @tables.entries.count(entry => entry.process.group == id and entry.process.state == :stopped)
}

// Whether a call orphaned a group, and left it with a member that was stopped.
pub spec fn JobControl.has_stranded(self, before: JobControl, group: GroupId) -> Bool {
  before.recount_outside_parents(group) > 0
    and @recount_outside_parents(group) == 0
    and any member: Pid {
      @stored_group(member) == group
        and @state(member) != :exited
        and before.state(member) == :stopped
    }
}

// Whether a call gave one hangup and then one continue to each living member of the groups that it
// stranded, and of the one that lost its terminal, if any. It signaled nobody else.
pub spec fn JobControl.has_hung_up_just_the_stranded(
  self,
  before: JobControl,
  lost_terminal: GroupId,
) -> Bool {
  every pid: Pid {
    group = @stored_group(pid)
    if @state(pid) != :exited and (group == lost_terminal or @has_stranded(before, group)) {
      @signals_to(pid) == before.signals_to(pid) + [Signal.hangup, :resume]
        and @state(pid) == :running
    } else {
      @signals_to(pid) == before.signals_to(pid)
        and (@state(pid) == before.state(pid) or @state(pid) == :exited)
    }
  }
}

// Whether a group has outside parents, and this process is each of them or else its child.
pub spec fn JobControl.depends_on(self, group: GroupId, pid: Pid) -> Bool {
  opaque

  @recount_outside_parents(group) > 0 and every member, entry in @tables.entries {
    if @is_looked_after(entry.process, group) { member == u32(pid) or entry.process.parent == pid }
  }
}

// Whether an exit hung up and resumed each stopped member of the groups that depended on it.
pub spec fn JobControl.has_rescued_dependents(self, before: JobControl, pid: Pid) -> Bool {
  opaque

  every member: Pid {
    if member != pid
        and before.state(member) == :stopped
        and before.depends_on(before.stored_group(member), pid) {
      @signals_to(member) == before.signals_to(member) + [Signal.hangup, :resume]
        and @state(member) == :running
    }
  }
}
