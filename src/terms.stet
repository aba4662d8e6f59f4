// The terms that the package's claims use, and that an importer's can use too. None of this is
// compiled. Each reads the real records, apart from those about past notices and times, and its
// own claim ties it to the proofs' models.

part of jobcontrol

// A process's state, which is :exited if there's no such process.
pub spec fn JobControl.state(self, pid: Pid) -> State {
  opaque

  claim (result != :exited) == @tables.living.has(u32(pid))
  claim (result == :stopped) == (@tables.stopped.at(u32(pid)) != 0)

  @tables.entries.get(u32(pid))?.process.state else :exited
}

// A process's parent, or 0 if it has none.
pub spec fn JobControl.stored_parent(self, pid: Pid) -> Pid {
  opaque

  claim u32(result) == @tables.parent_of(u32(pid))

  @tables.entries.get(u32(pid))?.process.parent else no_process
}

// The process that adopts children, or 0 if there's none.
pub spec fn JobControl.adopter(self) -> Pid { @tables.adopter }

// Whether a process has been adopted since it started.
pub spec fn JobControl.is_adopted(self, pid: Pid) -> Bool {
  opaque

  claim u32(pid) > @max_id() or result == @tables.adopted.has(u32(pid))

  @tables.entries.get(u32(pid))?.process.is_adopted else false
}

// A process's group, or 0 if there's no such process.
pub spec fn JobControl.stored_group(self, pid: Pid) -> GroupId {
  opaque

  claim u32(result) == @tables.group_of(u32(pid))

  @tables.entries.get(u32(pid))?.process.group else no_group
}

// A group's session, or 0 if there's no such group.
pub spec fn JobControl.group_session(self, id: GroupId) -> SessionId {
  opaque

  claim u32(result) == @tables.sessions.at(u32(id))

  @tables.entries.get(u32(id))?.group.session else no_session
}

// The session of a process's group, or none if there's no such process.
pub spec fn JobControl.stored_session(self, pid: Pid) -> SessionId? {
  group = @stored_group(pid)
  if group == no_group { none } else { @group_session(group) }
}

// Whether every process but this one is in the group and the session that it was in before.
pub spec fn JobControl.has_moved_only(self, before: JobControl, pid: Pid) -> Bool {
  every other: Pid {
    other == pid
      or (@stored_group(other) == before.stored_group(other)
        and @stored_session(other) == before.stored_session(other))
  }
}

// Whether anything refers to this number, as a process, a parent, a group or a session.
pub spec fn JobControl.is_in_use(self, id: Pid) -> Bool {
  opaque

  @stored_group(id) != no_group
    or (any pid: Pid {
      @stored_parent(pid) == id
        or @stored_group(pid) == id.own_group()
        or @stored_session(pid) == id.own_session()
    })
    or any terminal in @tables.terminals {
      terminal.session == id.own_session() or terminal.foreground == id.own_group()
    }
}

// The highest id that a process can have.
pub spec fn JobControl.max_id(self) -> Int { @tables.entries.size - 1 }

// Whether every id is in use.
pub spec fn JobControl.is_full(self) -> Bool {
  opaque

  every id: Pid { not 0 < u32(id) <= @max_id() or @is_in_use(id) }
}

// Searches all the processes for living members whose parent is in another group of their session.
// Those that were adopted don't count.
pub spec fn JobControl.recount_outside_parents(self, id: GroupId) -> Int {
  opaque

  claim id == no_group or result == @tables.looked_after.count(u32(id)) by {
    if id != no_group {
      matches_search(
        @tables.looked_after,
        u32(id),
        @tables.entries,
        entry => @is_looked_after(entry.process, id),
      )
    }
  }

  @tables.entries.count(entry => @is_looked_after(entry.process, id))
}

spec fn JobControl.is_looked_after(self, process: Process, id: GroupId) -> Bool {
  parent_group = @stored_group(process.parent)
  process.group == id
    and process.state != :exited
    and not process.is_adopted
    and parent_group != no_group
    and parent_group != id
    and @group_session(parent_group) == @group_session(id)
}

// Searches all the processes for a group's stopped members.
pub spec fn JobControl.recount_stopped(self, id: GroupId) -> Int {
  opaque

  claim id == no_group or result == @tables.stopped.count(u32(id)) by {
    if id != no_group {
      matches_search(
        @tables.stopped,
        u32(id),
        @tables.entries,
        entry => entry.process.group == id and entry.process.state == :stopped,
      )
    }
  }

  @tables.entries.count(entry => entry.process.group == id and entry.process.state == :stopped)
}

// The signals in all the notices that an id has ever been given, oldest first, apart from each
// SIGCHLD that a child's change caused.
pub spec fn JobControl.signals_to(self, pid: Pid) -> [Signal] {
  signals_in(@tables.notices, u32(pid))
}

// Whether a call orphaned a group, and left it with a member that was stopped.
pub spec fn JobControl.has_stranded(self, before: JobControl, group: GroupId) -> Bool {
  before.recount_outside_parents(group) > 0
    and @recount_outside_parents(group) == 0
    and any member: Pid {
      @stored_group(member) == group
        and @state(member) != :exited
        and before.state(member) == :stopped
    }
}

// Whether a call gave one hangup and then one continue to each living member of the groups that it
// stranded, and of the one that lost its terminal, if any. It signaled nobody else.
pub spec fn JobControl.has_hung_up_just_the_stranded(
  self,
  before: JobControl,
  lost_terminal: GroupId,
) -> Bool {
  every pid: Pid {
    group = @stored_group(pid)
    if @state(pid) != :exited and (group == lost_terminal or @has_stranded(before, group)) {
      @signals_to(pid) == before.signals_to(pid) + [Signal.hangup, :resume]
        and @state(pid) == :running
    } else {
      @signals_to(pid) == before.signals_to(pid)
        and (@state(pid) == before.state(pid) or @state(pid) == :exited)
    }
  }
}

// Whether a call gave no signal but this one, at most once each, to a group's living members, and
// neither signaled, stopped nor resumed anyone else.
pub spec fn JobControl.has_signaled_only(
  self,
  before: JobControl,
  group: GroupId,
  signal: Signal,
) -> Bool {
  every pid: Pid {
    if @state(pid) != :exited and @stored_group(pid) == group {
      @signals_to(pid) == before.signals_to(pid)
        or @signals_to(pid) == before.signals_to(pid) + [signal]
    } else {
      @signals_to(pid) == before.signals_to(pid) and @state(pid) == before.state(pid)
    }
  }
}

// Whether a process is running, leaves SIGTTIN to stop it, and is in a group that isn't orphaned.
pub spec fn JobControl.stops_for_reading(self, pid: Pid) -> Bool {
  @state(pid) == :running
    and @tables.entries.get(u32(pid))?.process.actions.background_read == :stop
    and @recount_outside_parents(@stored_group(pid)) > 0
}

// The session that has a terminal, or 0 if none does.
pub spec fn JobControl.owner(self, id: TerminalId) -> SessionId {
  @tables.terminals.get(u32(id))?.session else no_session
}

// A terminal's foreground group, or 0 if it has none.
pub spec fn JobControl.foreground(self, id: TerminalId) -> GroupId {
  @tables.terminals.get(u32(id))?.foreground else no_group
}

// The group that has the foreground in the session that a process leads, or else 0.
pub spec fn JobControl.foreground_under(self, leader: Pid) -> GroupId {
  @tables.foreground_of(leader.own_session())
}

// Whether tcsetpgrp's rules let a process give a group the foreground at once.
pub spec fn JobControl.may_set_foreground(
  self,
  caller: Pid,
  id: TerminalId,
  group: GroupId,
) -> Bool {
  @may_change_settings(caller, id) and @group_session(group) == @owner(id)
}

// Whether tcsetattr's rules let a process change a terminal at once.
pub spec fn JobControl.may_change_settings(self, caller: Pid, id: TerminalId) -> Bool {
  action = @tables.entries.get(u32(caller))?.process.actions.background_write
  @state(caller) == :running
    and @stored_session(caller) == @owner(id)
    and @owner(id) != no_session
    and (@stored_group(caller) == @foreground(id) or action == :ignore or action == :block)
}

// Whether every terminal but this one is just as it was.
pub spec fn JobControl.keeps_other_terminals(self, before: JobControl, id: TerminalId) -> Bool {
  every other: TerminalId {
    other == id
      or identical(@tables.terminals.get(u32(other)), before.tables.terminals.get(u32(other)))
  }
}

// Whether a call changed nothing but the terminals' input, and so signaled nobody.
pub spec fn JobControl.has_changed_only_input(self, before: JobControl) -> Bool {
  identical(@tables, Tables { ..before.tables, terminals: @tables.terminals })
    and @tables.terminals.size == before.tables.terminals.size
    and every id, was in before.tables.terminals {
      identical(@tables.terminals[id], Terminal { ..was, input: @tables.terminals[id].input })
    }
}

// Whether a process is running, in the session that has this terminal, and in its foreground group.
pub spec fn JobControl.is_foreground_reader(self, pid: Pid, id: TerminalId) -> Bool {
  process = @tables.entries.get(u32(pid))?.process else return false
  terminal = @tables.terminals.get(u32(id)) else return false
  process.state == :running
    and terminal.session == @stored_session(pid)
    and terminal.foreground == process.group
}

// What has been typed at a terminal and not yet read, oldest first.
pub spec fn JobControl.unread(self, id: TerminalId) -> [u8] {
  if @tables.terminals.get(u32(id)) is some(terminal) { terminal.input.contents() } else { [] }
}

// How many unread bytes a terminal can hold.
pub spec fn JobControl.input_capacity(self, id: TerminalId) -> Int {
  if @tables.terminals.get(u32(id)) is some(terminal) { terminal.input.capacity() } else { 0 }
}

// The change that a child's parent has yet to collect, if any.
pub spec fn JobControl.uncollected(self, child: Pid) -> ChildChange? {
  pending = @tables.changes.at(u32(child))
  if pending.parent == no_process { none } else { pending.change }
}

// When a parent was given its child's uncollected change, by a clock that only orders the changes.
pub spec fn JobControl.changed_at(self, child: Pid) -> Int {
  claim result < @clock()

  @tables.changes.at(u32(child)).time
}

pub spec fn JobControl.clock(self) -> Int { @tables.changes.now() }

// All the notices that have ever reported a change of this id, oldest first. Each notice is either
// in one of these lists or in signals_to.
pub spec fn JobControl.reports_of(self, child: Pid) -> [Notice] {
  reports_in(@tables.notices, u32(child))
}

pub spec fn sigchld_to(parent: Pid) -> Notice {
  Notice { process: parent, signal: :child_changed, change: :unchanged }
}

// Whether a call changed the state of a process that has a parent, or had it adopted with a change.
pub spec fn JobControl.has_news_of(self, before: JobControl, child: Pid) -> Bool {
  @stored_parent(child) != no_process
    and before.stored_group(child) != no_group
    and (@state(child) != before.state(child)
      or (@stored_parent(child) != before.stored_parent(child)
        and before.uncollected(child) is not none))
}

// Whether a call gave a parent one new change and one SIGCHLD for each child that it has news of,
// and none for any other. A stop names the signal that caused it.
pub spec fn JobControl.has_told_parents(self, before: JobControl) -> Bool {
  opaque

  every child: Pid {
    change = @uncollected(child)
    if @has_news_of(before, child) {
      @reports_of(child) == before.reports_of(child) + [sigchld_to(@stored_parent(child))]
        and @changed_at(child) >= before.clock()
        and if @state(child) == before.state(child) {
          change == before.uncollected(child)
        } else {
          match @state(child) {
            :exited => change is some(:exited(_))
            :stopped => change is some(:stopped(signal))
              and @signals_to(child) == before.signals_to(child) + [signal]
            :running => change == :continued
          }
        }
    } else {
      @reports_of(child) == before.reports_of(child)
        and (@stored_parent(child) == no_process or @keeps_change(before, child))
    }
  }
}

// Whether a child has the same uncollected change as before, in the same place in line.
pub spec fn JobControl.keeps_change(self, before: JobControl, child: Pid) -> Bool {
  @uncollected(child) == before.uncollected(child)
    and @changed_at(child) == before.changed_at(child)
}

// Whether a call sent SIGCHLD to each parent that can collect something which it couldn't before.
pub spec fn JobControl.has_woken_parents(self, before: JobControl) -> Bool {
  opaque

  every child: Pid {
    parent = @stored_parent(child)
    @uncollected(child) is none
      or (@uncollected(child) == before.uncollected(child)
        and parent == before.stored_parent(child))
      or @reports_of(child) == before.reports_of(child) + [sigchld_to(parent)]
  }
}

// Whether a process isn't a child's parent after a call, and got no SIGCHLD for it during the call.
pub spec fn JobControl.is_stranger_to(self, before: JobControl, pid: Pid, child: Pid) -> Bool {
  @stored_parent(child) != pid and every at, notice in @reports_of(child) {
    at < before.reports_of(child).size or notice.process != pid
  }
}

// Whether a call left each process, apart from the adopter, a stranger to those that weren't its
// children. One that the call forked is a new process, even if its id was used before.
pub spec fn JobControl.has_kept_strangers_apart(self, before: JobControl) -> Bool {
  opaque

  every child: Pid {
    every pid: Pid {
      if before.stored_group(child) != no_group
          and pid != no_process
          and pid != before.stored_parent(child)
          and pid != @adopter() {
        @is_stranger_to(before, pid, child)
      }
    }
  }
}

// Whether a call took this child's change and no other, and signaled, stopped and resumed nobody.
pub spec fn JobControl.has_taken_only(self, before: JobControl, child: Pid) -> Bool {
  @uncollected(child) is none and @tables.notices == before.tables.notices and every other: Pid {
    @state(other) == before.state(other) and (other == child or @keeps_change(before, other))
  }
}

// Whether a call changed nothing but where the next wait for a group starts its search.
pub spec fn JobControl.has_only_searched(self, before: JobControl) -> Bool {
  @tables.has_only_searched(before.tables)
}

// Whether a process is one of the unreaped children that a parent's wait is for.
pub spec fn JobControl.fits(self, child: Pid, parent: Pid, target: WaitTarget) -> Bool {
  @stored_parent(child) == parent and match target {
    :any_child => true
    :child(pid) => child == pid
    :group(group) => @stored_group(child) == group
  }
}

// Whether such a child has a change that the wait asks for.
pub spec fn JobControl.can_collect(
  self,
  child: Pid,
  parent: Pid,
  target: WaitTarget,
  options: WaitOptions,
) -> Bool {
  change = @uncollected(child) else return false
  @fits(child, parent, target) and match change {
    :exited(_) => true
    :stopped(_) => options.stops
    :continued => options.continues
  }
}

// Whether one child's change has to be collected before another's.
pub spec fn JobControl.comes_before(self, child: Pid, other: Pid) -> Bool {
  if @state(child) == @state(other) {
    @changed_at(child) < @changed_at(other)
  } else {
    @state(child) == :exited or @state(other) == :running
  }
}

// Whether a group has outside parents, and this process is each of them or else its child.
pub spec fn JobControl.depends_on(self, group: GroupId, pid: Pid) -> Bool {
  opaque

  @recount_outside_parents(group) > 0 and every member, entry in @tables.entries {
    if @is_looked_after(entry.process, group) { member == u32(pid) or entry.process.parent == pid }
  }
}

// Whether an exit hung up and resumed each stopped member of the groups that depended on it.
pub spec fn JobControl.has_rescued_dependents(self, before: JobControl, pid: Pid) -> Bool {
  opaque

  every member: Pid {
    if member != pid
        and before.state(member) == :stopped
        and before.depends_on(before.stored_group(member), pid) {
      @signals_to(member) == before.signals_to(member) + [Signal.hangup, :resume]
        and @state(member) == :running
    }
  }
}
