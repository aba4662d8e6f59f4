// Process groups, and the sessions that hold them.

part of jobcontrol

// A group lasts as long as it has a member, and stays in the session where it began.
type Group {
  session: SessionId = no_session,
  first_member: Pid = no_process,
  outside_parents: u32 = 0,
  stopped_members: u32 = 0,
}

fn Group.exists(self) -> Bool { @session != no_session }

// A session lasts as long as it has a group, but only has a terminal while its leader is alive.
type Session { group_count: u32 = 0, terminal: TerminalId? = none }

fn Session.exists(self) -> Bool { @group_count > 0 }

pub data GroupInfo {
  session: SessionId,
  // How many living members have a parent in another group of this session, and aren't adopted.
  outside_parents: Int,
  stopped_members: Int,
}

// Whether nobody is placed to resume this group if it stops.
pub fn GroupInfo.is_orphaned(self) -> Bool { @outside_parents == 0 }

// Describes a group, or returns none if there's no such group.
pub fn JobControl.group(self, id: GroupId) -> GroupInfo? {
  // The stored counts match a full recount.
  claim if result is some(info) {
    info.outside_parents == @recount_outside_parents(id)
      and info.stopped_members == @recount_stopped(id)
  }

  if not @tables.has_group(id) { return none }
  Group { session, outside_parents, stopped_members, .. } = @tables.entries[u32(id)].group
  GroupInfo { session, outside_parents, stopped_members }
}

// Visits each member that hasn't been reaped, in no particular order.
pub fn JobControl.each_member(self, group: GroupId, visit: fn(Pid)) {
  if not @tables.has_group(group) { return }
  var member = @tables.read_group(group).first_member
  while member != no_process {
    invariant member == no_process or @tables.group_of(u32(member)) == u32(group)
    decreases @tables.members.at(u32(member)).rank

    visit(member)
    member = @tables.read_process(member).next_member
  }
}

// Moves the caller, or one of its children, to a group in the same session, as setpgid does. If the
// group is target.own_group() and doesn't exist, this starts it. A target of 0 means the caller,
// and a group of 0 means the one with the moved process's id. A move can orphan a group, just as an
// exit can.
pub fn JobControl.set_group(edit self, caller: Pid, target: Pid, group: GroupId, notify: fn(Notice))
    fails Refusal {
  spec moved = if target == no_process { caller } else { target }
  spec joined = if group == no_group { moved.own_group() } else { group }

  // The process ends up in the group that was asked for, and that's in the session it was already
  // in.
  claim if succeeds {
    @stored_group(moved) == joined and @stored_session(moved) == (old self).stored_session(moved)
  }

  claim @has_moved_only(old self, moved)

  // A process that doesn't lead a session can always start a group, or join one in its session.
  claim if caller == moved and (old self).state(caller) == :running {
    session = (old self).stored_session(caller)
    group_session = (old self).group_session(joined)
    succeeds
      == (session != caller.own_session()
        and (session == group_session
          or (group_session == no_session and joined == caller.own_group())))
  }

  claim if succeeds { @has_hung_up_just_the_stranded(old self, no_group) }

  pid = if target == no_process { caller } else { target }
  to = if group == no_group { pid.own_group() } else { group }
  @tables.check_move(caller, pid, to)
  if @tables.read_process(pid).group == to {
    proof hangups_in_public(self, self, no_group)

    return
  }

  @tables.move(pid, to, @tables.session_of(pid), notify)
  proof moved_only(old self, self, pid)
}

// Makes the caller the leader of a new session and a new group, as setsid does.
pub fn JobControl.start_session(edit self, caller: Pid, notify: fn(Notice)) fails Refusal {
  // The caller ends up in a session that nobody was in before.
  claim if succeeds {
    @stored_group(caller) == caller.own_group()
      and @stored_session(caller) == caller.own_session()
      and every pid: Pid { (old self).stored_session(pid) != caller.own_session() }
  }

  claim @has_moved_only(old self, caller)
  claim succeeds
    == ((old self).state(caller) == :running
      and (old self).group_session(caller.own_group()) == no_session)
  claim if succeeds { @has_hung_up_just_the_stranded(old self, no_group) }

  @tables.check_running(caller)
  proof all_have_sessions(@tables)

  // Even if the caller has left that group, its other members would be carried to the new session.
  if @tables.has_group(caller.own_group()) { fail :leads_group }
  @tables.move(caller, caller.own_group(), caller.own_session(), notify)
  proof {
    hangups_in_public(old self, self, no_group)
    moved_only(old self, self, caller)
  }
}

fn Tables.check_move(self, caller: Pid, target: Pid, group: GroupId) fails Refusal {
  proved require @can_signal()
    and (@group_of(u32(caller)) != 0) == (@sessions.at(@group_of(u32(caller))) != 0)
  claim if succeeds { @group_of(u32(target)) != 0 }
  claim if caller == target and @living.has(u32(caller)) and @stopped.at(u32(caller)) == 0 {
    session = @sessions.at(@group_of(u32(caller)))
    succeeds
      == (session != u32(caller)
        and (@sessions.at(u32(group)) == session
          or (@sessions.at(u32(group)) == 0 and u32(group) == u32(caller))))
  }

  claim if succeeds and @group_of(u32(target)) != u32(group) {
    @may_move(u32(target), u32(group), @sessions.at(@group_of(u32(target))))
  }

  @check_running(caller)
  if not @has_process(target) { fail :no_such_process }
  session = @session_of(caller)

  if target != caller {
    if @entries[u32(target)].process.parent != caller { fail :not_a_child }
    if @session_of(target) != session { fail :other_session }
    if @entries[u32(target)].process.has_execed { fail :already_execed }
  }

  if session == target.own_session() { fail :leads_session }
  if @has_group(group) {
    if @entries[u32(group)].group.session != session { fail :other_session }
  } else if group != target.own_group() {
    fail :no_such_group
  }
}

// Moves a process to another group, which starts in the given session if it doesn't exist.
fn Tables.move(edit self, pid: Pid, to: GroupId, session: SessionId, notify: fn(Notice)) {
  proved require @is_valid() and @may_move(u32(pid), u32(to), u32(session))
  claim @is_valid() and @keeps_terminals(old self)
  claim every other: u32 {
    @group_of(other) == if other == u32(pid) { u32(to) } else { (old self).group_of(other) }
  }

  claim @sessions.at(u32(to)) == u32(session)
  claim every group: u32 {
    group == u32(to)
      or @sessions.at(group) == (old @sessions).at(group)
      or (@sessions.at(group) == 0 and @members.at(group).first == 0)
  }

  claim @has_hung_up_and_reported(old self, 0)

  Process { state, group: from, .. } = @read_process(pid)
  @change_group(pid, to, session)
  spec moved = self
  if state != :exited {
    @count_move(pid, from, to, notify)
    proof join_steps(old self, moved, self, 0)
  }

  @close_group_if_empty(from)
}

fn Tables.change_group(edit self, pid: Pid, to: GroupId, session: SessionId) {
  proved require @is_valid() and @may_move(u32(pid), u32(to), u32(session))
  claim @is_valid_until_closed(u32((old self).group_of(u32(pid))))
  claim every number: u32 { @is_free_if_unused(number) }
  claim @has_hung_up_and_reported(old self, 0)
  claim @stops_are_counted() and @is_counted_before_move(u32(pid), (old self).group_of(u32(pid)))
  claim every other: u32 {
    @group_of(other) == if other == u32(pid) { u32(to) } else { (old self).group_of(other) }
  }

  claim every group: u32 {
    @sessions.at(group) == if group == u32(to) { u32(session) } else { (old @sessions).at(group) }
  }

  Process { state, group: from, .. } = @read_process(pid)
  proof has_a_session(self, u32(pid))
  if not @has_group(to) {
    proof counts_nobody(self, u32(to))
    @open_group(to, session)
  }

  // Its parent's waits for the new group mustn't skip a change that it brings there.
  @rewind_bookmark(pid, to)
  @remove_member(pid)
  @add_member(pid, to)
  if state == :stopped { @move_stop(pid, from, to) }
  proof {
    move_keeps_rules(old self, self, u32(pid), u32(to), u32(session))
    quiet_step(old self, self)
  }
}

fn Tables.move_stop(edit self, _pid: Pid, from: GroupId, to: GroupId) {
  proved require @mirrors_models()
    and @is_id(u32(_pid))
    and @is_id(u32(from))
    and @is_id(u32(to))
    and @stopped.at(u32(_pid)) == u32(from)
    and from != to
  claim @mirrors_models() and @stopped == (old @stopped).with_item(u32(_pid), u32(to))

  proof has_room(@stopped, u32(_pid), 0, u32(to))
  @entries[u32(from)].group.stopped_members -= 1
  @entries[u32(to)].group.stopped_members += 1
  @stopped = proof_only(@stopped.with_item(u32(_pid), u32(to)))
}

fn Tables.has_group(self, id: GroupId) -> Bool {
  proved require @mirrors_models()
  claim result == (@sessions.at(u32(id)) != 0)
  claim if result { @is_id(u32(id)) }

  0 < u32(id) < @entries.size and @entries[u32(id)].group.exists()
}

// A process doesn't store its session, so it can't disagree with its group.
fn Tables.session_of(self, pid: Pid) -> SessionId {
  proved require @mirrors_models() and @is_id(u32(pid))
  claim u32(result) == @sessions.at(@group_of(u32(pid))) and u32(result) < @entries.size

  @read_group(@read_process(pid).group).session
}

fn Tables.open_group(edit self, id: GroupId, session: SessionId) {
  proved require @mirrors_models() and @is_id(u32(id)) and @is_id(u32(session))
  proved require @sessions.at(u32(id)) == 0 and @is_blank_group(u32(id))
  claim @mirrors_models() and @sessions == (old @sessions).with_item(u32(id), u32(session))

  @entries[u32(id)].group = Group { session }
  proof has_room(@sessions, u32(id), 0, u32(session))
  @entries[u32(session)].session.group_count += 1
  @sessions = proof_only(@sessions.with_item(u32(id), u32(session)))
}

fn Tables.close_group_if_empty(edit self, id: GroupId) {
  proved require id != no_group and @is_valid_until_closed(u32(id))
  proved require @stops_are_counted() and @parents_are_counted()
  claim @is_valid_until_closed(0) and @parents_are_counted() and @keeps_terminals(old self)
  claim every number: u32 {
    @is_free_if_unused(number) or not (old self).is_free_if_unused(number)
  }

  claim every number: u32 {
    @is_free(number)
      == if number == u32(id) or number == (old @sessions).at(u32(id)) {
        @is_unused(number)
      } else {
        (old self).is_free(number)
      }
  }

  claim @sessions
    == if @members.at(u32(id)).first == 0 {
      (old @sessions).with_item(u32(id), 0)
    } else {
      old @sessions
    }

  Group { first_member, session, .. } = @read_group(id)
  if first_member != no_process { return }
  proof counts_nobody(self, u32(id))

  @leave_foreground(id)
  spec left = self
  @forget_group(id)
  spec closed = self
  proof close_keeps_rules(left, self, u32(id))
  @release_if_unused(u32(id))
  spec released = self
  proof release_keeps_rules(closed, self, u32(id))
  if u32(session) != u32(id) {
    @release_if_unused(u32(session))
    proof release_keeps_rules(released, self, u32(session))
  }
}

fn Tables.forget_group(edit self, id: GroupId) {
  proved require @mirrors_models()
    and @sessions.at(u32(id)) != 0
    and @is_id(u32(id))
    and @is_blank_group(u32(id))
  claim @mirrors_models() and @sessions == (old @sessions).with_item(u32(id), 0)

  session = @entries[u32(id)].group.session
  @entries[u32(session)].session.group_count -= 1
  @entries[u32(id)].group = Group {}
  @sessions = proof_only(@sessions.with_item(u32(id), 0))
}

fn Tables.add_member(edit self, pid: Pid, group: GroupId) {
  proved require @mirrors_models() and @is_id(u32(pid)) and @is_id(u32(group))
  proved require @group_of(u32(pid)) == 0 and not @has_passed(u32(pid), u32(group))
  claim @mirrors_models() and @members == (old @members).with_first(u32(group), u32(pid))

  proof neighbors(@members, u32(group))

  next = replace(edit @entries[u32(group)].group.first_member, pid)
  if next != no_process { @entries[u32(next)].process.previous_member = pid }

  edit process = @entries[u32(pid)].process
  process.group = group
  process.next_member = next
  process.previous_member = no_process
  @members = proof_only(@members.with_first(u32(group), u32(pid)))
}

fn Tables.remove_member(edit self, pid: Pid) {
  proved require @mirrors_models() and @group_of(u32(pid)) != 0
  claim @mirrors_models() and @members == (old @members).without(u32(pid))

  proof neighbors(@members, u32(pid))

  Process { group, previous_member: previous, next_member: next, .. } = @entries[u32(pid)].process
  if next != no_process { @entries[u32(next)].process.previous_member = previous }
  if previous == no_process {
    @entries[u32(group)].group.first_member = next
  } else {
    @entries[u32(previous)].process.next_member = next
  }

  @entries[u32(pid)].process.group = no_group
  @members = proof_only(@members.without(u32(pid)))
}
