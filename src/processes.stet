// The life of a process, from fork to reap, and the links between parents and children.

part of jobcontrol

// A process that has exited keeps its id and its place in its group until it's reaped. That lets
// the rest of a pipeline join the group of a first command that has already finished.
pub type State = running | stopped | exited

type Process {
  state: State = :exited,
  has_execed: Bool = false,
  is_adopted: Bool = false,
  actions: Actions = Actions {},
  group: GroupId = no_group,
  parent: Pid = no_process,
  first_child: Pid = no_process,
  // While this id is free, next_sibling links the queue of free ids.
  next_sibling: Pid = no_process,
  previous_sibling: Pid = no_process,
  next_member: Pid = no_process,
  previous_member: Pid = no_process,
}

fn Process.exists(self) -> Bool { @group != no_group }

pub data ProcessInfo {
  parent: Pid?,
  group: GroupId,
  session: SessionId,
  terminal: TerminalId?,
  state: State,
  actions: Actions,
}

// Describes a process, or returns none if there's no such process.
pub fn JobControl.process(self, pid: Pid) -> ProcessInfo? {
  if not @tables.has_process(pid) { return none }
  process = @tables.entries[u32(pid)].process
  session = @tables.session_of(pid)

  ProcessInfo {
    parent: if process.parent == no_process { none } else { process.parent },
    group: process.group,
    session,
    terminal: @tables.entries[u32(session)].session.terminal,
    state: process.state,
    actions: process.actions,
  }
}

// Visits each child that hasn't been reaped, in no particular order.
pub fn JobControl.each_child(self, parent: Pid, visit: fn(Pid)) {
  if not @tables.has_process(parent) { return }
  var child = @tables.read_process(parent).first_child
  while child != no_process {
    invariant child == no_process or @tables.parent_of(u32(child)) == u32(parent)
    decreases @tables.children.at(u32(child)).rank

    visit(child)
    child = @tables.read_process(child).next_sibling
  }
}

// Starts a process that has no parent, and leads a new session, as a kernel does for a login.
pub fn JobControl.spawn(edit self) -> Pid fails Refusal {
  claim fails == (old self).is_full()
  claim if succeeds {
    not (old self).is_in_use(result)
      and @has_moved_only(old self, result)
      and @stored_parent(result) == no_process
      and @stored_group(result) == result.own_group()
      and @stored_session(result) == result.own_session()
  }

  pid = @tables.take_id()
  proof free_means_not_in_use(old self, pid)
  proof counts_nobody(old @tables, u32(pid))
  @tables.start_process(pid, Actions {})
  @tables.open_group(pid.own_group(), pid.own_session())
  @tables.add_member(pid, pid.own_group())
  proof birth_keeps_rules(old @tables, @tables, u32(pid), 0)
  pid
}

// Starts a child in its parent's group.
pub fn JobControl.fork(edit self, parent: Pid) -> Pid fails Refusal {
  claim fails == ((old self).state(parent) != :running or (old self).is_full())
  claim if succeeds {
    not (old self).is_in_use(result)
      and @has_moved_only(old self, result)
      and @stored_parent(result) == parent
      and not @is_adopted(result)
      and @stored_group(result) == @stored_group(parent)
  }

  @tables.check_running(parent)
  proof has_a_session(@tables, u32(parent))
  Process { actions, group, .. } = @tables.read_process(parent)
  child = @tables.take_id()
  proof free_means_not_in_use(old self, child)
  @tables.start_process(child, actions)
  @tables.add_child(parent, child)
  @tables.add_member(child, group)
  proof birth_keeps_rules(old @tables, @tables, u32(child), u32(parent))

  // An importer has no saved proofs, and its search runs out without this step.
  proof birth_keeps_parents(old self, self, child)
  child
}

// Records that a process has started a new program, after which its parent can't move it. Its
// handlers are gone, so the stop signals that it handled now stop it.
pub fn JobControl.exec(edit self, caller: Pid) fails Refusal {
  @tables.check_running(caller)
  edit process = @tables.entries[u32(caller)].process
  process.has_execed = true
  process.actions = process.actions.after_exec()
}

// Ends a process, which may be running or stopped, and lets its parent collect the status. Its
// children go to the adopter, or else have no parent. Each group that this orphans is hung up if it
// has a stopped member. If it led a session, that loses its terminal, and the foreground group is
// hung up too.
pub fn JobControl.exit(edit self, pid: Pid, notify: fn(Notice), status: u32 = 0) fails Refusal {
  spec lost_terminal = (old self).foreground_under(pid)

  claim fails == ((old self).state(pid) == :exited)
  claim every other: Pid {
    (@state(other) == :exited) == (other == pid or (old self).state(other) == :exited)
  }

  claim if succeeds and @stored_parent(pid) != no_process { @uncollected(pid) == :exited(status) }
  claim @adopter() == if (old self).adopter() == pid { no_process } else { (old self).adopter() }

  // Only a session's leader takes the terminal with it.
  claim every id: TerminalId {
    was = (old self).owner(id)
    @owner(id) == if was == pid.own_session() { no_session } else { was }
  }

  claim if succeeds {
    @state(pid) == :exited and @has_hung_up_just_the_stranded(old self, lost_terminal)
  }

  // Adoption never spares a stopped job its hangup, whoever the adopter is.
  claim if succeeds { @has_rescued_dependents(old self, pid) }

  if not @tables.is_alive(pid) { fail :no_such_process }
  @tables.mark_exited(pid)
  spec exited = @tables
  proof quiet_step(exited, exited)

  // This comes first, and resumes the foreground group. So if the exit also orphans that group, it
  // has no stopped members by then, and isn't hung up a second time.
  session = @tables.session_of(pid)
  if session == pid.own_session() { @tables.release_terminal(session, notify) }
  spec released = @tables
  proof same_start(old @tables, exited, released, u32(lost_terminal))
  @tables.count_exit(pid, notify)
  spec counted = @tables
  if @tables.adopter == pid { @tables.adopter = no_process }
  @tables.hand_over_children(pid, notify)
  spec handed = @tables
  @tables.tell_parent(pid, :exited(status), notify)
  proof {
    handover_keeps_rules(old @tables, @tables, u32(pid), is_exit: true)
    join_steps(old @tables, released, counted, u32(lost_terminal))
    parents_are_alive(old @tables)
    exit_is_reported(old @tables, counted, handed, @tables, u32(pid), status)
    hangups_in_public(old self, self, lost_terminal)
    exit_in_public(old self, self, u32(pid), status)
    exit_rescues_dependents(old self, self, pid, lost_terminal)
  }
}

// Forgets a process that has exited. If its parent hasn't collected the exit, it never will. The
// kernel has to call this for a process that has no parent.
pub fn JobControl.reap(edit self, pid: Pid) fails Refusal {
  claim @has_moved_only(old self, pid)
  claim if succeeds {
    @stored_group(pid) == no_group and @has_taken_only(old self, pid)
  }

  if not @tables.has_process(pid) { fail :no_such_process }
  Process { state, group, .. } = @tables.read_process(pid)
  if state != :exited { fail :not_exited }

  @tables.drop_change(pid)
  @tables.remove_child(pid)
  @tables.remove_member(pid)
  proof reap_keeps_rules(old @tables, @tables, u32(pid))
  @tables.close_group_if_empty(group)

  // A leader's number is freed when its group closes, and mustn't be freed twice.
  if group != pid.own_group() {
    spec closed = @tables
    @tables.release_if_unused(u32(pid))
    proof release_keeps_rules(closed, @tables, u32(pid))
  }

  prove every other: u32 {
    other == u32(pid) or @tables.group_of(other) == (old @tables).group_of(other)
  }

  proof moved_only(old self, self, pid)
}

fn Tables.has_process(self, pid: Pid) -> Bool {
  proved require @mirrors_models()
  claim result == (@group_of(u32(pid)) != 0)

  0 < u32(pid) < @entries.size and @entries[u32(pid)].process.exists()
}

fn Tables.is_alive(self, pid: Pid) -> Bool {
  proved require @can_signal()
  claim result == @living.has(u32(pid))

  @has_process(pid) and @entries[u32(pid)].process.state != :exited
}

fn Tables.is_child_of(self, pid: Pid, parent: Pid) -> Bool {
  proved require @mirrors_models()

  @has_process(pid) and @read_process(pid).parent == parent
}

// Only a running process can make a system call.
fn Tables.check_running(self, caller: Pid) fails Refusal {
  proved require @can_signal()
  claim succeeds == (@living.has(u32(caller)) and @stopped.at(u32(caller)) == 0)

  if not @has_process(caller) { fail :no_such_process }
  if @entries[u32(caller)].process.state != :running { fail :not_running }
}

// A free id has no group, parent or children, so its links are left for add_member and add_child.
fn Tables.start_process(edit self, pid: Pid, actions: Actions) {
  proved require @mirrors_models() and @is_id(u32(pid)) and not @is_free(u32(pid))
  proved require @stopped.at(u32(pid)) == 0
  proved require @group_of(u32(pid)) == 0
    and @parent_of(u32(pid)) == 0
    and @children.at(u32(pid)).first == 0
  claim @mirrors_models() and identical(@living, (old @living).with_key(u32(pid)))
  claim identical(@adopted, (old @adopted).without(u32(pid)))

  edit process = @entries[u32(pid)].process
  process.state = :running
  process.has_execed = false
  process.is_adopted = false
  process.actions = actions
  @living = proof_only(@living.with_key(u32(pid)))
  @adopted = proof_only(@adopted.without(u32(pid)))
}

fn Tables.mark_exited(edit self, pid: Pid) {
  proved require @can_signal() and @living.has(u32(pid))
  claim @can_signal() and identical(@living, (old @living).without(u32(pid)))
  claim @stopped == (old @stopped).with_item(u32(pid), 0)
  claim every session: SessionId { @foreground_of(session) == (old self).foreground_of(session) }

  Process { state, group, .. } = @entries[u32(pid)].process
  proof bounds(@stopped, u32(pid), u32(group))
  if state == :stopped { @entries[u32(group)].group.stopped_members -= 1 }
  @entries[u32(pid)].process.state = :exited
  @living = proof_only(@living.without(u32(pid)))
  @stopped = proof_only(@stopped.with_item(u32(pid), 0))
}

fn Tables.add_child(edit self, parent: Pid, child: Pid) {
  proved require @mirrors_models() and @is_id(u32(parent)) and @is_id(u32(child))
  proved require @parent_of(u32(child)) == 0 and not @is_free(u32(child))
  claim @mirrors_models() and @children == (old @children).with_first(u32(parent), u32(child))

  proof neighbors(@children, u32(parent))

  next = replace(edit @entries[u32(parent)].process.first_child, child)
  if next != no_process { @entries[u32(next)].process.previous_sibling = child }

  edit process = @entries[u32(child)].process
  process.parent = parent
  process.next_sibling = next
  process.previous_sibling = no_process
  @children = proof_only(@children.with_first(u32(parent), u32(child)))
}

fn Tables.remove_child(edit self, child: Pid) {
  proved require @mirrors_models() and @is_id(u32(child))
  claim @mirrors_models()
  claim @children
    == if (old self).parent_of(u32(child)) == 0 {
      old @children
    } else {
      (old @children).without(u32(child))
    }

  proof neighbors(@children, u32(child))

  Process { parent, previous_sibling: previous, next_sibling: next, .. } =
    @entries[u32(child)].process
  if parent == no_process { return }

  // This keeps the parent's waits for a group quick.
  @bookmark_next_child(parent, child, next)

  if next != no_process { @entries[u32(next)].process.previous_sibling = previous }
  if previous == no_process {
    @entries[u32(parent)].process.first_child = next
  } else {
    @entries[u32(previous)].process.next_sibling = next
  }

  @entries[u32(child)].process.parent = no_process
  @children = proof_only(@children.without(u32(child)))
}
