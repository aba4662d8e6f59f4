// Keeps each group's count of outside parents. A group whose count is 0 is orphaned, and is hung up
// at the moment that its count falls to 0 if it has a stopped member.
//
// A fork and a reap change no count: a new child is in its parent's group, and a process that has
// exited isn't counted. An exit or a move only changes the process's links to its parent and to its
// children, so those are all that it visits.

part of jobcontrol

// Whether a parent in the first group is an outside parent to a child in the second. A missing
// parent is in no_group, whose session matches no other.
fn Tables.looks_after(self, parent_group: GroupId, child_group: GroupId) -> Bool {
  parent_group != child_group and @group_at(parent_group).session == @group_at(child_group).session
}

fn Tables.parent_group(self, pid: Pid) -> GroupId { @process_at(@process_at(pid).parent).group }

// Updates the counts for a process that has just exited, and still has its children.
fn Tables.count_exit(edit self, pid: Pid, notify: fn(Notice)) {
  proved require @mirrors_models() and @living_are_members() and @has_process(pid)
  claim @mirrors_models()

  group = @read_process(pid).group
  if @looks_after(@parent_group(pid), group) { @lose_outside_parent(group, notify) }

  proof start_walk(@children, u32(pid))
  var child = @read_process(pid).first_child
  while child != no_process {
    invariant @mirrors_models()
    invariant child == no_process or @children.at(u32(child)).list == u32(pid)
    decreases @children.at(u32(child)).rank

    proof walk(@children, u32(child))
    Process { state, group: child_group, next_sibling, .. } = @read_process(child)
    if state != :exited and @looks_after(group, child_group) {
      @lose_outside_parent(child_group, notify)
    }

    child = next_sibling
  }
}

// Updates the counts for a living process that has just moved.
//
// The order matters. Each group gets all its gains before any of its losses, so a count only falls
// to 0 if the move as a whole orphans that group. The children can only add to the group that their
// parent left, and only take from the others.
fn Tables.count_move(edit self, pid: Pid, from: GroupId, to: GroupId, notify: fn(Notice)) {
  proved require @mirrors_models()
    and @living_are_members()
    and @has_process(pid)
    and from != no_group
    and to != no_group
  claim @mirrors_models()

  parent_group = @parent_group(pid)
  if @looks_after(parent_group, to) { @gain_outside_parent(to) }

  proof start_walk(@children, u32(pid))
  var child = @read_process(pid).first_child
  while child != no_process {
    invariant @mirrors_models()
    invariant child == no_process or @children.at(u32(child)).list == u32(pid)
    decreases @children.at(u32(child)).rank

    proof walk(@children, u32(child))
    Process { state, group, next_sibling, .. } = @read_process(child)
    child = next_sibling
    if state == :exited { continue }

    was_counted = @looks_after(from, group)
    is_counted = @looks_after(to, group)
    if is_counted and not was_counted { @gain_outside_parent(group) }
    if was_counted and not is_counted { @lose_outside_parent(group, notify) }
  }

  if @looks_after(parent_group, from) { @lose_outside_parent(from, notify) }
}

fn Tables.gain_outside_parent(edit self, group: GroupId) {
  proved require @mirrors_models() and group != no_group
  claim @mirrors_models()

  @group_at(group).outside_parents += 1
}

fn Tables.lose_outside_parent(edit self, id: GroupId, notify: fn(Notice)) {
  proved require @mirrors_models() and id != no_group
  claim @mirrors_models()

  @uncount_outside_parent(id)
  Group { outside_parents, stopped_members, .. } = @read_group(id)
  if outside_parents == 0 and stopped_members > 0 { @hang_up_group(id, notify) }
}

fn Tables.uncount_outside_parent(edit self, group: GroupId) {
  proved require @mirrors_models() and group != no_group
  claim @mirrors_models()

  @group_at(group).outside_parents -= 1
}

// Every member has its hangup before any of them runs again.
fn Tables.hang_up_group(edit self, group: GroupId, notify: fn(Notice)) {
  proved require @mirrors_models() and group != no_group
  claim @mirrors_models()

  @send_to_group(group, :hangup, notify)
  @send_to_group(group, :resume, notify)
}
