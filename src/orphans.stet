// Keeps each group's count of outside parents. A group whose count is 0 is orphaned, and is hung up
// at the moment that its count falls to 0 if it has a stopped member.
//
// A fork and a reap change no count: a new child is in its parent's group, and a process that has
// exited isn't counted. An exit or a move only changes the process's links to its parent and to its
// children, so those are all that it visits. Giving up a child only changes that one link.

part of jobcontrol

// Whether a process counts as having an outside parent, if its parent is in this group. A missing
// parent is in no_group, whose session matches no other.
fn Tables.has_outside_parent(self, process: Process, parent_group: GroupId) -> Bool {
  proved require @mirrors_models()
    and u32(parent_group) < @entries.size
    and u32(process.group) < @entries.size
  proved require process.state == :exited or process.group != no_group
  claim result
    == (process.state != :exited
      and not process.is_adopted
      and @counted_in(u32(process.group), u32(parent_group)) != 0)

  process.state != :exited
    and not process.is_adopted
    and parent_group != process.group
    and @read_group(parent_group).session == @read_group(process.group).session
}

fn Tables.parent_group(self, pid: Pid) -> GroupId {
  proved require @mirrors_models() and @is_id(u32(pid))
  claim u32(result) == @group_of(@parent_of(u32(pid)))

  @read_process(@read_process(pid).parent).group
}

// Updates the counts for a process that has just exited, and still has its children.
fn Tables.count_exit(edit self, pid: Pid, notify: fn(Notice)) {
  proved require @can_signal() and @is_counted_before_exit(u32(pid))
  claim @can_signal() and @has_hung_up_and_reported(old self, 0)
  claim every group: u32 {
    group == 0 or @looked_after.count(group) <= (old @looked_after).count(group)
  }

  claim every other: u32 {
    @looked_after.at(other)
      == if other == u32(pid) or @parent_of(other) == u32(pid) {
        0
      } else {
        (old @looked_after).at(other)
      }
  }

  // The counts still have the process as alive.
  alive = Process { ..@read_process(pid), state: :running }
  if @has_outside_parent(alive, @parent_group(pid)) {
    @lose_outside_parent(pid, alive.group, notify)
  }

  proof before_any_child(old self, self, pid)

  proof start_walk(@children, u32(pid))
  var child = @read_process(pid).first_child
  while child != no_process {
    invariant @can_signal() and (child == no_process or @parent_of(u32(child)) == u32(pid))

    // Each group that has been stranded so far has been hung up once.
    invariant @has_counted_exit_up_to(old self, pid, child)
      and @has_hung_up_and_reported(old self, 0)
    decreases @children.at(u32(child)).rank

    spec before = self
    proof before_child_is_uncounted(old self, self, pid, child)
    process = @read_process(child)
    if @has_outside_parent(process, alive.group) {
      @lose_outside_parent(child, process.group, notify)
    }

    proof after_child_is_uncounted(old self, before, self, pid, child)
    child = process.next_sibling
  }

  proof after_exit_is_counted(old self, self, pid)
}

// Updates the counts for a living process that has just moved.
//
// The order matters. Each group gets all its gains before any of its losses, so a count only falls
// to 0 if the move as a whole orphans that group. The children can only add to the group that their
// parent left, and only take from the others.
fn Tables.count_move(edit self, pid: Pid, from: GroupId, to: GroupId, notify: fn(Notice)) {
  proved require @can_signal() and @has_just_moved(pid, from, to)
  claim @can_signal() and @parents_are_counted() and @has_hung_up_and_reported(old self, 0)

  had_outside_parent = @count_own_move(pid, from, to)
  proof start_walk(@children, u32(pid))
  var child = @read_process(pid).first_child
  while child != no_process {
    invariant @can_signal() and (child == no_process or @parent_of(u32(child)) == u32(pid))

    // The earlier children are recounted, and each group that this stranded has been hung up once.
    invariant @has_counted_move_up_to(old self, pid, to, child)
      and @has_hung_up_and_reported(old self, 0)
    decreases @children.at(u32(child)).rank

    spec before = self
    proof {
      before_child_is_recounted(old self, self, pid, from, to, child)
    }

    @recount_child(child, from, to, notify)
    proof after_child_is_recounted(old self, before, self, pid, from, to, child)
    child = @read_process(child).next_sibling
  }

  spec before = self
  proof after_all_children(old self, self, pid, from, to)
  if had_outside_parent { @lose_outside_parent(no_process, from, notify) }
  proof after_move_is_counted(old self, before, self, pid, from, to)
}

// Counts a process in its new group, and returns whether its old one still has to lose it.
fn Tables.count_own_move(edit self, pid: Pid, from: GroupId, to: GroupId) -> Bool {
  proved require @can_signal() and @has_just_moved(pid, from, to)
  claim @can_signal() and @has_hung_up_and_reported(old self, 0)
  claim @has_counted_move_up_to(old self, pid, to, Pid(u32(@children.at(u32(pid)).first)))
  claim result == ((old @looked_after).at(u32(pid)) != 0)

  process = @read_process(pid)
  parent_group = @parent_group(pid)
  was_counted = @has_outside_parent(Process { ..process, group: from }, parent_group)
  is_counted = @has_outside_parent(Process { ..process, group: to }, parent_group)
  @set_count_aside(pid)
  proof has_room(@looked_after, u32(pid), 0, u32(to))
  if is_counted { @gain_outside_parent(pid, to) }
  proof {
    quiet_step(old self, self)
    start_walk(@children, u32(pid))
  }

  was_counted
}

fn Tables.recount_child(edit self, child: Pid, from: GroupId, to: GroupId, notify: fn(Notice)) {
  proved require @has_room_for(u32(child), u32(to))
  proved require @can_signal() and @is_id(u32(child)) and @is_id(u32(from)) and @is_id(u32(to))
  proved require (not @can_be_looked_after(u32(child)) and @looked_after.at(u32(child)) == 0)
    or (@can_be_looked_after(u32(child))
      and @looked_after.at(u32(child)) == @counted_in(@group_of(u32(child)), u32(from)))
  claim @can_signal() and @has_hung_up_and_reported(old self, 0)
  claim @has_recounted(old self, u32(child), u32(to))

  process = @read_process(child)
  group = process.group
  was_counted = @has_outside_parent(process, from)
  is_counted = @has_outside_parent(process, to)
  if was_counted and not is_counted {
    @lose_outside_parent(child, group, notify)
  } else {
    if is_counted and not was_counted { @gain_outside_parent(child, group) }
    proof quiet_step(old self, self)
  }
}

// A process that moves is briefly counted in two groups, so the model keeps its old place under
// no_process.
fn Tables.set_count_aside(edit self, _pid: Pid) {
  proved require @mirrors_models() and @is_id(u32(_pid)) and @looked_after.at(0) == 0
  claim @mirrors_models()
  claim @looked_after
    == (old @looked_after).with_item(0, (old @looked_after).at(u32(_pid))).with_item(u32(_pid), 0)

  @looked_after =
    proof_only(@looked_after.with_item(0, @looked_after.at(u32(_pid))).with_item(u32(_pid), 0))
}

fn Tables.gain_outside_parent(edit self, _member: Pid, group: GroupId) {
  proved require @looked_after.count(u32(group)) < @entries.size - 1
  proved require @mirrors_models()
    and @is_id(u32(_member))
    and @is_id(u32(group))
    and @looked_after.at(u32(_member)) == 0
  claim @mirrors_models()
    and @looked_after == (old @looked_after).with_item(u32(_member), u32(group))

  @entries[u32(group)].group.outside_parents += 1
  @looked_after = proof_only(@looked_after.with_item(u32(_member), u32(group)))
}

fn Tables.lose_outside_parent(edit self, member: Pid, id: GroupId, notify: fn(Notice)) {
  proved require @can_signal()
    and @is_id(u32(id))
    and u32(member) < @entries.size
    and @looked_after.at(u32(member)) == u32(id)
  claim @can_signal() and @looked_after == (old @looked_after).with_item(u32(member), 0)
  claim @has_hung_up_and_reported(old self, 0)

  @uncount_outside_parent(member, id)
  spec uncounted = self
  Group { outside_parents, stopped_members, .. } = @read_group(id)
  if outside_parents == 0 and stopped_members > 0 { @hang_up_group(id, notify) }
  proof lost_parent(old self, uncounted, self, u32(member), u32(id))
}

fn Tables.uncount_outside_parent(edit self, _member: Pid, group: GroupId) {
  proved require @mirrors_models()
    and @is_id(u32(group))
    and u32(_member) < @entries.size
    and @looked_after.at(u32(_member)) == u32(group)
  claim @mirrors_models() and @looked_after == (old @looked_after).with_item(u32(_member), 0)

  @entries[u32(group)].group.outside_parents -= 1
  @looked_after = proof_only(@looked_after.with_item(u32(_member), 0))
}

// Every member has its hangup before any of them runs again.
fn Tables.hang_up_group(edit self, group: GroupId, notify: fn(Notice)) {
  proved require @can_signal() and @is_id(u32(group))
  claim @can_signal() and @has_hung_up_and_reported(old self, u32(group))

  @send_to_group(group, :hangup, notify)
  @send_to_group(group, :resume, notify)
}
