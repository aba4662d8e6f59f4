// Gives a child to the adopter, if there is one, when its parent exits or gives it up.
//
// An adopter is never an outside parent to those children, so adoption adds to no group's count.

part of jobcontrol

// Names the process that adopts children from now on, as init does, in place of any earlier one. It
// has to be alive and have no parent. When it exits, there's none until another is named.
pub fn JobControl.set_adopter(edit self, pid: Pid) fails Refusal {
  claim succeeds
    == ((old self).state(pid) != :exited and (old self).stored_parent(pid) == no_process)
  claim if succeeds { @adopter() == pid }

  if not @tables.is_alive(pid) { fail :no_such_process }
  if @tables.read_process(pid).parent != no_process { fail :has_parent }
  @tables.adopter = pid
}

// Gives one of the caller's unreaped children to the adopter, along with any uncollected change. If
// there's no adopter, the child has no parent, and its change is dropped. This can orphan the
// child's group, which is then hung up if it has a stopped member, just as after an exit.
pub fn JobControl.give_up_child(edit self, caller: Pid, child: Pid, notify: fn(Notice))
    fails Refusal {
  spec before = old self
  spec is_running = before.state(caller) == :running
  spec is_child = before.stored_parent(child) == caller

  claim succeeds == (is_running and is_child and before.adopter() != caller)
  claim if fails and is_running {
    if is_child { fails :is_adopter } else { fails :no_such_child }
  }

  // That child, and no other, goes to the adopter or else to nobody.
  claim every pid: Pid {
    if succeeds and pid == child {
      @stored_parent(pid) == @adopter()
        and if @adopter() == no_process { @uncollected(pid) is none } else { @is_adopted(pid) }
    } else {
      @stored_parent(pid) == before.stored_parent(pid)
        and @is_adopted(pid) == before.is_adopted(pid)
    }
  }

  claim if succeeds { @has_hung_up_just_the_stranded(before, no_group) }

  // The caller hears no more of the child, even if this call resumes it.
  claim if succeeds { @is_stranger_to(before, caller, child) }

  // If there's an adopter, the child's exit status isn't lost.
  claim if succeeds and @adopter() != no_process and before.state(child) == :exited {
    @can_collect(child, @adopter(), :any_child, WaitOptions {})
      and @uncollected(child) == before.uncollected(child)
  }

  // No job is left stopped by the loss of its last outside parent.
  claim every pid: Pid {
    group = @stored_group(pid)
    if @state(pid) == :stopped and before.recount_outside_parents(group) > 0 {
      @recount_outside_parents(group) > 0
    }
  }

  @tables.check_running(caller)
  if not @tables.is_child_of(child, caller) { fail :no_such_child }
  if caller == @tables.adopter { fail :is_adopter }
  @tables.give_up(child, notify)
  proof {
    hangups_in_public(old self, self, no_group)
    giving_up_in_public(old self, self, u32(child))
  }
}

fn Tables.give_up(edit self, child: Pid, notify: fn(Notice)) {
  proved require @may_give_up(u32(child))
  claim @is_valid() and @changes_are_true() and @has_sent_hangups(old self, 0)
  claim every other: u32 { @has_handed_over(old self, other, other == u32(child)) }
  claim @has_reported_handover(old self, u32(child))

  proof before_giving_up(self, u32(child))
  is_counted = @has_outside_parent(@read_process(child), @parent_group(child))
  @hand_over(child, is_counted, notify)
  proof {
    handover_keeps_changes_true(old self, self, u32(child))
    handover_keeps_rules(old self, self, u32(child), is_exit: false)
  }
}

// An exit does this after its hangups, so that the adopter only hears of each child's last change.
fn Tables.hand_over_children(edit self, parent: Pid, notify: fn(Notice)) {
  proved require @can_signal()
    and @is_id(u32(parent))
    and @has_valid_adopter()
    and @adopter != parent
  claim @can_signal() and @keeps_stops_and_signals(old self) and @looked_after == old @looked_after
  claim every other: u32 {
    @has_handed_over(old self, other, (old self).parent_of(other) == u32(parent))
  }

  claim @changes.now() >= (old @changes).now()
  claim every other: u32 {
    @has_passed_on_change(old self, other, (old self).parent_of(other) == u32(parent))
  }

  var child = @read_process(parent).first_child
  while child != no_process {
    invariant u32(child) == @children.at(u32(parent)).first
    invariant every other: u32 {
      is_done = (old self).parent_of(other) == u32(parent) and @parent_of(other) != u32(parent)
      @has_handed_over(old self, other, is_done) and @has_passed_on_change(old self, other, is_done)
    }

    invariant @changes.now() >= (old @changes).now()
    decreases @children.at(u32(child)).rank

    proof start_walk(@children, u32(parent))

    // count_exit has already taken all these children out of their groups' counts.
    @hand_over(child, is_counted: false, notify)
    child = @read_process(parent).first_child
  }

  proof start_walk(@children, u32(parent))
}

// Gives a child and its uncollected change to the adopter, if there is one. If its group still
// counts it as having an outside parent, the group loses that parent, and may be hung up.
fn Tables.hand_over(edit self, child: Pid, is_counted: Bool, notify: fn(Notice)) {
  spec parent = (old self).parent_of(u32(child))

  proved require @can_signal() and @has_valid_adopter()
  proved require @parent_of(u32(child)) != 0 and @parent_of(u32(child)) != u32(@adopter)
  proved require if is_counted {
    0 < @looked_after.at(u32(child)) and @looked_after.at(u32(child)) == @group_of(u32(child))
  }

  claim @can_signal() and @has_sent_hangups(old self, 0)
  claim every other: u32 { @has_handed_over(old self, other, other == u32(child)) }
  claim @has_reported_handover(old self, u32(child)) and @changes.now() >= (old @changes).now()
  claim if is_counted {
    @looked_after == (old @looked_after).with_item(u32(child), 0)
  } else {
    @looked_after == old @looked_after and @keeps_stops_and_signals(old self)
  }

  claim if (old @children).at(parent).first == u32(child) {
    @children.at(@children.at(parent).first).rank < (old @children).at(u32(child)).rank
  }

  uncollected = @changes.get(child)
  @change_parent(child)
  spec handed = self

  // The child has left its old parent by now, so that one never hears of a hangup's continue.
  if is_counted {
    @lose_outside_parent(child, @read_process(child).group, notify)
  }

  spec counted = self

  // If a hangup resumed the child, the adopter has been told of that newer change instead.
  if uncollected is some(change) and @changes.get(child) is none {
    @tell_parent(child, change, notify)
  }

  proof handover_hangs_up(old self, handed, counted, self)
}

// Makes a child the adopter's, or else nobody's. Its change is dropped, and nobody is told. It's
// inline since a call for each child slows an exit.
inline fn Tables.change_parent(edit self, child: Pid) {
  spec parent = (old self).parent_of(u32(child))

  proved require @mirrors_models() and @has_valid_adopter() and @stops_are_counted()
  proved require @parent_of(u32(child)) != 0 and @parent_of(u32(child)) != u32(@adopter)
  claim @mirrors_models() and @has_changed_parent(old self, u32(child))
  claim if (old @children).at(parent).first == u32(child) {
    @children.at(@children.at(parent).first).rank < (old @children).at(u32(child)).rank
  }

  proof neighbors(@children, u32(child))
  @drop_change(child)
  @remove_child(child)
  if @adopter == no_process { return }

  @add_child(@adopter, child)
  @mark_adopted(child)
}

fn Tables.mark_adopted(edit self, child: Pid) {
  proved require @mirrors_models() and @is_id(u32(child))
  claim @mirrors_models() and identical(@adopted, (old @adopted).with_key(u32(child)))

  @entries[u32(child)].process.is_adopted = true
  @adopted = proof_only(@adopted.with_key(u32(child)))
}
