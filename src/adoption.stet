// Gives the children of a process that exits to the adopter, if there is one.
//
// An adopter is never an outside parent to those children, so adoption changes no group's count.

part of jobcontrol

// Names the process that adopts children from now on, as init does, in place of any earlier one. It
// has to be alive and have no parent. When it exits, there's none until another is named.
pub fn JobControl.set_adopter(edit self, pid: Pid) fails Refusal {
  if not @tables.is_alive(pid) { fail :no_such_process }
  if @tables.read_process(pid).parent != no_process { fail :has_parent }
  @tables.adopter = pid
}

// An exit does this after its hangups, so that the adopter only hears of each child's last change.
fn Tables.hand_over_children(edit self, parent: Pid, notify: fn(Notice)) {
  var child = @read_process(parent).first_child
  while child != no_process {
    decreases @children.at(u32(child)).rank

    @hand_over(child, notify)
    child = @read_process(parent).first_child
  }
}

fn Tables.hand_over(edit self, child: Pid, notify: fn(Notice)) {
  uncollected = @changes.get(child)
  @changes.discard(child)
  @remove_child(child)
  if @adopter == no_process { return }

  @add_child(@adopter, child)
  @mark_adopted(child)
  if uncollected is some(change) { @tell_parent(child, change, notify) }
}

fn Tables.mark_adopted(edit self, child: Pid) { @entries[u32(child)].process.is_adopted = true }
