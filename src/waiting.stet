// Tells a parent that its child has changed, and lets it collect the change.

part of jobcontrol

// The children that a wait is for.
pub type WaitTarget = any_child | child(Pid) | group(GroupId)

// The changes that a wait asks for besides exits, as WUNTRACED and WCONTINUED do.
pub data WaitOptions { stops: Bool = false, continues: Bool = false }

fn WaitOptions.asks_for(self, kind: Kind) -> Bool {
  kind == exit_kind or (kind == stop_kind and @stops) or (kind == continue_kind and @continues)
}

pub data Collected { child: Pid, change: ChildChange }

// Collects one change, as waitpid does with WNOHANG, or returns none if there's nothing yet. Exits
// come first, then stops, then continues, and the oldest first within each. Collecting an exit
// reaps the child.
//
// After none, repeat it at the caller's next SIGCHLD, or when one of its children is moved, reaped
// or given up. If the caller is stopped, put that off, and repeat it when the caller resumes,
// whether or not anything came meanwhile.
pub fn JobControl.wait(
  edit self,
  caller: Pid,
  target: WaitTarget,
  options: WaitOptions = WaitOptions {},
) -> Collected? fails Refusal {
  spec before = old self
  spec is_running = before.state(caller) == :running

  claim succeeds == (is_running and any child: Pid { before.fits(child, caller, target) })
  claim if fails and is_running { fails :no_such_child }
  claim if succeeds and result is none {
    @has_only_searched(before)
      and every child: Pid { not before.can_collect(child, caller, target, options) }
  }

  // It collects the first of the changes that were asked for.
  claim if succeeds and result is some(found) {
    before.can_collect(found.child, caller, target, options)
      and before.uncollected(found.child) == found.change
      and every other: Pid {
        not (before.can_collect(other, caller, target, options)
          and before.comes_before(other, found.child))
      }
  }

  // A parent only hears of its own child, and only what's still true. Just an exit reaps the child,
  // so that can't be collected twice.
  claim if succeeds and result is some(Collected { child, change }) {
    before.stored_parent(child) == caller and match change {
      :exited(_) => before.state(child) == :exited and @stored_group(child) == no_group
      :stopped(_) => @state(child) == :stopped and @has_moved_only(before, no_process)
      :continued => @state(child) == :running and @has_moved_only(before, no_process)
    }
  }

  // An exit can always be collected, until its child is reaped.
  claim every child: Pid {
    if is_running and before.fits(child, caller, target) and before.state(child) == :exited {
      succeeds and result is some(found) and found.change is :exited(_)
    }
  }

  claim @has_taken_only(
    old self,
    if succeeds and result is some(found) { found.child } else { no_process },
  )
  claim @has_moved_only(
    old self,
    if succeeds and result is some(found) { found.child } else { no_process },
  )

  @tables.check_running(caller)
  if not @tables.search_for_child(caller, target) { fail :no_such_child }

  found = try @tables.search_for_change(caller, target, options)
  if found.change is :exited(_) { @reap(found.child) } else { @tables.drop_change(found.child) }
  found
}

// Returns whether any child fits. Like the two searches below, it can move a bookmark.
fn Tables.search_for_child(edit self, parent: Pid, target: WaitTarget) -> Bool {
  proved require @is_valid() and @is_id(u32(parent))
  claim result == any child: u32 { (old self).fits(child, parent, target) }
  claim @mirrors_models() and (result or identical(self, old self))

  match target {
    :any_child => @read_process(parent).first_child != no_process
    :child(child) => @is_child_of(child, parent)
    :group(group) => @search_children(parent, group)
  }
}

fn Tables.search_for_change(
  edit self,
  parent: Pid,
  target: WaitTarget,
  options: WaitOptions,
) -> Collected? {
  proved require @can_search(parent, target)
  claim @can_search(parent, target) and @has_only_searched(old self)
  claim if result is some(found) {
    @is_oldest(found, parent, target)
      and options.asks_for(found.change.kind())
      and @has_none_below(found.change.kind(), parent, target, options)
  } else {
    @has_none_below(kind_count, parent, target, options)
  }

  for kind in 0..kind_count {
    invariant @has_none_below(kind, parent, target, options)

    if options.asks_for(kind) and @search_for_oldest(parent, target, kind) is some(found) {
      return found
    }
  }

  none
}

fn Tables.search_for_oldest(edit self, parent: Pid, target: WaitTarget, kind: Kind) -> Collected? {
  proved require @can_search(parent, target)
  claim @can_search(parent, target) and @has_only_searched(old self)
  claim if result is some(found) {
    @is_oldest(found, parent, target) and found.change.kind() == kind
  } else {
    every other: u32 { not @offers(other, parent, target, kind) }
  }

  child = match target {
    :any_child => @changes.oldest(parent, kind)
    :child(pid) => pid
    :group(group) => @search_queue(parent, kind, group)
  }

  change = try @changes.get(child)
  if change.kind() == kind { Collected { child, change } } else { none }
}

// Gives a child's parent a change to collect, in place of any earlier one, and a SIGCHLD. A parent
// that's in the middle of its own exit gets no signal.
fn Tables.tell_parent(edit self, child: Pid, change: ChildChange, notify: fn(Notice)) {
  proved require @can_signal() and @is_id(u32(child))
  claim @can_signal() and @keeps_stops_and_signals(old self)
  claim @has_posted_only(old self, u32(child), change)

  parent = @read_process(child).parent
  if parent == no_process { return }
  @drop_change(child)
  @changes.post(child, parent, change)
  _ = @deliver(parent, :child_changed, about: child, notify)
}
