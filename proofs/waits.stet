// The proof that a wait collects the right change.

part of jobcontrol

// Whether a process is one of the children that a parent's wait is for.
spec fn Tables.fits(self, child: u32, parent: Pid, target: WaitTarget) -> Bool {
  @parent_of(child) == u32(parent) and match target {
    :any_child => true
    :child(pid) => child == u32(pid)
    :group(group) => @group_of(child) == u32(group)
  }
}

spec fn Tables.can_search(self, parent: Pid, target: WaitTarget) -> Bool {
  @mirrors_models()
    and @changes_are_true()
    and @is_id(u32(parent))
    and target != :group(no_group)
    and if target is :child(pid) { @parent_of(u32(pid)) == u32(parent) }
}

// Whether a child fits, and has a change of this kind.
spec fn Tables.offers(self, child: u32, parent: Pid, target: WaitTarget, kind: Int) -> Bool {
  @fits(child, parent, target) and @changes.at(child).is_in(parent, kind)
}

spec fn Tables.is_no_newer(self, child: Pid, other: u32) -> Bool {
  child != no_process and @changes.at(u32(child)).time <= @changes.at(other).time
}

// Whether this is the oldest change of its kind, among the children that fit.
spec fn Tables.is_oldest(self, found: Collected, parent: Pid, target: WaitTarget) -> Bool {
  kind = found.change.kind()
  @offers(u32(found.child), parent, target, kind)
    and @changes.at(u32(found.child)).change == found.change
    and every other: u32 {
      if @offers(other, parent, target, kind) { @is_no_newer(found.child, other) }
    }
}

// Whether a wait has nothing to collect among the kinds that come before this one.
spec fn Tables.has_none_below(
  self,
  limit: Int,
  parent: Pid,
  target: WaitTarget,
  options: WaitOptions,
) -> Bool {
  every child: u32 {
    kind = @changes.at(child).change.kind()
    not (kind < limit and options.asks_for(kind) and @offers(child, parent, target, kind))
  }
}
