// The proof that a wait collects the right change.

part of jobcontrol

// Whether a process is one of the children that a parent's wait is for.
spec fn Tables.fits(self, child: u32, parent: Pid, target: WaitTarget) -> Bool {
  @parent_of(child) == u32(parent) and match target {
    :any_child => true
    :child(pid) => child == u32(pid)
    :group(group) => @group_of(child) == u32(group)
  }
}
