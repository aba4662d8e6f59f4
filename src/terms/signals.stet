// The claims' terms for the notices that the kernel has been given.

part of jobcontrol

// The signals in all the notices that an id has ever been given, oldest first, apart from each
// SIGCHLD that a child's change caused.
pub spec fn JobControl.signals_to(self, pid: Pid) -> [Signal] {
  signals_in(@tables.notices, u32(pid))
}

// All the notices that have ever reported a change of this id, oldest first. Each notice is either
// in one of these lists or in signals_to.
pub spec fn JobControl.reports_of(self, child: Pid) -> [Notice] {
  reports_in(@tables.notices, u32(child))
}

pub spec fn sigchld_to(parent: Pid) -> Notice {
  Notice { process: parent, signal: :child_changed, change: :unchanged }
}

// Whether a call gave no signal but this one, at most once each, to a group's living members, and
// neither signaled, stopped nor resumed anyone else.
pub spec fn JobControl.has_signaled_only(
  self,
  before: JobControl,
  group: GroupId,
  signal: Signal,
) -> Bool {
  every pid: Pid {
    if @state(pid) != :exited and @stored_group(pid) == group {
      @signals_to(pid) == before.signals_to(pid)
        or @signals_to(pid) == before.signals_to(pid) + [signal]
    } else {
      @signals_to(pid) == before.signals_to(pid) and @state(pid) == before.state(pid)
    }
  }
}
