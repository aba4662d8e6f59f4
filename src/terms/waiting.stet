// The claims' terms for children's changes, telling parents of them, and collecting them.

part of jobcontrol

// The change that a child's parent has yet to collect, if any.
pub spec fn JobControl.uncollected(self, child: Pid) -> ChildChange? {
  pending = @tables.changes.at(u32(child))
  if pending.parent == no_process { none } else { pending.change }
}

// When a parent was given its child's uncollected change, by a clock that only orders the changes.
pub spec fn JobControl.changed_at(self, child: Pid) -> Int {
  claim result < @clock()

  @tables.changes.at(u32(child)).time
}

pub spec fn JobControl.clock(self) -> Int { @tables.changes.now() }

// Whether a child has the same uncollected change as before, in the same place in line.
pub spec fn JobControl.keeps_change(self, before: JobControl, child: Pid) -> Bool {
  @uncollected(child) == before.uncollected(child)
    and @changed_at(child) == before.changed_at(child)
}

// Whether a call changed the state of a process that has a parent, or had it adopted with a change.
pub spec fn JobControl.has_news_of(self, before: JobControl, child: Pid) -> Bool {
  @stored_parent(child) != no_process
    and before.stored_group(child) != no_group
    and (@state(child) != before.state(child)
      or (@stored_parent(child) != before.stored_parent(child)
        and before.uncollected(child) is not none))
}

// Whether a call gave a parent one new change and one SIGCHLD for each child that it has news of,
// and none for any other. A stop names the signal that caused it.
pub spec fn JobControl.has_told_parents(self, before: JobControl) -> Bool {
  opaque

  every child: Pid {
    change = @uncollected(child)
    if @has_news_of(before, child) {
      @reports_of(child) == before.reports_of(child) + [sigchld_to(@stored_parent(child))]
        and @changed_at(child) >= before.clock()
        and if @state(child) == before.state(child) {
          change == before.uncollected(child)
        } else {
          match @state(child) {
            :exited => change is some(:exited(_))
            :stopped => change is some(:stopped(signal))
              and @signals_to(child) == before.signals_to(child) + [signal]
            :running => change == :continued
          }
        }
    } else {
      @reports_of(child) == before.reports_of(child)
        and (@stored_parent(child) == no_process or @keeps_change(before, child))
    }
  }
}

// Whether a call sent SIGCHLD to each parent that can collect something which it couldn't before.
pub spec fn JobControl.has_woken_parents(self, before: JobControl) -> Bool {
  opaque

  every child: Pid {
    parent = @stored_parent(child)
    @uncollected(child) is none
      or (@uncollected(child) == before.uncollected(child)
        and parent == before.stored_parent(child))
      or @reports_of(child) == before.reports_of(child) + [sigchld_to(parent)]
  }
}

// Whether a process isn't a child's parent after a call, and got no SIGCHLD for it during the call.
pub spec fn JobControl.is_stranger_to(self, before: JobControl, pid: Pid, child: Pid) -> Bool {
  @stored_parent(child) != pid and every at, notice in @reports_of(child) {
    at < before.reports_of(child).size or notice.process != pid
  }
}

// Whether a call left each process, apart from the adopter, a stranger to those that weren't its
// children. One that the call forked is a new process, even if its id was used before.
pub spec fn JobControl.has_kept_strangers_apart(self, before: JobControl) -> Bool {
  opaque

  every child: Pid {
    every pid: Pid {
      if before.stored_group(child) != no_group
          and pid != no_process
          and pid != before.stored_parent(child)
          and pid != @adopter() {
        @is_stranger_to(before, pid, child)
      }
    }
  }
}

// Whether a process is one of the unreaped children that a parent's wait is for.
pub spec fn JobControl.fits(self, child: Pid, parent: Pid, target: WaitTarget) -> Bool {
  @stored_parent(child) == parent and match target {
    :any_child => true
    :child(pid) => child == pid
    :group(group) => @stored_group(child) == group
  }
}

// Whether such a child has a change that the wait asks for.
pub spec fn JobControl.can_collect(
  self,
  child: Pid,
  parent: Pid,
  target: WaitTarget,
  options: WaitOptions,
) -> Bool {
  change = @uncollected(child) else return false
  @fits(child, parent, target) and match change {
    :exited(_) => true
    :stopped(_) => options.stops
    :continued => options.continues
  }
}

// Whether one child's change has to be collected before another's.
pub spec fn JobControl.comes_before(self, child: Pid, other: Pid) -> Bool {
  if @state(child) == @state(other) {
    @changed_at(child) < @changed_at(other)
  } else {
    @state(child) == :exited or @state(other) == :running
  }
}

// Whether a call took this child's change and no other, and signaled, stopped and resumed nobody.
pub spec fn JobControl.has_taken_only(self, before: JobControl, child: Pid) -> Bool {
  @uncollected(child) is none and @tables.notices == before.tables.notices and every other: Pid {
    @state(other) == before.state(other) and (other == child or @keeps_change(before, other))
  }
}

// Whether a call changed nothing but where the next wait for a group starts its search.
pub spec fn JobControl.has_only_searched(self, before: JobControl) -> Bool {
  @tables.has_only_searched(before.tables)
}
