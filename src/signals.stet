// Stops and resumes processes, and tells the kernel which signals to deliver.

part of jobcontrol

// The signals that job control deals in.
pub table Signal   | posix_name: Str {
  hangup           | "SIGHUP"
  interrupt        | "SIGINT"
  quit             | "SIGQUIT"
  resume           | "SIGCONT"
  stop             | "SIGSTOP"
  suspend          | "SIGTSTP"
  background_read  | "SIGTTIN"
  background_write | "SIGTTOU"
  child_changed    | "SIGCHLD"
}

// What a signal did to a process's state, which the kernel's scheduler has to follow.
pub type Change = stopped | resumed | unchanged

// A signal that has reached a process. Running a handler is the kernel's job, and so is deciding
// whether the signal ends the process, in which case it calls exit.
pub data Notice { process: Pid, signal: Signal, change: Change }

// How a process takes a signal. While it blocks one, say :block, whatever it would do otherwise.
// The kernel then gets a notice to keep pending, and sends the signal again when it's unblocked.
pub type Action = stop | ignore | handle | block

// Whether a terminal sends no signal on behalf of a caller that takes it this way.
fn Action.is_ignored_or_blocked(self) -> Bool { self is :ignore | :block }

// How a process takes each of the three stop signals that it may refuse.
pub data Actions {
  suspend: Action = :stop,
  background_read: Action = :stop,
  background_write: Action = :stop,
}

// Chooses how the caller takes the stop signals. Its children inherit the choice.
pub fn JobControl.set_actions(edit self, caller: Pid, actions: Actions) fails Refusal {
  @tables.check_running(caller)
  @tables.entries[u32(caller)].process.actions = actions
}

// Signals one process. Whether the sender is allowed to is for the kernel to check.
pub fn JobControl.signal_process(edit self, pid: Pid, signal: Signal, notify: fn(Notice))
    fails Refusal {
  if not @tables.has_process(pid) { fail :no_such_process }
  @tables.send(pid, signal, notify)
}

// Signals every living member of a group, in no particular order.
pub fn JobControl.signal_group(edit self, group: GroupId, signal: Signal, notify: fn(Notice))
    fails Refusal {
  if not @tables.has_group(group) { fail :no_such_process }
  @tables.send_to_group(group, signal, notify)
}

fn Tables.send_to_group(edit self, group: GroupId, signal: Signal, notify: fn(Notice)) {
  proved require @can_signal() and @is_id(u32(group))
  claim @can_signal() and @has_reported(old self)
  claim every pid: u32 {
    @has_sent(old self, pid, signal, @group_of(pid) == u32(group))
  }

  proof start_walk(@members, u32(group))
  var member = @read_group(group).first_member
  while member != no_process {
    invariant @can_signal() and (member == no_process or @group_of(u32(member)) == u32(group))
    invariant every pid: u32 {
      @has_sent(old self, pid, signal, @members.is_before(pid, u32(group), u32(member)))
    }

    // The parent of each member that has changed so far has been told.
    invariant @has_reported(old self)
    decreases @members.at(u32(member)).rank

    spec before = self
    @send(member, signal, notify)
    proof join_reports(old self, before, self)
    member = @read_process(member).next_member
  }
}

// Signals a process, and tells its parent if that stops or resumes it.
fn Tables.send(edit self, pid: Pid, signal: Signal, notify: fn(Notice)) {
  proved require @can_signal() and @group_of(u32(pid)) != 0
  claim @can_signal() and @has_reported(old self)
  claim every other: u32 { @has_sent(old self, other, signal, other == u32(pid)) }

  match @deliver(pid, signal, no_process, notify) {
    :stopped => @tell_parent(pid, :stopped(signal), notify)
    :resumed => @tell_parent(pid, :continued, notify)
    :unchanged => {}
  }
}

// This is the only function that calls notify. proved.stet shows that the proofs' list has just
// what the kernel is given. That list also notes which child a SIGCHLD is about, if any.
fn Tables.deliver(edit self, pid: Pid, signal: Signal, about: Pid, notify: fn(Notice)) -> Change {
  proved require @can_signal() and @is_id(u32(pid))
  claim @can_signal()
  claim if about == no_process {
    every other: u32 { @has_sent(old self, other, signal, other == u32(pid)) }
  }

  claim if about != no_process and signal == :child_changed { @keeps_stops_and_signals(old self) }
  claim if about == no_process { @has_delivered(old self, u32(pid), signal, result) }
  claim if about == no_process or signal == :child_changed {
    every child: u32 {
      is_added = about != no_process and child == u32(about) and @living.has(u32(pid))
      earlier = reports_in(old @notices, child)
      reports_in(@notices, child) == if is_added { earlier + [sigchld_to(pid)] } else { earlier }
    }
  }

  claim after Tables.apply_signal returned some(notice) { Tables.record(_, notice, _) called }

  notice = @apply_signal(pid, signal) else return :unchanged
  notify(notice)
  @record(notice, about)
  notice.change
}

fn Tables.record(edit self, _notice: Notice, _about: Pid) {
  claim every pid: u32 {
    is_added = _about == no_process and pid == u32(_notice.process)
    earlier = signals_in(old @notices, pid)
    signals_in(@notices, pid) == if is_added { earlier + [_notice.signal] } else { earlier }
  }

  claim every child: u32 {
    is_added = _about != no_process and child == u32(_about)
    earlier = reports_in(old @notices, child)
    reports_in(@notices, child) == if is_added { earlier + [_notice] } else { earlier }
  }

  @notices = proof_only(@notices + [Sent { notice: _notice, about: _about }])
}

fn Tables.apply_signal(edit self, pid: Pid, signal: Signal) -> Notice? {
  proved require @can_signal() and @is_id(u32(pid))
  claim @can_signal() and @has_applied(old self, pid, signal, result)

  Process { state, actions, group, .. } = @entries[u32(pid)].process
  is_orphaned = @entries[u32(group)].group.outside_parents == 0
  change = try effect(signal, state, actions, is_orphaned)

  // The group's count of stopped members can't go out of range.
  proof {
    bounds(@stopped, u32(pid), u32(group))
    if state == :running { has_room(@stopped, u32(pid), 0, u32(group)) }
  }

  match change {
    :stopped => {
      @entries[u32(pid)].process.state = :stopped
      @entries[u32(group)].group.stopped_members += 1
      @stopped = proof_only(@stopped.with_item(u32(pid), u32(group)))
    }
    :resumed => {
      @entries[u32(pid)].process.state = :running
      @entries[u32(group)].group.stopped_members -= 1
      @stopped = proof_only(@stopped.with_item(u32(pid), 0))
    }
    :unchanged => {}
  }

  Notice { process: pid, signal, change }
}

// What a signal does to a process, or none if it's discarded.
fn effect(signal: Signal, state: State, actions: Actions, is_orphaned: Bool) -> Change? {
  // Only SIGSTOP stops a process that nobody is left to resume, and SIGCONT always resumes one.
  claim if is_orphaned and result == :stopped { signal == :stop }
  claim (result == :resumed) == (signal == :resume and state == :stopped)

  if state == :exited { return none }
  action = match signal {
    :hangup | :interrupt | :quit | :child_changed => return :unchanged
    :resume => return if state == :stopped { :resumed } else { :unchanged }
    :stop => return if state == :running { :stopped } else { none }
    :suspend => actions.suspend
    :background_read => actions.background_read
    :background_write => actions.background_write
  }

  match action {
    // A terminal doesn't stop an orphaned group, since nobody would resume it.
    :stop => if state == :running and not is_orphaned { :stopped } else { none }
    :ignore => none
    :handle | :block => :unchanged
  }
}

// A new program has none of the old one's handlers, but ignores and blocks what that did.
fn Actions.after_exec(self) -> Actions {
  Actions {
    suspend: @suspend.after_exec(),
    background_read: @background_read.after_exec(),
    background_write: @background_write.after_exec(),
  }
}

fn Action.after_exec(self) -> Action {
  if self == :handle { :stop } else { self }
}
