// A plain version of the package, written from the rules. It stores no links and no counts, and
// answers every question by searching all the processes.

import jobcontrol {
  Action, Actions, Change, GroupId, GroupInfo, Notice, Pid, ProcessInfo, Refusal, SessionId, Signal,
  State,
}

pub type Call =
  | spawn
  | fork(Pid)
  | exec(Pid)
  | exit(Pid)
  | reap(Pid)
  | set_group(Pid, Pid, GroupId)
  | start_session(Pid)
  | set_actions(Pid, Actions)
  | signal_process(Pid, Signal)
  | signal_group(GroupId, Signal)

pub data Process {
  pid: Pid,
  parent: Pid?,
  group: GroupId,
  session: SessionId,
  state: State = :running,
  has_execed: Bool = false,
  actions: Actions = Actions {},
}

pub data System { max_id: u32, processes: List<Process> = [], notices: List<Notice> = [] }

// Makes a call. The package may choose any unused id for a new process, so that's passed in.
pub fn System.call(edit self, call: Call, new_pid: Pid?) fails Refusal {
  looked_after = Set.of(@processes.map(p => p.group).filter(group => @recount(group) > 0))
  @apply(call, new_pid)

  for group in looked_after {
    if @recount(group) == 0 and @members(group).any(member => member.state == :stopped) {
      @signal_group(group, :hangup)
      @signal_group(group, :resume)
    }
  }
}

fn System.apply(edit self, call: Call, new_pid: Pid?) fails Refusal {
  match call {
    :spawn => {
      pid = @unused(new_pid)
      @processes.push(Process { pid, parent: none, group: group_of(pid), session: session_of(pid) })
    }
    :fork(parent) => {
      process = @caller(parent)
      @processes.push(Process { ..process, pid: @unused(new_pid), parent, has_execed: false })
    }
    :exec(pid) => {
      process = @caller(pid)
      actions = Actions {
        suspend: without_handler(process.actions.suspend),
        background_read: without_handler(process.actions.background_read),
        background_write: without_handler(process.actions.background_write),
      }

      @put(Process { ..process, has_execed: true, actions })
    }
    :exit(pid) => @exit(pid)
    :reap(pid) => {
      if @find(pid).state != :exited { fail :not_exited }
      @processes.retain(process => process.pid != pid)
    }
    :set_group(caller, target, group) => @set_group(@caller(caller), @find(target), group)
    :start_session(pid) => {
      process = @caller(pid)
      if @group(group_of(pid)) is not none { fail :leads_group }
      @put(Process { ..process, group: group_of(pid), session: session_of(pid) })
    }
    :set_actions(pid, actions) => @put(Process { ..@caller(pid), actions })
    :signal_process(pid, signal) => @signal(@find(pid), signal)
    :signal_group(group, signal) => {
      if @group(group) is none { fail :no_such_process }
      @signal_group(group, signal)
    }
  }
}

fn without_handler(action: Action) -> Action {
  if action == :ignore { :ignore } else { :stop }
}

fn System.signal_group(edit self, group: GroupId, signal: Signal) {
  for member in @members(group) { @signal(member, signal) }
}

fn System.signal(edit self, process: Process, signal: Signal) {
  action: Action = match signal {
    :stop => :stop
    :suspend => process.actions.suspend
    :background_read => process.actions.background_read
    :background_write => process.actions.background_write
    else => :handle
  }

  if process.state == :exited or action == :ignore { return }
  var change: Change = :unchanged
  if action == :stop {
    if process.state == :stopped or (signal != :stop and @recount(process.group) == 0) { return }
    @put(Process { ..process, state: :stopped })
    change = :stopped
  } else if signal == :resume and process.state == :stopped {
    @put(Process { ..process, state: :running })
    change = :resumed
  }

  @notices.push(Notice { process: process.pid, signal, change })
}

fn System.exit(edit self, pid: Pid) fails Refusal {
  process = @find(pid)
  if process.state == :exited { fail :no_such_process }
  @put(Process { ..process, state: :exited })
  for edit other in @processes {
    if other.parent == pid { other.parent = none }
  }
}

fn System.set_group(edit self, caller: Process, target: Process, group: GroupId) fails Refusal {
  is_child = target.parent == caller.pid
  if target.pid != caller.pid and not is_child { fail :not_a_child }
  if target.session != caller.session { fail :other_session }
  if is_child and target.has_execed { fail :already_execed }
  if target.session == session_of(target.pid) { fail :leads_session }
  if @members(group).any(member => member.session != target.session) { fail :other_session }
  if @members(group).is_empty() and group != group_of(target.pid) { fail :no_such_group }
  @put(Process { ..target, group })
}

pub fn System.process(self, pid: Pid) -> ProcessInfo? {
  Process { parent, group, session, state, actions, .. } =
    try @processes.first_where(p => p.pid == pid)
  ProcessInfo { parent, group, session, state, actions }
}

pub fn System.group(self, id: GroupId) -> GroupInfo? {
  members = @members(id)
  GroupInfo {
    session: (try members.first()).session,
    outside_parents: @recount(id),
    stopped_members: members.count(member => member.state == :stopped),
  }
}

pub fn System.members(self, group: GroupId) -> List<Process> {
  @processes.filter(process => process.group == group)
}

fn System.recount(self, group: GroupId) -> Int {
  @members(group).count(
    member => member.state != :exited
      and @processes.any(
        parent => member.parent == parent.pid
          and parent.group != group
          and parent.session == member.session
      )
  )
}

fn System.unused(self, choice: Pid?) -> Pid fails Refusal {
  var unused = List<Pid>()
  for number in 1..=@max_id {
    if not @processes.any(p => [u32(p.pid), u32(p.group), u32(p.session)].has(number)) {
      unused.push(Pid(number))
    }
  }

  if unused.is_empty() { fail :out_of_ids }
  pid = choice else panic("the package made no process, though an id is unused")
  if not unused.has(pid) { panic("the package chose an id that's in use") }
  pid
}

fn System.find(self, pid: Pid) -> Process fails Refusal {
  @processes.first_where(process => process.pid == pid) else fail :no_such_process
}

fn System.caller(self, pid: Pid) -> Process fails Refusal {
  process = @find(pid)
  if process.state != :running { fail :not_running }
  process
}

fn System.put(edit self, changed: Process) {
  for edit process in @processes {
    if process.pid == changed.pid { process = changed }
  }
}

fn group_of(leader: Pid) -> GroupId { GroupId(u32(leader)) }
fn session_of(leader: Pid) -> SessionId { SessionId(u32(leader)) }
