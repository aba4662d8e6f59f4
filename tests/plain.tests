// A plain version of the package, written from the rules. It stores no links and no counts, and
// answers every question by searching all the processes.

import jobcontrol {
  Access, Action, Actions, Change, ChildChange, Collected, GroupId, GroupInfo, Notice, Pid,
  ProcessInfo, Refusal, SessionId, Signal, State, TerminalId, TerminalInfo, WaitOptions, WaitTarget,
}
import ./calls { Answer, Call }

pub data Terminal {
  session: SessionId? = none,
  foreground: GroupId? = none,
  stops_writers: Bool = false,
  input: List<u8> = [],
}

pub const input_capacity = 7

pub data Process {
  pid: Pid,
  parent: Pid?,
  group: GroupId,
  session: SessionId,
  state: State = :running,
  has_execed: Bool = false,
  is_adopted: Bool = false,
  actions: Actions = Actions {},
  change: ChildChange? = none,
  // The number of the call that gave its parent that change.
  changed_in: Int = 0,
}

pub data System {
  max_id: u32,
  terminals: List<Terminal>,
  processes: List<Process> = [],
  notices: List<Notice> = [],
  adopter: Pid? = none,
  call_count: Int = 0,
}

// Makes a call. The package may choose any unused id for a new process, and any of the children
// that tie in a wait, so its choice is passed in.
pub fn System.call(edit self, call: Call, choice: Pid?) -> Answer fails Refusal {
  @call_count += 1
  looked_after = @processes.map(p => p.group).filter(group => @recount(group) > 0)
  before = copy @processes
  answer = @apply(call, choice)

  // This is a set, since a group may have two reasons to be hung up.
  var hung_up = Set.of(
    looked_after.filter(
      group => @recount(group) == 0 and @members(group).any(member => member.state == :stopped)
    )
  )

  for at in 0..@terminals.size {
    Terminal { session, foreground, .. } = copy @terminals[at]
    if foreground is some(group) and @members(group).is_empty() { @terminals[at].foreground = none }
    if session is some(id) and @find(Pid(u32(id))).state == :exited {
      if foreground is some(group) { hung_up.add(group) }
      @terminals[at] = Terminal {}
    }
  }

  for group in hung_up {
    @signal_group(group, :hangup)
    @signal_group(group, :resume)
  }

  @tell_parents(before)
  answer
}

// Finds what's new by comparing each process with what it was, whatever the cause.
fn System.tell_parents(edit self, before: [Process]) {
  for was in before {
    child = @find(was.pid) catch _ { continue }
    parent = child.parent else continue
    if child.change is none or (child.state, child.parent) == (was.state, was.parent) { continue }
    @put(Process { ..child, changed_in: @call_count })
    @notices.push(Notice { process: parent, signal: :child_changed, change: :unchanged })
  }
}

fn System.apply(edit self, call: Call, choice: Pid?) -> Answer fails Refusal {
  match call {
    :spawn => {
      pid = @unused(choice)
      @processes.push(Process { pid, parent: none, group: group_of(pid), session: session_of(pid) })
    }
    :fork(parent) => {
      Process { group, session, actions, .. } = @caller(parent)
      @processes.push(Process { pid: @unused(choice), parent, group, session, actions })
    }
    :exec(pid) => {
      process = @caller(pid)
      actions = Actions {
        suspend: without_handler(process.actions.suspend),
        background_read: without_handler(process.actions.background_read),
        background_write: without_handler(process.actions.background_write),
      }

      @put(Process { ..process, has_execed: true, actions })
    }
    :exit(pid, status) => @exit(pid, status)
    :reap(pid) => {
      if @find(pid).state != :exited { fail :not_exited }
      @processes.retain(process => process.pid != pid)
    }
    :set_adopter(pid) => {
      if @find(pid).state == :exited { fail :no_such_process }
      if @find(pid).parent is not none { fail :has_parent }
      @adopter = pid
    }
    :give_up_child(caller, child) => @give_up_child(@caller(caller), child)
    :wait(pid, target, options) => return :collected(@wait(@caller(pid), target, options, choice))
    :set_group(pid, target, group) => {
      caller = @caller(pid)
      moved = if target == 0 { caller } else { @find(target) }
      @set_group(caller, moved, if group == 0 { group_of(moved.pid) } else { group })
    }
    :start_session(pid) => {
      process = @caller(pid)
      if @group(group_of(pid)) is not none { fail :leads_group }
      @put(Process { ..process, group: group_of(pid), session: session_of(pid) })
    }
    :set_actions(pid, actions) => @put(Process { ..@caller(pid), actions })
    :signal_process(pid, signal) => @signal(@find(pid), signal)
    :signal_group(group, signal) => {
      if @group(group) is none { fail :no_such_process }
      @signal_group(group, signal)
    }
    :acquire_terminal(pid, id) => @acquire_terminal(@caller(pid), id)
    :set_foreground(pid, id, group) => {
      user = @user(pid, id)
      if @members(group).is_empty() { fail :no_such_group }
      if @members(group).any(member => member.session != user.session) { fail :other_session }
      access = @request_change(user, id)
      if access == :granted { @terminals[u32(id)].foreground = group }
      return :access(access)
    }
    :request_write(pid, id) => {
      user = @user(pid, id)
      return :access(
        if @find_terminal(id).stops_writers { @request_change(user, id) } else { :granted }
      )
    }
    :request_change(pid, id) => return :access(@request_change(@user(pid, id), id))
    :set_stops_writers(pid, id, stops_writers) => {
      access = @request_change(@user(pid, id), id)
      if access == :granted { @terminals[u32(id)].stops_writers = stops_writers }
      return :access(access)
    }
    :press(id, key) => {
      signal = Signal.from_name(key.name) else panic("each key is named after its signal")
      if @find_terminal(id).foreground is some(group) { @signal_group(group, signal) }
      @terminals[u32(id)].input = []
    }
    :hang_up(id) => {
      terminal = @find_terminal(id)
      @terminals[u32(id)] = Terminal {}
      for signal in [Signal.hangup, Signal.resume] {
        for p in copy @processes {
          if terminal.foreground == p.group or terminal.session == session_of(p.pid) {
            @signal(p, signal)
          }
        }
      }
    }
    :type_in(id, bytes) => {
      terminal = @find_terminal(id)
      if terminal.session is none { fail :no_session }
      kept = bytes.first_items(input_capacity - terminal.input.size)
      @terminals[u32(id)].input.extend(kept)
      return :kept(kept.size)
    }
    :read(pid, id, size) => return @read(@user(pid, id), id, size)
    :discard_input(pid, id) => {
      access = @request_change(@user(pid, id), id)
      if access == :granted { @terminals[u32(id)].input = [] }
      return :access(access)
    }
  }

  :done
}

// The answer has the whole buffer, which starts as zeros.
fn System.read(edit self, user: Process, id: TerminalId, size: Size) -> Answer fails Refusal {
  var buffer = List.filled(size, u8(0)), count = 0
  if @find_terminal(id).foreground != user.group {
    if user.actions.background_read is :ignore | :block { fail :in_background }
    if @recount(user.group) == 0 { fail :in_background }
    @signal_group(user.group, :background_read)
    return :reading(:signaled, buffer)
  }

  edit input = @terminals[u32(id)].input
  while count < size and not input.is_empty() {
    buffer[count] = input.remove(0)
    count += 1
  }

  :reading(if count == 0 and size > 0 { :empty } else { :received(count) }, buffer)
}

fn System.acquire_terminal(edit self, caller: Process, id: TerminalId) fails Refusal {
  terminal = @find_terminal(id)
  if caller.session != session_of(caller.pid) { fail :not_session_leader }
  if terminal.session == caller.session { return }
  if @terminals.any(other => other.session == caller.session) { fail :has_terminal }
  if terminal.session is not none { fail :terminal_taken }
  @terminals[u32(id)] = Terminal { session: caller.session, foreground: caller.group }
}

fn System.request_change(edit self, user: Process, id: TerminalId) -> Access fails Refusal {
  if @find_terminal(id).foreground == user.group { return :granted }
  if user.actions.background_write is :ignore | :block { return :granted }
  if @recount(user.group) == 0 { fail :in_background }
  @signal_group(user.group, :background_write)
  :signaled
}

fn System.user(self, pid: Pid, id: TerminalId) -> Process fails Refusal {
  process = @caller(pid)
  if @find_terminal(id).session != process.session { fail :not_own_terminal }
  process
}

fn System.find_terminal(self, id: TerminalId) -> Terminal fails Refusal {
  @terminals.get(u32(id)) else fail :no_such_terminal
}

fn without_handler(action: Action) -> Action {
  if action is :ignore | :block { action } else { :stop }
}

fn System.signal_group(edit self, group: GroupId, signal: Signal) {
  for member in @members(group) { @signal(member, signal) }
}

fn System.signal(edit self, process: Process, signal: Signal) {
  action: Action = match signal {
    :stop => :stop
    :suspend => process.actions.suspend
    :background_read => process.actions.background_read
    :background_write => process.actions.background_write
    else => :handle
  }

  if process.state == :exited or action == :ignore { return }
  var change: Change = :unchanged
  if action == :stop {
    if process.state == :stopped or (signal != :stop and @recount(process.group) == 0) { return }
    @put(Process { ..process, state: :stopped, change: :stopped(signal) })
    change = :stopped
  } else if signal == :resume and process.state == :stopped {
    @put(Process { ..process, state: :running, change: :continued })
    change = :resumed
  }

  @notices.push(Notice { process: process.pid, signal, change })
}

fn System.exit(edit self, pid: Pid, status: u32) fails Refusal {
  process = @find(pid)
  if process.state == :exited { fail :no_such_process }
  @put(Process { ..process, state: :exited, change: :exited(status) })
  if @adopter == pid { @adopter = none }
  for edit other in @processes {
    if other.parent == pid {
      other = Process { ..other, parent: @adopter, is_adopted: true }
    }
  }
}

fn System.give_up_child(edit self, caller: Process, pid: Pid) fails Refusal {
  child =
    @processes.first_where(p => p.pid == pid and p.parent == caller.pid) else fail :no_such_child
  if @adopter == caller.pid { fail :is_adopter }
  change = if @adopter is none { none } else { child.change }
  @put(Process { ..child, parent: @adopter, is_adopted: true, change })
}

fn System.wait(
  edit self,
  caller: Process,
  target: WaitTarget,
  options: WaitOptions,
  choice: Pid?,
) -> Collected? fails Refusal {
  children = @processes.filter(
    p => p.parent == caller.pid
      and [WaitTarget.any_child, :child(p.pid), :group(p.group)].has(target)
  )

  if children.is_empty() { fail :no_such_child }
  first = try children.filter_map(child => child.priority(options)).min()
  child = children.first_where(p => p.pid == choice and p.priority(options) == first)
    else panic("the package didn't collect a change that comes first")
  change = try child.change
  @put(Process { ..child, change: none })
  if change is :exited(_) { @processes.retain(process => process.pid != child.pid) }
  Collected { child: child.pid, change }
}

// The lowest is collected first. It's none if there's no change that was asked for.
fn Process.priority(self, options: WaitOptions) -> (Int, Int)? {
  match try @change {
    :exited(_) => (1, @changed_in)
    :stopped(_) if options.stops => (2, @changed_in)
    :continued if options.continues => (3, @changed_in)
    else => none
  }
}

fn System.set_group(edit self, caller: Process, target: Process, group: GroupId) fails Refusal {
  is_child = target.parent == caller.pid
  if target.pid != caller.pid and not is_child { fail :not_a_child }
  if target.session != caller.session { fail :other_session }
  if is_child and target.has_execed { fail :already_execed }
  if target.session == session_of(target.pid) { fail :leads_session }
  if @members(group).any(member => member.session != target.session) { fail :other_session }
  if @members(group).is_empty() and group != group_of(target.pid) { fail :no_such_group }
  @put(Process { ..target, group })
}

pub fn System.process(self, pid: Pid) -> ProcessInfo? {
  Process { parent, group, session, state, actions, .. } =
    try @processes.first_where(p => p.pid == pid)
  terminal = @terminals.find_where(t => t.session == session).map(at => TerminalId(u32(at)))
  ProcessInfo { parent, group, session, terminal, state, actions }
}

pub fn System.terminal(self, id: TerminalId) -> TerminalInfo? {
  terminal = try @terminals.get(u32(id))
  TerminalInfo {
    session: terminal.session,
    foreground: terminal.foreground,
    stops_writers: terminal.stops_writers,
    unread_bytes: terminal.input.size,
  }
}

pub fn System.group(self, id: GroupId) -> GroupInfo? {
  members = @members(id)
  GroupInfo {
    session: (try members.first()).session,
    outside_parents: @recount(id),
    stopped_members: members.count(member => member.state == :stopped),
  }
}

pub fn System.members(self, group: GroupId) -> List<Process> {
  @processes.filter(process => process.group == group)
}

fn System.recount(self, group: GroupId) -> Int {
  @members(group).count(
    member => member.state != :exited
      and not member.is_adopted
      and @processes.any(
        parent => member.parent == parent.pid
          and parent.group != group
          and parent.session == member.session
      )
  )
}

fn System.unused(self, choice: Pid?) -> Pid fails Refusal {
  var unused = List<Pid>()
  for number in 1..=@max_id {
    if not @processes.any(p => [u32(p.pid), u32(p.group), u32(p.session)].has(number)) {
      unused.push(Pid(number))
    }
  }

  if unused.is_empty() { fail :out_of_ids }
  pid = choice else panic("the package made no process, though an id is unused")
  if not unused.has(pid) { panic("the package chose an id that's in use") }
  pid
}

fn System.find(self, pid: Pid) -> Process fails Refusal {
  @processes.first_where(process => process.pid == pid) else fail :no_such_process
}

fn System.caller(self, pid: Pid) -> Process fails Refusal {
  process = @find(pid)
  if process.state != :running { fail :not_running }
  process
}

fn System.put(edit self, changed: Process) {
  for edit process in @processes {
    if process.pid == changed.pid { process = changed }
  }
}

fn group_of(leader: Pid) -> GroupId { GroupId(u32(leader)) }
fn session_of(leader: Pid) -> SessionId { SessionId(u32(leader)) }
