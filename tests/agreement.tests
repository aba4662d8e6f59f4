// Makes the same random calls on the package and on the plain version, and compares them after
// each.

import jobcontrol {
  Action, Actions, GroupId, JobControl, Notice, Pid, Refusal, Signal, SignalKey, TerminalId,
  have_same_records,
}
import random { Rng }
import ./calls { Answer, Call, make_call }
import ./common { everything, pick, random_options }
import ./helpers { children, members }
import ./plain { System, Terminal, input_capacity }

// With so few ids, calls often meet in the same group, and ids are soon reused.
type MaxId = u32 where 3 <= it <= 8

const terminal_count = 2

test "the package agrees with the plain version" (seed: u64, max_id: MaxId) {
  var pair = Pair.new(max_id), rng = random.new(seed)
  for _ in 0..350 { pair.step(random_call(edit rng, pair.system)) }
}

// Calls of every kind seldom leave one parent with many changes, so these only make and collect
// them.
test "the two agree on the order of one parent's changes" (seed: u64) {
  var pair = Pair.new(12), rng = random.new(seed)
  pair.step(:spawn)
  for _ in 0..200 { pair.step(random_family_call(edit rng, pair.system)) }
}

// A run of waits for one group has to stay right, whatever comes between them.
test "the two agree on runs of waits for a group" (seed: u64) {
  var pair = Pair.new(12), rng = random.new(seed)
  pair.step(:spawn)
  for _ in 0..5 {
    group = GroupId(u32(1 + rng.below(3)))
    for _ in 0..30 {
      pair.step(random_family_call(edit rng, pair.system))
      options = random_options(edit rng)
      if rng.chance(0.3) { pair.step(:wait(1, :group(group), options)) }
    }
  }
}

// Calls of every kind seldom give up a member of a stopped job.
test "the two agree on giving up children that are in jobs" (seed: u64) {
  var pair = Pair.new(8), rng = random.new(seed)
  for _ in 0..200 { pair.step(random_launcher_call(edit rng, pair.system)) }
}

// The package and the plain version, which have been given the same calls.
type Pair { jobs: JobControl, system: System }

fn Pair.new(max_id: u32) -> Pair {
  Pair {
    jobs: JobControl.new(max_id, terminal_count, input_capacity),
    system: System { max_id, terminals: List.filled(terminal_count, Terminal {}) },
  }
}

fn Pair.step(edit self, call: Call) {
  before = copy @jobs
  var refusal: Refusal? = none, plain_refusal: Refusal? = none, choice: Pid? = none
  var notices = List<Notice>()
  var answer: Answer? = none, plain_answer: Answer? = none
  {
    answer = make_call(edit @jobs, call, edit choice, notice => notices.push(notice))
  } catch e {
    refusal = e
  }

  @system.notices.clear()
  { plain_answer = @system.call(call, choice) } catch e { plain_refusal = e }

  expect (call, answer, refusal) == (call, plain_answer, plain_refusal)

  expect (call, in_fixed_order(notices)) == (call, in_fixed_order(@system.notices))
  expect_hangups_first(@jobs, notices)
  if refusal is none {
    expect_same_state(@jobs, @system)
  } else {
    expect have_same_records(@jobs, before)
  }
}

// Processes may be signaled in any order, but each one's own signals have to be in order, apart
// from SIGCHLD.
fn in_fixed_order(notices: [Notice]) -> List<Notice> {
  notices.sorted_by(n => (n.process, n.signal == :child_changed))
}

// No member of a group runs again until all of them have had their hangups.
fn expect_hangups_first(jobs: JobControl, notices: [Notice]) {
  for at, notice in notices {
    if notice.signal != :hangup { continue }
    group = jobs.process(notice.process)?.group
    expect not notices[..at].any(
      n => n.signal == :resume and jobs.process(n.process)?.group == group
    )
  }
}

fn expect_same_state(jobs: JobControl, system: System) {
  for number in 0..=terminal_count {
    id = TerminalId(u32(number))
    expect jobs.terminal(id) == system.terminal(id)
  }

  for number in 1..=system.max_id {
    pid = Pid(number)
    group = GroupId(number)
    expect jobs.process(pid) == system.process(pid)
    expect jobs.group(group) == system.group(group)  // This has the full recount.
    expect members(jobs, group) == system.members(group).map(member => member.pid).sorted()
    expect children(jobs, pid)
      == system.processes.filter(p => p.parent == pid).map(child => child.pid).sorted()
  }
}

fn random_call(edit rng: Rng, system: System) -> Call {
  if system.processes.is_empty() { return :spawn }
  pid = random_pid(edit rng, system)
  other = random_pid(edit rng, system)
  group = system.process(other)?.group else GroupId(u32(other))
  parent = system.process(pid)?.parent else other
  any_terminal = TerminalId(u32(rng.below(terminal_count + 1)))
  terminal = system.process(pid)?.terminal else any_terminal
  options = random_options(edit rng)

  match rng.below(88) {
    0 => :spawn
    1..=8 => :fork(pid)
    9 => :exec(pid)
    10..=12 => :exit(pid, u32(rng.below(1 << 32)))
    13..=18 => :reap(pid)
    19..=22 => :set_group(pid, pid, pid.own_group())
    23..=26 => :set_group(pid, pid, group)
    27..=29 => :set_group(parent, pid, group)
    30 => :set_group(other, pid, other.own_group())
    31 => :start_session(pid)
    32 => :set_actions(pid, Actions {
      suspend: pick(edit rng, Action.all),
      background_read: pick(edit rng, Action.all),
      background_write: pick(edit rng, Action.all),
    })
    33..=35 => :signal_process(pid, pick(edit rng, Signal.all))
    36 => :signal_process(pid, :stop)
    37 => :signal_group(group, :resume)
    38..=39 => :signal_group(group, pick(edit rng, Signal.all))
    40..=43 => :acquire_terminal(pid, any_terminal)
    44..=47 => :set_foreground(pid, terminal, group)
    48 => :set_foreground(pid, any_terminal, group)
    49..=50 => :press(terminal, pick(edit rng, SignalKey.all))
    51 => :hang_up(any_terminal)
    52..=56 => :type_in(terminal, rng.bytes(rng.below(input_capacity + 2)))
    57..=59 => :request_write(pid, terminal)
    60 => :request_change(pid, terminal)
    61..=62 => :set_stops_writers(pid, terminal, rng.below(3) > 0)
    63 => :read(pid, any_terminal, 1)
    64..=65 => :wait(parent, :any_child, options)
    66..=67 => :wait(parent, :child(pid), options)
    68 => :wait(other, :child(pid), options)
    69..=70 => :wait(parent, :group(group), options)
    71..=73 => :set_adopter(pid)
    74..=75 => :give_up_child(parent, pid)
    76 => :give_up_child(other, pid)
    77..=78 => :discard_input(pid, terminal)
    79 => :discard_input(pid, any_terminal)
    80 => :set_group(pid, 0, pick(edit rng, [GroupId(0), group]))
    81 => :set_group(pick(edit rng, [parent, other]), pid, 0)
    else => :read(pid, terminal, rng.below(input_capacity + 2))
  }
}

// Process 1 is the parent, and keeps running.
fn random_family_call(edit rng: Rng, system: System) -> Call {
  child = Pid(u32(2 + rng.below(system.max_id - 1)))
  group = GroupId(u32(2 + rng.below(2)))
  signal = pick(edit rng, [Signal.stop, :suspend, :resume])
  options = random_options(edit rng)

  match rng.below(24) {
    0..=3 => :fork(1)
    4..=5 => :exit(child, u32(rng.below(256)))
    6 => :reap(child)
    7..=10 => :set_group(1, child, group)
    11..=17 => :signal_process(child, signal)
    18 => :signal_group(group, signal)
    19 => :wait(1, :child(child), options)
    20..=21 => :wait(1, :group(group), options)
    else => :wait(1, :any_child, options)
  }
}

fn random_launcher_call(edit rng: Rng, system: System) -> Call {
  if system.processes.is_empty() { return :spawn }
  pid = random_pid(edit rng, system)
  other = random_pid(edit rng, system)
  parent = system.process(pid)?.parent else other

  match rng.below(24) {
    0..=4 => :fork(pid)
    5..=6 => :exit(pid, u32(rng.below(256)))
    7..=9 => :reap(pid)
    10..=12 => :set_group(parent, pid, pid.own_group())
    13..=14 => :set_group(parent, pid, other.own_group())
    15..=17 => :signal_process(pid, pick(edit rng, [Signal.stop, :suspend, :resume]))
    18 => :set_adopter(pid)
    19 => :wait(parent, :any_child, everything)
    else => :give_up_child(parent, pid)
  }
}

// Usually a process that exists, and sometimes any number, even one that's out of range.
fn random_pid(edit rng: Rng, system: System) -> Pid {
  if rng.below(10) == 0 { return Pid(u32(rng.below(Int(system.max_id) + 2))) }
  pick(edit rng, system.processes).pid
}
