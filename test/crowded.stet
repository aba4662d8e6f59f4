// Makes random calls of every kind among a few processes, beside a million others, and fails if
// even one of them takes long enough to have searched those.

import jobcontrol { Action, Actions, JobControl, Pid, Signal, SignalKey, TerminalId, WaitTarget }
import random { Rng }
import /tests/common { ignore, pick, random_options }

const few: u32 = 6
const max_id: u32 = 1 << 20
const call_count = 200_000

// The parent of all the bystanders.
const shell = Pid(few + 1)

// A call takes about 30 ns, and one pass over the table takes milliseconds.
const call_limit = 100us

// The rarer paths, which the calls have to reach for this test to mean anything.
data Reached {
  stopped_exits: Int = 0,
  terminal_exits: Int = 0,
  orphaning_exits: Int = 0,
  orphaning_moves: Int = 0,
  // Exits that the shell collected, of children that it had adopted.
  adopted_exits: Int = 0,
  // Children that were given up to the shell, and by it.
  given_to_shell: Int = 0,
  given_by_shell: Int = 0,
  orphaning_give_ups: Int = 0,
}

fn Reached.has_missed_a_path(self) -> Bool {
  [@stopped_exits, @terminal_exits, @orphaning_exits, @orphaning_moves, @adopted_exits].has(0)
    or [@given_to_shell, @given_by_shell, @orphaning_give_ups].has(0)
}

fn main() {
  // A busy machine can delay any call, but not the same one in every run.
  var slow = slow_calls()
  for _ in 0..2 {
    if slow.is_empty() { break }
    slow = slow.intersection(slow_calls())
  }

  if not slow.is_empty() {
    panic("{slow.size} calls took over {call_limit} in each of three runs")
  }
}

// Makes the same calls each time, and returns the numbers of those that went over the limit.
fn slow_calls() -> Set<Int> {
  var jobs = with_bystanders(), rng = random.new(1), reached = Reached {}, slow = Set<Int>()
  for number in 0..call_count {
    start = Clock.monotonic()
    make_call(edit jobs, edit rng, edit reached) catch _ {}  // Refusals are timed too.
    if Clock.monotonic() - start > call_limit { slow.add(number) }
  }

  if reached.has_missed_a_path() { panic("the calls missed a path: {reached}") }
  slow
}

// Only the first few ids are free. The rest are a shell and its jobs, half of which are stopped.
fn with_bystanders() -> JobControl {
  var jobs = JobControl.new(max_id, terminal_count: 2, input_capacity: 8)
  for _ in 0..=few { _ = jobs.spawn() }
  for number in few + 1..max_id {
    job = jobs.fork(shell)
    jobs.set_group(shell, job, job.own_group(), ignore)
    if number % 2 == 0 { jobs.signal_process(job, :stop, ignore) }
  }

  for number in 1..=few {
    jobs.exit(Pid(number), ignore)
    jobs.reap(Pid(number))
  }

  jobs
}

fn make_call(edit jobs: JobControl, edit rng: Rng, edit reached: Reached) {
  pid = Pid(u32(1 + rng.below(few)))
  other = Pid(u32(1 + rng.below(few)))
  terminal = TerminalId(u32(rng.below(2)))
  process = jobs.process(pid)
  options = random_options(edit rng)
  var buffer = [u8(0); 4], hangups = 0

  match rng.below(49) {
    0 => _ = jobs.spawn()
    1..=8 => _ = jobs.fork(pid)
    9 => jobs.exec(pid)
    10..=11 => {
      jobs.exit(pid, notice => hangups += Int(notice.signal == :hangup))
      reached.stopped_exits += Int(process?.state == :stopped)
      if hangups > 0 and process?.terminal is none { reached.orphaning_exits += 1 }
      if process?.terminal is some(id) and jobs.terminal(id)?.session is none {
        reached.terminal_exits += 1
      }
    }
    12..=15 => jobs.reap(pid)
    16..=19 => jobs.set_group(process?.parent else pid, pid, pid.own_group(), ignore)
    20..=23 => {
      jobs.set_group(
        pid,
        pid,
        other.own_group(),
        notice => hangups += Int(notice.signal == :hangup),
      )
      reached.orphaning_moves += Int(hangups > 0)
    }
    24 => jobs.start_session(pid, ignore)
    25 => jobs.set_actions(pid, Actions { background_write: pick(edit rng, Action.all) })
    26..=28 => jobs.signal_process(pid, pick(edit rng, Signal.all), ignore)
    29 => jobs.signal_group(pid.own_group(), pick(edit rng, Signal.all), ignore)
    30..=31 => jobs.acquire_terminal(pid, terminal)
    32 => _ = jobs.set_foreground(pid, terminal, other.own_group(), ignore)
    33 => _ = jobs.request_write(pid, terminal, ignore)
    34 => _ = jobs.request_change(pid, terminal, ignore)
    35 => _ = jobs.set_stops_writers(pid, terminal, rng.chance(0.5), ignore)
    36 => jobs.press(terminal, pick(edit rng, SignalKey.all), ignore)
    37 => jobs.hang_up(terminal, ignore)
    38 => _ = jobs.type_in(terminal, buffer)
    39..=40 => jobs.set_adopter(pick(edit rng, [pid, shell]))
    41..=42 => {
      target = pick(edit rng, [WaitTarget.any_child, :child(other), :group(other.own_group())])
      _ = jobs.wait(pid, target, options)
    }
    43..=44 => {
      found = jobs.wait(shell, pick(edit rng, [WaitTarget.any_child, :child(pid)]), options)
      reached.adopted_exits += Int(found?.change is some(:exited(_)))
    }
    45..=46 => {
      parent = process?.parent else other
      jobs.give_up_child(parent, pid, notice => hangups += Int(notice.signal == :hangup))
      reached.given_to_shell += Int(jobs.process(pid)?.parent == shell)
      reached.given_by_shell += Int(parent == shell)
      reached.orphaning_give_ups += Int(hangups > 0)
    }
    47 => _ = jobs.discard_input(pid, terminal, ignore)
    else => _ = jobs.read(pid, terminal, edit buffer, ignore)
  }
}
