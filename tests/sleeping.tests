import jobcontrol {
  Action, Actions, Collected, JobControl, Pid, Signal, SignalKey, WaitOptions, WaitTarget,
}
import random { Rng }
import ./calls { Call, make_call }
import ./common { ignore, pick, random_options }
import ./helpers { bring_forward, console, log_in, start_command }
import ./kernel { Kernel, Repeat, Sleeper }

// Shell 1's job 2 has the foreground, and was stopped by ^Z while it slept in a read.
fn with_stopped_reader() -> Kernel {
  var jobs = JobControl.new(8)
  shell = log_in(edit jobs)
  bring_forward(edit jobs, shell, start_command(edit jobs, shell))
  var kernel = Kernel { jobs }
  expect kernel.call(:read(2, console, 1)) is :reading(:empty, _)
  _ = kernel.call(:press(console, :suspend))
  kernel
}

test "a sleeping reader that's stopped gets its input once it's continued" {
  var kernel = with_stopped_reader()
  _ = kernel.call(:type_in(console, ['a']))
  expect kernel.run() == []

  _ = kernel.call(:signal_process(2, :resume))
  expect kernel.run() == [Repeat { pid: 2, answer: :reading(:received(1), ['a']) }]
}

test "a sleeping reader that's continued in the background is stopped, though nothing was typed" {
  var kernel = with_stopped_reader()
  expect kernel.call(:set_foreground(1, console, 1)) == :access(:granted)
  _ = kernel.call(:signal_process(2, :resume))
  expect kernel.run() == [Repeat { pid: 2, answer: :reading(:signaled, [0]) }]
  expect kernel.jobs.wait(1, :child(2), WaitOptions { stops: true })
    == Collected { child: 2, change: :stopped(:background_read) }
}

test "a sleeping parent that's stopped collects its child once it's continued" {
  var jobs = JobControl.new(8)
  _ = jobs.fork(jobs.fork(jobs.spawn()))
  var kernel = Kernel { jobs }
  expect kernel.call(:wait(2, :any_child, WaitOptions {})) == :collected(none)
  _ = kernel.call(:signal_process(2, :stop))
  _ = kernel.call(:exit(3, 7))
  expect kernel.run() == []

  _ = kernel.call(:signal_process(2, :resume))
  expect kernel.run()
    == [Repeat { pid: 2, answer: :collected(Collected { child: 3, change: :exited(7) }) }]
}

const max_id = 6

// Other calls can come between a wakeup and its repeat, as they would on a busy machine.
test "no repeat is refused for being stopped, and no running sleeper misses anything" (seed: u64) {
  var kernel = Kernel { jobs: JobControl.new(max_id, input_capacity: 4) }, rng = random.new(seed)
  _ = log_in(edit kernel.jobs)
  for _ in 0..300 {
    _ = kernel.call(random_call(edit rng, kernel)) catch _ {}
    if rng.chance(0.5) {
      for repeat in kernel.run() { expect repeat.refusal != :not_running }
    }

    for sleeper in kernel.sleepers {
      if kernel.jobs.process(sleeper.pid)?.state == :running and not sleeper.is_due {
        expect is_rightly_asleep(kernel.jobs, sleeper)
      }
    }
  }
}

// Tries the call on a copy. A reader mustn't find input, and a wait has to find nothing yet.
fn is_rightly_asleep(jobs: JobControl, sleeper: Sleeper) -> Bool {
  var trial = copy jobs, choice: Pid? = none
  answer = make_call(edit trial, sleeper.call, edit choice, ignore) catch _ {
    return sleeper.call is :read(_, _, _)
  }

  answer is :reading(:empty | :signaled, _) | :collected(none)
}

fn random_call(edit rng: Rng, kernel: Kernel) -> Call {
  pid = Pid(u32(1 + rng.below(max_id)))
  other = Pid(u32(1 + rng.below(max_id)))
  parent = kernel.jobs.process(pid)?.parent else other
  group = kernel.jobs.process(other)?.group else other.own_group()
  target = pick(edit rng, [WaitTarget.any_child, :child(pid), :group(group)])
  options = random_options(edit rng)

  match rng.below(65) {
    0 => :spawn
    1..=6 => :fork(pid)
    7..=8 => :exit(pid, 0)
    9..=10 => :reap(pid)
    11 => :set_adopter(pid)
    12 => :give_up_child(parent, pid)
    13..=16 => :set_group(parent, pid, pid.own_group())
    17..=18 => :set_group(pid, pid, group)
    19 => :start_session(pid)
    20 => :set_actions(pid, Actions { background_read: pick(edit rng, Action.all) })
    21..=24 => :signal_process(pid, pick(edit rng, [Signal.stop, :suspend]))
    25..=29 => :signal_process(pid, :resume)
    30..=31 => :signal_group(group, pick(edit rng, Signal.all))
    32..=34 => :acquire_terminal(pid, console)
    35..=39 => :set_foreground(pid, console, group)
    40..=41 => :press(console, pick(edit rng, SignalKey.all))
    42 => if rng.chance(0.2) { :hang_up(console) } else { :request_change(pid, console) }
    43..=46 => :type_in(console, rng.bytes(1 + rng.below(2)))
    47..=56 => :read(pid, console, 1 + rng.below(2))
    57 => :discard_input(pid, console)
    else => :wait(parent, target, options)
  }
}
