// A kernel that sleeps and repeats calls just as README.md's section on that says. Keep the two in
// step. It only knows what the package's answers and notices tell it.

import jobcontrol { JobControl, Notice, Pid, Refusal, TerminalId }
import ./calls { Answer, Call, make_call }

// A call that has to be repeated. A process can have several, as its threads would.
pub data Sleeper { pid: Pid, call: Call, is_due: Bool }

// How a repeat ended. It has no answer if it was refused.
pub data Repeat { pid: Pid, answer: Answer? = none, refusal: Refusal? = none }

pub data Kernel { jobs: JobControl, sleepers: List<Sleeper> = [], stopped: Set<Pid> = Set() }

// Makes a call, and notes which sleeping calls it makes due.
pub fn Kernel.call(edit self, call: Call) -> Answer fails Refusal {
  before = copy @jobs
  var notices = List<Notice>(), choice: Pid? = none
  answer = make_call(edit @jobs, call, edit choice, notice => notices.push(notice))
  for notice in notices { @deliver(notice) }

  match call {
    :type_in(id, _) | :hang_up(id) => @wake_readers(id)
    :exit(pid, _) => {
      @sleepers.retain(sleeper => sleeper.pid != pid)
      _ = @stopped.swap_remove(pid)
      if before.process(pid) is some(was)
          and was.session == pid.own_session()
          and was.terminal is some(id) {
        @wake_readers(id)
      }
    }
    :set_group(_, child, _) | :start_session(child) | :reap(child) | :give_up_child(_, child) => {
      if before.process(child)?.parent is some(parent) { @wake_waits(parent) }
    }
    :read(pid, _, _) | :wait(pid, _, _) | :request_change(pid, _) | :discard_input(pid, _) => {
      was_signaled = answer is :reading(:signaled, _) | :access(:signaled)
      if was_signaled or answer is :reading(:empty, _) | :collected(none) {
        @sleepers.push(Sleeper { pid, call, is_due: was_signaled })
      }
    }
    else => {}
  }

  answer
}

// Repeats each call that's due, once. A stopped process's call is put off until it resumes.
pub fn Kernel.run(edit self) -> List<Repeat> {
  var repeats = List<Repeat>()
  for _ in 0..@sleepers.size {
    sleeper = @sleepers.remove(0)
    if not sleeper.is_due or @stopped.has(sleeper.pid) {
      @sleepers.push(Sleeper { ..sleeper, is_due: false })
      continue
    }

    var repeat = Repeat { pid: sleeper.pid }
    { repeat.answer = @call(sleeper.call) } catch e { repeat.refusal = e }
    repeats.push(repeat)
  }

  repeats
}

fn Kernel.deliver(edit self, notice: Notice) {
  match notice.change {
    :stopped => _ = @stopped.add(notice.process)
    :resumed => {
      _ = @stopped.swap_remove(notice.process)
      @wake(sleeper => sleeper.pid == notice.process)
    }
    :unchanged => {}
  }

  if notice.signal == :child_changed { @wake_waits(notice.process) }
}

fn Kernel.wake_readers(edit self, terminal: TerminalId) {
  @wake(sleeper => sleeper.call is :read(_, id, _) and id == terminal)
}

fn Kernel.wake_waits(edit self, parent: Pid) {
  @wake(sleeper => sleeper.pid == parent and sleeper.call is :wait(_, _, _))
}

fn Kernel.wake(edit self, is_woken: fn(Sleeper) -> Bool) {
  for edit sleeper in @sleepers {
    if is_woken(sleeper) { sleeper.is_due = true }
  }
}
