import jobcontrol { Collected, JobControl, WaitOptions }
import ./helpers { bring_forward, console, log_in, start_command }
import ./kernel { Kernel, Repeat }

// Shell 1's job 2 has the foreground, and was stopped by ^Z while it slept in a read.
fn with_stopped_reader() -> Kernel {
  var jobs = JobControl.new(8)
  shell = log_in(edit jobs)
  bring_forward(edit jobs, shell, start_command(edit jobs, shell))
  var kernel = Kernel { jobs }
  expect kernel.call(:read(2, console, 1)) is :reading(:empty, _)
  _ = kernel.call(:press(console, :suspend))
  kernel
}

test "a sleeping reader that's stopped gets its input once it's continued" {
  var kernel = with_stopped_reader()
  _ = kernel.call(:type_in(console, ['a']))
  expect kernel.run() == []

  _ = kernel.call(:signal_process(2, :resume))
  expect kernel.run() == [Repeat { pid: 2, answer: :reading(:received(1), ['a']) }]
}

test "a sleeping reader that's continued in the background is stopped, though nothing was typed" {
  var kernel = with_stopped_reader()
  expect kernel.call(:set_foreground(1, console, 1)) == :access(:granted)
  _ = kernel.call(:signal_process(2, :resume))
  expect kernel.run() == [Repeat { pid: 2, answer: :reading(:signaled, [0]) }]
  expect kernel.jobs.wait(1, :child(2), WaitOptions { stops: true })
    == Collected { child: 2, change: :stopped(:background_read) }
}

test "a sleeping parent that's stopped collects its child once it's continued" {
  var jobs = JobControl.new(8)
  _ = jobs.fork(jobs.fork(jobs.spawn()))
  var kernel = Kernel { jobs }
  expect kernel.call(:wait(2, :any_child, WaitOptions {})) == :collected(none)
  _ = kernel.call(:signal_process(2, :stop))
  _ = kernel.call(:exit(3, 7))
  expect kernel.run() == []

  _ = kernel.call(:signal_process(2, :resume))
  expect kernel.run()
    == [Repeat { pid: 2, answer: :collected(Collected { child: 3, change: :exited(7) }) }]
}
