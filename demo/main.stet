// A login from start to finish, as a kernel would see it. Each step is a system call or a terminal
// event, and each notice is a signal for the kernel to deliver.

import jobcontrol { Actions, JobControl, Notice, Pid, TerminalId, WaitOptions }

const console = TerminalId(0)

// A real kernel would mark the signal as pending here, and park or wake the process.
fn deliver(notice: Notice) {
  outcome = match notice.change {
    :stopped => ", which stops"
    :resumed => ", which runs again"
    :unchanged => ""
  }

  Console.print("  {notice.signal.posix_name} to process {notice.process}{outcome}")
}

fn read(edit jobs: JobControl, pid: Pid) {
  var buffer = [u8(0); 64]
  match jobs.read(pid, console, edit buffer, deliver) {
    :received(size) => Console.print("  process {pid} reads \"{buffer[..size].utf8_lossy()}\"")
    :empty => Console.print("  process {pid} waits for input")
    :signaled => Console.print("  process {pid} will read again when it next runs")
  }
}

// What a shell does for each command of a pipeline. The first has no leader, and starts the group.
fn start_command(edit jobs: JobControl, shell: Pid, leader: Pid?) -> Pid {
  child = jobs.fork(shell)
  jobs.set_group(shell, child, (leader else child).own_group(), deliver)
  jobs.set_actions(child, Actions {})
  jobs.exec(child)
  child
}

fn give_foreground(edit jobs: JobControl, shell: Pid, leader: Pid) {
  access = jobs.set_foreground(shell, console, leader.own_group(), deliver)
  if access != :granted {
    panic("a shell that ignores SIGTTOU can always set the foreground")
  }
}

// What a parent does when it gets SIGCHLD. One that's stopped does it when it resumes instead.
fn collect_changes(edit jobs: JobControl, parent: Pid) {
  options = WaitOptions { stops: true, continues: true }
  loop {
    answer = jobs.wait(parent, :any_child, options) catch :no_such_child { return }
    found = answer else return
    outcome = match found.change {
      :exited(status) => "exited with {status}"
      :stopped(signal) => "was stopped by {signal.posix_name}"
      :continued => "continued"
    }

    Console.print("  process {parent} learns that process {found.child} {outcome}")
  }
}

fn main() {
  var jobs = JobControl.new(max_id: 1024)

  Console.print("A shell logs in, and runs `sort | uniq &`.")
  shell = jobs.spawn()
  jobs.acquire_terminal(shell, console)
  jobs.set_actions(shell, Actions { suspend: :ignore, background_write: :ignore })
  sort = start_command(edit jobs, shell, leader: none)
  _ = start_command(edit jobs, shell, leader: sort)
  read(edit jobs, sort)

  Console.print("The user runs `fg`, and types a word.")
  give_foreground(edit jobs, shell, sort)
  jobs.signal_group(sort.own_group(), :resume, deliver)
  read(edit jobs, sort)
  if jobs.type_in(console, "pear") < "pear".size { Console.print("  the terminal is full") }
  read(edit jobs, sort)

  Console.print("The user presses ^Z, and the shell takes the terminal back.")
  jobs.press(console, :suspend, deliver)
  give_foreground(edit jobs, shell, shell)
  collect_changes(edit jobs, shell)

  Console.print("The line drops.")
  jobs.hang_up(console, deliver)

  Console.print("The shell exits, which leaves nobody to resume the job. Init adopts it.")
  init = jobs.spawn()
  jobs.set_adopter(init)
  jobs.exit(shell, deliver)
  jobs.reap(shell)
  collect_changes(edit jobs, init)
}
