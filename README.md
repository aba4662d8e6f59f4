# jobcontrol
POSIX-style job control for a small kernel, as a Stet package. It keeps processes in groups and
sessions, and decides who may use each terminal. It stops a job that reads from the background, and
hangs up a stopped job when nobody is left to resume it.

Add it to a program with `stet add PATH/TO/THIS/FOLDER kernel/jobcontrol`.

```stet
import kernel/jobcontrol { JobControl, Notice, TerminalId }

const console = TerminalId(0)

fn deliver(notice: Notice) {
  Console.print("{notice.signal.posix_name} to {notice.process}: {notice.change.name}")
}

fn main() {
  var jobs = JobControl.new(max_id: 1024)
  shell = jobs.spawn()
  jobs.acquire_terminal(shell, console)

  // The shell runs `cat &`.
  cat = jobs.fork(shell)
  jobs.set_group(shell, cat, cat.own_group(), deliver)

  var buffer = [u8(0); 64]
  match jobs.read(cat, console, edit buffer, deliver) {
    :received(size) => Console.print("cat read {size} bytes")
    :empty => Console.print("cat waits for input")
    :signaled => Console.print("cat is in the background")
  }

  jobs.exit(shell, deliver)
}
```
```text
SIGTTIN to 2: stopped
cat is in the background
SIGHUP to 2: unchanged
SIGCONT to 2: resumed
```

demo/main.stet follows a whole login. Build it with `stet build demo/main.stet -o tmp/demo`.

## The calls
| Call | Use it for |
|-|-|
| `JobControl.new(max_id, terminal_count, input_capacity)` | Boot. It allocates all the memory that the package will use |
| `spawn` | A process with no parent, in a new session |
| `fork`, `exec`, `exit`, `reap` | fork, exec, exit or a fatal signal, and wait |
| `set_group`, `start_session` | setpgid and setsid |
| `signal_process`, `signal_group` | kill and killpg |
| `set_actions` | sigaction, for SIGTSTP, SIGTTIN and SIGTTOU |
| `acquire_terminal`, `set_foreground` | TIOCSCTTY and tcsetpgrp |
| `read` | A read from a terminal |
| `request_write`, `request_change`, `set_stops_writers` | The checks before write and tcsetattr, and TOSTOP |
| `type_in`, `press`, `hang_up` | The driver's input, its ^C, ^\ and ^Z, and a dropped line |
| `process`, `group`, `terminal`, `each_child`, `each_member` | getpgid, getsid, tcgetpgrp, ps and the like |

A call that's refused fails with a `Refusal`, whose `errno` names the nearest POSIX error. NOTES.md
has the finer rules, and the places where they differ from POSIX.

## What your kernel does
- **Deliver the notices.** A call that can signal takes a function, and passes it a `Notice` for
  each process. Its `change` says whether to park or wake that process. The function can't call back
  into the package, so if a signal is fatal, call `exit` afterward.
- **Repeat a call that waits.** After `:signaled`, repeat it when the process next runs. After
  `:empty`, repeat it when there's input, or the terminal is hung up.
- **Reap every process that exits,** even one with no parent, or its id is never freed. To give a
  process's children to your init, list them with `each_child` before its `exit`.
- **Check permissions, edit lines and hold a lock.** The package has no users and no line
  discipline, and a `JobControl` is a plain value with one owner.

## Speed
An exit or a move visits the process's own children, and the members of any group that it hangs up.
Signaling a group visits its members. Nothing searches all the processes.

test/scale.stet times these with a million ids, which take 64 MB:

| Work | Time |
|-|-|
| A fork, set_group, exit and reap, on an empty system or a full one | about 30 ns |
| Hanging up and continuing an orphan, for each process | 35 to 80 ns |
| An exit and reap, in random order across a million processes | about 300 ns |

## What's proved
These hold for calls that return. They're proved with this project's own notice functions.
- `read` gives nothing to a process outside its terminal's foreground group, and leaves the input
  unread. A running process in that group gets the oldest input, as much as fits. That the right
  group has the foreground is only tested.
- `set_group` leaves the process in the session that it was in, and changes nobody else's group.
  That it accepts every legal move is only tested.
- A refused call changes nothing.
- No method of a `JobControl` allocates or frees memory, unless the function that you pass it does.

## What's only tested
The rest, including that the counts of outside parents match a full recount, that a newly orphaned
group gets exactly one hangup and then one continue, and that an id isn't reused too soon. The tests
make long runs of random calls on the package and on a plain version that searches for everything
(tests/plain.tests), and compare every answer, notice and count after each call. The counts are also
recounted at a million processes.

Every id that you pass in is checked. The package's own links and counts are checked for range as it
runs, so a bug there would panic.
