# jobcontrol
This Stet package gives a small kernel POSIX-style job control, which is what lets a shell run several
programs on one terminal. It decides which of them may use the terminal, stops one that reads out of
turn, and deals with a stopped one that nobody is left to resume. Parents also wait for their children
through it.

The package only keeps records and makes decisions. Your kernel calls it for each system call or
terminal event, and then runs, parks and signals the real processes as it's told.

## The words that this page uses
- A **group** is a set of processes that are signaled together. A shell makes one for each command or
  pipeline, so it's also called a **job**.
- A **session** is a set of groups, usually those of one login. The process that started it is its
  **leader**, and may acquire one terminal for it.
- The **foreground** is the one group of a session that may read its terminal. The session's other
  groups are in the **background**.
- An **outside parent** is a living member's parent that's in another group of the same session, as a
  shell is to its jobs. A group with none is **orphaned**, since nobody is placed to resume it.
- To **hang up** a group is to send each living member a SIGHUP (a hangup) and then a SIGCONT (a
  continue). That happens when a group with a stopped member becomes orphaned.
- A **notice** tells your kernel to deliver one signal to one process. Its **effect**, in the field
  `notice.change`, says whether that signal stopped the process, resumed it or did neither.
- A child's **change** is its latest exit, stop or continue, which its parent **collects** with `wait`.
- To **reap** a process that has exited is to forget it. Until then it keeps its id and its group.
- The **adopter** is the process, usually init, that gets each child whose parent exits or gives it up.

## Running it
Make a project, and add the package to it. Adding it runs some of its proofs, which can take a minute
or two.
```sh
stet new my_kernel tool empty
cd my_kernel
stet add PATH/TO/THIS/FOLDER kernel/jobcontrol
```

Put this in src/main.stet. A shell starts `cat` in the background, `cat` tries to read the terminal,
and then the shell exits.
```stet
import kernel/jobcontrol { JobControl, Notice, TerminalId }

const console = TerminalId(0)

fn deliver(notice: Notice) {
  Console.print("{notice.signal.posix_name} to {notice.process}: {notice.change.name}")
}

fn main() {
  var jobs = JobControl.new(max_id: 1024)
  shell = jobs.spawn()
  jobs.acquire_terminal(shell, console)

  // The shell runs `cat &`.
  cat = jobs.fork(shell)
  jobs.set_group(shell, cat, cat.own_group(), deliver)

  var buffer = [u8(0); 64]
  match jobs.read(cat, console, edit buffer, deliver) {
    :received(size) => Console.print("cat read {size} bytes")
    :empty => Console.print("cat waits for input")
    :signaled => Console.print("cat is in the background")
  }

  jobs.exit(shell, deliver)
}
```

Run it with `stet run src/main.stet`, and it prints this:
```text
SIGTTIN to 2: stopped
SIGCHLD to 1: unchanged
cat is in the background
SIGHUP to 2: unchanged
SIGCONT to 2: resumed
```
The read stops `cat`, which is process 2, and the shell gets a SIGCHLD. The shell's exit then orphans
that stopped job, so it's hung up.

demo/main.stet follows a whole login. Run it from this package's folder with `stet run demo/main.stet`.

## The calls
| Call | What it does |
|-|-|
| `JobControl.new(max_id, terminal_count, input_capacity)` | Call this at boot. It allocates all the memory that the package will use. |
| `spawn` | It starts a process with no parent, in a new session. |
| `fork`, `exec` | They serve fork and exec. |
| `exit(pid, notify, status)` | It ends a process, for exit or a fatal signal. The status is a u32 of your choosing, or 0 if you leave it out. |
| `wait(caller, target, options)` | It serves waitpid, for `:any_child`, `:child(pid)` or `:group(id)`. It returns the child and its change, or none for "nothing yet". |
| `reap` | It forgets a process that has exited, when nobody will wait for it. |
| `set_adopter` | It names the adopter. |
| `give_up_child(caller, child, notify)` | It gives the adopter a child that its parent will never wait for, at once, in place of forking twice. If that orphans a job with a stopped member, the job is hung up, so continue it first if it should survive. |
| `set_group`, `start_session` | They move a process, as setpgid and setsid do. In `set_group`, a process of 0 means the caller, and a group of 0 means the one with the moved process's id. |
| `signal_process`, `signal_group` | They serve kill and killpg. |
| `set_actions` | It serves sigaction and sigprocmask, for SIGTSTP, SIGTTIN and SIGTTOU. |
| `acquire_terminal`, `set_foreground` | They serve TIOCSCTTY and tcsetpgrp. |
| `read` | It reads from a terminal. |
| `discard_input` | It serves tcflush, for input. Unread input is kept when a job exits or loses the foreground, so a shell calls this to drop what was typed for that job, such as a password. It's allowed just when `request_change` is. |
| `request_write`, `request_change` | They make the checks that come before write and tcsetattr. |
| `set_stops_writers` | It sets or clears TOSTOP, which stops a job that writes from the background. |
| `type_in`, `press`, `hang_up` | Your driver calls these for input, for the signal keys ^C, ^\ and ^Z, and for a dropped line. |
| `process`, `group`, `terminal`, `each_child`, `each_member` | They describe things, for getpgid, getsid, tcgetpgrp, ps and the like. |

A call that's refused fails with a `Refusal`, whose `errno` names the nearest POSIX error. NOTES.md
has the finer rules, and the other places where they differ from POSIX.

## What your kernel does
- **Deliver the notices.** A call that can signal takes a function, and passes it a `Notice` for
  each signal. Park or wake the process as the notice's effect says. The function can't call back
  into the package, so if a signal is fatal, call `exit` afterward.
- **Keep blocked signals pending.** Say `:block` in `set_actions` while a process blocks a stop
  signal. It then gets a notice whose effect is `:unchanged`. When it unblocks the signal, set its
  real action and send the signal again, unless a SIGCONT has come since.
- **Reap each process that has exited and has no parent,** or its id is never freed. While there's
  no adopter, that includes the children that an `exit` leaves, so list them first with `each_child`.
  The adopter's own exit leaves its children in the same way, and so does `give_up_child` while
  there's no adopter, even if the child has already exited.
- **Give end of file or EIO after a dropped line.** The package refuses the old session's jobs with
  ENOTTY, like any outsider. POSIX gives their reads the end of the file and their writes EIO. That's
  your job, since only you know which files were open.
- **Translate a process or a group of 0, for every call but `set_group`.** To the others, it's one that
  doesn't exist. So for kill, killpg or waitpid of 0, pass the caller's group, and for getpgid or
  getsid of 0, pass the caller.
- **Check permissions, edit lines and hold a lock.** The package has no users and no line
  discipline, and a `JobControl` is a plain value with one owner. Any session's leader can acquire a
  free terminal, even one that was just hung up on it, so check who's asking, or an old login could
  read the next one's password.

### Sleeping and repeating calls
No call blocks. When one can't finish yet, park the caller before you release your lock, and repeat
the call later. Its answer says when:
- **After `:signaled`,** repeat the call when the process next runs.
- **After a read gives `:empty`,** repeat it when there's input, or when the session loses the
  terminal, which happens in `hang_up` and in its leader's `exit`.
- **After a wait gives none,** repeat it at the parent's next SIGCHLD notice, even if it ignores or
  blocks that signal. Repeat it too when one of its children is moved, reaped or given up. Those send
  it no SIGCHLD for that child, but alter which children its wait is for.

A stopped process can make no calls, so a repeat would be refused with ESRCH. Check just before each
repeat, since a process can be stopped after it's woken, even by the same call. If it's stopped, put
the repeat off. At a notice whose effect is `:resumed`, repeat that process's sleeping call whether or
not anything came meanwhile. No second SIGCHLD will come, and a reader may now be in the background.

## Speed
An exit or a move visits the process's own children, and the members of any group that it hangs up.
Signaling a group visits its members. A wait for any child or for one takes a fixed time, and so does
giving up a child, unless that hangs up its group. Nothing searches all the processes, and adoption
never searches the adopter's children.

One wait for a group can visit all the caller's children, but the next carries on from where it
stopped. So a whole run of waits for one group takes time in proportion to the caller's children and
their changes, whatever other jobs it has. In these patterns the parent can lose its place, so each
wait may still visit all its children, and a long run may take quadratic time:
- The parent keeps switching between groups, as when it polls each of several jobs in turn. Collect
  one large job at a time, or wait for any child.
- Children keep joining the group between the waits, above all ones that have uncollected changes.
- The waits are refused, since the parent has no child in that group.

test/scale.stet and test/collecting.stet time these with a million ids, which take 136 MB:

| Work | Time |
|-|-|
| A fork, set_group, exit and reap, on an empty system or a full one | about 20 ns |
| Hanging up, continuing and adopting an orphan, for each process | about 20 ns |
| An exit and reap, in random order across a million processes | about 300 ns |
| A wait that finds nothing yet, among a million stopped children | about 50 ns |
| A wait that collects one of their stops, which came in random order | about 200 ns |
| A wait for one of two groups of 500,000 exited children, with the test's own checks | about 80 ns |
| Giving up one of a million children, in random order | about 120 ns |

## What's proved
These hold after any sequence of calls, with any arguments. The claims are on `JobControl` and its
methods, and in proved.stet. src/terms/ defines their terms, and src/valid.stet says what's true
between calls.

Where a rule says that nobody else is signaled, a parent still gets its SIGCHLD for a child's change.

**Counts and orphans**
- A group's counts of outside parents and of stopped members always match a search of all the
  processes. An adopted child never counts as having an outside parent.
- When `exit`, `set_group`, `start_session` or `give_up_child` orphans a group that has a stopped
  member, each living member gets exactly one hangup and then one continue, and is left running.
- The foreground group gets the same when its session's leader exits, just once even if that also
  orphans it.
- Those four calls signal nobody else, and no other call can orphan a group.
- `hang_up` gives one hangup and then one continue to the session's leader and to each living member
  of the foreground group, and signals nobody else.

**Waiting**
- A running process's `wait` is refused if it has no unreaped child that fits the target. It gives
  nothing if those that fit have no change that it asked for. Otherwise it collects one such change:
  exits first, then stops, then continues, and the oldest first within each. Other changes stay.
- A parent is only told of its own child, and of a change that's still true. It can always collect an
  exit until that child is reaped or given up. Collecting it reaps the child, so it's never collected
  twice.
- When a call stops, resumes or ends a child, its parent gets that change, with its signal or status,
  and exactly one SIGCHLD for that child. So does the adopter for each child that comes to it with a
  change. Nothing else gives a parent a change, so one that sleeps until SIGCHLD hears of them all.
  It isn't told again if the child then moves to the group that it's waiting for.
- A change stays, in its place in line, until it's collected or replaced, or the child is reaped or
  loses its parent.

**Adoption**
- Only a living process with no parent can be named the adopter. It stays so until it exits or
  another is named.
- A process keeps its parent until that exits or gives it up. It then has the adopter, or no parent if
  there's none. One that has no parent never gets one.
- A stopped job that loses its last outside parent, by an exit or by being given up, is hung up
  whoever adopts it.
- Any running process but the adopter can give up any of its own unreaped children. Every other
  `give_up_child` is refused.
- Once a process has given up a child, it gets no SIGCHLD for that child and can't collect its changes,
  unless it later adopts it.
- If there's an adopter, it can collect the exit of a child that's given up, with the same status.

**Sessions and ids**
- No process joins a group in another session. A group keeps its session while it exists, a child
  starts in its parent's group, and `set_group` leaves a process in its session. `start_session`
  only moves the caller, to a session that nobody was in. No call moves any other process.
- A running process that doesn't lead a session can always start a group, or join one in its session.
- `spawn` and `fork` return an id that no process, group, session or terminal refers to. They only
  fail if there's no such id up to `max_id`, or the parent isn't running.

**Terminals**
- `read` gives nothing to a process outside its terminal's foreground group, and leaves the input
  unread. A running process in that group gets the oldest input, as much as fits, or is told that
  there's none. Nothing else is written to its buffer.
- A reader in the background of its own terminal is stopped, if its action for SIGTTIN is `:stop` and
  its group isn't orphaned. A read signals nobody outside a background reader's own group.
- A signal key never reaches a process outside the foreground group. It discards all of its terminal's
  unread input.
- The foreground is always a group of the terminal's own session. Only `acquire_terminal` and
  `set_foreground` give it to a group.
- `acquire_terminal` never takes a terminal from another session.
- To set the foreground, a process has to be running and in the terminal's session. It also has to
  be in the foreground already, or else ignore or block SIGTTOU.
- Input that was typed for one session is never read by the next. Only `type_in` adds any, and only
  while the terminal has a session. It adds as much as there's room for. Only a read, a signal key,
  `discard_input` or the session's loss of the terminal takes any away.
- `discard_input` and `request_change` are granted just to a running process of the terminal's session
  that's in the foreground, or else ignores or blocks SIGTTOU. A granted discard leaves nothing for
  anyone to read, signals nobody and changes nothing else. One that isn't granted loses no input.
  Whether that one is refused or answered with SIGTTOU is only tested.

**Every call**
- Your function is passed every signal that the package sends, once and in order, and nothing else.
- A refused call changes nothing, and signals nobody.
- No call panics, loops forever, or allocates or frees memory, unless the function that you pass it
  does. `JobControl.new` allocates, and can run out of memory.

### Where the proofs stop
- **Ignoring, handling and blocking a signal.** The rules for background readers, for discarding input
  and for setting the foreground go by the actions that the package has stored for a process. It's
  only tested that those are right: `set_actions` stores them, a child inherits them, `exec` drops the
  handlers, and a spawned process starts with `:stop`.
- **Calls that ought to succeed.** For some calls it's only tested that they succeed when they should.
  For example, it isn't proved that a session's leader can acquire a free terminal.
- **Your notice function.** The rules are proved with a stand-in for it that could do anything
  (proved.stet), so they don't depend on what yours does. To have a rule proved on your own code too,
  claim it on your function that makes the call, as slow/importer.sh does.

## What's only tested
- **That no call searches all the processes.** test/crowded.stet times random calls of every method
  that changes something, beside a million other processes, and fails if any one is slow enough to
  have searched them. Those are the children of one process, which also waits, adopts and gives up
  children. test/scale.stet runs the largest exits, waits and adoption, and gives up a million children.
- **That collecting a job doesn't take quadratic time.** test/collecting.stet collects one of two large
  jobs by waits for its group, with drawn orders, kinds of change and calls between the waits.
- **That a sleeper misses nothing by being stopped and continued.** tests/kernel.tests is a kernel that
  sleeps and repeats calls as this page says. On random calls, it never has a repeat refused for being
  stopped, and never leaves a running process asleep beside input or a change that it could take.
- **The finer rules:** the rest of what signals do and whom they reach (such as that ^C reaches the
  whole foreground group, and that ^Z stops it), blocked signals, a notice's effect, that all of a
  group's hangups come before its continues, the rules for writes and TOSTOP, when a parent may
  move a child, which refusal most calls give, the order in which ids are reused, and what the calls
  that only describe things report, apart from a group's counts.

For those finer rules, the tests make long runs of random calls on the package and on a plain version
that searches for everything (tests/plain.tests), and compare every answer, notice and count after
each call. The order of ids has a test of its own.

Every id that you pass in is checked. The built code also keeps range checks on the package's own
links and counts, though they're proved never to fail.
