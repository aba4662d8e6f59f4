# Reviews

## 2027-01-07, at 37051a6 (after "Let a parent give up a child")
**No bug found.**

### What I tried
I added the package to a new project with `stet add`, and called it from there.
- Four million random calls, checked against a separate model that recounts everything. They had 3 to
  7 ids and two terminals, with stale ids, 0 and the largest u32 among the arguments. Every answer,
  refusal, notice and reused id agreed. They stranded about 5,600 stopped jobs, 800 by `give_up_child`.
- No ids, one id, no terminals and no room for input.
- A chain of 500,000 jobs that exit from the top down, and 500,000 terminals. Each took under a second.
- README.md's example, the demo and test/scale.stet. The output and times are as README.md says.
- Slips planted in a copy. `stet prove` refused a skipped child in an exit or a move, and a skipped
  member in a group's signal, so those loops are covered despite its "Not proved" line. It passed when
  every new process ignored SIGTTIN and SIGTTOU, a write discarded unread input, and
  `acquire_terminal` refused everyone. Those rules are only tested.

### For the owner to decide
README.md or NOTES.md names each of these, so none is a bug, but each could hurt a user. I saw them all.
1. **Giving up a child can hang it up,** though the ticket says that it "carries on as it was". 1 is
   the adopter and forks 2, which forks 3, gives it its own group and gives it up. If 3 was stopped, it
   gets SIGHUP, which usually ends a program. It does even if it's running and only a child of its own
   is stopped. That follows SPEC.md, and is the open question in NOTES.md. Also, if 3 has the
   foreground when it's given up, ^Z no longer stops it.
2. **An old login can take back a dropped line.** 1 acquires the terminal, the line drops, and 1
   survives its SIGHUP and acquires it again. The next login is refused, and 1 reads what's typed.
   Only a check in the kernel prevents this.
3. **A background job can take input by joining the foreground.** Shell 1 has the foreground, and its
   job 2 is in the background. 2 calls `set_group(2, 2, 1)`, and reads what was typed for the shell.
   POSIX allows this too.
4. **Input that was typed for a job reaches the shell** if the job exits without reading it, so a
   password could be run as a command. POSIX does the same, but has tcflush. Here a kernel has to
   build that from reads, which only work in the foreground.
5. **A stopped process can be left with nobody to resume it.** 1 forks 2, which is sent SIGSTOP, and 1
   exits with no terminal. 2 stays stopped and gets no notice, since its group was orphaned all along.
   The same happens if 2 is a job that SIGTSTP stopped, and 1 moves it into its own group and exits.
6. **Collecting a large group takes quadratic time.** A parent has two equal groups of exited children,
   and collects the older by waits for that group. That took 1.3 s with 50,000 children and 18 s with
   200,000, so a million would take minutes. As many waits for any child took 0.1 s.

## 2027-01-07, at 038f590 (a second review, of what the first left out)
**No bug found.**

### What I tried
- A small kernel that imports the package and makes every call that changes something, released as a
  C library under `must not panic` and `must terminate`. The release passed, and the runs below used it.
- 540,000 random calls, made both on the package and on real Linux processes with a pseudoterminal. I
  compared answers, errors, bytes read, states, parents, groups, sessions and the signals that arrived.
  That leaves out `give_up_child`, `hang_up` and the order in which waits collect.
  - Most differences follow rules in NOTES.md: whom an orphaning hangs up, moves that orphan, the
    continue after a leader's exit, and a foreground group that ends.
  - Two are harmless. `set_foreground` checks its group before it signals the caller, and gives an
    orphan EIO where Linux gives ENOTTY. `acquire_terminal` also covers the session's earlier members.
- Callbacks that read or change the `JobControl` during a call. The compiler refuses them.
- Random typing, reading and ^C, with room for 1 byte up to 1 MB. Every byte was accounted for.
- A million exited children, handed through ten adopters in turn. Each status was collected once.

### For the owner to decide
These add to the list above. None breaks a stated rule, but each could hurt a user. I saw them all.

7. **Repeating a call just when README.md says can give ESRCH.** Job 2 reads, gets `:empty`, and is
   stopped by ^Z. When the user next types, the repeated read is refused with `not_running`. So is a
   stopped parent's `wait`, repeated at its SIGCHLD. A kernel has to put off both until the process
   resumes, when no new SIGCHLD comes. NOTES.md says that a stopped process can make no calls, but
   "What your kernel does" doesn't mention it.
8. **setsid or setpgid can hang up a stopped job.** 1 forks 2, which forks 3 and gives it its own group.
   3 is stopped by SIGTSTP, and 2 starts a session. 3 gets SIGHUP, which usually ends it. That follows
   SPEC.md, but Linux leaves it stopped, so a ported program may not expect it.
9. **A job can hang up its login shell.** Shell 1's job 2 forks 3, which joins group 1 and forks 4. 4 is
   stopped and 3 exits. Group 1 is newly orphaned, so the shell gets SIGHUP, with no kill for the kernel
   to check. POSIX has the same rule.
10. **A foreground job that leaves its group and comes back has lost the foreground.** 2 is alone in
    the foreground, joins group 1, and starts group 2 again. ^C then reaches nobody, and the shell can't
    take the terminal back unless it ignores or blocks SIGTTOU. On Linux, 2 still has the foreground.
11. **`set_group` doesn't take 0 to mean the caller.** README.md offers it for setpgid, but the usual
    `setpgid(0, 0)`, passed straight on, is refused with ESRCH. Nothing tells a kernel to translate it.
