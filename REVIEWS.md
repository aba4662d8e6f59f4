# Reviews

## 2027-01-07, at 37051a6 (after "Let a parent give up a child")
**No bug found.**

### What I tried
I added the package to a new project with `stet add`, and called it from there.
- Four million random calls, checked against a separate model that recounts everything. They had 3 to
  7 ids and two terminals, with stale ids, 0 and the largest u32 among the arguments. Every answer,
  refusal, notice and reused id agreed. They stranded about 5,600 stopped jobs, 800 by `give_up_child`.
- No ids, one id, no terminals and no room for input.
- A chain of 500,000 jobs that exit from the top down, and 500,000 terminals. Each took under a second.
- README.md's example, the demo and test/scale.stet. The output and times are as README.md says.
- Slips planted in a copy. `stet prove` refused a skipped child in an exit or a move, and a skipped
  member in a group's signal, so those loops are covered despite its "Not proved" line. It passed when
  every new process ignored SIGTTIN and SIGTTOU, a write discarded unread input, and
  `acquire_terminal` refused everyone. Those rules are only tested.

### For the owner to decide
README.md or NOTES.md names each of these, so none is a bug, but each could hurt a user. I saw them all.
1. **Giving up a child can hang it up,** though the ticket says that it "carries on as it was". 1 is
   the adopter and forks 2, which forks 3, gives it its own group and gives it up. If 3 was stopped, it
   gets SIGHUP, which usually ends a program. It does even if it's running and only a child of its own
   is stopped. That follows SPEC.md, and is the open question in NOTES.md. Also, if 3 has the
   foreground when it's given up, ^Z no longer stops it.
2. **An old login can take back a dropped line.** 1 acquires the terminal, the line drops, and 1
   survives its SIGHUP and acquires it again. The next login is refused, and 1 reads what's typed.
   Only a check in the kernel prevents this.
3. **A background job can take input by joining the foreground.** Shell 1 has the foreground, and its
   job 2 is in the background. 2 calls `set_group(2, 2, 1)`, and reads what was typed for the shell.
   POSIX allows this too.
4. **Input that was typed for a job reaches the shell** if the job exits without reading it, so a
   password could be run as a command. POSIX does the same, but has tcflush. Here a kernel has to
   build that from reads, which only work in the foreground.
5. **A stopped process can be left with nobody to resume it.** 1 forks 2, which is sent SIGSTOP, and 1
   exits with no terminal. 2 stays stopped and gets no notice, since its group was orphaned all along.
   The same happens if 2 is a job that SIGTSTP stopped, and 1 moves it into its own group and exits.
6. **Collecting a large group takes quadratic time.** A parent has two equal groups of exited children,
   and collects the older by waits for that group. That took 1.3 s with 50,000 children and 18 s with
   200,000, so a million would take minutes. As many waits for any child took 0.1 s.
