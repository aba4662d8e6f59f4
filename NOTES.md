# Notes

## Rules that must always hold
1. What's typed goes only to the job in its terminal's foreground. A background process never gets it.
2. Input that has been discarded is never read by anyone, and a discard that isn't granted loses none.
3. No process joins a group in another session.
4. A new process never inherits an old job, session or terminal by getting its number.
5. When a job with stopped members loses its last outside parent, each living member gets exactly one
   hangup and then one continue, whoever adopts it. A job that still has an outside parent isn't hung
   up as an orphan.
6. The stored counts of outside parents always match a full recount.
7. A child's exit is collected at most once, and its parent can always collect it until the child is
   reaped or given up. If it's given up and there's an adopter, that can collect it instead.
8. A parent is only told of its own children, and of changes that are still true. So it's never told
   again of a child that it gave up, unless it later adopts it.
9. A process that sleeps as README.md says never misses input or something to collect, even if it's
   stopped and continued meanwhile.
10. A call that's refused changes nothing and signals nobody.
11. An exit never searches all processes, so it's as quick on a full machine as on an empty one. It
    visits no children but its own, and giving up a child searches nobody's.
12. A wait for any child, or for one, is as quick with a million children as with a few. Collecting a
    job by waits for its group doesn't take quadratic time because the parent has another large job.
13. Nothing allocates after boot.

## Other rules
POSIX decides what SPEC.md and README.md leave open, apart from these.

### Processes and signals
- The id that has been free the longest is used first.
- The kernel can end a process that's stopped.
- A process that has exited gets no signals, though it's still in its group.
- A group that's already orphaned isn't hung up again. If a member is then stopped by SIGSTOP, or a
  parent moves a stopped child into it, that process stays stopped until someone continues it. So
  does one in its session leader's own group when that leader exits, unless it has the foreground.
- SIGTSTP, SIGTTIN and SIGTTOU don't stop an orphaned group's members, though a handler still gets
  them. A stop signal that changes nothing gives no notice, unless it's handled or blocked.
- A signal that's blocked stays blocked in a new program.
- A hangup that's sent by `signal_process` or `signal_group` comes alone, with no continue.

### Terminals
- A background read is refused if the reader is orphaned, or ignores or blocks SIGTTIN. A background
  write under TOSTOP is allowed if the caller ignores or blocks SIGTTOU.
- A background write, discard of input, or change of settings or foreground that isn't allowed is
  refused if the caller is orphaned, and otherwise answered with SIGTTOU.
- A background process can join the foreground group, or take the foreground by ignoring SIGTTOU,
  and then read. Rule 1 doesn't protect one job from another in the same session.
- When the foreground group ends, no group has the foreground until one is given it.

### Waiting
- A child has at most one uncollected change, and a signal that leaves its state alone is no change.
- A wait goes by the group that a child is in now. When no unreaped child fits, its refusal is ECHILD,
  even for a group or a process that doesn't exist.
- Changes of one kind from one call are collected in any order, and a call's SIGCHLDs come in no fixed
  order among its other notices.
- SIGCHLD never resumes a stopped parent.

### Adoption
- A stopped process can be named the adopter. One that has a parent is refused with EPERM, and one
  that has exited with ESRCH.
- An adopted child's uncollected change counts as new, so it goes to the back of the adopter's line.
  With no adopter, it's dropped.
- Giving up a child is refused if the caller doesn't exist or isn't running, then with ECHILD if it has
  no such unreaped child, and then with EPERM if it's the adopter.
- If giving up a stopped child hangs it up, the adopter gets just its continue, with one SIGCHLD.
