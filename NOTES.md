# Notes

## Open questions
None.

## Rules that must always hold
1. What I type goes only to the job in my terminal's foreground. A background process never gets it.
2. No process joins a group in another session.
3. When a job with stopped members loses its last outside parent, each living member gets exactly
   one hangup and then one continue. A job that someone still looks after isn't hung up as an orphan.
4. The stored counts of outside parents always match a full recount.
5. An exit never searches all processes, so it's as quick on a full machine as on an empty one.
   Nor does it search the adopter's children, unless they're its own.
6. A new process never inherits an old job, session or terminal by getting its number.
7. A call that's refused changes nothing and signals nobody.
8. A parent collects each child's exit at most once, and can always do so until that child is reaped
   or given up. It's never told of a process that isn't its child, or of a change that's no longer true.
9. A parent that sleeps until SIGCHLD, or until it resumes if it's stopped, never misses something to
   collect.
10. Adoption never spares a stopped job its hangup.
11. A wait for any child, or for one, is as quick with a million children as with a few.
12. Nothing allocates after boot.
13. Once I've given up a child, I'm never told of it again, unless I later adopt it.
14. If there's an adopter, giving up a child never loses its exit status.
15. Giving up a child never searches the caller's children or the adopter's.
16. A process that sleeps as README.md says misses nothing by being stopped and continued.
17. Input that has been discarded is never read by anyone, and a discard that isn't granted loses none.
18. Collecting a job by waits for its group doesn't take quadratic time because the parent has another
    large job.

## Other rules
SPEC.md is a brief, so POSIX decides what it leaves open, apart from these.

- Moving to another group or session, or giving up a child, can orphan a group, just as an exit can.
  A shell that wants a stopped job to survive being given up has to continue it first.
- A move with a process or a group of 0 answers just as if the ids that they stand for had been given.
- A group that's already orphaned isn't hung up again. If a member is then stopped by SIGSTOP, or a
  parent moves a stopped child into it, that process stays stopped until someone continues it. So
  does one in its session leader's own group when that leader exits, unless it has the foreground.
- SIGTSTP, SIGTTIN and SIGTTOU don't stop an orphaned group's members, though a handler still gets
  them. A stop signal that changes nothing gives no notice, unless it's handled or blocked.
- A signal that's blocked stays blocked in a child and in a new program.
- A hangup that the package starts is always followed by a continue, even for a process that's
  running. One that's sent by `signal_process` or `signal_group` comes alone.
- When a session's leader exits, the session loses its terminal and the foreground group is hung up.
  If that exit also orphans the group, it's still hung up just once.
- A dropped line hangs up the session's leader and the foreground group at once.
- A process can't read, write or change a terminal that isn't its session's. It's refused with
  ENOTTY, and so is a job whose session has lost the terminal.
- A process that has exited stays in its group until it's reaped, but gets no signals, and its
  parent doesn't count as an outside parent.
- A background read is refused if the reader is orphaned, or ignores or blocks SIGTTIN. A background
  write under TOSTOP, or a change of settings or foreground, is allowed if the caller ignores or
  blocks SIGTTOU, and is otherwise refused if it's orphaned.
- A background process can join the foreground group, or take the foreground by ignoring SIGTTOU,
  and then read. The rule about input doesn't protect one job from another in the same session.
- When the foreground group ends, no group has the foreground until one is given it.
- Unread input goes to whichever group next reads in the foreground. A signal key or the loss of the
  terminal discards it, and a terminal with no session takes no input.
- A process's discard of unread input is granted, refused or answered with SIGTTOU exactly when a
  change of settings would be. It succeeds if there's none, and when granted changes nothing else.
- The id that has been free the longest is used first.
- A stopped process can make no calls, but the kernel can still end it. Its sleeping call is put off,
  and is repeated when it resumes, whether or not anything came meanwhile.
- A child has at most one uncollected change: its exit, stop or continue, whatever caused that. A
  newer one replaces it, and a signal that leaves the child's state alone is no change.
- An exit's status is any unsigned 32-bit number, and is 0 if none is given.
- A wait is refused with ECHILD if no unreaped child fits. It goes by the group that a child is in
  now, and a group or a process that doesn't exist is refused in the same way.
- A wait collects exits first, then stops, then continues, and the oldest first within each. Those
  from one call come in any order. Collecting an exit reaps the child, and `reap` discards its change.
- A call sends a living parent one SIGCHLD for each child that has something new to collect, in no
  fixed order among its other notices. SIGCHLD never resumes a stopped parent.
- A child that moves to another group with an uncollected change causes no second SIGCHLD.
- Only a living process with no parent can be named the adopter, even if it's stopped. One that has a
  parent is refused with EPERM, and one that has exited with ESRCH.
- The adopter gets the unreaped children of each process that exits, and their uncollected changes
  count as new. A process with no parent never gets one. Once the adopter exits, there's none.
- An adopter is never an outside parent to a child that it adopted, even after another is named in
  its place. In every other way it's that child's parent.
- A running process can give up any unreaped child, even one that has exited, started a new program
  or left its session. The adopter adopts it at once, and its uncollected change counts as new. With no
  adopter, it has no parent and its change is dropped. It keeps its id, group, session and children.
- Giving up a child is refused if the caller doesn't exist or isn't running, then with ECHILD if it has
  no such unreaped child, and then with EPERM if it's the adopter.
- If giving up a stopped child hangs it up, the adopter gets just its continue, with one SIGCHLD.
