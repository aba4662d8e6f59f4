# Notes

## Open questions
SPEC.md is a brief, so POSIX decides what it leaves open, apart from these.

- **Does a move orphan a group, or only an exit?** POSIX hangs up a group only when an exit orphans
  it. SPEC.md says "a newly orphaned group", so a move to another group or session counts too.
- **Does init look after the children that it adopts?** Here it doesn't. There's no init, and a
  process whose parent exits has no parent. Otherwise a stopped job in init's session would wait for
  a parent that has never heard of it.
- **May a process use a terminal that isn't its session's?** POSIX lets it, with no job control.
  Here a read is refused, since such a process isn't in that terminal's foreground. So are a write
  and a change of settings, which also rules out `wall` and a daemon that logs to the console.
  Granting them would let an old login's jobs write on the next one's screen.
- **What does a job get after its session loses the terminal?** Here it's refused with ENOTTY, like
  any outsider. After a dropped line, POSIX gives a read the end of the file, and a write EIO.
- **Who hears of a dropped line?** POSIX hangs up only the session's leader, and the foreground
  group when that exits. Here both are hung up at once, so a leader that stays can't shield the job.
- **Should a stopped process be rescued if its group was an orphan all along?** SPEC.md and POSIX
  only hang up a newly orphaned group. So a process that's stopped in its session leader's own group
  stays stopped when that leader exits, unless the group has the foreground.

## Rules that must always hold
1. What I type goes only to the job in my terminal's foreground. A background process never gets it.
2. No process joins a group in another session.
3. When a job with stopped members loses its last outside parent, each living member gets exactly
   one hangup and then one continue. A job that someone still looks after isn't hung up as an orphan.
4. The stored counts of outside parents always match a full recount.
5. An exit never searches all processes, so it's as quick on a full machine as on an empty one.
6. A new process never inherits an old job, session or terminal by getting its number.
7. A call that's refused changes nothing and signals nobody.

## Other rules
- A group that's already orphaned isn't hung up again. If a member is then stopped by SIGSTOP, or a
  parent moves a stopped child into it, that process stays stopped until someone continues it.
- SIGTSTP, SIGTTIN and SIGTTOU don't stop an orphaned group's members, though a handler still gets
  them. A stop signal that changes nothing gives no notice, unless it's handled or blocked.
- A signal that's blocked stays blocked in a child and in a new program.
- A hangup that the package starts is always followed by a continue, even for a process that's
  running. One that's sent by `signal_process` or `signal_group` comes alone.
- When a session's leader exits, the session loses its terminal and the foreground group is hung up.
  If that exit also orphans the group, it's still hung up just once.
- A process that has exited stays in its group until it's reaped, but gets no signals, and its
  parent doesn't count as an outside parent.
- A background read is refused if the reader is orphaned, or ignores or blocks SIGTTIN. A background
  write under TOSTOP, or a change of settings or foreground, is allowed if the caller ignores or
  blocks SIGTTOU, and is otherwise refused if it's orphaned.
- A background process can join the foreground group, or take the foreground by ignoring SIGTTOU,
  and then read. The rule about input doesn't protect one job from another in the same session.
- When the foreground group ends, no group has the foreground until one is given it.
- Unread input goes to whichever group next reads in the foreground. A signal key or the loss of the
  terminal discards it, and a terminal with no session takes no input.
- The id that has been free the longest is used first.
- A stopped process can make no calls, but the kernel can still end it.
