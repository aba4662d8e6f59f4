# Notes

## Open questions
SPEC.md is a brief, so POSIX decides what it leaves open, apart from these.

- **Does a move orphan a group, or only an exit?** POSIX hangs up a group only when an exit orphans
  it. SPEC.md says "a newly orphaned group", so a move to another group or session counts too.
- **Does init look after the children that it adopts?** Here it doesn't. There's no init, and a
  process whose parent exits has no parent. Otherwise a stopped job in init's session would wait for
  a parent that has never heard of it.
- **May a process read a terminal that isn't its session's?** POSIX lets it, with no job control.
  Here it's refused, since such a process isn't in that terminal's foreground.

## Rules that must always hold
1. What I type goes only to the job in my terminal's foreground. A background process never gets it.
2. No process joins a group in another session.
3. When a job with stopped members loses its last outside parent, each living member gets exactly
   one hangup and then one continue. A job that someone still looks after isn't hung up as an orphan.
4. The stored counts of outside parents always match a full recount.
5. An exit never searches all processes, so it's as quick on a full machine as on an empty one.
6. A new process never inherits an old job, session or terminal by getting its number.
7. A call that's refused changes nothing and signals nobody.
