// Job control for a small kernel: processes, their groups and sessions, and who may use a terminal.
//
// All the state is one JobControl, whose memory is allocated when it's made. Its records are linked
// by their ids, so a call only visits the processes that it affects.

pub module

// In a kernel, a panic or an endless loop stops the machine.
must only panic explicitly
must terminate

import ./proofs/lists { Lists, neighbors, start_walk, walk }
import ./proofs/tally { Tally, bounds, emptiness, has_room, matches_search }
import ./src/byte_queue { ByteQueue }

part src/ids, src/processes, src/groups, src/orphans, src/signals, src/terminals, src/input
part src/changes, src/waiting, src/bookmarks, src/adoption

// The terms that the package's claims use, and that an importer's can use too. None of them is
// compiled. Each reads the real records, apart from those about past notices and times, and its
// own claim ties it to the proofs' models.
part src/terms/processes, src/terms/signals, src/terms/orphans, src/terms/terminals
part src/terms/waiting

// What's true between calls.
part src/valid

// The proofs that calls share, by subject.
part proofs/mirror, proofs/rules, proofs/counts, proofs/signals, proofs/hangups, proofs/terminals
part proofs/queues, proofs/bookmarks, proofs/reports, proofs/adoption

// The proofs that only one kind of call needs.
part proofs/exits, proofs/moves, proofs/waits, proofs/giving_up

// Processes, groups and sessions share one range of numbers, starting at 1. A group or a session
// has the number of the process that started it.
pub type Pid = distinct u32
pub type GroupId = distinct u32
pub type SessionId = distinct u32

// Why a call was refused, and the nearest POSIX error. A refused call changes nothing.
pub table Refusal    | errno: Str | reason: Str {
  out_of_ids         | "EAGAIN"   | "every process id is in use"
  no_such_process    | "ESRCH"    | "there's no such process"
  not_running        | "ESRCH"    | "the caller isn't running"
  not_exited         | "ECHILD"   | "the process hasn't exited"
  not_a_child        | "ESRCH"    | "the process is neither the caller nor its child"
  already_execed     | "EACCES"   | "the child has already started a new program"
  other_session      | "EPERM"    | "the process or group is in another session"
  no_such_group      | "EPERM"    | "there's no such group"
  leads_session      | "EPERM"    | "a session's leader can't leave its group"
  leads_group        | "EPERM"    | "a group already has the caller's id"
  no_such_terminal   | "ENXIO"    | "there's no such terminal"
  not_session_leader | "EPERM"    | "only a session's leader can acquire a terminal"
  has_terminal       | "EPERM"    | "the session already has a terminal"
  terminal_taken     | "EPERM"    | "the terminal belongs to another session"
  not_own_terminal   | "ENOTTY"   | "the caller's session doesn't have that terminal"
  in_background      | "EIO"      | "the caller is in the background, and can't be stopped"
  no_session         | "EIO"      | "no session has the terminal"
  no_such_child      | "ECHILD"   | "the caller has no such child"
  has_parent         | "EPERM"    | "a process that has a parent can't be the adopter"
  is_adopter         | "EPERM"    | "the adopter has nobody to give a child to"
}

Refusal is Shown {
  fn text(self) -> Text { @reason }
}

// The process, the group and the session that share a number. They're stored together since a call
// that reads a leader usually reads its group too.
type Entry { process: Process = Process {}, group: Group = Group {}, session: Session = Session {} }

// The records, and the steps that a call is made of. A step may leave them half updated.
type Tables {
  // Indexed by id. Entry 0 is never in use, so a link of 0 means "none".
  entries: List<Entry>,
  first_free: Pid = no_process,
  last_free: Pid = no_process,
  terminals: List<Terminal>,
  changes: Changes,
  bookmarks: Bookmarks,
  adopter: Pid = no_process,
  // These models are only for the proofs, and hold nothing at run time.
  members: ProofOnly<Lists>,
  children: ProofOnly<Lists>,
  free_ids: ProofOnly<Lists>,
  living: ProofOnly<SpecSet<Int>> = proof_only(SpecSet<Int>()),
  adopted: ProofOnly<SpecSet<Int>> = proof_only(SpecSet<Int>()),
  // Each group is counted toward its session.
  sessions: ProofOnly<Tally>,
  // The processes that each group counts in stopped_members, and in outside_parents.
  stopped: ProofOnly<Tally>,
  looked_after: ProofOnly<Tally>,
  // Every notice that has been passed to the kernel.
  notices: ProofOnly<List<Sent>> = proof_only([]),
}

// The tables as they are between calls. A call that a claim leaves out with `except` has claims of
// its own on that subject.
pub type JobControl { tables: Tables }
  // --- The whole system ---
  // The links, counts, free ids and terminals all agree with each other.
  claim @tables.is_valid()
  // No call changes the limits that it was made with.
  claim every pub method {
    @max_id() == (old self).max_id()
      and every id: TerminalId { @input_capacity(id) == (old self).input_capacity(id) }
  }
  // A refused call changes nothing, and signals nobody.
  claim every pub method {
    if fails { identical(self, old self) }
  }

  // --- Processes and their parents ---
  // Only an exit ends a process.
  claim every pub method except [exit] {
    every pid: Pid { @state(pid) != :exited or (old self).state(pid) == :exited }
  }
  // Unless it's given up, a process keeps its parent until that exits, and then has the adopter, if
  // any. Nothing else makes it an adopted child. Every recount rests on this.
  claim every pub method except [give_up_child] {
    every pid: Pid {
      was = (old self).stored_parent(pid)
      (old self).stored_group(pid) == no_group
        or @stored_group(pid) == no_group
        or if was != no_process and @state(was) == :exited {
          @stored_parent(pid) == @adopter() and (@adopter() == no_process or @is_adopted(pid))
        } else {
          @stored_parent(pid) == was and @is_adopted(pid) == (old self).is_adopted(pid)
        }
    }
  }
  // The adopter is alive, and has no parent.
  claim @tables.has_valid_adopter()
  // The adopter only changes when one is named, or by an exit.
  claim every pub method except [set_adopter, exit] { @adopter() == (old self).adopter() }

  // --- Waiting ---
  // Each uncollected change is still true, and an exit stays until its child is reaped.
  claim @tables.changes_are_true()
  // A parent gets each new change, with one SIGCHLD. While the child is its own, only a wait or a
  // reap takes that change from it.
  claim every pub method except [wait, reap] { @has_told_parents(old self) }
  // A parent that sleeps until SIGCHLD never misses something to collect.
  claim every pub method { @has_woken_parents(old self) }
  // A process that has given up a child never hears of it again, unless it adopts it.
  claim every pub method { @has_kept_strangers_apart(old self) }

  // --- Groups and sessions ---
  // A process only joins or leaves a group when it starts, moves or is reaped.
  claim every pub method except [spawn, fork, reap, wait, set_group, start_session] {
    every pid: Pid { @stored_group(pid) == (old self).stored_group(pid) }
  }
  // A group stays in its session for as long as it exists.
  claim every pub method {
    every group: GroupId {
      was = (old self).group_session(group)
      was == no_session or @group_session(group) == no_session or @group_session(group) == was
    }
  }
  // Only an exit, a move or giving up a child can orphan a group.
  claim every pub method except [exit, set_group, start_session, give_up_child] {
    every group: GroupId {
      group == no_group
        or @recount_outside_parents(group) == (old self).recount_outside_parents(group)
    }
  }

  // --- Terminals ---
  // A terminal only changes sessions when it's acquired or hung up, or by an exit.
  claim every pub method except [acquire_terminal, hang_up, exit] {
    every id: TerminalId { @owner(id) == (old self).owner(id) }
  }
  // Only these calls give a group the foreground. It's only lost with the group or the terminal.
  claim every pub method except [acquire_terminal, set_foreground] {
    every id: TerminalId {
      was = (old self).foreground(id)
      @foreground(id) == was
        or (@foreground(id) == no_group
          and (@owner(id) == no_session or @group_session(was) == no_session))
    }
  }
  // Input that was typed for one session is never left for the next.
  claim every pub method {
    every id: TerminalId { @owner(id) == (old self).owner(id) or @unread(id).is_empty() }
  }
  // While a session keeps its terminal, only these calls add or take input, so typing ahead works.
  claim every pub method except [type_in, read, press, discard_input] {
    every id: TerminalId {
      @owner(id) != (old self).owner(id) or @unread(id) == (old self).unread(id)
    }
  }

// Makes an empty system, whose ids run from 1 to max_id. Each terminal holds up to
// input_capacity bytes that haven't been read.
pub fn JobControl.new(
  max_id: u32,
  terminal_count: u32 = 1,
  input_capacity: Size = 4096,
) -> JobControl {
  claim result.max_id() == max_id and every pid: Pid { result.stored_group(pid) == no_group }
  claim result.adopter() == no_process
  claim every id: TerminalId {
    result.input_capacity(id) == if u32(id) < terminal_count { input_capacity } else { 0 }
  }

  var tables = Tables {
    entries: List.filled(Int(max_id) + 1, Entry {}),
    terminals: List.filled(terminal_count, Terminal { input: ByteQueue.new(input_capacity) }),
    changes: Changes.new(max_id),
    bookmarks: Bookmarks.new(max_id),
    members: proof_only(Lists.empty(max_id + 1)),
    children: proof_only(Lists.empty(max_id + 1)),
    free_ids: proof_only(Lists.empty(max_id + 1)),
    sessions: proof_only(Tally.empty(max_id + 1)),
    stopped: proof_only(Tally.empty(max_id + 1)),
    looked_after: proof_only(Tally.empty(max_id + 1)),
  }

  for number in 1..Int(max_id) + 1 {
    invariant every id: u32 { tables.is_free(id) == (0 < id < number) }

    tables.release_if_unused(u32(number))
  }

  JobControl { tables }
}
