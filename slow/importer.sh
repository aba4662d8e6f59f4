#!/bin/sh
# Adds the package to a new project, as a kernel would, and proves the main rules there for that
# project's own notice function. Run it from the package's top folder. It can take a few minutes.
set -eu

package=$PWD
kernel=$(mktemp -d)
trap 'rm -rf "$kernel"' EXIT
cd "$kernel"
stet new . tool empty > /dev/null

stet add "$package" kernel/jobcontrol > added.txt 2>&1 || { cat added.txt; exit 1; }
if grep -E 'unproved|may not terminate|NOT PROVED' added.txt; then exit 1; fi

cat > src/main.stet << 'END'
import kernel/jobcontrol { Access, GroupId, JobControl, Notice, Pid, TerminalId }

// Unlike the package's own notice functions, this one edits, allocates, loops and can panic.
fn deliver(edit pending: List<Notice>, notice: Notice) {
  if pending.has(notice) { panic("a notice came twice") }
  pending.push(notice)
}

fn sys_exit(edit jobs: JobControl, pid: Pid, edit pending: List<Notice>) {
  claim if succeeds {
    jobs.has_hung_up_just_the_stranded(old jobs, (old jobs).foreground_under(pid))
  }

  claim jobs.has_told_parents(old jobs) and jobs.has_woken_parents(old jobs)
  claim if succeeds { jobs.has_rescued_dependents(old jobs, pid) }

  jobs.exit(pid, notice => deliver(edit pending, notice))
}

fn sys_setpgid(edit jobs: JobControl, pid: Pid, group: GroupId, edit pending: List<Notice>) {
  claim if succeeds { jobs.stored_session(pid) == (old jobs).stored_session(pid) }
  claim if succeeds { jobs.has_hung_up_just_the_stranded(old jobs, GroupId(0)) }

  jobs.set_group(pid, pid, group, notice => deliver(edit pending, notice))
}

fn sys_give_up(edit jobs: JobControl, caller: Pid, child: Pid, edit pending: List<Notice>) {
  claim if succeeds { jobs.is_stranger_to(old jobs, caller, child) }
  claim if succeeds { jobs.has_hung_up_just_the_stranded(old jobs, GroupId(0)) }
  claim jobs.has_told_parents(old jobs) and jobs.has_kept_strangers_apart(old jobs)

  jobs.give_up_child(caller, child, notice => deliver(edit pending, notice))
}

fn sys_tcflush(edit jobs: JobControl, pid: Pid, id: TerminalId, edit pending: List<Notice>)
    -> Access {
  claim if succeeds and result == :granted {
    jobs.unread(id).is_empty()
  } else {
    jobs.unread(id) == (old jobs).unread(id)
  }

  jobs.discard_input(pid, id, notice => deliver(edit pending, notice))
}

fn main() {
  var jobs = JobControl.new(max_id: 8), pending = List<Notice>()
  shell = jobs.spawn()
  job = jobs.fork(shell)
  sys_setpgid(edit jobs, job, job.own_group(), edit pending)
  jobs.signal_process(job, :stop, _ => {})
  jobs.set_adopter(jobs.spawn())
  sys_give_up(edit jobs, shell, jobs.fork(shell), edit pending)
  sys_exit(edit jobs, shell, edit pending)
  login = jobs.spawn()
  jobs.acquire_terminal(login, TerminalId(0))
  _ = sys_tcflush(edit jobs, login, TerminalId(0), edit pending)
  Console.print(pending.map(notice => notice.signal.posix_name).join(" "))
}
END

stet prove --thorough
test "$(stet run src/main.stet)" = "SIGHUP SIGCONT SIGCHLD"
echo "The importer's claims are proved."
