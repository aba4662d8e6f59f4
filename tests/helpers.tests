import jobcontrol { GroupId, JobControl, Pid }

pub fn children(jobs: JobControl, parent: Pid) -> List<Pid> {
  var found = List<Pid>()
  jobs.each_child(parent, child => found.push(child))
  found.sorted()
}

pub fn members(jobs: JobControl, group: GroupId) -> List<Pid> {
  var found = List<Pid>()
  jobs.each_member(group, member => found.push(member))
  found.sorted()
}

// Forks a child into a group of its own, as a shell does for a command.
pub fn start_job(edit jobs: JobControl, shell: Pid) -> Pid {
  child = jobs.fork(shell)
  jobs.set_group(shell, child, child.own_group())
  child
}
