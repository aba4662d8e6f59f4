import jobcontrol { GroupId, JobControl, Pid }

pub fn children(jobs: JobControl, parent: Pid) -> List<Pid> {
  var found = List<Pid>()
  jobs.each_child(parent, child => found.push(child))
  found.sorted()
}

pub fn members(jobs: JobControl, group: GroupId) -> List<Pid> {
  var found = List<Pid>()
  jobs.each_member(group, member => found.push(member))
  found.sorted()
}
