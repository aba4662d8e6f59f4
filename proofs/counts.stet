// What the proofs of several calls need to say about the groups' counts.

part of jobcontrol

// Whether two states agree on everything that a count of outside parents depends on.
spec fn Tables.has_same_processes(self, other: Tables) -> Bool {
  @members == other.members
    and @children == other.children
    and @sessions == other.sessions
    and identical(@living, other.living)
    and identical(@adopted, other.adopted)
}

// This process, and nobody else, has stopped being counted, if it was.
spec fn Tables.has_uncounted(self, before: Tables, pid: u32) -> Bool {
  if before.looked_after.at(pid) == 0 {
    identical(self, before)
  } else {
    @looked_after == before.looked_after.with_item(pid, 0) and @has_hung_up_and_reported(before, 0)
  }
}

spec fn Tables.is_blank_group(self, group: u32) -> Bool {
  @members.at(group).first == 0 and @stopped.count(group) == 0 and @looked_after.count(group) == 0
}

// A group with no members counts nobody.
proof fn counts_nobody(tables: Tables, group: u32) {
  require tables.mirrors_models(), tables.stops_are_counted(), tables.parents_are_counted()
  require group != 0, tables.members.at(group).first == 0
  claim tables.stopped.count(group) == 0 and tables.looked_after.count(group) == 0
  claim every pid: u32 { tables.group_of(pid) != group }

  emptiness(tables.stopped, group)
  emptiness(tables.looked_after, group)
}
