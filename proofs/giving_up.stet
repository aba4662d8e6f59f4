// The proof that give_up_child, which is one handover, keeps its claims.

part of jobcontrol

spec fn Tables.may_give_up(self, child: u32) -> Bool {
  @is_valid()
    and @has_valid_adopter()
    and @changes_are_true()
    and @parent_of(child) != 0
    and @parent_of(child) != u32(@adopter)
}

proof fn before_giving_up(tables: Tables, child: u32) {
  require tables.may_give_up(child)
  claim tables.is_id(tables.group_of(child))
    and tables.looked_after.at(child) == tables.due_in(child)
}

// Restates the rule on the models in the terms that callers use.
proof fn giving_up_in_public(before: JobControl, after: JobControl, child: u32) {
  require after.tables.has_reported_handover(before.tables, child)
  require identical(after.tables.living, before.tables.living),
    before.tables.parent_of(child) != 0,
    before.tables.parent_of(child) != u32(after.adopter())
  require every other: u32 {
    after.tables.has_handed_over(before.tables, other, other == child)
  }

  claim after.has_told_parents(before)
  claim after.adopter() != no_process or after.uncollected(Pid(child)) is none

  parents_are_alive(before.tables)
}
