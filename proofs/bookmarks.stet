// The rule that keeps a bookmark from hiding a change. There's none for those among the children,
// which only affect speed.

part of jobcontrol

// A bookmark only names a child that's in its own queue, and no wait for a group has passed the
// change of a child that's now in it.
spec fn bookmarks_are_true(bookmarks: [Passed], changes: Changes, members: Lists) -> Bool {
  opaque
  (every queue, passed in bookmarks {
    Pending { parent, change, .. } = changes.at(u32(passed.last))
    passed.last == no_process
      or (parent != no_process and queue_number(parent, change.kind()) == queue)
  })
    and every child: u32 {
      not is_passed(bookmarks, changes, child, members.at(child).list)
    }
}

// Whether the next wait for this group would skip a child's change.
spec fn is_passed(bookmarks: [Passed], changes: Changes, child: u32, group: Int) -> Bool {
  Pending { parent, change, time } = changes.at(child)
  passed = bookmarks.get(queue_number(parent, change.kind())) else return false
  parent != no_process
    and group != 0
    and u32(passed.group) == group
    and passed.last != no_process
    and time <= changes.at(u32(passed.last)).time
}

spec fn Tables.has_passed(self, child: u32, group: u32) -> Bool {
  is_passed(@bookmarks.in_queues, @changes, child, group)
}

// What a wait's search does.
spec fn Tables.has_only_searched(self, before: Tables) -> Bool {
  identical(self, Tables { ..before, bookmarks: @bookmarks })
}
