// The rule that keeps a bookmark from hiding a change. There's none for Bookmark.child, which only
// affects speed.

part of jobcontrol

// A bookmark only names children that are in its own queues, and no wait for a group has passed the
// change of a child that's now in it.
spec fn bookmarks_are_true(bookmarks: [Bookmark], changes: Changes, members: Lists) -> Bool {
  opaque
  (every parent, bookmark in bookmarks {
    every kind, passed in bookmark.passed {
      pending = changes.at(u32(passed.last))
      passed.last == no_process
        or (pending.parent != no_process
          and u32(pending.parent) == parent
          and pending.change.kind() == kind)
    }
  })
    and every child: u32 {
      not is_passed(bookmarks, changes, child, members.at(child).list)
    }
}

// Whether the next wait for this group would skip a child's change.
spec fn is_passed(bookmarks: [Bookmark], changes: Changes, child: u32, group: Int) -> Bool {
  Pending { parent, change, time } = changes.at(child)
  bookmark = bookmarks.get(u32(parent)) else return false
  passed = bookmark.passed[change.kind()]
  parent != no_process
    and group != 0
    and u32(passed.group) == group
    and passed.last != no_process
    and time <= changes.at(u32(passed.last)).time
}

spec fn Tables.has_passed(self, child: u32, group: u32) -> Bool {
  is_passed(@bookmarks, @changes, child, group)
}

// What a wait's search does.
spec fn Tables.has_only_searched(self, before: Tables) -> Bool {
  identical(self, Tables { ..before, bookmarks: @bookmarks })
}
