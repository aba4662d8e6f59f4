// Where each parent's last wait for a group stopped, so that the next can carry on from there.
//
// Such a wait makes two searches, and a run of waits would take quadratic time if either began
// again each time. Only this file's functions use a bookmark. The searches set it, and the three
// functions after them keep it up.

part of jobcontrol

type Bookmarks {
  // Where the search of each parent's children stopped, indexed by its id. These only affect speed:
  // one may be any id, and is tested before it's used. bookmark_next_child keeps them useful.
  among_children: List<Pid>,
  // How far the search of each queue of changes got, indexed by queue_number. These affect answers,
  // since a wait trusts them. drop_change and rewind_bookmark keep them true.
  in_queues: List<Passed>,
}

// No child from the front of a queue up to `last` is in this group. `last` has to be in that queue,
// or else be no_process.
type Passed { group: GroupId = no_group, last: Pid = no_process }

fn Bookmarks.new(max_id: u32) -> Bookmarks {
  size = Int(max_id) + 1
  Bookmarks {
    among_children: List.filled(size, no_process),
    in_queues: List.filled(size * kind_count, Passed {}),
  }
}

// Returns whether a parent has a child in this group, and if so moves its bookmark.
//
// Two walks take turns. One starts at the first child, and so finds a new one at once. The other
// goes round from the bookmark, so a run of waits doesn't keep passing another job's members.
fn Tables.search_children(edit self, parent: Pid, group: GroupId) -> Bool {
  proved require @mirrors_models() and @is_id(u32(parent))
  claim result == any other: u32 { (old self).fits(other, parent, :group(group)) }
  claim @mirrors_models() and (result or identical(self, old self))

  first = @read_process(parent).first_child
  var child = first, guess = @bookmarks.among_children[u32(parent)]
  while child != no_process {
    invariant child == no_process or @parent_of(u32(child)) == u32(parent)
    invariant every other: u32 {
      if @children.is_before(other, u32(parent), u32(child)) { @group_of(other) != u32(group) }
    }

    decreases @children.at(u32(child)).rank

    if not @is_child_of(guess, parent) { guess = first }
    if @read_process(child).group == group or @read_process(guess).group == group {
      @bookmarks.among_children[u32(parent)] = guess
      return true
    }

    child = @read_process(child).next_sibling
    guess = @read_process(guess).next_sibling
  }

  false
}

// Returns the first child in a parent's queue that's in this group, or no_process, and moves the
// bookmark over the children ahead of it.
fn Tables.search_queue(edit self, parent: Pid, kind: Kind, group: GroupId) -> Pid {
  proved require @mirrors_models() and @is_id(u32(parent)) and group != no_group
  claim @mirrors_models() and @has_only_searched(old self)
  claim u32(result) < @entries.size
  claim result == no_process
    or (@changes.at(u32(result)).is_in(parent, kind) and @group_of(u32(result)) == u32(group))

  claim every other: u32 {
    if @changes.at(other).is_in(parent, kind) and @group_of(other) == u32(group) {
      @is_no_newer(result, other)
    }
  }

  passed = @bookmarks.in_queues[queue_number(parent, kind)]
  can_carry_on = passed.group == group and passed.last != no_process
  var child = if can_carry_on { @changes.next(passed.last) } else { @changes.oldest(parent, kind) }
  while child != no_process and @read_process(child).group != group {
    invariant @mirrors_models() and @has_only_searched(old self)
    invariant child == no_process or @changes.at(u32(child)).is_in(parent, kind)

    // The queue is in order, so the walk hasn't passed any child that's in the group.
    invariant every other: u32 {
      if @changes.at(other).is_in(parent, kind) and @group_of(other) == u32(group) {
        @is_no_newer(child, other)
      }
    }

    decreases if child == no_process { 0 } else { @changes.now() - @changes.at(u32(child)).time }

    @bookmarks.in_queues[queue_number(parent, kind)] = Passed { group, last: child }
    child = @changes.next(child)
  }

  child
}

// For a child that's leaving its parent. Without this, reaping the bookmarked child would send the
// next search back to the first one, though its answer would be the same.
fn Tables.bookmark_next_child(edit self, parent: Pid, child: Pid, next: Pid) {
  proved require @mirrors_models() and @is_id(u32(parent))
  claim @mirrors_models()

  // After the last child, a search goes back to the first anyway.
  if next == no_process { return }

  edit bookmark = @bookmarks.among_children[u32(parent)]
  if bookmark == child { bookmark = next }
}

// Drops a child's uncollected change, if it has one. A bookmark on it steps back, or else a wait
// could carry on from a link that's stale, or is now in another queue.
fn Tables.drop_change(edit self, child: Pid) {
  proved require @mirrors_models() and u32(child) < @entries.size
  claim @mirrors_models() and @changes.now() == (old @changes).now()
  claim @changes.at(u32(child)) == Pending {}
  claim every other: u32 {
    other == u32(child) or @changes.at(other) == (old @changes).at(other)
  }

  Slot { parent, older, .. } = @changes.slots[u32(child)]
  if parent == no_process { return }

  queue = @changes.unlink(child)
  edit passed = @bookmarks.in_queues[queue]
  if passed.last == child { passed.last = older }
}

// For a child that's about to join a group. Waits for that group may have passed its change, and
// would never collect it if they didn't start again.
fn Tables.rewind_bookmark(edit self, child: Pid, group: GroupId) {
  proved require @mirrors_models() and u32(child) < @entries.size
  claim @mirrors_models() and not @has_passed(u32(child), u32(group))

  Slot { parent, change, .. } = @changes.slots[u32(child)]
  if parent == no_process { return }

  edit passed = @bookmarks.in_queues[queue_number(parent, change.kind())]
  if passed.group == group { passed.last = no_process }
}
