// The changes that parents have yet to collect.
//
// Each parent has a queue for each kind of change, so a wait never has to pass over one that it
// didn't ask for. They're linked both ways, since a change can be replaced from anywhere in one.

part of jobcontrol

// What a child did. An exit has its status, and a stop has the signal that caused it.
pub type ChildChange = exited(u32) | stopped(Signal) | continued

// The kinds of change are numbered in the order that they're collected.
const kind_count = 3

type Kind = Int where 0 <= it < kind_count

const exit_kind: Kind = 0
const stop_kind: Kind = 1
const continue_kind: Kind = 2

fn ChildChange.kind(self) -> Kind {
  match self {
    :exited(_) => exit_kind
    :stopped(_) => stop_kind
    :continued => continue_kind
  }
}

// A child's place in a queue. If the parent is no_process, it has none, and the rest is stale.
type Slot {
  parent: Pid = no_process,
  change: ChildChange = :continued,
  older: Pid = no_process,
  newer: Pid = no_process,
}

type Queue { oldest: Pid = no_process, newest: Pid = no_process }

// How far waits for a group have searched a queue, so that the next one needn't start again. No
// child from the front of the queue up to last_passed is in that group.
type Bookmark { group: GroupId = no_group, last_passed: Pid = no_process }

type Changes {
  // Indexed by the child's id.
  slots: List<Slot>,
  // These two are indexed by queue_number.
  queues: List<Queue>,
  bookmarks: List<Bookmark>,
  times: ProofOnly<Times>,
}
  claim are_linked(@slots, @queues, @times)
  claim are_in_their_queues(@bookmarks, @slots)

fn queue_number(parent: Pid, kind: Kind) -> Int { Int(u32(parent)) * kind_count + kind }

fn Changes.new(max_id: u32) -> Changes {
  claim result.size() == max_id + 1 and every child: u32 { result.at(child) == Pending {} }

  size = Int(max_id) + 1
  Changes {
    slots: List.filled(size, Slot {}),
    queues: List.filled(size * kind_count, Queue {}),
    bookmarks: List.filled(size * kind_count, Bookmark {}),
    times: proof_only(Times { now: 1, posted: range_list(0, size).map(_ => 0) }),
  }
}

// A child's uncollected change, if it has one.
fn Changes.get(self, child: Pid) -> ChildChange? {
  proved require u32(child) < @size()
  claim result
    == if @at(u32(child)).parent == no_process { none } else { some(@at(u32(child)).change) }

  slot = @slots[u32(child)]
  if slot.parent == no_process { none } else { slot.change }
}

// The child that has a parent's oldest change of this kind, or no_process.
fn Changes.oldest(self, parent: Pid, kind: Kind) -> Pid {
  proved require u32(parent) < @size()
  claim u32(result) < @size() and (result == no_process or @at(u32(result)).is_in(parent, kind))
  claim every other: u32 {
    if @at(other).is_in(parent, kind) {
      result != no_process and @at(u32(result)).time <= @at(other).time
    }
  }

  @queues[queue_number(parent, kind)].oldest
}

// The child that's behind this one in its queue, or no_process.
fn Changes.next(self, child: Pid) -> Pid {
  spec own = @at(u32(child))

  proved require own.parent != no_process
  claim u32(result) < @size()
  claim result == no_process
    or (@at(u32(result)).is_in(own.parent, own.change.kind()) and @at(u32(result)).time > own.time)
  claim every other: u32 {
    if other != u32(child)
        and @at(other).is_in(own.parent, own.change.kind())
        and @at(other).time >= own.time {
      result != no_process and @at(u32(result)).time <= @at(other).time
    }
  }

  @slots[u32(child)].newer
}

// The first child in a parent's queue that waits for this group haven't passed, or no_process.
fn Changes.first_unpassed(self, parent: Pid, kind: Kind, group: GroupId) -> Pid {
  proved require u32(parent) < @size() and group != no_group
  claim u32(result) < @size() and (result == no_process or @at(u32(result)).is_in(parent, kind))
  claim every other: u32 {
    if @at(other).is_in(parent, kind) and @passed_by(other) != group {
      result != no_process and @at(u32(result)).time <= @at(other).time
    }
  }

  bookmark = @bookmarks[queue_number(parent, kind)]
  if bookmark.group == group and bookmark.last_passed != no_process {
    @next(bookmark.last_passed)
  } else {
    @oldest(parent, kind)
  }
}

// Notes that neither this child nor any ahead of it in its queue is in the group.
fn Changes.pass(edit self, child: Pid, group: GroupId) {
  spec own = (old self).at(u32(child))

  proved require own.parent != no_process
  claim @differs_only_in_bookmarks(old self)
  claim every other: u32 {
    @passed_by(other)
      == if not @at(other).is_in(own.parent, own.change.kind()) {
        (old self).passed_by(other)
      } else if @at(other).time <= own.time {
        group
      } else {
        no_group
      }
  }

  Slot { parent, change, .. } = @slots[u32(child)]
  @bookmarks[queue_number(parent, change.kind())] = Bookmark { group, last_passed: child }
}

// Waits for a group may have passed a child that's about to join it, so they have to start again.
fn Changes.rewind(edit self, child: Pid, group: GroupId) {
  proved require u32(child) < @size()
  claim @differs_only_in_bookmarks(old self) and @has_passed_no_more(old self)
  claim group == no_group or @passed_by(u32(child)) != group

  Slot { parent, change, .. } = @slots[u32(child)]
  if parent == no_process { return }

  edit bookmark = @bookmarks[queue_number(parent, change.kind())]
  if bookmark.group == group { bookmark.last_passed = no_process }
}

// Puts a change at the back of its queue, in place of any that the child had.
fn Changes.post(edit self, child: Pid, parent: Pid, change: ChildChange) {
  proved require 0 < u32(child) < @size() and 0 < u32(parent) < @size()
  claim @size() == (old self).size() and @now() > (old self).now()
  claim @at(u32(child)) == Pending { parent, change, time: (old self).now() }
  claim every other: u32 { other == u32(child) or @at(other) == (old self).at(other) }
  claim @has_passed_no_more(old self)

  @discard(child)
  queue = queue_number(parent, change.kind())
  older = replace(edit @queues[queue].newest, child)
  if older == no_process { @queues[queue].oldest = child } else { @slots[u32(older)].newer = child }
  @slots[u32(child)] = Slot { parent, change, older }
  @times = proof_only(
    Times { now: @times.now + 1, posted: @times.posted.with_item_at(u32(child), @times.now) }
  )
}

// Drops a child's change, if it has one.
fn Changes.discard(edit self, child: Pid) {
  proved require u32(child) < @size()
  claim @size() == (old self).size() and @now() == (old self).now()
  claim @at(u32(child)) == Pending {}
  claim every other: u32 { other == u32(child) or @at(other) == (old self).at(other) }
  claim @has_passed_no_more(old self)

  Slot { parent, change, older, newer } = @slots[u32(child)]
  if parent == no_process { return }

  queue = queue_number(parent, change.kind())
  if older == no_process { @queues[queue].oldest = newer } else { @slots[u32(older)].newer = newer }
  if newer == no_process { @queues[queue].newest = older } else { @slots[u32(newer)].older = older }
  if @bookmarks[queue].last_passed == child { @bookmarks[queue].last_passed = older }
  @slots[u32(child)].parent = no_process
}
