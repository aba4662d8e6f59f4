// The changes that parents have yet to collect.
//
// Each parent has a queue for each kind of change, so a wait never has to pass over one that it
// didn't ask for. They're linked both ways, since a change can be replaced from anywhere in one.

part of jobcontrol

// What a child did. An exit has its status, and a stop has the signal that caused it.
pub type ChildChange = exited(u32) | stopped(Signal) | continued

// The kinds of change are numbered in the order that they're collected.
const kind_count = 3

type Kind = Int where 0 <= it < kind_count

const exit_kind: Kind = 0
const stop_kind: Kind = 1
const continue_kind: Kind = 2

fn ChildChange.kind(self) -> Kind {
  match self {
    :exited(_) => exit_kind
    :stopped(_) => stop_kind
    :continued => continue_kind
  }
}

// A child's place in a queue. If the parent is no_process, it has none, and the rest is stale.
type Slot {
  parent: Pid = no_process,
  change: ChildChange = :continued,
  older: Pid = no_process,
  newer: Pid = no_process,
}

type Queue { oldest: Pid = no_process, newest: Pid = no_process }

type Changes {
  // Indexed by the child's id.
  slots: List<Slot>,
  // Indexed by queue_number.
  queues: List<Queue>,
  times: ProofOnly<Times>,
}
  claim are_linked(@slots, @queues, @times)

fn queue_number(parent: Pid, kind: Kind) -> Int { Int(u32(parent)) * kind_count + kind }

fn Changes.new(max_id: u32) -> Changes {
  claim result.size() == max_id + 1 and every child: u32 { result.at(child) == Pending {} }

  size = Int(max_id) + 1
  Changes {
    slots: List.filled(size, Slot {}),
    queues: List.filled(size * kind_count, Queue {}),
    times: proof_only(Times { now: 1, posted: range_list(0, size).map(_ => 0) }),
  }
}

// A child's uncollected change, if it has one.
fn Changes.get(self, child: Pid) -> ChildChange? {
  proved require u32(child) < @size()
  claim result
    == if @at(u32(child)).parent == no_process { none } else { some(@at(u32(child)).change) }

  slot = @slots[u32(child)]
  if slot.parent == no_process { none } else { slot.change }
}

// The child that has a parent's oldest change of this kind, or no_process.
fn Changes.oldest(self, parent: Pid, kind: Kind) -> Pid {
  proved require u32(parent) < @size()
  claim u32(result) < @size() and (result == no_process or @at(u32(result)).is_in(parent, kind))
  claim every other: u32 {
    if @at(other).is_in(parent, kind) {
      result != no_process and @at(u32(result)).time <= @at(other).time
    }
  }

  @queues[queue_number(parent, kind)].oldest
}

// The child that's behind this one in its queue, or no_process.
fn Changes.next(self, child: Pid) -> Pid {
  spec own = @at(u32(child))

  proved require own.parent != no_process
  claim u32(result) < @size()
  claim result == no_process
    or (@at(u32(result)).is_in(own.parent, own.change.kind()) and @at(u32(result)).time > own.time)
  claim every other: u32 {
    if other != u32(child)
        and @at(other).is_in(own.parent, own.change.kind())
        and @at(other).time >= own.time {
      result != no_process and @at(u32(result)).time <= @at(other).time
    }
  }

  @slots[u32(child)].newer
}

// Puts a change at the back of its queue. The child mustn't have one already.
fn Changes.post(edit self, child: Pid, parent: Pid, change: ChildChange) {
  proved require 0 < u32(child) < @size() and 0 < u32(parent) < @size()
  proved require @at(u32(child)) == Pending {}
  claim @size() == (old self).size() and @now() > (old self).now()
  claim @at(u32(child)) == Pending { parent, change, time: (old self).now() }
  claim every other: u32 { other == u32(child) or @at(other) == (old self).at(other) }

  queue = queue_number(parent, change.kind())
  older = replace(edit @queues[queue].newest, child)
  if older == no_process { @queues[queue].oldest = child } else { @slots[u32(older)].newer = child }
  @slots[u32(child)] = Slot { parent, change, older }
  @times = proof_only(
    Times { now: @times.now + 1, posted: @times.posted.with_item_at(u32(child), @times.now) }
  )
}

// Takes a child's change out of its queue, and returns that queue's number. Call it through
// drop_change, which keeps up the queue's bookmark.
fn Changes.unlink(edit self, child: Pid) -> Int {
  spec own = (old self).at(u32(child))

  proved require own.parent != no_process
  claim result == queue_number(own.parent, own.change.kind()) and u32(own.parent) < @size()
  claim @size() == (old self).size() and @now() == (old self).now()
  claim @at(u32(child)) == Pending {}
  claim every other: u32 { other == u32(child) or @at(other) == (old self).at(other) }

  Slot { parent, change, older, newer } = @slots[u32(child)]
  queue = queue_number(parent, change.kind())
  if older == no_process { @queues[queue].oldest = newer } else { @slots[u32(older)].newer = newer }
  if newer == no_process { @queues[queue].newest = older } else { @slots[u32(newer)].older = older }
  @slots[u32(child)].parent = no_process
  queue
}
