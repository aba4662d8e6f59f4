// What the queues of changes hold, and the rules that their links keep.

part of jobcontrol

// A clock that ticks at each post, and the time of each child's latest one.
spec data Times { now: Int, posted: List<Int> }

// A child's uncollected change. One that has none has the defaults.
spec data Pending { parent: Pid = no_process, change: ChildChange = :continued, time: Int = 0 }

spec fn Pending.is_in(self, parent: Pid, kind: Int) -> Bool {
  parent != no_process and @parent == parent and @change.kind() == kind
}

spec fn Changes.size(self) -> Int { @slots.size }

spec fn Changes.now(self) -> Int { @times.now }

spec fn Changes.at(self, child: u32) -> Pending {
  opaque

  claim result.time < @now()
  claim result == Pending {} or (result.parent != no_process and 0 < child < @size())

  pending_in(@slots, @times, child)
}

spec fn pending_in(slots: [Slot], times: Times, child: u32) -> Pending {
  Slot { parent, change, .. } = slots.get(child) else return Pending {}
  if parent == no_process { return Pending {} }
  Pending { parent, change, time: times.posted.get(child) else 0 }
}

// The number of the queue that a slot is in, or -1.
spec fn Slot.queue(self) -> Int {
  if @parent == no_process { -1 } else { queue_number(@parent, @change.kind()) }
}

spec fn links_are_in_range(slots: [Slot], queues: [Queue], times: Times) -> Bool {
  (every slot in slots {
    u32(slot.parent) < slots.size and u32(slot.older) < slots.size and u32(slot.newer) < slots.size
  })
    and (every queue in queues {
      u32(queue.oldest) < slots.size and u32(queue.newest) < slots.size
    })
    and every time in times.posted { time < times.now }
}

// Each queue links just the slots that name it, in the order that they were posted.
spec fn are_linked(slots: [Slot], queues: [Queue], times: Times) -> Bool {
  opaque
  0 < slots.size <= 1 << 32
    and queues.size == slots.size * kind_count
    and times.posted.size == slots.size
    and times.now > 0
    and slots[0].parent == no_process
    and links_are_in_range(slots, queues, times)
    and (every number, queue in queues {
      oldest = slots[u32(queue.oldest)]
      newest = slots[u32(queue.newest)]
      (queue.oldest == no_process and queue.newest == no_process)
        or (oldest.queue() == number
          and oldest.older == no_process
          and newest.queue() == number
          and newest.newer == no_process)
    })
    and (every id, slot in slots {
      older = slots[u32(slot.older)]
      slot.parent == no_process
        or if slot.older == no_process {
          u32(queues[slot.queue()].oldest) == id
        } else {
          older.queue() == slot.queue() and u32(older.newer) == id
        }
    })
    and (every id, slot in slots {
      newer = slots[u32(slot.newer)]
      slot.parent == no_process
        or if slot.newer == no_process {
          u32(queues[slot.queue()].newest) == id
        } else {
          newer.queue() == slot.queue()
            and u32(newer.older) == id
            and times.posted[id] < times.posted[u32(slot.newer)]
        }
    })
    and (every id, slot in slots {
      if slot.parent != no_process {
        oldest = queues[slot.queue()].oldest
        oldest != no_process and times.posted[u32(oldest)] <= times.posted[id]
      }
    })
    and every id, slot in slots {
      every other_id, other in slots {
        if slot.parent != no_process and other.queue() == slot.queue() and other_id != id {
          times.posted[other_id] < times.posted[id]
            or (slot.newer != no_process
              and times.posted[u32(slot.newer)] <= times.posted[other_id])
        }
      }
    }
}
