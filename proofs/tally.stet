// A model of a set of counts, for proofs. Each item is counted toward at most one id, and the id 0
// means "none".

pub spec data Tally { ids: List<u32> }

pub spec fn Tally.empty(size: Int) -> Tally {
  opaque

  require size > 0
  claim result.size() == size
  claim every item: u32 { result.at(item) == 0 }
  claim every id: u32 { id == 0 or result.count(id) == 0 }

  Tally { ids: range_list(0, size).map(_ => u32(0)) }
}

pub spec fn Tally.size(self) -> Int { @ids.size }

// The id that an item is counted toward.
pub spec fn Tally.at(self, item: Int) -> u32 {
  opaque

  claim 0 <= item < @size() or result == 0

  @ids.get(item) else 0
}

pub spec fn Tally.count(self, id: Int) -> Int {
  opaque

  claim result >= 0

  @ids.count(each => each == id)
}

pub spec fn Tally.with_item(self, item: u32, id: u32) -> Tally {
  opaque

  claim result.size() == @size()

  if item < @size() { Tally { ids: @ids.with_item_at(item, id) } } else { self }
}

proof fn items_after_change(tally: Tally, item: u32, id: u32, other: Int) {
  about tally.with_item(item, id).at(other)

  require item < tally.size()

  claim tally.with_item(item, id).at(other) == if other == item { id } else { tally.at(other) }
}

proof fn counts_after_change(tally: Tally, item: u32, id: u32, other: Int) {
  about tally.with_item(item, id).count(other)

  require item < tally.size()

  claim tally.with_item(item, id).count(other)
    == tally.count(other) - Int(tally.at(item) == other) + Int(id == other)
}

// An item keeps its own id's count above 0, and every other count below the number of items.
pub proof fn bounds(tally: Tally, item: u32, id: u32) {
  require item < tally.size()
  claim if tally.at(item) == id { tally.count(id) > 0 } else { tally.count(id) < tally.size() }
}

pub proof fn emptiness(tally: Tally, id: u32) {
  require id != 0, tally.size() <= 1 << 32
  claim (tally.count(id) == 0) == every item: u32 { tally.at(item) != id }
}

// A count is what a search of the items would find.
pub proof fn matches_search<T: Exact>(
  tally: Tally,
  id: u32,
  items: [T],
  is_counted: fn(T) -> Bool,
) {
  require items.size == tally.size(),
    every at, item in items { is_counted(item) == (tally.at(at) == id) }
  claim items.count(is_counted) == tally.count(id)
}

// Two items that are counted elsewhere leave room for a count to grow.
pub proof fn has_room(tally: Tally, item: u32, other: u32, id: u32) {
  require item < tally.size(),
    other < tally.size(),
    item != other,
    tally.at(item) != id,
    tally.at(other) != id
  claim tally.count(id) < tally.size() - 1
}
