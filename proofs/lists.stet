// A model of doubly linked lists of ids, for proofs. Each id is in at most one list, and also names
// a list. The id 0 means "none".

pub spec data Node {
  list: Int = 0,
  previous: Int = 0,
  next: Int = 0,
  // This falls along a list, so a walk has visited just the ids that outrank its position.
  rank: Int = 0,
  // The start of the list that this id names.
  first: Int = 0,
}

pub spec data Lists { nodes: List<Node> }

pub spec fn Lists.empty(size: Int) -> Lists {
  opaque

  require 0 < size <= 1 << 32
  claim result.size() == size and result.is_well_formed()
  claim every id: u32 { result.at(id) == Node {} }

  Lists { nodes: range_list(0, size).map(_ => Node {}) }
}

pub spec fn Lists.size(self) -> Int { @nodes.size }

pub spec fn Lists.at(self, id: Int) -> Node {
  opaque
  @nodes.get(id) else Node {}
}

pub spec fn Lists.is_well_formed(self) -> Bool {
  opaque
  0 < @size() <= 1 << 32
    and (every id: u32 { @is_in_range(id) })
    and (every id: u32 { @has_right_neighbors(id) })
    and every id: u32 {
      every other: u32 { @does_not_skip(id, other) }
    }
}

pub spec fn Lists.is_in_range(self, id: Int) -> Bool {
  node = @at(id)
  0 <= node.list < @size()
    and 0 <= node.previous < @size()
    and 0 <= node.next < @size()
    and 0 <= node.first < @size()
    and node.rank >= 0
    and (node.rank == 0) == (node.list == 0)
    and (0 < id < @size() or node == Node {})
}

pub spec fn Lists.has_right_neighbors(self, id: Int) -> Bool {
  Node { list, previous, next, rank, first } = @at(id)
  head = @at(list).first
  if first != 0 and @at(first).list != id { return false }
  if list == 0 { return previous == 0 and next == 0 }

  rank <= @at(head).rank
    and (previous == 0) == (id == head)
    and (previous == 0 or (@at(previous).list == list and @at(previous).next == id))
    and (next == 0
      or (@at(next).list == list and @at(next).previous == id and @at(next).rank < rank))
}

pub spec fn Lists.does_not_skip(self, id: Int, other: Int) -> Bool {
  other == id
    or @at(other).list != @at(id).list
    or @at(other).rank > @at(id).rank
    or @at(other).rank <= @at(@at(id).next).rank
}

proof fn nodes_are_in_range(lists: Lists, id: Int) {
  about lists.is_well_formed(), lists.at(id)

  require lists.is_well_formed()

  claim lists.is_in_range(id)
}

pub proof fn neighbors(lists: Lists, id: u32) {
  require lists.is_well_formed()
  claim lists.has_right_neighbors(id)
}

// Whether a walk along a list has visited an id by the time that it gets to `position`.
pub spec fn Lists.is_before(self, id: Int, list: Int, position: Int) -> Bool {
  @at(id).list == list and @at(id).rank > @at(position).rank
}

// A walk starts having visited nothing.
pub proof fn start_walk(lists: Lists, list: u32) {
  spec first = lists.at(list).first

  require lists.is_well_formed(), list != 0

  claim first == 0 or lists.at(first).list == list
  claim every id: u32 { not lists.is_before(id, list, first) }
}

// Each step stays in the list, and visits just one id.
pub proof fn walk(lists: Lists, position: u32) {
  spec list = lists.at(position).list
  spec next = lists.at(position).next

  require lists.is_well_formed(), list != 0

  claim (next == 0 or lists.at(next).list == list) and lists.at(next).rank < lists.at(position).rank
  claim every id: u32 {
    lists.is_before(id, list, next) == (id == position or lists.is_before(id, list, position))
  }
}

// Puts an id at the start of a list.
pub spec fn Lists.with_first(self, list: u32, id: u32) -> Lists {
  opaque
  Lists { nodes: range_list(0, @size()).map(other => @node_with_first(list, id, other)) }
}

pub spec fn Lists.node_with_first(self, list: u32, id: u32, other: Int) -> Node {
  next = @at(list).first
  node = @at(other)
  Node {
    list: if other == id { list } else { node.list },
    previous: if other == next and next != 0 { id } else { node.previous },
    next: if other == id { next } else { node.next },
    rank: if other == id { @at(next).rank + 1 } else { node.rank },
    first: if other == list { id } else { node.first },
  }
}

proof fn nodes_with_first(lists: Lists, list: u32, id: u32, other: Int) {
  about lists.with_first(list, id).at(other)

  require lists.is_well_formed(),
    0 < list < lists.size(),
    0 < id < lists.size(),
    lists.at(id).list == 0

  claim lists.with_first(list, id).at(other) == lists.node_with_first(list, id, other)
}

proof fn with_first_is_well_formed(lists: Lists, list: u32, id: u32) {
  about lists.with_first(list, id)

  require lists.is_well_formed(),
    0 < list < lists.size(),
    0 < id < lists.size(),
    lists.at(id).list == 0

  claim lists.with_first(list, id).size() == lists.size()
  claim lists.with_first(list, id).is_well_formed()
}

// Puts an id after the last one in a list that isn't empty.
pub spec fn Lists.with_last(self, list: u32, last: u32, id: u32) -> Lists {
  opaque
  Lists { nodes: range_list(0, @size()).map(other => @node_with_last(list, last, id, other)) }
}

pub spec fn Lists.node_with_last(self, list: u32, last: u32, id: u32, other: Int) -> Node {
  node = @at(other)
  Node {
    list: if other == id { list } else { node.list },
    previous: if other == id { last } else { node.previous },
    next: if other == last { id } else { node.next },
    rank: if other == id or node.list == list { node.rank + 1 } else { node.rank },
    first: node.first,
  }
}

proof fn nodes_with_last(lists: Lists, list: u32, last: u32, id: u32, other: Int) {
  about lists.with_last(list, last, id).at(other)

  require lists.is_well_formed(),
    0 < list < lists.size(),
    0 < id < lists.size(),
    lists.at(id).list == 0,
    lists.at(last).list == list,
    lists.at(last).next == 0

  claim lists.with_last(list, last, id).at(other) == lists.node_with_last(list, last, id, other)
}

proof fn with_last_is_well_formed(lists: Lists, list: u32, last: u32, id: u32) {
  about lists.with_last(list, last, id)

  require lists.is_well_formed(),
    0 < list < lists.size(),
    0 < id < lists.size(),
    lists.at(id).list == 0,
    lists.at(last).list == list,
    lists.at(last).next == 0

  claim lists.with_last(list, last, id).size() == lists.size()
  claim lists.with_last(list, last, id).is_well_formed()
}

// Takes an id out of its list.
pub spec fn Lists.without(self, id: u32) -> Lists {
  opaque
  Lists { nodes: range_list(0, @size()).map(other => @node_without(id, other)) }
}

pub spec fn Lists.node_without(self, id: u32, other: Int) -> Node {
  Node { list, previous, next, .. } = @at(id)
  node = @at(other)
  Node {
    list: if other == id { 0 } else { node.list },
    previous: if other == id {
      0
    } else if other == next and next != 0 {
      previous
    } else {
      node.previous
    },
    next: if other == id {
      0
    } else if other == previous and previous != 0 {
      next
    } else {
      node.next
    },
    rank: if other == id { 0 } else { node.rank },
    first: if other == list and previous == 0 { next } else { node.first },
  }
}

proof fn nodes_without(lists: Lists, id: u32, other: Int) {
  about lists.without(id).at(other)

  require lists.is_well_formed(), lists.at(id).list != 0

  claim lists.without(id).at(other) == lists.node_without(id, other)
}

proof fn without_is_well_formed(lists: Lists, id: u32) {
  about lists.without(id)

  require lists.is_well_formed(), lists.at(id).list != 0

  claim lists.without(id).size() == lists.size()
  claim lists.without(id).is_well_formed()
}
