type Small = Size where it <= 9
type Step = push(Small) | pop(Small) | clear

test "a queue gives back what it kept, in order" (capacity: Small, steps: List<Step>) {
  var queue = ByteQueue.new(capacity), plain = List<u8>(), pushed = 0
  for step in steps {
    match step {
      :push(count) => {
        bytes = List.filled_by(count, at => u8.wrap(pushed + at))
        pushed += count
        kept = bytes.first_items(capacity - plain.size)
        expect queue.push(bytes) == kept.size
        plain.extend(kept)
      }
      :pop(count) => {
        var buffer = List.filled(count, u8(0))
        moved = queue.pop(edit buffer)
        expect buffer[..moved] == plain.first_items(count)
        plain.remove_range(0, moved)
      }
      :clear => {
        queue.clear()
        plain.clear()
      }
    }

    expect queue.size == plain.size
  }
}
