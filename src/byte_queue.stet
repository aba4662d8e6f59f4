// A ring buffer of bytes, which never allocates after it's made.

pub type ByteQueue { ring: List<u8>, first: Size = 0, pub readonly size: Size = 0 }
  where size <= ring.size and first <= ring.size

pub fn ByteQueue.new(capacity: Size) -> ByteQueue { ByteQueue { ring: List.filled(capacity, 0) } }

// Adds as many bytes as fit, and returns how many that was.
pub fn ByteQueue.push(edit self, bytes: [u8]) -> Size {
  claim result == min(bytes.size, @capacity() - old @size)
  claim @contents() == (old self).contents() + bytes[..result]

  count = min(bytes.size, @ring.size - @size)
  start = @position(@size)
  before_end = min(count, @ring.size - start)
  @ring[start..start + before_end].copy_from(bytes[..before_end])
  @ring[..count - before_end].copy_from(bytes[before_end..count])
  @size += count
  count
}

// Moves the oldest bytes to the start of the buffer, and returns how many it moved.
pub fn ByteQueue.pop(edit self, edit buffer: [u8]) -> Size {
  claim result == min(buffer.size, old @size)
  claim buffer[..result] + @contents() == (old self).contents()
  claim buffer[result..] == (old buffer)[result..]

  count = min(buffer.size, @size)
  before_end = min(count, @ring.size - @first)
  buffer[..before_end].copy_from(@ring[@first..@first + before_end])
  buffer[before_end..count].copy_from(@ring[..count - before_end])
  @first = @position(count)
  @size -= count
  count
}

pub fn ByteQueue.clear(edit self) { @size = 0 }

// The place in the ring that's this far past the oldest byte.
fn ByteQueue.position(self, offset: Size) -> Size {
  require offset <= @ring.size

  at = @first + offset
  if at < @ring.size { at } else { at - @ring.size }
}

pub spec fn ByteQueue.capacity(self) -> Int { @ring.size }

// The bytes in the queue, oldest first.
pub spec fn ByteQueue.contents(self) -> [u8] {
  claim result.size == @size

  (@ring[@first..] + @ring[..@first])[..@size]
}
