// Reads a file's bytes.

part of contents

const zeros = [u8(0); block_size]

// The processor can wait for about this many bytes at once.
const look_ahead = 1024

// One core can't use all of memory's bandwidth, so a read of this many bytes is shared among them.
const large_read = 8 << 20

pub fn File.read(self, pool: Pool) -> List<u8> {
  claim result.size == @size

  var bytes = List<u8>()
  if @size >= large_read {
    bytes = List.filled(@size, 0)
    @read_at(pool, 0, edit bytes)
  } else {
    bytes.reserve_exact(@size)
    @each_slice(pool, 0, @size, slice => bytes.extend(slice))
  }

  bytes
}

// Fills a buffer from an offset. The file has to have enough bytes.
pub fn File.read_at(self, pool: Pool, offset: FileSize, edit buffer: [u8]) {
  proved require buffer.size <= @size - offset

  if buffer.size < large_read { return @fill(pool, offset, edit buffer) }
  buffer.parallel_chunks(
    large_read / 4,
    (start, edit chunk) => @fill(pool, offset + start, edit chunk),
  )
}

fn File.fill(self, pool: Pool, offset: FileSize, edit buffer: [u8]) {
  var count = 0
  @each_slice(pool, offset, buffer.size, slice => {
    buffer[count..count + slice.size].copy_from(slice)
    count += slice.size
  })
}

// Calls visit with a range of the file's bytes, in order, as slices of at most 4 KiB.
fn File.each_slice(self, pool: Pool, offset: FileSize, size: FileSize, visit: fn([u8])) {
  require size <= @size - offset

  var at = offset, next = @block_at(pool, 0, offset).place
  pool.prefetch(next, offset % block_size + size)
  while at < offset + size {
    start = at % block_size
    count = min(block_size - start, offset + size - at)
    stored = pool.bytes(next).first_items(start + count)
    at += count

    // The next block starts to load while this one is copied.
    if at < offset + size {
      next = @block_at(pool, 0, at).place
      pool.prefetch(next, look_ahead)
    }

    if stored.size > start { visit(stored[start..]) }
    if stored.size < start + count { visit(zeros[max(start, stored.size)..start + count]) }
  }
}
