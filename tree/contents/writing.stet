// Writes into a file, and works out beforehand how many blocks that takes.

part of contents

// Returns a bound on blocks_to_write, for any file and offset.
pub fn most_blocks_to_write(size: Size) -> Int {
  pieces = size / block_size

  // There's one index for 1,024 blocks below, so all the levels of them come to fewer than this.
  indexes = pieces

  // Each of the six levels may also need a block at either end, and one above the old root.
  pieces + indexes + 6 * 3
}

// Returns exactly how many free blocks a write would use up.
pub fn File.blocks_to_write(self, pool: Pool, offset: FileSize, size: Size) -> Int {
  if size == 0 { return 0 }

  end = offset + size
  var count = 0
  for level in 0..=height_for(max(@size, end)) {
    bits = span_bits(level)
    for number in (offset >> bits)..=((end - 1) >> bits) {
      if not pool.is_fresh(@block_at(pool, level, number << bits)) { count += 1 }
    }

    // A new level also needs a block above the old root, even if the write is far from it.
    if level > height_for(@size) and @root != zero_block and offset >= span(level) { count += 1 }
  }

  count
}

pub fn File.write(edit self, edit pool: Pool, offset: FileSize, bytes: [u8]) {
  // The `require` saves a guard below, and the `proved require` makes each caller prove it.
  require bytes.size <= max_file_size - offset
  proved require bytes.size <= max_file_size - offset

  if bytes.is_empty() { return }
  if offset + bytes.size > @size { @grow(edit pool, offset + bytes.size) }
  @root = write_under(edit pool, @root, height_for(@size), offset, bytes)
}

// Returns the block that takes this one's place. The offset is from the start of the block's span.
fn write_under(edit pool: Pool, block: Block, level: Level, offset: Int, bytes: [u8]) -> Block {
  decreases level

  if level == 0 { return write_data(edit pool, block, offset, bytes) }

  parent = index.make_fresh(edit pool, block, slot_for(offset + bytes.size - 1, level))
  var done = 0
  while done < bytes.size {
    slot = slot_for(offset + done, level)
    start = (offset + done) & (span(level - 1) - 1)
    slice = bytes[done..].first_items(span(level - 1) - start)
    written = write_under(edit pool, child(pool, parent, slot), level - 1, start, slice)
    set_child(edit pool, parent, slot, written)
    done += slice.size
  }

  parent
}

fn write_data(edit pool: Pool, block: Block, offset: Int, bytes: [u8]) -> Block {
  // There's no need to copy bytes that are all about to be overwritten.
  fresh = if offset == 0 and bytes.size >= block.place.size() {
    pool.release(block)
    pool.allocate(:block, bytes.size)
  } else {
    pool.make_fresh(block, :block, max(block.place.size(), offset + bytes.size))
  }

  pool.edit_bytes(fresh, (edit stored) => stored[offset..offset + bytes.size].copy_from(bytes))
  fresh
}
