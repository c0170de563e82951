// Makes a file the same as a saved one, and works out beforehand how many blocks that takes.

part of contents

// Returns exactly how many free blocks a restore would use up, which is negative if it frees some.
// Returns none if the file already has the saved one's size, bytes and gaps.
pub fn File.blocks_to_restore(self, pool: Pool, saved: File) -> Int? {
  claim if self == saved { result is none }

  level = min(height_for(@size), height_for(saved.size))
  (start, saved_start) = (@block_at(pool, level, 0), saved.block_at(pool, level, 0))
  count = blocks_to_match(pool, start, saved_start, level)
  if @size == saved.size { return count }

  // If one tree is taller, the rest of it has nothing to be compared with.
  added = saved.count_blocks(pool) - count_under(pool, saved_start, level)
  freed = @count_fresh(pool) - count_fresh_under(pool, start, level)
  (count else 0) + added - freed
}

// Returns none if they match already.
fn blocks_to_match(pool: Pool, block: Block, saved: Block, level: Level) -> Int? {
  decreases level
  claim if block == saved { result is none }

  if block == saved { return none }
  if block == zero_block { return count_under(pool, saved, level) }
  if saved == zero_block { return -count_fresh_under(pool, block, level) }

  copies = Int(not pool.is_fresh(block))
  if level == 0 {
    return if is_same_piece(pool, block, saved) { none } else { copies }
  }

  var count: Int? = none
  for (_, below, saved_below) in index.unshared_children(pool, block, saved) {
    needed = blocks_to_match(pool, below, saved_below, level - 1) else continue
    count = (count else copies) + needed
  }

  count
}

// Gives the file a saved one's size, bytes and gaps, and keeps each block that's already right.
// The others are copied, since the live tree never takes back a block that it has dropped.
pub fn File.restore(edit self, edit pool: Pool, saved: File) {
  claim @size == saved.size

  // This frees all that it can before it copies anything, which a full disk relies on.
  level = min(height_for(@size), height_for(saved.size))
  @lower(edit pool, level)
  @root = free_in_gaps(edit pool, @root, saved.block_at(pool, level, 0), level)

  @grow(edit pool, saved.size)
  @root = restore_under(edit pool, @root, saved.root, height_for(saved.size))
}

// Frees the fresh blocks that are where the saved tree has gaps, and returns the block to use in
// this one's place. It may leave an index empty, but only one that restore_under will fill.
fn free_in_gaps(edit pool: Pool, block: Block, saved: Block, level: Level) -> Block {
  decreases level

  if saved == zero_block {
    release_under(edit pool, block, level)
    return zero_block
  }

  if level == 0 or not pool.is_fresh(block) { return block }

  var children = Children(block)
  while children.next(pool) is some((slot, below)) {
    left = free_in_gaps(edit pool, below, child(pool, saved, slot), level - 1)
    if left != below { set_child(edit pool, block, slot, left) }
  }

  block
}

// Returns the block that takes this one's place.
fn restore_under(edit pool: Pool, block: Block, saved: Block, level: Level) -> Block {
  decreases level

  if saved == zero_block {
    release_under(edit pool, block, level)
    return zero_block
  }

  if level == 0 {
    if is_same_piece(pool, block, saved) { return block }
    pool.release(block)
    return pool.duplicate(saved)
  }

  var parent = block
  for (slot, below, saved_below) in index.unshared_children(pool, block, saved) {
    restored = restore_under(edit pool, below, saved_below, level - 1)
    if restored == below { continue }
    parent = index.make_fresh(edit pool, parent, slot)
    set_child(edit pool, parent, slot, restored)
  }

  parent
}

// Says whether two blocks of data read alike. A gap isn't like any.
fn is_same_piece(pool: Pool, a: Block, b: Block) -> Bool {
  a != zero_block and b != zero_block and read_alike(pool.bytes(a.place), pool.bytes(b.place))
}

fn read_alike(a: [u8], b: [u8]) -> Bool {
  claim result == every at in 0..max(a.size, b.size) { (a.get(at) else 0) == (b.get(at) else 0) }

  common = min(a.size, b.size)
  a[..common] == b[..common]
    and a[common..].all(byte => byte == 0)
    and b[common..].all(byte => byte == 0)
}
