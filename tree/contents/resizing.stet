// Lengthens a file or cuts it short, and works out beforehand how many blocks that takes.

part of contents

// Returns exactly how many free blocks a resize would use up, which is negative if it frees some.
pub fn File.blocks_to_resize(self, pool: Pool, size: FileSize) -> Int {
  if @root == zero_block { return 0 }
  if size >= @size { return height_for(size) - height_for(@size) }
  if is_gap_until(pool, @root, height_for(@size), size) { return -@count_fresh(pool) }

  // A level that's no longer needed is dropped, and not trimmed, which takes one block fewer.
  dropped = height_for(@size) - height_for(size)
  blocks_to_trim(pool, @root, height_for(@size), @size, size) - dropped
}

fn blocks_to_trim(pool: Pool, block: Block, level: Level, size: Int, kept: Int) -> Int {
  decreases level

  if block == zero_block or kept == size { return 0 }
  if is_gap_until(pool, block, level, kept) { return -count_fresh_under(pool, block, level) }

  var count = 0
  if level > 0 {
    for slot in slot_for(kept, level)..slots_for(size, level) {
      (size_here, kept_here) = (size_under(size, level, slot), size_under(kept, level, slot))
      count += blocks_to_trim(pool, child(pool, block, slot), level - 1, size_here, kept_here)
    }
  }

  count + Int(not pool.is_fresh(block))
}

pub fn File.resize(edit self, edit pool: Pool, size: FileSize) {
  if size >= @size { return @grow(edit pool, size) }

  @lower(edit pool, height_for(size))
  @root = trim(edit pool, @root, height_for(size), @size, size)
  @size = size
}

fn File.grow(edit self, edit pool: Pool, size: FileSize) {
  if @root != zero_block {
    for _ in height_for(@size)..height_for(size) {
      parent = index.make_fresh(edit pool, zero_block, 0)
      set_child(edit pool, parent, 0, @root)
      @root = parent
    }
  }

  @size = size
}

// Cuts a file to what a tree of this height can hold. It takes no block.
fn File.lower(edit self, edit pool: Pool, height: Level) {
  for level in reverse height + 1..height_for(@size) + 1 {
    first = child(pool, @root, 0)
    release_children(edit pool, @root, level, first_slot: 1)
    index.release(edit pool, replace(edit @root, first))
    @size = size_under(@size, level, 0)
  }
}

// Drops all but the first few of the bytes under a block, and returns the block to use in its
// place.
fn trim(edit pool: Pool, block: Block, level: Level, size: Int, kept: Int) -> Block {
  decreases level

  if block == zero_block or kept == size { return block }
  if is_gap_until(pool, block, level, kept) { return replace_with_gap(edit pool, block, level) }
  if level == 0 {
    return pool.make_fresh(block, :block, min(block.place.size(), kept))
  }

  // This frees all that it can before it copies anything, which a full disk relies on. A small cut
  // has few slots to try, so this is quicker than the scan in release_children.
  last = slots_for(kept, level) - 1
  for slot in last + 1..slots_for(size, level) {
    release_under(edit pool, child(pool, block, slot), level - 1)
  }

  fresh = index.truncate(edit pool, block, last)
  (size_here, kept_here) = (size_under(size, level, last), size_under(kept, level, last))
  trimmed = trim(edit pool, child(pool, fresh, last), level - 1, size_here, kept_here)
  set_child(edit pool, fresh, last, trimmed)
  fresh
}

// Says whether none of the pieces under a block starts before an offset in its span.
fn is_gap_until(pool: Pool, block: Block, level: Level, end: Int) -> Bool {
  decreases level

  if block == zero_block or end == 0 { return true }
  if level == 0 { return false }

  // Most cuts fall in a piece that was written, and then no index has to be scanned.
  last = slot_for(end - 1, level)
  below = child(pool, block, last)
  if not is_gap_until(pool, below, level - 1, size_under(end, level, last)) { return false }

  var children = Children(block)
  (first, _) = children.next(pool) else panic("every index has a child")
  first >= last
}

// Returns how many children it takes to hold some bytes under a block at this level.
fn slots_for(size: Int, level: Level) -> Int { size.ceil_div(span(level - 1)) }

// Returns how many of those bytes are under one child.
fn size_under(size: Int, level: Level, slot: Int) -> Int {
  (size - slot * span(level - 1)).clamp(0, span(level - 1))
}
