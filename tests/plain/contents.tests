// Part of the plain version, a reference that tests compare the package with (see plain_fs.tests).
// It differs from the package's file of this name on purpose. Don't tune it, or share code with it.
//
// A file's bytes, as a copy-on-write radix tree.
//
// Level 0 holds the data, and a block at any higher level holds 1,024 block numbers. The tree is
// just tall enough for the file's size. A gap of any size is the zero block, and everything past
// the end of the file is zeros, so a file can grow without clearing anything.

import ./disk { Block, block_size, zero_block }
import ./pool { Pool }

// This is what five levels of block numbers can reach.
pub const max_file_size = 1 << 62

pub type FileSize = Int where 0 <= it <= max_file_size
type Level = Int where 0 <= it <= 5

pub data File { size: FileSize = 0, root: Block = zero_block }

// Returns how many bytes of the file are under one block at a level.
fn span(level: Level) -> Int { 1 << span_bits(level) }

fn span_bits(level: Level) -> Int { 12 + 10 * level }

fn height_for(size: FileSize) -> Level {
  var height: Level = 0
  while span(height) < size { height += 1 }
  height
}

// Returns which child of a block at this level leads to an offset.
fn slot_for(offset: Int, level: Level) -> Int { (offset >> span_bits(level - 1)) & 1023 }

fn child(pool: Pool, parent: Block, slot: Int) -> Block {
  Block(pool.bytes(parent).load_le32(4 * slot))
}

fn set_child(edit pool: Pool, parent: Block, slot: Int, block: Block) {
  pool.edit_bytes(parent).store_le32(4 * slot, u32(block))
}

// Returns the block at a level that covers an offset, or the zero block if there's none.
fn File.block_at(self, pool: Pool, level: Level, offset: Int) -> Block {
  height = height_for(@size)
  if level > height or offset >= span(height) { return zero_block }

  var block = @root
  for above in reverse level + 1..height + 1 { block = child(pool, block, slot_for(offset, above)) }
  block
}

// Calls visit with a range of the file's bytes, in order, a block at a time.
pub fn File.each_slice(self, pool: Pool, offset: FileSize, size: FileSize, visit: fn([u8])) {
  require size <= @size - offset

  var at = offset
  while at < offset + size {
    start = at % block_size
    count = min(block_size - start, offset + size - at)
    visit(pool.bytes(@block_at(pool, 0, at))[start..start + count])
    at += count
  }
}

// Returns exactly how many free blocks a write would use up.
pub fn File.blocks_to_write(self, pool: Pool, offset: FileSize, size: Size) -> Int {
  if size == 0 { return 0 }

  end = offset + size
  var count = 0
  for level in 0..=height_for(max(@size, end)) {
    bits = span_bits(level)
    for index in (offset >> bits)..=((end - 1) >> bits) {
      if not pool.is_fresh(@block_at(pool, level, index << bits)) { count += 1 }
    }

    // A new level also needs a block above the old root, even if the write is far from it.
    if level > height_for(@size) and @root != zero_block and offset >= span(level) { count += 1 }
  }

  count
}

pub fn File.write(edit self, edit pool: Pool, offset: FileSize, bytes: [u8]) {
  require bytes.size <= max_file_size - offset

  if bytes.is_empty() { return }
  if offset + bytes.size > @size { @grow(edit pool, offset + bytes.size) }
  @root = write_under(edit pool, @root, height_for(@size), offset, bytes)
}

// Returns the block that takes this one's place. The offset is from the start of the block's span.
fn write_under(edit pool: Pool, block: Block, level: Level, offset: Int, bytes: [u8]) -> Block {
  decreases level

  if level == 0 { return write_data(edit pool, block, offset, bytes) }

  parent = pool.make_fresh(block)
  var done = 0
  while done < bytes.size {
    slot = slot_for(offset + done, level)
    start = (offset + done) & (span(level - 1) - 1)
    slice = bytes[done..].first_items(span(level - 1) - start)
    written = write_under(edit pool, child(pool, parent, slot), level - 1, start, slice)
    set_child(edit pool, parent, slot, written)
    done += slice.size
  }

  parent
}

fn write_data(edit pool: Pool, block: Block, offset: Int, bytes: [u8]) -> Block {
  // There's no need to copy bytes that are all about to be overwritten.
  fresh = if bytes.size == block_size {
    pool.release(block)
    pool.allocate()
  } else {
    pool.make_fresh(block)
  }

  pool.edit_bytes(fresh)[offset..offset + bytes.size].copy_from(bytes)
  fresh
}

fn File.grow(edit self, edit pool: Pool, size: FileSize) {
  if @root != zero_block {
    for _ in height_for(@size)..height_for(size) {
      parent = pool.make_fresh(zero_block)
      set_child(edit pool, parent, 0, @root)
      @root = parent
    }
  }

  @size = size
}

// Returns exactly how many free blocks a resize would use up, which is negative if it frees some.
pub fn File.blocks_to_resize(self, pool: Pool, size: FileSize) -> Int {
  if @root == zero_block { return 0 }
  if size >= @size { return height_for(size) - height_for(@size) }
  if not has_piece_before(pool, @root, height_for(@size), size) { return -@count_fresh(pool) }

  // A level that's no longer needed is dropped, and not trimmed, which takes one block fewer.
  var count = blocks_to_trim(pool, @root, height_for(@size), @size, size)
  for level in height_for(size) + 1..=height_for(@size) {
    if @block_at(pool, level, 0) != zero_block { count -= 1 }
  }

  count
}

fn has_piece_before(pool: Pool, block: Block, level: Level, end: Int) -> Bool {
  decreases level

  if block == zero_block or end == 0 { return false }
  if level == 0 { return true }
  for slot in 0..slots_for(end, level) {
    below = child(pool, block, slot)
    if has_piece_before(pool, below, level - 1, size_under(end, level, slot)) { return true }
  }

  false
}

fn blocks_to_trim(pool: Pool, block: Block, level: Level, size: Int, kept: Int) -> Int {
  decreases level

  if block == zero_block or kept == size { return 0 }

  var count = 0
  if not has_piece_before(pool, block, level, kept) {
    each_fresh_under(pool, block, level, size, _ => { count -= 1 })
    return count
  }

  if level > 0 {
    for slot in slot_for(kept, level)..slots_for(size, level) {
      (size_here, kept_here) = (size_under(size, level, slot), size_under(kept, level, slot))
      count += blocks_to_trim(pool, child(pool, block, slot), level - 1, size_here, kept_here)
    }
  }

  count + Int(not pool.is_fresh(block))
}

pub fn File.resize(edit self, edit pool: Pool, size: FileSize) {
  if size >= @size { return @grow(edit pool, size) }

  for level in reverse height_for(size) + 1..height_for(@size) + 1 {
    first = child(pool, @root, 0)
    for slot in 1..slots_for(@size, level) {
      release_under(edit pool, child(pool, @root, slot), level - 1, size_under(@size, level, slot))
    }

    pool.release(replace(edit @root, first))
    @size = size_under(@size, level, 0)
  }

  @root = trim(edit pool, @root, height_for(size), @size, size)
  @size = size
}

pub fn File.release(self, edit pool: Pool) {
  release_under(edit pool, @root, height_for(@size), @size)
}

// Returns how many children it takes to hold some bytes under a block at this level.
fn slots_for(size: Int, level: Level) -> Int { size.ceil_div(span(level - 1)) }

// Returns how many of those bytes are under one child.
fn size_under(size: Int, level: Level, slot: Int) -> Int {
  (size - slot * span(level - 1)).clamp(0, span(level - 1))
}

// Drops all but the first few of the bytes under a block, and returns the block to use in its
// place.
fn trim(edit pool: Pool, block: Block, level: Level, size: Int, kept: Int) -> Block {
  decreases level

  if block == zero_block or kept == size { return block }
  if not has_piece_before(pool, block, level, kept) {
    release_under(edit pool, block, level, size)
    return zero_block
  }

  fresh = pool.make_fresh(block)
  if level == 0 {
    pool.edit_bytes(fresh)[kept..size].fill(0)
    return fresh
  }

  // Going backward frees all that it can before it copies anything, which a full disk relies on.
  for slot in reverse slot_for(kept, level)..slots_for(size, level) {
    (size_here, kept_here) = (size_under(size, level, slot), size_under(kept, level, slot))
    trimmed = trim(edit pool, child(pool, fresh, slot), level - 1, size_here, kept_here)
    set_child(edit pool, fresh, slot, trimmed)
  }

  fresh
}

fn release_under(edit pool: Pool, block: Block, level: Level, size: Int) {
  decreases level

  if block == zero_block { return }
  if level > 0 {
    for slot in 0..slots_for(size, level) {
      release_under(edit pool, child(pool, block, slot), level - 1, size_under(size, level, slot))
    }
  }

  pool.release(block)
}

// A block's level, and the offset at which it starts.
type Position = (Level, Int)

fn File.blocks(self, pool: Pool) -> Map<Position, Block> {
  var blocks = Map<Position, Block>()
  add_blocks(edit blocks, pool, @root, height_for(@size), 0)
  blocks
}

fn add_blocks(edit blocks: Map<Position, Block>, pool: Pool, block: Block, level: Level, at: Int) {
  decreases level

  if block == zero_block { return }

  blocks[(level, at)] = block
  if level == 0 { return }
  for slot in 0..1024 {
    add_blocks(edit blocks, pool, child(pool, block, slot), level - 1, at + slot * span(level - 1))
  }
}

// Says whether two blocks at a level have the same bytes and the same gaps under them.
fn is_alike(pool: Pool, a: Block, b: Block, level: Level) -> Bool {
  decreases level

  if a == zero_block or b == zero_block { return a == b }
  if level == 0 { return pool.bytes(a) == pool.bytes(b) }
  for slot in 0..1024 {
    if not is_alike(pool, child(pool, a, slot), child(pool, b, slot), level - 1) { return false }
  }

  true
}

pub fn File.is_same_as(self, pool: Pool, other: File) -> Bool {
  @size == other.size and is_alike(pool, @root, other.root, height_for(@size))
}

// Returns the blocks that are like the saved file's in the same position.
fn File.kept_by_restoring(self, pool: Pool, saved: File) -> Map<Position, Block> {
  var kept = @blocks(pool)
  kept.retain(((level, at), block) => is_alike(pool, block, saved.block_at(pool, level, at), level))
  kept
}

// Returns exactly how many free blocks a restore would use up, which is negative if it frees some.
pub fn File.blocks_to_restore(self, pool: Pool, saved: File) -> Int {
  kept = @kept_by_restoring(pool, saved)
  freed = @blocks(pool).count((position, block) => pool.is_fresh(block) and not kept.has(position))
  saved.blocks(pool).size - kept.size - freed
}

pub fn File.restore(edit self, edit pool: Pool, saved: File) {
  var blocks = @kept_by_restoring(pool, saved)
  for position, block in @blocks(pool) {
    if not blocks.has(position) { pool.release(block) }
  }

  // A parent is listed before its children.
  height = height_for(saved.size)
  for (level, at), original in saved.blocks(pool) {
    if not blocks.has((level, at)) {
      bytes = copy pool.bytes(if level == 0 { original } else { zero_block })
      fresh = pool.allocate()
      pool.edit_bytes(fresh)[..].copy_from(bytes)
      blocks[(level, at)] = fresh
    }

    if level == height { continue }
    (parent, slot) = (blocks[(level + 1, at - at % span(level + 1))], slot_for(at, level + 1))
    if child(pool, parent, slot) == zero_block {
      set_child(edit pool, parent, slot, blocks[(level, at)])
    }
  }

  @size = saved.size
  @root = if saved.root == zero_block { zero_block } else { blocks[(height, 0)] }
}

// Returns how many blocks releasing the file would free.
pub fn File.count_fresh(self, pool: Pool) -> Int {
  var count = 0
  @each_fresh(pool, _ => { count += 1 })
  count
}

// Calls visit with each of the file's blocks that no snapshot holds.
pub fn File.each_fresh(self, pool: Pool, visit: fn(Block)) {
  each_fresh_under(pool, @root, height_for(@size), @size, visit)
}

// A snapshot that holds a block also holds everything under it.
fn each_fresh_under(pool: Pool, block: Block, level: Level, size: Int, visit: fn(Block)) {
  decreases level

  if not pool.is_fresh(block) { return }

  visit(block)
  if level == 0 { return }
  for slot in 0..slots_for(size, level) {
    each_fresh_under(
      pool,
      child(pool, block, slot),
      level - 1,
      size_under(size, level, slot),
      visit,
    )
  }
}
