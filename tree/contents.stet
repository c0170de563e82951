// A file's bytes, as a copy-on-write radix tree.
//
// A *piece* is 4 KiB of a file, and a *gap* is one or more whole pieces that aren't written. Level
// 0 has a block for each written piece, and a block at any higher level is an index of 1,024
// children. The tree is just tall enough for the file's size. A gap of any size is the zero block.
// Every index has a child, and none past the end.
//
// A piece is stored as far as it has been written, and has only zeros past the end of the file. The
// rest reads as zeros, so a file can grow without clearing anything.

import ../storage/disk { Block, block_size, zero_block }
import ../storage/pool { Pool }
import ./index { Children, child, set_child }

// This is what five levels of indexes can reach.
pub const max_file_size = 1 << 62

const zeros = [u8(0); block_size]

// The processor can wait for about this many bytes at once.
const look_ahead = 1024

// One core can't use all of memory's bandwidth, so a read of this many bytes is shared among them.
const large_read = 8 << 20

pub type FileSize = Int where 0 <= it <= max_file_size
type Level = Int where 0 <= it <= 5

pub data File { size: FileSize = 0, root: Block = zero_block }

// Returns how many bytes of the file are under one block at a level.
fn span(level: Level) -> Int { 1 << span_bits(level) }

fn span_bits(level: Level) -> Int { 12 + 10 * level }

fn height_for(size: FileSize) -> Level {
  var height: Level = 0
  while span(height) < size { height += 1 }
  height
}

// Returns which child of a block at this level leads to an offset.
fn slot_for(offset: Int, level: Level) -> Int { (offset >> span_bits(level - 1)) & 1023 }

// Returns the block at a level that covers an offset, or the zero block if there's none.
fn File.block_at(self, pool: Pool, level: Level, offset: Int) -> Block {
  height = height_for(@size)
  if level > height or offset >= span(height) { return zero_block }

  var block = @root
  for above in reverse level + 1..height + 1 { block = child(pool, block, slot_for(offset, above)) }
  block
}

pub fn File.read(self, pool: Pool) -> List<u8> {
  claim result.size == @size

  var bytes = List<u8>()
  if @size >= large_read {
    bytes = List.filled(@size, 0)
    @read_at(pool, 0, edit bytes)
  } else {
    bytes.reserve_exact(@size)
    @each_slice(pool, 0, @size, slice => bytes.extend(slice))
  }

  bytes
}

// Fills a buffer from an offset. The file has to have enough bytes.
pub fn File.read_at(self, pool: Pool, offset: FileSize, edit buffer: [u8]) {
  proved require buffer.size <= @size - offset

  if buffer.size < large_read { return @fill(pool, offset, edit buffer) }
  buffer.parallel_chunks(
    large_read / 4,
    (start, edit chunk) => @fill(pool, offset + start, edit chunk),
  )
}

fn File.fill(self, pool: Pool, offset: FileSize, edit buffer: [u8]) {
  var count = 0
  @each_slice(pool, offset, buffer.size, slice => {
    buffer[count..count + slice.size].copy_from(slice)
    count += slice.size
  })
}

// Calls visit with a range of the file's bytes, in order, as slices of at most 4 KiB.
fn File.each_slice(self, pool: Pool, offset: FileSize, size: FileSize, visit: fn([u8])) {
  require size <= @size - offset

  var at = offset, next = @block_at(pool, 0, offset).place
  pool.prefetch(next, offset % block_size + size)
  while at < offset + size {
    start = at % block_size
    count = min(block_size - start, offset + size - at)
    stored = pool.bytes(next).first_items(start + count)
    at += count

    // The next block starts to load while this one is copied.
    if at < offset + size {
      next = @block_at(pool, 0, at).place
      pool.prefetch(next, look_ahead)
    }

    if stored.size > start { visit(stored[start..]) }
    if stored.size < start + count { visit(zeros[max(start, stored.size)..start + count]) }
  }
}

// Returns a bound on blocks_to_write, for any file and offset. Each of the six levels may need a
// block at either end of the write, and one above the old root.
pub fn most_blocks_to_write(size: Size) -> Int { 2 * (size / block_size) + 6 * 3 }

// Returns exactly how many free blocks a write would use up.
pub fn File.blocks_to_write(self, pool: Pool, offset: FileSize, size: Size) -> Int {
  if size == 0 { return 0 }

  end = offset + size
  var count = 0
  for level in 0..=height_for(max(@size, end)) {
    bits = span_bits(level)
    for number in (offset >> bits)..=((end - 1) >> bits) {
      if not pool.is_fresh(@block_at(pool, level, number << bits)) { count += 1 }
    }

    // A new level also needs a block above the old root, even if the write is far from it.
    if level > height_for(@size) and @root != zero_block and offset >= span(level) { count += 1 }
  }

  count
}

pub fn File.write(edit self, edit pool: Pool, offset: FileSize, bytes: [u8]) {
  require bytes.size <= max_file_size - offset
  proved require bytes.size <= max_file_size - offset

  if bytes.is_empty() { return }
  if offset + bytes.size > @size { @grow(edit pool, offset + bytes.size) }
  @root = write_under(edit pool, @root, height_for(@size), offset, bytes)
}

// Returns the block that takes this one's place. The offset is from the start of the block's span.
fn write_under(edit pool: Pool, block: Block, level: Level, offset: Int, bytes: [u8]) -> Block {
  decreases level

  if level == 0 { return write_data(edit pool, block, offset, bytes) }

  parent = index.make_fresh(edit pool, block, slot_for(offset + bytes.size - 1, level))
  var done = 0
  while done < bytes.size {
    slot = slot_for(offset + done, level)
    start = (offset + done) & (span(level - 1) - 1)
    slice = bytes[done..].first_items(span(level - 1) - start)
    written = write_under(edit pool, child(pool, parent, slot), level - 1, start, slice)
    set_child(edit pool, parent, slot, written)
    done += slice.size
  }

  parent
}

fn write_data(edit pool: Pool, block: Block, offset: Int, bytes: [u8]) -> Block {
  // There's no need to copy bytes that are all about to be overwritten.
  fresh = if offset == 0 and bytes.size >= block.place.size() {
    pool.release(block)
    pool.allocate(:block, bytes.size)
  } else {
    pool.make_fresh(block, :block, max(block.place.size(), offset + bytes.size))
  }

  pool.edit_bytes(fresh, (edit stored) => stored[offset..offset + bytes.size].copy_from(bytes))
  fresh
}

fn File.grow(edit self, edit pool: Pool, size: FileSize) {
  if @root != zero_block {
    for _ in height_for(@size)..height_for(size) {
      parent = index.make_fresh(edit pool, zero_block, 0)
      set_child(edit pool, parent, 0, @root)
      @root = parent
    }
  }

  @size = size
}

// Returns exactly how many free blocks a resize would use up, which is negative if it frees some.
pub fn File.blocks_to_resize(self, pool: Pool, size: FileSize) -> Int {
  if @root == zero_block { return 0 }
  if size >= @size { return height_for(size) - height_for(@size) }
  if is_gap_until(pool, @root, height_for(@size), size) { return -@count_fresh(pool) }

  // A level that's no longer needed is dropped, and not trimmed, which takes one block fewer.
  dropped = height_for(@size) - height_for(size)
  blocks_to_trim(pool, @root, height_for(@size), @size, size) - dropped
}

// Says whether none of the pieces under a block starts before an offset in its span.
fn is_gap_until(pool: Pool, block: Block, level: Level, end: Int) -> Bool {
  decreases level

  if block == zero_block or end == 0 { return true }
  if level == 0 { return false }

  // Most cuts fall in a piece that was written, and then no index has to be scanned.
  last = slot_for(end - 1, level)
  below = child(pool, block, last)
  if not is_gap_until(pool, below, level - 1, size_under(end, level, last)) { return false }

  var children = Children(block)
  (first, _) = children.next(pool) else panic("every index has a child")
  first >= last
}

fn blocks_to_trim(pool: Pool, block: Block, level: Level, size: Int, kept: Int) -> Int {
  decreases level

  if block == zero_block or kept == size { return 0 }
  if is_gap_until(pool, block, level, kept) { return -count_fresh_under(pool, block, level) }

  var count = 0
  if level > 0 {
    for slot in slot_for(kept, level)..slots_for(size, level) {
      (size_here, kept_here) = (size_under(size, level, slot), size_under(kept, level, slot))
      count += blocks_to_trim(pool, child(pool, block, slot), level - 1, size_here, kept_here)
    }
  }

  count + Int(not pool.is_fresh(block))
}

pub fn File.resize(edit self, edit pool: Pool, size: FileSize) {
  if size >= @size { return @grow(edit pool, size) }

  @lower(edit pool, height_for(size))
  @root = trim(edit pool, @root, height_for(size), @size, size)
  @size = size
}

// Cuts a file to what a tree of this height can hold. It takes no block.
fn File.lower(edit self, edit pool: Pool, height: Level) {
  for level in reverse height + 1..height_for(@size) + 1 {
    first = child(pool, @root, 0)
    for slot in 1..slots_for(@size, level) {
      release_under(edit pool, child(pool, @root, slot), level - 1)
    }

    index.release(edit pool, replace(edit @root, first))
    @size = size_under(@size, level, 0)
  }
}

pub fn File.release(self, edit pool: Pool) { release_under(edit pool, @root, height_for(@size)) }

// Returns how many children it takes to hold some bytes under a block at this level.
fn slots_for(size: Int, level: Level) -> Int { size.ceil_div(span(level - 1)) }

// Returns how many of those bytes are under one child.
fn size_under(size: Int, level: Level, slot: Int) -> Int {
  (size - slot * span(level - 1)).clamp(0, span(level - 1))
}

// Drops all but the first few of the bytes under a block, and returns the block to use in its
// place.
fn trim(edit pool: Pool, block: Block, level: Level, size: Int, kept: Int) -> Block {
  decreases level

  if block == zero_block or kept == size { return block }
  if is_gap_until(pool, block, level, kept) {
    release_under(edit pool, block, level)
    return zero_block
  }

  if level == 0 {
    return pool.make_fresh(block, :block, min(block.place.size(), kept))
  }

  // This frees all that it can before it copies anything, which a full disk relies on.
  last = slots_for(kept, level) - 1
  for slot in last + 1..slots_for(size, level) {
    release_under(edit pool, child(pool, block, slot), level - 1)
  }

  fresh = index.truncate(edit pool, block, last)
  (size_here, kept_here) = (size_under(size, level, last), size_under(kept, level, last))
  trimmed = trim(edit pool, child(pool, fresh, last), level - 1, size_here, kept_here)
  set_child(edit pool, fresh, last, trimmed)
  fresh
}

fn release_under(edit pool: Pool, block: Block, level: Level) {
  decreases level

  if block == zero_block { return }
  if level == 0 { return pool.release(block) }

  var children = Children(block)
  while children.next(pool) is some((_, below)) { release_under(edit pool, below, level - 1) }
  index.release(edit pool, block)
}

fn File.count_blocks(self, pool: Pool) -> Int { count_under(pool, @root, height_for(@size)) }

fn count_under(pool: Pool, block: Block, level: Level) -> Int {
  decreases level

  if block == zero_block { return 0 }
  if level == 0 { return 1 }

  var count = 1, children = Children(block)
  while children.next(pool) is some((_, below)) { count += count_under(pool, below, level - 1) }
  count
}

// Returns exactly how many free blocks a restore would use up, which is negative if it frees some.
// Returns none if the file already has the saved one's size, bytes and gaps.
pub fn File.blocks_to_restore(self, pool: Pool, saved: File) -> Int? {
  claim if self == saved { result is none }

  level = min(height_for(@size), height_for(saved.size))
  (start, saved_start) = (@block_at(pool, level, 0), saved.block_at(pool, level, 0))
  count = blocks_to_match(pool, start, saved_start, level)
  if @size == saved.size { return count }

  // If one tree is taller, the rest of it has nothing to be compared with.
  added = saved.count_blocks(pool) - count_under(pool, saved_start, level)
  freed = @count_fresh(pool) - count_fresh_under(pool, start, level)
  (count else 0) + added - freed
}

// Returns none if they match already.
fn blocks_to_match(pool: Pool, block: Block, saved: Block, level: Level) -> Int? {
  decreases level
  claim if block == saved { result is none }

  if block == saved { return none }
  if block == zero_block { return count_under(pool, saved, level) }
  if saved == zero_block { return -count_fresh_under(pool, block, level) }

  copies = Int(not pool.is_fresh(block))
  if level == 0 {
    return if is_same_piece(pool, block, saved) { none } else { copies }
  }

  var count: Int? = none
  for (_, below, saved_below) in index.unshared_children(pool, block, saved) {
    needed = blocks_to_match(pool, below, saved_below, level - 1) else continue
    count = (count else copies) + needed
  }

  count
}

// Says whether two blocks of data read alike. A gap isn't like any.
fn is_same_piece(pool: Pool, a: Block, b: Block) -> Bool {
  a != zero_block and b != zero_block and read_alike(pool.bytes(a.place), pool.bytes(b.place))
}

fn read_alike(a: [u8], b: [u8]) -> Bool {
  claim result == every at in 0..max(a.size, b.size) { (a.get(at) else 0) == (b.get(at) else 0) }

  common = min(a.size, b.size)
  a[..common] == b[..common]
    and a[common..].all(byte => byte == 0)
    and b[common..].all(byte => byte == 0)
}

// Gives the file a saved one's size, bytes and gaps, and keeps each block that's already right.
// The others are copied, since the live tree never takes back a block that it has dropped.
pub fn File.restore(edit self, edit pool: Pool, saved: File) {
  claim @size == saved.size

  // This frees all that it can before it copies anything, which a full disk relies on.
  level = min(height_for(@size), height_for(saved.size))
  @lower(edit pool, level)
  @root = free_in_gaps(edit pool, @root, saved.block_at(pool, level, 0), level)

  @grow(edit pool, saved.size)
  @root = restore_under(edit pool, @root, saved.root, height_for(saved.size))
}

// Frees the fresh blocks that are where the saved tree has gaps, and returns the block to use in
// this one's place. It may leave an index empty, but only one that restore_under will fill.
fn free_in_gaps(edit pool: Pool, block: Block, saved: Block, level: Level) -> Block {
  decreases level

  if saved == zero_block {
    release_under(edit pool, block, level)
    return zero_block
  }

  if level == 0 or not pool.is_fresh(block) { return block }

  var children = Children(block)
  while children.next(pool) is some((slot, below)) {
    left = free_in_gaps(edit pool, below, child(pool, saved, slot), level - 1)
    if left != below { set_child(edit pool, block, slot, left) }
  }

  block
}

// Returns the block that takes this one's place.
fn restore_under(edit pool: Pool, block: Block, saved: Block, level: Level) -> Block {
  decreases level

  if saved == zero_block {
    release_under(edit pool, block, level)
    return zero_block
  }

  if level == 0 {
    if is_same_piece(pool, block, saved) { return block }
    pool.release(block)
    return pool.duplicate(saved)
  }

  var parent = block
  for (slot, below, saved_below) in index.unshared_children(pool, block, saved) {
    restored = restore_under(edit pool, below, saved_below, level - 1)
    if restored == below { continue }
    parent = index.make_fresh(edit pool, parent, slot)
    set_child(edit pool, parent, slot, restored)
  }

  parent
}

// Returns how many blocks releasing the file would free.
pub fn File.count_fresh(self, pool: Pool) -> Int {
  count_fresh_under(pool, @root, height_for(@size))
}

fn count_fresh_under(pool: Pool, block: Block, level: Level) -> Int {
  var count = 0
  each_fresh_under(pool, block, level, fresh => { count += fresh.place.blocks() })
  count
}

// Calls visit with each of the file's blocks and parts that no snapshot holds.
pub fn File.each_fresh(self, pool: Pool, visit: fn(Block)) {
  each_fresh_under(pool, @root, height_for(@size), visit)
}

// A snapshot that holds a block also holds everything under it.
fn each_fresh_under(pool: Pool, block: Block, level: Level, visit: fn(Block)) {
  decreases level

  if not pool.is_fresh(block) { return }

  visit(block)
  if level == 0 { return }
  index.each_part(pool, block, part => if pool.is_fresh(part) { visit(part) })

  var children = Children(block)
  while children.next(pool) is some((_, below)) { each_fresh_under(pool, below, level - 1, visit) }
}
