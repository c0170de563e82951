// A file's bytes, as a copy-on-write radix tree.
//
// A *piece* is 4 KiB of a file, and a *gap* is one or more whole pieces that aren't written. Level
// 0 has a block for each written piece, and a block at any higher level is an index of 1,024
// children. The tree is just tall enough for the file's size. A gap of any size is the zero block.
// Every index has a child, and none past the end.
//
// A piece is stored as far as it has been written, and has only zeros past the end of the file. The
// rest reads as zeros, so a file can grow without clearing anything.
//
// This file has the tree's shape, and how it's released. Each other job is a part in contents/.

part contents/counting, contents/reading, contents/resizing, contents/restoring, contents/writing

import ../storage/disk { Block, block_size, zero_block }
import ../storage/pool { Pool }
import ./index { Children, child, set_child }

// This is what five levels of indexes can reach.
pub const max_file_size = 1 << 62

pub type FileSize = Int where 0 <= it <= max_file_size
type Level = Int where 0 <= it <= 5

pub data File { size: FileSize = 0, root: Block = zero_block }

// Returns how many bytes of the file are under one block at a level.
fn span(level: Level) -> Int { 1 << span_bits(level) }

fn span_bits(level: Level) -> Int { 12 + 10 * level }

fn height_for(size: FileSize) -> Level {
  var height: Level = 0
  while span(height) < size { height += 1 }
  height
}

// Returns which child of a block at this level leads to an offset.
fn slot_for(offset: Int, level: Level) -> Int { (offset >> span_bits(level - 1)) & 1023 }

// Returns the block at a level that covers an offset, or the zero block if there's none.
fn File.block_at(self, pool: Pool, level: Level, offset: Int) -> Block {
  height = height_for(@size)
  if level > height or offset >= span(height) { return zero_block }

  var block = @root
  for above in reverse level + 1..height + 1 { block = child(pool, block, slot_for(offset, above)) }
  block
}

pub fn File.release(self, edit pool: Pool) { release_under(edit pool, @root, height_for(@size)) }

fn release_under(edit pool: Pool, block: Block, level: Level) {
  decreases 2 * level + 1

  if block == zero_block { return }
  if level == 0 { return pool.release(block) }

  release_children(edit pool, block, level, first_slot: 0)
  index.release(edit pool, block)
}

// Releases an index's children from a slot on, and all that's under them.
inline fn release_children(edit pool: Pool, parent: Block, level: Level, first_slot: Int) {
  decreases 2 * level

  var children = Children(parent, first_slot)
  while children.next(pool) is some((_, below)) {
    // Most children are pieces, so it's worth saving a call for each.
    if level == 1 { pool.release(below) } else { release_under(edit pool, below, level - 1) }
  }
}

// Releases a block and all that's under it, and returns the gap that takes their place.
fn replace_with_gap(edit pool: Pool, block: Block, level: Level) -> Block {
  release_under(edit pool, block, level)
  zero_block
}
