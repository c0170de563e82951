// The layout of an index: a block of a file's tree that has up to 1,024 children.
//
// The block holds its first 16 children itself. The rest are in parts of 32, which it holds
// instead, so changing one child of a large index copies little. Whatever isn't stored is the zero
// block.

import ../storage/disk { Block, first_nonzero_block, reference_size, zero_block }
import ../storage/pool { Pool }

const direct_slots = 16
const part_slots = 32

// Returns which of an index's own references leads to a child.
fn position_of(slot: Int) -> Int {
  if slot < direct_slots { slot } else { direct_slots + (slot - direct_slots) / part_slots }
}

fn position_in_part(slot: Int) -> Int { (slot - direct_slots) % part_slots }

fn reference_at(pool: Pool, holder: Block, position: Int) -> Block {
  at = position * reference_size
  if at < holder.place.size() { Block.load(pool.bytes(holder.place), at) } else { zero_block }
}

// Returns the position of a holder's first reference from a start that isn't a gap, and its block.
fn next_reference(pool: Pool, holder: Block, start: Int) -> (Int, Block)? {
  bytes = pool.bytes(holder.place)
  position = first_nonzero_block(bytes, start) else return none
  (position, Block.load(bytes, position * reference_size))
}

fn set_reference(edit pool: Pool, holder: Block, position: Int, block: Block) {
  pool.edit_bytes(holder, (edit bytes) => block.store(edit bytes, position * reference_size))
}

fn reference_count(holder: Block) -> Int { holder.place.size() / reference_size }

pub fn child(pool: Pool, index: Block, slot: Int) -> Block {
  found = reference_at(pool, index, position_of(slot))
  if slot < direct_slots { found } else { reference_at(pool, found, position_in_part(slot)) }
}

// Goes through an index's children in order, leaving out the gaps. It steps over a missing part
// all at once, so its work goes by what's stored. It doesn't borrow the pool, which may be edited
// on the way.
pub type Children { index: Block, slot: Int }

pub fn Children.new(index: Block, first_slot: Int = 0) -> Children {
  Children { index, slot: first_slot }
}

// Returns the next child's slot, and the child.
pub inline fn Children.next(edit self, pool: Pool) -> (Int, Block)? {
  while next_reference(pool, @index, position_of(@slot)) is some((position, found)) {
    if position < direct_slots {
      @slot = position + 1
      return (position, found)
    }

    first_slot = direct_slots + (position - direct_slots) * part_slots
    if next_reference(pool, found, max(@slot - first_slot, 0)) is some((offset, below)) {
      @slot = first_slot + offset + 1
      return (first_slot + offset, below)
    }

    @slot = first_slot + part_slots
  }

  none
}

// Returns each slot at which two indexes don't have the same block, and the child of each there.
pub fn unshared_children(pool: Pool, a: Block, b: Block) -> List<(Int, Block, Block)> {
  var found = List<(Int, Block, Block)>(), of_a = Children(a), of_b = Children(b)
  while of_a.next(pool) is some((slot, below)) {
    other = child(pool, b, slot)
    if other != below { found.push((slot, below, other)) }
  }

  while of_b.next(pool) is some((slot, other)) {
    if child(pool, a, slot) == zero_block { found.push((slot, zero_block, other)) }
  }

  found
}

// Returns a fresh index with the same children, and room for those up to a slot.
pub fn make_fresh(edit pool: Pool, index: Block, last_slot: Int) -> Block {
  size = max(index.place.size(), (position_of(last_slot) + 1) * reference_size)
  pool.make_fresh(index, :block, size)
}

// The index has to be fresh, and have room for the slot.
pub fn set_child(edit pool: Pool, index: Block, slot: Int, block: Block) {
  position = position_of(slot)
  if slot < direct_slots { return set_reference(edit pool, index, position, block) }

  part = pool.make_fresh(reference_at(pool, index, position), :part, part_slots * reference_size)
  set_reference(edit pool, part, position_in_part(slot), block)
  set_reference(edit pool, index, position, part)
}

// Returns a fresh index without the children after a slot, which have to have been released.
pub fn truncate(edit pool: Pool, index: Block, last_slot: Int) -> Block {
  last = position_of(last_slot)
  release_parts(edit pool, index, max(last + 1, direct_slots))
  fresh = pool.make_fresh(index, :block, (last + 1) * reference_size)
  if last_slot >= direct_slots {
    for slot in last_slot + 1..last_slot + part_slots - position_in_part(last_slot) {
      set_child(edit pool, fresh, slot, zero_block)
    }
  }

  fresh
}

// Releases an index, but not its children.
pub fn release(edit pool: Pool, index: Block) {
  release_parts(edit pool, index, direct_slots)
  pool.release(index)
}

fn release_parts(edit pool: Pool, index: Block, start: Int) {
  for position in start..reference_count(index) {
    pool.release(reference_at(pool, index, position))
  }
}

// Calls visit with each of an index's own parts.
pub fn each_part(pool: Pool, index: Block, visit: fn(Block)) {
  for position in direct_slots..reference_count(index) {
    part = reference_at(pool, index, position)
    if part != zero_block { visit(part) }
  }
}
