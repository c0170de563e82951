// Makes a file the same as a saved one, and works out beforehand how many blocks that takes.

part of contents

// What a restore would find, and what it would take.
pub data Comparison {
  is_alike: Bool,  // There's nothing to do, since the size, the bytes and the gaps all match.
  // Exactly how many free blocks it would use up, or negative if it frees some.
  blocks_needed: Int,
}

const alike = Comparison { is_alike: true, blocks_needed: 0 }

fn different(blocks_needed: Int) -> Comparison { Comparison { is_alike: false, blocks_needed } }

pub fn File.compare_with(self, pool: Pool, saved: File) -> Comparison {
  claim if self == saved { result == alike }

  level = min(height_for(@size), height_for(saved.size))
  (start, saved_start) = (@block_at(pool, level, 0), saved.block_at(pool, level, 0))
  common = compare_under(pool, start, saved_start, level)
  if @size == saved.size { return common }

  // If one tree is taller, the rest of it has nothing to be compared with.
  added = saved.count_blocks(pool) - count_under(pool, saved_start, level)
  freed = @count_fresh(pool) - count_fresh_under(pool, start, level)
  different(common.blocks_needed + added - freed)
}

fn compare_under(pool: Pool, block: Block, saved: Block, level: Level) -> Comparison {
  decreases level
  claim if block == saved { result == alike }

  if block == saved { return alike }
  if block == zero_block { return different(count_under(pool, saved, level)) }
  if saved == zero_block { return different(-count_fresh_under(pool, block, level)) }

  copies = Int(not pool.is_fresh(block))
  if level == 0 {
    return if is_same_piece(pool, block, saved) { alike } else { different(copies) }
  }

  var are_all_alike = true, needed_below = 0
  for (_, below, saved_below) in index.unshared_children(pool, block, saved) {
    compared = compare_under(pool, below, saved_below, level - 1)
    if not compared.is_alike { are_all_alike = false }
    needed_below += compared.blocks_needed
  }

  if are_all_alike { alike } else { different(copies + needed_below) }
}

// Gives the file a saved one's size, bytes and gaps, and keeps each block that's already right.
// The others are copied, since the live tree never takes back a block that it has dropped.
pub fn File.restore(edit self, edit pool: Pool, saved: File) {
  claim @size == saved.size

  // This frees all that it can before it copies anything, which a full disk relies on.
  level = min(height_for(@size), height_for(saved.size))
  @lower(edit pool, level)
  @root = free_in_gaps(edit pool, @root, saved.block_at(pool, level, 0), level)

  @grow(edit pool, saved.size)
  @root = restore_under(edit pool, @root, saved.root, height_for(saved.size))
}

// Frees the fresh blocks that are where the saved tree has gaps, and returns the block to use in
// this one's place. It may leave an index empty, but only one that restore_under will fill.
fn free_in_gaps(edit pool: Pool, block: Block, saved: Block, level: Level) -> Block {
  decreases level

  if saved == zero_block { return replace_with_gap(edit pool, block, level) }
  if level == 0 or not pool.is_fresh(block) { return block }

  var children = Children(block)
  while children.next(pool) is some((slot, below)) {
    left = free_in_gaps(edit pool, below, child(pool, saved, slot), level - 1)
    if left != below { set_child(edit pool, block, slot, left) }
  }

  block
}

// Returns the block that takes this one's place. It makes the gaps that free_in_gaps couldn't,
// which are under indexes that have to be copied first.
fn restore_under(edit pool: Pool, block: Block, saved: Block, level: Level) -> Block {
  decreases level

  if saved == zero_block { return replace_with_gap(edit pool, block, level) }
  if level == 0 {
    if is_same_piece(pool, block, saved) { return block }
    pool.release(block)
    return pool.duplicate(saved)
  }

  var parent = block
  for (slot, below, saved_below) in index.unshared_children(pool, block, saved) {
    restored = restore_under(edit pool, below, saved_below, level - 1)
    if restored == below { continue }
    parent = index.make_fresh(edit pool, parent, slot)
    set_child(edit pool, parent, slot, restored)
  }

  parent
}

// Says whether two blocks of data read alike. A gap isn't like any.
fn is_same_piece(pool: Pool, a: Block, b: Block) -> Bool {
  a != zero_block and b != zero_block and read_alike(pool.bytes(a.place), pool.bytes(b.place))
}

fn read_alike(a: [u8], b: [u8]) -> Bool {
  claim result == every at in 0..max(a.size, b.size) { (a.get(at) else 0) == (b.get(at) else 0) }

  common = min(a.size, b.size)
  a[..common] == b[..common]
    and a[common..].all(byte => byte == 0)
    and b[common..].all(byte => byte == 0)
}
