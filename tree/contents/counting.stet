// Counts a file's blocks, and finds the fresh ones.

part of contents

fn File.count_blocks(self, pool: Pool) -> Int { count_under(pool, @root, height_for(@size)) }

fn count_under(pool: Pool, block: Block, level: Level) -> Int {
  decreases level

  if block == zero_block { return 0 }
  if level == 0 { return 1 }

  var count = 1, children = Children(block)
  while children.next(pool) is some((_, below)) { count += count_under(pool, below, level - 1) }
  count
}

// Returns how many blocks releasing the file would free.
pub fn File.count_fresh(self, pool: Pool) -> Int {
  count_fresh_under(pool, @root, height_for(@size))
}

fn count_fresh_under(pool: Pool, block: Block, level: Level) -> Int {
  var count = 0
  each_fresh_under(pool, block, level, fresh => { count += fresh.place.blocks() })
  count
}

// Calls visit with each of the file's blocks and parts that no snapshot holds.
pub fn File.each_fresh(self, pool: Pool, visit: fn(Block)) {
  each_fresh_under(pool, @root, height_for(@size), visit)
}

// A snapshot that holds a block also holds everything under it.
fn each_fresh_under(pool: Pool, block: Block, level: Level, visit: fn(Block)) {
  decreases level

  if not pool.is_fresh(block) { return }

  visit(block)
  if level == 0 { return }
  index.each_part(pool, block, part => if pool.is_fresh(part) { visit(part) })

  var children = Children(block)
  while children.next(pool) is some((_, below)) { each_fresh_under(pool, below, level - 1, visit) }
}
