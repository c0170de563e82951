// Finds out the slow way what the birth times and dead lists are meant to know, by walking every
// tree in full.

import ../../storage/disk { Block, zero_block }
import ../../storage/pool { Pool, blocks_in_ledger, is_all_else_free }
import ../../tree/folder_cache { FolderCache, all_remembered }
import ../../tree/index
import ../../tree/names { Names }
import ../../tree/page { Page }
import ../../tree/paths { Version }
import ../../tree/record { stamped }

fn add_pages(edit found: Set<Block>, pool: Pool, block: Block) {
  if block == zero_block { return }
  add_once(edit found, block)
  page = Page(pool, block.place)
  for row in page.rows() {
    add_once(edit found, stamped(pool, row.record))
    if page.level > 0 {
      add_pages(edit found, pool, stamped(pool, row.child))
    } else if record.value(pool, row.record) is :file(file) {
      height = [12, 22, 32, 42, 52].count(bits => file.size > 1 << bits)
      add_contents(edit found, pool, file.root, height)
    }
  }
}

// It looks past the file's end too, where there should be nothing.
fn add_contents(edit found: Set<Block>, pool: Pool, block: Block, height: Int) {
  if block == zero_block { return }
  add_once(edit found, block)
  if height == 0 { return }
  index.each_part(pool, block, part => add_once(edit found, part))
  var has_child = false
  for slot in 0..1024 {
    child = index.child(pool, block, slot)
    if child == zero_block { continue }
    has_child = true
    add_contents(edit found, pool, child, height - 1)
  }

  expect has_child  // Or it would be a block that's all gap.
}

fn add_once(edit found: Set<Block>, block: Block) {
  expect not found.has(block)
  found.add(block)
}

fn blocks_under(pool: Pool, root: Block) -> Set<Block> {
  var found = Set<Block>()
  add_pages(edit found, pool, root)
  found
}

fn is_counted(block: Block) -> Bool { block.place.kind() is :block }

pub fn audit(pool: Pool, live_root: Block) {
  ids = pool.timeline.names().filter_map(name => pool.timeline.find(name))
  held = ids.map(id => blocks_under(pool, pool.timeline.get(id).root))
  live = blocks_under(pool, live_root)
  var users = Map<Block, Int>()
  for tree in held + [live] {
    for block in tree { users.increment(block) }
  }

  // The claims are about the ledger, so it has to have just what each root leads to.
  expect blocks_in_ledger(pool, none) == live
  for at, id in ids { expect blocks_in_ledger(pool, id) == held[at] }

  // A prediction counts the blocks that have no other user, and so does being fresh.
  for at, id in ids {
    expect pool.blocks_only_in(id)
      == held[at].count(block => is_counted(block) and users[block] == 1)
  }

  expect live.all(block => pool.is_fresh(block) == (users[block] == 1))

  // All of memory either has one user or can be allocated, and none does both.
  expect pool.used_blocks() == users.count((block, _) => is_counted(block))
  expect is_all_else_free(pool, users.keys().map(block => block.place))
}

// Follows each remembered path name by name, in every version that the cache would answer for.
pub fn audit_cache(pool: Pool, live_root: Block, cache: FolderCache) {
  ids = pool.timeline.names().filter_map(name => pool.timeline.find(name))
  var versions = ids.map(id => (pool.timeline.get(id).root, pool.timeline.get(id).time))
  versions.push((live_root, pool.timeline.now))
  empty = FolderCache.new(0)
  for (path, folder, since) in all_remembered(cache) {
    for (root, time) in versions {
      version = Version { pool, cache: empty, names: Names { root }, time }
      expect since > time or version.folder_at(path) == folder
    }
  }
}
