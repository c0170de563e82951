// Part of the plain version, a reference that tests compare the package with (see plain_fs.tests).
// It differs from the package's file of this name on purpose. Don't tune it, or share code with it.
//
// Every name in the file system, as one copy-on-write B+ tree.
//
// A child's key is a lower bound on the keys under it. The first child of a page is the exception:
// it takes everything below the second, and its own key means nothing.

import ./disk { Block, BlockBytes, zero_block }
import ./pool { Pool }
import ./page { FolderId, Key, Value }

pub data Names { root: Block = zero_block }

// What one search found, so that a change can be priced and then made without another. It's only
// good until the tree changes.
pub type Spot {
  pub readonly value: Value?,
  pub readonly shared_pages: Int,  // How many pages on the way there would have to be copied.
  possible_splits: Int,
  leaf: Block,
  index: Int,
}

// Returns the most blocks that a put here could allocate.
pub fn Spot.blocks_to_put(self) -> Int { @shared_pages + @possible_splits }

fn child_index(branch: BlockBytes, key: Key) -> Int { page.first_after(branch, key, 1) - 1 }

fn child_at(branch: BlockBytes, index: Int) -> Block {
  :child(block) = page.value(branch, index) else panic("only a leaf holds files and folders")
  block
}

pub fn Names.locate(self, pool: Pool, key: Key) -> Spot {
  root_level = page.level(pool.bytes(@root))
  var block = @root, shared_pages = Int(not pool.is_fresh(@root))
  for _ in 0..root_level {
    branch = pool.bytes(block)
    block = child_at(branch, child_index(branch, key))
    shared_pages += Int(not pool.is_fresh(block))
  }

  leaf = pool.bytes(block)
  index = page.first_after(leaf, key)
  if index > 0 and page.key(leaf, index - 1) == key {
    value = page.value(leaf, index - 1)
    return Spot { value, shared_pages, possible_splits: 0, leaf: block, index: index - 1 }
  }

  // At worst a page splits at every level, and there's a new root above them.
  possible_splits = if page.has_room(leaf, key) { 0 } else { root_level + 2 }
  Spot { value: none, shared_pages, possible_splits, leaf: block, index }
}

// Tries a folder's entries in order of name, until one passes the test.
pub fn Names.any_in(self, pool: Pool, folder: FolderId, test: fn([u8], Value) -> Bool) -> Bool {
  any_under(pool, @root, folder, test)
}

// allow(may-not-terminate): each call goes one level down a balanced tree.
fn any_under(pool: Pool, block: Block, folder: FolderId, test: fn([u8], Value) -> Bool) -> Bool {
  bytes = pool.bytes(block)
  before_all = Key { folder, name: "" }
  if page.level(bytes) == 0 {
    for index in page.first_after(bytes, before_all)..page.count(bytes) {
      key = page.key(bytes, index)
      if key.folder != folder { break }
      if test(key.name, page.value(bytes, index)) { return true }
    }
  } else {
    first = child_index(bytes, before_all)
    for index in first..page.count(bytes) {
      if index > first and page.key(bytes, index).folder != folder { break }
      if any_under(pool, child_at(bytes, index), folder, test) { return true }
    }
  }

  false
}

// Adds or replaces the value of the key that was located.
pub fn Names.put(edit self, edit pool: Pool, spot: Spot, key: Key, value: Value) {
  if spot.blocks_to_put() == 0 {
    edit leaf = pool.edit_bytes(spot.leaf)
    if spot.value is none {
      page.insert(edit leaf, spot.index, key, value)
    } else {
      page.set_value(edit leaf, spot.index, value)
    }

    return
  }

  @root = pool.make_fresh(@root)
  right = put_under(edit pool, @root, key, value) else return

  upper = copy pool.bytes(right)
  left = replace(edit @root, pool.allocate())
  edit root = pool.edit_bytes(@root)
  page.clear(edit root, page.level(upper) + 1)
  page.append(edit root, Key { folder: FolderId(0), name: "" }, :child(left))
  page.append(edit root, page.key(upper, 0), :child(right))
}

// The block has to be fresh. If it splits, this returns the page that holds its upper half.
// allow(may-not-terminate): each call goes one level down a balanced tree.
fn put_under(edit pool: Pool, block: Block, key: Key, value: Value) -> Block? {
  if page.level(pool.bytes(block)) == 0 {
    if page.find(pool.bytes(block), key) is some(index) {
      page.set_value(edit pool.edit_bytes(block), index, value)
      return none
    }

    return insert(edit pool, block, page.first_after(pool.bytes(block), key), key, value)
  }

  index = child_index(pool.bytes(block), key)
  right = try put_under(edit pool, fresh_child(edit pool, block, index), key, value)
  upper = copy pool.bytes(right)
  insert(edit pool, block, index + 1, page.key(upper, 0), :child(right))
}

fn fresh_child(edit pool: Pool, parent: Block, index: Int) -> Block {
  child = pool.make_fresh(child_at(pool.bytes(parent), index))
  page.set_value(edit pool.edit_bytes(parent), index, :child(child))
  child
}

// If the record doesn't fit, this splits the page and returns its upper half.
fn insert(edit pool: Pool, block: Block, index: Int, key: Key, value: Value) -> Block? {
  if page.has_room(pool.bytes(block), key) {
    page.insert(edit pool.edit_bytes(block), index, key, value)
    return none
  }

  full = copy pool.bytes(block)
  half = (page.used(full) + page.space_for(key)) / 2
  right = pool.allocate()
  for side in [block, right] { page.clear(edit pool.edit_bytes(side), page.level(full)) }
  for at in 0..=page.count(full) {
    // The last two always go in the upper half.
    is_lower = page.used(pool.bytes(block)) < half and at < page.count(full) - 1
    edit side = pool.edit_bytes(if is_lower { block } else { right })
    if at == index {
      page.append(edit side, key, value)
    } else {
      source = if at < index { at } else { at - 1 }
      page.append(edit side, page.key(full, source), page.value(full, source))
    }
  }

  right
}

// The key has to be there. This allocates no more than the shared pages on the way to it, since
// pages are merged but never rebalanced, which could lengthen a key above and force a split.
pub fn Names.remove(edit self, edit pool: Pool, key: Key) {
  @root = pool.make_fresh(@root)
  remove_under(edit pool, @root, key)

  while page.level(pool.bytes(@root)) > 0 and page.count(pool.bytes(@root)) == 1 {
    pool.release(replace(edit @root, child_at(pool.bytes(@root), 0)))
  }

  if page.count(pool.bytes(@root)) == 0 { pool.release(replace(edit @root, zero_block)) }
}

// The block has to be fresh.
// allow(may-not-terminate): each call goes one level down a balanced tree.
fn remove_under(edit pool: Pool, block: Block, key: Key) {
  if page.level(pool.bytes(block)) == 0 {
    index = page.find(pool.bytes(block), key) else panic("the key was located first")
    return page.remove(edit pool.edit_bytes(block), index)
  }

  index = child_index(pool.bytes(block), key)
  child = fresh_child(edit pool, block, index)
  remove_under(edit pool, child, key)

  if page.count(pool.bytes(child)) == 0 {
    page.remove(edit pool.edit_bytes(block), index)
    pool.release(child)
  } else if page.used(pool.bytes(child)) < page.room / 3 {
    left = [index, index - 1].first_where(left => should_merge(pool, block, left)) else return
    merge(edit pool, block, left, child)
  }
}

// Says whether a child and the next would fit in one page, with enough to spare that it wouldn't
// soon split again.
fn should_merge(pool: Pool, parent: Block, left: Int) -> Bool {
  branch = pool.bytes(parent)
  if left < 0 or left + 1 >= page.count(branch) { return false }

  upper = pool.bytes(child_at(branch, left + 1))
  growth = page.space_for(lower_bound(branch, left + 1, upper)) - page.space_for(page.key(upper, 0))
  page.used(pool.bytes(child_at(branch, left))) + page.used(upper) + growth <= page.room * 3 / 4
}

// Returns the key that a child's first record needs once it's no longer first in its page.
fn lower_bound(branch: BlockBytes, index: Int, child: BlockBytes) -> Key {
  if page.level(child) == 0 { page.key(child, 0) } else { page.key(branch, index) }
}

// Puts the records of a child and the next into the target, which is a fresh one of the two.
fn merge(edit pool: Pool, parent: Block, left: Int, target: Block) {
  branch = pool.bytes(parent)
  (low, high) = (child_at(branch, left), child_at(branch, left + 1))
  upper = pool.bytes(high)
  var merged = copy pool.bytes(low)
  page.append(edit merged, lower_bound(branch, left + 1, upper), page.value(upper, 0))
  for index in 1..page.count(upper) {
    page.append(edit merged, page.key(upper, index), page.value(upper, index))
  }

  pool.edit_bytes(target).copy_from(merged)
  pool.release(if target == low { high } else { low })
  page.set_value(edit pool.edit_bytes(parent), left, :child(target))
  page.remove(edit pool.edit_bytes(parent), left + 1)
}

// Calls visit with each page, and each block of a file, that no snapshot holds. It skips all that's
// under any other, so it only looks at what has changed since the newest snapshot.
pub fn Names.each_fresh(self, pool: Pool, visit: fn(Block)) { each_fresh_under(pool, @root, visit) }

// allow(may-not-terminate): each call goes one level down a balanced tree.
fn each_fresh_under(pool: Pool, block: Block, visit: fn(Block)) {
  if not pool.is_fresh(block) { return }

  visit(block)
  bytes = pool.bytes(block)
  for index in 0..page.count(bytes) {
    match page.value(bytes, index) {
      :child(child) => each_fresh_under(pool, child, visit)
      :file(file) => file.each_fresh(pool, visit)
      :folder(_) => {}
    }
  }
}
