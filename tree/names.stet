// Every name in the file system, as one copy-on-write B+ tree.
//
// A child's key is a lower bound on the keys under it. The first child of a page is the exception:
// it takes everything below the second, and its own key means nothing.

import ../storage/disk { Block, Place, zero_block }
import ../storage/pool { Pool }
import ./page { Key, Page, Row, RowSpace }
import ./record { FolderId, Value, stamped }

// A split leaves at least two rows in each half, so each level takes at least twice as many
// insertions to reach as the one below.
const max_levels = 64

pub data Names { root: Block = zero_block }

// What one search found, so that a change can be priced and then made without another. It's only
// good until the tree changes.
pub type Spot {
  pub readonly value: Value? = none,
  pub readonly shared_pages: Int = 0,  // How many pages on the way there would have to be copied.
  possible_splits: Int = 0,
  found: Place = zero_block.place,
  indexes: [u8; max_levels] = [0; max_levels],  // The row that was taken at each level.
}

// Returns the most blocks that a put here could allocate.
pub fn Spot.blocks_to_put(self) -> Int { @shared_pages + @possible_splits }

// Searches a tree that isn't empty, and calls visit with each page on the way and the row taken.
// Returns the key's record.
inline fn descend(pool: Pool, root: Place, key: Key, visit: fn(Place, Page, Int)) -> Place? {
  var place = root
  loop {
    pool.prefetch(place)
    here = Page(pool, place)
    if here.level == 0 {
      (index, is_found) = here.search(pool, key, 0)
      visit(place, here, index)
      return if is_found { here.record(index) } else { none }
    }

    (after, is_equal) = here.search(pool, key, 1)
    visit(place, here, after - Int(not is_equal))
    place = here.child(after - Int(not is_equal))
  }
}

// Returns a key's record.
pub fn Names.find(self, pool: Pool, key: Key) -> Place? {
  if @root == zero_block { return none }
  descend(pool, @root.place, key, (_, _, _) => {})
}

pub fn Names.locate(self, pool: Pool, key: Key) -> Spot {
  if @root == zero_block { return Spot { shared_pages: 1 } }

  var spot = Spot {}, levels = 0, has_room = true
  found = descend(pool, @root.place, key, (place, here, index) => {
    spot.indexes[here.level] = u8(index)
    spot.shared_pages += Int(not pool.is_fresh(stamped(pool, place)))
    levels += 1
    has_room = here.has_room(key.name.size)
  })

  if found is some(place) {
    spot.found = place
    spot.value = record.value(pool, place)
  } else if not has_room {
    // At worst a page splits at every level, and there's a new root above them.
    spot.possible_splits = levels + 1
  }

  spot
}

// Tries the records of a folder's entries in order of name, until one passes the test.
pub fn Names.any_in(self, pool: Pool, folder: FolderId, test: fn(Place) -> Bool) -> Bool {
  if @root == zero_block { return false }
  (least, greatest) = page.heads_in(folder)
  pool.prefetch(@root.place)
  any_under(pool, @root.place, least, greatest, test)
}

// allow(may-not-terminate): each call goes one level down a balanced tree.
fn any_under(pool: Pool, place: Place, least: u64, greatest: u64, test: fn(Place) -> Bool) -> Bool {
  here = Page(pool, place)
  if here.level == 0 {
    for index in here.first_from(least, 0)..here.count {
      if here.head(index) > greatest { break }
      if test(here.record(index)) { return true }
    }
  } else {
    first = here.first_from(least, 1) - 1
    pool.prefetch(here.child(first))
    for index in first..here.count {
      is_last = index + 1 == here.count or here.head(index + 1) > greatest
      if not is_last { pool.prefetch(here.child(index + 1)) }
      if any_under(pool, here.child(index), least, greatest, test) { return true }
      if is_last { break }
    }
  }

  false
}

// Adds or replaces the value of the key that was located.
pub fn Names.put(edit self, edit pool: Pool, spot: Spot, key: Key, value: Value) {
  if spot.value is not none {
    replaced = stamped(pool, spot.found)
    if pool.is_fresh(replaced) { return record.set_value(edit pool, replaced, value) }
    pool.release(replaced)
  }

  row = Row { head: key.head, record: record.create(edit pool, key.name, value) }
  if @root == zero_block {
    @root = page.create(edit pool, 0, [row])
    return
  }

  (left, right) = put_under(edit pool, @root.place, spot, row)
  @root = stamped(pool, left)
  if right is some(upper) {
    first = Row { head: 0, record: record.create_without_value(edit pool, ""), child: left }
    @root = page.create(edit pool, Page(pool, left).level + 1, [first, row_above(edit pool, upper)])
  }
}

// Returns the page that takes this one's place, and its upper half if it was split.
// allow(may-not-terminate): each call goes one level down a balanced tree.
fn put_under(edit pool: Pool, place: Place, spot: Spot, row: Row) -> (Place, Place?) {
  level = Page(pool, place).level
  index = Int(spot.indexes[level])
  if level == 0 {
    if spot.value is none { return insert(edit pool, place, index, row) }
    return (page.set_record(edit pool, place, index, row.record), none)
  }

  // A page that's fresh has only fresh pages above it, so if it stays put, they're done.
  child = Page(pool, place).child(index)
  (left, right) = put_under(edit pool, child, spot, row)
  upper = right
    else return (
      if left == child { place } else { page.set_child(edit pool, place, index, left) },
      none,
    )

  branch = page.set_child(edit pool, place, index, left)
  insert(edit pool, branch, index + 1, row_above(edit pool, upper))
}

// Makes the row that leads to a new page from its parent.
fn row_above(edit pool: Pool, child: Place) -> Row {
  first = Page(pool, child).row(0)
  name = copy record.name(pool, first.record)
  Row { head: first.head, record: record.create_without_value(edit pool, name), child }
}

// If the row doesn't fit, this splits the page and returns both halves.
fn insert(edit pool: Pool, place: Place, index: Int, row: Row) -> (Place, Place?) {
  full = Page(pool, place)
  if full.has_room(record.name_size(row.record)) {
    return (page.insert(edit pool, place, index, row), none)
  }

  level = full.level
  var rows = full.rows()
  rows.insert(index, row)
  middle = split_point(rows.map(each_row => each_row.space()))
  record.release(edit pool, place)
  left = page.create(edit pool, level, rows[..middle])
  (left.place, page.create(edit pool, level, rows[middle..]).place)
}

// Takes the space of each row of a page that has overflowed, and returns how many rows go into its
// lower half.
fn split_point(spaces: [RowSpace]) -> Int {
  require page.room < spaces.sum() <= page.room + page.space_for(record.max_name_size)

  // If a half could have one row, each insertion could add a page at every level.
  claim 2 <= result <= spaces.size - 2
  claim spaces[..result].sum() <= page.room and spaces[result..].sum() <= page.room

  half = spaces.sum() / 2
  var middle = 0, used = 0
  while used < half and middle < spaces.size - 2 {
    invariant used == spaces[..middle].sum()

    used += spaces[middle]
    middle += 1
  }

  middle
}

// Removes the key that was found. This allocates no more than the shared pages on the way to it,
// since pages are merged but never rebalanced, which could lengthen a key above and force a split.
pub fn Names.remove(edit self, edit pool: Pool, spot: Spot) {
  require spot.value is not none

  var root = remove_under(edit pool, @root.place, spot)
  while Page(pool, root).level > 0 and Page(pool, root).count == 1 {
    only = Page(pool, root).row(0)
    record.release(edit pool, only.record)
    record.release(edit pool, replace(edit root, only.child))
  }

  @root = stamped(pool, root)
  if Page(pool, root).count == 0 { pool.release(replace(edit @root, zero_block)) }
}

// Returns the fresh page that takes this one's place.
// allow(may-not-terminate): each call goes one level down a balanced tree.
fn remove_under(edit pool: Pool, place: Place, spot: Spot) -> Place {
  level = Page(pool, place).level
  index = Int(spot.indexes[level])
  if level == 0 { return remove_row(edit pool, place, index) }

  child = remove_under(edit pool, Page(pool, place).child(index), spot)
  if Page(pool, child).count == 0 {
    record.release(edit pool, child)
    return remove_row(edit pool, place, index)
  }

  branch = page.set_child(edit pool, place, index, child)
  if Page(pool, child).used() >= page.room / 3 { return branch }
  left = [index, index - 1].first_where(left => should_merge(pool, branch, left)) else return branch
  merge(edit pool, branch, left)
}

fn remove_row(edit pool: Pool, place: Place, index: Int) -> Place {
  record.release(edit pool, Page(pool, place).record(index))
  page.remove(edit pool, place, index)
}

// Says whether a child and the next would fit in one page, with enough to spare that it wouldn't
// soon split again.
fn should_merge(pool: Pool, parent: Place, left: Int) -> Bool {
  branch = Page(pool, parent)
  if left < 0 or left + 1 >= branch.count { return false }

  upper = Page(pool, branch.child(left + 1))
  growth = if upper.level == 0 { 0 } else { branch.row(left + 1).space() - upper.row(0).space() }
  Page(pool, branch.child(left)).used() + upper.used() + growth <= page.room * 3 / 4
}

// Replaces a child and the next, of which one is fresh, with one page. Returns the parent.
fn merge(edit pool: Pool, parent: Place, left: Int) -> Place {
  (low, high) = (Page(pool, parent).row(left), Page(pool, parent).row(left + 1))
  level = Page(pool, low.child).level
  var rows = Page(pool, high.child).rows(), dropped = high.record

  // A branch's first row needs a real key once it's no longer first, so it takes its parent's.
  if level > 0 {
    dropped = rows[0].record
    rows[0] = Row { ..high, child: rows[0].child }
  }

  rows = Page(pool, low.child).rows() + rows
  for place in [dropped, low.child, high.child] { record.release(edit pool, place) }
  merged = page.create(edit pool, level, rows)
  page.remove(edit pool, page.set_child(edit pool, parent, left, merged.place), left + 1)
}

// Calls visit with each block and part that no snapshot holds. It skips all that's under any other,
// so it only looks at what has changed since the newest snapshot. It also calls visit_folder with
// each folder that has been made or moved since then.
pub fn Names.each_fresh(self, pool: Pool, visit: fn(Block), visit_folder: fn(FolderId)) {
  if @root != zero_block { each_fresh_under(pool, @root.place, visit, visit_folder) }
}

// allow(may-not-terminate): each call goes one level down a balanced tree.
fn each_fresh_under(pool: Pool, place: Place, visit: fn(Block), visit_folder: fn(FolderId)) {
  if not pool.is_fresh(stamped(pool, place)) { return }

  visit(stamped(pool, place))
  here = Page(pool, place)
  for index in 0..here.count { pool.prefetch(here.record(index)) }
  for index in 0..here.count {
    if here.level > 0 {
      each_fresh_under(pool, here.child(index), visit, visit_folder)
    }

    entry = stamped(pool, here.record(index))
    if not pool.is_fresh(entry) { continue }
    visit(entry)
    if here.level > 0 { continue }
    match record.value(pool, entry.place) {
      :file(file) => file.each_fresh(pool, visit)
      :folder(id) => visit_folder(id)
    }
  }
}
