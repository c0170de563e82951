// One block of the name tree: a sorted list of rows, each of which leads to a record.
//
//   header   birth time (8 bytes), then level, count and space used (2 each), padded to 16
//   rows     the head of a key (8) and its record's place (8), and in a branch a child's place (8)
//
// On the disk a row counts as if its record were in the page, and that's what decides when a page
// is full. A branch's record has a name and no value.

import ../storage/disk { Block, Place, block_size, zero_block }
import ../storage/pool { Pool }
import ./record { FolderId }

const level_at = 8
const count_at = 10
const used_at = 12
const rows_at = 16
const record_at = 8
const child_at = 16

// How many bytes of the disk a page has for rows, and how many a row takes besides its name.
pub const room = block_size - 6
const row_space = 25

// These two only affect speed. Rows whose heads tie are tried one by one if there are no more than
// this many, since most can then be ruled out by the size of their names. More are bisected.
const few_ties = 8

// A bisection asks for all the records that are left once there are this few, which is about as
// many as the processor can wait for at once.
const records_at_once = 16

pub type RowSpace = Int where row_space <= it <= row_space + record.max_name_size

// Keys are ordered by folder and then by name, so a folder's entries are side by side. The head is
// a number that sorts the same way, so a search only reads names when heads tie. From the top, its
// bits are the width of the folder's id (6), that id, and as much of the name as there's room for.
pub data Key { head: u64, name: [u8] }

pub fn Key.new(folder: FolderId, name: [u8]) -> Key {
  claim never panics

  (first, _) = heads_in(folder)
  Key {
    head: first | (name.load_le64_padded().swap_bytes() >> (6 + u64(folder).bit_width())),
    name,
  }
}

// Returns the least and the greatest head that a name in a folder can have.
pub fn heads_in(folder: FolderId) -> (u64, u64) {
  width = u64(folder).bit_width()
  name_bits = 58 - width
  first = (u64(width) << 58) | (u64(folder) << name_bits)
  (first, first | ((u64(1) << name_bits) - 1))
}

pub data Row { head: u64, record: Place, child: Place = zero_block.place }

pub fn space_for(name_size: Int) -> Int { row_space + name_size }

pub fn Row.space(self) -> RowSpace { space_for(record.name_size(@record)) }

fn row_size(level: Int) -> Int {
  if level == 0 { 16 } else { 24 }
}

// Reads a page.
pub type Page { bytes: [u8], pub readonly level: Int, pub readonly count: Int }

pub inline fn Page.new(pool: Pool, place: Place) -> Page {
  bytes = pool.bytes(place)
  Page { bytes, level: bytes.load_le16(level_at), count: bytes.load_le16(count_at) }
}

pub fn Page.used(self) -> Int { @bytes.load_le16(used_at) }

pub fn Page.has_room(self, name_size: Int) -> Bool { @used() + space_for(name_size) <= room }

fn row_at(level: Int, index: Int) -> Int { rows_at + row_size(level) * index }

pub fn Page.head(self, index: Int) -> u64 { @bytes.load_le64(row_at(@level, index)) }

pub fn Page.record(self, index: Int) -> Place {
  Place { bits: @bytes.load_le64(row_at(@level, index) + record_at) }
}

pub fn Page.child(self, index: Int) -> Place {
  Place { bits: @bytes.load_le64(row_at(@level, index) + child_at) }
}

pub fn Page.row(self, index: Int) -> Row {
  child = if @level == 0 { zero_block.place } else { @child(index) }
  Row { head: @head(index), record: @record(index), child }
}

pub fn Page.rows(self) -> List<Row> { List.filled_by(@count, index => @row(index)) }

// Returns the index of the first row, from start on, whose head isn't less than the one sought.
pub inline fn Page.first_from(self, head: u64, start: Int) -> Int {
  // The steps don't depend on the heads, so there's no branch to mispredict.
  var low = start, left = @count - start
  while left > 0 {
    half = left >> 1
    low += (left - half) & -Int(@head(low + half) < head)
    left = half
  }

  low
}

// Returns the index of the first row, from start on, whose key isn't less than the one sought, and
// whether it's equal.
pub inline fn Page.search(self, pool: Pool, key: Key, start: Int) -> (Int, Bool) {
  low = @first_from(key.head, start)

  // Where many names start alike, the tie may reach the end of the page, and needn't be scanned.
  var high = if low + few_ties < @count and @head(@count - 1) == key.head { @count } else { low }
  while high < @count and @head(high) == key.head { high += 1 }

  // Reading a record is a cache miss, and a name of another size needn't be read.
  if high - low <= few_ties {
    for index in low..high {
      if record.name_size(@record(index)) == key.name.size
          and record.name(pool, @record(index)) == key.name {
        return (index, true)
      }
    }
  }

  if low == high { (low, false) } else { @search_names(pool, key.name, low, high) }
}

fn Page.search_names(self, pool: Pool, name: [u8], start: Int, end: Int) -> (Int, Bool) {
  var low = start, high = end, is_loading = false
  while low < high {
    if high - low <= records_at_once and not is_loading {
      for index in low..high { pool.prefetch(@record(index)) }
      is_loading = true
    }

    middle = (low + high) / 2
    if record.name(pool, @record(middle)).less(name) { low = middle + 1 } else { high = middle }
  }

  (low, low < end and record.name(pool, @record(low)) == name)
}

// Returns a fresh page with these rows.
pub fn create(edit pool: Pool, level: Int, rows: [Row]) -> Block {
  page = pool.allocate(:block, row_at(level, rows.size))
  pool.edit_bytes(page, (edit bytes) => {
    bytes.store_le64(0, u64(page.birth))
    bytes.store_le16(level_at, u16(level))
    bytes.store_le16(count_at, u16(rows.size))
    bytes.store_le16(used_at, u16(rows.sum(row => row.space())))
    for index, row in rows { store_row(edit bytes, level, index, row) }
  })

  page
}

fn store_row(edit bytes: [u8], level: Int, index: Int, row: Row) {
  bytes.store_le64(row_at(level, index), row.head)
  bytes.store_le64(row_at(level, index) + record_at, row.record.bits)
  if level > 0 {
    bytes.store_le64(row_at(level, index) + child_at, row.child.bits)
  }
}

// This and the edits below return the fresh page that takes the old one's place.
fn make_fresh(edit pool: Pool, place: Place, size: Int) -> Block {
  page = pool.make_fresh(record.stamped(pool, place), :block, size)
  pool.edit_bytes(page, (edit bytes) => bytes.store_le64(0, u64(page.birth)))
  page
}

// The new record has to have the old one's name.
pub fn set_record(edit pool: Pool, leaf: Place, index: Int, new_record: Place) -> Place {
  page = make_fresh(edit pool, leaf, leaf.size())
  pool.edit_bytes(
    page,
    (edit bytes) => bytes.store_le64(row_at(0, index) + record_at, new_record.bits),
  )
  page.place
}

pub fn set_child(edit pool: Pool, branch: Place, index: Int, child: Place) -> Place {
  page = make_fresh(edit pool, branch, branch.size())
  pool.edit_bytes(page, (edit bytes) => bytes.store_le64(row_at(1, index) + child_at, child.bits))
  page.place
}

pub fn insert(edit pool: Pool, place: Place, index: Int, row: Row) -> Place {
  before = Page(pool, place)
  (level, count, used) = (before.level, before.count, before.used() + row.space())
  if used > room { panic("a page is split before it overflows") }

  page = make_fresh(edit pool, place, row_at(level, count + 1))
  pool.edit_bytes(page, (edit bytes) => {
    bytes.copy_items(
      row_at(level, index),
      row_at(level, index + 1),
      row_size(level) * (count - index),
    )
    store_row(edit bytes, level, index, row)
    bytes.store_le16(count_at, u16(count + 1))
    bytes.store_le16(used_at, u16(used))
  })

  page.place
}

// It doesn't release what the row leads to.
pub fn remove(edit pool: Pool, place: Place, index: Int) -> Place {
  before = Page(pool, place)
  (level, left, used) = (before.level, before.count - 1, before.used() - before.row(index).space())

  page = make_fresh(edit pool, place, place.size())
  pool.edit_bytes(page, (edit bytes) => {
    bytes.copy_items(
      row_at(level, index + 1),
      row_at(level, index),
      row_size(level) * (left - index),
    )
    bytes.store_le16(count_at, u16(left))
    bytes.store_le16(used_at, u16(used))
  })

  pool.make_fresh(page, :block, row_at(level, left)).place
}
