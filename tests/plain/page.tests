// Part of the plain version, a reference that tests compare the package with (see plain_fs.tests).
// It differs from the package's file of this name on purpose. Don't tune it, or share code with it.
//
// The layout of one block of the name tree: a sorted row of records of different sizes.
//
//   header   level, count and heap size, 2 bytes each
//   slots    where each record starts, 2 bytes each, in the order of their keys
//   (free space)
//   heap     the records, packed together at the end of the block
//
// A record is a folder (8 bytes), a number (8), a block (4), a kind (1), the size of a name (2) and
// the name. Numbers are little-endian. A block of zeros is an empty leaf.

import ./disk { Block, BlockBytes, block_size, zero_block }
import ./contents { File }

// Three records of this size fit in a page, which leaves room for both halves of any split.
pub const max_name_size = 1023

const level_at = 0
const count_at = 2
const heap_size_at = 4
const slots_at = 6
const slot_size = 2

const number_at = 8
const block_at = 16
const kind_at = 20
const name_size_at = 21
const name_at = 23

// How many bytes a page has for slots and records.
pub const room = block_size - slots_at

pub type FolderId = distinct u64

// Keys are ordered by folder and then by name, so a folder's entries are side by side.
pub data Key { folder: FolderId, name: [u8] }

// A leaf holds files and folders, and every other page holds children.
pub type Value = file(File) | folder(FolderId) | child(Block)

pub fn level(page: BlockBytes) -> Int { page.load_le16(level_at) }

pub fn count(page: BlockBytes) -> Int { page.load_le16(count_at) }

fn heap_size(page: BlockBytes) -> Int { page.load_le16(heap_size_at) }

pub fn used(page: BlockBytes) -> Int { slot_size * count(page) + heap_size(page) }

// Returns how much of a page's room a record with this key takes.
pub fn space_for(key: Key) -> Int { slot_size + name_at + key.name.size }

pub fn has_room(page: BlockBytes, key: Key) -> Bool { used(page) + space_for(key) <= room }

pub fn clear(edit page: BlockBytes, new_level: Int) {
  page.store_le16(level_at, u16(new_level))
  page.store_le16(count_at, 0)
  page.store_le16(heap_size_at, 0)
}

fn slot_at(index: Int) -> Int { slots_at + slot_size * index }

fn record_at(page: BlockBytes, index: Int) -> Int { page.load_le16(slot_at(index)) }

pub fn key(page: BlockBytes, index: Int) -> Key {
  at = record_at(page, index)
  name_size = Int(page.load_le16(at + name_size_at))
  Key { folder: FolderId(page.load_le64(at)), name: page[at + name_at..at + name_at + name_size] }
}

pub fn value(page: BlockBytes, index: Int) -> Value {
  at = record_at(page, index)
  number = page.load_le64(at + number_at)
  block = Block(page.load_le32(at + block_at))
  match page[at + kind_at] {
    'f' => :file(File { size: Int(number), root: block })
    'd' => :folder(FolderId(number))
    'c' => :child(block)
    else => panic("a record's kind comes from set_value")
  }
}

pub fn set_value(edit page: BlockBytes, index: Int, new_value: Value) {
  (kind, number, block): (u8, u64, Block) = match new_value {
    :file(file) => ('f', u64(file.size), file.root)
    :folder(id) => ('d', u64(id), zero_block)
    :child(child) => ('c', 0, child)
  }

  at = record_at(page, index)
  page.store_le64(at + number_at, number)
  page.store_le32(at + block_at, u32(block))
  page[at + kind_at] = kind
}

// Returns the index of the first record, from start on, whose key is greater than the one sought.
pub fn first_after(page: BlockBytes, sought: Key, start: Int = 0) -> Int {
  var low = start, high = count(page)
  while low < high {
    middle = (low + high) / 2
    if sought.is_before(key(page, middle)) { high = middle } else { low = middle + 1 }
  }

  low
}

fn Key.is_before(self, other: Key) -> Bool {
  if @folder == other.folder { @name.less(other.name) } else { @folder < other.folder }
}

pub fn find(page: BlockBytes, sought: Key) -> Int? {
  index = first_after(page, sought) - 1
  if index >= 0 and key(page, index) == sought { index } else { none }
}

pub fn insert(edit page: BlockBytes, index: Int, new_key: Key, new_value: Value) {
  require 0 <= index <= count(page), has_room(page, new_key)

  new_heap_size = heap_size(page) + name_at + new_key.name.size
  at = block_size - new_heap_size
  page.copy_items(slot_at(index), slot_at(index + 1), slot_size * (count(page) - index))
  page.store_le16(slot_at(index), u16(at))
  page.store_le16(count_at, u16(count(page) + 1))
  page.store_le16(heap_size_at, u16(new_heap_size))

  page.store_le64(at, u64(new_key.folder))
  page.store_le16(at + name_size_at, u16(new_key.name.size))
  page[at + name_at..at + name_at + new_key.name.size].copy_from(new_key.name)
  set_value(edit page, index, new_value)
}

pub fn append(edit page: BlockBytes, new_key: Key, new_value: Value) {
  insert(edit page, count(page), new_key, new_value)
}

pub fn remove(edit page: BlockBytes, index: Int) {
  require 0 <= index < count(page)

  at = record_at(page, index)
  size = name_at + key(page, index).name.size
  heap_at = block_size - heap_size(page)
  left = count(page) - 1
  page.copy_items(heap_at, heap_at + size, at - heap_at)
  page.copy_items(slot_at(index + 1), slot_at(index), slot_size * (left - index))
  page.store_le16(count_at, u16(left))
  page.store_le16(heap_size_at, u16(heap_size(page) - size))

  // The records below the gap have moved up to close it.
  for other in 0..left {
    start = record_at(page, other)
    page.store_le16(slot_at(other), u16(start + size * Int(start < at)))
  }
}
