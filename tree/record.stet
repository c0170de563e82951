// A name and what it stands for. Each is a part of its own, so the versions of a page share all but
// the records that changed.
//
// Its bytes are its birth time (8), a number (8), a file's root (16) and the name. The number is a
// file's size, or a folder's id with the top bit set.

import ../storage/disk { Block, Place, Time }
import ../storage/pool { Pool }
import ./contents { File }

// Three names of this size fit in a page, which leaves room for both halves of any split.
pub const max_name_size = 1023

const number_at = 8
const root_at = 16
const name_at = 32
const folder_bit: u64 = 1 << 63

// Folders are numbered as they're made. An id has to fit in the head of a key.
pub type FolderId = distinct u64 where it <= 1 << 56

pub const root_folder: FolderId = 0

pub type Value = file(File) | folder(FolderId)

pub fn name_size(record: Place) -> Int { record.size() - name_at }

pub fn name(pool: Pool, record: Place) -> [u8] { pool.bytes(record)[name_at..] }

pub fn value(pool: Pool, record: Place) -> Value {
  bytes = pool.bytes(record)
  number = bytes.load_le64(number_at)
  if number >= folder_bit { return :folder(FolderId(number - folder_bit)) }
  :file(File { size: Int(number), root: Block.load(bytes, root_at) })
}

pub fn create(edit pool: Pool, new_name: [u8], new_value: Value) -> Place {
  require new_name.size <= max_name_size

  record = allocate(edit pool, new_name)
  set_value(edit pool, record, new_value)
  record.place
}

// Makes a record for a branch's row, which only needs a name. Its value must never be read.
pub fn create_without_value(edit pool: Pool, new_name: [u8]) -> Place {
  require new_name.size <= max_name_size

  allocate(edit pool, new_name).place
}

inline fn allocate(edit pool: Pool, new_name: [u8]) -> Block {
  record = pool.allocate(:part, name_at + new_name.size)
  pool.edit_bytes(record, (edit bytes) => {
    bytes.store_le64(0, u64(record.birth))
    bytes[name_at..].copy_from(new_name)
  })

  record
}

// The record has to be fresh.
pub fn set_value(edit pool: Pool, record: Block, new_value: Value) {
  pool.edit_bytes(record, (edit bytes) => {
    match new_value {
      :file(file) => {
        bytes.store_le64(number_at, u64(file.size))
        file.root.store(edit bytes, root_at)
      }
      :folder(id) => bytes.store_le64(number_at, u64(id) | folder_bit)
    }
  })
}

// Returns the reference to a record or a page. Both start with their birth time, so that a page
// only has to store their places.
pub fn stamped(pool: Pool, place: Place) -> Block {
  Block { place, birth: Time(pool.bytes(place).load_le64(0)) }
}

pub fn release(edit pool: Pool, place: Place) { pool.release(stamped(pool, place)) }
