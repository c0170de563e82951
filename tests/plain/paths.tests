// Part of the plain version, a reference that tests compare the package with (see plain_fs.tests).
// It differs from the package's file of this name on purpose. Don't tune it, or share code with it.
//
// Follows a path through the name tree.

import ../../problem { Problem }
import ./pool { Pool }
import ./contents { File }
import ./names { Names }
import ./page { FolderId, Key, Value, max_name_size }

pub const root_folder = FolderId(0)

// Returns the key of a path's last name, which needn't exist yet, or none for the root folder.
pub fn key_for(pool: Pool, names: Names, path: Str) -> Key? fails Problem {
  from path

  var key: Key? = none
  for name in path.bytes.split('/') {
    if name.is_empty() { continue }

    folder = if key is some(parent) {
      as_folder(names.locate(pool, parent).value)
    } else {
      root_folder
    }

    if name == "." or name == ".." { fail :invalid_name }
    if name.size > max_name_size { fail :name_too_long }
    key = Key { folder, name }
  }

  key
}

pub fn value_at(pool: Pool, names: Names, path: Str) -> Value? fails Problem {
  key = key_for(pool, names, path) else return Value.folder(root_folder)
  names.locate(pool, key).value
}

pub fn as_folder(value: Value?) -> FolderId fails Problem {
  :folder(id) = (value else fail :not_found) else fail :not_a_folder
  id
}

pub fn as_file(value: Value?) -> File fails Problem {
  :file(file) = (value else fail :not_found) else fail :is_a_folder
  file
}

// Says whether a path is the same as another, or leads through it.
pub fn is_within(path: Str, outer: Str) -> Bool { names_of(path).starts_with(names_of(outer)) }

fn names_of(path: Str) -> List<Str> { path.split('/').filter(name => not name.is_empty()) }
