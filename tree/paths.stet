// Follows a path through the name tree.

import ../problem { Problem }
import ../storage/disk { Place, Time }
import ../storage/pool { Pool }
import ./contents { File }
import ./folder_cache { FolderCache, longest_path }
import ./names { Names }
import ./page { Key }
import ./record { FolderId, Value, max_name_size, root_folder, stamped }

// The live tree or a snapshot's, with the time at which it stands.
pub data Version { pool: read Pool, cache: read FolderCache, names: Names, time: Time }

// The key of a path's last name, which needn't exist yet.
pub data Target {
  key: Key,
  uncached: [u8],  // The path of its folder, if that would be worth remembering, and else empty.
}

// Returns a path without the slashes at its ends.
inline fn trimmed(path: [u8]) -> [u8] {
  var start = 0, end = path.size
  while start < end and path[start] == '/' { start += 1 }
  while start < end and path[end - 1] == '/' { end -= 1 }
  path[start..end]
}

fn key_in(folder: FolderId, name: [u8]) -> Key fails Problem {
  if name.size <= 2 and (name == "." or name == "..") { fail :invalid_name }
  if name.size > max_name_size { fail :name_too_long }
  Key(folder, name)
}

// Returns none for the root folder.
pub fn Version.target(self, path: Str) -> Target? fails Problem {
  from path

  whole = trimmed(path.bytes)
  if whole.is_empty() { return none }

  slash = whole.find_last('/')
    else return Target { key: key_in(root_folder, whole), uncached: whole[..0] }
  (folder_path, name) = (whole[..slash], whole[slash + 1..])
  if @cache.find(folder_path, @time) is some(folder) {
    return Target { key: key_in(folder, name), uncached: whole[..0] }
  }

  key = key_in(follow(@pool, @names, folder_path, (_, _) => {}), name)
  Target { key, uncached: if slash <= longest_path { folder_path } else { whole[..0] } }
}

// Returns the folder at a path, and calls visit with each folder on the way and its record.
fn follow(pool: Pool, names: Names, path: [u8], visit: fn(FolderId, Place)) -> FolderId
    fails Problem {
  var folder = root_folder
  for name in path.split('/') {
    if name.is_empty() { continue }

    place = names.find(pool, key_in(folder, name)) else fail :not_found
    folder = as_folder(record.value(pool, place))
    visit(folder, place)
  }

  folder
}

// Adds a target's folder to the cache. It has to be in the live tree.
pub fn remember(edit cache: FolderCache, pool: Pool, names: Names, target: Target) {
  if target.uncached.is_empty() { return }

  var folders = List<FolderId>(), since: Time = 0
  _ = follow(pool, names, target.uncached, (folder, place) => {
    folders.push(folder)
    since = max(since, stamped(pool, place).birth)
  }) catch _ {
    panic("the path has just been followed")
  }

  cache.remember(target.uncached, folders, since)
}

pub fn Version.value_at(self, path: Str) -> Value? fails Problem {
  target = @target(path) else return Value.folder(root_folder)
  record.value(@pool, try @names.find(@pool, target.key))
}

pub fn Version.folder_at(self, path: Str) -> FolderId fails Problem {
  whole = trimmed(path.bytes)
  if whole.is_empty() { return root_folder }
  @cache.find(whole, @time) else as_folder(@value_at(path))
}

pub fn as_folder(value: Value?) -> FolderId fails Problem {
  :folder(id) = (value else fail :not_found) else fail :not_a_folder
  id
}

pub fn as_file(value: Value?) -> File fails Problem {
  :file(file) = (value else fail :not_found) else fail :is_a_folder
  file
}

// Says whether a path is the same as another, or leads through it.
pub fn is_within(path: Str, outer: Str) -> Bool { names_of(path).starts_with(names_of(outer)) }

fn names_of(path: Str) -> List<Str> { path.split('/').filter(name => not name.is_empty()) }
