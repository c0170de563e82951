// Follows a path through the name tree.
//
// The folder cache can save following a folder's path name by name, but it only *guesses*, by a
// hash. Checking a guess waits for the stored path to come from memory, so target and value_at
// search the guessed folder meanwhile. They neither answer nor fail until the guess is checked.

import ../problem { Problem }
import ../storage/disk { Place, Time }
import ../storage/pool { Pool }
import ./contents { File }
import ./folder_cache { FolderCache, longest_path }
import ./names { Names, Spot }
import ./page { Key }
import ./record { FolderId, Value, max_name_size, root_folder, stamped }

// The live tree or a snapshot's, with the time at which it stands.
pub data Version { pool: read Pool, cache: read FolderCache, names: Names, time: Time }

// Where a path's last name is, or would go.
pub data Target {
  key: Key,
  spot: Spot,
  folder_to_remember: [u8]?,  // The path of its folder, if the cache lacks it and would take it.
}

// Returns a path without the slashes at its ends.
inline fn trimmed(path: [u8]) -> [u8] {
  var start = 0, end = path.size
  while start < end and path[start] == '/' { start += 1 }
  while start < end and path[end - 1] == '/' { end -= 1 }
  path[start..end]
}

fn check_name(name: [u8]) fails Problem {
  if name.size <= 2 and (name == "." or name == "..") { fail :invalid_name }
  if name.size > max_name_size { fail :name_too_long }
}

// Returns a path's folder and its last name, which are both empty for the root folder.
inline fn split(path: Str) -> ([u8], [u8]) {
  claim never panics

  whole = trimmed(path.bytes)
  slash = whole.find_last('/') else -1
  (whole[..max(slash, 0)], whole[slash + 1..])
}

// Returns none for the root folder.
pub fn Version.target(self, path: Str) -> Target? fails Problem {
  from path

  (folder_path, name) = split(path)
  if name.is_empty() { return none }

  // The search comes before the check, so that it overlaps the wait for the guess's path.
  if @cache.guess(folder_path, @time) is some(slot) {
    key = Key(slot.folder, name)
    spot = @names.locate(@pool, key)
    if slot.has_path(folder_path) {
      check_name(name)
      return Target { key, spot, folder_to_remember: none }
    }
  }

  key = @follow_to(folder_path, name)
  folder_to_remember = if 0 < folder_path.size <= longest_path { some(folder_path) } else { none }
  Target { key, spot: @names.locate(@pool, key), folder_to_remember }
}

fn Version.follow_to(self, folder_path: [u8], name: [u8]) -> Key fails Problem {
  from name

  folder = follow(@pool, @names, folder_path, (_, _) => {})
  check_name(name)
  Key(folder, name)
}

// Returns the folder at a path, and calls visit with each folder on the way and its record.
fn follow(pool: Pool, names: Names, path: [u8], visit: fn(FolderId, Place)) -> FolderId
    fails Problem {
  var folder = root_folder
  for name in path.split('/') {
    if name.is_empty() { continue }

    check_name(name)
    place = names.find(pool, Key(folder, name)) else fail :not_found
    folder = as_folder(record.value(pool, place))
    visit(folder, place)
  }

  folder
}

// Adds a target's folder to the cache. It has to be in the live tree.
pub fn remember(edit cache: FolderCache, pool: Pool, names: Names, target: Target) {
  path = target.folder_to_remember else return

  var folders = List<FolderId>(), since: Time = 0
  _ = follow(pool, names, path, (folder, place) => {
    folders.push(folder)
    since = max(since, stamped(pool, place).birth)
  }) catch _ {
    panic("the path has just been followed")
  }

  cache.remember(path, folders, since)
}

pub fn Version.value_at(self, path: Str) -> Value? fails Problem {
  (folder_path, name) = split(path)
  if name.is_empty() { return Value.folder(root_folder) }

  // As in target, the search overlaps the wait for the guess's path.
  if @cache.guess(folder_path, @time) is some(slot) {
    found = @names.find(@pool, Key(slot.folder, name))
    if slot.has_path(folder_path) {
      check_name(name)
      return record.value(@pool, try found)
    }
  }

  record.value(@pool, try @names.find(@pool, @follow_to(folder_path, name)))
}

pub fn Version.folder_at(self, path: Str) -> FolderId fails Problem {
  whole = trimmed(path.bytes)

  // A right guess is the whole answer here, so there's no search to do before checking it.
  if @cache.guess(whole, @time) is some(slot) and slot.has_path(whole) { return slot.folder }
  as_folder(@value_at(path))
}

pub fn as_folder(value: Value?) -> FolderId fails Problem {
  :folder(id) = (value else fail :not_found) else fail :not_a_folder
  id
}

pub fn as_file(value: Value?) -> File fails Problem {
  :file(file) = (value else fail :not_found) else fail :is_a_folder
  file
}

// Says whether a path is the same as another, or leads through it.
pub fn is_within(path: Str, outer: Str) -> Bool {
  claim never panics
  claim never allocates  // A path can be as deep as the disk has folders.

  var rest = path
  for name in outer.split('/') {
    if name.is_empty() { continue }

    (first, after) = rest.trim_chars("/").cut('/')
    if first != name { return false }
    rest = after else ""
  }

  true
}
