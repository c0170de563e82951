// Remembers which folder of the live tree a path leads to, so that it needn't be followed name by
// name. A path has been right ever since the youngest record on it was born, so it also answers for
// the snapshots since then.
//
// Whoever moves or drops a folder's record has to call forget.

import ../storage/disk { Time }
import ./record { FolderId, root_folder }

// A path is stored within this many slots of where its hash points, or not at all. So paths that
// collide can't make a lookup slow.
const window = 16

// A chain of very deep folders would take memory by the square of its length.
pub const longest_path = 1024

// A slot is free if it has the root folder, which is never stored.
pub type Slot {
  hash: u64 = 0,
  pub readonly folder: FolderId = root_folder,
  since: Time = 0,
  path: List<u8> = [],
}

// There's one for each folder on a path that was remembered.
type Link { parent: FolderId, children: Set<FolderId> = Set(), hash: u64 = 0 }

pub type FolderCache { slots: List<Slot> = [], links: Map<FolderId, Link> = Map() }

pub fn FolderCache.new() -> FolderCache { FolderCache {} }

fn fold(a: u64, b: u64) -> u64 { (a *% b) ^ a.mul_high(b) }

fn hash_of(path: [u8]) -> u64 {
  var hash = u64(path.size) ^ 0x9e37_79b9_7f4a_7c15, at = 0
  if path.size < 16 {
    return fold(
      path.load_le64_padded() ^ 0xa076_1d64_78bd_642f,
      path.last_items(8).load_le64_padded() ^ hash,
    )
  }

  while at + 16 < path.size {
    hash = fold(path.load_le64(at) ^ 0xa076_1d64_78bd_642f, path.load_le64(at + 8) ^ hash)
    at += 16
  }

  fold(path.load_le64(path.size - 16) ^ 0xa076_1d64_78bd_642f, path.load_le64(path.size - 8) ^ hash)
}

// Returns the first slot of a hash's window.
fn FolderCache.home_of(self, hash: u64) -> Int { Int(hash.mul_high(u64(@slots.size - window))) }

// Returns the slot that probably says where a path led at a time. Checking its path is a cache
// miss, so that's left for the caller to do once it has started on others.
pub fn FolderCache.guess(self, path: [u8], time: Time) -> read Slot? {
  from self

  if @slots.is_empty() or path.is_empty() { return none }

  hash = hash_of(path)
  home = @home_of(hash)
  @slots.prefetch(home + 1)
  slot = try @slots[home..home + window].first_where(slot => slot.hash == hash)
  if slot.since > time { return none }

  for at in 0..path.size + 63 by 64 { slot.path.prefetch(min(at, path.size - 1)) }
  slot
}

pub fn Slot.has_path(self, path: [u8]) -> Bool { @path == path }

// Takes the folders that the path goes through, without the root. A folder keeps only the spelling
// that it was given last.
pub fn FolderCache.remember(edit self, path: [u8], folders: [FolderId], since: Time) {
  require not folders.is_empty(), path.size <= longest_path

  var parent = root_folder
  for folder in folders {
    if not @links.has(folder) {
      @links[folder] = Link { parent }
      if parent != root_folder { @links[parent].children.add(folder) }
    }

    parent = folder
  }

  if @slots.size < 2 * @links.size + window {
    for slot in replace(edit @slots, List.filled(3 * @links.size + window, Slot {})) {
      if slot.folder != root_folder { @store(slot) }
    }
  }

  slot = Slot { hash: hash_of(path), folder: parent, since, path }
  @clear_slot(slot.folder, replace(edit @links[slot.folder].hash, slot.hash))
  @store(slot)
}

fn FolderCache.slot_with(self, folder: FolderId, hash: u64) -> Int? {
  home = @home_of(hash)
  home + (try @slots[home..home + window].find_where(slot => slot.folder == folder))
}

fn FolderCache.store(edit self, take slot: Slot) {
  if @slot_with(root_folder, slot.hash) is some(free) { @slots[free] = slot }
}

fn FolderCache.clear_slot(edit self, folder: FolderId, hash: u64) {
  if @slot_with(folder, hash) is some(index) { @slots[index] = Slot {} }
}

// Forgets every path that leads to a folder or through it.
pub fn FolderCache.forget(edit self, folder: FolderId) {
  parent = @links.get(folder)?.parent else return
  if parent != root_folder { @links[parent].children.swap_remove(folder) }

  var pending: List<FolderId> = [folder]
  while pending.pop() is some(next) {
    decreases @links.size

    link = @links.swap_remove(next) else panic("a link's children have links")
    @clear_slot(next, link.hash)
    for child in link.children { pending.push(child) }
  }
}
