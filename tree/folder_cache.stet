// Remembers which folder of the live tree a path leads to, so that it needn't be followed name by
// name. A path has been right ever since the youngest record on it was born, so it also answers for
// the snapshots since then.
//
// Whoever moves or drops a folder's record has to call forget. The cache also has a budget of
// memory, and starts again from nothing when a new path might not fit.

import ../storage/disk { Capacity, Time, block_size }
import ./record { FolderId, root_folder }

// A path is stored within this many slots of where its hash points, or not at all. So paths that
// collide can't make a lookup slow.
const window = 16

// A chain of very deep folders would take memory by the square of its length.
pub const longest_path = 1024

// Returns about the most bytes that this much takes, as measured with the allocator's waste and the
// tables that were outgrown. A folder has a link, a set of children and three slots.
fn cost_of(folders: Size, path_bytes: Int) -> Int { 800 * folders + 2 * path_bytes }

// Returns what cost_of may come to on a disk. Using folders may add the disk's size plus 4 MiB. The
// cache gets a third, since the allocator can't always reuse what it held before it started again.
pub fn budget_for(capacity: Capacity) -> Size { (capacity * block_size + (4 << 20)) / 3 }

// A slot is free if it has the root folder, which is never stored.
pub type Slot {
  hash: u64 = 0,
  pub readonly folder: FolderId = root_folder,
  since: Time = 0,
  path: List<u8> = [],
}

// There's one for each folder on a path that was remembered.
type Link {
  parent: FolderId,
  children: Set<FolderId> = Set(),
  most_children: Size = 0,  // How many the set has had since it was last shrunk.
  hash: u64 = 0,
}

// The budget only counts the children that are left, so the set mustn't keep room for many more.
fn Link.remove_child(edit self, child: FolderId) {
  @most_children = max(@most_children, @children.size)
  @children.swap_remove(child)
  if @most_children > 2 * @children.size + 4 {
    @children.shrink_to_fit()
    @most_children = @children.size
  }
}

type Table { slots: List<Slot> = [], path_bytes: Int = 0 }
  claim @path_bytes == @slots.sum(slot => slot.path.size)
  claim @slots.is_empty() or @slots.size >= window
  // A folder has at most one slot, which is where clear will look for it.
  claim every at, slot in @slots {
    slot.folder == root_folder or is_in_window(at, slot.hash, @slots.size)
  }
  claim every at, slot in @slots {
    every earlier in 0..at {
      slot.folder == root_folder or @slots[earlier].folder != slot.folder
    }
  }

spec fn is_in_window(at: Int, hash: u64, size: Size) -> Bool {
  size >= window and 0 <= at - home_of(hash, size) < window
}

pub type FolderCache {
  pub readonly budget: Size,
  table: Table = Table {},
  links: Map<FolderId, Link> = Map(),
}
  claim cost_of(@links.size, @table.path_bytes) <= @budget
  claim every method { @budget == old @budget }
  // Every slot can be reached by links from each folder on its path.
  claim are_linked(@table.slots, @links)
  claim every folder, _ in @links { is_attached(folder, @links) }

spec fn are_linked(slots: [Slot], links: Map<FolderId, Link>) -> Bool {
  every slot in slots {
    slot.folder == root_folder or links.get(slot.folder)?.hash == slot.hash
  }
}

spec fn is_attached(folder: FolderId, links: Map<FolderId, Link>) -> Bool {
  links.get(folder) is some(link)
    and (link.parent == root_folder
      or (links.get(link.parent) is some(above) and above.children.has(folder)))
}

// Says that no path leads to a folder, and no folder is known to be in it.
pub spec fn FolderCache.has_forgotten(self, folder: FolderId) -> Bool {
  folder == root_folder
    or (every slot in @table.slots { slot.folder != folder }
      and every other, link in @links { other != folder and link.parent != folder })
}

// The budget is in bytes.
pub fn FolderCache.new(budget: Size) -> FolderCache { FolderCache { budget } }

// These are arbitrary numbers with well-mixed bits. The hash multiplies words together, so each is
// combined with one of these first, or else a word of zeros would wipe out the other.
const hash_seed: u64 = 0x9e37_79b9_7f4a_7c15
const word_mask: u64 = 0xa076_1d64_78bd_642f

// Adds 16 bytes to a hash, as two words.
fn mix(hash: u64, first: u64, second: u64) -> u64 {
  (a, b) = (first ^ word_mask, second ^ hash)
  (a *% b) ^ a.mul_high(b)
}

// The last two words are read from the path's end, so they may overlap those before.
fn hash_of(path: [u8]) -> u64 {
  var hash = u64(path.size) ^ hash_seed, at = 0
  if path.size < 16 {
    return mix(hash, path.load_le64_padded(), path.last_items(8).load_le64_padded())
  }

  while at + 16 < path.size {
    hash = mix(hash, path.load_le64(at), path.load_le64(at + 8))
    at += 16
  }

  mix(hash, path.load_le64(path.size - 16), path.load_le64(path.size - 8))
}

// Returns the first slot of a hash's window.
fn home_of(hash: u64, size: Size) -> Int { Int(hash.mul_high(u64(size - window))) }

// Returns the slot that probably says where a path led at a time. Checking its path is a cache
// miss, so that's left for the caller to do once it has started on others.
pub fn FolderCache.guess(self, path: [u8], time: Time) -> read Slot? {
  from self
  claim never panics
  claim if result is some(found) { found.since <= time and @table.slots.has(found) }

  slots = @table.slots
  if slots.is_empty() or path.is_empty() { return none }

  hash = hash_of(path)
  home = home_of(hash, slots.size)
  slots.prefetch(home + 1)
  slot = try slots[home..home + window].first_where(slot => slot.hash == hash)
  if slot.since > time { return none }

  for at in 0..path.size + 63 by 64 { slot.path.prefetch(min(at, path.size - 1)) }
  slot
}

pub fn Slot.has_path(self, path: [u8]) -> Bool { @path == path }

// Takes the folders that the path goes through, without the root. A folder keeps only the spelling
// that it was given last.
pub fn FolderCache.remember(edit self, path: [u8], folders: [FolderId], since: Time) {
  require not folders.is_empty(), path.size <= longest_path
  claim every slot in @table.slots {
    slot == Slot {}
      or (old @table).slots.has(slot)
      or (slot.path == path and slot.folder == folders.last() and slot.since == since)
  }

  needed = cost_of(folders.size, path.size)
  if needed > @budget { return }
  if cost_of(@links.size, @table.path_bytes) + needed > @budget { self = FolderCache.new(@budget) }

  var parent = root_folder
  for done, folder in folders {
    invariant cost_of(@links.size, @table.path_bytes) + needed - cost_of(done, 0) <= @budget
    invariant are_linked(@table.slots, @links)
    invariant every known, _ in @links { is_attached(known, @links) }
    invariant if done == 0 {
      parent == root_folder
    } else {
      parent == folders[done - 1] and @links.has(parent)
    }

    if not @links.has(folder) {
      @links[folder] = Link { parent }
      if parent != root_folder { @links[parent].children.add(folder) }
    }

    parent = folder
  }

  if @table.slots.size < 2 * @links.size + window { @table.resize(3 * @links.size + window) }

  added = Slot { hash: hash_of(path), folder: parent, since, path }
  @table.clear(parent, replace(edit @links[parent].hash, added.hash))
  @table.store(added)
}

fn Table.resize(edit self, size: Size) {
  proved require size >= window
  claim @path_bytes <= old @path_bytes
  claim every slot in @slots { slot == Slot {} or (old @slots).has(slot) }

  moving = replace(edit @slots, List.filled(size, Slot {}))
  @path_bytes = 0
  for done, moved in take moving {
    invariant every slot in @slots { slot == Slot {} or (old @slots)[..done].has(slot) }
    invariant @path_bytes <= (old @slots)[..done].sum(slot => slot.path.size)

    if moved.folder != root_folder { @store(moved) }
  }
}

fn Table.slot_with(self, folder: FolderId, hash: u64) -> Int? {
  home = home_of(hash, @slots.size)
  home + (try @slots[home..home + window].find_where(slot => slot.folder == folder))
}

fn Table.store(edit self, take added: Slot) {
  proved require added.folder == root_folder or every slot in @slots { slot.folder != added.folder }
  claim every slot in @slots { slot == added or (old @slots).has(slot) }
  claim @path_bytes <= old @path_bytes + added.path.size

  if @slot_with(root_folder, added.hash) is some(free) {
    @path_bytes += added.path.size - @slots[free].path.size
    @slots[free] = added
  }
}

fn Table.clear(edit self, folder: FolderId, hash: u64) {
  claim every slot in @slots { slot == Slot {} or (old @slots).has(slot) }
  claim folder == root_folder or every slot in @slots { slot.folder != folder or slot.hash != hash }
  claim @path_bytes <= old @path_bytes

  if @slot_with(folder, hash) is some(index) {
    @path_bytes -= @slots[index].path.size
    @slots[index] = Slot {}
  }
}

// Forgets every path that leads to a folder or through it.
pub fn FolderCache.forget(edit self, folder: FolderId) {
  claim @has_forgotten(folder)
  claim every slot in @table.slots { slot == Slot {} or (old @table).slots.has(slot) }

  // A folder goes with the one that it's in, so this reaches any depth.
  claim every inner, link in old @links {
    if link.parent != root_folder and @has_forgotten(link.parent) { @has_forgotten(inner) }
  }

  parent = @links.get(folder)?.parent else return
  if parent != root_folder { @links[parent].remove_child(folder) }

  var pending: List<FolderId> = [folder]
  while pending.pop() is some(next) {
    decreases @links.size
    invariant are_linked(@table.slots, @links)
    invariant every slot in @table.slots { slot == Slot {} or (old @table).slots.has(slot) }
    invariant every known, kept in @links { (old @links).get(known)?.parent == kept.parent }
    invariant every known, _ in @links {
      pending.has(known) or (known != folder and is_attached(known, @links))
    }

    link = @links.swap_remove(next) else panic("a link's children have links")
    @table.clear(next, link.hash)
    spec waiting = pending
    for child in link.children {
      invariant every id: FolderId {
        pending.has(id) == (waiting.has(id) or (link.children.has(id) and not _rest.has(id)))
      }

      pending.push(child)
    }
  }
}
