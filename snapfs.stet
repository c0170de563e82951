// A copy-on-write file system on a simulated disk, with snapshots that cost almost nothing to take.
//
// A path is names with / between them, and always starts from the root folder. Every change works
// out what it needs before it touches anything, so one that fails has changed nothing.

pub module

import ./problem
import ./storage/arena { Arena }
import ./storage/disk { Block }
import ./storage/pool { Pool }
import ./storage/timeline { SnapshotId }
import ./tree/contents { File, FileSize }
import ./tree/folder_cache { FolderCache }
import ./tree/names { Names, Spot }
import ./tree/paths { Target, Version, as_file }
import ./tree/record { FolderId, Value }

// Space is counted in blocks of this many bytes.
pub const block_size = disk.block_size

// Without a max_size, a whole read takes at most this many bytes.
const default_max_size = 1 << 30

// No List has room for more bytes than this.
const longest_list = 1 << 48

pub type Capacity = disk.Capacity
pub type Problem = problem.Problem

// A file has its size in bytes.
pub type Item = file(Int) | folder
pub data Entry { name: Text, item: Item }

// It's unique so that a whole disk is never copied by accident.
pub unique type FileSystem { pool: Pool, names: Names, cache: FolderCache, last_folder: FolderId }
  claim every pub method { @cache.budget == old @cache.budget }
  claim every pub method {
    if fails { identical(self, old self) }
  }
  // No change to the files touches a snapshot. The other four say which ones they keep.
  claim every pub method except [take_snapshot, delete_snapshot, delete_group, roll_back] {
    every id: SnapshotId { @pool.keeps_snapshot(old @pool, id) }
  }
  // No call deletes a snapshot while it's pinned, and only two calls change a pin.
  claim every pub method {
    every id: SnapshotId {
      if (old self).is_pinned(id) {
        @pool.timeline.has(id) and @pool.keeps_snapshot(old @pool, id)
      }
    }
  }
  claim every pub method except [pin_snapshot, unpin_snapshot] {
    every id: SnapshotId { @is_pinned(id) == (old self).is_pinned(id) }
  }

// Reads one version of the files. It borrows the file system, which can't change while it's in use.
pub type View { version: Version }

// Makes an empty file system with room for this many blocks. It takes memory only as it fills.
pub fn FileSystem.new(capacity: Capacity) -> FileSystem {
  claim not result.pool.is_misused() and not result.pool.is_checked()
  claim result.cache.budget <= (capacity * 4096 + (4 << 20)) / 3

  FileSystem {
    pool: Pool.new(capacity),
    names: Names {},
    cache: FolderCache.new(folder_cache.budget_for(capacity)),
    last_folder: record.root_folder,
  }
}

pub fn FileSystem.free_blocks(self) -> Int { @pool.free_blocks() }

pub fn FileSystem.used_blocks(self) -> Int {
  claim @pool.is_misused() or result == @pool.count_in_use()

  @pool.used_blocks()
}

// Returns the files as they are now.
pub fn FileSystem.live(self) -> View {
  claim result.version.names.root == @names.root and result.version.time == @pool.timeline.now

  View { version: @live_version() }
}

fn FileSystem.live_version(self) -> Version {
  Version { pool: @pool, cache: @cache, names: @names, time: @pool.timeline.now }
}

// Returns what's at a path, or none if nothing is.
pub fn View.stat(self, path: Str) -> Item? fails Problem {
  value = @version.value_at(path) catch :not_found | :not_a_folder { none }
  item_of(try value)
}

fn item_of(value: Value) -> Item {
  if value is :file(file) { :file(file.size) } else { :folder }
}

// Returns a folder's entries, in the order of their names' bytes.
pub fn View.list(self, path: Str) -> List<Entry> fails Problem {
  // Every record is asked for before any is read, so that their cache misses overlap.
  var records = List<disk.Place>()
  _ = @version.names.any_in(@version.pool, @version.folder_at(path), place => {
    @version.pool.prefetch(place)
    records.push(place)
    false
  })

  records.map(place => {
    name = record.name(@version.pool, place).utf8() else panic("a name comes from a Str")
    Entry { name, item: item_of(record.value(@version.pool, place)) }
  })
}

// Returns a whole file, with zeros for its gaps. Gaps let a file be far larger than the disk or
// memory, so one of more than max_size bytes is refused, which is 1 GiB by default. To read a
// larger one, use read_at, or raise max_size if there's memory for it.
pub fn View.read(self, path: Str, max_size: Int = default_max_size) -> List<u8> fails Problem {
  claim if @stat(path) returns some(:file(size)) {
    if size > max_size or size > 1 << 48 {
      fails :too_large
    } else {
      succeeds and result.size == size
    }
  }

  // A file is refused before any memory is taken for it.
  claim before File.read(whole, _) { whole.size <= max_size }

  file = as_file(@version.value_at(path))
  if file.size > min(max_size, longest_list) { fail :too_large }

  file.read(@version.pool)
}

// No other call loads a whole file, so none can go round that limit.
claim never uses File.read except [View.read]

// Whatever size someone gave a file, a read with no max_size never returns more than 1 GiB. It's
// refused only if the file is larger than that.
pub proof fn default_read_is_bounded(view: View, path: Str) {
  claim if view.read(path) returns bytes { bytes.size <= 1 << 30 }
  claim if view.stat(path) returns some(:file(size)) and view.read(path) fails :too_large {
    size > 1 << 30
  }
}

// Fills a buffer from an offset in a file, and returns how many bytes it read. That's less than the
// buffer's size only at the end of the file.
pub fn View.read_at(self, path: Str, offset: Int, edit buffer: [u8]) -> Int fails Problem {
  file = as_file(@version.value_at(path))
  start = FileSize.of(offset) else fail :out_of_range
  if start >= file.size { return 0 }

  count = min(buffer.size, file.size - start)
  file.read_at(@version.pool, start, edit buffer[..count])
  count
}

// Creates a file, or replaces all that it holds.
pub fn FileSystem.write(edit self, path: Str, bytes: [u8]) fails Problem {
  if not bytes.is_empty() { @pool.prefetch_next(min(bytes.size, block_size)) }
  target = @live_version().target(path) else fail :is_a_folder
  spot = target.spot
  replaced = if spot.value is none { File {} } else { as_file(spot.value) }

  // The old contents go first, so the new ones can use any blocks that this frees.
  var file = File {}
  if not @has_plenty(spot.blocks_to_put(), bytes.size) {
    needed = spot.blocks_to_put() + file.blocks_to_write(@pool, 0, bytes.size)
    @check_space(needed - replaced.count_fresh(@pool))
  }

  replaced.release(edit @pool)
  file.write(edit @pool, 0, bytes)
  @put(target, :file(file))
}

// Writes into a file that exists. Any gap after its old end reads as zeros, and takes no space.
pub fn FileSystem.write_at(edit self, path: Str, offset: Int, bytes: [u8]) fails Problem {
  if bytes.size >= block_size { @pool.prefetch_next(block_size) }
  target = @live_version().target(path) else fail :is_a_folder
  spot = target.spot
  var file = as_file(spot.value)
  if not 0 <= offset <= contents.max_file_size - bytes.size { fail :out_of_range }
  if bytes.is_empty() { return }
  if not @has_plenty(spot.blocks_to_put(), bytes.size) {
    @check_space(spot.blocks_to_put() + file.blocks_to_write(@pool, offset, bytes.size))
  }

  file.write(edit @pool, offset, bytes)
  @put(target, :file(file))
}

// Cuts a file short, or lengthens it with zeros.
pub fn FileSystem.resize(edit self, path: Str, size: Int) fails Problem {
  target = @live_version().target(path) else fail :is_a_folder
  spot = target.spot
  var file = as_file(spot.value)
  new_size = FileSize.of(size) else fail :out_of_range
  if new_size == file.size { return }
  @check_space(spot.blocks_to_put() + file.blocks_to_resize(@pool, new_size))

  file.resize(edit @pool, new_size)
  @put(target, :file(file))
}

// The folder above it has to exist.
pub fn FileSystem.make_folder(edit self, path: Str) fails Problem {
  target = @live_version().target(path) else fail :already_exists
  spot = target.spot
  if spot.value is not none { fail :already_exists }
  @check_space(spot.blocks_to_put())

  @last_folder += 1
  @put(target, :folder(@last_folder))
}

// Removes a file or an empty folder.
pub fn FileSystem.remove(edit self, path: Str) fails Problem {
  target = @live_version().target(path) else fail :is_root
  spot = target.spot
  value = spot.value else fail :not_found
  if value is :folder(id) and @names.any_in(@pool, id, _ => true) { fail :folder_not_empty }
  @check_space(spot.shared_pages)

  if value is :file(file) { file.release(edit @pool) }
  @drop_name(spot)
}

// Moves a file, or a folder and all that's in it. A file may replace another file, and nothing else
// may be replaced.
pub fn FileSystem.rename(edit self, old_path: Str, new_path: Str) fails Problem {
  source = @live_version().target(old_path) else fail :is_root
  value = source.spot.value else fail :not_found
  target = @live_version().target(new_path) else fail :is_root
  if target.key == source.key { return }
  if value is :folder(_) and paths.is_within(new_path, old_path) { fail :into_itself }

  spot = target.spot
  replaced = match (value, spot.value) {
    (_, none) => File {}
    (:file(_), some(:file(file))) => file
    else => fail :already_exists
  }

  pages = spot.blocks_to_put() + source.spot.shared_pages
  if pages > @free_blocks() { @check_space(pages - replaced.count_fresh(@pool)) }

  replaced.release(edit @pool)
  @put(target, value)
  @drop_name(@names.locate(@pool, source.key))
}

// Makes the live file at a path what it is in a snapshot, whether or not there's one there now.
// That takes blocks only for the pieces that differ, and for the indexes and pages above them.
pub fn FileSystem.restore(edit self, name: Str, path: Str) fails Problem {
  claim if (old @pool).timeline.find(name) is none { fails :no_such_snapshot }

  // It's refused as a read of the snapshot would be, but never for the file's size.
  claim if (old self).snapshot(name) returns view and view.read(path) fails problem {
    problem is :too_large or fails problem
  }

  claim never fails :too_large

  // Then it's refused for what's at the live path. If that's the snapshot's own file, there's
  // nothing to do, even on a full disk.
  claim if (old self).snapshot(name) returns view
      and view.version.value_at(path) returns some(:file(kept)) {
    if (old self).live_version().target(path) fails problem {
      fails problem
    } else if (old self).live_version().target(path) returns some(live) {
      if live.spot.value is some(:folder(_)) {
        fails :is_a_folder
      } else if live.spot.value == Value.file(kept) {
        succeeds and identical(self, old self)
      } else {
        succeeds or fails :disk_full
      }
    }
  }

  saved = as_file(@snapshot(name).version.value_at(path))
  target = @live_version().target(path) else fail :is_a_folder
  spot = target.spot
  var file = if spot.value is none { File {} } else { as_file(spot.value) }
  comparison = file.compare_with(@pool, saved)
  if comparison.is_alike and spot.value is not none { return }
  @check_space(spot.blocks_to_put() + comparison.blocks_needed)

  file.restore(edit @pool, saved)
  @put(target, :file(file))
  proof pool.history_keeps_snapshots(old @pool, @pool)
}

// A folder can't lose its name while the cache still knows a path through it.
claim never uses Names.remove except [FileSystem.drop_name]
claim never uses Names.put except [FileSystem.put]

fn FileSystem.drop_name(edit self, spot: Spot) {
  claim if spot.value is some(:folder(id)) { @cache.has_forgotten(id) }

  if spot.value is some(:folder(id)) { @cache.forget(id) }
  @names.remove(edit @pool, spot)
}

fn FileSystem.put(edit self, target: Target, value: Value) {
  proved require target.spot.value is not some(:folder(_))
  proved require 0 < target.key.name.size <= record.max_name_size

  @names.put(edit @pool, target.spot, target.key, value)
  paths.remember(edit @cache, @pool, @names, target)
}

// Keeps the files as they are now, under a name. It takes no blocks, and touches none.
pub fn FileSystem.take_snapshot(edit self, name: Str) fails Problem {
  claim fails == ((old self).pool.timeline.find(name) is not none)
  claim if succeeds {
    @pool.timeline.find(name) is some(taken)
      and @pool.timeline.snapshot(taken).root == @names.root
      and not @is_pinned(taken)
      and every block: Block { @pool.holds(taken, block) == @pool.is_live(block) }
  }

  claim every id: SnapshotId {
    if (old @pool).timeline.has(id) { @pool.keeps_snapshot(old @pool, id) }
  }

  claim @keeps_live_tree(old self)
  claim @free_blocks() == (old self).free_blocks()
  claim @pool.has_same_bytes((old self).pool)
  claim Arena.memory never called, Arena.edit_memory never called
  claim never panics except [timeline.tick]
  claim @pool.has_same_space(old @pool)

  if @pool.timeline.find(name) is not none { fail :snapshot_exists }
  @pool.take_snapshot(name, @names.root)
}

// Says that the live tree has the root and the blocks that it had before, and that the pool's rules
// still protect those if they did.
spec fn FileSystem.keeps_live_tree(self, before: FileSystem) -> Bool {
  @names.root == before.names.root
    and @pool.is_misused() == before.pool.is_misused()
    and every block: Block { @pool.is_live(block) == before.pool.is_live(block) }
}

// Returns the snapshots' names, from oldest to newest.
pub fn FileSystem.snapshots(self) -> List<Text> {
  claim never panics

  @pool.timeline.names()
}

// Returns the files as they were when a snapshot was taken.
pub fn FileSystem.snapshot(self, name: Str) -> View fails Problem {
  from self
  claim never panics
  claim fails == (@pool.timeline.find(name) is none)
  claim if succeeds and @pool.timeline.find(name) is some(found) {
    result.version.names.root == @pool.timeline.snapshot(found).root
      and result.version.time == @pool.timeline.time_of(found)
  }

  taken = @pool.timeline.get(@id_of(name))
  names = Names { root: taken.root }
  @pool.prefetch(names.root.place)
  View { version: Version { pool: @pool, cache: @cache, names, time: taken.time } }
}

// Keeps a snapshot from being deleted until it's unpinned. Pinning it again does nothing.
pub fn FileSystem.pin_snapshot(edit self, name: Str) fails Problem {
  claim if (old @pool).timeline.find(name) is none { fails :no_such_snapshot } else { succeeds }
  claim every id: SnapshotId {
    @is_pinned(id) == ((old self).is_pinned(id) or @pool.timeline.find(name) == id)
  }

  claim @keeps_live_tree(old self) and @pool.has_same_space(old @pool)

  @pool.set_pinned(@id_of(name), true)
}

// It does nothing if the snapshot isn't pinned.
pub fn FileSystem.unpin_snapshot(edit self, name: Str) fails Problem {
  claim if (old @pool).timeline.find(name) is none { fails :no_such_snapshot } else { succeeds }
  claim every id: SnapshotId {
    @is_pinned(id) == ((old self).is_pinned(id) and @pool.timeline.find(name) != id)
  }

  claim @keeps_live_tree(old self) and @pool.has_same_space(old @pool)

  @pool.set_pinned(@id_of(name), false)
}

// Returns the pinned snapshots' names, from oldest to newest.
pub fn FileSystem.pinned_snapshots(self) -> List<Text> {
  claim @pool.timeline.is_in_order(@ids_of(result))
  claim every id: SnapshotId { @ids_of(result).has(id) == @is_pinned(id) }

  @names_of(@pool.timeline.pinned())
}

// Returns how many blocks deleting a snapshot would free now. A block that two snapshots share
// counts for neither until the other has gone.
pub fn FileSystem.blocks_freed_by_deleting(self, name: Str) -> Int fails Problem {
  claim never panics
  claim fails == (@pool.timeline.find(name) is none)

  @pool.blocks_only_in(@id_of(name))
}

// Returns how many blocks were freed. A pinned snapshot is refused.
pub fn FileSystem.delete_snapshot(edit self, name: Str) -> ignorable Int fails Problem {
  claim if (old @pool).timeline.find(name) is none { fails :no_such_snapshot }
  claim if (old @pool).timeline.find(name) is some(found) {
    if (old self).is_pinned(found) { fails :snapshot_pinned } else { succeeds }
  }

  claim if succeeds and (old self).blocks_freed_by_deleting(name) returns predicted {
    result == predicted
  }

  claim if succeeds and (old @pool).timeline.find(name) is some(deleted) {
    not @pool.timeline.has(deleted)
      and (@pool.is_misused() or @pool.has_freed_just(old @pool, deleted))
      and every id: SnapshotId { id == deleted or @pool.keeps_snapshot(old @pool, id) }
  }

  claim @keeps_live_tree(old self)
  claim if succeeds { @free_blocks() == (old self).free_blocks() + result }
  claim @pool.has_same_bytes((old self).pool)
  claim Arena.memory never called, Arena.edit_memory never called

  // Freeing a block relies on its having been allocated, and adds to a counter.
  claim never panics except [disk.Disk.free, Arena.free]

  id = @id_of(name)
  if @is_pinned(id) { fail :snapshot_pinned }

  free_before = @free_blocks()
  @pool.delete_snapshot(id)
  @free_blocks() - free_before
}

// Returns how many blocks deleting all of these snapshots would free now, once any pins were off.
// That includes the blocks that only they share. They can be in any order, and a repeat counts
// once.
pub fn FileSystem.blocks_freed_by_deleting_group(self, names: [Text]) -> Int fails Problem {
  claim if @has_all(names) { succeeds } else { fails :no_such_snapshot }
  claim if succeeds and not @pool.is_misused() { result == @pool.count_only_in(@ids_of(names)) }
  claim Arena.memory never called

  group = @group_of(names)
  proof pool.same_members(@pool, group, @ids_of(names))
  @pool.price_group(group)
}

// Deletes all of these snapshots, or none if any is unknown or pinned. Returns how many blocks were
// freed.
pub fn FileSystem.delete_group(edit self, names: [Text]) -> ignorable Int fails Problem {
  spec named = (old self).ids_of(names)
  claim if not (old self).has_all(names) {
    fails :no_such_snapshot
  } else if named.any(id => (old self).is_pinned(id)) {
    fails :snapshot_pinned
  } else {
    succeeds and @pool.has_deleted_just(old @pool, named)
  }

  claim if succeeds and (old self).blocks_freed_by_deleting_group(names) returns predicted {
    @pool.is_misused() or result == predicted
  }

  claim @keeps_live_tree(old self)
  claim if succeeds { @free_blocks() == (old self).free_blocks() + result }
  claim @pool.has_same_bytes((old self).pool)
  claim Arena.memory never called, Arena.edit_memory never called

  group = @group_of(names)
  if group.any(id => @is_pinned(id)) { fail :snapshot_pinned }

  free_before = @free_blocks()
  @pool.delete_group(group)
  @free_blocks() - free_before
}

// Returns the snapshots to delete, from oldest to newest, to have this many free blocks in all. It
// takes unpinned ones from the oldest on until they're enough, and then spares each one that it
// can, from the newest back. If all the unpinned ones aren't enough, it fails with :disk_full.
pub fn FileSystem.plan_for_free_blocks(self, wanted: Int) -> List<Text> fails Problem {
  claim if succeeds {
    @pool.timeline.is_in_order(@ids_of(result))
      and every id in @ids_of(result) { not @is_pinned(id) }
  }

  claim if wanted <= @free_blocks() { succeeds and result.is_empty() }
  claim if not @pool.is_misused() {
    if @pool.is_enough(@pool.timeline.unpinned(), wanted) {
      succeeds and @pool.is_plan(@ids_of(result), wanted)
    } else {
      fails :disk_full
    }
  }

  // Deleting what it names gives the room, and wouldn't if any one of them were spared.
  claim if succeeds and not @pool.is_misused() {
    @pool.is_enough(@ids_of(result), wanted) and @pool.has_none_to_spare(@ids_of(result), wanted)
  }

  claim Arena.memory never called

  @names_of(@pool.plan(wanted) else fail :disk_full)
}

// Discards every change since a snapshot, and keeps the snapshot. Newer ones can't survive that, so
// if there are any, this fails unless it's told to delete them and none is pinned.
pub fn FileSystem.roll_back(edit self, name: Str, delete_newer: Bool = false) fails Problem {
  spec before = (old @pool).timeline
  claim if before.find(name) is none { fails :no_such_snapshot }
  claim if before.find(name) is some(target) {
    if not delete_newer and target != before.newest() {
      fails :newer_snapshots
    } else if before.has_pin_after(target) {
      fails :snapshot_pinned
    } else {
      succeeds
    }
  }

  // The live tree is the snapshot's again.
  claim if succeeds and before.find(name) is some(target) {
    @names.root == before.snapshot(target).root
      and every block: Block { @pool.is_live(block) == (old @pool).holds(target, block) }
  }

  // Just the newer snapshots are deleted.
  claim if succeeds and before.find(name) is some(target) {
    every other: SnapshotId {
      if before.has(other) and before.time_of(other) <= before.time_of(target) {
        @pool.keeps_snapshot(old @pool, other)
      } else {
        not @pool.timeline.has(other)
      }
    }
  }

  id = @id_of(name)
  if id != @pool.timeline.newest_id() and not delete_newer { fail :newer_snapshots }
  if @pool.timeline.has_pin_after(id) { fail :snapshot_pinned }

  @pool.delete_snapshots_after(id)
  var fresh_blocks = List<Block>()
  @names.each_fresh(@pool, block => fresh_blocks.push(block), folder => @cache.forget(folder))
  @names.root = @pool.roll_back(fresh_blocks)
}

fn FileSystem.id_of(self, name: Str) -> SnapshotId fails Problem {
  @pool.timeline.find(name) else fail :no_such_snapshot
}

// Returns each of these snapshots once, from oldest to newest.
fn FileSystem.group_of(self, names: [Text]) -> List<SnapshotId> fails Problem {
  claim if @has_all(names) { succeeds } else { fails :no_such_snapshot }
  claim if succeeds {
    @pool.timeline.is_in_order(result)
      and every id: SnapshotId { result.has(id) == @ids_of(names).has(id) }
  }

  var ids = Set<SnapshotId>()
  for done, name in names {
    invariant @has_all(names[..done])
    invariant every id: SnapshotId { ids.has(id) == @ids_of(names[..done]).has(id) }

    ids.add(@id_of(name))
  }

  @pool.timeline.in_order(ids)
}

spec fn FileSystem.has_all(self, names: [Text]) -> Bool {
  every name in names { @pool.timeline.find(name) is not none }
}

// An unknown name gives the origin, which isn't a snapshot.
spec fn FileSystem.ids_of(self, names: [Text]) -> [SnapshotId] {
  names.map(name => @pool.timeline.find(name) else timeline.origin)
}

fn FileSystem.names_of(self, ids: [SnapshotId]) -> List<Text> {
  proved require every id in ids { @pool.timeline.has(id) }
  claim @has_all(result) and @ids_of(result) == ids

  ids.map(id => @pool.timeline.get(id).name)
}

fn FileSystem.is_pinned(self, id: SnapshotId) -> Bool { @pool.timeline.is_pinned(id) }

// Says whether some pages and a write are sure to fit, which saves pricing the write exactly.
fn FileSystem.has_plenty(self, pages: Int, size: Size) -> Bool {
  pages + contents.most_blocks_to_write(size) <= @free_blocks()
}

fn FileSystem.check_space(self, blocks: Int) fails Problem {
  if blocks > @free_blocks() { fail :disk_full }
}
