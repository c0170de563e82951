// The plain version of the package, in which every block is 4,096 bytes of memory and every name is
// found by searching its pages. Tests hold the tuned version to its answers, down to the count of
// blocks. Don't tune it, or share code with it.

import ../../problem
import ./disk
import ./pool { Pool }
import ./contents { File, FileSize }
import ./names { Names }
import ./page { FolderId, Value }
import ./paths { as_file, as_folder }

// Space is counted in blocks of this many bytes.
pub const block_size = disk.block_size

pub type Capacity = disk.Capacity
pub type Problem = problem.Problem

// A file has its size in bytes.
pub type Item = file(Int) | folder
pub data Entry { name: Text, item: Item }

// It's unique so that a whole disk is never copied by accident.
pub unique type FileSystem {
  pool: Pool,
  names: Names,
  last_folder: FolderId,
  pins: Set<Text> = Set(),
}

// Reads one version of the files. It borrows the file system, which can't change while it's in use.
pub type View { pool: read Pool, names: Names }

// Makes an empty file system with room for this many blocks. It takes memory only as it fills.
pub fn FileSystem.new(capacity: Capacity) -> FileSystem {
  FileSystem { pool: Pool.new(capacity), names: Names {}, last_folder: paths.root_folder }
}

pub fn FileSystem.free_blocks(self) -> Int { @pool.free_blocks() }

pub fn FileSystem.used_blocks(self) -> Int { @pool.used_blocks() }

// Returns the files as they are now.
pub fn FileSystem.live(self) -> View { View { pool: @pool, names: @names } }

// Returns what's at a path, or none if nothing is.
pub fn View.stat(self, path: Str) -> Item? fails Problem {
  value = paths.value_at(@pool, @names, path) catch :not_found | :not_a_folder { none }
  item_of(try value)
}

fn item_of(value: Value) -> Item {
  if value is :file(file) { :file(file.size) } else { :folder }
}

// Returns a folder's entries, in the order of their names' bytes.
pub fn View.list(self, path: Str) -> List<Entry> fails Problem {
  var entries = List<Entry>()
  _ = @names.any_in(@pool, as_folder(paths.value_at(@pool, @names, path)), (name, value) => {
    text = name.utf8() else panic("a name comes from a Str")
    entries.push(Entry { name: text, item: item_of(value) })
    false
  })

  entries
}

// Returns a whole file, with zeros for its gaps. Gaps let a file be far larger than the disk or
// memory, so it's refused above max_size, and always above 2^48 bytes.
pub fn View.read(self, path: Str, max_size: Int = 1024 * 1024 * 1024) -> List<u8> fails Problem {
  file = as_file(paths.value_at(@pool, @names, path))
  if file.size > max_size or file.size > 1 << 48 { fail :too_large }

  var bytes = List<u8>()
  bytes.reserve_exact(file.size)
  file.each_slice(@pool, 0, file.size, slice => bytes.extend(slice))
  bytes
}

// Fills a buffer from an offset in a file, and returns how many bytes it read. That's less than the
// buffer's size only at the end of the file.
pub fn View.read_at(self, path: Str, offset: Int, edit buffer: [u8]) -> Int fails Problem {
  file = as_file(paths.value_at(@pool, @names, path))
  start = FileSize.of(offset) else fail :out_of_range
  if start >= file.size { return 0 }

  var count = 0
  file.each_slice(@pool, start, min(buffer.size, file.size - start), slice => {
    buffer[count..count + slice.size].copy_from(slice)
    count += slice.size
  })

  count
}

// Creates a file, or replaces all that it holds.
pub fn FileSystem.write(edit self, path: Str, bytes: [u8]) fails Problem {
  key = paths.key_for(@pool, @names, path) else fail :is_a_folder
  spot = @names.locate(@pool, key)
  replaced = if spot.value is none { File {} } else { as_file(spot.value) }

  // The old contents go first, so the new ones can use any blocks that this frees.
  var file = File {}
  needed = spot.blocks_to_put() + file.blocks_to_write(@pool, 0, bytes.size)
  @check_space(needed - replaced.count_fresh(@pool))

  replaced.release(edit @pool)
  file.write(edit @pool, 0, bytes)
  @names.put(edit @pool, spot, key, :file(file))
}

// Writes into a file that exists. Any gap after its old end reads as zeros, and takes no space.
pub fn FileSystem.write_at(edit self, path: Str, offset: Int, bytes: [u8]) fails Problem {
  key = paths.key_for(@pool, @names, path) else fail :is_a_folder
  spot = @names.locate(@pool, key)
  var file = as_file(spot.value)
  if not 0 <= offset <= contents.max_file_size - bytes.size { fail :out_of_range }
  if bytes.is_empty() { return }
  @check_space(spot.blocks_to_put() + file.blocks_to_write(@pool, offset, bytes.size))

  file.write(edit @pool, offset, bytes)
  @names.put(edit @pool, spot, key, :file(file))
}

// Cuts a file short, or lengthens it with zeros.
pub fn FileSystem.resize(edit self, path: Str, size: Int) fails Problem {
  key = paths.key_for(@pool, @names, path) else fail :is_a_folder
  spot = @names.locate(@pool, key)
  var file = as_file(spot.value)
  new_size = FileSize.of(size) else fail :out_of_range
  if new_size == file.size { return }
  @check_space(spot.blocks_to_put() + file.blocks_to_resize(@pool, new_size))

  file.resize(edit @pool, new_size)
  @names.put(edit @pool, spot, key, :file(file))
}

// The folder above it has to exist.
pub fn FileSystem.make_folder(edit self, path: Str) fails Problem {
  key = paths.key_for(@pool, @names, path) else fail :already_exists
  spot = @names.locate(@pool, key)
  if spot.value is not none { fail :already_exists }
  @check_space(spot.blocks_to_put())

  @last_folder += 1
  @names.put(edit @pool, spot, key, :folder(@last_folder))
}

// Removes a file or an empty folder.
pub fn FileSystem.remove(edit self, path: Str) fails Problem {
  key = paths.key_for(@pool, @names, path) else fail :is_root
  spot = @names.locate(@pool, key)
  value = spot.value else fail :not_found
  if value is :folder(id) and @names.any_in(@pool, id, (_, _) => true) { fail :folder_not_empty }
  @check_space(spot.shared_pages)

  if value is :file(file) { file.release(edit @pool) }
  @names.remove(edit @pool, key)
}

// Moves a file, or a folder and all that's in it. A file may replace another file, and nothing else
// may be replaced.
pub fn FileSystem.rename(edit self, old_path: Str, new_path: Str) fails Problem {
  old_key = paths.key_for(@pool, @names, old_path) else fail :is_root
  source = @names.locate(@pool, old_key)
  value = source.value else fail :not_found
  new_key = paths.key_for(@pool, @names, new_path) else fail :is_root
  if new_key == old_key { return }
  if value is :folder(_) and paths.is_within(new_path, old_path) { fail :into_itself }

  target = @names.locate(@pool, new_key)
  replaced = match (value, target.value) {
    (_, none) => File {}
    (:file(_), some(:file(file))) => file
    else => fail :already_exists
  }

  @check_space(target.blocks_to_put() + source.shared_pages - replaced.count_fresh(@pool))

  replaced.release(edit @pool)
  @names.put(edit @pool, target, new_key, value)
  @names.remove(edit @pool, old_key)
}

// Makes the live file at a path what it is in a snapshot.
pub fn FileSystem.restore(edit self, name: Str, path: Str) fails Problem {
  saved = as_file(paths.value_at(@pool, Names { root: @pool.root_of(@time_of(name)) }, path))
  key = paths.key_for(@pool, @names, path) else fail :is_a_folder
  spot = @names.locate(@pool, key)
  var file = if spot.value is none { File {} } else { as_file(spot.value) }
  if spot.value is not none and file.is_same_as(@pool, saved) { return }
  @check_space(spot.blocks_to_put() + file.blocks_to_restore(@pool, saved))

  file.restore(edit @pool, saved)
  @names.put(edit @pool, spot, key, :file(file))
}

// Keeps the files as they are now, under a name. It takes no blocks, and touches none.
pub fn FileSystem.take_snapshot(edit self, name: Str) fails Problem {
  if @pool.find_snapshot(name) is not none { fail :snapshot_exists }
  @pool.take_snapshot(name, @names.root)
}

// Returns the snapshots' names, from oldest to newest.
pub fn FileSystem.snapshots(self) -> List<Text> { @pool.snapshot_names() }

// Returns the files as they were when a snapshot was taken.
pub fn FileSystem.snapshot(self, name: Str) -> View fails Problem {
  from self

  View { pool: @pool, names: Names { root: @pool.root_of(@time_of(name)) } }
}

pub fn FileSystem.pin_snapshot(edit self, name: Str) fails Problem {
  _ = @time_of(name)
  @pins.add(name)
}

pub fn FileSystem.unpin_snapshot(edit self, name: Str) fails Problem {
  _ = @time_of(name)
  @pins.swap_remove(name)
}

pub fn FileSystem.pinned_snapshots(self) -> List<Text> {
  @snapshots().filter(name => @pins.has(name))
}

// Returns how many blocks deleting a snapshot would free now. A block that two snapshots share
// counts for neither until the other has gone.
pub fn FileSystem.blocks_freed_by_deleting(self, name: Str) -> Int fails Problem {
  @pool.blocks_only_in(@time_of(name))
}

// Returns how many blocks were freed.
pub fn FileSystem.delete_snapshot(edit self, name: Str) -> ignorable Int fails Problem {
  if @pins.has(name) { fail :snapshot_pinned }
  free_before = @free_blocks()
  @pool.delete_snapshot(@time_of(name))
  @free_blocks() - free_before
}

pub fn FileSystem.blocks_freed_by_deleting_group(self, names: [Text]) -> Int fails Problem {
  @pool.blocks_only_in_group(Set.of(names.map(name => @time_of(name))))
}

pub fn FileSystem.delete_group(edit self, names: [Text]) -> ignorable Int fails Problem {
  for name in names { _ = @time_of(name) }
  if names.any(name => @pins.has(name)) { fail :snapshot_pinned }

  var freed = 0
  for name in Set.of(names) { freed += @delete_snapshot(name) }
  freed
}

// These are the plan's three steps, with every group priced from scratch.
pub fn FileSystem.plan_for_free_blocks(self, wanted: Int) -> List<Text> fails Problem {
  var plan = List<Text>()
  for name in @snapshots() {
    if not @pins.has(name) and not @is_enough(plan, wanted) { plan.push(name) }
  }

  if not @is_enough(plan, wanted) { fail :disk_full }
  for name in plan.reversed() {
    others = plan.filter(other => other != name)
    if @is_enough(others, wanted) { plan = others }
  }

  plan
}

fn FileSystem.is_enough(self, names: [Text], wanted: Int) -> Bool fails Problem {
  @free_blocks() + @blocks_freed_by_deleting_group(names) >= wanted
}

// Discards every change since a snapshot, and keeps the snapshot. Newer ones can't survive that, so
// if there are any, this fails unless it's told to delete them and none is pinned.
pub fn FileSystem.roll_back(edit self, name: Str, delete_newer: Bool = false) fails Problem {
  time = @time_of(name)
  if not @pool.is_newest(time) and not delete_newer { fail :newer_snapshots }
  if @pins.any(pinned => @time_of(pinned) > time) { fail :snapshot_pinned }

  @pool.delete_snapshots_after(time)
  var fresh_blocks = List<disk.Block>()
  @names.each_fresh(@pool, block => fresh_blocks.push(block))
  @names.root = @pool.roll_back(fresh_blocks)
}

fn FileSystem.time_of(self, name: Str) -> disk.Time fails Problem {
  @pool.find_snapshot(name) else fail :no_such_snapshot
}

fn FileSystem.check_space(self, blocks: Int) fails Problem {
  if blocks > @free_blocks() { fail :disk_full }
}
