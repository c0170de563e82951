// The calls that change the live files and folders.
//
// Each finds its target, refuses what's wrong with it, and calls check_room before it changes
// anything. A change that has a quick upper bound asks has_room about that first, since its
// exact count walks a file and is only needed on a nearly full disk.

part of snapfs

// Creates a file, or replaces all that it holds.
pub fn FileSystem.write(edit self, path: Str, bytes: [u8]) fails Problem {
  if not bytes.is_empty() { @pool.prefetch_next(min(bytes.size, block_size)) }
  target = @live_version().target(path) else fail :is_a_folder
  spot = target.spot
  replaced = file_to_replace(spot)

  // The old contents go first, so the new ones can use any blocks that this frees.
  var file = File {}
  pages = spot.blocks_to_put()
  if not @has_room(pages + most_blocks_to_write(bytes.size)) {
    @check_room(pages + file.blocks_to_write(@pool, 0, bytes.size) - replaced.count_fresh(@pool))
  }

  replaced.release(edit @pool)
  file.write(edit @pool, 0, bytes)
  @put(target, :file(file))
}

// Writes into a file that exists. Any gap after its old end reads as zeros, and takes no space.
pub fn FileSystem.write_at(edit self, path: Str, offset: Int, bytes: [u8]) fails Problem {
  if bytes.size >= block_size { @pool.prefetch_next(block_size) }
  target = @live_version().target(path) else fail :is_a_folder
  spot = target.spot
  var file = as_file(spot.value)
  if not 0 <= offset <= contents.max_file_size - bytes.size { fail :out_of_range }
  if bytes.is_empty() { return }

  pages = spot.blocks_to_put()
  if not @has_room(pages + most_blocks_to_write(bytes.size)) {
    @check_room(pages + file.blocks_to_write(@pool, offset, bytes.size))
  }

  file.write(edit @pool, offset, bytes)
  @put(target, :file(file))
}

// Cuts a file short, or lengthens it with zeros.
pub fn FileSystem.resize(edit self, path: Str, size: Int) fails Problem {
  target = @live_version().target(path) else fail :is_a_folder
  spot = target.spot
  var file = as_file(spot.value)
  new_size = FileSize.of(size) else fail :out_of_range
  if new_size == file.size { return }
  @check_room(spot.blocks_to_put() + file.blocks_to_resize(@pool, new_size))

  file.resize(edit @pool, new_size)
  @put(target, :file(file))
}

// The folder above it has to exist.
pub fn FileSystem.make_folder(edit self, path: Str) fails Problem {
  target = @live_version().target(path) else fail :already_exists
  spot = target.spot
  if spot.value is not none { fail :already_exists }
  @check_room(spot.blocks_to_put())

  @last_folder += 1
  @put(target, :folder(@last_folder))
}

// Removes a file or an empty folder.
pub fn FileSystem.remove(edit self, path: Str) fails Problem {
  target = @live_version().target(path) else fail :is_root
  spot = target.spot
  value = spot.value else fail :not_found
  if value is :folder(id) and @names.any_in(@pool, id, _ => true) { fail :folder_not_empty }
  @check_room(spot.shared_pages)

  if value is :file(file) { file.release(edit @pool) }
  @drop_name(spot)
}

// Moves a file, or a folder and all that's in it. A file may replace another file, and nothing else
// may be replaced.
pub fn FileSystem.rename(edit self, old_path: Str, new_path: Str) fails Problem {
  source = @live_version().target(old_path) else fail :is_root
  value = source.spot.value else fail :not_found
  target = @live_version().target(new_path) else fail :is_root
  if target.key == source.key { return }
  if value is :folder(_) and paths.is_within(new_path, old_path) { fail :into_itself }

  spot = target.spot
  if (value, spot.value) is (:folder(_), some(_)) | (_, some(:folder(_))) { fail :already_exists }
  replaced = file_to_replace(spot)

  pages = spot.blocks_to_put() + source.spot.shared_pages
  if not @has_room(pages) { @check_room(pages - replaced.count_fresh(@pool)) }

  replaced.release(edit @pool)
  @put(target, value)
  @drop_name(@names.locate(@pool, source.key))
}

// Makes the live file at a path what it is in a snapshot, whether or not there's one there now.
// That takes blocks only for the pieces that differ, and for the indexes and pages above them.
pub fn FileSystem.restore(edit self, name: Str, path: Str) fails Problem {
  claim if (old @pool).timeline.find(name) is none { fails :no_such_snapshot }

  // It's refused as a read of the snapshot would be, but never for the file's size.
  claim if (old self).snapshot(name) returns view and view.read(path) fails problem {
    problem is :too_large or fails problem
  }

  claim never fails :too_large

  // Then it's refused for what's at the live path. If that's the snapshot's own file, there's
  // nothing to do, even on a full disk.
  claim if (old self).snapshot(name) returns view
      and view.version.value_at(path) returns some(:file(kept)) {
    if (old self).live_version().target(path) fails problem {
      fails problem
    } else if (old self).live_version().target(path) returns some(live) {
      if live.spot.value is some(:folder(_)) {
        fails :is_a_folder
      } else if live.spot.value == Value.file(kept) {
        succeeds and identical(self, old self)
      } else {
        succeeds or fails :disk_full
      }
    }
  }

  saved = as_file(@snapshot(name).version.value_at(path))
  target = @live_version().target(path) else fail :is_a_folder
  spot = target.spot
  var file = file_to_replace(spot)
  comparison = file.compare_with(@pool, saved)
  if comparison.is_alike and spot.value is not none { return }
  @check_room(spot.blocks_to_put() + comparison.blocks_needed)

  file.restore(edit @pool, saved)
  @put(target, :file(file))

  // Every change has to keep the snapshots, by a claim on FileSystem. The prover sees that unaided
  // for the others, but takes a long search for this one without a hint.
  proof pool.history_keeps_snapshots(old @pool, @pool)
}

// The rest is private.

fn FileSystem.has_room(self, blocks: Int) -> Bool { blocks <= @free_blocks() }

fn FileSystem.check_room(self, blocks: Int) fails Problem {
  if not @has_room(blocks) { fail :disk_full }
}

// Returns the file that a new one would replace. Having none there is like having an empty one.
fn file_to_replace(spot: Spot) -> File fails Problem {
  if spot.value is none { File {} } else { as_file(spot.value) }
}

// A folder can't lose its name while the cache still knows a path through it.
claim never uses Names.remove except [FileSystem.drop_name]
claim never uses Names.put except [FileSystem.put]

fn FileSystem.put(edit self, target: Target, value: Value) {
  proved require target.spot.value is not some(:folder(_))
  proved require 0 < target.key.name.size <= record.max_name_size

  @names.put(edit @pool, target.spot, target.key, value)
  paths.remember(edit @cache, @pool, @names, target)
}

fn FileSystem.drop_name(edit self, spot: Spot) {
  claim if spot.value is some(:folder(id)) { @cache.has_forgotten(id) }

  if spot.value is some(:folder(id)) { @cache.forget(id) }
  @names.remove(edit @pool, spot)
}
