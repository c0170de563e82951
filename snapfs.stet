// A copy-on-write file system on a simulated disk, with snapshots that cost almost nothing to take.
//
// A path is names with / between them, and always starts from the root folder. Every change works
// out what it needs before it touches anything, so one that fails has changed nothing.
//
// This file has the public types, and the claims about every call. Most calls are in calls/.

pub module

part calls/reading, calls/changing, calls/snapshots, calls/groups

import ./problem
import ./storage/arena { Arena }
import ./storage/disk { Block }
import ./storage/pool { Pool }
import ./storage/timeline { SnapshotId }
import ./tree/contents { File, FileSize, most_blocks_to_write }
import ./tree/folder_cache { FolderCache }
import ./tree/names { Names, Spot }
import ./tree/paths { Target, Version, as_file }
import ./tree/record { FolderId, Value }

// Space is counted in blocks of this many bytes.
pub const block_size = disk.block_size

pub type Capacity = disk.Capacity
pub type Problem = problem.Problem

// A file has its size in bytes.
pub type Item = file(Int) | folder
pub data Entry { name: Text, item: Item }

// It's unique so that a whole disk is never copied by accident.
pub unique type FileSystem { pool: Pool, names: Names, cache: FolderCache, last_folder: FolderId }
  claim every pub method { @cache.budget == old @cache.budget }
  claim every pub method {
    if fails { identical(self, old self) }
  }
  // No change to the files touches a snapshot. The other four say which ones they keep.
  claim every pub method except [take_snapshot, delete_snapshot, delete_group, roll_back] {
    every id: SnapshotId { @pool.keeps_snapshot(old @pool, id) }
  }
  // No call deletes a snapshot while it's pinned, and only two calls change a pin.
  claim every pub method {
    every id: SnapshotId {
      if (old self).is_pinned(id) {
        @pool.timeline.has(id) and @pool.keeps_snapshot(old @pool, id)
      }
    }
  }
  claim every pub method except [pin_snapshot, unpin_snapshot] {
    every id: SnapshotId { @is_pinned(id) == (old self).is_pinned(id) }
  }

// Reads one version of the files. It borrows the file system, which can't change while it's in use.
pub type View { version: Version }

// Makes an empty file system with room for this many blocks. It takes memory only as it fills.
pub fn FileSystem.new(capacity: Capacity) -> FileSystem {
  claim not result.pool.is_misused() and not result.pool.is_checked()
  claim result.cache.budget <= (capacity * 4096 + (4 << 20)) / 3

  FileSystem {
    pool: Pool.new(capacity),
    names: Names {},
    cache: FolderCache.new(folder_cache.budget_for(capacity)),
    last_folder: record.root_folder,
  }
}

pub fn FileSystem.free_blocks(self) -> Int { @pool.free_blocks() }

pub fn FileSystem.used_blocks(self) -> Int {
  claim @pool.is_misused() or result == @pool.count_in_use()

  @pool.used_blocks()
}

// Returns the files as they are now.
pub fn FileSystem.live(self) -> View {
  claim result.version.names.root == @names.root and result.version.time == @pool.timeline.now

  View { version: @live_version() }
}

fn FileSystem.live_version(self) -> Version {
  Version { pool: @pool, cache: @cache, names: @names, time: @pool.timeline.now }
}
