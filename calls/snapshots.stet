// The calls that take, open, pin, price, delete and roll back to one snapshot.

part of snapfs

// Keeps the files as they are now, under a name. It takes no blocks, and touches none.
pub fn FileSystem.take_snapshot(edit self, name: Str) fails Problem {
  claim fails == ((old self).pool.timeline.find(name) is not none)
  claim if succeeds {
    @pool.timeline.find(name) is some(taken)
      and @pool.timeline.snapshot(taken).root == @names.root
      and not @is_pinned(taken)
      and every block: Block { @pool.holds(taken, block) == @pool.is_live(block) }
  }

  claim every id: SnapshotId {
    if (old @pool).timeline.has(id) { @pool.keeps_snapshot(old @pool, id) }
  }

  claim @keeps_live_tree(old self)
  claim @free_blocks() == (old self).free_blocks()
  claim @pool.has_same_bytes((old self).pool)
  claim Arena.memory never called, Arena.edit_memory never called
  claim never panics except [timeline.tick]
  claim @pool.has_same_space(old @pool)

  if @pool.timeline.find(name) is not none { fail :snapshot_exists }
  @pool.take_snapshot(name, @names.root)
}

// Returns the snapshots' names, from oldest to newest.
pub fn FileSystem.snapshots(self) -> List<Text> {
  claim never panics

  @pool.timeline.names()
}

// Returns the files as they were when a snapshot was taken.
pub fn FileSystem.snapshot(self, name: Str) -> View fails Problem {
  from self
  claim never panics
  claim fails == (@pool.timeline.find(name) is none)
  claim if succeeds and @pool.timeline.find(name) is some(found) {
    result.version.names.root == @pool.timeline.snapshot(found).root
      and result.version.time == @pool.timeline.time_of(found)
  }

  taken = @pool.timeline.get(@id_of(name))
  names = Names { root: taken.root }
  @pool.prefetch(names.root.place)
  View { version: Version { pool: @pool, cache: @cache, names, time: taken.time } }
}

// Keeps a snapshot from being deleted until it's unpinned. Pinning it again does nothing.
pub fn FileSystem.pin_snapshot(edit self, name: Str) fails Problem {
  claim if (old @pool).timeline.find(name) is none { fails :no_such_snapshot } else { succeeds }
  claim every id: SnapshotId {
    @is_pinned(id) == ((old self).is_pinned(id) or @pool.timeline.find(name) == id)
  }

  claim @keeps_live_tree(old self) and @pool.has_same_space(old @pool)

  @pool.set_pinned(@id_of(name), true)
}

// It does nothing if the snapshot isn't pinned.
pub fn FileSystem.unpin_snapshot(edit self, name: Str) fails Problem {
  claim if (old @pool).timeline.find(name) is none { fails :no_such_snapshot } else { succeeds }
  claim every id: SnapshotId {
    @is_pinned(id) == ((old self).is_pinned(id) and @pool.timeline.find(name) != id)
  }

  claim @keeps_live_tree(old self) and @pool.has_same_space(old @pool)

  @pool.set_pinned(@id_of(name), false)
}

// Returns the pinned snapshots' names, from oldest to newest.
pub fn FileSystem.pinned_snapshots(self) -> List<Text> {
  claim @pool.timeline.is_in_order(@ids_of(result))
  claim every id: SnapshotId { @ids_of(result).has(id) == @is_pinned(id) }

  @names_of(@pool.timeline.pinned())
}

// Returns how many blocks deleting a snapshot would free now. A block that two snapshots share
// counts for neither until the other has gone.
pub fn FileSystem.blocks_freed_by_deleting(self, name: Str) -> Int fails Problem {
  claim never panics
  claim fails == (@pool.timeline.find(name) is none)

  @pool.blocks_only_in(@id_of(name))
}

// Returns how many blocks were freed. A pinned snapshot is refused.
pub fn FileSystem.delete_snapshot(edit self, name: Str) -> ignorable Int fails Problem {
  claim if (old @pool).timeline.find(name) is none { fails :no_such_snapshot }
  claim if (old @pool).timeline.find(name) is some(found) {
    if (old self).is_pinned(found) { fails :snapshot_pinned } else { succeeds }
  }

  claim if succeeds and (old self).blocks_freed_by_deleting(name) returns predicted {
    result == predicted
  }

  claim if succeeds and (old @pool).timeline.find(name) is some(deleted) {
    not @pool.timeline.has(deleted)
      and (@pool.is_misused() or @pool.has_freed_just(old @pool, deleted))
      and every id: SnapshotId { id == deleted or @pool.keeps_snapshot(old @pool, id) }
  }

  claim @keeps_live_tree(old self)
  claim if succeeds { @free_blocks() == (old self).free_blocks() + result }
  claim @pool.has_same_bytes((old self).pool)
  claim Arena.memory never called, Arena.edit_memory never called

  // Freeing a block relies on its having been allocated, and adds to a counter.
  claim never panics except [disk.Disk.free, Arena.free]

  id = @id_of(name)
  if @is_pinned(id) { fail :snapshot_pinned }

  free_before = @free_blocks()
  @pool.delete_snapshot(id)
  @free_blocks() - free_before
}

// Discards every change since a snapshot, and keeps the snapshot. Newer ones can't survive that, so
// if there are any, this fails unless it's told to delete them and none is pinned.
pub fn FileSystem.roll_back(edit self, name: Str, delete_newer: Bool = false) fails Problem {
  spec before = (old @pool).timeline
  claim if before.find(name) is none { fails :no_such_snapshot }
  claim if before.find(name) is some(target) {
    if not delete_newer and target != before.newest() {
      fails :newer_snapshots
    } else if before.has_pin_after(target) {
      fails :snapshot_pinned
    } else {
      succeeds
    }
  }

  // The live tree is the snapshot's again.
  claim if succeeds and before.find(name) is some(target) {
    @names.root == before.snapshot(target).root
      and every block: Block { @pool.is_live(block) == (old @pool).holds(target, block) }
  }

  // Just the newer snapshots are deleted.
  claim if succeeds and before.find(name) is some(target) {
    every other: SnapshotId {
      if before.has(other) and before.time_of(other) <= before.time_of(target) {
        @pool.keeps_snapshot(old @pool, other)
      } else {
        not @pool.timeline.has(other)
      }
    }
  }

  id = @id_of(name)
  if id != @pool.timeline.newest_id() and not delete_newer { fail :newer_snapshots }
  if @pool.timeline.has_pin_after(id) { fail :snapshot_pinned }

  @pool.delete_snapshots_after(id)
  var fresh_blocks = List<Block>()
  @names.each_fresh(@pool, block => fresh_blocks.push(block), folder => @cache.forget(folder))
  @names.root = @pool.roll_back(fresh_blocks)
}

// The rest is private.

fn FileSystem.id_of(self, name: Str) -> SnapshotId fails Problem {
  @pool.timeline.find(name) else fail :no_such_snapshot
}

fn FileSystem.is_pinned(self, id: SnapshotId) -> Bool { @pool.timeline.is_pinned(id) }

// Says that the live tree has the root and the blocks that it had before, and that the pool's rules
// still protect those if they did.
spec fn FileSystem.keeps_live_tree(self, before: FileSystem) -> Bool {
  @names.root == before.names.root
    and @pool.is_misused() == before.pool.is_misused()
    and every block: Block { @pool.is_live(block) == before.pool.is_live(block) }
}
