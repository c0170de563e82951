// Decides when a block may be written and when it's freed. It knows nothing about files.
//
// The live tree never takes back a block that it has dropped, except by a rollback that deletes all
// the history since. So the snapshots that hold a block are always an unbroken run, which starts
// with the first one taken after its birth. The block is on the dead list of the last one in that
// run, unless the live tree still has it.

import ./arena { PieceSize }
import ./dead_list { DeadList }
import ./disk { Block, Capacity, Disk, Kind, Place, Time, zero_block }
import ./timeline { SnapshotId, Timeline, neighbors_of, origin }

pub type Pool {
  disk: Disk,
  pub readonly timeline: Timeline = Timeline.new(),
  dead: List<DeadList> = [DeadList.new(0)],  // There's one for each id.
}
  // Each dead list knows when the previous snapshot was taken.
  claim @dead.size == @timeline.id_limit()
  claim every id: SnapshotId {
    if @timeline.has(id) {
      @dead[Int(id)].previous == @timeline.time_of(@timeline.previous(id))
    }
  }

pub fn Pool.new(capacity: Capacity) -> Pool { Pool { disk: Disk.new(capacity) } }

pub fn Pool.free_blocks(self) -> Int { @disk.free_blocks() }

pub fn Pool.used_blocks(self) -> Int { @disk.capacity - @disk.free_blocks() }

// Says whether a block of the live tree is in no snapshot.
pub fn Pool.is_fresh(self, block: Block) -> Bool { block.birth > @timeline.newest_time }

pub fn Pool.bytes(self, place: Place) -> [u8] { @disk.bytes(place) }

pub fn Pool.prefetch(self, place: Place, size: Int = disk.block_size) {
  @disk.prefetch(place, size)
}

pub fn Pool.prefetch_next(self, size: PieceSize) { @disk.prefetch_next(size) }

// This is the only way for another module to change a block.
pub inline fn Pool.edit_bytes(edit self, block: Block, change: fn(edit [u8])) {
  require @is_fresh(block)

  @disk.edit_bytes(block, change)
}

// Returns a fresh block, which may still hold what its last user left in it.
pub fn Pool.allocate(edit self, kind: Kind, size: PieceSize) -> Block {
  @disk.allocate(kind, size, @timeline.now)
}

// Returns a fresh block for the live tree to use in place of this one. It has the same bytes, cut
// short or padded with zeros to a size.
pub fn Pool.make_fresh(edit self, block: Block, kind: Kind, size: PieceSize) -> Block {
  if @is_fresh(block) {
    if size == block.place.size() { return block }
    return @disk.resize(block, size)
  }

  @prefetch(block.place)
  fresh = @allocate(kind, size)
  @release(block)
  @disk.copy_bytes(block.place, fresh)
  fresh
}

// Records that the live tree has dropped a block.
pub fn Pool.release(edit self, block: Block) {
  if @is_fresh(block) {
    @disk.free(block)
  } else if block != zero_block {
    newest = @newest()
    @dead[Int(newest)].add(block)
  }
}

fn Pool.newest(self) -> SnapshotId { @timeline.around(origin).0 }

pub fn Pool.find_snapshot(self, name: Str) -> SnapshotId? { @timeline.find(name) }

pub fn Pool.time_of(self, id: SnapshotId) -> Time { @timeline.get(id).time }

pub fn Pool.root_of(self, id: SnapshotId) -> Block { @timeline.get(id).root }

// Returns the names from oldest to newest.
pub fn Pool.snapshot_names(self) -> List<Text> { @timeline.names() }

// Every block in the live tree stops being fresh, without any of them being touched.
pub fn Pool.take_snapshot(edit self, name: Str, root: Block) {
  require @find_snapshot(name) is none

  dead = DeadList.new(@timeline.newest_time)
  added = @timeline.add(name, root)
  if Int(added) == @dead.size { @dead.push(dead) } else { @dead[Int(added)] = dead }
}

// No later snapshot has a block that's on this one's dead list, and no earlier one has a block born
// after the previous snapshot.
pub fn Pool.blocks_only_in(self, id: SnapshotId) -> Int { @dead[Int(id)].price() }

pub fn Pool.delete_snapshot(edit self, deleted: SnapshotId) {
  proved require @timeline.has(deleted)
  claim @free_blocks() == (old self).free_blocks() + (old self).blocks_only_in(deleted)

  proof neighbors_of(@timeline, deleted)
  (previous, next) = @timeline.around(deleted)
  proof neighbors_of(@timeline, previous)
  @timeline.remove(deleted)
  var dead = replace(edit @dead[Int(deleted)], DeadList.new(0))
  dead.free_unshared(edit @disk)

  // The next snapshot is now the first to hold the blocks that were born since the previous, and
  // the previous is the last to hold those that are left.
  if next != origin { @dead[Int(next)].sift(dead.previous) }
  if previous != origin { @dead[Int(previous)].inherit(dead) }
}

pub fn Pool.is_newest(self, id: SnapshotId) -> Bool { id == @newest() }

pub fn Pool.delete_snapshots_after(edit self, id: SnapshotId) {
  proved require @timeline.has(id)

  while not @is_newest(id) {
    invariant @timeline.has(id)

    @delete_snapshot(@newest())
  }
}

// Frees the live tree's fresh blocks, which have to be all of them, and makes the newest snapshot's
// blocks live again. Returns the live tree's new root.
pub fn Pool.roll_back(edit self, fresh_blocks: [Block]) -> Block {
  require fresh_blocks.all(block => @is_fresh(block))

  for block in fresh_blocks { @release(block) }
  newest = @newest()
  @dead[Int(newest)] = DeadList.new(@dead[Int(newest)].previous)
  @root_of(newest)
}

pub spec fn Pool.has_same_bytes(self, other: Pool) -> Bool { @disk.image() == other.disk.image() }
