// Decides when a block may be written and when it's freed. It knows nothing about files.
//
// The live tree never takes back a block that it has dropped, except by a rollback that deletes all
// the history since. So the snapshots that hold a block are always an unbroken run, which starts
// with the first one taken after its birth. The block is on the dead list of the last one in that
// run, unless the live tree still has it.

import ./arena { PieceSize }
import ./dead_list { DeadList }
import ./disk { Block, Capacity, Disk, Kind, Place, Time, zero_block }

// A position in the table of snapshots. It's used again once its snapshot has been deleted.
pub type SnapshotId = distinct u64

// The snapshots are linked in a ring, in which this one comes before the oldest and after the
// newest. Its time is 0, and only the zero block is that old.
const origin: SnapshotId = 0

// A snapshot holds no block that was born after its time.
type Snapshot {
  name: Text = "",
  time: Time = 0,
  root: Block = zero_block,
  previous: SnapshotId = origin,
  next: SnapshotId = origin,
  dead: DeadList = DeadList.new(0),
}

pub type Pool {
  disk: Disk,
  pub readonly now: Time = 1,
  newest_time: Time = 0,  // This is a copy, since every change looks at it.
  snapshots: List<Snapshot> = [Snapshot {}],
  unused_ids: List<SnapshotId> = [],
  ids: Map<Text, SnapshotId> = Map(),
}

pub fn Pool.new(capacity: Capacity) -> Pool { Pool { disk: Disk.new(capacity) } }

pub fn Pool.free_blocks(self) -> Int { @disk.free_blocks() }

pub fn Pool.used_blocks(self) -> Int { @disk.capacity - @disk.free_blocks() }

// Says whether a block of the live tree is in no snapshot.
pub fn Pool.is_fresh(self, block: Block) -> Bool { block.birth > @newest_time }

pub fn Pool.bytes(self, place: Place) -> [u8] { @disk.bytes(place) }

pub fn Pool.prefetch(self, place: Place, size: Int = disk.block_size) {
  @disk.prefetch(place, size)
}

pub fn Pool.prefetch_next(self, size: PieceSize) { @disk.prefetch_next(size) }

// This is the only way for another module to change a block.
pub inline fn Pool.edit_bytes(edit self, block: Block, change: fn(edit [u8])) {
  require @is_fresh(block)

  @disk.edit_bytes(block, change)
}

// Returns a fresh block, which may still hold what its last user left in it.
pub fn Pool.allocate(edit self, kind: Kind, size: PieceSize) -> Block {
  @disk.allocate(kind, size, @now)
}

// Returns a fresh block for the live tree to use in place of this one. It has the same bytes, cut
// short or padded with zeros to a size.
pub fn Pool.make_fresh(edit self, block: Block, kind: Kind, size: PieceSize) -> Block {
  if @is_fresh(block) {
    if size == block.place.size() { return block }
    return @disk.resize(block, size)
  }

  @prefetch(block.place)
  fresh = @allocate(kind, size)
  @release(block)
  @disk.copy_bytes(block.place, fresh)
  fresh
}

// Records that the live tree has dropped a block.
pub fn Pool.release(edit self, block: Block) {
  if @is_fresh(block) {
    @disk.free(block)
  } else if block != zero_block {
    newest = @newest()
    @at(newest).dead.add(block)
  }
}

fn Pool.at(self, id: SnapshotId) -> edit Snapshot { @snapshots[Int(id)] }

fn Pool.newest(self) -> SnapshotId { @at(origin).previous }

fn Pool.time_before(self, id: SnapshotId) -> Time { @at(@at(id).previous).time }

pub fn Pool.find_snapshot(self, name: Str) -> SnapshotId? { try @ids.get(name) }

pub fn Pool.time_of(self, id: SnapshotId) -> Time { @at(id).time }

pub fn Pool.root_of(self, id: SnapshotId) -> Block { @at(id).root }

// Returns the names from oldest to newest.
pub fn Pool.snapshot_names(self) -> List<Text> {
  var names = List<Text>(), id = @at(origin).next
  while id != origin {
    names.push(@at(id).name)
    id = @at(id).next
  }

  names
}

// Every block in the live tree stops being fresh, without any of them being touched.
pub fn Pool.take_snapshot(edit self, name: Str, root: Block) {
  require @find_snapshot(name) is none

  previous = @newest()
  id = @unused_ids.pop() else SnapshotId(@snapshots.size)
  if Int(id) == @snapshots.size { @snapshots.push(Snapshot {}) }
  @at(id) = Snapshot { name, time: @now, root, previous, dead: DeadList.new(@newest_time) }
  @ids[name] = id
  @link(previous, id)
  @link(id, origin)
  @now += 1
}

fn Pool.link(edit self, older: SnapshotId, newer: SnapshotId) {
  @at(older).next = newer
  @at(newer).previous = older
  if newer == origin { @newest_time = @at(older).time }
}

// No later snapshot has a block that's on this one's dead list, and no earlier one has a block born
// after the previous snapshot.
pub fn Pool.blocks_only_in(self, id: SnapshotId) -> Int { @at(id).dead.price() }

pub fn Pool.delete_snapshot(edit self, id: SnapshotId) {
  claim @free_blocks() == (old self).free_blocks() + (old self).blocks_only_in(id)

  var snapshot = replace(edit @at(id), Snapshot {})
  @ids.swap_remove(snapshot.name)
  @unused_ids.push(id)
  snapshot.dead.free_unshared(edit @disk)

  // The previous snapshot is now the last to hold the blocks that are left, and the next is the
  // first to hold those that were born since the previous.
  (previous, next) = (snapshot.previous, snapshot.next)
  @link(previous, next)
  if previous != origin { @at(previous).dead.inherit(take snapshot.dead) }

  if next != origin {
    before_next = @time_before(next)
    @at(next).dead.sift(before_next)
  }
}

pub fn Pool.is_newest(self, id: SnapshotId) -> Bool { id == @newest() }

pub fn Pool.delete_snapshots_after(edit self, id: SnapshotId) {
  while not @is_newest(id) { @delete_snapshot(@newest()) }
}

// Frees the live tree's fresh blocks, which have to be all of them, and makes the newest snapshot's
// blocks live again. Returns the live tree's new root.
pub fn Pool.roll_back(edit self, fresh_blocks: [Block]) -> Block {
  require fresh_blocks.all(block => @is_fresh(block))

  for block in fresh_blocks { @release(block) }
  edit newest = @at(@newest())
  newest.dead = DeadList.new(newest.dead.previous)
  newest.root
}

pub spec fn Pool.has_same_bytes(self, other: Pool) -> Bool { @disk.image() == other.disk.image() }
