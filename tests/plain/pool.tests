// Part of the plain version, a reference that tests compare the package with (see plain_fs.tests).
// It differs from the package's file of this name on purpose. Don't tune it, or share code with it.
//
// Decides when a block may be written and when it's freed. It knows nothing about files.
//
// The live tree never takes back a block that it has dropped, except by a rollback that deletes all
// the history since. So the snapshots that hold a block are always an unbroken run, which starts
// with the first one taken after its birth. The block is on the dead list of the last one in that
// run, unless the live tree still has it.

import ./dead_list { DeadList }
import ./disk { Block, BlockBytes, Capacity, Chain, Disk, Time, zero_block }

// Stands for the snapshot before the first one. Only the zero block is this old.
const no_snapshot: Time = 0

// A snapshot is known by the time when it was taken, and holds no block born after that.
type Snapshot { name: Text, root: Block, previous: Time, next: Time?, dead: DeadList }

pub type Pool {
  disk: Disk,
  now: Time,
  newest: Time,
  snapshots: Map<Time, Snapshot>,
  times: Map<Text, Time>,
}

pub fn Pool.new(capacity: Capacity) -> Pool {
  Pool { disk: Disk.new(capacity), now: 1, newest: no_snapshot, snapshots: Map(), times: Map() }
}

pub fn Pool.free_blocks(self) -> Int { @disk.free_blocks() }

pub fn Pool.used_blocks(self) -> Int { @disk.capacity - @disk.free_blocks() }

// Says whether a block of the live tree is in no snapshot.
pub fn Pool.is_fresh(self, block: Block) -> Bool { @disk.birth(block) > @newest }

pub fn Pool.bytes(self, block: Block) -> read BlockBytes { @disk.bytes(block) }

// This is the only way for another module to change a block.
pub fn Pool.edit_bytes(edit self, block: Block) -> edit BlockBytes {
  require @is_fresh(block)

  @disk.bytes(block)
}

// Returns a fresh block, which may still hold what its last user left in it.
pub fn Pool.allocate(edit self) -> Block { @disk.allocate(@now) }

// Returns a fresh block with the same bytes, for the live tree to use in place of this one.
pub fn Pool.make_fresh(edit self, block: Block) -> Block {
  if @is_fresh(block) { return block }
  fresh = @allocate()
  @disk.copy_block(block, fresh)
  @release(block)
  fresh
}

// Records that the live tree has dropped a block.
pub fn Pool.release(edit self, block: Block) {
  if @is_fresh(block) {
    @disk.free(Chain.of(block))
  } else if block != zero_block {
    @snapshots[@newest].dead.add(edit @disk, block)
  }
}

pub fn Pool.find_snapshot(self, name: Str) -> Time? { try @times.get(name) }

pub fn Pool.root_of(self, time: Time) -> Block { @snapshots[time].root }

// Returns the names from oldest to newest.
pub fn Pool.snapshot_names(self) -> List<Text> {
  var names = List<Text>(), time = @newest
  while time != no_snapshot {
    snapshot = @snapshots[time]
    names.push(snapshot.name)
    time = snapshot.previous
  }

  names.reverse()
  names
}

// Every block in the live tree stops being fresh, without any of them being touched.
pub fn Pool.take_snapshot(edit self, name: Str, root: Block) {
  require @find_snapshot(name) is none

  time = @now
  @snapshots[time] = Snapshot { name, root, previous: @newest, next: none, dead: DeadList.new() }
  @times[name] = time
  if @newest != no_snapshot { @snapshots[@newest].next = time }
  @newest = time
  @now += 1
}

// No later snapshot has a block that's on this one's dead list, and no earlier one has a block born
// after the previous snapshot.
pub fn Pool.blocks_only_in(self, time: Time) -> Int {
  snapshot = @snapshots[time]
  snapshot.dead.count_born_after(snapshot.previous)
}

pub fn Pool.blocks_only_in_group(self, group: Set<Time>) -> Int {
  var count = 0
  for time in group {
    var survivor = time
    while group.has(survivor) { survivor = @snapshots[survivor].previous }
    count += @snapshots[time].dead.count_born_after(survivor)
  }

  count
}

pub fn Pool.delete_snapshot(edit self, time: Time) {
  var snapshot = @snapshots.swap_remove(time) else panic("a time comes from find_snapshot")
  @times.swap_remove(snapshot.name)
  previous = snapshot.previous
  snapshot.dead.free_born_after(edit @disk, previous)

  // The previous snapshot is now the last to hold the blocks that are left.
  if previous != no_snapshot {
    edit heir = @snapshots[previous]
    heir.next = snapshot.next
    heir.dead.merge(edit @disk, take snapshot.dead)
  }

  if snapshot.next is some(next) {
    @snapshots[next].previous = previous
  } else {
    @newest = previous
  }
}

pub fn Pool.is_newest(self, time: Time) -> Bool { time == @newest }

pub fn Pool.delete_snapshots_after(edit self, time: Time) {
  while @newest > time { @delete_snapshot(@newest) }
}

// Frees the live tree's fresh blocks, which have to be all of them, and makes the newest snapshot's
// blocks live again. Returns the live tree's new root.
pub fn Pool.roll_back(edit self, fresh_blocks: [Block]) -> Block {
  require fresh_blocks.all(block => @is_fresh(block))

  for block in fresh_blocks { @release(block) }
  edit newest = @snapshots[@newest]
  newest.dead = DeadList.new()
  newest.root
}
