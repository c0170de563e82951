// Decides when a block may be written and when it's freed. It knows nothing about files.
//
// The live tree never takes back a block that it has dropped, except by a rollback that deletes all
// the history since. So the snapshots that hold a block are always an unbroken run, which starts
// with the first one taken after its birth. The block is on the dead list of the last one in that
// run, unless the live tree still has it.
//
// Other modules ask `pool.timeline` about snapshots. Only the pool changes it, since the dead lists
// have to keep in step.

part groups, plans, proofs/groups, proofs/plans, proofs/pool

import ./arena { CellSize }
import ./dead_list { DeadList }
import ./disk { Block, Capacity, Disk, Kind, Place, Time, stored, zero_block }
import ./ledger { Ledger, with_item }
import ./timeline { Neighbors, SnapshotId, Timeline, neighbors_of, origin }

pub type Pool {
  disk: Disk,
  pub readonly timeline: Timeline = Timeline.new(),
  dead: List<DeadList> = [DeadList.new(0)],  // There's one for each id.
  ledger: Ledger,
  images: ProofOnly<List<List<u8>>> = proof_only([[]]),  // The disk, when each snapshot was taken.
}
  // These are the rules on snapshots and space. They hold unless the pool has been misused.
  claim @is_misused() or @disk.is_sound()
  claim @is_misused() or @snapshots_have_their_bytes()
  claim @is_misused() or @frees_nothing_used()
  claim @is_misused() or @frees_all_else()
  claim @is_misused() or @are_dead_lists_right()
  claim @is_misused() or @are_births_in_the_past()
  claim @is_misused() or @has_unbroken_runs()
  claim @ledger.held.size == @dead.size and @images.size == @dead.size
  // Each dead list knows when the previous snapshot was taken.
  claim @dead.size == @timeline.id_limit()
  claim every id: SnapshotId {
    if @timeline.has(id) {
      @dead[Int(id)].previous == @timeline.time_of(@timeline.previous(id))
    }
  }

// Says whether the live tree has ever changed or dropped a block that it didn't have, or left a
// fresh one out of a rollback.
pub spec fn Pool.is_misused(self) -> Bool { @ledger.is_misused }

pub spec fn Pool.is_checked(self) -> Bool { @ledger.is_checked }

pub spec fn Pool.is_live(self, block: Block) -> Bool { @ledger.live.has(block) }

// A snapshot holds the blocks that were live when it was taken.
pub spec fn Pool.holds(self, id: SnapshotId, block: Block) -> Bool {
  @timeline.has(id) and Int(id) < @ledger.held.size and @ledger.held[Int(id)].has(block)
}

pub spec fn Pool.is_in_use(self, block: Block) -> Bool { @disk.in_use.has(block) }

pub spec fn Pool.count_in_use(self) -> Int { disk.count_blocks(@disk.in_use.keys()) }

pub spec fn Pool.is_only_in(self, id: SnapshotId, block: Block) -> Bool {
  @holds(id, block)
    and not @is_live(block)
    and every other: SnapshotId { other == id or not @holds(other, block) }
}

// Says that a snapshot has the name, root and blocks that it had before, and that each of those is
// still in use and has the same bytes. If there was no such snapshot, there still isn't.
pub spec fn Pool.keeps_snapshot(self, before: Pool, id: SnapshotId) -> Bool {
  @timeline.snapshot(id) == before.timeline.snapshot(id)
    and every block: Block { @holds(id, block) == before.holds(id, block) }
    and every block: Block {
      if @holds(id, block) and not @is_misused() and not before.is_misused() {
        @is_in_use(block)
          and stored(@disk.image(), block.place) == stored(before.disk.image(), block.place)
      }
    }
}

// Says that the live tree has gained one block and dropped another, of which either may be the zero
// block. That's only a misuse if it didn't have the one that it dropped.
spec fn Pool.has_traded(self, before: Pool, dropped: Block, gained: Block) -> Bool {
  @is_misused() == (before.is_misused() or not (dropped == zero_block or before.is_live(dropped)))
    and (@is_misused() or every block: Block {
      @is_live(block)
        == (block != zero_block
          and (block == gained or (block != dropped and before.is_live(block))))
    })
}

spec fn Pool.snapshots_have_their_bytes(self) -> Bool {
  opaque

  every id: SnapshotId {
    every block: Block {
      if @holds(id, block) {
        Int(id) < @images.size
          and stored(@disk.image(), block.place) == stored(@images[Int(id)], block.place)
      }
    }
  }
}

spec fn Pool.frees_nothing_used(self) -> Bool {
  opaque

  every block: Block {
    if @is_live(block) { @is_in_use(block) }
  }
    and every id: SnapshotId {
      every block: Block {
        if @holds(id, block) { @is_in_use(block) }
      }
    }
}

spec fn Pool.frees_all_else(self) -> Bool {
  opaque

  every block: Block {
    if @is_in_use(block) {
      @is_live(block) or any id: SnapshotId { @holds(id, block) }
    }
  }
}

// A snapshot's dead list has each block that it holds and its successor doesn't, once.
spec fn Pool.are_dead_lists_right(self) -> Bool {
  opaque

  every id: SnapshotId {
    every block: Block {
      if @timeline.has(id) {
        Int(id) < @dead.size and @dead[Int(id)].count_of(block) == Int(@is_last_to_hold(id, block))
      }
    }
  }
}

spec fn Pool.is_last_to_hold(self, id: SnapshotId, block: Block) -> Bool {
  next = @timeline.next(id)
  @holds(id, block) and not (if next == origin { @is_live(block) } else { @holds(next, block) })
}

pub fn Pool.new(capacity: Capacity, is_checked: Bool = false) -> Pool {
  claim not result.is_misused() and result.free_blocks() == capacity
  claim result.is_checked() == is_checked

  Pool { disk: Disk.new(capacity), ledger: Ledger.new(is_checked) }
}

pub fn Pool.free_blocks(self) -> Int { @disk.free_blocks() }

pub fn Pool.used_blocks(self) -> Int {
  claim @is_misused() or result == @count_in_use()

  @disk.capacity - @disk.free_blocks()
}

// Says whether a block of the live tree is in no snapshot.
pub fn Pool.is_fresh(self, block: Block) -> Bool { block.birth > @timeline.newest_time }

pub proof fn fresh_means_in_no_snapshot(pool: Pool, block: Block) {
  require not pool.is_misused(), pool.is_live(block)
  claim pool.is_fresh(block) == every id: SnapshotId { not pool.holds(id, block) }
}

pub fn Pool.bytes(self, place: Place) -> [u8] {
  claim result == stored(@disk.image(), place)

  @disk.bytes(place)
}

pub fn Pool.prefetch(self, place: Place, size: Int = disk.block_size) {
  @disk.prefetch(place, size)
}

pub fn Pool.prefetch_next(self, size: CellSize) { @disk.prefetch_next(size) }

// This is the only way for another module to change a block.
pub inline fn Pool.edit_bytes(edit self, block: Block, change: fn(edit [u8])) {
  require @is_fresh(block)
  claim @has_traded(old self, block, block)

  @ledger.touch(block)
  @disk.edit_bytes(block, change)
}

// Returns a fresh block, which may still hold what its last user left in it.
pub fn Pool.allocate(edit self, kind: Kind, size: CellSize) -> Block {
  claim @is_fresh(result) and @has_traded(old self, zero_block, result)
  claim @is_misused() or not (old self).is_in_use(result)

  fresh = @disk.allocate(kind, size, @timeline.now)
  @ledger.add(fresh)
  fresh
}

// Returns a fresh block with the same bytes as one that the live tree needn't have.
pub fn Pool.duplicate(edit self, block: Block) -> Block {
  claim @is_fresh(result) and @has_traded(old self, zero_block, result)
  claim if not @is_misused() and (old self).is_in_use(block) {
    not (old self).is_in_use(result)
      and stored(@disk.image(), result.place) == stored((old @disk).image(), block.place)
  }

  fresh = @allocate(block.place.kind(), block.place.size())
  @disk.copy_bytes(block.place, fresh)
  fresh
}

// Returns a fresh block for the live tree to use in place of this one. It has the same bytes, cut
// short or padded with zeros to a size.
pub fn Pool.make_fresh(edit self, block: Block, kind: Kind, size: CellSize) -> Block {
  claim @is_fresh(result) and @has_traded(old self, block, result)

  if @is_fresh(block) {
    @ledger.touch(block)
    return if size == block.place.size() { block } else { @resize(block, size) }
  }

  @prefetch(block.place)
  fresh = @allocate(kind, size)
  @release(block)
  @disk.copy_bytes(block.place, fresh)
  fresh
}

fn Pool.resize(edit self, block: Block, size: CellSize) -> Block {
  proved require @is_fresh(block)
  claim @is_fresh(result) and @has_traded(old self, block, result)

  resized = @disk.resize(block, size)
  @ledger.drop(block)
  @ledger.add(resized)
  resized
}

// Records that the live tree has dropped a block.
pub fn Pool.release(edit self, block: Block) {
  claim @has_traded(old self, block, zero_block)

  if block == zero_block { return }

  proof neighbors_of(@timeline, origin)
  if @is_fresh(block) {
    @disk.free(block)
  } else {
    newest = @timeline.newest_id()
    prove if @is_live(block) and not @is_misused() { @holds(newest, block) }
    @dead[Int(newest)].add(block)
  }

  @ledger.drop(block)
}

pub fn Pool.set_pinned(edit self, id: SnapshotId, is_pinned: Bool) {
  proved require @timeline.has(id)
  claim every other: SnapshotId { @keeps_snapshot(old self, other) }

  @timeline.set_pinned(id, is_pinned)
}

// Every block in the live tree stops being fresh, without any of them being touched.
pub fn Pool.take_snapshot(edit self, name: Str, root: Block) {
  require @timeline.find(name) is none
  claim @timeline.find(name) == @timeline.newest()
  claim @timeline.snapshot(@timeline.newest()).root == root
  claim every block: Block { @holds(@timeline.newest(), block) == @is_live(block) }
  claim not (old self).timeline.has(@timeline.newest())
  claim every id: SnapshotId { id == @timeline.newest() or @keeps_snapshot(old self, id) }
  claim @is_misused() == (old self).is_misused()

  proof neighbors_of(@timeline, origin)
  dead = DeadList.new(@timeline.newest_time)
  added = @timeline.add(name, root)
  if Int(added) == @dead.size { @dead.push(dead) } else { @dead[Int(added)] = dead }
  @ledger.take_snapshot(added)
  @images = proof_only(with_item(@images, Int(added), @disk.image()))
  prove every id: SnapshotId {
    every block: Block {
      @holds(id, block) == if id == added { @is_live(block) } else { (old self).holds(id, block) }
    }
  }
}

// No later snapshot has a block that's on this one's dead list, and no earlier one has a block born
// after the previous snapshot.
pub fn Pool.blocks_only_in(self, id: SnapshotId) -> Int { @dead[Int(id)].price() }

pub fn Pool.delete_snapshot(edit self, deleted: SnapshotId) {
  proved require @timeline.has(deleted) and not @timeline.is_pinned(deleted)
  claim @free_blocks() == (old self).free_blocks() + (old self).blocks_only_in(deleted)
  claim not @timeline.has(deleted) and @is_misused() == (old self).is_misused()
  claim every id: SnapshotId {
    id == deleted or @timeline.snapshot(id) == (old @timeline).snapshot(id)
  }

  claim @is_misused() or @has_freed_just(old self, deleted)

  proof neighbors_of(@timeline, deleted)
  Neighbors { previous, next } = @timeline.neighbors(deleted)
  proof neighbors_of(@timeline, previous)
  proof if not @is_misused() { unshared_blocks_are_its_own(self, deleted) }
  @timeline.remove(deleted)
  var dead = replace(edit @dead[Int(deleted)], DeadList.new(0))
  dead.free_unshared(edit @disk)

  // The next snapshot is now the first to hold the blocks that were born since the previous, and
  // the previous is the last to hold those that are left.
  if next != origin { @dead[Int(next)].sift(dead.previous) }
  if previous != origin { @dead[Int(previous)].inherit(dead) }

  prove every id: SnapshotId {
    @timeline.has(id) == (id != deleted and (old self).timeline.has(id))
  }

  prove every id: SnapshotId {
    every block: Block {
      @holds(id, block) == (id != deleted and (old self).holds(id, block))
    }
  }

  proof if not @is_misused() {
    prove every block: Block {
      @is_in_use(block)
        == ((old self).is_in_use(block) and not (old self).is_only_in(deleted, block))
    }

    prove every id: SnapshotId {
      every block: Block {
        if @timeline.has(id) {
          @dead[Int(id)].count_of(block)
            == Int((old self).is_last_to_hold(id, block)) + Int(
              id == previous
                and (old self).is_last_to_hold(deleted, block)
                and (old self).holds(previous, block)
            )
        }
      }
    }
  }
}

// Says that what only one snapshot had has been freed, and nothing else.
pub spec fn Pool.has_freed_just(self, before: Pool, id: SnapshotId) -> Bool {
  every block: Block {
    @is_in_use(block) == (before.is_in_use(block) and not before.is_only_in(id, block))
  }
}

pub fn Pool.delete_snapshots_after(edit self, id: SnapshotId) {
  proved require @timeline.has(id)
  proved require every other: SnapshotId {
    if @timeline.is_pinned(other) { @timeline.time_of(other) <= @timeline.time_of(id) }
  }

  claim @timeline.newest() == id and @is_misused() == (old self).is_misused()
  claim every other: SnapshotId {
    if (old @timeline).time_of(other) <= (old @timeline).time_of(id)
        and (old @timeline).has(other) {
      @timeline.snapshot(other) == (old @timeline).snapshot(other)
    } else {
      not @timeline.has(other)
    }
  }

  while @timeline.newest_id() != id {
    invariant every other: SnapshotId {
      @timeline.snapshot(other) == (old @timeline).snapshot(other)
        or (not @timeline.has(other)
          and (old @timeline).time_of(other) > (old @timeline).time_of(id))
    }

    proof neighbors_of(@timeline, origin)
    @delete_snapshot(@timeline.newest_id())
  }
}

// Frees the live tree's fresh blocks, which have to be all of them, and makes the newest snapshot's
// blocks live again. Returns the live tree's new root.
pub fn Pool.roll_back(edit self, fresh_blocks: [Block]) -> Block {
  proved require @timeline.has(@timeline.newest())
  require fresh_blocks.all(block => @is_fresh(block))
  claim result == @timeline.snapshot(@timeline.newest()).root
  claim every block: Block { @is_live(block) == @holds(@timeline.newest(), block) }

  // Given the right blocks, the pool does the rest, so its rules still hold.
  claim if (old self).are_all_fresh_blocks(fresh_blocks) {
    @is_misused() == (old self).is_misused()
  }

  for done, block in fresh_blocks {
    invariant if (old self).is_misused() { @is_misused() }
    invariant if (old self).are_all_fresh_blocks(fresh_blocks) and not (old self).is_misused() {
      not @is_misused() and @are_all_fresh_blocks(fresh_blocks[done..])
    }

    @release(block)
  }

  @revive_newest()
}

// Says that a list has each fresh block of the live tree once, and nothing else.
spec fn Pool.are_all_fresh_blocks(self, blocks: [Block]) -> Bool {
  every block: Block {
    blocks.count_of(block) == Int(@is_live(block) and @is_fresh(block))
  }
}

fn Pool.revive_newest(edit self) -> Block {
  proved require @timeline.has(@timeline.newest())

  proof neighbors_of(@timeline, origin)
  newest = @timeline.newest_id()
  @ledger.roll_back(newest, @timeline.newest_time)
  @dead[Int(newest)] = DeadList.new(@dead[Int(newest)].previous)
  @timeline.get(newest).root
}

pub spec fn Pool.has_same_bytes(self, other: Pool) -> Bool { @disk.image() == other.disk.image() }

// Says that the disk, and each dead list that there was before, are just as they were.
pub spec fn Pool.has_same_space(self, before: Pool) -> Bool {
  identical(@disk, before.disk) and every id: SnapshotId {
    if before.timeline.has(id) { identical(@dead.get(Int(id)), before.dead.get(Int(id))) }
  }
}
