// Why birth times and dead lists are enough to know who uses each block.

part of pool

spec fn Pool.are_births_in_the_past(self) -> Bool {
  opaque

  every block: Block {
    if @is_live(block) { 0 < block.birth <= @timeline.now }
  }
    and every id: SnapshotId {
      every block: Block {
        if @holds(id, block) { 0 < block.birth <= @timeline.time_of(id) }
      }
    }
}

// A block is in every snapshot from its birth until it's dropped.
spec fn Pool.has_unbroken_runs(self) -> Bool {
  opaque

  every id: SnapshotId {
    every block: Block {
      if @timeline.has(id) and block.birth <= @timeline.time_of(id) and not @holds(id, block) {
        not @is_live(block) and every other: SnapshotId {
          if @holds(other, block) { @timeline.time_of(other) < @timeline.time_of(id) }
        }
      }
    }
  }
}

// So a snapshot's two neighbors are enough to say whether anything else has one of its blocks.
proof fn unshared_blocks_are_its_own(pool: Pool, id: SnapshotId) {
  require not pool.is_misused(), pool.timeline.has(id)

  spec previous = pool.timeline.previous(id)
  spec next = pool.timeline.next(id)
  claim every block: Block {
    if pool.holds(id, block) {
      pool.holds(previous, block) == (block.birth <= pool.timeline.time_of(previous))
    }
  }

  claim every block: Block {
    if pool.holds(previous, block) and not pool.holds(id, block) {
      not pool.is_live(block) and not pool.holds(next, block)
    }
  }

  claim every block: Block {
    pool.is_only_in(id, block)
      == (pool.is_last_to_hold(id, block) and not pool.holds(previous, block))
  }
}

// Says that each snapshot has the same blocks, and the same record of what their bytes were.
pub spec fn Pool.has_same_history(self, before: Pool) -> Bool {
  identical(@timeline, before.timeline)
    and identical(@ledger.held, before.ledger.held)
    and identical(@images, before.images)
}

pub proof fn history_keeps_snapshots(before: Pool, after: Pool) {
  require after.has_same_history(before)
  claim every id: SnapshotId { after.keeps_snapshot(before, id) }
}
