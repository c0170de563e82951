// Why one pass in each direction gives the plan that pricing every group from scratch would.

part of pool

spec fn Pool.are_prices_before(self, group: [SnapshotId], prices: [Int]) -> Bool {
  prices.size == group.size
    and (@is_misused() or every at in 0..group.size { prices[at] == @count_only_in(group[..at]) })
}

// Says that a block would be on a snapshot's dead list once a group of newer ones was deleted.
spec fn Pool.would_be_last(self, group: [SnapshotId], id: SnapshotId, block: Block) -> Bool {
  @holds(id, block) and not @is_live(block) and every other: SnapshotId {
    if @holds(other, block) and @timeline.time_of(other) > @timeline.time_of(id) {
      group.has(other)
    }
  }
}

spec fn Rehearsal.is_for(self, pool: Pool) -> Bool {
  (pool.is_misused() or @price == pool.count_only_in(@newest_first))
    and every id in @newest_first { pool.timeline.has(id) }
    and every j in 0..@newest_first.size {
      every i in 0..j {
        pool.timeline.time_of(@newest_first[i]) > pool.timeline.time_of(@newest_first[j])
      }
    }
    and if @newest_first.last() is some(oldest) {
      @handed_down.previous == pool.timeline.time_of(pool.timeline.previous(oldest))
        and (pool.is_misused() or every block: Block {
          @handed_down.count_of(block) == Int(
            block.birth <= @handed_down.previous
              and pool.would_be_last(@newest_first, oldest, block)
          )
        })
    } else {
      true
    }
}

proof fn older_member_adds(pool: Pool, group: [SnapshotId], id: SnapshotId, merged: DeadList) {
  require not pool.is_misused(), pool.timeline.has(id)
  require every newer in group { pool.timeline.time_of(id) < pool.timeline.time_of(newer) }
  require merged.previous == pool.timeline.time_of(pool.timeline.previous(id))
  require every block: Block {
    merged.count_of(block) == Int(pool.would_be_last(group, id, block))
  }

  claim pool.count_only_in(group + [id])
    == pool.count_only_in(group) + merged.count_after(merged.previous)

  neighbors_of(pool.timeline, id)

  // The new member adds just the blocks whose run starts with it and ends within the group.
  prove every block: Block {
    (pool.is_only_in_group(group + [id], block) and pool.holds(id, block))
      == (pool.would_be_last(group, id, block) and block.birth > merged.previous)
  }

  count_grows_by(pool, group, group + [id], merged, merged.previous)
}

// No block's run can reach from one group to another across a snapshot that stays.
proof fn prices_add_up(pool: Pool, older: [SnapshotId], spared: SnapshotId, newer: [SnapshotId]) {
  require not pool.is_misused(), pool.timeline.has(spared)
  require every id in older { pool.timeline.time_of(id) < pool.timeline.time_of(spared) }
  require every id in newer { pool.timeline.time_of(id) > pool.timeline.time_of(spared) }
  claim pool.count_only_in(older + newer) == pool.count_only_in(older) + pool.count_only_in(newer)

  prove every block: Block {
    Int(pool.is_only_in_group(older + newer, block))
      == Int(pool.is_only_in_group(older, block)) + Int(pool.is_only_in_group(newer, block))
  }
}

// Returns the price of the others that are still in a plan when one snapshot's turn comes.
spec fn Pool.price_without(self, taken: [SnapshotId], plan: [SnapshotId], id: SnapshotId) -> Int {
  @count_only_in(@older_than(taken, id) + @newer_than(plan, id))
}

spec fn Pool.is_decided(
  self,
  taken: [SnapshotId],
  plan: [SnapshotId],
  id: SnapshotId,
  needed: Int,
) -> Bool {
  plan.has(id) == (@price_without(taken, plan, id) < needed)
}

proof fn same_price_without(
  pool: Pool,
  taken: [SnapshotId],
  plan: [SnapshotId],
  other_taken: [SnapshotId],
  other_plan: [SnapshotId],
  id: SnapshotId,
) {
  require every other: SnapshotId {
    if pool.timeline.time_of(other) < pool.timeline.time_of(id) {
      taken.has(other) == other_taken.has(other)
    }
  }

  require every other: SnapshotId {
    if pool.timeline.time_of(other) > pool.timeline.time_of(id) {
      plan.has(other) == other_plan.has(other)
    }
  }

  claim pool.price_without(taken, plan, id) == pool.price_without(other_taken, other_plan, id)

  same_members(
    pool,
    pool.older_than(taken, id) + pool.newer_than(plan, id),
    pool.older_than(other_taken, id) + pool.newer_than(other_plan, id),
  )
}

// One step back through a group, which takes the plan from before to after.
proof fn one_more_decided(
  pool: Pool,
  group: [SnapshotId],
  at: Int,
  before: [SnapshotId],
  after: [SnapshotId],
  needed: Int,
) {
  require not pool.is_misused(), pool.timeline.is_in_order(group), 0 <= at < group.size
  require every id in before { group[at + 1..].has(id) }
  require pool.count_only_in(group[..at + 1] + before) >= needed
  require every id in group[at + 1..] { pool.is_decided(group, before, id, needed) }
  require after
    == if pool.count_only_in(group[..at]) + pool.count_only_in(before) < needed {
      before + [group[at]]
    } else {
      before
    }

  claim pool.count_only_in(group[..at] + after) >= needed
  claim every id in group[at..] { pool.is_decided(group, after, id, needed) }

  spec turn = group[at]
  prove every id: SnapshotId { pool.older_than(group, turn).has(id) == group[..at].has(id) }
  prices_add_up(pool, group[..at], turn, before)
  same_members(
    pool,
    group[..at] + before,
    pool.older_than(group, turn) + pool.newer_than(after, turn),
  )
  same_members(pool, group[..at + 1] + before, group[..at] + (before + [turn]))
  prove every id in group[at + 1..] { pool.is_decided(group, after, id, needed) } by {
    same_price_without(pool, group, before, group, after, id)
  }
}

// The unpinned snapshots that weren't taken are never needed, since the older ones are enough.
proof fn sparing_gives_the_plan(
  pool: Pool,
  taken: [SnapshotId],
  until: Time,
  plan: [SnapshotId],
  wanted: Int,
) {
  spec unpinned = pool.timeline.unpinned()

  require every id: SnapshotId {
    taken.has(id) == (unpinned.has(id) and pool.timeline.time_of(id) <= until)
  }

  require pool.is_enough(taken, wanted), every id in plan { taken.has(id) }
  require every id in taken {
    pool.is_decided(taken, plan, id, wanted - pool.free_blocks())
  }

  claim pool.is_plan(plan, wanted)

  prove every id in unpinned {
    pool.is_decided(unpinned, plan, id, wanted - pool.free_blocks())
  } by {
    if taken.has(id) {
      same_price_without(pool, taken, plan, unpinned, plan, id)
    } else {
      more_members(pool, taken, pool.older_than(unpinned, id) + pool.newer_than(plan, id))
    }
  }
}

// A snapshot that was needed at its turn is still needed once older ones have been spared.
proof fn plan_has_none_to_spare(pool: Pool, plan: [SnapshotId], wanted: Int) {
  spec unpinned = pool.timeline.unpinned()

  require pool.is_plan(plan, wanted), every id in plan { unpinned.has(id) }

  claim pool.has_none_to_spare(plan, wanted)

  timeline.times_differ(pool.timeline)
  prove every spared in plan { not pool.is_enough(plan.filter(id => id != spared), wanted) } by {
    more_members(
      pool,
      plan.filter(id => id != spared),
      pool.older_than(unpinned, spared) + pool.newer_than(plan, spared),
    )
  }
}
