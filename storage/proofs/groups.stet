// Why dead lists are enough to count the blocks that only a group has.

part of pool

spec fn Tally.is_for(self, pool: Pool, group: [SnapshotId]) -> Bool {
  (pool.is_misused() or @price == pool.count_only_in(group))
    and pool.timeline.is_in_ring(@newest)
    and pool.ends_with_run(group, @survivor, @newest)
}

// Says that a group has every snapshot after a survivor as far as some newest one, and none later.
spec fn Pool.ends_with_run(
  self,
  group: [SnapshotId],
  survivor: SnapshotId,
  newest: SnapshotId,
) -> Bool {
  @timeline.is_in_ring(survivor)
    and not group.has(survivor)
    and not group.has(origin)
    and @timeline.time_of(survivor) <= @timeline.time_of(newest)
    and every id: SnapshotId {
      if @timeline.time_of(id) > @timeline.time_of(survivor) {
        group.has(id) == (@timeline.time_of(id) <= @timeline.time_of(newest))
      }
    }
}

proof fn empty_group_is_free(pool: Pool) {
  claim pool.is_misused() or pool.count_only_in([]) == 0

  if pool.is_misused() { return }
  prove every block: Block { not pool.is_only_in_group([], block) }
}

proof fn more_members(pool: Pool, smaller: [SnapshotId], larger: [SnapshotId]) {
  require every id in smaller { larger.has(id) }
  claim pool.count_only_in(smaller) <= pool.count_only_in(larger)
}

pub proof fn same_members(pool: Pool, a: [SnapshotId], b: [SnapshotId]) {
  require every id: SnapshotId { a.has(id) == b.has(id) }
  claim pool.count_only_in(a) == pool.count_only_in(b)

  more_members(pool, a, b)
}

// One group has more blocks than another by those on a list that were born after a time.
proof fn count_grows_by(
  pool: Pool,
  smaller: [SnapshotId],
  larger: [SnapshotId],
  list: DeadList,
  time: Time,
) {
  require every block: Block {
    Int(pool.is_only_in_group(larger, block))
      == Int(pool.is_only_in_group(smaller, block))
        + if block.birth > time { list.count_of(block) } else { 0 }
  }

  claim pool.count_only_in(larger) == pool.count_only_in(smaller) + list.count_after(time)

  spec gained = pool.disk.in_use.keys().filter(block => {
    block.place.kind() is :block
      and pool.is_only_in_group(larger, block)
      and not pool.is_only_in_group(smaller, block)
  })

  dead_list.same_count(list, time, gained)
  prove pool.count_only_in(larger) == pool.count_only_in(smaller) + gained.size
}

proof fn newer_member_adds(pool: Pool, group: [SnapshotId], id: SnapshotId, survivor: SnapshotId) {
  require not pool.is_misused(), pool.timeline.has(id), not group.has(id)
  require pool.ends_with_run(group + [id], survivor, id)

  spec time = pool.timeline.time_of(survivor)
  claim pool.count_only_in(group + [id])
    == pool.count_only_in(group) + pool.dead[Int(id)].count_after(time)

  // The new member adds just the blocks whose run ends with it and starts after the survivor.
  prove every block: Block {
    (pool.is_only_in_group(group + [id], block) and pool.holds(id, block))
      == (pool.is_last_to_hold(id, block) and block.birth > time)
  }

  count_grows_by(pool, group, group + [id], pool.dead[Int(id)], time)
}

// However a group's snapshots were deleted, the blocks that only they had are the ones now free.
proof fn space_comes_back(before: Pool, after: Pool, group: [SnapshotId]) {
  require not before.is_misused(), not after.is_misused()
  require after.disk.capacity == before.disk.capacity
  require every block: Block { after.is_live(block) == before.is_live(block) }
  require every id: SnapshotId {
    every block: Block {
      after.holds(id, block) == (before.holds(id, block) and not group.has(id))
    }
  }

  claim after.free_blocks() == before.free_blocks() + before.count_only_in(group)

  prove every block: Block {
    after.is_in_use(block)
      == (before.is_in_use(block) and not before.is_only_in_group(group, block))
  }

  spec left = before.disk.in_use.keys().filter(block => not before.is_only_in_group(group, block))
  prove every block: Block {
    after.disk.in_use.keys().count_of(block) == left.count_of(block)
  }

  prove is_permutation(after.disk.in_use.keys(), left)
}
