// Prices and deletes groups of snapshots. A group is a list of ids, from oldest to newest.
//
// Deleting a group frees a block if the group has the whole run of snapshots that hold it. So the
// block is on a member's dead list, and was born after the nearest older snapshot that stays.

part of pool

pub spec fn Pool.is_only_in_group(self, group: [SnapshotId], block: Block) -> Bool {
  @is_in_use(block)
    and not @is_live(block)
    and every id: SnapshotId { group.has(id) or not @holds(id, block) }
}

// Counts the blocks that nothing outside a group uses, with no regard to dead lists or birth times.
pub spec fn Pool.count_only_in(self, group: [SnapshotId]) -> Int {
  opaque

  @disk.in_use.keys()
    .count(block => block.place.kind() is :block and @is_only_in_group(group, block))
}

// The price of a group that grows toward newer snapshots.
type Tally {
  price: Int = 0,
  newest: SnapshotId = origin,
  survivor: SnapshotId = origin,  // The nearest older snapshot that isn't in the group.
}

fn Tally.add_newer(edit self, pool: Pool, id: SnapshotId, group: ProofOnly<List<SnapshotId>>) {
  proved require @is_for(pool, group)
  proved require pool.timeline.time_of(id) > pool.timeline.time_of(@newest)
  claim @is_for(pool, group + [id]) and @newest == id

  proof neighbors_of(pool.timeline, id)
  previous = pool.timeline.neighbors(id).previous
  if previous != @newest { @survivor = previous }
  @price += pool.dead[Int(id)].price_after(pool.timeline.get(@survivor).time)
  @newest = id
  proof if not pool.is_misused() { newer_member_adds(pool, group, id, @survivor) }
}

pub fn Pool.price_group(self, group: [SnapshotId]) -> Int {
  proved require @timeline.is_in_order(group)
  claim @is_misused() or result == @count_only_in(group)

  var tally = Tally {}
  proof empty_group_is_free(self)
  for done, id in group { tally.add_newer(self, id, proof_only(group[..done])) }
  tally.price
}

// Deletes snapshots one by one. The claims hold whatever order they're in.
pub fn Pool.delete_group(edit self, group: [SnapshotId]) {
  proved require every id in group { @timeline.has(id) and not @timeline.is_pinned(id) }
  proved require every j in 0..group.size {
    every i in 0..j { group[i] != group[j] }
  }

  claim @is_misused() == (old self).is_misused()
  claim @has_deleted_just(old self, group)
  claim @is_misused()
    or @free_blocks() == (old self).free_blocks() + (old self).count_only_in(group)

  for done, id in group {
    invariant every other: SnapshotId {
      if group[..done].has(other) {
        not @timeline.has(other)
      } else {
        @timeline.snapshot(other) == (old @timeline).snapshot(other)
      }
    }

    @delete_snapshot(id)
  }

  proof if not @is_misused() { space_comes_back(old self, self, group) }
}

// Says that a group's snapshots have gone, and that all the others are as they were.
pub spec fn Pool.has_deleted_just(self, before: Pool, group: [SnapshotId]) -> Bool {
  every id: SnapshotId {
    if group.has(id) { not @timeline.has(id) } else { @keeps_snapshot(before, id) }
  }
}
