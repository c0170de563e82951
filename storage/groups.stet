// Prices and deletes several snapshots together. A group is a list of ids, from oldest to newest.
//
// Deleting a group frees a block if the group has the whole run of snapshots that hold it. So the
// block is on a member's dead list, and was born after the nearest older snapshot that stays.

part of pool

// The price of a group that grows toward newer snapshots.
type Tally {
  price: Int = 0,
  newest: SnapshotId = origin,
  spared_time: Time = 0,  // The time of the nearest older snapshot that isn't in the group.
}

fn Tally.add_newer(edit self, pool: Pool, id: SnapshotId) {
  dead = pool.dead[Int(id)]
  if pool.timeline.around(id).0 != @newest { @spared_time = dead.previous }
  @price += dead.price_after(@spared_time)
  @newest = id
}

pub fn Pool.price_group(self, group: [SnapshotId]) -> Int {
  var tally = Tally {}
  for id in group { tally.add_newer(self, id) }
  tally.price
}

pub fn Pool.delete_group(edit self, group: [SnapshotId]) {
  for id in group { @delete_snapshot(id) }
}
