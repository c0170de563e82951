// Prices, deletes and chooses groups of snapshots. A group is a list of ids, from oldest to newest.
//
// Deleting a group frees a block if the group has the whole run of snapshots that hold it. So the
// block is on a member's dead list, and was born after the nearest older snapshot that stays.

part of pool

// The price of a group that grows toward newer snapshots.
type Tally {
  price: Int = 0,
  newest: SnapshotId = origin,
  spared_time: Time = 0,  // The time of the nearest older snapshot that isn't in the group.
}

fn Tally.add_newer(edit self, pool: Pool, id: SnapshotId) {
  dead = pool.dead[Int(id)]
  if pool.timeline.around(id).0 != @newest { @spared_time = dead.previous }
  @price += dead.price_after(@spared_time)
  @newest = id
}

pub fn Pool.price_group(self, group: [SnapshotId]) -> Int {
  var tally = Tally {}
  for id in group { tally.add_newer(self, id) }
  tally.price
}

pub fn Pool.delete_group(edit self, group: [SnapshotId]) {
  for id in group { @delete_snapshot(id) }
}

// The price of a group that grows toward older snapshots. A new member can complete runs that end
// on any of the newer ones' dead lists, and to look through those again each time would be
// quadratic. So this acts out the deletions on copies of the lists, which hand down what's left.
type Rehearsal {
  price: Int = 0,
  newest_first: List<SnapshotId> = [],
  handed_down: DeadList = DeadList.new(0),
}

fn Rehearsal.add_older(edit self, pool: Pool, id: SnapshotId) {
  var dead = copy pool.dead[Int(id)]
  handed_down = replace(edit @handed_down, DeadList.new(0))
  if @newest_first.last() == pool.timeline.around(id).1 { dead.inherit(handed_down) }
  @price += dead.price()
  dead.forget_unshared()
  @handed_down = dead
  @newest_first.push(id)
}

// Returns a group of unpinned snapshots whose deletion would leave this many blocks free, or none
// if all of them together wouldn't.
pub fn Pool.plan(self, wanted: Int) -> List<SnapshotId>? {
  if wanted <= @free_blocks() { return [] }
  needed = wanted - @free_blocks()

  var tally = Tally {}, taken = List<SnapshotId>(), prices_before = List<Int>()
  var id = origin
  while tally.price < needed {
    id = @timeline.around(id).1
    if id == origin { return none }
    if @timeline.is_pinned(id) { continue }

    taken.push(id)
    prices_before.push(tally.price)
    tally.add_newer(self, id)
  }

  @spare_unneeded(taken, prices_before, needed)
}

// Goes through a group from newest to oldest, and leaves out each member that the others can do
// without. It's given the price of all that come before each member.
fn Pool.spare_unneeded(
  self,
  group: [SnapshotId],
  prices_before: [Int],
  needed: Int,
) -> List<SnapshotId> {
  var doomed = Rehearsal {}
  for at, id in reverse group {
    // If it's spared, it keeps all that the older and the newer ones share, so their prices add up.
    if prices_before[at] + doomed.price < needed { doomed.add_older(self, id) }
  }

  doomed.newest_first.reversed()
}
