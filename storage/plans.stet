// Chooses a group of snapshots to delete, with one pass toward the newest and one back.

part of pool

pub spec fn Pool.is_enough(self, group: [SnapshotId], wanted: Int) -> Bool {
  @free_blocks() + @count_only_in(group) >= wanted
}

// Says that a plan has an unpinned snapshot just if the older unpinned ones and the plan's newer
// ones wouldn't be enough without it. That settles each one in turn, from the newest back.
pub spec fn Pool.is_plan(self, plan: [SnapshotId], wanted: Int) -> Bool {
  unpinned = @timeline.unpinned()
  every id in unpinned {
    plan.has(id) != @is_enough(@older_than(unpinned, id) + @newer_than(plan, id), wanted)
  }
}

spec fn Pool.older_than(self, ids: [SnapshotId], id: SnapshotId) -> [SnapshotId] {
  opaque

  claim every other: SnapshotId {
    result.has(other) == (ids.has(other) and @timeline.time_of(other) < @timeline.time_of(id))
  }

  ids.filter(other => @timeline.time_of(other) < @timeline.time_of(id))
}

spec fn Pool.newer_than(self, ids: [SnapshotId], id: SnapshotId) -> [SnapshotId] {
  opaque

  claim every other: SnapshotId {
    result.has(other) == (ids.has(other) and @timeline.time_of(other) > @timeline.time_of(id))
  }

  ids.filter(other => @timeline.time_of(other) > @timeline.time_of(id))
}

// Says that a group wouldn't be enough if any one of its members were spared.
pub spec fn Pool.has_none_to_spare(self, group: [SnapshotId], wanted: Int) -> Bool {
  every spared in group { not @is_enough(group.filter(id => id != spared), wanted) }
}

// Returns a group of unpinned snapshots whose deletion would leave this many blocks free, or none
// if all of them together wouldn't.
pub fn Pool.plan(self, wanted: Int) -> List<SnapshotId>? {
  claim @is_misused() or (result is not none) == @is_enough(@timeline.unpinned(), wanted)
  claim if result is some(plan) {
    @timeline.is_in_order(plan) and every id in plan { not @timeline.is_pinned(id) }
  }

  claim if result is some(plan) and not @is_misused() {
    @is_plan(plan, wanted) and @is_enough(plan, wanted) and @has_none_to_spare(plan, wanted)
  }

  proof empty_group_is_free(self)
  if wanted <= @free_blocks() { return [] }
  needed = wanted - @free_blocks()

  var tally = Tally {}, taken = List<SnapshotId>(), prices_before = List<Int>()
  var id = origin
  while tally.price < needed {
    invariant @timeline.time_of(tally.newest) <= @timeline.time_of(id)
    invariant every other: SnapshotId {
      taken.has(other)
        == (@timeline.unpinned().has(other) and @timeline.time_of(other) <= @timeline.time_of(id))
    }

    proof neighbors_of(@timeline, id)
    id = @timeline.neighbors(id).next
    if id == origin {
      proof same_members(self, taken, @timeline.unpinned())
      return none
    }

    if @timeline.is_pinned(id) { continue }

    prices_before.push(tally.price)
    tally.add_newer(self, id, proof_only(taken))
    taken.push(id)
  }

  plan = @spare_unneeded(taken, prices_before, needed)
  proof if not @is_misused() {
    more_members(self, taken, @timeline.unpinned())
    sparing_gives_the_plan(self, taken, @timeline.time_of(id), plan, wanted)
    plan_has_none_to_spare(self, plan, wanted)
  }

  plan
}

// Goes through a group from newest to oldest, and leaves out each member that the others can do
// without. It's given the price of all that come before each member.
fn Pool.spare_unneeded(
  self,
  group: [SnapshotId],
  prices_before: [Int],
  needed: Int,
) -> List<SnapshotId> {
  proved require @timeline.is_in_order(group) and @are_prices_before(group, prices_before)
  proved require @is_misused() or @count_only_in(group) >= needed
  claim @timeline.is_in_order(result) and every id in result { group.has(id) }
  claim @is_misused() or @count_only_in(result) >= needed
  claim @is_misused() or every id in group { @is_decided(group, result, id, needed) }

  var doomed = Rehearsal {}
  proof empty_group_is_free(self)
  for at, id in reverse group {
    invariant every member in doomed.newest_first { group[at..].has(member) }

    // What's still in the plan is always enough.
    invariant @is_misused() or @count_only_in(group[..at] + doomed.newest_first) >= needed

    spec newer = doomed.newest_first

    // If it's spared, it keeps all that the older and the newer ones share, so their prices add up.
    if prices_before[at] + doomed.price < needed { doomed.add_older(self, id) }
    proof if not @is_misused() {
      one_more_decided(self, group, at, newer, doomed.newest_first, needed)
    }
  }

  plan = doomed.newest_first.reversed()
  proof same_members(self, plan, doomed.newest_first)
  prove @is_misused() or every id in group { @is_decided(group, plan, id, needed) } by {
    prove every id in group {
      @price_without(group, plan, id) == @price_without(group, doomed.newest_first, id)
    } by {
      same_price_without(self, group, plan, group, doomed.newest_first, id)
    }
  }

  plan
}

// The price of a group that grows toward older snapshots. A new member can complete runs that end
// on any of the newer ones' dead lists, and to look through those again each time would be
// quadratic. So this acts out the deletions on copies of the lists, which hand down what's left.
type Rehearsal {
  price: Int = 0,
  newest_first: List<SnapshotId> = [],
  handed_down: DeadList = DeadList.new(0),
}

fn Rehearsal.add_older(edit self, pool: Pool, id: SnapshotId) {
  proved require @is_for(pool) and pool.timeline.has(id)
  proved require every newer in @newest_first {
    pool.timeline.time_of(id) < pool.timeline.time_of(newer)
  }

  claim @is_for(pool) and @newest_first == old @newest_first + [id]

  proof neighbors_of(pool.timeline, id)
  var dead = copy pool.dead[Int(id)]
  handed_down = replace(edit @handed_down, DeadList.new(0))
  if @newest_first.last() == pool.timeline.neighbors(id).next { dead.inherit(handed_down) }
  proof if not pool.is_misused() { older_member_adds(pool, @newest_first, id, dead) }

  @price += dead.price()
  dead.forget_unshared()
  @handed_down = dead
  @newest_first.push(id)
}
