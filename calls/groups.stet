// The calls that price and delete a group of snapshots, and plan which group to delete.

part of snapfs

// Returns how many blocks deleting all of these snapshots would free now, once any pins were off.
// That includes the blocks that only they share. They can be in any order, and a repeat counts
// once.
pub fn FileSystem.blocks_freed_by_deleting_group(self, names: [Text]) -> Int fails Problem {
  claim if @has_all(names) { succeeds } else { fails :no_such_snapshot }
  claim if succeeds and not @pool.is_misused() { result == @pool.count_only_in(@ids_of(names)) }
  claim Arena.memory never called

  group = @group_of(names)
  proof pool.same_members(@pool, group, @ids_of(names))
  @pool.price_group(group)
}

// Deletes all of these snapshots, or none if any is unknown or pinned. Returns how many blocks were
// freed.
pub fn FileSystem.delete_group(edit self, names: [Text]) -> ignorable Int fails Problem {
  spec named = (old self).ids_of(names)
  claim if not (old self).has_all(names) {
    fails :no_such_snapshot
  } else if named.any(id => (old self).is_pinned(id)) {
    fails :snapshot_pinned
  } else {
    succeeds and @pool.has_deleted_just(old @pool, named)
  }

  claim if succeeds and (old self).blocks_freed_by_deleting_group(names) returns predicted {
    @pool.is_misused() or result == predicted
  }

  claim @keeps_live_tree(old self)
  claim if succeeds { @free_blocks() == (old self).free_blocks() + result }
  claim @pool.has_same_bytes((old self).pool)
  claim Arena.memory never called, Arena.edit_memory never called

  group = @group_of(names)
  if group.any(id => @is_pinned(id)) { fail :snapshot_pinned }

  free_before = @free_blocks()
  @pool.delete_group(group)
  @free_blocks() - free_before
}

// Returns the snapshots to delete, from oldest to newest, to have this many free blocks in all. It
// takes unpinned ones from the oldest on until they're enough, and then spares each one that it
// can, from the newest back. If all the unpinned ones aren't enough, it fails with :disk_full.
pub fn FileSystem.plan_for_free_blocks(self, wanted: Int) -> List<Text> fails Problem {
  claim if succeeds {
    @pool.timeline.is_in_order(@ids_of(result))
      and every id in @ids_of(result) { not @is_pinned(id) }
  }

  claim if wanted <= @free_blocks() { succeeds and result.is_empty() }
  claim if not @pool.is_misused() {
    if @pool.is_enough(@pool.timeline.unpinned(), wanted) {
      succeeds and @pool.is_plan(@ids_of(result), wanted)
    } else {
      fails :disk_full
    }
  }

  // Deleting what it names gives the room, and wouldn't if any one of them were spared.
  claim if succeeds and not @pool.is_misused() {
    @pool.is_enough(@ids_of(result), wanted) and @pool.has_none_to_spare(@ids_of(result), wanted)
  }

  claim Arena.memory never called

  @names_of(@pool.plan(wanted) else fail :disk_full)
}

// The rest is private.

// Returns each of these snapshots once, from oldest to newest.
fn FileSystem.group_of(self, names: [Text]) -> List<SnapshotId> fails Problem {
  claim if @has_all(names) { succeeds } else { fails :no_such_snapshot }
  claim if succeeds {
    @pool.timeline.is_in_order(result)
      and every id: SnapshotId { result.has(id) == @ids_of(names).has(id) }
  }

  var ids = Set<SnapshotId>()
  for done, name in names {
    invariant @has_all(names[..done])
    invariant every id: SnapshotId { ids.has(id) == @ids_of(names[..done]).has(id) }

    ids.add(@id_of(name))
  }

  @pool.timeline.in_order(ids)
}

fn FileSystem.names_of(self, ids: [SnapshotId]) -> List<Text> {
  proved require every id in ids { @pool.timeline.has(id) }
  claim @has_all(result) and @ids_of(result) == ids

  ids.map(id => @pool.timeline.get(id).name)
}

spec fn FileSystem.has_all(self, names: [Text]) -> Bool {
  every name in names { @pool.timeline.find(name) is not none }
}

// An unknown name gives the origin, which isn't a snapshot.
spec fn FileSystem.ids_of(self, names: [Text]) -> [SnapshotId] {
  names.map(name => @pool.timeline.find(name) else timeline.origin)
}
