// The snapshots' names, times, roots and pins, in the order that they were taken.

import ./disk { Block, Time, zero_block }

// A position in the table of snapshots. It's used again once its snapshot has been deleted.
pub type SnapshotId = distinct u64

// The snapshots are linked in a ring, in which this one comes before the oldest and after the
// newest. Its time is 0, and only the zero block is that old.
pub const origin: SnapshotId = 0

// An unused position has the time 0 too.
pub data Snapshot { name: Text = "", time: Time = 0, root: Block = zero_block }

// The snapshots that were taken just before and just after one. At either end, that's the origin.
pub data Neighbors { previous: SnapshotId, next: SnapshotId }

type Entry {
  snapshot: Snapshot = Snapshot {},
  previous: SnapshotId = origin,
  next: SnapshotId = origin,
}

pub type Timeline {
  pub readonly now: Time = 1,
  pub readonly newest_time: Time = 0,  // This is a copy, since every change looks at it.
  entries: List<Entry> = [Entry {}],
  unused_ids: List<SnapshotId> = [],
  ids: Map<Text, SnapshotId> = Map(),
  pins: Set<SnapshotId> = Set(),
}
  claim @entries.size > 0 and @time_of(origin) == 0
  // The copy is never stale, and no snapshot is newer.
  claim @newest_time == @time_of(@newest()) and @newest_time < @now
  claim every id: SnapshotId { @time_of(id) <= @newest_time }
  claim @is_linked_in_order()
  claim @are_ids_right()
  // A pin never outlasts its snapshot, so it can't pass to a new one that gets the same id.
  claim every id in @pins { @has(id) }

pub spec fn Timeline.has(self, id: SnapshotId) -> Bool { @time_of(id) > 0 }

pub spec fn Timeline.is_in_ring(self, id: SnapshotId) -> Bool { id == origin or @has(id) }

// Says that no snapshot was taken between two others, where the origin stands for either end.
pub spec fn Timeline.are_neighbors(self, older: SnapshotId, newer: SnapshotId) -> Bool {
  @is_in_ring(older)
    and @is_in_ring(newer)
    and @next(older) == newer
    and @previous(newer) == older
    and (newer == origin or @time_of(older) < @time_of(newer))
    and every id: SnapshotId {
      if @has(id) and id != older and id != newer {
        @time_of(id) < @time_of(older) or (newer != origin and @time_of(id) > @time_of(newer))
      }
    }
}

spec fn Timeline.is_linked_in_order(self) -> Bool {
  opaque

  every id: SnapshotId {
    if @is_in_ring(id) { @is_linked(id) }
  }
}

spec fn Timeline.is_linked(self, id: SnapshotId) -> Bool {
  opaque

  @are_neighbors(@previous(id), id) and @are_neighbors(id, @next(id))
}

spec fn Timeline.are_ids_right(self) -> Bool {
  opaque

  every name, id in @ids { @has(id) and @snapshot(id).name == name }
    and every id: SnapshotId {
      if @has(id) { @ids.get(@snapshot(id).name) == id }
    }
    and every id in @unused_ids { Int(id) < @entries.size and not @is_in_ring(id) }
    and every j in 0..@unused_ids.size {
      every i in 0..j { @unused_ids[i] != @unused_ids[j] }
    }
}

pub proof fn neighbors_of(timeline: Timeline, id: SnapshotId) {
  require timeline.is_in_ring(id)
  claim timeline.are_neighbors(timeline.previous(id), id)
  claim timeline.are_neighbors(id, timeline.next(id))
  claim every other: SnapshotId {
    if timeline.is_in_ring(other) {
      timeline.is_in_ring(timeline.next(other))
        and (timeline.next(other) == id) == (other == timeline.previous(id))
    }
  }
}

pub proof fn times_differ(timeline: Timeline) {
  claim every a: SnapshotId {
    every b: SnapshotId {
      if timeline.has(a) and a != b { timeline.time_of(a) != timeline.time_of(b) }
    }
  }
}

// These are for claims, and answer for any id. Code calls get, neighbors and newest_id.
pub spec fn Timeline.snapshot(self, id: SnapshotId) -> Snapshot {
  if Int(id) < @entries.size { @entries[Int(id)].snapshot } else { Snapshot {} }
}

// Every id is less than this.
pub spec fn Timeline.id_limit(self) -> Int { @entries.size }

pub spec fn Timeline.time_of(self, id: SnapshotId) -> Time { @snapshot(id).time }

pub spec fn Timeline.previous(self, id: SnapshotId) -> SnapshotId {
  if Int(id) < @entries.size { @entries[Int(id)].previous } else { origin }
}

pub spec fn Timeline.next(self, id: SnapshotId) -> SnapshotId {
  if Int(id) < @entries.size { @entries[Int(id)].next } else { origin }
}

pub spec fn Timeline.newest(self) -> SnapshotId { @previous(origin) }

pub fn Timeline.new() -> Timeline {
  claim result.id_limit() == 1
  claim every id: SnapshotId { not result.has(id) }

  Timeline {}
}

pub fn Timeline.find(self, name: Str) -> SnapshotId? {
  claim if result is some(id) { @has(id) and @snapshot(id).name == name }
  claim every id: SnapshotId {
    if @has(id) and @snapshot(id).name == name { result == id }
  }

  try @ids.get(name)
}

pub fn Timeline.get(self, id: SnapshotId) -> read Snapshot { @entries[Int(id)].snapshot }

pub fn Timeline.neighbors(self, id: SnapshotId) -> Neighbors {
  Neighbors { previous: @entries[Int(id)].previous, next: @entries[Int(id)].next }
}

// Returns the origin if there's no snapshot.
pub fn Timeline.newest_id(self) -> SnapshotId { @neighbors(origin).previous }

// Returns the names from oldest to newest.
pub fn Timeline.names(self) -> List<Text> {
  var names = List<Text>(), id = @entries[Int(origin)].next
  while id != origin {
    invariant @is_in_ring(id)

    names.push(@get(id).name)
    id = @entries[Int(id)].next
  }

  names
}

pub fn Timeline.is_pinned(self, id: SnapshotId) -> Bool { @pins.has(id) }

pub fn Timeline.set_pinned(edit self, id: SnapshotId, is_pinned: Bool) {
  proved require @has(id)
  claim every other: SnapshotId {
    @is_pinned(other) == if other == id { is_pinned } else { (old self).is_pinned(other) }
  }

  if is_pinned { @pins.add(id) } else { @pins.swap_remove(id) }
}

// Returns the pinned snapshots from oldest to newest.
pub fn Timeline.pinned(self) -> List<SnapshotId> {
  claim @is_in_order(result) and every id: SnapshotId { result.has(id) == @is_pinned(id) }

  @in_order(@pins)
}

pub spec fn Timeline.unpinned(self) -> [SnapshotId] {
  opaque

  claim every id: SnapshotId { result.has(id) == (@has(id) and not @is_pinned(id)) }

  @ids.values().filter(id => not @is_pinned(id))
}

// Says that a list has only snapshots, each once, from oldest to newest.
pub spec fn Timeline.is_in_order(self, ids: [SnapshotId]) -> Bool {
  every id in ids { @has(id) } and every j in 0..ids.size {
    every i in 0..j { @time_of(ids[i]) < @time_of(ids[j]) }
  }
}

pub fn Timeline.in_order(self, ids: Set<SnapshotId>) -> List<SnapshotId> {
  proved require every id in ids { @has(id) }
  claim @is_in_order(result) and every id: SnapshotId { result.has(id) == ids.has(id) }

  proof times_differ(self)
  ids.keys().sorted_by(id => @get(id).time)
}

// It walks the newer snapshots and not the pins, so that old pins don't slow a rollback.
pub fn Timeline.has_pin_after(self, id: SnapshotId) -> Bool {
  proved require @has(id)
  claim result == any other: SnapshotId { @is_pinned(other) and @time_of(other) > @time_of(id) }

  var newer = @entries[Int(id)].next
  proof neighbors_of(self, id)
  while newer != origin {
    invariant @is_in_ring(newer) and (newer == origin or @time_of(newer) > @time_of(id))
    invariant every other: SnapshotId {
      if @is_pinned(other) and @time_of(other) > @time_of(id) {
        newer != origin and @time_of(other) >= @time_of(newer)
      }
    }

    proof neighbors_of(self, newer)
    if @is_pinned(newer) { return true }
    newer = @entries[Int(newer)].next
  }

  false
}

pub fn Timeline.add(edit self, name: Str, root: Block) -> SnapshotId {
  require @find(name) is none
  claim not (old self).is_in_ring(result)
  claim Int(result) <= (old self).id_limit()
  claim @id_limit() == max((old self).id_limit(), Int(result) + 1)
  claim @snapshot(result).name == name and @snapshot(result).root == root
  claim @time_of(result) == old @now and @newest() == result and @now > old @now
  claim @previous(result) == (old self).newest() and @next(result) == origin
  claim every id: SnapshotId { id == result or @snapshot(id) == (old self).snapshot(id) }
  claim every id: SnapshotId {
    if (old self).has(id) {
      @previous(id) == (old self).previous(id)
        and @next(id) == if id == (old self).newest() { result } else { (old self).next(id) }
    }
  }

  proof neighbors_of(self, origin)
  previous = @entries[Int(origin)].previous
  added = @unused_ids.pop() else SnapshotId(@entries.size)
  if Int(added) == @entries.size { @entries.push(Entry {}) }
  @entries[Int(added)].snapshot = Snapshot { name, time: @now, root }
  @ids[name] = added
  link(edit @entries, previous, added)
  link(edit @entries, added, origin)
  @newest_time = @now
  @now = tick(@now)

  prove not (old self).is_in_ring(added)
  prove every id: SnapshotId { id == added or @snapshot(id) == (old self).snapshot(id) }
  prove every id: SnapshotId {
    @next(id)
      == if id == added { origin } else if id == previous { added } else { (old self).next(id) }
  }

  prove every id: SnapshotId {
    @previous(id)
      == if id == added { previous } else if id == origin { added } else { (old self).previous(id) }
  }

  prove every id: SnapshotId {
    if @is_in_ring(id) { @is_linked(id) }
  } by {
    if id != added { neighbors_of(old self, id) }
  }

  added
}

pub fn Timeline.remove(edit self, removed: SnapshotId) {
  proved require @has(removed) and not @is_pinned(removed)
  spec before = (old self).previous(removed)
  spec after = (old self).next(removed)
  claim not @has(removed) and @id_limit() == (old self).id_limit()
  claim every id: SnapshotId { id == removed or @snapshot(id) == (old self).snapshot(id) }
  claim every id: SnapshotId {
    @next(id) == if id == before { after } else { (old self).next(id) }
  }

  claim every id: SnapshotId {
    @previous(id) == if id == after { before } else { (old self).previous(id) }
  }

  proof neighbors_of(self, removed)
  proof neighbors_of(self, origin)
  proof unfold @are_ids_right()
  Neighbors { previous, next } = @neighbors(removed)
  snapshot = replace(edit @entries[Int(removed)].snapshot, Snapshot {})
  @ids.swap_remove(snapshot.name)
  @unused_ids.push(removed)
  link(edit @entries, previous, next)
  if next == origin { @newest_time = @entries[Int(previous)].snapshot.time }

  prove every id: SnapshotId { id == removed or @snapshot(id) == (old self).snapshot(id) }
  prove every id: SnapshotId {
    @next(id) == if id == previous { next } else { (old self).next(id) }
  }

  prove every id: SnapshotId {
    @previous(id) == if id == next { previous } else { (old self).previous(id) }
  }

  prove every id: SnapshotId {
    if @is_in_ring(id) { @is_linked(id) }
  } by {
    neighbors_of(old self, id)
    unfold @is_linked(id)
  }
}

fn tick(time: Time) -> Time { time + 1 }

fn link(edit entries: [Entry], older: SnapshotId, newer: SnapshotId) {
  entries[Int(older)].next = newer
  entries[Int(newer)].previous = older
}
