// Part of the plain version, a reference that tests compare the package with (see plain_fs.tests).
// It differs from the package's file of this name on purpose. Don't tune it, or share code with it.
//
// The blocks that a snapshot holds and its successor dropped.
//
// They're grouped by birth time, which is all that decides whether one can be freed. So the work
// here depends on how many birth times there are, and never on how many blocks.

import sorted { SortedMap }
import ./disk { Block, Chain, Disk, Time }

pub type DeadList { by_birth: SortedMap<Time, Chain> }

pub fn DeadList.new() -> DeadList { DeadList { by_birth: SortedMap.new() } }

pub fn DeadList.add(edit self, edit disk: Disk, block: Block) {
  @add_chain(edit disk, disk.birth(block), Chain.of(block))
}

fn DeadList.add_chain(edit self, edit disk: Disk, birth: Time, chain: Chain) {
  edit group = @by_birth.get_or_insert(birth, Chain.empty())
  group = disk.join(chain, group)
}

pub fn DeadList.count_born_after(self, time: Time) -> Int {
  var count = 0
  for group in @by_birth.iter().descending() {
    if group.key <= time { break }
    count += group.value.size
  }

  count
}

pub fn DeadList.free_born_after(edit self, edit disk: Disk, time: Time) {
  while @by_birth.last() is some(latest) and latest.key > time {
    disk.free(latest.value)
    _ = @by_birth.pop_last()
  }
}

// The shorter list is moved into the longer, so handing a long one down a row of snapshots is
// cheap.
pub fn DeadList.merge(edit self, edit disk: Disk, take other: DeadList) {
  if other.by_birth.size > @by_birth.size { swap(edit self, edit other) }
  for (birth, chain) in other.by_birth.pairs() { @add_chain(edit disk, birth, chain) }
}
