// The blocks that a snapshot holds and its successor dropped.
//
// Those born after the previous snapshot are in no other, so they're kept apart, ready to be
// counted or freed. The rest are sifted again whenever an older snapshot becomes the previous one.

import ./disk { Block, Disk, Time }

// Scanning a list is far quicker than sorting it, but a long one mustn't be scanned once for each
// of many deletions. So whatever is left after this many scans goes into a heap.
const max_scans = 8

type Dead { block: Block, birth: Time }

pub type DeadList {
  unshared: List<Block> = [],
  shared_list: List<Dead> = [],
  shared_heap: Heap<Dead> = Heap(),
  scans: Int = 0,
}

pub fn DeadList.new() -> DeadList { DeadList {} }

fn is_younger(a: Dead, b: Dead) -> Bool { a.birth > b.birth }

// Here and below, previous is the time of the snapshot before this list's own.
pub fn DeadList.add(edit self, block: Block, birth: Time, previous: Time) {
  if birth > previous { @unshared.push(block) } else { @shared_list.push(Dead { block, birth }) }
}

// Returns how many blocks no other snapshot holds.
pub fn DeadList.price(self) -> Int { @unshared.size }

pub fn DeadList.free_unshared(edit self, edit disk: Disk) {
  tested claim disk.free_blocks() == (old disk).free_blocks() + (old self).price()

  disk.free_all(@unshared)
  @unshared.clear()
}

// Sets apart the blocks that are no longer shared, now that the previous snapshot is an older one.
pub fn DeadList.sift(edit self, previous: Time) {
  var kept = 0
  for index in 0..@shared_list.size {
    dead = @shared_list[index]
    if dead.birth > previous {
      @unshared.push(dead.block)
    } else {
      @shared_list[kept] = dead
      kept += 1
    }
  }

  @shared_list.truncate(kept)
  while @shared_heap.peek() is some(youngest) and youngest.birth > previous {
    @unshared.push(youngest.block)
    @shared_heap.pop(is_younger)
  }

  @scans += 1
  if @scans == max_scans {
    for dead in @shared_list.take() { @shared_heap.push(dead, is_younger) }
    @scans = 0
  }
}

// Takes over the list of the next snapshot, which is being deleted. The shorter list is moved into
// the longer, so handing a long one down a row of snapshots is cheap.
pub fn DeadList.inherit(edit self, take other: DeadList, previous: Time) {
  other.sift(previous)
  @unshared.extend(other.unshared)
  if other.shared_size() > @shared_size() {
    swap(edit @shared_list, edit other.shared_list)
    swap(edit @shared_heap, edit other.shared_heap)
    @scans = other.scans
  }

  @shared_list.extend(other.shared_list)
  @shared_list.extend(other.shared_heap.unordered())
}

fn DeadList.shared_size(self) -> Int { @shared_list.size + @shared_heap.size }
