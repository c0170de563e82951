// The blocks that a snapshot holds and its successor dropped.
//
// Those born after the previous snapshot are in no other, so they're kept apart, ready to be
// counted or freed. The rest are sifted again whenever an older snapshot becomes the previous one.

import ./disk { Block, Disk, Time }

// Scanning a list is far quicker than sorting it, but a long one mustn't be scanned once for each
// of many deletions. So whatever is left after this many scans goes into a heap.
const max_scans = 8

pub type DeadList {
  unshared_blocks: List<Block> = [],
  unshared_parts: List<Block> = [],
  shared_list: List<Block> = [],
  shared_heap: Heap<Block> = Heap(),
  scans: Int = 0,
}

pub fn DeadList.new() -> DeadList { DeadList {} }

fn is_younger(a: Block, b: Block) -> Bool { a.birth > b.birth }

// Here and below, previous is the time of the snapshot before this list's own.
pub fn DeadList.add(edit self, block: Block, previous: Time) {
  if block.birth > previous { @add_unshared(block) } else { @shared_list.push(block) }
}

fn DeadList.add_unshared(edit self, block: Block) {
  edit list = if block.place.kind() is :block { @unshared_blocks } else { @unshared_parts }
  list.push(block)
}

// Returns how many blocks no other snapshot holds.
pub fn DeadList.price(self) -> Int { @unshared_blocks.size }

pub fn DeadList.free_unshared(edit self, edit disk: Disk) {
  claim disk.free_blocks() == (old disk).free_blocks() + (old self).price()

  disk.free_all(@unshared_blocks)
  disk.free_all(@unshared_parts)
  @unshared_blocks.clear()
  @unshared_parts.clear()
}

// Sets apart the blocks that are no longer shared, now that the previous snapshot is an older one.
pub fn DeadList.sift(edit self, previous: Time) {
  var kept = 0
  for index in 0..@shared_list.size {
    dead = @shared_list[index]
    if dead.birth > previous {
      @add_unshared(dead)
    } else {
      @shared_list[kept] = dead
      kept += 1
    }
  }

  @shared_list.truncate(kept)
  while @shared_heap.peek() is some(youngest) and youngest.birth > previous {
    @add_unshared(youngest)
    @shared_heap.pop(is_younger)
  }

  @scans += 1
  if @scans == max_scans {
    for dead in @shared_list.take() { @shared_heap.push(dead, is_younger) }
    @scans = 0
  }
}

// Takes over the list of the next snapshot, which is being deleted. The shorter list is moved into
// the longer, so handing a long one down a row of snapshots is cheap.
pub fn DeadList.inherit(edit self, take other: DeadList, previous: Time) {
  other.sift(previous)
  @unshared_blocks.extend(other.unshared_blocks)
  @unshared_parts.extend(other.unshared_parts)
  if other.shared_size() > @shared_size() {
    swap(edit @shared_list, edit other.shared_list)
    swap(edit @shared_heap, edit other.shared_heap)
    @scans = other.scans
  }

  @shared_list.extend(other.shared_list)
  @shared_list.extend(other.shared_heap.unordered())
}

fn DeadList.shared_size(self) -> Int { @shared_list.size + @shared_heap.size }
