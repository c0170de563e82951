// The blocks that a snapshot holds and its successor dropped.
//
// Those born after the previous snapshot are in no other, so they're kept apart, ready to be
// counted or freed. The rest are sifted again whenever an older snapshot becomes the previous one.

import ./disk { Block, Disk, Time }

// Scanning a list is far quicker than sorting it, but a long one mustn't be scanned once for each
// of many deletions. So whatever is left after this many scans goes into a heap.
const max_scans = 8

type Unshared { blocks: List<Block> = [], parts: List<Block> = [] }
  claim every block in @blocks { block.place.kind() is :block }
  claim every part in @parts { part.place.kind() is :part }

spec fn Unshared.count_of(self, block: Block) -> Int {
  @blocks.count_of(block) + @parts.count_of(block)
}

fn Unshared.add(edit self, block: Block) {
  claim every other: Block {
    @count_of(other) == (old self).count_of(other) + Int(other == block)
  }

  edit list = if block.place.kind() is :block { @blocks } else { @parts }
  list.push(block)
}

pub type DeadList {
  pub readonly previous: Time,  // The time of the snapshot before this list's own.
  unshared: Unshared = Unshared {},
  shared_list: List<Block> = [],
  shared_heap: Heap<Block> = Heap(),
  scans: Int = 0,
}
  // A block is set apart exactly if it was born after the previous snapshot.
  claim every block: Block { block.birth > @previous or @unshared.count_of(block) == 0 }
  claim every block in @shared_list { block.birth <= @previous }
  claim every block in @shared_heap.items() { block.birth <= @previous }
  claim is_heap(@shared_heap.items(), is_younger)
  claim 0 <= @scans < max_scans

fn is_younger(a: Block, b: Block) -> Bool { a.birth > b.birth }

// Returns every block and part on the list.
spec fn DeadList.all(self) -> [Block] {
  @unshared.blocks + @unshared.parts + @shared_list + @shared_heap.items()
}

pub spec fn DeadList.count_of(self, block: Block) -> Int {
  opaque

  claim result >= 0

  @unshared.count_of(block) + @shared_list.count_of(block) + @shared_heap.items().count_of(block)
}

pub fn DeadList.new(previous: Time) -> DeadList {
  claim result.previous == previous
  claim every block: Block { result.count_of(block) == 0 }

  DeadList { previous }
}

pub fn DeadList.add(edit self, block: Block) {
  claim every other: Block {
    @count_of(other) == (old self).count_of(other) + Int(other == block)
  }

  if block.birth > @previous { @unshared.add(block) } else { @shared_list.push(block) }
}

// Returns how many blocks no other snapshot holds.
pub fn DeadList.price(self) -> Int {
  claim result == @count_after(@previous)

  prove count_born_after(@unshared.blocks, @previous) == @unshared.blocks.size
  @unshared.blocks.size
}

// Returns what the price would be if the previous snapshot were one from an earlier time.
pub fn DeadList.price_after(self, time: Time) -> Int {
  require time <= @previous
  claim result == @count_after(time)

  if time == @previous { return @price() }
  @price()
    + @shared_list.count(block => is_block_born_after(block, time))
    + @shared_heap.unordered().count(block => is_block_born_after(block, time))
}

// Counts the blocks on the list that were born after a time.
pub spec fn DeadList.count_after(self, time: Time) -> Int {
  opaque

  count_born_after(@all(), time)
}

// Any list that has just those blocks has that size.
pub proof fn same_count(list: DeadList, time: Time, others: [Block]) {
  require every block: Block {
    others.count_of(block)
      == if block.place.kind() is :block and block.birth > time { list.count_of(block) } else { 0 }
  }

  claim list.count_after(time) == others.size

  spec counted = list.all().filter(block => block.place.kind() is :block and block.birth > time)
  prove every block: Block { list.all().count_of(block) == list.count_of(block) }
  prove is_permutation(counted, others)
}

fn is_block_born_after(block: Block, time: Time) -> Bool {
  block.place.kind() is :block and block.birth > time
}

spec fn count_born_after(blocks: [Block], time: Time) -> Int {
  blocks.count(block => block.place.kind() is :block and block.birth > time)
}

// Frees all that was born after the previous snapshot, and takes it off the list.
pub fn DeadList.free_unshared(edit self, edit disk: Disk) {
  claim every block: Block {
    @count_of(block) == if block.birth > @previous { 0 } else { (old self).count_of(block) }
  }

  claim every block: Block {
    disk.in_use.has(block)
      == ((old disk).in_use.has(block)
        and not (block.birth > @previous and (old self).count_of(block) > 0))
  }

  claim disk.free_blocks() == (old disk).free_blocks() + (old self).price()
  claim disk.image() == (old disk).image()
  claim if (old disk).is_sound() and (old self).is_all_in_use(old disk) { disk.is_sound() }

  prove every block: Block {
    @unshared.count_of(block) == if block.birth > @previous { @count_of(block) } else { 0 }
  }

  disk.free_all(@unshared.blocks)
  disk.free_all(@unshared.parts)
  @unshared = Unshared {}
}

// Takes off the list what free_unshared would, and frees nothing. It's only for a copy of a list.
pub fn DeadList.forget_unshared(edit self) {
  claim every block: Block {
    @count_of(block) == if block.birth > @previous { 0 } else { (old self).count_of(block) }
  }

  @unshared = Unshared {}
}

// Says that the list has nothing twice, and nothing that's free.
pub spec fn DeadList.is_all_in_use(self, disk: Disk) -> Bool {
  every block: Block { @count_of(block) <= Int(disk.in_use.has(block)) }
}

// Sets apart the blocks that are no longer shared, now that the previous snapshot is an older one.
pub fn DeadList.sift(edit self, previous: Time) {
  require previous <= @previous
  claim @previous == previous
  claim every block: Block { @count_of(block) == (old self).count_of(block) }

  @previous = previous
  sift_list(edit @shared_list, edit @unshared, previous)
  sift_heap(edit @shared_heap, edit @unshared, previous)
  @scans += 1
  if @scans == max_scans {
    push_all(edit @shared_heap, @shared_list.take())
    @scans = 0
  }
}

// Says that nothing was lost or gained, and that just what was born after a time has moved.
spec fn has_moved(
  was: [Block],
  now: [Block],
  before: Unshared,
  after: Unshared,
  time: Time,
) -> Bool {
  every block: Block {
    after.count_of(block) + now.count_of(block) == before.count_of(block) + was.count_of(block)
      and (block.birth > time or after.count_of(block) == before.count_of(block))
  }
}

fn sift_list(edit list: List<Block>, edit unshared: Unshared, previous: Time) {
  claim has_moved(old list, list, old unshared, unshared, previous)
  claim every block in list { block.birth <= previous }

  var kept = 0
  for index in 0..list.size {
    // Each block so far has either been moved or is among the first that were kept.
    invariant has_moved((old list)[..index], list[..kept], old unshared, unshared, previous)
    invariant every later in index..list.size { list[later] == (old list)[later] }

    dead = list[index]
    if dead.birth > previous {
      unshared.add(dead)
    } else {
      spec before = list[..kept]
      list[kept] = dead
      kept += 1
      prove list[..kept] == before + [dead]
    }
  }

  list.truncate(kept)
}

fn sift_heap(edit heap: Heap<Block>, edit unshared: Unshared, previous: Time) {
  proved require is_heap(heap.items(), is_younger)
  claim is_heap(heap.items(), is_younger)
  claim has_moved((old heap).items(), heap.items(), old unshared, unshared, previous)
  claim every block in heap.items() { block.birth <= previous }

  while heap.peek() is some(youngest) and youngest.birth > previous {
    unshared.add(youngest)
    heap.pop(is_younger)
  }
}

fn push_all(edit heap: Heap<Block>, blocks: [Block]) {
  proved require is_heap(heap.items(), is_younger)
  claim is_heap(heap.items(), is_younger)
  claim is_permutation(heap.items(), (old heap).items() + blocks)

  for done, block in blocks {
    invariant is_permutation(heap.items(), (old heap).items() + blocks[..done])

    heap.push(block, is_younger)
  }
}

// Takes over the list of the next snapshot, which is being deleted. The shorter list is moved into
// the longer, so handing a long one down a row of snapshots is cheap.
pub fn DeadList.inherit(edit self, take other: DeadList) {
  require @previous <= other.previous
  claim every block: Block {
    @count_of(block) == (old self).count_of(block) + other.count_of(block)
  }

  other.sift(@previous)
  @unshared.blocks.extend(other.unshared.blocks)
  @unshared.parts.extend(other.unshared.parts)
  if other.shared_size() > @shared_size() {
    swap(edit @shared_list, edit other.shared_list)
    swap(edit @shared_heap, edit other.shared_heap)
    @scans = other.scans
  }

  @shared_list.extend(other.shared_list)
  @shared_list.extend(other.shared_heap.unordered())
}

fn DeadList.shared_size(self) -> Int { @shared_list.size + @shared_heap.size }
