// A simulated disk: blocks of bytes, each stamped with the time at which it was allocated.
//
// A block always counts as 4,096 bytes of the disk, but takes only the memory that it uses. A
// block's owner may also keep some of it in *parts*, so that two versions of the block can share
// them. Parts are born and die just as blocks do, but don't count as space, since their block
// already has.

part proofs/disk

import ./arena { Arena, CellSize, is_in_cell, line_size, lines_for }

pub const block_size = 4096

pub type Capacity = Int where 0 <= it < 1 << 32

// The clock starts at 1, and ticks when a snapshot is taken.
pub type Time = distinct u64

pub type Kind = block | part

// Where a block or a part is in memory. From the top, its bits are the start, the kind and the
// size.
pub data Place { bits: u64 }

// The birth time goes with the reference, so a block can be dropped without being read.
pub data Block { place: Place, birth: Time }

// This block is empty, was born before time began, and is never written or freed. It stands for a
// gap in a file and for an empty tree. Stored, it's all zeros.
pub const zero_block = Block { place: Place { bits: 0 }, birth: 0 }

// How many bytes a stored Block takes.
pub const reference_size = 16

fn Place.new(start: Int, kind: Kind, size: CellSize) -> Place {
  claim result.start() == start and result.kind() == kind and result.size() == size

  Place { bits: u64(start) << 15 | u64(Int(kind)) << 14 | u64(size) }
}

fn Place.start(self) -> Int { Int(@bits >> 15) }

pub fn Place.kind(self) -> Kind {
  if @bits & 1 << 14 == 0 { :block } else { :part }
}

// Returns how many blocks of the disk it counts as.
pub fn Place.blocks(self) -> Int { Int(@kind() is :block) }

pub fn Place.size(self) -> Int { Int(@bits & 0x3fff) }

pub fn Block.load(bytes: [u8], at: Int) -> Block {
  Block { place: Place { bits: bytes.load_le64(at) }, birth: Time(bytes.load_le64(at + 8)) }
}

pub fn Block.store(self, edit bytes: [u8], at: Int) {
  bytes.store_le64(at, @place.bits)
  bytes.store_le64(at + 8, u64(@birth))
}

// Returns the position of the first stored block, from a start, that isn't the zero block. It's
// enough to look at the place, since no other block is empty.
pub fn first_nonzero_block(bytes: [u8], start: Int) -> Int? {
  for position in start..bytes.size / reference_size {
    if bytes.load_le64(position * reference_size) != 0 { return position }
  }

  none
}

pub type Disk {
  pub readonly capacity: Capacity,
  used_blocks: Size = 0,
  arena: Arena,
  pub readonly in_use: ProofOnly<SpecSet<Block>>,  // What has been allocated and not freed.
}

// Says that the count of used blocks and the arena both agree with what's in use. A byte has at
// most one user in the arena, so no two blocks overlap. It holds as long as only what's in use is
// freed.
pub spec fn Disk.is_sound(self) -> Bool {
  @used_blocks == count_blocks(@in_use.keys())
    and every block: Block {
      if @in_use.has(block) { 0 < block.place.size() <= block_size }
    }
    and every at: Int { @arena.users(at) == owners(@in_use, at) }
}

pub spec fn count_blocks(blocks: [Block]) -> Int {
  blocks.count(block => block.place.kind() is :block)
}

spec fn Block.owns(self, at: Int) -> Bool { is_in_cell(at, @place.start(), @place.size()) }

spec fn owners(blocks: SpecSet<Block>, at: Int) -> Int {
  blocks.keys().count(block => block.owns(at))
}

pub spec fn Disk.image(self) -> [u8] { @arena.contents() }

// Returns the bytes that an image of the disk has at a place.
pub spec fn stored(image: [u8], place: Place) -> [u8] {
  end = place.start() + place.size()
  if end <= image.size { image[place.start()..end] } else { [] }
}

// Says that what was in use before still has its bytes, apart from one block.
pub spec fn Disk.keeps_bytes(self, before: Disk, apart_from: Block) -> Bool {
  every block: Block {
    if before.in_use.has(block) and block != apart_from {
      stored(@image(), block.place) == stored(before.image(), block.place)
    }
  }
}

pub proof fn blocks_are_in_memory(disk: Disk, block: Block) {
  require disk.is_sound(), disk.in_use.has(block)
  claim block.place.start() + block.place.size() <= disk.image().size

  last = block.place.start() + block.place.size() - 1
  is_an_owner(disk.in_use, block, last)
}

pub proof fn blocks_never_overlap(disk: Disk, a: Block, b: Block) {
  require disk.is_sound(), disk.in_use.has(a), disk.in_use.has(b), a != b
  claim every at: Int { not (a.owns(at) and b.owns(at)) }
}

pub fn Disk.new(capacity: Capacity) -> Disk {
  claim result.is_sound() and result.in_use.is_empty()

  Disk { capacity, arena: Arena.new(), in_use: proof_only(SpecSet<Block>()) }
}

pub fn Disk.free_blocks(self) -> Int { @capacity - @used_blocks }

pub fn Disk.bytes(self, place: Place) -> [u8] {
  claim result == stored(@image(), place)

  @arena.memory()[place.start()..place.start() + place.size()]
}

pub inline fn Disk.edit_bytes(edit self, block: Block, change: fn(edit [u8])) {
  claim if (old self).is_sound() and (old @in_use).has(block) {
    @is_sound() and @keeps_bytes(old self, block)
  }

  (start, size) = (block.place.start(), block.place.size())
  @arena.edit_memory((edit memory) => change(edit memory[start..start + size]))
  proof only_its_bytes_change(old self, self, block)
}

// Asks the processor for all of a place's bytes at once, which is much quicker than one miss after
// another.
pub fn Disk.prefetch(self, place: Place, size: Int = block_size) {
  for line in 0..lines_for(min(size, place.size())) {
    @arena.prefetch(place.start() + line * line_size)
  }
}

pub fn Disk.prefetch_next(self, size: CellSize) { @arena.prefetch_next(size) }

// The block may still hold what its last user left in it.
pub fn Disk.allocate(edit self, kind: Kind, size: CellSize, birth: Time) -> Block {
  require kind is :part or @free_blocks() > 0

  @take_cell(kind, size, birth)
}

fn Disk.take_cell(edit self, kind: Kind, size: CellSize, birth: Time) -> Block {
  claim result.place.kind() == kind and result.place.size() == size and result.birth == birth
  claim identical(@in_use, (old @in_use).with_key(result))
  claim if (old self).is_sound() {
    @is_sound() and not (old @in_use).has(result) and @keeps_bytes(old self, zero_block)
  }

  @used_blocks += Int(kind is :block)
  block = Block { place: Place(@arena.allocate(size), kind, size), birth }
  @in_use = proof_only(@in_use.with_key(block))
  proof if (old self).is_sound() {
    prove block.owns(block.place.start()) and (old @arena).users(block.place.start()) <= 0
    counts_one_more(old @in_use, @in_use, block)
  }

  proof only_its_bytes_change(old self, self, zero_block)
  @prefetch(block.place)
  block
}

// Fills the target with the source's bytes, and then with zeros.
pub fn Disk.copy_bytes(edit self, source: Place, target: Block) {
  claim if (old self).is_sound() and (old @in_use).has(target) {
    @is_sound() and @keeps_bytes(old self, target)
  }

  (start, size) = (target.place.start(), target.place.size())
  kept = min(source.size(), size)
  @arena.edit_memory((edit memory) => {
    if source.start() != start { memory.copy_items(source.start(), start, kept) }
    if kept < size { memory[start + kept..start + size].fill(0) }
  })

  proof only_its_bytes_change(old self, self, target)
}

// Cuts what a block stores, or adds zeros to it. It may move, but it keeps its birth time.
pub fn Disk.resize(edit self, block: Block, size: CellSize) -> Block {
  claim result.birth == block.birth and result.place.size() == size
  claim if (old self).is_sound() and (old @in_use).has(block) {
    @is_sound()
      and @keeps_bytes(old self, block)
      and (result == block or not (old @in_use).has(result))
      and every other: Block {
        @in_use.has(other) == (other == result or (other != block and (old @in_use).has(other)))
      }
  }

  if lines_for(size) != lines_for(block.place.size()) {
    moved = @take_cell(block.place.kind(), size, block.birth)
    @copy_bytes(block.place, moved)
    @free(block)
    return moved
  }

  resized = Block { ..block, place: Place(block.place.start(), block.place.kind(), size) }
  prove every at: Int { resized.owns(at) == block.owns(at) }
  prove resized.owns(block.place.start())

  @in_use = proof_only(@in_use.without(block).with_key(resized))
  prove if (old self).is_sound() and (old @in_use).has(block) { @is_sound() } by {
    counts_one_more((old @in_use).without(block), old @in_use, block)
    counts_one_more((old @in_use).without(block), @in_use, resized)
  }

  @copy_bytes(block.place, resized)
  resized
}

pub fn Disk.free(edit self, block: Block) {
  claim identical(@in_use, (old @in_use).without(block))
  claim @free_blocks() == (old self).free_blocks() + block.place.blocks()
  claim @image() == (old self).image()
  claim if (old self).is_sound() and (old @in_use).has(block) { @is_sound() }

  @used_blocks -= block.place.blocks()
  @arena.free(block.place.start(), block.place.size())
  @in_use = proof_only(@in_use.without(block))
  proof if (old @in_use).has(block) { counts_one_more(@in_use, old @in_use, block) }
}

// Says that freeing these would free nothing twice.
pub spec fn Disk.can_free(self, blocks: [Block]) -> Bool {
  every block: Block { blocks.count_of(block) <= Int(@in_use.has(block)) }
}

pub fn Disk.free_all(edit self, blocks: [Block]) {
  claim every block: Block {
    @in_use.has(block) == ((old @in_use).has(block) and blocks.count_of(block) == 0)
  }

  claim @free_blocks() == (old self).free_blocks() + count_blocks(blocks)
  claim @image() == (old self).image()
  claim if (old self).is_sound() and (old self).can_free(blocks) { @is_sound() }

  for block in blocks { @free(block) }
}
