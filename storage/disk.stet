// A simulated disk: blocks of bytes, each stamped with the time at which it was allocated.
//
// A block always counts as 4,096 bytes of the disk, but takes only the memory that it uses. A
// block's owner may also keep some of it in *parts*, so that two versions of the block can share
// them. Parts are born and die just as blocks do, but don't count as space, since their block
// already has.

import ./arena { Arena, PieceSize, line_size, lines_for }

pub const block_size = 4096

pub type Capacity = Int where 0 <= it < 1 << 32

// The clock starts at 1, and ticks when a snapshot is taken.
pub type Time = distinct u64

pub type Kind = block | part

// Where a block or a part is in memory. From the top, its bits are the start, the kind and the
// size.
pub data Place { bits: u64 }

// The birth time goes with the reference, so a block can be dropped without being read.
pub data Block { place: Place, birth: Time }

// This block is empty, was born before time began, and is never written or freed. It stands for a
// hole in a file and for an empty tree. Stored, it's all zeros.
pub const zero_block = Block { place: Place { bits: 0 }, birth: 0 }

// How many bytes a stored Block takes.
pub const reference_size = 16

fn Place.new(start: Int, kind: Kind, size: PieceSize) -> Place {
  Place { bits: u64(start) << 15 | u64(Int(kind)) << 14 | u64(size) }
}

fn Place.start(self) -> Int { Int(@bits >> 15) }

pub fn Place.kind(self) -> Kind {
  if @bits & 1 << 14 == 0 { :block } else { :part }
}

// Returns how many blocks of the disk it counts as.
pub fn Place.blocks(self) -> Int { Int(@kind() is :block) }

pub fn Place.size(self) -> Int { Int(@bits & 0x3fff) }

pub fn Block.load(bytes: [u8], at: Int) -> Block {
  Block { place: Place { bits: bytes.load_le64(at) }, birth: Time(bytes.load_le64(at + 8)) }
}

pub fn Block.store(self, edit bytes: [u8], at: Int) {
  bytes.store_le64(at, @place.bits)
  bytes.store_le64(at + 8, u64(@birth))
}

pub type Disk { pub readonly capacity: Capacity, used_blocks: Size = 0, arena: Arena }

pub fn Disk.new(capacity: Capacity) -> Disk { Disk { capacity, arena: Arena.new() } }

pub fn Disk.free_blocks(self) -> Int { @capacity - @used_blocks }

pub fn Disk.bytes(self, place: Place) -> edit [u8] {
  @arena.memory()[place.start()..place.start() + place.size()]
}

// Asks the processor for all of a place's bytes at once, which is much quicker than one miss after
// another.
pub fn Disk.prefetch(self, place: Place, size: Int = block_size) {
  for line in 0..lines_for(min(size, place.size())) {
    @arena.prefetch(place.start() + line * line_size)
  }
}

pub fn Disk.prefetch_next(self, size: PieceSize) { @arena.prefetch_next(size) }

// The place may still hold what its last user left in it.
pub fn Disk.allocate(edit self, kind: Kind, size: PieceSize) -> Place {
  require kind is :part or @free_blocks() > 0

  @used_blocks += Int(kind is :block)
  place = Place(@arena.allocate(size), kind, size)
  @prefetch(place)
  place
}

// Fills the target with the source's bytes, and then with zeros.
pub fn Disk.copy_bytes(edit self, source: Place, target: Place) {
  kept = min(source.size(), target.size())
  if source.start() != target.start() {
    @arena.memory().copy_items(source.start(), target.start(), kept)
  }

  if kept < target.size() { @bytes(target)[kept..].fill(0) }
}

// Cuts what's stored at a place, or adds zeros to it. It may move, but it's still the same block.
pub fn Disk.resize(edit self, place: Place, size: PieceSize) -> Place {
  is_moving = lines_for(size) != lines_for(place.size())
  start = if is_moving { @arena.allocate(size) } else { place.start() }
  resized = Place(start, place.kind(), size)
  if is_moving { @prefetch(resized) }
  @copy_bytes(place, resized)
  if is_moving { @arena.free(place.start(), place.size()) }
  resized
}

pub fn Disk.free(edit self, place: Place) {
  @used_blocks -= place.blocks()
  @arena.free(place.start(), place.size())
}

pub fn Disk.free_all(edit self, blocks: [Place], parts: [Place]) {
  claim @free_blocks() == (old self).free_blocks() + blocks.size

  @used_blocks -= blocks.size
  for place in blocks { @arena.free(place.start(), place.size()) }
  for place in parts { @arena.free(place.start(), place.size()) }
}

pub spec fn Disk.has_same_bytes(self, other: Disk) -> Bool {
  @arena.contents() == other.arena.contents()
}
