// Part of the plain version, a reference that tests compare the package with (see plain_fs.tests).
// It differs from the package's file of this name on purpose. Don't tune it, or share code with it.
//
// A simulated disk: blocks of bytes, each stamped with the time at which it was allocated.
//
// The free list and the dead lists are chains, linked through a table beside the blocks. A block is
// in at most one of them, so one link is enough, and any number of blocks can be freed in one step.

pub const block_size = 4096

pub type Block = distinct u32
pub type BlockBytes = [u8; block_size]

// Every block needs a 32-bit number.
pub type Capacity = Int where 0 <= it < 1 << 32

// The clock starts at 1, and ticks when a snapshot is taken.
pub type Time = Size

// This block holds zeros, was born before time began, and is never written or freed. It stands for
// a gap in a file and for an empty tree, so readers need no special case for either.
pub const zero_block = Block(0)

// Blocks that are linked from first to last. The ends mean nothing if the size is 0.
pub type Chain { first: Block = zero_block, last: Block = zero_block, pub readonly size: Size = 0 }

type Stamp { birth: Time, next: Block }

// Memory is only taken for a block when it's first used.
pub type Disk {
  pub readonly capacity: Capacity,
  blocks: List<BlockBytes>,
  stamps: List<Stamp>,
  freed: Chain,
}

pub fn Disk.new(capacity: Capacity) -> Disk {
  Disk {
    capacity,
    blocks: [[0; block_size]],
    stamps: [Stamp { birth: 0, next: zero_block }],
    freed: Chain {},
  }
}

pub fn Disk.free_blocks(self) -> Int { @capacity - (@blocks.size - 1) + @freed.size }

pub fn Disk.birth(self, block: Block) -> Time { @stamps[Int(block)].birth }

pub fn Disk.bytes(self, block: Block) -> edit BlockBytes { @blocks[Int(block)] }

// The block may still hold what its last user left in it.
pub fn Disk.allocate(edit self, birth: Time) -> Block {
  require @free_blocks() > 0

  if @freed.size == 0 {
    @blocks.push([0; block_size])
    @stamps.push(Stamp { birth, next: zero_block })
    return Block(u32(@blocks.size - 1))
  }

  block = @freed.first
  edit stamp = @stamps[Int(block)]
  stamp.birth = birth
  @freed.first = stamp.next
  @freed.size -= 1
  block
}

pub fn Disk.copy_block(edit self, source: Block, target: Block) {
  @blocks.edit_two(Int(source), Int(target), (original, duplicate) => duplicate.copy_from(original))
}

pub fn Chain.empty() -> Chain { Chain {} }

pub fn Chain.of(block: Block) -> Chain { Chain { first: block, last: block, size: 1 } }

// Links two chains into one, which replaces both.
pub fn Disk.join(edit self, front: Chain, back: Chain) -> Chain {
  if front.size == 0 { return back }
  if back.size == 0 { return front }
  @stamps[Int(front.last)].next = back.first
  Chain { first: front.first, last: back.last, size: front.size + back.size }
}

// The blocks that were freed last are reused first, since they're likeliest to be in the cache.
pub fn Disk.free(edit self, chain: Chain) { @freed = @join(chain, @freed) }
