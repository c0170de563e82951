// A simulated disk: blocks of bytes, each stamped with the time at which it was allocated.

pub const block_size = 4096

pub type Block = distinct u32
pub type BlockBytes = [u8; block_size]

// Every block needs a 32-bit number.
pub type Capacity = Int where 0 <= it < 1 << 32

// The clock starts at 1, and ticks when a snapshot is taken.
pub type Time = Size

// This block holds zeros, was born before time began, and is never written or freed. It stands for
// a hole in a file and for an empty tree, so readers need no special case for either.
pub const zero_block = Block(0)

// Memory is only taken for a block when it's first used.
pub type Disk {
  pub readonly capacity: Capacity,
  blocks: List<BlockBytes>,
  births: List<Time>,
  freed: List<Block>,
}

pub fn Disk.new(capacity: Capacity) -> Disk {
  Disk { capacity, blocks: [[0; block_size]], births: [0], freed: [] }
}

pub fn Disk.free_blocks(self) -> Int { @capacity - (@blocks.size - 1) + @freed.size }

pub fn Disk.birth(self, block: Block) -> Time { @births[Int(block)] }

pub fn Disk.bytes(self, block: Block) -> edit BlockBytes { @blocks[Int(block)] }

// The block may still hold what its last user left in it.
pub fn Disk.allocate(edit self, birth: Time) -> Block {
  require @free_blocks() > 0

  // The block that was freed last is likeliest to be in the cache.
  if @freed.pop() is some(block) {
    @births[Int(block)] = birth
    return block
  }

  @blocks.push([0; block_size])
  @births.push(birth)
  Block(u32(@blocks.size - 1))
}

pub fn Disk.copy_block(edit self, source: Block, target: Block) {
  @blocks.edit_two(Int(source), Int(target), (original, duplicate) => duplicate.copy_from(original))
}

pub fn Disk.free(edit self, block: Block) { @freed.push(block) }

pub fn Disk.free_all(edit self, blocks: [Block]) { @freed.extend(blocks) }

pub spec fn Disk.has_same_bytes(self, other: Disk) -> Bool { identical(@blocks, other.blocks) }
