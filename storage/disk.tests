test "a copy of a block keeps its bytes, and is padded with zeros" {
  var disk = Disk.new(2)
  early = disk.allocate(:block, 3, 1)
  late = disk.allocate(:block, 5, 1)
  disk.edit_bytes(late, (edit bytes) => bytes.fill(9))
  disk.edit_bytes(early, (edit bytes) => bytes.copy_from("abc"))
  disk.copy_bytes(early.place, late)
  disk.edit_bytes(early, (edit bytes) => { bytes[0] = 'x' })

  expect disk.bytes(early.place) == "xbc" and disk.bytes(late.place) == concat(["abc", [0, 0]])
  expect disk.free_blocks() == 0
}

test "a stored reference keeps its place and its birth time" (birth: Time) {
  var disk = Disk.new(1), bytes = [u8(0); reference_size]
  expect Block.load(bytes, 0) == zero_block

  block = disk.allocate(each(Kind.all), block_size, birth)
  block.store(edit bytes, 0)
  expect Block.load(bytes, 0) == block
}

test "a block is resized on a full disk, and what was cut off doesn't come back" {
  var disk = Disk.new(1)
  var block = disk.allocate(:block, 100, 1)
  disk.edit_bytes(block, (edit bytes) => bytes.fill(7))
  block = disk.resize(block, each(2, 70))
  expected = List.filled(block.place.size(), u8(7)) + List.filled(120 - block.place.size(), u8(0))
  block = disk.resize(block, 120)
  expect disk.bytes(block.place) == expected and disk.free_blocks() == 0
}

test "a part takes no space" {
  var disk = Disk.new(0)
  disk.free(disk.allocate(:part, 10, 1))
  disk.free_all([disk.allocate(:part, 10, 1)])
  expect disk.free_blocks() == 0
}

test "freed blocks are reused before the disk grows" {
  var disk = Disk.new(100)
  blocks = List.filled_by(5, _ => disk.allocate(:block, block_size, 1))
  disk.free_all(blocks[..3])
  disk.free_all([])
  expect disk.free_blocks() == 98

  expect List.filled_by(3, _ => disk.allocate(:block, block_size, 1)) == blocks[..3].reversed()
  expect not blocks.has(disk.allocate(:block, block_size, 1))
}

test "the largest disk costs no memory until it's used" {
  disk = Disk.new((1 << 32) - 1)
  expect disk.free_blocks() == (1 << 32) - 1 and disk.arena.memory().is_empty()
}
