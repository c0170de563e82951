test "a copy of a block keeps its bytes, and is padded with zeros" {
  var disk = Disk.new(2)
  early = disk.allocate(:block, 3)
  late = disk.allocate(:block, 5)
  disk.bytes(late).fill(9)
  disk.bytes(early).copy_from("abc")
  disk.copy_bytes(early, late)
  disk.bytes(early)[0] = 'x'

  expect disk.bytes(early) == "xbc" and disk.bytes(late) == concat(["abc", [0, 0]])
  expect disk.free_blocks() == 0
}

test "a stored reference keeps its place and its birth time" (birth: Time) {
  var disk = Disk.new(1), bytes = [u8(0); reference_size]
  expect Block.load(bytes, 0) == zero_block

  block = Block { place: disk.allocate(each(Kind.all), block_size), birth }
  block.store(edit bytes, 0)
  expect Block.load(bytes, 0) == block
}

test "a block is resized on a full disk, and what was cut off doesn't come back" {
  var disk = Disk.new(1)
  var place = disk.allocate(:block, 100)
  disk.bytes(place).fill(7)
  place = disk.resize(place, each(2, 70))
  expected = List.filled(place.size(), u8(7)) + List.filled(120 - place.size(), u8(0))
  place = disk.resize(place, 120)
  expect disk.bytes(place) == expected and disk.free_blocks() == 0
}

test "a part takes no space" {
  var disk = Disk.new(0)
  disk.free(disk.allocate(:part, 10))
  disk.free_all([], [disk.allocate(:part, 10)])
  expect disk.free_blocks() == 0
}

test "freed blocks are reused before the disk grows" {
  var disk = Disk.new(100)
  blocks = List.filled_by(5, _ => disk.allocate(:block, block_size))
  disk.free_all(blocks[..3], [])
  disk.free_all([], [])
  expect disk.free_blocks() == 98

  expect List.filled_by(3, _ => disk.allocate(:block, block_size)) == blocks[..3].reversed()
  expect not blocks.has(disk.allocate(:block, block_size))
}

test "the largest disk costs no memory until it's used" {
  disk = Disk.new((1 << 32) - 1)
  expect disk.free_blocks() == (1 << 32) - 1 and disk.arena.memory().is_empty()
}
