test "a block keeps its bytes and its birth time" {
  var disk = Disk.new(2)
  early = disk.allocate(1)
  late = disk.allocate(7)
  disk.bytes(early)[9] = 42
  disk.copy_block(early, late)
  disk.bytes(early)[9] = 43

  expect disk.birth(early) == 1 and disk.birth(late) == 7
  expect disk.bytes(early)[9] == 43 and disk.bytes(late)[9] == 42
  expect disk.free_blocks() == 0
}

test "freed blocks are reused before the disk grows" {
  var disk = Disk.new(100)
  blocks = List.filled_by(5, _ => disk.allocate(1))
  disk.free_all(blocks[..3])
  disk.free_all([])
  expect disk.free_blocks() == 98

  reused = List.filled_by(3, _ => disk.allocate(2))
  expect reused == blocks[..3].reversed() and reused.all(block => disk.birth(block) == 2)
  expect not blocks.has(disk.allocate(2))
}

test "the largest disk costs no memory until it's used" {
  disk = Disk.new((1 << 32) - 1)
  expect disk.free_blocks() == (1 << 32) - 1 and disk.blocks.size == 1
}
