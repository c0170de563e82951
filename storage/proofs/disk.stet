// Lemmas on counting the blocks in use, and on which bytes a change leaves alone.

part of disk

proof fn has_one_more(
  fewer: SpecSet<Block>,
  more: SpecSet<Block>,
  extra: Block,
  test: fn(Block) -> Bool,
) {
  require not fewer.has(extra)
  require every block: Block { more.has(block) == (block == extra or fewer.has(block)) }
  claim more.keys().count(test) == fewer.keys().count(test) + Int(test(extra))

  prove every block: Block {
    more.keys().count_of(block) == (fewer.keys() + [extra]).count_of(block)
  }

  prove is_permutation(more.keys(), fewer.keys() + [extra])
}

proof fn counts_one_more(fewer: SpecSet<Block>, more: SpecSet<Block>, extra: Block) {
  require not fewer.has(extra)
  require every block: Block { more.has(block) == (block == extra or fewer.has(block)) }
  claim count_blocks(more.keys()) == count_blocks(fewer.keys()) + Int(extra.place.kind() is :block)
  claim every at: Int { owners(more, at) == owners(fewer, at) + Int(extra.owns(at)) } by {
    has_one_more(fewer, more, extra, block => block.owns(at))
  }

  has_one_more(fewer, more, extra, block => block.place.kind() is :block)
}

proof fn is_an_owner(blocks: SpecSet<Block>, block: Block, at: Int) {
  claim if blocks.has(block) and block.owns(at) { owners(blocks, at) >= 1 }
}

proof fn only_its_bytes_change(before: Disk, after: Disk, changed: Block) {
  require after.image().size >= before.image().size
  require every at in 0..before.image().size {
    changed.owns(at) or after.image()[at] == before.image()[at]
  }

  claim if before.is_sound() and (before.in_use.has(changed) or changed == zero_block) {
    after.keeps_bytes(before, changed)
  }

  if not before.is_sound() or not (before.in_use.has(changed) or changed == zero_block) { return }
  prove every block: Block {
    if before.in_use.has(block) and block != changed {
      stored(after.image(), block.place) == stored(before.image(), block.place)
    }
  } by {
    blocks_are_in_memory(before, block)
    if changed != zero_block { blocks_never_overlap(before, block, changed) }
  }
}
