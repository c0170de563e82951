// In these tests the live tree is just a row of four blocks, each marked by its first byte.
type Slot = Int where 0 <= it < 4
type Step = write(Slot, u8) | drop(Slot) | take_snapshot | delete_snapshot(u8)
type Kept { name: Text, blocks: [Block; 4], marks: List<u8> }

fn mark_of(pool: Pool, block: Block) -> u8 {
  if block == zero_block { 0 } else { pool.bytes(block.place)[0] }
}

fn blocks_in_use(live: [Block], kept: [Kept]) -> Int {
  var blocks = Set.of(live)
  for snapshot in kept { blocks.extend(snapshot.blocks) }
  blocks.count(block => block != zero_block)
}

test "a block stays for exactly as long as something holds it" (steps: List<Step>) {
  var pool = Pool.new(steps.size), live = [zero_block; 4], kept = List<Kept>()
  for index, step in steps {
    match step {
      :write(slot, mark) => {
        live[slot] = pool.make_fresh(live[slot], :block, 1 + Int(mark))
        pool.edit_bytes(live[slot], (edit bytes) => { bytes[0] = mark })
      }
      :drop(slot) => pool.release(replace(edit live[slot], zero_block))
      :take_snapshot => {
        pool.take_snapshot("{index}", zero_block)
        marks = live.map(block => mark_of(pool, block))
        kept.push(Kept { name: "{index}", blocks: live, marks })
      }
      :delete_snapshot(pick) => if not kept.is_empty() {
        id = try pool.timeline.find(kept.remove(Int(pick) % kept.size).name)
        expected = pool.free_blocks() + pool.blocks_only_in(id)
        pool.delete_snapshot(id)
        expect pool.free_blocks() == expected
      }
    }

    expect pool.used_blocks() == blocks_in_use(live, kept)
    expect pool.timeline.names() == kept.map(snapshot => snapshot.name)
    for snapshot in kept {
      expect snapshot.blocks.map(block => mark_of(pool, block)) == snapshot.marks
    }
  }
}

test "a block that two snapshots share goes with whichever is deleted last" {
  var pool = Pool.new(1)
  block = pool.allocate(:block, 1)
  pool.take_snapshot("a", block)
  pool.take_snapshot("b", block)
  pool.release(block)
  a = try pool.timeline.find("a")
  b = try pool.timeline.find("b")
  expect pool.blocks_only_in(a) == 0 and pool.blocks_only_in(b) == 0

  (first, last) = each((a, b), (b, a))
  pool.delete_snapshot(first)
  expect pool.free_blocks() == 0 and pool.blocks_only_in(last) == 1
  pool.delete_snapshot(last)
  expect pool.free_blocks() == 1
}

test "deleting the only snapshot makes the live tree's blocks fresh again" {
  var pool = Pool.new(1)
  block = pool.allocate(:block, 1)
  pool.take_snapshot("a", block)
  expect not pool.is_fresh(block)
  pool.delete_snapshot(try pool.timeline.find("a"))
  expect pool.make_fresh(block, :block, 1) == block
}
