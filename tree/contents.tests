import ../storage/pool { is_all_else_free }

fn File.bytes(self, pool: Pool, offset: FileSize, size: FileSize) -> List<u8> {
  var out = List<u8>()
  @each_slice(pool, offset, size, slice => out.extend(slice))
  out
}

// An offset that's close to where a block, or a level of the tree, ends.
type Place { level: Int, multiple: Int, nudge: Int }
  where 0 <= level <= 4 and 0 <= multiple <= 2 and -2 <= nudge <= 2

fn Place.offset(self) -> FileSize { max(0, @multiple * (4096 << (10 * @level)) + @nudge) }

table Length | size: Int {
  nothing    | 0
  byte       | 1
  few        | 5
  block      | 4096
  two_blocks | 8193
}

// The model is the runs of equal bytes that were written, of which the later ones win.
type Run { start: Int, end: Int, byte: u8 }
type Model { size: Int = 0, runs: List<Run> = [] }

fn expect_same(file: File, pool: Pool, model: Model) {
  expect file.size == model.size
  for run in model.runs {
    if run.byte == 0 { continue }  // What a resize cleared is checked wherever it had been written.
    start = min(max(run.start - 3, 0), model.size)
    end = min(run.end + 3, model.size)
    var expected = List.filled(end - start, u8(0))
    for other in model.runs {
      (low, high) = (max(other.start, start), min(other.end, end))
      if low < high { expected[low - start..high - start].fill(other.byte) }
    }

    expect file.bytes(pool, start, end - start) == expected
  }
}

type Step = write(Place, Length) | resize(Place) | take_snapshot | restore(u8)
type Steps = List<Step> where it.size <= 24

test "a file reads as it was written, and so do its snapshots" (steps: Steps) {
  var pool = Pool.new(1000, is_checked: true)
  var file = File {}
  var model = Model {}
  var kept = List<(File, Model)>()
  for index, step in steps {
    match step {
      :write(place, length) => {
        (offset, byte) = (place.offset(), u8(index + 1))
        expected = pool.used_blocks() + file.blocks_to_write(pool, offset, length.size)
        expect expected <= pool.used_blocks() + most_blocks_to_write(length.size)
        file.write(edit pool, offset, List.filled(length.size, byte))
        expect pool.used_blocks() == expected

        model.runs.push(Run { start: offset, end: offset + length.size, byte })
        if length.size > 0 { model.size = max(model.size, offset + length.size) }
      }
      :resize(place) => {
        size = place.offset()
        expected = pool.used_blocks() + file.blocks_to_resize(pool, size)
        file.resize(edit pool, size)
        expect pool.used_blocks() == expected

        model.runs.push(Run { start: size, end: model.size, byte: 0 })
        model.size = size
      }
      :take_snapshot => {
        pool.take_snapshot("{index}", zero_block)
        kept.push((file, model))
      }
      :restore(pick) => if not kept.is_empty() {
        (saved, saved_model) = kept[Int(pick) % kept.size]
        expected = pool.used_blocks() + file.compare_with(pool, saved).blocks_needed
        file.restore(edit pool, saved)
        expect file.compare_with(pool, saved) == alike
        expect pool.used_blocks() == expected

        model = saved_model
      }
    }
  }

  expect_same(file, pool, model)
  for (old_file, old_model) in kept { expect_same(old_file, pool, old_model) }

  file.release(edit pool)
  for name in pool.timeline.names() { pool.delete_snapshot(try pool.timeline.find(name)) }
  expect pool.used_blocks() == 0
}

test "the last byte of the largest file takes one block at each level" {
  var pool = Pool.new(6, is_checked: true), file = File {}
  file.write(edit pool, max_file_size - 1, "z")
  expect file.bytes(pool, max_file_size - 2, 2) == [0, 'z'] and pool.free_blocks() == 0
}

test "bytes that were cut off don't come back when the file grows again" {
  var pool = Pool.new(4, is_checked: true), file = File {}
  file.write(edit pool, 0, List.filled(9000, u8(7)))
  file.resize(edit pool, 2)
  expect pool.used_blocks() == 1

  file.resize(edit pool, 9000)
  expect file.bytes(pool, 0, 9000) == concat([[7, 7], List.filled(8998, u8(0))])
}

test "a file with no gaps can be cut at any block, in an index's parts too" {
  var pool = Pool.new(200, is_checked: true), file = File {}
  file.write(edit pool, 0, List.filled(85 * block_size, u8(7)))
  original = file
  if each(false, true) { pool.take_snapshot("before", zero_block) }
  kept = each(1, 2, 15, 16, 17, 18, 47, 48, 49, 79, 80, 81, 84) * block_size - each(0, 1)
  file.resize(edit pool, kept)
  file.resize(edit pool, original.size)
  expect file.read(pool) == List.filled(kept, u8(7)) + List.filled(original.size - kept, u8(0))

  file.release(edit pool)
  if pool.timeline.find("before") is some(id) {
    expect original.read(pool) == List.filled(original.size, u8(7))
    pool.delete_snapshot(id)
  }

  expect pool.used_blocks() == 0 and is_all_else_free(pool, [])
}

test "a file that's restored from nothing has as many blocks as the original, and shares none" {
  var pool = Pool.new(1000, is_checked: true), original = File {}
  bytes = List.filled_by(85 * block_size - 7, at => u8(at % 251))
  original.write(edit pool, 0, bytes)
  expect original.count_blocks(pool) == 86

  var duplicate = File {}
  duplicate.restore(edit pool, original)
  expect pool.used_blocks() == 2 * 86

  // This reuses the original's memory.
  original.release(edit pool)
  var other = File {}
  other.write(edit pool, 0, List.filled(bytes.size, u8(7)))
  expect duplicate.read(pool) == bytes

  for file in [duplicate, other] { file.release(edit pool) }
  expect pool.used_blocks() == 0 and is_all_else_free(pool, [])
}
