// A gap takes no space, however it came about.

import random
import snapfs { Item, checked_file_system }
import ./support/helpers { sample, text_at }
import ./support/histories { apply, problem_of }
import ./support/model { Model }
import ./support/one_file { blocks_in_live_file, positions_in, random_history }

test "the largest file fits on a small disk if it's mostly a gap" {
  var fs = sample(), buffer = [u8(9); 3]
  fs.write_at("/todo", (1 << 62) - 1, "z")
  expect fs.live().stat("/todo") == Item.file(1 << 62)
  expect fs.live().read_at("/todo", (1 << 62) - 2, edit buffer) == 2 and buffer == [0, 'z', 9]
  expect fs.live().read("/todo", max_size: 1 << 20) fails :too_large

  fs.resize("/todo", 4)
  expect fs.live().read("/todo", max_size: 4).size == 4
  expect text_at(fs.live(), "/todo") == "shop" and fs.used_blocks() == sample().used_blocks()
}

test "writing far out and cutting it off again leaves no block behind" {
  (start, blocks) = each(("", 1), ("head", 4))
  var fs = checked_file_system(100), buffer = [u8(1); 4]
  fs.write("/a", start)
  for round in 1..=1000 {
    fs.write_at("/a", (round << 22) + 8192, "x")
    fs.resize("/a", (round << 22) + 4096)
    expect fs.used_blocks() == blocks
  }

  expect fs.live().read_at("/a", 0, edit buffer) == 4
  expect buffer[..] == start.pad_end(4, '\u{0}')
}

test "a cut that leaves only a gap needs no room for an index" {
  var fs = checked_file_system(4)
  fs.write("/a", "")
  fs.write_at("/a", 8192, "x")
  fs.take_snapshot("s1")
  expect fs.used_blocks() == 3

  fs.resize("/a", 5000)
  expect fs.used_blocks() == 4 and fs.live().read("/a") == List.filled(5000, u8(0))
  expect fs.snapshot("s1").read("/a") == concat([List.filled(8192, u8(0)), "x"])

  expect fs.blocks_freed_by_deleting("s1") == 3 and fs.delete_snapshot("s1") == 3
  expect fs.used_blocks() == 1
}

test "a piece keeps its block until a cut takes off all of it" {
  var fs = checked_file_system(100)
  fs.write("/a", "")
  fs.write_at("/a", 5000, "x")
  expect fs.used_blocks() == 3

  fs.resize("/a", 4500)
  expect fs.live().read("/a") == List.filled(4500, u8(0)) and fs.used_blocks() == 3

  fs.resize("/a", 4096)
  expect fs.used_blocks() == 1
}

test "whatever was done to a file, it has just its written pieces and the indexes above them" (
  seed: u32,
) {
  var rng = random.new(seed), fs = checked_file_system(1000), model = Model {}
  for step in random_history(edit rng) {
    expect problem_of(() => apply(edit fs, step)) == problem_of(() => model.apply(step))
    expect blocks_in_live_file(fs) == positions_in(model.live.file("/a")).size
  }
}
