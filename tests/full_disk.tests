// What a full disk refuses, and what it still allows.

import random
import snapfs { FileSystem, block_size, checked_file_system }
import ./support/helpers { filled_pieces, names_in, text_at }
import ./support/histories { apply, problem_of, run_history }
import ./support/model { Step }
import ./support/one_file { random_step }

test "a full disk refuses a larger file, and still takes one of the same size" {
  var fs = FileSystem.new(10)

  // It also takes a block of block numbers, and a page of names.
  fs.write("/big", filled_pieces(8, 1))
  expect fs.free_blocks() == 0

  expect fs.write("/big", filled_pieces(9, 2)) fails :disk_full
  expect fs.write("/other", "x") fails :disk_full
  expect fs.live().read("/big") == filled_pieces(8, 1) and names_in(fs.live(), "/") == ["big"]

  fs.write("/big", filled_pieces(8, 3))
  expect fs.live().read("/big") == filled_pieces(8, 3)
  fs.remove("/big")
  expect fs.free_blocks() == 10
}

test "a disk with no blocks is empty and stays so" {
  var fs = FileSystem.new(0)
  expect fs.make_folder("/a") fails :disk_full
  expect fs.live().list("/").is_empty()
}

test "a rename asks for enough room to split its page of names" {
  (capacity, fits) = each((2, false), (3, true))
  (a, b, c, d) = ("a".repeat(1023), "b".repeat(1023), "c".repeat(1023), "d".repeat(1023))
  var fs = FileSystem.new(capacity)
  for name in [a, b, c] { fs.write(name, "") }
  expect fs.used_blocks() == 1

  if fits {
    fs.rename(a, d)
    expect names_in(fs.live(), "/") == [b, c, d]
  } else {
    expect fs.rename(a, d) fails :disk_full
    expect names_in(fs.live(), "/") == [a, b, c]
  }
}

test "on a full disk, a snapshot has to go before a file that it holds can" {
  var fs = FileSystem.new(2)
  fs.write("/a", "hello")
  fs.take_snapshot("full")
  expect fs.remove("/a") fails :disk_full
  expect text_at(fs.live(), "/a") == "hello"

  expect fs.delete_snapshot("full") == 0
  fs.remove("/a")
  expect fs.free_blocks() == 2 and fs.used_blocks() == 0
}

test "a full disk lets a change use the blocks that it frees" {
  var fs = FileSystem.new(12)
  fs.write("/log", "old lines")
  fs.take_snapshot("short")
  fs.write_at("/log", block_size, filled_pieces(8, 1))
  expect fs.free_blocks() == 0

  fs.resize("/log", 3)  // This has to copy the first block, which the snapshot holds.
  expect text_at(fs.live(), "/log") == "old"
    and text_at(fs.snapshot("short"), "/log") == "old lines"
}

test "a change that doesn't fit leaves no trace" (seed: u32) {
  refused = run_history(seed, each(5, 30), 200, _ => {})
  expect not refused.any(step => step is :take_snapshot(_) | :delete_snapshot(_) | :roll_back(_, _))
  expect not refused.any(step => step is :pin(_) | :unpin(_) | :delete_group(_))
}

fn used_after(steps: [Step]) -> Int {
  var fs = FileSystem.new(1000)
  for step in steps { apply(edit fs, step) }
  fs.used_blocks()
}

test "a change to a file is refused only if what it leaves doesn't fit" (seed: u32) {
  var rng = random.new(seed), done: List<Step> = [:write("/a", [])]
  capacity = rng.between(2, 30)
  var fs = checked_file_system(capacity)
  apply(edit fs, done[0])
  for _ in 0..60 {
    step = random_step(edit rng)
    problem = problem_of(() => apply(edit fs, step))
    if problem is none { done.push(step) }
    if problem is some(:disk_full) { expect used_after(done + [step]) > capacity }
  }

  expect fs.used_blocks() == used_after(done)
}
