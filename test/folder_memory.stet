// Checks the memory that folders take.
//
// With no arguments, it fills a disk of 39 MiB with folders, uses each one, and checks the peak.
//
// Given a capacity and a depth, it fills a disk with chains of folders, uses them in many ways, and
// checks how much the using added. A process has only one peak, so test/folder_shapes.sh runs it
// once for each shape.

import snapfs { FileSystem, block_size }
import ./support/usage { peak_memory }

// This many folders are moved together from one chain to the next.
const crowd = 2000

// Makes /top/0/a/a…, /top/1/a/a… and so on, and returns how many. It builds each from the bottom
// up, so that no path through it has been used yet.
fn fill(edit fs: FileSystem, depth: Int) -> Int {
  for path in ["/top", "/crowd"] { fs.make_folder(path) }
  for number in 0..crowd { fs.make_folder("/crowd/{number}") }

  var count = 0
  while fs.free_blocks() > 40 + depth / 70 {
    fs.make_folder("/chain")
    for _ in 1..depth {
      fs.make_folder("/above")
      fs.rename("/chain", "/above/a")
      fs.rename("/above", "/chain")
    }

    fs.rename("/chain", "/top/{count}")
    count += 1
  }

  count
}

fn use_folder(edit fs: FileSystem, path: Str) {
  fs.write("{path}/f", "")
  fs.remove("{path}/f")
}

// Each round's paths are longer, so they can't just reuse the memory of those before.
fn use_with_longer_paths(edit fs: FileSystem, count: Int, below: Str) {
  for size in [1, 30, 100, 200, 400, 600, 800, 1000] {
    top = "n".repeat(size)
    fs.rename("/top", top)
    for number in 0..count { use_folder(edit fs, "{top}/{number}{below}") }
    fs.rename(top, "/top")
  }
}

// Each round uses a batch of folders by paths of one length, and then moves most of them. The rest
// are scattered through the memory that the round took, so it's hard to reuse for longer paths.
fn use_and_keep_a_few(edit fs: FileSystem, count: Int) {
  var end = 0
  for size in [20, 60, 150, 400, 1000] {
    first = end
    end = min(count, first + (fs.used_blocks() + 1024) * 600 / (800 + 2 * size))
    top = "top{"/".repeat(size)}"
    for number in first..end { use_folder(edit fs, "{top}{number}") }
    for number in first..end {
      if number % 4 == 0 { continue }
      fs.rename("/top/{number}", "/top/moved")
      fs.rename("/top/moved", "/top/{number}")
    }
  }
}

fn use_with_other_spellings(edit fs: FileSystem, count: Int, below: Str) {
  for slashes in [1, 900, 2] {
    top = "top{"/".repeat(slashes)}"
    for number in 0..count { use_folder(edit fs, "{top}{number}{below}") }
  }
}

fn move_the_deepest(edit fs: FileSystem, count: Int, below: Str) {
  for number in 0..count {
    path = "/top/{number}{below}"
    fs.rename(path, "{path}-moved")
    fs.rename("{path}-moved", path)
  }
}

// Few folders are in use at once, but each of many has had all of those in it.
fn move_the_crowd(edit fs: FileSystem, count: Int) {
  var home = "/crowd"
  for chain in 0..min(count, 300) {
    for number in 0..crowd {
      fs.rename("{home}/{number}", "/top/{chain}/{number}")
      use_folder(edit fs, "/top/{chain}/{number}")
    }

    home = "/top/{chain}"
  }
}

fn check_chains(capacity: Int, depth: Int) {
  var fs = FileSystem.new(capacity)
  fs.take_snapshot("empty")
  count = fill(edit fs, depth)
  if count == 0 { panic("no chain fits") }
  below = "/a".repeat(depth - 1)

  before = peak_memory()
  use_and_keep_a_few(edit fs, count)
  move_the_crowd(edit fs, count)
  move_the_deepest(edit fs, count, below)
  use_with_longer_paths(edit fs, count, below)
  use_with_other_spellings(edit fs, count, below)
  fs.roll_back("empty")

  (added, allowed) = (peak_memory() - before, capacity * block_size + (4 << 20))
  Console.print("{count} chains of {depth} added {added >> 10} KiB, of {allowed >> 10} allowed")
  if added > allowed { panic("using the folders took too much memory") }
}

fn check_side_by_side(outer: Str) {
  var fs = FileSystem.new(10_000), count = 0
  fs.make_folder(outer)
  while fs.free_blocks() > 10 {
    fs.make_folder("{outer}/{count}")
    use_folder(edit fs, "{outer}/{count}")
    count += 1
  }

  Console.print("{count} folders under a name of {outer.size} bytes: {peak_memory() >> 20} MiB")
  if not 680_000 < count < 686_000 { panic("that isn't about 683,000 folders") }
  if peak_memory() > 100 << 20 { panic("that took {peak_memory()} bytes") }
}

fn main() {
  match Env.args().map(arg => arg.to_int()) {
    [] => for size in [10, 1000] { check_side_by_side("n".repeat(size)) }
    [some(capacity), some(depth)] => check_chains(capacity, depth)
    else => panic("it takes two numbers, or nothing")
  }
}
