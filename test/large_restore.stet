// Restores files with huge gaps, and one that's too large for a whole read, and checks the time and
// the memory that it takes. It needs a little over 2 GiB.

import snapfs { FileSystem, block_size }
import ./support/usage { cpu_time, peak_memory }

const mib = 1 << 20

// This is room for the program itself.
const overhead = 32 * mib

// Restores /a from s where there's no file, and then over that copy, which has every block
// compared. Returns the best time of a few for each.
fn time_restore(edit fs: FileSystem) -> (Duration, Duration) {
  used = fs.used_blocks()
  var copying = 1h, comparing = 1h
  for _ in 0..5 {
    fs.remove("/a")
    start = cpu_time()
    fs.restore("s", "/a")
    middle = cpu_time()
    fs.restore("s", "/a")
    copying = min(copying, middle - start)
    comparing = min(comparing, cpu_time() - middle)
  }

  if fs.used_blocks() != 2 * used { panic("{used} blocks became {fs.used_blocks()}") }
  Console.print("  {used} blocks took {copying} to copy, and {comparing} to compare")
  (copying, comparing)
}

fn the_largest_file() {
  Console.print("A file of 2^62 bytes that's nearly all a gap:")
  var fs = FileSystem.new(100)
  fs.write("/a", "head")
  fs.write_at("/a", (1 << 62) - 4, "tail")
  fs.take_snapshot("s")
  (copying, comparing) = time_restore(edit fs)
  if copying + comparing > 100ms { panic("that took too long") }
  if peak_memory() > overhead { panic("that took {peak_memory()} bytes") }
}

fn time_scattered(count: Int, stride: Int) -> (Duration, Duration) {
  var fs = FileSystem.new(100_000)
  fs.write("/a", "")
  for number in 1..=count { fs.write_at("/a", number * stride - 1, "x") }
  fs.take_snapshot("s")
  time_restore(edit fs)
}

// Both files have about 40,000 blocks. In the second, most are indexes with one child, and trying
// all of their slots would take over 10 times as long as the first. It takes about twice as long,
// both when it's optimized and in the development build that `stet test` makes.
fn scattered_blocks() {
  Console.print("Blocks that are side by side, and then 2^48 bytes apart:")
  dense = time_scattered(40_000, block_size)
  sparse = time_scattered(10_000, 1 << 48)
  if sparse.0 > dense.0 * 7 or sparse.1 > dense.1 * 7 { panic("the gaps made it slow") }
}

fn a_file_with_no_gaps() {
  Console.print("A file of 1,025 MiB with no gaps:")
  var fs = FileSystem.new(1 << 20), chunk = List.filled(mib, u8(0))
  fs.write("/a", "")
  for number in 0..1025 {
    fs.write_at("/a", number * mib, List.filled(mib, u8(number % 251)))
  }

  fs.take_snapshot("s")

  // The copy takes as much memory as the original did, and nothing else is held on the way.
  before = peak_memory()
  _ = time_restore(edit fs)
  if peak_memory() > 2 * before + overhead { panic("that took {peak_memory()} bytes") }

  for number in 0..1025 {
    count = fs.live().read_at("/a", number * mib, edit chunk)
    if count != mib or chunk.any(byte => byte != u8(number % 251)) { panic("it read back wrong") }
  }
}

fn main() {
  the_largest_file()
  scattered_blocks()
  a_file_with_no_gaps()
}
