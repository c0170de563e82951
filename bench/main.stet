// Times a year of hourly snapshots over 250,000 small files and one of 1 GiB, and then some
// histories that are hard on dead lists, and some odd loads. It needs about 2 GiB of memory.

import random
import snapfs { FileSystem, block_size }

const small_files = 250_000
const large_blocks = 1 << 18
const hours = 365 * 24
const writes_per_hour = 20

fn time<E>(label: Str, count: Int, action: fn(Int) fails E) fails E {
  start = Clock.monotonic()
  for index in 0..count { action(index) }
  nanoseconds = (Clock.monotonic() - start).micros() * 1000 / count
  Console.print("{label.pad_end(56)} {nanoseconds.with_commas().pad_start(13)} ns")
}

fn a_year_of_snapshots() {
  var fs = FileSystem.new(1 << 22), rng = random.new(1), buffer = [u8(0); block_size]
  paths = List.filled_by(small_files, number => "/{number % 500}/file-{number}")
  chunk = rng.bytes(1 << 20)
  for folder in 0..500 { fs.make_folder("/{folder}") }
  fs.write("/large", "")

  time("create a small file", small_files, number => fs.write(paths[number], chunk[..100]))
  time("append 1 MiB", large_blocks / 256, at => fs.write_at("/large", at << 20, chunk))
  time("read a small file", 1_000_000, _ => { _ = fs.live().read(paths[rng.below(small_files)]) })
  time("read a block of the large file", 1_000_000, _ => {
    _ = fs.live().read_at("/large", rng.below(large_blocks) * block_size, edit buffer)
  })

  time("overwrite a block of the large file", 1_000_000, _ => {
    fs.write_at("/large", rng.below(large_blocks) * block_size, buffer)
  })

  time("take a snapshot, and make {writes_per_hour} scattered writes", hours, hour => {
    fs.take_snapshot("{hour}")
    for _ in 0..writes_per_hour / 2 {
      fs.write_at(paths[rng.below(small_files)], 50, "changed")
      fs.write_at("/large", rng.below(large_blocks) * block_size, buffer)
    }
  })

  time("remove a small file", small_files, number => fs.remove(paths[number]))
  time("remove the large file", 1, _ => fs.remove("/large"))
  time("roll back those removals", 1, _ => fs.roll_back("{hours - 1}"))

  var names = fs.snapshots(), predicted = 0
  rng.shuffle(edit names)
  time("predict a deletion", hours, at => { predicted += fs.blocks_freed_by_deleting(names[at]) })
  used = fs.used_blocks()
  time("delete a snapshot, in random order", hours, at => { fs.delete_snapshot(names[at]) })
  Console.print("  {used} blocks became {fs.used_blocks()}, and {predicted} were in one snapshot")
}

// Each block has its own birth time, and they all end up on the newest snapshot's dead list.
fn a_long_dead_list(order: Str, arrange: fn(edit List<Text>)) {
  var fs = FileSystem.new(1 << 22)
  fs.write("/log", "")
  for number in 0..200_000 {
    fs.write_at("/log", number * block_size, "line")
    fs.take_snapshot("{number}")
  }

  fs.remove("/log")
  var names = fs.snapshots()
  arrange(edit names)
  time("delete one of 200,000 snapshots, {order}", names.size, at => {
    fs.delete_snapshot(names[at])
  })

  if fs.used_blocks() != 0 { panic("some blocks were never freed") }
}

// Each of these misses a shortcut that bench/home.stet relies on.
fn odd_loads() {
  time("make a disk, and write, snapshot and read a file", 100_000, _ => {
    var tiny = FileSystem.new(10)
    tiny.make_folder("/a")
    tiny.write("/a/b", "hello")
    tiny.take_snapshot("s")
    _ = tiny.snapshot("s").read("/a/b")
  })

  var fs = FileSystem.new(1 << 22), rng = random.new(3), deep = ""
  alike = List.filled_by(200_000, number => "/a long start that all the names share {number}")
  time("create names that all start alike", alike.size, number => fs.write(alike[number], ""))
  time("stat one of them", 1_000_000, _ => { _ = fs.live().stat(alike[rng.below(alike.size)]) })
  time("list all 200,000", 20, _ => { _ = fs.live().list("/") })
  time("grow 5,000 files in turn, by 10 bytes", 2_000_000, number => {
    fs.write_at(alike[number % 5000], number / 5000 * 10, "0123456789")
  })

  time("write a byte far into a gap", 100_000, _ => fs.write_at(alike[0], rng.below(1 << 40), "x"))
  time("make one of 1,000 nested folders", 1000, _ => {
    deep.add("/ab")
    fs.make_folder(deep)
  })

  fs.make_folder("/0")
  fs.make_folder("/0/inner")
  time("move a folder, and write under it", 200_000, number => {
    fs.rename("/{number}", "/{number + 1}")
    fs.write("/{number + 1}/inner/file", "x")
  })

  time("make a folder with one file", 200_000, number => {
    fs.make_folder("/ab/{number}")
    fs.write("/ab/{number}/file", "")
  })

  fs.take_snapshot("s")
  time("change a file, and roll back", 100_000, number => {
    fs.write("/ab/{number}/file", "x")
    fs.roll_back("s")
  })
}

// The average hides the calls in which a table grows.
fn the_slowest_snapshot() {
  var fs = FileSystem.new(0), slowest = 0us
  for number in 0..1_000_000 {
    start = Clock.monotonic()
    fs.take_snapshot("{number}")
    slowest = max(slowest, Clock.monotonic() - start)
  }

  Console.print("  the slowest of another 1,000,000 took {slowest}")
}

fn main() {
  a_year_of_snapshots()
  a_long_dead_list("oldest first", _ => {})
  a_long_dead_list("newest first", names => names.reverse())
  var rng = random.new(2)
  a_long_dead_list("in random order", names => rng.shuffle(edit names))

  odd_loads()

  var fs = FileSystem.new(0)
  time("take one of 1,000,000 snapshots", 1_000_000, number => fs.take_snapshot("{number}"))
  the_slowest_snapshot()
}
