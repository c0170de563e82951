// Times a year of hourly snapshots over 250,000 small files and one of 1 GiB, and then some
// histories that are hard on dead lists. It needs about 5 GiB of memory.

import random
import snapfs { FileSystem, block_size }

const small_files = 250_000
const large_blocks = 1 << 18
const hours = 365 * 24
const writes_per_hour = 20

fn time<E>(label: Str, count: Int, action: fn(Int) fails E) fails E {
  start = Clock.monotonic()
  for index in 0..count { action(index) }
  nanoseconds = (Clock.monotonic() - start).micros() * 1000 / count
  Console.print("{label.pad_end(56)} {nanoseconds.with_commas().pad_start(13)} ns")
}

fn a_year_of_snapshots() {
  var fs = FileSystem.new(1 << 22), rng = random.new(1), buffer = [u8(0); block_size]
  paths = List.filled_by(small_files, number => "/{number % 500}/file-{number}")
  chunk = rng.bytes(1 << 20)
  for folder in 0..500 { fs.make_folder("/{folder}") }
  fs.write("/large", "")

  time("create a small file", small_files, number => fs.write(paths[number], chunk[..100]))
  time("append 1 MiB", large_blocks / 256, at => fs.write_at("/large", at << 20, chunk))
  time("read a small file", 1_000_000, _ => { _ = fs.live().read(paths[rng.below(small_files)]) })
  time("read a block of the large file", 1_000_000, _ => {
    _ = fs.live().read_at("/large", rng.below(large_blocks) * block_size, edit buffer)
  })

  time("overwrite a block of the large file", 1_000_000, _ => {
    fs.write_at("/large", rng.below(large_blocks) * block_size, buffer)
  })

  time("take a snapshot, and make {writes_per_hour} scattered writes", hours, hour => {
    fs.take_snapshot("{hour}")
    for _ in 0..writes_per_hour / 2 {
      fs.write_at(paths[rng.below(small_files)], 50, "changed")
      fs.write_at("/large", rng.below(large_blocks) * block_size, buffer)
    }
  })

  time("remove a small file", small_files, number => fs.remove(paths[number]))
  time("remove the large file", 1, _ => fs.remove("/large"))
  time("roll back those removals", 1, _ => fs.roll_back("{hours - 1}"))

  var names = fs.snapshots(), predicted = 0
  rng.shuffle(edit names)
  time("predict a deletion", hours, at => { predicted += fs.blocks_freed_by_deleting(names[at]) })
  used = fs.used_blocks()
  time("delete a snapshot, in random order", hours, at => { fs.delete_snapshot(names[at]) })
  Console.print("  {used} blocks became {fs.used_blocks()}, and {predicted} were in one snapshot")
}

// Each block has its own birth time, and they all end up on the newest snapshot's dead list.
fn a_long_dead_list(order: Str, arrange: fn(edit List<Text>)) {
  var fs = FileSystem.new(1 << 22)
  fs.write("/log", "")
  for number in 0..200_000 {
    fs.write_at("/log", number * block_size, "line")
    fs.take_snapshot("{number}")
  }

  fs.remove("/log")
  var names = fs.snapshots()
  arrange(edit names)
  time("delete one of 200,000 snapshots, {order}", names.size, at => {
    fs.delete_snapshot(names[at])
  })

  if fs.used_blocks() != 0 { panic("some blocks were never freed") }
}

fn main() {
  a_year_of_snapshots()
  a_long_dead_list("oldest first", _ => {})
  a_long_dead_list("newest first", names => names.reverse())
  var rng = random.new(2)
  a_long_dead_list("in random order", names => rng.shuffle(edit names))

  var fs = FileSystem.new(0)
  time("take one of 1,000,000 snapshots", 1_000_000, number => fs.take_snapshot("{number}"))
}
