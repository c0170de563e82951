// A morning of hourly snapshots: a file is lost and found, space is won back, and a bad edit is
// undone.

import snapfs { FileSystem, block_size }

fn print_snapshots(fs: FileSystem) {
  Console.print("{fs.used_blocks()} blocks are in use.")
  for name in fs.snapshots() {
    files = fs.snapshot(name).list("/").map(entry => entry.name).join(", ")
    freed = fs.blocks_freed_by_deleting(name)
    Console.print(
      "  {name} has {files}. Deleting it would free {freed.with_noun("block", "blocks")}."
    )
  }
}

fn print_essay(fs: FileSystem, when: Str) {
  Console.print("{when}, the essay says: {fs.live().read("/essay").utf8_lossy()}")
}

fn main() {
  var fs = FileSystem.new(1000)
  fs.write("/essay", "It was a dark night.")
  fs.write("/video", List.filled(500 * block_size, u8(7)))
  fs.take_snapshot("09:00")

  fs.write("/essay", "It was a dark and stormy night.")
  fs.take_snapshot("10:00")

  fs.remove("/video")
  fs.take_snapshot("11:00")
  print_snapshots(fs)

  // Two snapshots share the video, so it's only freed with the second of them.
  Console.print("Deleting 09:00 freed {fs.delete_snapshot("09:00")} blocks.")
  print_snapshots(fs)
  Console.print(
    "The video is still in 10:00, with {fs.snapshot("10:00").read("/video").size} bytes."
  )
  Console.print("Deleting 10:00 freed {fs.delete_snapshot("10:00")} blocks.")

  fs.write_at("/essay", 9, "meow")
  print_essay(fs, "After the cat's visit")
  fs.roll_back("11:00")
  print_essay(fs, "After a rollback")
}
