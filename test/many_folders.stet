// Fills a disk of 39 MiB with folders, uses each one, and checks the memory that it takes. Don't
// start it by `stet run`, whose own memory would count towards the peak.

import snapfs { FileSystem }
import unix

fn peak_memory() -> Int {
  :ok(_, _, peak) = Process.resource_usage() else panic("the system reports a process's memory")
  peak
}

fn fill_with_folders(outer: Str) {
  var fs = FileSystem.new(10_000), count = 0
  fs.make_folder(outer)
  while fs.free_blocks() > 10 {
    fs.make_folder("{outer}/{count}")
    fs.write("{outer}/{count}/f", "")
    fs.remove("{outer}/{count}/f")
    count += 1
  }

  Console.print("{count} folders under a name of {outer.size} bytes: {peak_memory() >> 20} MiB")
  if not 680_000 < count < 686_000 { panic("that isn't about 683,000 folders") }
  if peak_memory() > 100 << 20 { panic("that took {peak_memory()} bytes") }
}

fn main() {
  for size in [10, 1000] { fill_with_folders("n".repeat(size)) }
}
