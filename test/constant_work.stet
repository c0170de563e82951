// Fails if taking a snapshot gets slower with more files, snapshots or dead blocks. A walk of any
// of those would be hundreds of times slower here, so the limit leaves room for a noisy machine.

import snapfs { FileSystem }

const large_count = 50_000
const max_ratio = 20

// Returns the median time to take 100 snapshots.
fn usual_time(edit fs: FileSystem) -> Duration {
  names = List.filled_by(100, number => "timed {number}")
  var times = List<Duration>()
  for _ in 0..51 {
    start = Clock.monotonic()
    for name in names { fs.take_snapshot(name) }
    times.push(Clock.monotonic() - start)
    for name in names { fs.delete_snapshot(name) }
  }

  times.sorted()[times.size / 2]
}

fn with_history(count: Int) -> FileSystem {
  var fs = FileSystem.new(1 << 22)
  for number in 0..count {
    fs.write("/{number}", "x")
    fs.take_snapshot("{number}")
  }

  fs
}

fn main() -> u8 {
  var small = with_history(1), large = with_history(large_count)
  (quick, slow) = (usual_time(edit small), usual_time(edit large))
  Console.print("100 snapshots took {quick} with one file, and {slow} with {large_count}")
  if slow <= quick * max_ratio { 0 } else { 1 }
}
