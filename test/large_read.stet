// Reads the largest file that the default limit allows, and one that's a byte longer, and checks
// the memory that it takes. It needs a little over 1 GiB.

import snapfs { FileSystem }
import ./support/usage { peak_memory }

const gib = 1 << 30

// This is room for the program itself.
const overhead = 32 << 20

fn is_refused(fs: FileSystem) -> Bool {
  _ = fs.live().read("/a") catch :too_large { return true }
  false
}

fn is_whole(bytes: [u8], size: Int) -> Bool {
  bytes.size == size and bytes.starts_with("hello") and bytes[5..].all(byte => byte == 0)
}

fn main() {
  var fs = FileSystem.new(10)
  fs.write("/a", "hello")
  for size in [gib + 1, 1 << 47, 1 << 48, 1 << 62] {
    fs.resize("/a", size)
    if not is_refused(fs) { panic("a file of {size} bytes was read") }
  }

  if peak_memory() > overhead { panic("the refusals took {peak_memory()} bytes") }

  fs.resize("/a", gib)
  if not is_whole(fs.live().read("/a"), gib) { panic("a file of 1 GiB read back wrong") }
  if peak_memory() > gib + overhead { panic("reading 1 GiB took {peak_memory()} bytes") }

  fs.resize("/a", gib + 1)
  longer = fs.live().read("/a", max_size: gib + 1)
  if not is_whole(longer, gib + 1) { panic("a file over 1 GiB read back wrong") }
}
