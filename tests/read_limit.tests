// The limit on reading a whole file at once.

import snapfs { FileSystem, Item }
import ./support/helpers { sample, text_at }

// Returns a disk of 10 blocks on which /a is "hello", and then a gap.
fn with_sparse_file(size: Int) -> FileSystem {
  var fs = FileSystem.new(10)
  fs.write("/a", "hello")
  fs.resize("/a", size)
  fs
}

test "reading all of a huge sparse file is refused, and the file is still there" {
  size = each(1 << 47, 1 << 48)
  fs = with_sparse_file(size)
  expect fs.used_blocks() == 6
  expect fs.live().read("/a") fails :too_large

  var buffer = [u8(0); 5]
  expect fs.live().stat("/a") == Item.file(size) and fs.used_blocks() == 6
  expect fs.live().read_at("/a", 0, edit buffer) == 5 and buffer[..] == "hello"
}

test "a file that's a byte over 1 GiB is refused, and so it is with that max_size" {
  fs = with_sparse_file((1 << 30) + 1)
  expect fs.live().read("/a") fails :too_large
  expect fs.live().read("/a", max_size: 1 << 30) fails :too_large
}

test "a whole read goes by the file's size in the version that's read" {
  var fs = with_sparse_file(5)
  fs.take_snapshot("small")
  fs.resize("/a", 1 << 47)
  fs.take_snapshot("huge")
  expect text_at(fs.snapshot("small"), "/a") == "hello"
  expect fs.snapshot("huge").read("/a") fails :too_large
  expect fs.live().read("/a") fails :too_large

  fs.resize("/a", 5)
  expect text_at(fs.live(), "/a") == "hello"
  expect fs.snapshot("huge").read("/a") fails :too_large
}

test "max_size replaces the default, as far as 2^48 bytes" {
  var fs = with_sparse_file(5)
  expect fs.live().read("/a", max_size: 5) == "hello".bytes
  expect fs.live().read("/a", max_size: each(4, 0, -1, Int.min_value())) fails :too_large

  fs.resize("/a", (1 << 48) + 1)
  expect fs.live().read("/a", max_size: 1 << 62) fails :too_large
}

test "reading all of a file that no list could hold is refused" {
  var fs = sample()
  fs.resize("/todo", each((1 << 48) + 1, 1 << 62))
  expect fs.live().read("/todo") fails :too_large
  expect fs.live().read("/todo", max_size: Int.max_value()) fails :too_large
}
