// Writing, reading and removing the live files.

import snapfs { Entry, FileSystem, Item }
import ./support/helpers { names_in, sample, text_at }

test "files and folders are listed in order, and read back" {
  var fs = sample()
  fs.write("/Zoë", "")
  fs.write("/todo", "cook")

  expect fs.live().list("/") == [
    Entry { name: "Zoë", item: :file(0) },
    Entry { name: "docs", item: :folder },
    Entry { name: "todo", item: :file(4) },
  ]

  expect text_at(fs.live(), "/todo") == "cook"
  expect text_at(fs.live(), each("/docs/plan", "docs/plan", "//docs//plan/")) == "first draft"
}

test "stat says what's there, or that nothing is" {
  fs = sample()
  expect fs.live().stat("") == Item.folder and fs.live().stat("/todo") == Item.file(4)
  expect fs.live().stat(each("/nothing", "/nothing/below", "/todo/below")) is none
  expect fs.live().stat("/docs/..") fails :invalid_name
}

test "a call on the wrong kind of thing says why it was refused" {
  var fs = sample()
  expect fs.live().read("/nothing") fails :not_found
  expect fs.live().read(each("/", "/docs")) fails :is_a_folder
  expect fs.live().list("/todo") fails :not_a_folder
  expect fs.write("/nothing/file", "x") fails :not_found
  expect fs.write("/todo/file", "x") fails :not_a_folder
  expect fs.write(each("/", "/docs"), "x") fails :is_a_folder
  expect fs.write_at(each("/", "/docs"), 0, "x") fails :is_a_folder
  expect fs.resize(each("/", "/docs"), 0) fails :is_a_folder
  expect fs.make_folder(each("/", "/docs", "/todo")) fails :already_exists
  expect fs.make_folder(each(".", "/docs/..")) fails :invalid_name
  expect fs.remove("/nothing") fails :not_found
  expect fs.remove("/docs") fails :folder_not_empty
  expect fs.remove("/") fails :is_root
}

test "removing everything frees every block" {
  var fs = sample()
  for path in ["/docs/plan", "/docs", "/todo"] { fs.remove(path) }
  expect names_in(fs.live(), "/").is_empty() and fs.used_blocks() == 0
}

test "part of a file is written and read" {
  var fs = sample(), buffer = [u8('-'); 8]
  fs.write_at("/docs/plan", 0, "final")
  fs.write_at("/docs/plan", 12, "!")
  expect fs.live().read("/docs/plan") == concat(["final draft", [0], "!"])

  expect fs.live().read_at("/docs/plan", 6, edit buffer) == 7
  expect buffer[..] == concat(["draft", [0], "!-"])
  expect fs.live().read_at("/docs/plan", each(13, 1 << 62), edit buffer) == 0
}

test "a file is cut short and lengthened" {
  var fs = sample()
  fs.resize("/todo", 2)
  fs.resize("/todo", 3)
  fs.write_at("/todo", 99, "")
  expect fs.live().read("/todo") == ['s', 'h', 0]
}

test "a read that's shared among cores puts every piece in its place" {
  var fs = FileSystem.new(100), expected = List.filled((9 << 20) + 5, u8(0))
  fs.write("/big", "")
  for at in [0, (2 << 20) - 2, (4 << 20) + 1, 9 << 20] {
    fs.write_at("/big", at, "hello")
    expected[at..at + 5].copy_from("hello")
  }

  expect fs.live().read("/big") == expected
  var buffer = List.filled(expected.size, u8(1))
  expect fs.live().read_at("/big", 3, edit buffer) == expected.size - 3
  expect buffer == concat([expected[3..], [1, 1, 1]])
}

test "an offset or a size that's out of range is refused" {
  var fs = sample(), buffer = [u8(0); 1]
  bad = each(Int.min_value(), -1, (1 << 62) + 1, Int.max_value())
  expect fs.write_at("/todo", bad, "x") fails :out_of_range
  expect fs.write_at("/todo", 1 << 62, "x") fails :out_of_range
  expect fs.resize("/todo", bad) fails :out_of_range
  expect fs.live().read_at("/todo", bad, edit buffer) fails :out_of_range
}
