// What a name can be, where a path leads, and moving files and folders.

import snapfs { FileSystem }
import ./support/helpers { names_in, sample, text_at }

test "the first problem along a path decides the answer" {
  var fs = FileSystem.new(100)
  fs.make_folder("/d")
  fs.write("/a", "one")

  expect fs.live().read("/nope/../a") fails :not_found
  expect fs.live().read("/a/../a") fails :not_a_folder
  expect fs.live().read("/d/../a") fails :invalid_name
  expect fs.live().stat(each("/nope/../a", "/a/../a")) is none
  expect fs.live().stat("/d/../a") fails :invalid_name
}

test "names are told apart and ordered by their bytes" {
  var fs = FileSystem.new(100)
  names: List<Text> = ["\u{e9}", "e\u{301}", "a", "A", "..."]
  for name in names { fs.write(name, "") }
  expect names_in(fs.live(), "/") == names.reversed()
}

test "a name can have 1,023 bytes" {
  var fs = sample()
  fs.write("n".repeat(1023), "x")
  expect text_at(fs.live(), "n".repeat(1023)) == "x"
  expect fs.write("n".repeat(1024), "x") fails :name_too_long
}

test "long names take less than a block each, even in an order that keeps splitting one page" {
  // Each name sorts just after the previous round's shorter one.
  var fs = FileSystem.new(1 << 20), stem = "", written = List<Text>()
  for round in 0..45 {
    shorter = 2 * round + 2
    for step in 0..5 * round + 7 {
      name = "{stem}{999 - step}".pad_end(if step == shorter { 975 } else { 1023 }, '!')
      fs.write(name, "")
      written.push(name)
    }

    stem.add("{999 - shorter}")
  }

  expect names_in(fs.live(), "/") == written.sorted()
  expect fs.used_blocks() < written.size
}

test "a folder is moved with all that's in it" {
  var fs = sample()
  fs.make_folder("/docs2")
  fs.rename("/docs", "/docs2/old")
  expect names_in(fs.live(), "/") == ["docs2", "todo"]
  expect text_at(fs.live(), "/docs2/old/plan") == "first draft"
}

test "a file that's replaced by a rename is freed" {
  var fs = sample()
  used = fs.used_blocks()
  fs.rename("/todo", "todo/")
  expect fs.used_blocks() == used

  fs.rename("/todo", "/docs/plan")
  expect text_at(fs.live(), "/docs/plan") == "shop" and fs.live().stat("/todo") is none
  expect fs.used_blocks() == used - 1
}

test "a rename can't lose a folder" {
  var fs = sample()
  fs.make_folder("/docs/inner")
  expect fs.rename("/docs", each("/docs/x", "docs//inner/x")) fails :into_itself
  expect fs.rename("docs//inner/", "//docs/inner//x/") fails :into_itself
  expect fs.rename(each("/todo", "/docs/inner"), "/docs") fails :already_exists
  expect fs.rename("/docs", "/todo") fails :already_exists
  expect fs.rename("/", "/x") fails :is_root
  expect fs.rename("/docs", "/") fails :is_root
  expect fs.rename("/nothing", "/x") fails :not_found
}

test "a path follows its folder through moves, removals and rollbacks" {
  var fs = sample()
  fs.make_folder("/docs/inner")
  fs.write("/docs/inner/note", "first")
  fs.take_snapshot("first")

  fs.rename("/docs", "/moved")
  expect fs.live().read("/docs/inner/note") fails :not_found
  for path in ["/docs", "/docs/inner"] { fs.make_folder(path) }
  fs.write("/docs/inner/note", "second")
  fs.write("/moved/inner/other", "")
  fs.take_snapshot("second")
  expect text_at(fs.snapshot("first"), "/docs/inner/note") == "first"
  expect fs.snapshot("first").list("/moved/inner") fails :not_found

  for path in ["/docs/inner/note", "/docs/inner"] { fs.remove(path) }
  expect fs.write("/docs/inner/note", "third") fails :not_found
  expect text_at(fs.snapshot("second"), "/docs/inner/note") == "second"

  fs.roll_back("first", delete_newer: true)
  expect text_at(fs.live(), "/docs/inner/note") == "first"
  expect fs.write("/moved/inner/other", "") fails :not_found
}
