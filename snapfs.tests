import ./tests/support/audit { audit, audit_cache }
import ./tests/support/moving_folders { shuffle_folders }
import ./tests/support/helpers { filled_pieces, names_in, sample, text_at }
import ./tests/support/histories { run_history }

fn audit_all(fs: FileSystem) {
  audit(fs.pool, fs.names.root)
  audit_cache(fs.pool, fs.names.root, fs.cache)
}

test "files and folders are listed in order, and read back" {
  var fs = sample()
  fs.write("/Zoë", "")
  fs.write("/todo", "cook")

  expect fs.live().list("/") == [
    Entry { name: "Zoë", item: :file(0) },
    Entry { name: "docs", item: :folder },
    Entry { name: "todo", item: :file(4) },
  ]

  expect text_at(fs.live(), "/todo") == "cook"
  expect text_at(fs.live(), each("/docs/plan", "docs/plan", "//docs//plan/")) == "first draft"
}

test "stat says what's there, or that nothing is" {
  fs = sample()
  expect fs.live().stat("") == Item.folder and fs.live().stat("/todo") == Item.file(4)
  expect fs.live().stat(each("/nothing", "/nothing/below", "/todo/below")) is none
  expect fs.live().stat("/docs/..") fails :invalid_name
}

test "a call on the wrong kind of thing says why it was refused" {
  var fs = sample()
  expect fs.live().read("/nothing") fails :not_found
  expect fs.live().read(each("/", "/docs")) fails :is_a_folder
  expect fs.live().list("/todo") fails :not_a_folder
  expect fs.write("/nothing/file", "x") fails :not_found
  expect fs.write("/todo/file", "x") fails :not_a_folder
  expect fs.write(each("/", "/docs"), "x") fails :is_a_folder
  expect fs.write_at(each("/", "/docs"), 0, "x") fails :is_a_folder
  expect fs.resize(each("/", "/docs"), 0) fails :is_a_folder
  expect fs.make_folder(each("/", "/docs", "/todo")) fails :already_exists
  expect fs.make_folder(each(".", "/docs/..")) fails :invalid_name
  expect fs.remove("/nothing") fails :not_found
  expect fs.remove("/docs") fails :folder_not_empty
  expect fs.remove("/") fails :is_root
}

test "the first problem along a path decides the answer" {
  var fs = FileSystem.new(100)
  fs.make_folder("/d")
  fs.write("/a", "one")

  expect fs.live().read("/nope/../a") fails :not_found
  expect fs.live().read("/a/../a") fails :not_a_folder
  expect fs.live().read("/d/../a") fails :invalid_name
  expect fs.live().stat(each("/nope/../a", "/a/../a")) is none
  expect fs.live().stat("/d/../a") fails :invalid_name
}

test "names are told apart and ordered by their bytes" {
  var fs = FileSystem.new(100)
  names: List<Text> = ["\u{e9}", "e\u{301}", "a", "A", "..."]
  for name in names { fs.write(name, "") }
  expect names_in(fs.live(), "/") == names.reversed()
}

test "a name can have 1,023 bytes" {
  var fs = sample()
  fs.write("n".repeat(1023), "x")
  expect text_at(fs.live(), "n".repeat(1023)) == "x"
  expect fs.write("n".repeat(1024), "x") fails :name_too_long
}

test "long names take less than a block each, even in an order that keeps splitting one page" {
  // Each name sorts just after the previous round's shorter one.
  var fs = FileSystem.new(1 << 20), stem = "", written = List<Text>()
  for round in 0..45 {
    shorter = 2 * round + 2
    for step in 0..5 * round + 7 {
      name = "{stem}{999 - step}".pad_end(if step == shorter { 975 } else { 1023 }, '!')
      fs.write(name, "")
      written.push(name)
    }

    stem.add("{999 - shorter}")
  }

  expect names_in(fs.live(), "/") == written.sorted()
  expect fs.used_blocks() < written.size
}

test "removing everything frees every block" {
  var fs = sample()
  for path in ["/docs/plan", "/docs", "/todo"] { fs.remove(path) }
  expect names_in(fs.live(), "/").is_empty() and fs.used_blocks() == 0
}

test "a full disk refuses a larger file, and still takes one of the same size" {
  var fs = FileSystem.new(10)

  // It also takes a block of block numbers, and a page of names.
  fs.write("/big", filled_pieces(8, 1))
  expect fs.free_blocks() == 0

  expect fs.write("/big", filled_pieces(9, 2)) fails :disk_full
  expect fs.write("/other", "x") fails :disk_full
  expect fs.live().read("/big") == filled_pieces(8, 1) and names_in(fs.live(), "/") == ["big"]

  fs.write("/big", filled_pieces(8, 3))
  expect fs.live().read("/big") == filled_pieces(8, 3)
  fs.remove("/big")
  expect fs.free_blocks() == 10
}

test "a disk with no blocks is empty and stays so" {
  var fs = FileSystem.new(0)
  expect fs.make_folder("/a") fails :disk_full
  expect fs.live().list("/").is_empty()
}

test "a rename asks for enough room to split its page of names" {
  (capacity, fits) = each((2, false), (3, true))
  (a, b, c, d) = ("a".repeat(1023), "b".repeat(1023), "c".repeat(1023), "d".repeat(1023))
  var fs = FileSystem.new(capacity)
  for name in [a, b, c] { fs.write(name, "") }
  expect fs.used_blocks() == 1

  if fits {
    fs.rename(a, d)
    expect names_in(fs.live(), "/") == [b, c, d]
  } else {
    expect fs.rename(a, d) fails :disk_full
    expect names_in(fs.live(), "/") == [a, b, c]
  }
}

test "part of a file is written and read" {
  var fs = sample(), buffer = [u8('-'); 8]
  fs.write_at("/docs/plan", 0, "final")
  fs.write_at("/docs/plan", 12, "!")
  expect fs.live().read("/docs/plan") == concat(["final draft", [0], "!"])

  expect fs.live().read_at("/docs/plan", 6, edit buffer) == 7
  expect buffer[..] == concat(["draft", [0], "!-"])
  expect fs.live().read_at("/docs/plan", each(13, 1 << 62), edit buffer) == 0
}

test "a file is cut short and lengthened" {
  var fs = sample()
  fs.resize("/todo", 2)
  fs.resize("/todo", 3)
  fs.write_at("/todo", 99, "")
  expect fs.live().read("/todo") == ['s', 'h', 0]
}

test "the largest file fits on a small disk if it's mostly a hole" {
  var fs = sample(), buffer = [u8(9); 3]
  fs.write_at("/todo", (1 << 62) - 1, "z")
  expect fs.live().stat("/todo") == Item.file(1 << 62)
  expect fs.live().read_at("/todo", (1 << 62) - 2, edit buffer) == 2 and buffer == [0, 'z', 9]
  expect fs.live().read("/todo", max_size: 1 << 20) fails :too_large

  fs.resize("/todo", 4)
  expect fs.live().read("/todo", max_size: 4).size == 4
  expect text_at(fs.live(), "/todo") == "shop" and fs.used_blocks() == sample().used_blocks()
}

// Returns a disk of 10 blocks on which /a is "hello", and then a hole.
fn with_sparse_file(size: Int) -> FileSystem {
  var fs = FileSystem.new(10)
  fs.write("/a", "hello")
  fs.resize("/a", size)
  fs
}

test "reading all of a huge sparse file is refused, and the file is still there" {
  size = each(1 << 47, 1 << 48)
  fs = with_sparse_file(size)
  expect fs.used_blocks() == 6
  expect fs.live().read("/a") fails :too_large

  var buffer = [u8(0); 5]
  expect fs.live().stat("/a") == Item.file(size) and fs.used_blocks() == 6
  expect fs.live().read_at("/a", 0, edit buffer) == 5 and buffer[..] == "hello"
}

test "a file that's a byte over 1 GiB is refused, and so it is with that max_size" {
  fs = with_sparse_file((1 << 30) + 1)
  expect fs.live().read("/a") fails :too_large
  expect fs.live().read("/a", max_size: 1 << 30) fails :too_large
}

test "a whole read goes by the file's size in the version that's read" {
  var fs = with_sparse_file(5)
  fs.take_snapshot("small")
  fs.resize("/a", 1 << 47)
  fs.take_snapshot("huge")
  expect text_at(fs.snapshot("small"), "/a") == "hello"
  expect fs.snapshot("huge").read("/a") fails :too_large
  expect fs.live().read("/a") fails :too_large

  fs.resize("/a", 5)
  expect text_at(fs.live(), "/a") == "hello"
  expect fs.snapshot("huge").read("/a") fails :too_large
}

test "max_size replaces the default, as far as 2^48 bytes" {
  var fs = with_sparse_file(5)
  expect fs.live().read("/a", max_size: 5) == "hello".bytes
  expect fs.live().read("/a", max_size: each(4, 0, -1, Int.min_value())) fails :too_large

  fs.resize("/a", (1 << 48) + 1)
  expect fs.live().read("/a", max_size: 1 << 62) fails :too_large
}

test "reading all of a file that no list could hold is refused" {
  var fs = sample()
  fs.resize("/todo", each((1 << 48) + 1, 1 << 62))
  expect fs.live().read("/todo") fails :too_large
  expect fs.live().read("/todo", max_size: Int.max_value()) fails :too_large
}

test "a read that's shared among cores puts every piece in its place" {
  var fs = FileSystem.new(100), expected = List.filled((9 << 20) + 5, u8(0))
  fs.write("/big", "")
  for at in [0, (2 << 20) - 2, (4 << 20) + 1, 9 << 20] {
    fs.write_at("/big", at, "hello")
    expected[at..at + 5].copy_from("hello")
  }

  expect fs.live().read("/big") == expected
  var buffer = List.filled(expected.size, u8(1))
  expect fs.live().read_at("/big", 3, edit buffer) == expected.size - 3
  expect buffer == concat([expected[3..], [1, 1, 1]])
}

test "an offset or a size that's out of range is refused" {
  var fs = sample(), buffer = [u8(0); 1]
  bad = each(Int.min_value(), -1, (1 << 62) + 1, Int.max_value())
  expect fs.write_at("/todo", bad, "x") fails :out_of_range
  expect fs.write_at("/todo", 1 << 62, "x") fails :out_of_range
  expect fs.resize("/todo", bad) fails :out_of_range
  expect fs.live().read_at("/todo", bad, edit buffer) fails :out_of_range
}

test "a folder is moved with all that's in it" {
  var fs = sample()
  fs.make_folder("/docs2")
  fs.rename("/docs", "/docs2/old")
  expect names_in(fs.live(), "/") == ["docs2", "todo"]
  expect text_at(fs.live(), "/docs2/old/plan") == "first draft"
}

test "a file that's replaced by a rename is freed" {
  var fs = sample()
  used = fs.used_blocks()
  fs.rename("/todo", "todo/")
  expect fs.used_blocks() == used

  fs.rename("/todo", "/docs/plan")
  expect text_at(fs.live(), "/docs/plan") == "shop" and fs.live().stat("/todo") is none
  expect fs.used_blocks() == used - 1
}

test "a rename can't lose a folder" {
  var fs = sample()
  fs.make_folder("/docs/inner")
  expect fs.rename("/docs", each("/docs/x", "docs//inner/x")) fails :into_itself
  expect fs.rename("docs//inner/", "//docs/inner//x/") fails :into_itself
  expect fs.rename(each("/todo", "/docs/inner"), "/docs") fails :already_exists
  expect fs.rename("/docs", "/todo") fails :already_exists
  expect fs.rename("/", "/x") fails :is_root
  expect fs.rename("/docs", "/") fails :is_root
  expect fs.rename("/nothing", "/x") fails :not_found
}

test "a snapshot costs nothing, and keeps its names and bytes" {
  var fs = sample()
  used = fs.used_blocks()
  fs.take_snapshot("monday")
  expect fs.used_blocks() == used

  fs.write_at("/docs/plan", 0, "final")
  fs.rename("/docs", "/papers")
  fs.remove("/todo")

  monday = fs.snapshot("monday")
  expect names_in(monday, "/") == ["docs", "todo"] and names_in(fs.live(), "/") == ["papers"]
  expect text_at(monday, "/docs/plan") == "first draft" and text_at(monday, "/todo") == "shop"
  expect text_at(fs.live(), "/papers/plan") == "final draft"
}

test "changing one byte of a large file copies only the blocks that lead to it" {
  var fs = FileSystem.new(100)
  fs.write("/big", filled_pieces(50, 1))
  fs.take_snapshot("before")
  used = fs.used_blocks()
  fs.write_at("/big", 70_000, "x")
  fs.write_at("/big", 70_001, "y")

  expect fs.used_blocks() == used + 3 and fs.blocks_freed_by_deleting("before") == 3
  expect fs.delete_snapshot("before") == 3 and fs.used_blocks() == used
}

test "a cut copies the piece that it falls in, even if it only takes off zeros" {
  var fs = FileSystem.new(100)
  fs.write("/a", "one")
  fs.resize("/a", 10)
  fs.take_snapshot("s1")
  expect fs.used_blocks() == 2

  fs.resize("/a", 5)
  expect fs.live().read("/a") == concat(["one", [0, 0]])
  expect fs.used_blocks() == 4 and fs.blocks_freed_by_deleting("s1") == 2
}

test "a snapshot's name is its own until it's deleted" {
  var fs = sample()
  for name in ["b", "a", "c"] { fs.take_snapshot(name) }
  expect fs.take_snapshot("a") fails :snapshot_exists

  fs.delete_snapshot("a")
  expect fs.snapshot("a") fails :no_such_snapshot
  expect fs.blocks_freed_by_deleting("a") fails :no_such_snapshot
  expect fs.delete_snapshot("a") fails :no_such_snapshot

  fs.take_snapshot("a")
  expect fs.snapshots() == ["b", "c", "a"]
}

test "a snapshot's name can be any text" {
  var fs = FileSystem.new(100)
  fs.write("/a", "one")
  names: List<Text> = ["", "a/../b", "n".repeat(2000)]
  for name in names { fs.take_snapshot(name) }

  expect fs.snapshots() == names
  for name in names { expect text_at(fs.snapshot(name), "/a") == "one" }
  expect fs.take_snapshot("") fails :snapshot_exists
  expect fs.delete_group(names) == 0
}

test "on a full disk, a snapshot has to go before a file that it holds can" {
  var fs = FileSystem.new(2)
  fs.write("/a", "hello")
  fs.take_snapshot("full")
  expect fs.remove("/a") fails :disk_full
  expect text_at(fs.live(), "/a") == "hello"

  expect fs.delete_snapshot("full") == 0
  fs.remove("/a")
  expect fs.free_blocks() == 2 and fs.used_blocks() == 0
}

test "a rollback restores the files, and frees all that was written since" {
  var fs = sample()
  used = fs.used_blocks()
  fs.take_snapshot("good")
  for _ in 0..2 {
    fs.write("/docs/junk", filled_pieces(20, 1))
    fs.remove("/todo")
    fs.roll_back("good")

    expect names_in(fs.live(), "/docs") == ["plan"] and text_at(fs.live(), "/todo") == "shop"
    expect fs.used_blocks() == used and fs.snapshots() == ["good"]
  }

  // The blocks that had died are live again, so they outlast the snapshot.
  expect fs.delete_snapshot("good") == 0
}

test "a rollback only deletes newer snapshots if it's told to" {
  var fs = sample()
  for name in ["a", "b", "c", "d"] {
    fs.write("/todo", name)
    fs.take_snapshot(name)
  }

  expect fs.roll_back("b") fails :newer_snapshots
  expect fs.roll_back("z", delete_newer: true) fails :no_such_snapshot
  expect fs.snapshots() == ["a", "b", "c", "d"] and text_at(fs.live(), "/todo") == "d"

  fs.roll_back("b", delete_newer: true)
  expect fs.snapshots() == ["a", "b"] and text_at(fs.live(), "/todo") == "b"
  expect text_at(fs.snapshot("a"), "/todo") == "a"
}

test "a path follows its folder through moves, removals and rollbacks" {
  var fs = sample()
  fs.make_folder("/docs/inner")
  fs.write("/docs/inner/note", "first")
  fs.take_snapshot("first")

  fs.rename("/docs", "/moved")
  expect fs.live().read("/docs/inner/note") fails :not_found
  for path in ["/docs", "/docs/inner"] { fs.make_folder(path) }
  fs.write("/docs/inner/note", "second")
  fs.write("/moved/inner/other", "")
  fs.take_snapshot("second")
  expect text_at(fs.snapshot("first"), "/docs/inner/note") == "first"
  expect fs.snapshot("first").list("/moved/inner") fails :not_found

  for path in ["/docs/inner/note", "/docs/inner"] { fs.remove(path) }
  expect fs.write("/docs/inner/note", "third") fails :not_found
  expect text_at(fs.snapshot("second"), "/docs/inner/note") == "second"

  fs.roll_back("first", delete_newer: true)
  expect text_at(fs.live(), "/docs/inner/note") == "first"
  expect fs.write("/moved/inner/other", "") fails :not_found
}

test "a full disk lets a change use the blocks that it frees" {
  var fs = FileSystem.new(12)
  fs.write("/log", "old lines")
  fs.take_snapshot("short")
  fs.write_at("/log", block_size, filled_pieces(8, 1))
  expect fs.free_blocks() == 0

  fs.resize("/log", 3)  // This has to copy the first block, which the snapshot holds.
  expect text_at(fs.live(), "/log") == "old"
    and text_at(fs.snapshot("short"), "/log") == "old lines"
}

test "after every step, the free blocks and the predictions match a walk of every tree" (
  seed: u32,
) {
  _ = run_history(seed, each(25, 150), 200, audit_all)
}

test "however folders are moved, a path leads where it should in every version" (seed: u32) {
  var fs = checked_file_system(1000)
  shuffle_folders(seed, edit fs, now => audit_cache(now.pool, now.names.root, now.cache))
}

test "a folder cache that keeps running out of memory changes no answer" (seed: u32) {
  var fs = checked_file_system(1000)
  fs.cache = FolderCache.new(3000)
  shuffle_folders(seed, edit fs, now => audit_cache(now.pool, now.names.root, now.cache))
}
