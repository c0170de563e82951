// Taking a snapshot, deleting it and rolling back to it.

import snapfs { FileSystem }
import ./support/helpers { filled_pieces, names_in, sample, text_at }
import ./support/histories { run_history }

test "a snapshot costs nothing, and keeps its names and bytes" {
  var fs = sample()
  used = fs.used_blocks()
  fs.take_snapshot("monday")
  expect fs.used_blocks() == used

  fs.write_at("/docs/plan", 0, "final")
  fs.rename("/docs", "/papers")
  fs.remove("/todo")

  monday = fs.snapshot("monday")
  expect names_in(monday, "/") == ["docs", "todo"] and names_in(fs.live(), "/") == ["papers"]
  expect text_at(monday, "/docs/plan") == "first draft" and text_at(monday, "/todo") == "shop"
  expect text_at(fs.live(), "/papers/plan") == "final draft"
}

test "changing one byte of a large file copies only the blocks that lead to it" {
  var fs = FileSystem.new(100)
  fs.write("/big", filled_pieces(50, 1))
  fs.take_snapshot("before")
  used = fs.used_blocks()
  fs.write_at("/big", 70_000, "x")
  fs.write_at("/big", 70_001, "y")

  expect fs.used_blocks() == used + 3 and fs.blocks_freed_by_deleting("before") == 3
  expect fs.delete_snapshot("before") == 3 and fs.used_blocks() == used
}

test "a cut copies the piece that it falls in, even if it only takes off zeros" {
  var fs = FileSystem.new(100)
  fs.write("/a", "one")
  fs.resize("/a", 10)
  fs.take_snapshot("s1")
  expect fs.used_blocks() == 2

  fs.resize("/a", 5)
  expect fs.live().read("/a") == concat(["one", [0, 0]])
  expect fs.used_blocks() == 4 and fs.blocks_freed_by_deleting("s1") == 2
}

test "a snapshot's name is its own until it's deleted" {
  var fs = sample()
  for name in ["b", "a", "c"] { fs.take_snapshot(name) }
  expect fs.take_snapshot("a") fails :snapshot_exists

  fs.delete_snapshot("a")
  expect fs.snapshot("a") fails :no_such_snapshot
  expect fs.blocks_freed_by_deleting("a") fails :no_such_snapshot
  expect fs.delete_snapshot("a") fails :no_such_snapshot

  fs.take_snapshot("a")
  expect fs.snapshots() == ["b", "c", "a"]
}

test "a snapshot's name can be any text" {
  var fs = FileSystem.new(100)
  fs.write("/a", "one")
  names: List<Text> = ["", "a/../b", "n".repeat(2000)]
  for name in names { fs.take_snapshot(name) }

  expect fs.snapshots() == names
  for name in names { expect text_at(fs.snapshot(name), "/a") == "one" }
  expect fs.take_snapshot("") fails :snapshot_exists
  expect fs.delete_group(names) == 0
}

test "a rollback restores the files, and frees all that was written since" {
  var fs = sample()
  used = fs.used_blocks()
  fs.take_snapshot("good")
  for _ in 0..2 {
    fs.write("/docs/junk", filled_pieces(20, 1))
    fs.remove("/todo")
    fs.roll_back("good")

    expect names_in(fs.live(), "/docs") == ["plan"] and text_at(fs.live(), "/todo") == "shop"
    expect fs.used_blocks() == used and fs.snapshots() == ["good"]
  }

  // The blocks that had died are live again, so they outlast the snapshot.
  expect fs.delete_snapshot("good") == 0
}

test "a rollback only deletes newer snapshots if it's told to" {
  var fs = sample()
  for name in ["a", "b", "c", "d"] {
    fs.write("/todo", name)
    fs.take_snapshot(name)
  }

  expect fs.roll_back("b") fails :newer_snapshots
  expect fs.roll_back("z", delete_newer: true) fails :no_such_snapshot
  expect fs.snapshots() == ["a", "b", "c", "d"] and text_at(fs.live(), "/todo") == "d"

  fs.roll_back("b", delete_newer: true)
  expect fs.snapshots() == ["a", "b"] and text_at(fs.live(), "/todo") == "b"
  expect text_at(fs.snapshot("a"), "/todo") == "a"
}

test "the files and the snapshots agree with whole copies" (seed: u32) {
  expect run_history(seed, 100_000, 300, _ => {}).is_empty()
}
