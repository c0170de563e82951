// Groups, pins and plans.

import snapfs { Capacity, FileSystem, View, checked_file_system }

const all_four: List<Text> = ["s1", "s2", "s3", "s4"]

fn text_of_a(view: View) -> Text { view.read("/a").utf8_lossy() }

// Only s2 and s3 hold /big, and s3 and s4 share a version of /a.
fn four_snapshots(capacity: Capacity = 20) -> FileSystem {
  var fs = checked_file_system(capacity)
  fs.write("/a", "one")
  fs.take_snapshot("s1")
  fs.write("/big", List.filled(12_288, u8(1)))
  fs.take_snapshot("s2")
  fs.write("/a", "two")
  fs.take_snapshot("s3")
  fs.remove("/big")
  fs.take_snapshot("s4")
  fs.write("/a", "three")
  expect fs.used_blocks() == 12 and all_four.all(name => fs.blocks_freed_by_deleting(name) == 1)
  fs
}

test "a pinned snapshot can't be deleted or rolled past until it's unpinned once" {
  var fs = four_snapshots()
  for _ in 0..2 { fs.pin_snapshot("s3") }
  expect fs.delete_snapshot("s3") fails :snapshot_pinned
  expect fs.blocks_freed_by_deleting("s3") == 1
  expect fs.roll_back("s2") fails :newer_snapshots
  expect fs.roll_back(each("s1", "s2"), delete_newer: true) fails :snapshot_pinned
  expect fs.snapshots() == all_four and text_of_a(fs.live()) == "three"

  fs.roll_back("s3", delete_newer: true)
  expect fs.snapshots() == ["s1", "s2", "s3"] and fs.pinned_snapshots() == ["s3"]
  expect fs.used_blocks() == 9

  fs.unpin_snapshot("s3")
  expect fs.delete_snapshot("s3") == 0
  fs.take_snapshot("s3")
  expect fs.pinned_snapshots().is_empty()
}

test "pins are listed from oldest to newest, and need a snapshot but no block" {
  var fs = four_snapshots(12)
  fs.delete_snapshot("s1")
  fs.write("/b", "x")
  fs.take_snapshot("s1")
  expect fs.free_blocks() == 0

  for name in ["s4", "s1", "s2"] { fs.pin_snapshot(name) }
  fs.unpin_snapshot("s3")
  expect fs.pin_snapshot("nope") fails :no_such_snapshot
  expect fs.unpin_snapshot("nope") fails :no_such_snapshot
  expect fs.pinned_snapshots() == ["s2", "s4", "s1"]
}
