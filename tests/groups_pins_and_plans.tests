// Pricing and deleting groups of snapshots, pinning them, and planning which to delete.

import random
import snapfs { Capacity, FileSystem, checked_file_system }
import ./support/helpers { text_at }

const all_four: List<Text> = ["s1", "s2", "s3", "s4"]

// Only s2 and s3 hold /big, and s3 and s4 share a version of /a.
fn four_snapshots(capacity: Capacity = 20) -> FileSystem {
  var fs = checked_file_system(capacity)
  fs.write("/a", "one")
  fs.take_snapshot("s1")
  fs.write("/big", List.filled(12_288, u8(1)))
  fs.take_snapshot("s2")
  fs.write("/a", "two")
  fs.take_snapshot("s3")
  fs.remove("/big")
  fs.take_snapshot("s4")
  fs.write("/a", "three")
  expect fs.used_blocks() == 12 and all_four.all(name => fs.blocks_freed_by_deleting(name) == 1)
  fs
}

test "a group's price includes the blocks that only its members share" {
  fs = four_snapshots()
  expect fs.blocks_freed_by_deleting_group(["s2", "s3"]) == 6
  expect fs.blocks_freed_by_deleting_group(["s3", "s2", "s3"]) == 6
  expect fs.blocks_freed_by_deleting_group(["s1", "s2"]) == 3
  expect fs.blocks_freed_by_deleting_group(["s1", "s3"]) == 2
  expect fs.blocks_freed_by_deleting_group(["s1", "s3", "s4"]) == 4
  expect fs.blocks_freed_by_deleting_group(all_four) == 10
  expect fs.blocks_freed_by_deleting_group([]) == 0
  expect fs.blocks_freed_by_deleting_group(["s2", "nope"]) fails :no_such_snapshot
  expect fs.used_blocks() == 12
}

test "a group is deleted whole or not at all" {
  var fs = four_snapshots()
  expect fs.delete_group(["s2", "nope"]) fails :no_such_snapshot
  expect fs.delete_group([]) == 0 and fs.snapshots() == all_four

  expect fs.delete_group(["s3", "s2", "s3"]) == 6
  expect fs.snapshots() == ["s1", "s4"] and fs.used_blocks() == 6
  expect fs.blocks_freed_by_deleting("s1") == 2 and fs.blocks_freed_by_deleting("s4") == 2
  expect text_at(fs.snapshot("s1"), "/a") == "one" and text_at(fs.snapshot("s4"), "/a") == "two"
  expect text_at(fs.live(), "/a") == "three"
}

test "a removed file that 24 snapshots hold is in their price together, and in none alone" {
  var fs = FileSystem.new(3000)
  fs.write("/video", List.filled(10 << 20, u8(1)))
  for hour in 0..24 { fs.take_snapshot("{hour}") }
  fs.remove("/video")

  names = fs.snapshots()
  expect names.all(name => fs.blocks_freed_by_deleting_group([name]) == 0)
  expect fs.blocks_freed_by_deleting_group(names) == 2565 and fs.delete_group(names) == 2565
}

// Returns a long history, in which files last for a few snapshots or for many. Some snapshots have
// been deleted, so the rest have inherited dead lists, and ids aren't in the order of time.
fn long_history(seed: u32) -> FileSystem {
  var fs = FileSystem.new(1000), rng = random.new(seed)
  for number in 0..40 {
    for _ in 0..rng.below(3) {
      fs.write("/{rng.below(rng.between(1, 12))}", List.filled(rng.below(9000), u8(1)))
    }

    fs.take_snapshot("{number}")
    if rng.chance(0.5) {
      fs.delete_snapshot(fs.snapshots()[rng.below(fs.snapshots().size)])
    }
  }

  fs
}

test "a group's price comes back, whether it's deleted at once or one by one in any order" (
  seed: u32,
) {
  var at_once = long_history(seed), one_by_one = long_history(seed), rng = random.new(seed)
  share = each(0.5, 0.9)
  var group = at_once.snapshots().filter(_ => rng.chance(share))
  rng.shuffle(edit group)
  price = at_once.blocks_freed_by_deleting_group(group)
  free = at_once.free_blocks()

  expect at_once.delete_group(group) == price
  for name in group { one_by_one.delete_snapshot(name) }
  expect at_once.free_blocks() == free + price and one_by_one.free_blocks() == free + price
  expect at_once.snapshots() == one_by_one.snapshots()
}

test "a pinned snapshot can't be deleted or rolled past until it's unpinned once" {
  var fs = four_snapshots()
  for _ in 0..2 { fs.pin_snapshot("s3") }
  expect fs.delete_snapshot("s3") fails :snapshot_pinned
  expect fs.blocks_freed_by_deleting("s3") == 1
  expect fs.delete_group(["s2", "s3"]) fails :snapshot_pinned
  expect fs.blocks_freed_by_deleting_group(["s2", "s3"]) == 6
  expect fs.delete_group(["s3", "nope"]) fails :no_such_snapshot
  expect fs.roll_back("s2") fails :newer_snapshots
  expect fs.roll_back(each("s1", "s2"), delete_newer: true) fails :snapshot_pinned
  expect fs.snapshots() == all_four and text_at(fs.live(), "/a") == "three"

  fs.roll_back("s3", delete_newer: true)
  expect fs.snapshots() == ["s1", "s2", "s3"] and fs.pinned_snapshots() == ["s3"]
  expect fs.used_blocks() == 9

  fs.unpin_snapshot("s3")
  expect fs.delete_snapshot("s3") == 0
  fs.take_snapshot("s3")
  expect fs.pinned_snapshots().is_empty()
}

test "pins are listed from oldest to newest, and need a snapshot but no block" {
  var fs = four_snapshots(12)
  fs.delete_snapshot("s1")
  fs.write("/b", "x")
  fs.take_snapshot("s1")
  expect fs.free_blocks() == 0

  for name in ["s4", "s1", "s2"] { fs.pin_snapshot(name) }
  fs.unpin_snapshot("s3")
  expect fs.pin_snapshot("nope") fails :no_such_snapshot
  expect fs.unpin_snapshot("nope") fails :no_such_snapshot
  expect fs.pinned_snapshots() == ["s2", "s4", "s1"]
}

test "a plan takes the oldest snapshots, and spares those that it doesn't need" {
  fs = four_snapshots()
  expect fs.free_blocks() == 8
  expect fs.plan_for_free_blocks(each(Int.min_value(), -1, 0, 8)).is_empty()
  expect fs.plan_for_free_blocks(9) == ["s1"]
  expect fs.plan_for_free_blocks(10) == ["s1", "s2"]
  expect fs.plan_for_free_blocks(14) == ["s2", "s3"]
  expect fs.plan_for_free_blocks(15) == ["s1", "s2", "s3"]
  expect fs.plan_for_free_blocks(18) == all_four
  expect fs.plan_for_free_blocks(each(19, Int.max_value())) fails :disk_full
  expect fs.snapshots() == all_four
}

test "a plan goes round a pinned snapshot" {
  var fs = four_snapshots()
  fs.pin_snapshot("s2")
  expect fs.plan_for_free_blocks(10) == ["s1", "s3"]
  expect fs.plan_for_free_blocks(11) == ["s3", "s4"]
  expect fs.plan_for_free_blocks(12) == ["s1", "s3", "s4"]
  expect fs.plan_for_free_blocks(13) fails :disk_full
}

test "a plan gets me out of a full disk" {
  var fs = four_snapshots(12)
  bytes = List.filled(8192, u8(2))
  expect fs.write("/b", bytes) fails :disk_full

  fs.pin_snapshot("s1")
  plan = fs.plan_for_free_blocks(6)
  expect plan == ["s2", "s3"] and fs.delete_group(plan) == 6
  fs.write("/b", bytes)
  expect fs.free_blocks() == 3
}

test "a pin keeps a plan from deleting the snapshot that I mean to restore from" {
  var fs = checked_file_system(6)
  for (name, text) in [("s1", "one"), ("s2", "two"), ("s3", "six")] {
    fs.write("/a", text)
    fs.take_snapshot(name)
  }

  expect fs.restore("s1", "/a") fails :disk_full
  expect fs.plan_for_free_blocks(2) == ["s1"]

  fs.pin_snapshot("s1")
  plan = fs.plan_for_free_blocks(2)
  expect plan == ["s2"] and fs.delete_group(plan) == 2

  fs.restore("s1", "/a")
  expect text_at(fs.live(), "/a") == "one" and fs.used_blocks() == 6
}

test "if either of two snapshots could be spared, the newer one is" {
  var fs = FileSystem.new(20)
  fs.write("/a", "one")
  fs.take_snapshot("t1")
  fs.write("/a", "two")
  fs.take_snapshot("t2")
  fs.write("/a", List.filled(12_288, u8(1)))
  fs.take_snapshot("t3")
  fs.write("/a", "four")

  expect fs.snapshots().map(name => fs.blocks_freed_by_deleting(name)) == [2, 2, 5]
  expect fs.free_blocks() == 9 and fs.plan_for_free_blocks(16) == ["t1", "t3"]
}

// Finds out by really deleting them, from a new copy of a long history.
fn free_without(seed: u32, names: [Text]) -> Int {
  var fs = long_history(seed)
  for name in names { fs.delete_snapshot(name) }
  fs.free_blocks()
}

test "a plan is what its steps give with real deletions, and has no snapshot to spare" (seed: u32) {
  var fs = long_history(seed), rng = random.new(seed)
  for name in fs.snapshots() {
    if rng.chance(0.1) { fs.pin_snapshot(name) }
  }

  unpinned = fs.snapshots().filter(name => not fs.pinned_snapshots().has(name))
  most = free_without(seed, unpinned)
  expect fs.plan_for_free_blocks(most + 1) fails :disk_full

  wanted = rng.between(fs.free_blocks(), most)
  var expected = List<Text>()
  while free_without(seed, expected) < wanted { expected.push(unpinned[expected.size]) }
  for name in expected.reversed() {
    others = expected.filter(other => other != name)
    if free_without(seed, others) >= wanted { expected = others }
  }

  plan = fs.plan_for_free_blocks(wanted)
  expect plan == expected
  expect plan.all(spared => free_without(seed, plan.filter(name => name != spared)) < wanted)
  fs.delete_group(plan)
  expect fs.free_blocks() >= wanted
}
