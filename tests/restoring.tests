// Bringing back one file from a snapshot.

import random
import snapfs { Capacity, FileSystem, Item, View, checked_file_system }
import ./support/helpers { names_in, text_at }
import ./support/histories { apply, problem_of }
import ./support/model { File, Model }
import ./support/one_file {
  blocks_in_live_file, piece_of, positions_in, random_history, room_to_restore,
}

fn four_bytes_at(view: View, path: Str, offset: Int) -> List<u8> {
  var buffer = List.filled(4, u8(1))
  buffer.truncate(view.read_at(path, offset, edit buffer))
  buffer
}

fn three_blocks() -> List<u8> { List.filled_by(12_288, at => u8(at % 251)) }

// It takes 4 blocks: a page and a block of data each for s1 and the live tree.
fn one_then_two(capacity: Capacity) -> FileSystem {
  var fs = checked_file_system(capacity)
  fs.write("/a", "one")
  fs.take_snapshot("s1")
  fs.write("/a", "two")
  fs
}

test "one file comes back from an older snapshot, and the rest of the work stays" {
  var fs = checked_file_system(100)
  fs.write("/a", "one")
  fs.write("/b", "x")
  fs.take_snapshot("s1")
  fs.write("/a", "two")
  fs.write("/b", "y")
  fs.take_snapshot("s2")
  fs.write("/a", List.filled(20_000, u8(1)))

  fs.restore("s1", "/a")
  expect text_at(fs.live(), "/a") == "one" and fs.live().stat("/a") == Item.file(3)
  expect text_at(fs.live(), "/b") == "y"
  expect fs.snapshots() == ["s1", "s2"] and fs.used_blocks() == 8
}

test "a removed file comes back from a pinned snapshot, once its folder is there" {
  var fs = checked_file_system(100)
  fs.make_folder("/d")
  fs.write("/d/f", three_blocks())
  fs.take_snapshot("s1")
  fs.pin_snapshot("s1")
  fs.remove("/d/f")
  fs.remove("/d")
  expect fs.restore("s1", "/d/f") fails :not_found

  fs.write("/d", "a file")
  expect fs.restore("s1", "/d/f") fails :not_a_folder

  fs.remove("/d")
  fs.make_folder("/d")
  fs.restore("s1", "/d/f")
  expect fs.live().read("/d/f") == three_blocks() and fs.pinned_snapshots() == ["s1"]
}

test "a restore is refused for the first problem that applies" {
  var fs = checked_file_system(100)
  fs.write("/a", "one")
  fs.make_folder("/d")
  fs.take_snapshot("s1")
  fs.write("/new", "x")
  fs.remove("/a")
  fs.make_folder("/a")

  expect fs.restore("nope", "/../x") fails :no_such_snapshot
  expect fs.restore("s1", "/new") fails :not_found
  expect fs.restore("s1", "/a/x") fails :not_a_folder
  expect fs.restore("s1", "/..") fails :invalid_name
  expect fs.restore("s1", "n".repeat(1024)) fails :name_too_long
  for path in ["/d", "/", "/a"] { expect fs.restore("s1", path) fails :is_a_folder }
  expect text_at(fs.live(), "/new") == "x"
}

test "a problem with the live path comes before a full disk" {
  var fs = one_then_two(4)
  fs.remove("/a")
  fs.make_folder("/a")
  fs.write("/b", "x")
  expect fs.free_blocks() == 0
  expect fs.restore("s1", "/a") fails :is_a_folder
}

test "an empty file replaces a live one, and is created if there's none" {
  var fs = checked_file_system(100)
  fs.write("/e", "")
  fs.take_snapshot("s1")
  if each(true, false) { fs.write("/e", "later") } else { fs.remove("/e") }

  fs.restore("s1", "/e")
  expect fs.live().stat("/e") == Item.file(0)
}

test "gaps stay gaps, in a file of any size" {
  (size, blocks) = each((1 << 40, 8), (1 << 62, 12))
  var fs = checked_file_system(100)
  fs.write("/img", "head")
  fs.write_at("/img", size - 4, "tail")
  fs.take_snapshot("s1")
  expect fs.used_blocks() == blocks

  fs.remove("/img")
  fs.restore("s1", "/img")
  expect fs.live().stat("/img") == Item.file(size) and fs.used_blocks() == 2 * blocks
  expect four_bytes_at(fs.live(), "/img", 0) == "head".bytes
  expect four_bytes_at(fs.live(), "/img", size - 4) == "tail".bytes
  expect four_bytes_at(fs.live(), "/img", size / 2) == [0, 0, 0, 0]
}

test "a file that differs only in its size is restored" {
  var fs = checked_file_system(100)
  fs.write("/a", each("", "one"))
  fs.resize("/a", 10)
  fs.take_snapshot("s1")
  fs.resize("/a", 20)

  fs.restore("s1", "/a")
  expect fs.live().read("/a") == fs.snapshot("s1").read("/a")
}

test "an untouched file needs no block" {
  var fs = checked_file_system(5)
  fs.write("/a", three_blocks())
  fs.take_snapshot("s1")
  expect fs.free_blocks() == 0

  fs.restore("s1", "/a")
  expect fs.used_blocks() == 5 and fs.live().read("/a") == three_blocks()
}

test "a file stays untouched through moves, other changes and newer snapshots" {
  var fs = checked_file_system(100)
  fs.write("/a", three_blocks())
  fs.take_snapshot("s1")
  fs.rename("/a", "/b")
  fs.write("/other", "x")
  fs.take_snapshot("s2")
  fs.rename("/b", "/a")
  fs.take_snapshot("s3")
  used = fs.used_blocks()

  fs.restore("s1", "/a")
  expect fs.used_blocks() == used
}

test "the blocks that replacing the live file frees count as room" {
  var fs = one_then_two(4)
  expect fs.free_blocks() == 0

  fs.restore("s1", "/a")
  expect text_at(fs.live(), "/a") == "one"
}

test "a restore that doesn't fit changes nothing" {
  var fs = one_then_two(each(4, 5))
  fs.take_snapshot("s2")

  expect fs.restore("s1", "/a") fails :disk_full
  expect text_at(fs.live(), "/a") == "two" and fs.used_blocks() == 4
}

test "a restored file outlives its snapshot, and changing it changes no snapshot" {
  var fs = one_then_two(6)
  fs.take_snapshot("s2")
  fs.restore("s1", "/a")
  fs.write_at("/a", 0, "O")
  expect text_at(fs.snapshot("s1"), "/a") == "one" and text_at(fs.snapshot("s2"), "/a") == "two"

  expect fs.blocks_freed_by_deleting_group(["s1", "s2"]) == 4 and fs.delete_group(["s1", "s2"]) == 4
  fs.write("/b", three_blocks())
  expect text_at(fs.live(), "/a") == "One"
}

test "a file that's restored after a rename shares nothing with the renamed one" {
  var fs = checked_file_system(100)
  fs.write("/a", "one")
  fs.take_snapshot("s1")
  fs.rename("/a", "/b")
  fs.restore("s1", "/a")
  expect text_at(fs.live(), "/a") == "one" and text_at(fs.live(), "/b") == "one"
  expect fs.used_blocks() == 4

  fs.write("/b", "two")
  expect text_at(fs.live(), "/a") == "one" and fs.used_blocks() == 5

  fs.roll_back("s1")
  expect names_in(fs.live(), "/") == ["a"] and fs.used_blocks() == 2
}

test "a restore that splits a page of names asks for the room that a write would" {
  (capacity, fits) = each((3, false), (4, true))
  names = ["a", "b", "c", "d"].map(letter => letter.repeat(1023))
  var fs = checked_file_system(capacity)
  fs.write(names[0], "")
  fs.take_snapshot("s1")
  fs.rename(names[0], names[1])
  for name in names[2..] { fs.write(name, "") }

  if fits {
    fs.restore("s1", names[0])
    expect names_in(fs.live(), "/") == names and fs.free_blocks() == 0
  } else {
    expect fs.write(names[0], "") fails :disk_full and fs.restore("s1", names[0]) fails :disk_full
  }
}

// Returns a disk on which one byte of a 40 MiB file has changed since s1.
fn one_byte_changed(capacity: Capacity) -> FileSystem {
  var fs = FileSystem.new(capacity)
  fs.write("/a", three_blocks().repeat(3414)[..40 << 20])
  fs.take_snapshot("s1")
  fs.write_at("/a", 5, "x")
  fs
}

test "undoing a change of one byte takes room for one piece" {
  var fs = one_byte_changed(15_000)
  fs.take_snapshot("s2")
  expect fs.used_blocks() == 10_256

  fs.restore("s1", "/a")
  expect fs.used_blocks() == 10_260
  expect fs.live().read("/a") == fs.snapshot("s1").read("/a")
  expect four_bytes_at(fs.live(), "/a", 4) == [4, 5, 6, 7]
  expect four_bytes_at(fs.snapshot("s2"), "/a", 4) == [4, 'x', 6, 7]
}

test "restoring a file again doesn't store it again" {
  var fs = one_byte_changed(100_000)
  for name in ["s2", "s3", "s4"] {
    fs.restore("s1", "/a")
    fs.take_snapshot(name)
    expect fs.used_blocks() == 10_256
  }
}

test "a file that was rewritten with the same bytes needs no block" {
  var fs = checked_file_system(4)
  for name in ["s1", "s2"] {
    fs.write("/a", "one")
    fs.take_snapshot(name)
  }

  expect fs.free_blocks() == 0
  fs.restore("s1", "/a")
  expect text_at(fs.live(), "/a") == "one" and fs.used_blocks() == 4
}

test "pieces are compared whatever the two files' sizes" {
  var fs = checked_file_system(100), start = [u8(0); 8192]
  fs.write("/a", three_blocks()[..8192])
  fs.take_snapshot("s1")
  fs.write_at("/a", 1 << 40, "x")
  fs.take_snapshot("s2")
  expect fs.used_blocks() == 10

  fs.restore("s1", "/a")
  expect fs.live().read("/a") == three_blocks()[..8192] and fs.used_blocks() == 11

  fs.restore("s2", "/a")
  expect fs.live().stat("/a") == Item.file((1 << 40) + 1) and fs.used_blocks() == 16
  expect fs.live().read_at("/a", 0, edit start) == 8192 and start[..] == three_blocks()[..8192]
  expect four_bytes_at(fs.live(), "/a", (1 << 40) - 1) == [0, 'x']
}

test "zeros that were written become the snapshot's gap again" {
  var fs = checked_file_system(100)
  fs.write("/a", "head")
  fs.resize("/a", 1 << 20)
  fs.take_snapshot("s1")
  fs.write_at("/a", 4096, List.filled(8192, u8(0)))
  fs.take_snapshot("s2")

  fs.restore("s1", "/a")
  fs.delete_group(["s1", "s2"])
  expect fs.used_blocks() == 3
}

test "a full disk lets a restore use what it frees, wherever in the file that is" {
  (saved_at, live_at) = each((0, 8192), (8192, 0), (1 << 22, 2 << 22), (0, 1 << 40), (1 << 40, 0))
  var fs = checked_file_system(12)
  fs.write("/a", "")
  fs.write_at("/a", saved_at, "saved")
  fs.resize("/a", 1 << 41)
  fs.take_snapshot("s1")
  fs.resize("/a", 0)
  fs.write_at("/a", live_at, "live")
  fs.resize("/a", 1 << 41)
  for name in ["/b", "/c"] { fs.write(name, "x") }
  expect fs.free_blocks() == 0

  fs.restore("s1", "/a")
  expect four_bytes_at(fs.live(), "/a", saved_at) == "save".bytes
  expect four_bytes_at(fs.live(), "/a", live_at) == [0, 0, 0, 0] and fs.free_blocks() == 0
}

test "a piece that ends sooner is kept only if the rest of the other is zeros" {
  (live, blocks) = each(("one\u{0}\u{0}", 1), ("one\u{0}!", 2), ("on", 2))
  var fs = checked_file_system(100)
  fs.write("/a", "one")
  fs.take_snapshot("s1")
  fs.write("/a", live)
  fs.take_snapshot("s2")

  fs.restore("s1", "/a")
  expect text_at(fs.live(), "/a") == "one" and fs.used_blocks() == 4 + blocks

  fs.resize("/a", 6)
  expect text_at(fs.live(), "/a") == "one\u{0}\u{0}\u{0}"
}

fn expect_same_file(view: View, file: File) {
  expect view.stat("/a") == Item.file(file.size)
  for number in file.pieces {
    var buffer = List.filled(4096, u8(0))
    _ = view.read_at("/a", number * 4096, edit buffer)
    expect piece_of(file, number) == buffer
  }
}

test "a restore gives exactly the snapshot's file, and takes room only for what differs" (
  seed: u32,
) {
  var rng = random.new(seed), fs = checked_file_system(1000), model = Model {}
  for step in random_history(edit rng) {
    is_all_held = step is :restore(_, _) and rng.chance(0.5)
    if is_all_held { fs.take_snapshot("just before") }
    (used, before) = (fs.used_blocks(), model.live)
    expect problem_of(() => apply(edit fs, step)) == problem_of(() => model.apply(step))
    if step is not :restore(_, _) { continue }

    restored = model.live.file("/a")
    expect_same_file(fs.live(), restored)
    expect blocks_in_live_file(fs) == positions_in(restored).size

    (taken, room) = (fs.used_blocks() - used, room_to_restore(before.file("/a"), restored))
    expect if is_all_held { taken == room } else { taken <= room }
    if is_all_held {
      expect_same_file(fs.snapshot("just before"), before.file("/a"))
      fs.delete_snapshot("just before")
    }
  }
}
