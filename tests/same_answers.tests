// Runs random histories on both the package and its plain version, and compares every answer. The
// model in support/model.tests can't do that for space, since it has no blocks.

import random { Rng }
import snapfs { FileSystem, Problem, View, checked_file_system }
import ./support/histories { apply, problem_of, random_offset }
import ./support/model { Step }
import ./plain/plain_fs as plain

// The paths that have been used so far. Many of them no longer lead anywhere.
type Maker { rng: Rng, longest_name: Int, folders: List<Text> = [""], files: List<Text> = ["/a"] }

// Many names start alike, or differ only by zero bytes at the end.
fn Maker.name(edit self) -> Text {
  start = ["", "a", "a\u{0}", "IMG_2026_01_", "é"][@rng.below(5)]
  number = if @rng.chance(0.1) { "a" } else { "{@rng.below(400)}" }
  size = if @rng.chance(0.5) { 0 } else { @rng.below(@longest_name + 1) }
  "{start}{number}".pad_end(size, if @rng.chance(0.2) { '\u{0}' } else { 'x' })
}

fn Maker.respell(edit self, path: Str) -> Text {
  match @rng.below(60) {
    0..=5 => path.trim_prefix("/")
    6..=8 => "{path}/"
    9..=11 => path.replace("/", "//")
    12 => "{path}/{[".", "..", "n".repeat(1024), "x/y", "../x"][@rng.below(5)]}"
    else => path
  }
}

fn Maker.folder(edit self) -> Text {
  path = @folders[@rng.below(@rng.below(@folders.size) + 1)]
  @respell(path)
}

fn Maker.file(edit self) -> Text {
  path = @files[@rng.below(@files.size)]
  @respell(path)
}

fn Maker.new_path(edit self, is_folder: Bool) -> Text {
  // A folder's name often comes back, for another folder.
  if is_folder and @rng.chance(0.3) { return @folder() }
  path = "{@folder()}/{@name()}"
  if is_folder { @folders.push(path) } else { @files.push(path) }
  path
}

fn Maker.bytes(edit self) -> List<u8> {
  size = [0, 1, @rng.below(200), @rng.below(200), 4096, @rng.below(14_000)][@rng.below(6)]
  List.filled(size, u8(@rng.below(256)))
}

// Some are near the end of a run of 32 blocks.
fn Maker.offset(edit self) -> Int {
  if @rng.chance(0.7) { return random_offset(edit @rng) }
  max(0, @rng.below(40) * 32 * 4096 + @rng.between(-4100, 4100))
}

fn Maker.step(edit self, is_shrinking: Bool) -> Step {
  if is_shrinking and @rng.chance(0.7) { return :remove(@file()) }
  snapshot = "s{@rng.below(8)}"
  match @rng.below(229) {
    0..=69 => :write(@new_path(false), @bytes())
    70..=84 => :write(@file(), @bytes())
    85..=114 => :write_at(@file(), @offset(), @bytes())
    115..=129 => :resize(@file(), @offset())
    130..=139 => :make_folder(@new_path(true))
    140..=149 => :remove(@file())
    150..=157 => :remove(@folder())
    158..=165 => :rename(@file(), @file())
    166..=173 => :rename(@file(), @new_path(false))
    174..=177 => :rename(@folder(), @new_path(true))
    178..=189 => :take_snapshot(snapshot)
    190..=196 => :delete_snapshot(snapshot)
    197..=199 => :roll_back(snapshot, @rng.chance(0.3))
    200..=201 => :pin(snapshot)
    202..=205 => :unpin(snapshot)
    206..=223 => :restore(snapshot, @file())
    224..=225 => :restore(snapshot, @folder())
    else => :delete_group(List.filled_by(@rng.below(4), _ => "s{@rng.below(8)}"))
  }
}

fn apply_plain(edit fs: plain.FileSystem, step: Step) fails Problem {
  match step {
    :write(path, bytes) => fs.write(path, bytes)
    :write_at(path, offset, bytes) => fs.write_at(path, offset, bytes)
    :resize(path, size) => fs.resize(path, size)
    :make_folder(path) => fs.make_folder(path)
    :remove(path) => fs.remove(path)
    :rename(old_path, new_path) => fs.rename(old_path, new_path)
    :restore(name, path) => fs.restore(name, path)
    :take_snapshot(name) => fs.take_snapshot(name)
    :delete_snapshot(name) => fs.delete_snapshot(name)
    :delete_group(names) => fs.delete_group(names)
    :roll_back(name, delete_newer) => fs.roll_back(name, delete_newer)
    :pin(name) => fs.pin_snapshot(name)
    :unpin(name) => fs.unpin_snapshot(name)
  }
}

// The two versions have their own types, so their answers are compared as text.
fn answer_of(question: fn() -> Text fails Problem) -> Text {
  question() catch problem { problem.name }
}

fn expect_same_at(view: View, other: plain.View, path: Str, offset: Int) {
  expect answer_of(() => "{view.stat(path).map(item => "{item}") else "none"}")
    == answer_of(() => "{other.stat(path).map(item => "{item}") else "none"}")

  expect answer_of(() => "{view.list(path)}") == answer_of(() => "{other.list(path)}")

  var bytes = List<u8>(), other_bytes = List<u8>()
  expect problem_of(() => { bytes = view.read(path, 300_000) })
    == problem_of(() => { other_bytes = other.read(path, 300_000) })

  expect bytes == other_bytes

  // A file that's only just within the default limit would be slow to compare.
  if (view.stat(path) catch _ { none }) is some(:file(size)) and not 300_000 < size <= 1 << 30 {
    expect answer_of(() => "{view.read(path).size}") == answer_of(() => "{other.read(path).size}")
  }

  var buffer = [u8(1); 9000], other_buffer = [u8(1); 9000]
  expect answer_of(() => "{view.read_at(path, offset, edit buffer)}")
    == answer_of(() => "{other.read_at(path, offset, edit other_buffer)}")

  expect buffer[..] == other_buffer[..]
}

fn compare_history(seed: u32, capacity: Int, longest_name: Int, steps: Int) {
  var maker = Maker { rng: random.new(seed), longest_name }
  var fs = checked_file_system(capacity), other = plain.FileSystem.new(capacity)
  for number in 0..steps {
    step = maker.step(is_shrinking: steps / 2 <= number < steps * 9 / 10)
    expect problem_of(() => apply(edit fs, step)) == problem_of(() => apply_plain(edit other, step))
    expect fs.used_blocks() == other.used_blocks() and fs.free_blocks() == other.free_blocks()

    names = fs.snapshots()
    expect names == other.snapshots() and fs.pinned_snapshots() == other.pinned_snapshots()
    expect names.all(
      name => fs.blocks_freed_by_deleting(name) == other.blocks_freed_by_deleting(name)
    )

    group = names.filter(_ => maker.rng.chance(0.7))
    expect fs.blocks_freed_by_deleting_group(group) == other.blocks_freed_by_deleting_group(group)

    wanted = fs.free_blocks() + maker.rng.below(fs.blocks_freed_by_deleting_group(names) + 2)
    expect answer_of(() => "{fs.plan_for_free_blocks(wanted)}")
      == answer_of(() => "{other.plan_for_free_blocks(wanted)}")

    if step is :write_at(path, offset, _) {
      expect_same_at(fs.live(), other.live(), path, max(0, offset - 4200))
    }

    if step is :restore(_, path) { expect_same_at(fs.live(), other.live(), path, 0) }

    path = if maker.rng.chance(0.1) { maker.folder() } else { maker.file() }
    offset = maker.offset()
    if names.get(maker.rng.below(2 * names.size + 1)) is some(name) {
      expect_same_at(fs.snapshot(name), other.snapshot(name), path, offset)
    } else {
      expect_same_at(fs.live(), other.live(), path, offset)
    }
  }

  for path in maker.folders + maker.files { expect_same_at(fs.live(), other.live(), path, 0) }
}

test "every answer is the plain version's, with short names" (seed: u32) {
  set_time_limit(120s)
  compare_history(seed, 100_000, 40, 1500)
}

test "every answer is the plain version's, in a deep tree of long names" (seed: u32) {
  set_time_limit(120s)
  compare_history(seed, 100_000, 1023, 800)
}

test "a full disk refuses just what the plain version's does" (seed: u32) {
  set_time_limit(120s)
  compare_history(seed, each(12, 90), 700, 400)
}
