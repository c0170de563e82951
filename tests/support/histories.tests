// Makes random histories, and runs them on both the package and the model.

import random { Rng }
import snapfs { FileSystem, Item, Problem, View, checked_file_system }
import ./model { Model, Step, Tree }

// A few long names are enough to fill a page, so small trees are deep.
fn random_name(edit rng: Rng) -> Text {
  number = rng.below(12)
  "{number}".pad_end([2, 400, 1023][number % 3], '_')
}

fn existing_path(edit rng: Rng, tree: Tree) -> Text {
  if tree.nodes.size == 1 {
    "/missing"
  } else {
    tree.nodes.key_at(rng.between(1, tree.nodes.size - 1))
  }
}

fn random_path(edit rng: Rng, tree: Tree) -> Text {
  if rng.chance(0.1) {
    return "{existing_path(edit rng, tree)}/{random_name(edit rng)}"
  }

  folders = tree.nodes.filter_map((path, node) => if node is :folder { some(path) } else { none })
  "{folders[rng.below(folders.size)]}/{random_name(edit rng)}"
}

// Most are close to where a block, or a level of a file's tree, ends.
pub fn random_offset(edit rng: Rng) -> Int {
  if rng.chance(0.3) { return rng.below(13_000) }
  max(0, rng.below(3) * (4096 << (10 * rng.below(3))) + rng.between(-2, 2))
}

fn random_bytes(edit rng: Rng) -> List<u8> { rng.bytes([0, 1, 30, 30, 4096, 9000][rng.below(6)]) }

// Most are of a path that the snapshot has.
fn random_restore(edit rng: Rng, model: Model, name: Str) -> Step {
  snapshot = model.snapshots.first_where(snapshot => snapshot.name == name)
  if snapshot is some(found) and rng.chance(0.8) {
    return :restore(name, existing_path(edit rng, found.tree))
  }

  :restore(name, existing_path(edit rng, model.live))
}

fn random_step(edit rng: Rng, model: Model) -> Step {
  (existing, any_path) = (existing_path(edit rng, model.live), random_path(edit rng, model.live))
  snapshot = "s{rng.below(6)}"
  match rng.below(119) {
    0..=21 => :write(any_path, random_bytes(edit rng))
    22..=39 => :write_at(existing, random_offset(edit rng), random_bytes(edit rng))
    40..=47 => :resize(existing, random_offset(edit rng))
    48..=54 => :make_folder(any_path)
    55..=68 => :remove(existing)
    69..=76 => :rename(existing, any_path)
    77..=88 => :take_snapshot(snapshot)
    89..=96 => :delete_snapshot(snapshot)
    97..=99 => :roll_back(snapshot, rng.chance(0.5))
    100..=101 => :pin(snapshot)
    102..=105 => :unpin(snapshot)
    106..=115 => random_restore(edit rng, model, snapshot)
    else => :delete_group(List.filled_by(rng.below(4), _ => "s{rng.below(6)}"))
  }
}

pub fn apply(edit fs: FileSystem, step: Step) fails Problem {
  match step {
    :write(path, bytes) => fs.write(path, bytes)
    :write_at(path, offset, bytes) => fs.write_at(path, offset, bytes)
    :resize(path, size) => fs.resize(path, size)
    :make_folder(path) => fs.make_folder(path)
    :remove(path) => fs.remove(path)
    :rename(old_path, new_path) => fs.rename(old_path, new_path)
    :restore(name, path) => fs.restore(name, path)
    :take_snapshot(name) => fs.take_snapshot(name)
    :delete_snapshot(name) => {
      (predicted, free) = (fs.blocks_freed_by_deleting(name), fs.free_blocks())
      freed = fs.delete_snapshot(name)
      expect freed == predicted and fs.free_blocks() == free + predicted
    }
    :delete_group(names) => {
      (predicted, free) = (fs.blocks_freed_by_deleting_group(names), fs.free_blocks())
      freed = fs.delete_group(names)
      expect freed == predicted and fs.free_blocks() == free + predicted
    }
    :roll_back(name, delete_newer) => fs.roll_back(name, delete_newer)
    :pin(name) => fs.pin_snapshot(name)
    :unpin(name) => fs.unpin_snapshot(name)
  }
}

pub fn problem_of(action: fn() fails Problem) -> Problem? {
  action() catch problem { return problem }
  none
}

fn expect_same_files(view: View, tree: Tree) {
  for path, node in tree.nodes {
    :file(file) = node else {
      expect view.list(path).map(entry => "{path}/{entry.name}") == tree.children(path)
      continue
    }

    expect view.stat(path) == Item.file(file.size)
    if file.size <= 30_000 { expect view.read(path) == file.bytes(0, file.size) }
    for write in file.writes {
      start = min(max(0, write.offset - 100), file.size)
      var buffer = List.filled(9200, u8(1))
      buffer.truncate(view.read_at(path, start, edit buffer))
      expect buffer == file.bytes(start, min(start + 9200, file.size))
    }
  }
}

fn expect_same(fs: FileSystem, model: Model) {
  expect_same_files(fs.live(), model.live)
  expect fs.snapshots() == model.snapshots.map(snapshot => snapshot.name)
  expect fs.pinned_snapshots()
    == model.snapshots.filter(snapshot => snapshot.is_pinned).map(snapshot => snapshot.name)

  for snapshot in model.snapshots { expect_same_files(fs.snapshot(snapshot.name), snapshot.tree) }
}

// No other step here writes more than 4 blocks of data, 4 of block numbers and 8 pages. A restore
// brings back all of a file's writes, and each has at most 4 blocks of data and 5 above them.
fn most_blocks_for(step: Step, model: Model) -> Int {
  if step is :restore(name, path) { 9 * model.saved_file(name, path).writes.size + 8 } else { 16 }
}

// Calls inspect after each step, and returns the steps that were refused for lack of space.
pub fn run_history(seed: u32, capacity: Int, steps: Int, inspect: fn(FileSystem)) -> List<Step> {
  var rng = random.new(seed)
  var fs = checked_file_system(capacity)
  var model = Model {}
  var refused = List<Step>()
  for number in 1..=steps {
    step = random_step(edit rng, model)
    used = fs.used_blocks()
    problem = problem_of(() => apply(edit fs, step))
    if problem is not none { expect fs.used_blocks() == used }
    if problem == Problem.disk_full {
      expect fs.free_blocks() < most_blocks_for(step, model)
      refused.push(step)
    } else {
      expect problem == problem_of(() => model.apply(step))
    }

    inspect(fs)
    if step is :restore(_, _) and problem is none { expect_same_files(fs.live(), model.live) }
    if number % 50 == 0 { expect_same(fs, model) }
  }

  expect_same(fs, model)
  refused
}
