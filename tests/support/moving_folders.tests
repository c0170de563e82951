// Histories that are hard on the folder cache. There are only two names for folders, so each path
// keeps coming back for another one.

import random { Rng }
import snapfs { FileSystem, Item, View }
import ./histories { apply, problem_of }
import ./model { Model, Step, Tree }

fn random_folder(edit rng: Rng, tree: Tree) -> Text {
  folders = tree.nodes.filter_map((path, node) => if node is :folder { some(path) } else { none })
  folders[rng.below(folders.size)]
}

// A file's size says which step wrote it.
fn random_step(edit rng: Rng, tree: Tree, number: Int) -> Step {
  folder = random_folder(edit rng, tree)
  new_path = "{random_folder(edit rng, tree)}/{["a", "b"][rng.below(2)]}"
  snapshot = "s{rng.below(3)}"
  match rng.below(22) {
    0..=3 => :write("{folder}/file", List.filled(number, 1))
    4..=5 => :remove("{folder}/file")
    6..=7 if folder != "" => :remove(folder)
    8..=11 if folder != "" => :rename(folder, new_path)
    12..=13 => :take_snapshot(snapshot)
    14 => :delete_snapshot(snapshot)
    15 => :roll_back(snapshot, true)
    16..=17 => :restore(snapshot, "{folder}/file")
    else => :make_folder(new_path)
  }
}

// It asks about paths that this version doesn't have too.
fn expect_same_at(view: View, tree: Tree, path: Str) {
  node = tree.nodes.get(path) else {
    expect view.stat(path) is none and view.list(path) fails :not_found
    return
  }

  match node {
    :file(file) => expect view.stat(path) == Item.file(file.size)
    :folder => expect view.list(path).map(entry => "{path}/{entry.name}") == tree.children(path)
  }
}

pub fn shuffle_folders(seed: u32, edit fs: FileSystem, inspect: fn(FileSystem)) {
  var rng = random.new(seed), model = Model {}, seen = Set<Text>()
  for number in 1..=120 {
    step = random_step(edit rng, model.live, number)
    expect problem_of(() => apply(edit fs, step)) == problem_of(() => model.apply(step))
    inspect(fs)

    seen.extend(model.live.nodes.keys())
    if number % 10 != 0 { continue }
    for path in seen {
      expect_same_at(fs.live(), model.live, path)
      for kept in model.snapshots { expect_same_at(fs.snapshot(kept.name), kept.tree, path) }
    }
  }
}
