import random
import ../storage/pool { is_all_else_free }
import ./contents { File }

type Model = Map<(Int, Text), Int>

const folders = 4

// Long names make a tree of a few hundred entries several levels deep.
fn random_name(edit rng: random.Rng) -> Text {
  number = rng.below(120)
  sizes = [3, 3, 40, 300, 600, 1023]
  "{number}".pad_end(sizes[number % sizes.size], '_')
}

fn key_of(folder: Int, name: Str) -> Key { Key(FolderId(folder), name) }

fn value_of(number: Int) -> Value { :file(File { size: number }) }

fn expect_same(names: Names, pool: Pool, model: Model) {
  for (folder, name), number in model {
    expect names.locate(pool, key_of(folder, name)).value == value_of(number)
  }

  for folder in 0..folders {
    var listed = List<Text>()
    _ = names.any_in(pool, FolderId(folder), place => {
      listed.push(record.name(pool, place).utf8_lossy())
      false
    })

    expect listed == model.keys().filter(key => key.0 == folder).map(key => key.1).sorted()
  }
}

test "a deep tree and its snapshots agree with a Map" (seed: u32) {
  var rng = random.new(seed)
  var pool = Pool.new(100_000, is_checked: true)
  var names = Names {}
  var model: Model = Map()
  var kept = List<(Names, Model)>(), tallest = 0
  for step in 0..1600 {
    (folder, name) = (rng.below(folders), random_name(edit rng))
    key = key_of(folder, name)
    spot = names.locate(pool, key)
    expect (spot.value is none) == not model.has((folder, name))

    // The tree grows, shrinks and grows again.
    used_before = pool.used_blocks()
    if rng.chance(if 500 <= step < 1300 { 0.1 } else { 0.8 }) {
      names.put(edit pool, spot, key, value_of(step))
      model[(folder, name)] = step
      expect pool.used_blocks() <= used_before + spot.blocks_to_put()
    } else if model.swap_remove((folder, name)) is not none {
      names.remove(edit pool, spot)
      expect pool.used_blocks() <= used_before + spot.shared_pages
    }

    if names.root != zero_block { tallest = max(tallest, Page(pool, names.root.place).level) }
    if rng.below(300) == 0 {
      pool.take_snapshot("{step}", names.root)
      kept.push((names, model))
    }
  }

  expect tallest >= 2
  expect_same(names, pool, model)
  for (old_names, old_model) in kept { expect_same(old_names, pool, old_model) }

  for (folder, name), _ in model {
    names.remove(edit pool, names.locate(pool, key_of(folder, name)))
  }

  for name in pool.timeline.names() { pool.delete_snapshot(try pool.timeline.find(name)) }
  expect names.root == zero_block and pool.used_blocks() == 0
  expect is_all_else_free(pool, [])
}

fn fewest_rows(pool: Pool, place: Place) -> Int {
  here = Page(pool, place)
  if here.level == 0 { return here.count }
  here.rows().map(row => min(here.count, fewest_rows(pool, row.child))).min() else 0
}

// So n names take fewer than n pages, in fewer than log2(n) + 1 levels.
test "whatever the sizes and the order of the names, a growing tree forks at every page" (
  seed: u32,
) {
  var rng = random.new(seed), pool = Pool.new(10_000), names = Names {}
  var numbers = List.filled_by(200, number => number)
  match rng.below(3) {
    0 => numbers.reverse()
    1 => rng.shuffle(edit numbers)
    else => {}
  }

  shortest = [3, 500, 950][rng.below(3)]
  for number in numbers {
    name = number.zero_pad(3).pad_end(rng.between(shortest, record.max_name_size), '_')
    names.put(edit pool, names.locate(pool, key_of(0, name)), key_of(0, name), value_of(0))
  }

  expect fewest_rows(pool, names.root.place) >= 2
  expect pool.used_blocks() < numbers.size
}

test "a tree that loses most of its names gives back most of its pages" {
  var pool = Pool.new(1000, is_checked: true), names = Names {}
  all = List.filled_by(5000, number => number.zero_pad(12))
  for name in all {
    names.put(edit pool, names.locate(pool, key_of(0, name)), key_of(0, name), value_of(0))
  }

  expect pool.used_blocks() > 45
  for number, name in all {
    if number % 50 != 0 { names.remove(edit pool, names.locate(pool, key_of(0, name))) }
  }

  expect pool.used_blocks() <= 4
}
