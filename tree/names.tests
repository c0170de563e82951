import random
import ./contents { File }

type Model = Map<(Int, Text), Int>

const folders = 4

// Long names make a tree of a few hundred entries several levels deep.
fn random_name(edit rng: random.Rng) -> Text {
  number = rng.below(120)
  sizes = [3, 3, 40, 300, 600, 1023]
  "{number}".pad_end(sizes[number % sizes.size], '_')
}

fn key_of(folder: Int, name: Str) -> Key { Key { folder: FolderId(u64(folder)), name: name.bytes } }

fn value_of(number: Int) -> Value { :file(File { size: number }) }

fn expect_same(names: Names, pool: Pool, model: Model) {
  for (folder, name), number in model {
    expect names.locate(pool, key_of(folder, name)).value == value_of(number)
  }

  for folder in 0..folders {
    var listed = List<Text>()
    _ = names.any_in(pool, FolderId(u64(folder)), (name, _) => {
      listed.push(name.utf8_lossy())
      false
    })

    expect listed == model.keys().filter(key => key.0 == folder).map(key => key.1).sorted()
  }
}

test "a deep tree and its snapshots agree with a Map" (seed: u32) {
  var rng = random.new(seed), pool = Pool.new(100_000), names = Names {}, model: Model = Map()
  var kept = List<(Names, Model)>(), tallest = 0
  for step in 0..600 {
    (folder, name) = (rng.below(folders), random_name(edit rng))
    key = key_of(folder, name)
    spot = names.locate(pool, key)
    expect (spot.value is none) == not model.has((folder, name))

    limit = pool.used_blocks() + spot.blocks_to_put()
    names.put(edit pool, spot, key, value_of(step))
    model[(folder, name)] = step
    expect pool.used_blocks() <= limit

    tallest = max(tallest, page.level(pool.bytes(names.root)))
    if rng.below(150) == 0 {
      pool.take_snapshot("{step}", names.root)
      kept.push((names, model))
    }
  }

  expect tallest >= 2
  expect_same(names, pool, model)
  for (old_names, old_model) in kept { expect_same(old_names, pool, old_model) }
}
