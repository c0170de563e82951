const plenty = 1 << 20

fn FolderCache.find(self, path: [u8], time: Time) -> FolderId? {
  slot = try @guess(path, time)
  if slot.has_path(path) { slot.folder } else { none }
}

test "a path only answers for the time since it became right" {
  var cache = FolderCache.new(plenty)
  expect cache.find("a/b", 9) is none

  cache.remember("a/b", [1, 2], 5)
  expect cache.find("a/b", each(5, 9)) == 2
  expect cache.find("a/b", 4) is none and cache.find(each("a", "a/c", "a//b"), 9) is none
}

test "forgetting a folder forgets all that's under it, and nothing else" {
  var cache = FolderCache.new(plenty)
  for number in 0..200 {
    cache.remember(
      "top/{number % 2}/{number}",
      [1, FolderId(2 + number % 2), FolderId(4 + number)],
      1,
    )
  }

  cache.forget(3)
  cache.forget(999)
  for number in 0..200 {
    expected = if number % 2 == 0 { some(FolderId(4 + number)) } else { none }
    expect cache.find("top/{number % 2}/{number}", 1) == expected
  }

  cache.forget(1)
  expect cache.links.is_empty() and cache.table.slots.all(slot => slot == Slot {})
}

test "no spelling outlives its folder" {
  var cache = FolderCache.new(plenty)
  cache.remember("a/b", [1, 2], 1)
  cache.remember("a//b", [1, 2], 1)
  expect cache.find("a//b", 1) == 2

  cache.forget(each(1, 2))
  expect cache.find("a/b", 1) is none and cache.find("a//b", 1) is none
}

test "paths whose hashes collide are never mistaken for each other" {
  // A first word that cancels the hash's mask hides the word after it.
  start = word_mask.le_bytes()
  paths = List.filled_by(2 * window, number => concat([start, number.zero_pad(8)]))
  var cache = FolderCache.new(plenty)
  for number, path in paths { cache.remember(path, [FolderId(1 + number)], 1) }
  for number, path in paths {
    expect cache.find(path, 1) == (if number == 0 { some(FolderId(1)) } else { none })
  }
}

test "a full cache starts again, and knows the newest path" {
  var cache = FolderCache.new(10_000)
  for number in 1..=100 {
    cache.remember("{number}", [FolderId(number)], 1)
    expect cache.find("{number}", 1) == FolderId(number) and cache.links.size <= 12
  }
}

test "folders that come and go never push out one that stays" {
  var cache = FolderCache.new(10_000)
  cache.remember("kept", [1], 1)
  for number in 2..1000 {
    for path in ["kept/new", "kept//new"] { cache.remember(path, [1, FolderId(number)], 1) }
    cache.forget(FolderId(number))
  }

  expect cache.find("kept", 1) == 1
}
