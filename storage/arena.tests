import random

type Piece { start: Int, size: Int, mark: u8 }

test "pieces never overlap, and keep their bytes" (seed: u32) {
  var rng = random.new(seed), arena = Arena.new(), pieces = List<Piece>()
  for step in 0..1200 {
    // The sizes drift, so what's freed has to be joined and cut again.
    if pieces.size > 20 and rng.chance(0.6) {
      piece = pieces.swap_remove(rng.below(pieces.size))
      expect arena.bytes[piece.start..piece.start + piece.size]
        == List.filled(piece.size, piece.mark)
      arena.free(piece.start, piece.size)
    } else {
      size = rng.between(1, [200, max_size, 1000][step / 100 % 3])
      piece = Piece { start: arena.allocate(size), size, mark: u8.wrap(step) }
      expect piece.start % line_size == 0
      expect pieces.all(other => {
        other.start + other.size <= piece.start or piece.start + size <= other.start
      })

      arena.bytes[piece.start..piece.start + size].fill(piece.mark)
      pieces.push(piece)
    }
  }
}

test "pieces that all grow, or all shrink, reuse what they leave behind" {
  var arena = Arena.new(), sizes = List.filled_by(64, lines => (lines + 1) * line_size)
  if each(false, true) { sizes.reverse() }
  var starts = List.filled_by(500, _ => arena.allocate(sizes[0]))
  for at in 1..sizes.size {
    for edit start in starts {
      moved = arena.allocate(sizes[at])
      arena.free(replace(edit start, moved), sizes[at - 1])
    }
  }

  expect arena.bytes.size < 500 * 4096 * 3 / 2
}

test "it grows when no free run is large enough, even once they're joined" {
  var arena = Arena.new()
  starts = List.filled_by(1024, _ => arena.allocate(line_size))
  for at in 0..starts.size by 2 { arena.free(starts[at], line_size) }
  expect arena.allocate(max_size) == 1024 * line_size
}

test "the piece that was freed last is reused first" {
  var arena = Arena.new()
  starts = List.filled_by(3, _ => arena.allocate(100))
  for start in starts { arena.free(start, 100) }
  expect List.filled_by(3, _ => arena.allocate(128)) == starts.reversed()
}
