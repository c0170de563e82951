import random

type Cell { start: Int, size: Int, mark: u8 }

test "cells never overlap, and keep their bytes" (seed: u32) {
  var rng = random.new(seed), arena = Arena.new(), cells = List<Cell>()
  for step in 0..1200 {
    // The sizes drift, so what's freed has to be joined and cut again.
    if cells.size > 20 and rng.chance(0.6) {
      cell = cells.swap_remove(rng.below(cells.size))
      expect arena.bytes[cell.start..cell.start + cell.size] == List.filled(cell.size, cell.mark)
      arena.free(cell.start, cell.size)
    } else {
      size = rng.between(1, [200, max_cell_size, 1000][step / 100 % 3])
      cell = Cell { start: arena.allocate(size), size, mark: u8.wrap(step) }
      expect cell.start % line_size == 0
      expect cells.all(other => {
        other.start + other.size <= cell.start or cell.start + size <= other.start
      })

      arena.bytes[cell.start..cell.start + size].fill(cell.mark)
      cells.push(cell)
    }
  }
}

test "cells that all grow, or all shrink, reuse what they leave behind" {
  var arena = Arena.new(), sizes = List.filled_by(64, lines => (lines + 1) * line_size)
  if each(false, true) { sizes.reverse() }
  var starts = List.filled_by(500, _ => arena.allocate(sizes[0]))
  for at in 1..sizes.size {
    for edit start in starts {
      moved = arena.allocate(sizes[at])
      arena.free(replace(edit start, moved), sizes[at - 1])
    }
  }

  expect arena.bytes.size < 500 * 4096 * 3 / 2
}

test "it grows when no free run is large enough, even once they're joined" {
  var arena = Arena.new()
  starts = List.filled_by(1024, _ => arena.allocate(line_size))
  for at in 0..starts.size by 2 { arena.free(starts[at], line_size) }
  expect arena.allocate(max_cell_size) == 1024 * line_size
}

test "the cell that was freed last is reused first" {
  var arena = Arena.new()
  starts = List.filled_by(3, _ => arena.allocate(100))
  for start in starts { arena.free(start, 100) }
  expect List.filled_by(3, _ => arena.allocate(128)) == starts.reversed()
}
