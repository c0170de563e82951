// Says whether these cells and the free ones cover all of memory, each byte exactly once. Each cell
// is a start and a size.
pub fn is_all_else_free(arena: Arena, used: [(Int, Int)]) -> Bool {
  var all = used.map(((start, size)) => Run { start, size: size.round_up(line_size) })
  all.extend(arena.runs)
  if arena.spare.size > 0 { all.push(arena.spare) }
  for lines, starts in arena.freed {
    for start in starts { all.push(Run { start, size: lines * line_size }) }
  }

  var end = 0
  for run in all.sorted_by(run => run.start) {
    if run.start != end { return false }
    end += run.size
  }

  end == arena.bytes.size
}
