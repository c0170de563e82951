// Hands out *cells*, which are stretches of whole cache lines in one large list of bytes.
//
// A cell that's freed waits for the next request of its own size, so neither call touches the
// cell itself. Neighbors are only joined when the list would otherwise grow while much of it is
// free.

part proofs/arena

pub const line_size = 64
pub const max_cell_size = 4096

const least_growth = 1 << 10
const most_growth = 1 << 16

// The processor can only wait for a dozen or so lines at once. Asking for more ahead of time would
// hold up the search for a path, which this loading is meant to overlap.
const lines_to_prefetch = 12

pub type CellSize = Int where 0 < it <= max_cell_size

type Run { start: Int = 0, size: Int = 0 }
  claim @size >= 0 and @size % line_size == 0

pub type Arena {
  bytes: List<u8> = [],
  freed: List<List<Int>> = [],  // Where free cells start, by their number of lines.
  spare: Run = Run {},          // New cells are cut from this, and then from the runs.
  runs: List<Run> = [],
  calls_since_joining: Int = 0,
}
  claim @bytes.size % line_size == 0

// How many times a byte has been handed out and not freed. It would be negative after a double
// free.
pub spec fn Arena.users(self, at: Int) -> Int {
  Int(0 <= at < @bytes.size) - times_free(@freed, @runs, @spare, at)
}

// Says whether a byte belongs to a cell, or to the rest of its last line.
pub spec fn is_in_cell(at: Int, start: Int, size: Int) -> Bool {
  start <= at < start + (size + line_size - 1) / line_size * line_size
}

pub spec fn Arena.contents(self) -> [u8] { @bytes }

pub fn Arena.new() -> Arena {
  claim every at: Int { result.users(at) == 0 }

  Arena {}
}

// These two are the only ways for another module to read or write the memory.
pub fn Arena.memory(self) -> [u8] { @bytes }

pub inline fn Arena.edit_memory(edit self, change: fn(edit [u8])) { change(edit @bytes[..]) }

pub fn Arena.prefetch(self, at: Int) { @bytes.prefetch(at) }

pub fn lines_for(size: Int) -> Int { (size + line_size - 1) >> 6 }

// Returns where the cell starts. It may still hold what its last user left in it.
pub fn Arena.allocate(edit self, size: CellSize) -> Int {
  claim every at: Int {
    @users(at) == (old self).users(at) + Int(is_in_cell(at, result, size))
  }

  claim (old @bytes).is_prefix_of(@bytes)

  lines = lines_for(size)
  if edit @freed.get(lines) is some(starts) and starts.pop() is some(start) { return start }

  @cut(lines * line_size)
}

// Starts to load the first few lines of the cell that a request of this size would get.
pub fn Arena.prefetch_next(self, size: CellSize) {
  start = @freed.get(lines_for(size))?.last() else return
  for line in 0..min(lines_for(size), lines_to_prefetch) {
    @bytes.prefetch(start + line * line_size)
  }
}

pub fn Arena.free(edit self, start: Int, size: CellSize) {
  claim every at: Int {
    @users(at) == (old self).users(at) - Int(is_in_cell(at, start, size))
  }

  claim @bytes == old @bytes

  @shelve(start, size)
  @calls_since_joining += 1
}

// What's left of a run comes here and not to free. If it counted as a call, runs that are all too
// small could be joined and shelved forever.
fn Arena.shelve(edit self, start: Int, size: CellSize) {
  claim every at: Int {
    @users(at) == (old self).users(at) - Int(is_in_cell(at, start, size))
  }

  lines = lines_for(size)
  if lines >= @freed.size { @freed.grow_to(lines + 1, []) }
  spec grown = @freed
  @freed[lines].push(start)
  prove every at: Int {
    times_shelved(@freed, at) == times_shelved(old @freed, at) + Int(is_in_cell(at, start, size))
  } by {
    empty_shelves_add_nothing(old @freed, grown, at)
    one_shelf_changes(grown, @freed, lines, at)
  }
}

fn Arena.cut(edit self, size: CellSize) -> Int {
  proved require size % line_size == 0
  claim every at: Int {
    @users(at) == (old self).users(at) + Int(result <= at < result + size)
  }

  claim (old @bytes).is_prefix_of(@bytes)

  while @spare.size < size {
    invariant every at: Int { @users(at) == (old self).users(at) }

    if @spare.size > 0 { @shelve(@spare.start, @spare.size) }
    if @runs.is_empty() and @is_worth_joining() { @join_neighbors() }
    @spare = @runs.pop() else @grow(size)
  }

  start = @spare.start
  @spare = Run { start: start + size, size: @spare.size - size }
  @calls_since_joining += 1
  start
}

fn Arena.grow(edit self, size: CellSize) -> Run {
  proved require size % line_size == 0

  run = Run { start: @bytes.size, size: max(size, @bytes.size.clamp(least_growth, most_growth)) }
  @bytes.grow_by(run.size, 0)
  run
}

// Joining takes time for each free cell, so it waits for enough calls to share that cost.
fn Arena.is_worth_joining(self) -> Bool {
  var cells = 0, size = 0
  for lines, starts in @freed {
    cells += starts.size
    size += starts.size * lines * line_size
  }

  size > @bytes.size / 16 and @calls_since_joining > cells / 2
}

fn Arena.join_neighbors(edit self) {
  claim every at: Int { @users(at) == (old self).users(at) }

  var cells = List<Run>()
  for lines in 0..@freed.size {
    invariant every at: Int {
      times_in(cells, at) + times_shelved(@freed, at) == times_shelved(old @freed, at)
    }

    spec earlier = cells
    starts = @freed[lines].take()
    for done, start in starts {
      invariant every at: Int {
        times_in(cells, at) == times_in(earlier, at) + times_on_shelf(starts[..done], lines, at)
      }

      cells.push(Run { start, size: lines * line_size })
    }
  }

  cells.sort_by_int(cell => cell.start)
  for done, cell in cells {
    invariant every at: Int {
      times_in(@runs, at) == times_in(old @runs, at) + times_in(cells[..done], at)
    }

    if edit @runs.last() is some(run) and run.start + run.size == cell.start {
      run.size += cell.size
    } else {
      @runs.push(cell)
    }
  }

  @calls_since_joining = 0
}
