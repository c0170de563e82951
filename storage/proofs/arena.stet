// Counts the free cells that have a byte.

part of arena

spec fn times_free(freed: [List<Int>], runs: [Run], spare: Run, at: Int) -> Int {
  claim result >= 0

  times_shelved(freed, at) + times_in(runs, at) + Int(spare.has(at))
}

spec fn Run.has(self, at: Int) -> Bool { @start <= at < @start + @size }

spec fn times_in(runs: [Run], at: Int) -> Int { runs.count(run => run.has(at)) }

spec fn times_on_shelf(starts: [Int], lines: Int, at: Int) -> Int {
  starts.count(start => start <= at < start + lines * line_size)
}

spec fn times_shelved(freed: [List<Int>], at: Int) -> Int {
  claim result >= 0

  if freed.size == 0 { return 0 }
  last = freed.size - 1
  times_shelved(freed[..last], at) + times_on_shelf(freed[last], last, at)
}

proof fn one_shelf_changes(before: [List<Int>], after: [List<Int>], lines: Int, at: Int) {
  require 0 <= lines < before.size, after.size == before.size
  require every other in 0..before.size { other == lines or after[other] == before[other] }
  claim times_shelved(after, at) - times_on_shelf(after[lines], lines, at)
    == times_shelved(before, at) - times_on_shelf(before[lines], lines, at)

  last = before.size - 1
  if lines < last { one_shelf_changes(before[..last], after[..last], lines, at) }
}

proof fn empty_shelves_add_nothing(before: [List<Int>], after: [List<Int>], at: Int) {
  require before.is_prefix_of(after)
  require every lines in before.size..after.size { after[lines].size == 0 }
  decreases after.size
  claim times_shelved(after, at) == times_shelved(before, at)

  if after.size > before.size {
    empty_shelves_add_nothing(before, after[..after.size - 1], at)
  }
}
