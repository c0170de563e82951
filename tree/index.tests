type Slot = Int where 0 <= it < 1024

// An index can have parts that were never made, and ones whose children have all been cleared.
test "a walk finds each child once, in order, and no gap" (used: List<Slot>, cleared: List<Slot>) {
  var pool = Pool.new(2000, is_checked: true)
  var index = make_fresh(edit pool, zero_block, 0)
  for slot in Set.of(used + cleared + each([], [0, 15, 16, 47, 48, 1023])) {
    index = make_fresh(edit pool, index, slot)
    block = if cleared.has(slot) { zero_block } else { pool.allocate(:block, 1) }
    set_child(edit pool, index, slot, block)
  }

  var found = List<(Int, Block)>(), children = Children(index)
  while children.next(pool) is some(next) { found.push(next) }

  slots = List.filled_by(1024, slot => (slot, child(pool, index, slot)))
  expect found == slots.filter(((_, block)) => block != zero_block)

  first_slot = each(1, 16, 17, 48)
  var later = List<(Int, Block)>(), rest = Children(index, first_slot)
  while rest.next(pool) is some(next) { later.push(next) }
  expect later == found.filter(((slot, _)) => slot >= first_slot)
}
