type Birth = Int where 1 <= it <= 5

fn dead_list_of(edit disk: Disk, births: [Birth]) -> DeadList {
  var list = DeadList.new()
  for birth in births { list.add(edit disk, disk.allocate(birth)) }
  list
}

test "merged lists free just the blocks born after a time" (a: [Birth], b: [Birth], time: Birth) {
  var disk = Disk.new(a.size + b.size)
  var list = dead_list_of(edit disk, a)
  other = dead_list_of(edit disk, b)
  list.merge(edit disk, other)

  births = a.list() + b.list()
  younger = births.count(birth => birth > time)
  expect list.count_born_after(time) == younger

  list.free_born_after(edit disk, time)
  expect disk.free_blocks() == younger
  expect list.count_born_after(0) == births.size - younger

  // The disk was empty, so it numbered the blocks from 1.
  reused = List.filled_by(younger, _ => Int(disk.allocate(9)))
  expect Set.of(reused).size == younger and reused.all(number => births[number - 1] > time)
}
