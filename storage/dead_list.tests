type Birth = Int where 1 <= it <= 30

fn dead_list_of(edit disk: Disk, births: [Birth], previous: Time) -> DeadList {
  var list = DeadList.new(previous)
  for birth in births {
    block = disk.allocate(:block, 1, Time(birth))
    disk.edit_bytes(block, (edit bytes) => bytes.fill(u8(birth)))
    list.add(block)
    list.add(disk.allocate(:part, 100, Time(birth)))
  }

  list
}

test "merged lists free just the blocks born after a time" (a: [Birth], b: [Birth], time: Birth) {
  var disk = Disk.new(a.size + b.size)
  var list = dead_list_of(edit disk, a, 30), other = dead_list_of(edit disk, b, 30)

  // With enough of these, the blocks move to the heap.
  for previous in reverse time..30 {
    expect list.price_after(Time(time)) == a.count(birth => birth > time)
    list.sift(Time(previous))
    expect list.price() == a.count(birth => birth > previous)
  }

  for _ in 0..each(0, max_scans) { other.sift(30) }
  list.inherit(other)
  births = a.list() + b.list()
  younger = births.count(birth => birth > time)
  expect list.price() == younger

  list.free_unshared(edit disk)
  expect disk.free_blocks() == younger
  list.sift(0)
  expect list.price() == births.size - younger

  // Each block was marked with its birth time.
  reused = List.filled_by(younger, _ => disk.allocate(:block, 1, 1).place)
  expect Set.of(reused).size == younger and reused.all(place => disk.bytes(place)[0] > time)
}
