// Prices, plans and deletes groups in long histories. Each call takes some milliseconds, and would
// take many seconds on the longer ones if its work grew with the square of the number of snapshots.

import snapfs { FileSystem, block_size }

const long_count = 100_000
const time_limit = 1s

fn timed<T, E>(label: Str, call: fn() -> T fails E) -> T fails E {
  start = Clock.monotonic()
  answer = call()
  time = Clock.monotonic() - start
  Console.print("  {label} took {time}")
  if time > time_limit { panic("that took too long") }
  answer
}

fn confirm(is_right: Bool) {
  if not is_right { panic("an answer was wrong") }
}

fn a_full_disk() {
  Console.print("20,000 versions of one byte, on a full disk:")
  var fs = FileSystem.new(40_002)
  for number in 0..20_000 {
    fs.write("/a", "x")
    fs.take_snapshot("{number}")
  }

  fs.write("/a", "x")
  confirm(fs.free_blocks() == 0)

  names = fs.snapshots()
  confirm(timed("the price", () => fs.blocks_freed_by_deleting_group(names)) == 40_000)
  plan = timed("the plan", () => fs.plan_for_free_blocks(30_001))
  confirm(plan == names[..15_001])
  confirm(timed("the deletion", () => fs.delete_group(plan)) == 30_002)
}

// Each block has its own birth time, and they all end up on the newest snapshot's dead list.
fn a_removed_log() -> FileSystem {
  var fs = FileSystem.new(1 << 22)
  fs.write("/log", "")
  for number in 0..long_count {
    fs.write_at("/log", number * block_size, "line")
    fs.take_snapshot("{number}")
  }

  fs.remove("/log")
  fs
}

// Only the last snapshot holds anything, so a plan takes them all and then spares the rest.
fn a_quiet_history() -> FileSystem {
  var fs = FileSystem.new(10)
  for number in 0..long_count { fs.take_snapshot("{number}") }
  fs.write("/a", "x")
  fs.take_snapshot("last")
  fs.remove("/a")
  fs
}

// Asks for all the room that the unpinned snapshots could give.
fn free_all_but(label: Str, take fs: FileSystem, is_pinned: fn(Int) -> Bool) {
  Console.print("{label}:")
  var unpinned = List<Text>()
  for at, name in fs.snapshots() {
    if is_pinned(at) { fs.pin_snapshot(name) } else { unpinned.push(name) }
  }

  wanted = fs.free_blocks() + timed("the price", () => fs.blocks_freed_by_deleting_group(unpinned))
  plan = timed("the plan", () => fs.plan_for_free_blocks(wanted))
  _ = timed("the deletion of {plan.size}", () => fs.delete_group(plan))
  confirm(fs.free_blocks() == wanted)
}

fn main() {
  a_full_disk()
  free_all_but("A removed log", a_removed_log(), _ => false)
  free_all_but("The same, with a pin in the middle", a_removed_log(), at => at == long_count / 2)
  free_all_but("The same, with every other one pinned", a_removed_log(), at => at % 2 == 0)
  free_all_but("A quiet history", a_quiet_history(), _ => false)
}
