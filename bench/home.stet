// Times a year of hourly snapshots of a home folder, through the package's public calls.
//
// It prints a digest of every answer, so that two builds can be compared, and logs where the time
// went. An argument sets the number of hours.

import random { Rng }
import snapfs { FileSystem, Item, View, block_size }

const folder_count = 2000
const file_count = 100_000
const busy_files = 3000  // These come first in the list of files, and are never removed.
const log_files = 200    // These are the first of the busy ones.
const database = "/library.sqlite"
const database_blocks = 65_536
const day = 24
const month = 30 * day

const stems: List<Text> = [
  "IMG_2026", "Screenshot ", "notes", "report-", "draft_", "invoice", "main", "test_", "index",
  "budget", "chapter", "letter to ", "config", "photo", "song", "data", "README", "util", "backup",
]

const endings: List<Text> = [".txt", ".jpg", ".md", ".json", ".c", ".pdf", ""]

type Phase = setup | changes | reads | snapshots | daily_prices | rollbacks | full_reads | teardown

// What a rollback has to undo in the list of files.
type Event = created | removed(Int, Text)

type Home {
  fs: FileSystem,
  rng: Rng,
  noise: List<u8>,
  folders: List<Text> = [],
  files: List<Text> = [],
  events: List<(Int, Event)> = [],
  kept: List<(Int, Text)> = [],  // Each snapshot's hour and name.
  names_made: Int = 0,
  digest: u64 = 0,
}

fn mix(edit digest: u64, answer: Int) {
  digest = (digest.rotate_left(5) ^ u64.wrap(answer)) *% 0x9e37_79b9_7f4a_7c15
}

fn mix_bytes(edit digest: u64, bytes: [u8]) {
  mix(edit digest, bytes.size)
  if not bytes.is_empty() {
    mix(edit digest, Int(bytes[0]) * 256 + bytes[bytes.size - 1])
  }
}

fn size_of(item: Item?) -> Int {
  if item is some(:file(size)) { size } else { -1 }
}

// Returns a new path in a folder. Its last name has 8 to 40 bytes.
fn Home.new_path(edit self, folder: Int) -> Text {
  @names_made += 1
  ending = "{@names_made.to_radix(36, 4)}{endings[@rng.below(endings.size)]}"
  size = max(0, @rng.between(8, 40) - ending.size)
  var start = copy stems[@rng.below(stems.size)]
  while start.size < size { start.push_char(Char(u8(97 + @rng.below(26)))) }
  "{@folders[folder]}/{start[..size]}{ending}"
}

fn some_bytes(edit rng: Rng, noise: [u8], size: Int) -> [u8] {
  from noise

  start = rng.below(noise.size - size)
  noise[start..start + size]
}

fn contents(edit rng: Rng, noise: [u8]) -> [u8] {
  from noise

  size = if rng.below(10) == 0 { rng.between(4096, 65_536) } else { rng.below(4096) }
  some_bytes(edit rng, noise, size)
}

fn Home.create_file(edit self) {
  path = @new_path(@rng.below(@folders.size))
  @fs.write(path, contents(edit @rng, @noise))
  @files.push(path)
}

fn Home.fill(edit self) {
  @folders.push("")
  while @folders.size <= folder_count {
    parent = @rng.below(@folders.size)
    if @folders[parent].count("/") == 5 { continue }
    path = @new_path(parent)
    @fs.make_folder(path)
    @folders.push(path)
  }

  for _ in 0..file_count { @create_file() }
  @fs.write(database, "")
  for at in 0..database_blocks * block_size by 65_536 {
    @fs.write_at(database, at, some_bytes(edit @rng, @noise, 65_536))
  }
}

fn Home.change(edit self, hour: Int) {
  among = if @rng.below(10) == 0 { @files.size } else { busy_files }
  file = @rng.between(log_files, among - 1)
  match @rng.below(100) {
    0..=39 => @fs.write(@files[file], contents(edit @rng, @noise))
    40..=54 => {
      temporary = "{@files[file]}.tmp"
      @fs.write(temporary, contents(edit @rng, @noise))
      @fs.rename(temporary, @files[file])
    }
    55..=72 => {
      log = @files[@rng.below(log_files)]
      line = some_bytes(edit @rng, @noise, @rng.between(40, 400))
      @fs.write_at(log, size_of(@fs.live().stat(log)), line)
    }
    73..=87 => {
      offset = @rng.below(database_blocks) * block_size
      @fs.write_at(database, offset, some_bytes(edit @rng, @noise, block_size))
    }
    88..=92 => {
      @create_file()
      @events.push((hour, :created))
    }
    93..=97 => {
      index = @rng.between(busy_files, @files.size - 1)
      @fs.remove(@files[index])
      @events.push((hour, :removed(index, @files.swap_remove(index))))
    }
    else => @fs.resize(@files[@rng.below(busy_files)], @rng.below(8192))
  }
}

fn Home.look(edit self, edit buffer: [u8]) {
  is_live = @kept.is_empty() or @rng.below(2) == 0
  view = if is_live { @fs.live() } else { @fs.snapshot(@kept[@rng.below(@kept.size)].1) }
  path = @files[@rng.below(if @rng.below(2) == 0 { busy_files } else { @files.size })]
  match @rng.below(100) {
    // A file may be newer than the snapshot.
    0..=44 => mix_bytes(edit @digest, view.read(path) catch :not_found { [] })
    45..=49 => {
      count = view.read_at(database, @rng.below(database_blocks) * block_size, edit buffer)
      mix_bytes(edit @digest, buffer[..count])
    }
    50..=84 => mix(edit @digest, size_of(view.stat(path)))
    else => for entry in view.list(@folders[@rng.below(@folders.size)]) {
      mix(edit @digest, entry.name.size + size_of(entry.item))
    }
  }
}

fn Home.delete(edit self, name: Str) {
  price = @fs.blocks_freed_by_deleting(name)
  if @fs.delete_snapshot(name) != price { panic("a deletion didn't free what was predicted") }
  mix(edit @digest, price)
}

fn is_worth_keeping(taken: Int, now: Int) -> Bool {
  age = now - taken
  age < day or (taken % day == 0 and age < month) or (taken % month == 0 and age < 12 * month)
}

fn Home.snapshot_and_thin(edit self, hour: Int) {
  name = "hourly-{hour}"
  @fs.take_snapshot(name)
  @kept.push((hour, name))
  while @kept.find_where(((taken, _)) => not is_worth_keeping(taken, hour)) is some(index) {
    @delete(@kept.remove(index).1)
  }

  mix(edit @digest, @fs.used_blocks())
}

fn Home.roll_back(edit self) {
  @kept.truncate(@kept.size - @rng.below(4))
  (hour, name) = @kept[@kept.size - 1]
  @fs.roll_back(name, delete_newer: true)
  for (when, event) in reverse @events {
    if when <= hour { break }
    match event {
      :created => @files.pop()
      :removed(index, path) => {
        @files.push(path)
        @files.swap(index, @files.size - 1)
      }
    }
  }

  @events.clear()
}

// allow(may-not-terminate): each call goes one folder down.
fn read_all(view: View, folder: Str, edit digest: u64) {
  for entry in view.list(folder) {
    path = "{folder}/{entry.name}"
    match entry.item {
      :folder => read_all(view, path, edit digest)
      :file(_) => mix_bytes(edit digest, view.read(path))
    }
  }
}

fn timed<E>(edit spent: [Duration], phase: Phase, action: fn() fails E) fails E {
  start = Clock.monotonic()
  action()
  spent[Int(phase)] += Clock.monotonic() - start
}

fn main() {
  hours = Env.args().first()?.to_int() else (365 * day)
  var rng = random.new(1), spent = Phase.all.map(_ => 0s), buffer = [u8(0); block_size]
  noise = rng.bytes(1 << 18)
  var home = Home { fs: FileSystem.new(1 << 24), rng, noise }

  timed(edit spent, :setup, () => home.fill())
  for hour in 1..=hours {
    timed(edit spent, :changes, () => {
      for _ in 0..200 { home.change(hour) }
    })

    timed(edit spent, :reads, () => {
      for _ in 0..200 { home.look(edit buffer) }
    })

    timed(edit spent, :snapshots, () => home.snapshot_and_thin(hour))
    if hour % day == 0 {
      timed(edit spent, :daily_prices, () => {
        for name in home.fs.snapshots() {
          mix(edit home.digest, home.fs.blocks_freed_by_deleting(name))
        }
      })
    }

    if hour % (7 * day) == 0 { timed(edit spent, :rollbacks, () => home.roll_back()) }
    if hour % month == 0 {
      name = home.kept[home.rng.below(home.kept.size)].1
      timed(edit spent, :full_reads, () => read_all(home.fs.snapshot(name), "", edit home.digest))
    }
  }

  Console.print("{home.fs.used_blocks()} blocks with {home.kept.size} snapshots")
  timed(edit spent, :teardown, () => {
    for name in home.fs.snapshots() { home.delete(name) }
  })

  Console.print("{home.fs.used_blocks()} blocks with none, and the digest is {home.digest}")
  for phase in Phase.all { Log.line("{phase} {spent[Int(phase)].ms()} ms") }
}
