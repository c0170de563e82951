# snapfs

A copy-on-write file system on a simulated disk in memory, for keeping many versions of some files
without keeping many copies. Taking a snapshot uses no blocks, and you can ask exactly how many
deleting one would free.

Add it to a program with `stet add PATH/TO/THIS/FOLDER local/snapfs`, and then:

```stet
import local/snapfs { FileSystem }

fn main() {
  var fs = FileSystem.new(1000)  // It has room for 1,000 blocks of 4 KiB.
  fs.write("/essay", "first draft")
  fs.take_snapshot("09:00")
  fs.write("/essay", "second draft")
  fs.take_snapshot("10:00")
  Console.print(fs.snapshot("09:00").read("/essay").utf8_lossy())  // first draft

  fs.remove("/essay")
  fs.roll_back("10:00")
  Console.print(fs.live().read("/essay").utf8_lossy())  // second draft

  Console.print("{fs.blocks_freed_by_deleting("09:00")}")  // 2
  Console.print("{fs.delete_snapshot("09:00")}")  // 2
}
```

demo/main.stet is a longer example. Build it with `stet build demo/main.stet -o tmp/demo`.

| Call | What it does |
|-|-|
| `write(path, bytes)` | Creates a file, or replaces all that it holds. |
| `write_at(path, offset, bytes)`, `resize(path, size)` | Change part of a file. A gap reads as zeros and takes no space. |
| `make_folder(path)`, `remove(path)` | Make a folder, and remove a file or an empty folder. |
| `rename(old_path, new_path)` | Moves a file or a folder. Only a file can be replaced, and only by a file. |
| `live()`, `snapshot(name)` | Return a View, which has `read`, `read_at`, `list` and `stat`. |
| `take_snapshot(name)`, `snapshots()` | Take a snapshot, and list them from oldest to newest. |
| `blocks_freed_by_deleting(name)` | Predicts what deleting just that snapshot would free. |
| `delete_snapshot(name)` | Deletes any snapshot, and returns how many blocks that freed. |
| `roll_back(name)` | Discards all changes since a snapshot. If there are newer ones, it fails, unless you pass `delete_newer: true` to delete them. |
| `used_blocks()`, `free_blocks()` | Count the space, including what names and indexes take. |

A call that's refused fails with a `Problem`, such as `:not_found` or `:disk_full`. The format allows
names of 1,023 bytes, files of 2^62 bytes and disks of 2^32 - 1 blocks.

## How it works

Names are in one B+ tree, and each file's bytes are in a radix tree (tree/). Both are stored in
blocks, and each block has a birth time (storage/). A snapshot is just the root block and the time.

- A block born after the newest snapshot is *fresh*: no snapshot holds it, so it can be changed or
  freed. Any other is copied to a fresh one before it's changed.
- When the live tree drops a block that isn't fresh, it goes on the newest snapshot's *dead list*.
- Deleting a snapshot frees the blocks on its dead list that were born after the previous snapshot,
  and hands the rest to that one. Those blocks are kept apart, so a snapshot's price is always ready.
- A rollback walks only the fresh part of the live tree, and frees it.

A block always counts as 4 KiB, but takes only the memory that it uses. The versions of a page of
names or of a large index share the parts that didn't change, so copying one moves about 1 KiB. A
change also remembers which folder its path led to, which saves later calls a search for each name.

## Speed

bench/home.stet runs a year of hourly snapshots of a home folder, with 100,000 files, a database of
256 MiB, and 400 changes and reads an hour. Build it with `stet build bench/home.stet -o tmp/home`.
These were run in turn on one shared machine, whose speed varies by a factor of two:

| | Plain version | Now |
|-|-|-|
| Changes | 20.5 s | 6.8 s |
| Reads, stats and listings | 21.8 s | 5.7 s |
| Reading a whole snapshot, 12 times | 5.3 s | 3.0 s |
| Taking, pricing and deleting snapshots | 0.3 s | 0.25 s |
| The whole year | 49 s | 16 s |
| Memory | 4,084 MiB | 3,148 MiB |

About half of what's left goes to moving the files' bytes. A read of 8 MiB or more uses every core,
which adds about 1 MB to a program. With `STET_CORES=1`, the year takes 1 s longer.

bench/main.stet times single calls, long histories and odd loads. A few of those are slower than in
the plain version, by up to twice: the first change in a new or moved folder, creating names that
all start alike, using a tiny disk, and deleting from among thousands of snapshots. Taking a snapshot
takes under 0.5 µs, on average over a million. That's an average because the tables that list the
snapshots sometimes grow.

## What's proved

These are about calls that return or fail. Nothing proves that a call can't panic.

- Deleting a snapshot raises the count of free blocks by exactly the number that was predicted just
  before, and returns that number. That they're the right blocks is only tested.
- Taking or deleting a snapshot changes no byte of any block, and never calls the function through
  which names and files are read. Taking one leaves the count of free blocks as it was.
- A change that's refused leaves the file system exactly as it was.

## What's checked at run time

Every edit of a name or a file first checks that its block was born after the newest snapshot.

## What's only tested

- A snapshot's names and bytes never change, files read back as they were written, and a rollback
  restores them. Random histories are compared with a model that keeps whole copies, on roomy disks
  and on full ones.
- A block is free exactly when neither a snapshot nor the live tree uses it, and a prediction counts
  exactly the blocks that only its snapshot uses. Both are compared with a walk of every tree, after
  each step of a random history. So is the memory, of which each piece is either used once or free.
- Every answer, count of blocks and refusal is that of the plain version in tests/plain, on random
  histories. test/home.sh compares a digest of the benchmark's answers with the one that it gave.

That taking a snapshot is constant work is only measured, by bench/main.stet.
