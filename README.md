# snapfs

A copy-on-write file system on a simulated disk in memory, for keeping many versions of some files
without keeping many copies. Taking a snapshot uses no blocks, and you can ask exactly how many
deleting one would free.

Add it to a program with `stet add PATH/TO/THIS/FOLDER local/snapfs`, and then:

```stet
import local/snapfs { FileSystem }

fn main() {
  var fs = FileSystem.new(1000)  // It has room for 1,000 blocks of 4 KiB.
  fs.write("/essay", "first draft")
  fs.take_snapshot("09:00")
  fs.write("/essay", "second draft")
  fs.take_snapshot("10:00")
  Console.print(fs.snapshot("09:00").read("/essay").utf8_lossy())  // first draft

  fs.remove("/essay")
  fs.roll_back("10:00")
  Console.print(fs.live().read("/essay").utf8_lossy())  // second draft

  Console.print("{fs.blocks_freed_by_deleting("09:00")}")  // 2
  Console.print("{fs.delete_snapshot("09:00")}")  // 2
}
```

demo/main.stet is a longer example. Build it with `stet build demo/main.stet -o tmp/demo`.

| Call | What it does |
|-|-|
| `write(path, bytes)` | Creates a file, or replaces all that it holds. |
| `write_at(path, offset, bytes)`, `resize(path, size)` | Change part of a file. A gap reads as zeros and takes no space. |
| `make_folder(path)`, `remove(path)` | Make a folder, and remove a file or an empty folder. |
| `rename(old_path, new_path)` | Moves a file or a folder. Only a file can be replaced, and only by a file. |
| `live()`, `snapshot(name)` | Return a View, which has `read`, `read_at`, `list` and `stat`. |
| `take_snapshot(name)`, `snapshots()` | Take a snapshot, and list them from oldest to newest. |
| `blocks_freed_by_deleting(name)` | Predicts what deleting just that snapshot would free. |
| `delete_snapshot(name)` | Deletes any snapshot, and returns how many blocks that freed. |
| `roll_back(name)` | Discards all changes since a snapshot. If there are newer ones, it fails, unless you pass `delete_newer: true` to delete them. |
| `used_blocks()`, `free_blocks()` | Count the space, including what names and block numbers take. |

A call that's refused fails with a `Problem`, such as `:not_found` or `:disk_full`. The format allows
names of 1,023 bytes, files of 2^62 bytes and disks of 2^32 - 1 blocks.

## How it works

Names are in one B+ tree, and each file's bytes are in a radix tree (tree/). Both are stored in
blocks, and each block has a birth time (storage/). A snapshot is just the root block and the time.

- A block born after the newest snapshot is *fresh*: no snapshot holds it, so it can be changed or
  freed. Any other is copied to a fresh one before it's changed.
- When the live tree drops a block that isn't fresh, it goes on the newest snapshot's *dead list*.
- Deleting a snapshot frees the blocks on its dead list that were born after the previous snapshot,
  and hands the rest to that one. A dead list is grouped by birth time, and a group is freed or
  handed on in one step, however many blocks it has.
- A rollback walks only the fresh part of the live tree, and frees it.

bench/main.stet times a year of hourly snapshots over 250,000 small files and one of 1 GiB. On one
core, reading or overwriting a block took about 0.7 µs, creating a small file 1.5 µs, and deleting a
snapshot 4 µs. Taking a snapshot took 0.15 µs, on average over a million. That's an average because
the hash tables that list the snapshots sometimes grow.

## What's proved

These are about calls that return or fail. Nothing proves that a call can't panic.

- Deleting a snapshot raises the count of free blocks by exactly the number that was predicted just
  before, and returns that number. That they're the right blocks is only tested.
- Taking or deleting a snapshot changes no byte of any block, and never calls the function through
  which names and files are read. Taking one leaves the count of free blocks as it was.
- A change that's refused leaves the file system exactly as it was.

## What's checked at run time

Every edit of a name or a file first checks that its block was born after the newest snapshot.

## What's only tested

- A snapshot's names and bytes never change, files read back as they were written, and a rollback
  restores them. Random histories are compared with a model that keeps whole copies, on roomy disks
  and on full ones.
- A block is free exactly when neither a snapshot nor the live tree uses it, and a prediction counts
  exactly the blocks that only its snapshot uses. Both are compared with a walk of every tree, after
  each step of a random history.

That taking a snapshot is constant work is only measured, by the benchmark.
