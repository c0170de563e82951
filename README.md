# snapfs

snapfs is a Stet package for keeping many versions of some files without keeping many copies. It's a
copy-on-write file system on a simulated disk, which lives in your program's memory and is gone when
the program ends. You can take a snapshot of all the files, read it later, bring back one file from
it or roll back to it. Taking one uses no blocks, and you can ask exactly how many deleting it would
free.

**To use it,** run `stet add PATH/TO/THIS/FOLDER local/snapfs` in your program's folder. Then put
this in src/main.stet, and run it with `stet run`. Each comment after a `print` shows what it
prints.

```stet
import local/snapfs { FileSystem }

fn main() {
  var fs = FileSystem.new(1000)  // It has room for 1,000 blocks of 4 KiB.
  fs.write("/essay", "first draft")
  fs.take_snapshot("09:00")
  fs.write("/essay", "second draft")
  fs.take_snapshot("10:00")
  Console.print(fs.snapshot("09:00").read("/essay").utf8_lossy())  // first draft

  fs.remove("/essay")
  fs.roll_back("10:00")
  Console.print(fs.live().read("/essay").utf8_lossy())  // second draft

  Console.print("{fs.blocks_freed_by_deleting("09:00")}")  // 2
  Console.print("{fs.delete_snapshot("09:00")}")  // 2
}
```

The other examples here are whole programs too. For a longer one, run `stet run demo/main.stet` in
this folder.

**It's proved** that a refused change changes nothing, that a pinned snapshot is never deleted, and
that deleting a snapshot frees as many blocks as was predicted. On one condition, it's also proved
that a snapshot's blocks never change, and that a block is freed just when neither a snapshot nor
the live files hold it. The condition is that the code for files and folders only changes or gives
up blocks that it has.

**It's only tested** that the condition holds, that your files read back as you wrote them, and that
each change takes the right blocks. Speed and memory are only measured. The details are under
[What's proved](#whats-proved) and [What's only tested](#whats-only-tested).

## Where things are

| Place | What's there |
|-|-|
| snapfs.stet, calls/, problem.stet | These have the public types, the public calls and the reasons for a refusal. |
| tree/ | This stores names and files in blocks. |
| storage/ | This hands out blocks, keeps the snapshots, and decides when a block is freed. |
| tests/ | These test the public calls, with a file for each subject and helpers in tests/support. A test that looks inside a module is beside that module. |
| tests/plain/ | This is the *plain version*, a slower and simpler file system that's kept as a reference. The package has to give the same answers and counts of blocks. |
| test/ | These scripts run built programs, mostly to check time and memory at large sizes. They pass or fail, and need several GiB. |
| bench/ | These programs print timings for you to read. |
| proofs/ | Stet saves long searches for proofs here. |
| SPEC.md, NOTES.md | These have the brief, the rules that must always hold, and the smaller rules. |

To check a change, run `stet prove --thorough` and `stet test --thorough --scripts`. Without
`--scripts`, the second leaves out test/.

## The calls

The *live* files are the ones that you can change. A snapshot's *price* is the number of blocks that
deleting it would free. Files are stored in *pieces* of 4 KiB, and a *gap* is one or more whole
pieces that aren't written.

| Call | What it does |
|-|-|
| `write(path, bytes)` | Creates a file, or replaces all that it holds. |
| `write_at(path, offset, bytes)`, `resize(path, size)` | Change part of a file. A gap reads as zeros and takes no space. |
| `make_folder(path)`, `remove(path)` | Make a folder, and remove a file or an empty folder. |
| `rename(old_path, new_path)` | Moves a file or a folder. Only a file can be replaced, and only by a file. |
| `live()`, `snapshot(name)` | Return a View, which has `read`, `read_at`, `list` and `stat`. |
| `take_snapshot(name)`, `snapshots()` | Take a snapshot, and list them from oldest to newest. |
| `blocks_freed_by_deleting(name)` | Predicts what deleting just that snapshot would free. |
| `delete_snapshot(name)` | Deletes any snapshot that isn't pinned, and returns how many blocks that freed. |
| `blocks_freed_by_deleting_group(names)` | Predicts what deleting all of those would free, including the blocks that only they share. |
| `delete_group(names)` | Deletes all of those or none, and returns how many blocks that freed. |
| `pin_snapshot(name)`, `unpin_snapshot(name)`, `pinned_snapshots()` | Protect a snapshot, stop protecting it, and list the pinned ones from oldest to newest. A call that would delete one fails with `:snapshot_pinned`. |
| `plan_for_free_blocks(wanted)` | Says which unpinned snapshots to delete to have that many free blocks in all. |
| `restore(name, path)` | Makes one live file what it is in a snapshot, and changes nothing else. |
| `roll_back(name)` | Discards all changes since a snapshot. If there are newer ones, it fails, unless you pass `delete_newer: true` to delete them and none is pinned. |
| `used_blocks()`, `free_blocks()` | Count the space, including what names and indexes take. |

A call that's refused fails with a `Problem`, such as `:not_found` or `:disk_full`. The format allows
names of 1,023 bytes, files of 2^62 bytes and disks of 2^32 - 1 blocks.

`read(path)` returns a whole file of up to 1 GiB (2^30 bytes), counting its gaps, and refuses a
larger one as `:too_large`. There are two ways to read a larger file:

- `read_at(path, offset, edit buffer)` reads any file, one buffer at a time.
- `read(path, max_size: n)` replaces the limit with a lower or a higher one. If you raise it, it's up
  to you to have the memory. A file of more than 2^48 bytes is refused whatever you pass.

## Bringing back one file

```stet
import local/snapfs { FileSystem }

fn main() {
  var fs = FileSystem.new(1000)
  fs.write("/essay", "first draft")
  fs.take_snapshot("09:00")
  fs.write("/essay", "a bad edit")
  fs.write("/notes", "worth keeping")

  fs.restore("09:00", "/essay")  // It's replaced if it's there, and created if it isn't.
  Console.print(fs.live().read("/essay").utf8_lossy())  // first draft
  Console.print(fs.live().read("/notes").utf8_lossy())  // worth keeping
}
```

You can restore a file of any size, from any snapshot, pinned or not. Folders aren't restored, and
missing ones aren't made.

A restore takes blocks only for the 4 KiB pieces that differ from the snapshot's, the indexes above
those, and the pages of names that a write would need. So undoing a one-byte change to a file of
40 MiB takes 4 blocks or so. Pieces at the same offset are compared by what they read as, whatever
the two files' sizes. But a gap differs from written zeros, so the file gets exactly the snapshot's
gaps. If the live file already has the snapshot's size, bytes and gaps, a restore does nothing and
needs no block. If there's no live file, every piece is copied.

It's refused for the first of these that applies:

1. If the snapshot is unknown, it fails with `:no_such_snapshot`.
2. If the path isn't a file in the snapshot, it fails as a read there would, such as with `:not_found`.
3. If a file can't be at that path now, it fails as a write would, such as with `:is_a_folder`.
4. If there isn't room, counting the blocks that the restore frees, it fails with `:disk_full`.

## Getting out of a full disk

A block that several snapshots hold is in none of their own prices, so a large file that you removed
may only come back with a whole group of them. Pin the ones that you need, and ask for a plan:

```stet
import local/snapfs { FileSystem, block_size }

fn main() {
  var fs = FileSystem.new(21)
  fs.write("/essay", "first draft")
  fs.take_snapshot("09:00")
  fs.write("/essay", "a bad edit")
  fs.write("/video", List.filled(15 * block_size, u8(7)))
  for name in ["10:00", "11:00"] { fs.take_snapshot(name) }
  fs.remove("/video")
  Console.print("{fs.free_blocks()}")  // 0

  fs.pin_snapshot("09:00")  // The essay is going to be restored from this one.
  plan = fs.plan_for_free_blocks(10)  // That's 10 in all, counting any that are free already.
  Console.print(plan.join(" and "))  // 10:00 and 11:00
  Console.print("{fs.delete_group(plan)}")  // 17

  fs.restore("09:00", "/essay")
  Console.print(fs.live().read("/essay").utf8_lossy())  // first draft
}
```

Pinning, planning and deleting need no block, so they work on a full disk. Afterward, try the change
that was refused again.

**Pin any snapshot that you mean to restore from,** before you ask for the plan. A plan starts with
the oldest snapshots, and may otherwise name the very one that you need.

**Ask for some blocks to spare.** Adding or moving a name may be refused with a few blocks free, since
it asks for enough to split every page of names on its way. That's more if names are many and long.
Among 100,000 names of 1,023 bytes, a rename can be refused with 12 blocks free.

A plan takes the unpinned snapshots from the oldest on until they're enough, and then spares each
one that it can, from the newest back. So it needs every snapshot that it names, though another group
might be shorter. It's for the disk as it is now, so delete it before you change anything else.

If all the unpinned snapshots aren't enough, the plan fails with `:disk_full`. Ask for less, or unpin
some. If it's the live files that take the space, remove one and plan again. Where even that removal
is refused, first delete the snapshots that hold its page of names, though their price may be 0.

## How much memory to allow

A disk takes memory only as it fills. For a full one, allow about **4 times its size plus 4 MiB**,
which is 160 MiB for 10,000 blocks:

| What takes it | Times the disk's size |
|-|-|
| The stored names and bytes, if they're mostly files' bytes | About 1, or less if the files are small |
| The same, if they're mostly short names of folders or empty files | About 2, and at most about 3 |
| Using folders, however many, deep or long-named | At most 1 more, plus 4 MiB |

That doesn't count these:

- Snapshots take no blocks, so the capacity doesn't limit them. Each takes about 300 bytes and its
  name, and 16 bytes for each block or name that it holds and the next version doesn't.
- What a call returns is yours. A whole read counts the file's gaps, and a listing has every name.
- A rollback needs about 30 bytes for each block or name that it discards.
- Freed memory is used again, but only goes back to the system when the file system is dropped. Some
  may be in scraps that are too small for a larger block.

## How it works

Names are in one B+ tree, and each file's bytes are in a radix tree (tree/). The first is made of
*pages* of names, and the second of pieces and the *indexes* above them. Each of those is a block,
and has a birth time (storage/). A snapshot is just the root block and the time.

- A block born after the newest snapshot is *fresh*: no snapshot holds it, so it can be changed or
  freed. Any other is copied to a fresh one before it's changed.
- When the live tree drops a block that isn't fresh, it goes on the newest snapshot's *dead list*.
- Deleting a snapshot frees the blocks on its dead list that were born after the previous snapshot,
  and hands the rest to that one. Those blocks are kept apart, so a snapshot's price is always ready.
- A group's price counts the blocks on each member's dead list that were born after the nearest
  older snapshot that stays.
- A plan adds up that price from the oldest snapshot on. Then it goes back, and acts out the
  deletions that it needs on copies of the dead lists, so it never prices a group from scratch.
- A rollback walks only the fresh part of the live tree, and frees it.
- A restore walks the two trees side by side, and steps over the gaps and the blocks that they share.
  It copies the pieces that differ. It can't take the snapshot's own blocks for those, since the dead
  lists rely on the live tree never taking back one that it dropped.

A block always counts as 4 KiB, but takes only the memory that it uses. The versions of a page of
names or of a large index share the parts that didn't change, so copying one moves about 1 KiB. A
change also remembers which folder its path led to, which saves later calls a search for each name.
That cache has a budget, and starts again from nothing when it's full. It has room for about 1,500
folders, and 1.5 more for each block of the disk, or half as many if their paths are 500 bytes long.

## Speed

bench/home.stet runs a year of hourly snapshots of a home folder, with 100,000 files, a database of
256 MiB, and 400 changes and reads an hour. Build it with `stet build bench/home.stet -o tmp/home`.

The table compares the package with the plain version in tests/plain, which stores every block as
4,096 bytes and has no cache. They were run in turn on one shared machine, whose speed varies by a
factor of two.

| | Plain version | This package |
|-|-|-|
| Changes | 20.5 s | 6.8 s |
| Reads, stats and listings | 21.8 s | 5.7 s |
| Reading a whole snapshot, 12 times | 5.3 s | 3.0 s |
| Taking, pricing and deleting snapshots | 0.3 s | 0.25 s |
| The whole year | 49 s | 16 s |
| Memory | 4,084 MiB | 3,148 MiB |

About half of the package's time goes to moving the files' bytes. A read of 8 MiB or more uses every core,
which adds about 1 MB to a program. With `STET_CORES=1`, the year takes 1 s longer.

bench/main.stet times single calls, long histories and odd loads. A few of those are slower than in
the plain version, by up to twice: the first change in a new or moved folder, creating names that
all start alike, using a tiny disk, and deleting from among thousands of snapshots. Taking a snapshot
takes under 0.5 µs, on average over a million. That's an average because the tables that list the
snapshots sometimes grow.

If more folders are in use at once than the cache has room for, calls in them take 2 to 8 times as
long. With ordinary paths, that takes more folders than the disk has blocks.

With 20,000 snapshots, pricing them all, making a plan and deleting it each take under 10 ms. With
100,000 they take 15 to 65 ms (test/many_snapshots.stet).

A restore takes about 1 µs for each block that it copies or compares, whatever the file's gaps.
That's 0.2 s for 1 GiB of data, and 10 µs for a file of 2^62 bytes with data only at its ends
(test/large_restore.stet). Undoing a one-byte change to a file of 4 GiB takes 0.1 ms.

## What's proved

The proofs are mostly about snapshots and the blocks that they hold. **What's in your files is only
tested.** So is which blocks a change to a file takes or gives up, and whether there's room for it.
For example, it's proved (on the condition below) that a snapshot's blocks never change, and it's
tested that reading the snapshot gives you the names and bytes that you saved.

A proof rules out a panic only where it says so, and none rules out running out of memory.

### These always hold

Changes and reads:

- A change that's refused leaves the file system exactly as it was.
- No change stores a name that's too long, no `write_at` goes past 2^62 bytes, and no `read_at` goes
  past the end of its file.
- `read` returns exactly as many bytes as `stat` says the file has, or is refused as `:too_large`
  before the file is loaded. It's refused exactly when the size is over `max_size` (1 GiB by default)
  or over 2^48.

Snapshots:

- No call changes a snapshot's name, time or root block. A deletion removes only the snapshots that
  it names, and a rollback only the newer ones.
- Deleting a snapshot frees exactly as many blocks as was predicted, and returns that number.
- A deletion, of one snapshot or a group, is refused if a name is unknown, or else if one is pinned.
  A price is refused if a name is unknown. Nothing else refuses them.
- Taking, pinning, unpinning or deleting snapshots leaves the live tree with the same root block and
  the same blocks. Taking, pinning and unpinning also leave the disk and the dead lists as they were.
- Taking or deleting snapshots neither reads nor writes a byte of any block. A group's price and a
  plan read none either.
- Listing the snapshots never panics, and nor does opening or pricing one. Taking one panics only if
  the 64-bit clock runs out. Deleting one can panic only in the step that frees a block.

Pins and plans:

- No call deletes a snapshot while it's pinned.
- Only pinning and unpinning change a pin, and only the one that they name. A new snapshot isn't
  pinned. `pinned_snapshots()` lists exactly the pinned ones, oldest first.
- A plan names only unpinned snapshots, each once, oldest first. It's empty if there's enough room
  already.

Rollbacks and restores:

- A rollback gives the live tree the snapshot's root block. It's refused only if there's no such
  snapshot, there are newer ones that it wasn't told to delete, or a newer one is pinned.
- A restore is refused only for the four reasons under "Bringing back one file", in that order, and
  never as `:too_large`. Following the paths and counting the room are only tested.
- A restore succeeds and changes nothing if the live file still has the size and the root block that
  it has in the snapshot. That it also does so for any other file with the same size, bytes and gaps
  is only tested.

Inside the package:

- The step that compares two pieces for a restore calls them alike exactly when their bytes are equal,
  with zeros after the shorter one. Choosing the pieces to compare is only tested.
- The folder cache's estimate of its memory, from its number of folders and the bytes of its paths,
  is never over a third of what using folders may add. Its real memory is only measured.
- The point that's worked out for splitting a page of names leaves at least two rows in each half,
  and no more than fit. That the tree stays short as a result is only tested.
- When `remove` or `rename` drops a folder's name, the folder cache forgets that folder and those
  that it had recorded under it. The cache never answers for a time before the one stored with a path.

### These hold on one condition

The *pool* (storage/pool.stet) hands out blocks to the code for files and folders. That code may only
change or give up a block that it has, and a rollback has to give up every block that was taken since
the snapshot. **That it keeps to this is only tested.**

Below, the live tree *has* each block that it was given and hasn't given up, and a snapshot *holds*
the blocks that the live tree had when it was taken. It's only tested that those are the blocks that
your files really use, and so that removing a file gives up its blocks and no others.

- No byte of a block changes while a snapshot holds it.
- A block is in use exactly as long as a snapshot holds it or the live tree has it. So deleting a
  snapshot frees just the blocks that nothing else has. After a rollback, the live tree has exactly
  the snapshot's blocks.
- A group's price is the number of blocks that only its snapshots hold. Deleting them frees exactly
  that many, whether all at once or one by one in any order.
- A plan is the one described under "Getting out of a full disk". Deleting it gives the room that you
  asked for, and wouldn't if you spared any one snapshot. It's refused exactly when all the unpinned
  snapshots aren't enough.
- The pool's step for copying one block gives a new block with the same bytes. That a restore uses it
  to rebuild the right file is only tested.
- `used_blocks()` counts exactly the blocks in use. No two overlap, none is freed twice, and all
  other memory is free to be allocated again.
- A snapshot's dead list has each block that it holds and its successor doesn't, once. A live block
  is fresh exactly if no snapshot holds it.

## What's checked at run time

Every edit of a name or a file first checks that its block was born after the newest snapshot. That
snapshot's time is proved to be right, but the birth time comes from the tree's reference.

## What's only tested

- The proofs' one condition holds. Random histories run on a *checked* pool (storage/ledger.stet),
  which keeps a set of the live blocks with their birth times, and is proved to panic at any misuse.
  An ordinary pool doesn't pay for that.
- A root leads to exactly the blocks that the proofs take its tree to have. That's compared with a
  walk of every tree after each step, and so are the predictions and the free memory.
- Files read back as they were written, in the live tree, in each snapshot and after a rollback.
  Random histories are compared with a model that keeps whole copies, on roomy disks and full ones.
- A restored file has the snapshot's size and bytes, and no other file changes. That's compared with
  the model after each restore. The blocks that it takes are compared with the plain version, and
  with a count of the model's pieces that differ (tests/restoring.tests). test/large_restore.stet checks
  its time and memory, with huge gaps and with none.
- A file has just its written pieces and the indexes above them, whatever was done to it, and a write
  into it, a cut or a restore is refused only if what it leaves doesn't fit (tests/gaps.tests and
  tests/full_disk.tests).
- Using folders adds no more memory than the disk's size plus 4 MiB. test/folder_memory.stet
  measures the peak, with folders that are many, deep and long-named.
- `snapshots()` lists every snapshot, from oldest to newest. That's compared with the model too.
- In a name tree that has only grown, every page that came from a split has two rows or more, so
  the tree has fewer pages than names.
- The cache is given the right folders and time for a path, and a rollback forgets the right ones.
  After each step, every cached path is followed name by name in each version that it answers for.
- Rollbacks and calls on files and folders don't panic, whatever paths and numbers they get, and a
  change that doesn't fit is refused as `:disk_full`. But running out of memory ends the program, as
  a `read` of a huge sparse file can if you raise `max_size`.
- A whole read takes memory for one copy of the file, and a refused one takes none for it.
  test/large_read.stet measures the peak for a file of 1 GiB, and for larger ones that are refused.
- Every answer, count of blocks and refusal is that of the plain version in tests/plain, on random
  histories. test/home.sh compares a digest of the benchmark's answers with the one that it gave.
- The calls for groups, pins and plans don't panic, and a price, a plan or a group's deletion doesn't
  take quadratic time. test/many_snapshots.stet times those on histories of up to 100,000 snapshots.
- Taking a snapshot is constant work. test/constant_work.stet compares its usual time on a tiny file
  system with that on a large one that has a long history. A single call can still be slow, when the
  tables of snapshots grow, and bench/main.stet prints the slowest of a million (about 8 ms).
- The examples on this page print what their comments say. test/readme.sh runs them.
