# Reviews

## 2027-01-07, at 2698d90

I found one small bug, and no lost data, wrong bytes or wrong price.

### Bug: cutting a file short leaves blocks in its gaps, and they add up

```stet
var fs = FileSystem.new(100)
fs.write("/a", "")
for i in 1..=1000 {
  fs.write_at("/a", (i << 22) + 8192, "x")
  fs.resize("/a", (i << 22) + 4096)  // This cuts off the byte that was just written.
}
```

**The right answer:** every call works, and only a few blocks are in use at the end. There's no
snapshot, and after each round the file is all gap. README.md says that a gap "takes no space", and
NOTES.md allows only "the few index blocks that a longer file needs". The same file made by one
`resize` leaves 1 block in use.

**What it did:** each round kept one more block. The `write_at` of round 98 failed with `disk_full`,
with 99 blocks in use and no data stored, and so did a write of 6,000 bytes to another file. On a
large disk the loop ends with 1,002 in use. It takes a sparse file that's cut again and again, and
loses about one block for each 4 MiB of it. Removing the file gives them back.

### For the owner to decide

These are gaps that README.md or NOTES.md names. I tried each, and it could hurt a user.

1. **Should undoing a small change need room for the whole file?** On a disk of 15,000 blocks, I wrote
   40 MiB, took a snapshot and changed one byte. The restore was refused as `disk_full` with 4,744
   blocks free, and no plan could make the room. No call says how many blocks a restore needs, so a
   caller has to guess what to ask a plan for.
2. **Should restoring a file again be free, if it hasn't changed since the last restore?** Restoring
   that file and taking a snapshot, three times over on a larger disk, went from 10,252 blocks to
   20,504, 30,756 and 41,008. A job that resets a file every hour stores a whole copy every hour.

Two more still behave as the owner has settled. A full disk refuses to remove a file that a snapshot
holds, and a `read` with `max_size` raised past the memory that there is ends the program.

### What I tried

All of it ran from an outside program that imports the package.

- 21,000 random histories of 1,500 steps, against the model of whole copies, on disks of 3 to 100,000
  blocks. They had every kind of change, offsets at the edges of all five index levels, names of up
  to 1,023 bytes, shared prefixes, NULs and other odd text, and several spellings of a path. Prices
  and plans were right, and emptying the disk always left 0 blocks in use.
- 350,000 of their `disk_full` refusals of a change to an existing file, replayed on a large disk.
  Each really needed more blocks than were free.
- Twelve odd loads, at 50,000 and 200,000 steps: identical snapshots, deletions in several orders,
  restores of every file, repeated moves and rollbacks, scattered writes and fragmented memory. They
  scaled about linearly, except for a plan before every write, which also grows with the number of
  old pins (20 µs a plan with 2,000 of them).
- A disk of 0 blocks, the least and greatest numbers, reads that use several cores, and the calls in
  README.md's first example.
- Six slips, planted together in a copy. Every proof still passed, so README.md now says plainly that
  these jobs are only tested: a removal that keeps the file's blocks, a rename that gives them up, a
  restore that copies no bytes, a new folder that doesn't look for room, a split that ignores the
  proved point, and a rollback that leaves the folder cache alone.

## 2027-01-07, a second look, at abfe816

I found no new bug. The code hasn't changed since the review above, so its bug and its two questions
are still open.

### For the owner to decide

NOTES.md names both of these gaps. I tried each, and it could hurt a user.

1. **Should a disk's capacity roughly bound its memory?** On a disk of 10,000 blocks (39 MiB), I made
   folders inside one folder until it was full, writing and removing one empty file in each. Those
   683,000 folders took 243 MiB if the outer folder's name had 10 bytes, and 894 MiB if it had 1,000.
   NOTES.md says only that a page of short names takes more than 4 KiB. A program that lets strangers
   make folders can need 23 times its disk, and running out of memory ends it.
2. **Should a caller be told how much room a rename needs?** With 100,000 empty files and no
   snapshot, one was refused as `disk_full` with 4 blocks free when names had 100 bytes, and with 12
   free when they had 1,023. A caller that asks a plan for a block or two may be refused again.

### What I tried

The review above ran many short histories, so I went for large ones, and for the ways that a caller
uses the package. All of it ran from a program that got the package by `stet add`.

- 322 random histories of 50,000 to 8,000,000 steps, against a new model. The largest ended with
  755,000 files in 70,000 folders, and had up to 33,000 snapshots. Folders moved, files were restored,
  and half of the folders' names were built to collide in the folder cache, some at the hash 0. A twin
  disk made the same changes without the snapshots that were later deleted. A group's price and a plan
  always came to exactly the twin's space, and emptying the disk left 0 blocks in use.
- A file of 4,200 MiB with no gaps, changed and cut at 2^32 bytes, and then restored in 2 s. Every
  byte was right, read in pieces and whole, with 8.5 GiB of blocks in memory.
- Seven steady loads of 4,000,000 rounds, such as rotating snapshots, pins and logs, and folders that
  are made and rolled back. None took more than 60 MiB, or leaked blocks.
- Removing all but a few of 200,000 names. With names of up to 255 bytes, what's left takes about as
  many pages as a new tree would. With 1,023 bytes it takes up to 2.5 times as many.
- Eight tasks that read one View, and eight that write, snapshot and restore on one shared disk.
  Changing files while looping over a listing doesn't copy the disk, and using a View after a change
  doesn't compile.
- The ticket's "as fast as before", against 694b2bd. Rewriting a file takes as long as it did.
  Removing, cutting and rolling back take about as long on a dense file, and less on a sparse one.
- `.` and `..` after a name that's missing or is a file. `stat("/nope/../a")` gives none, and isn't
  refused as `stat("/folder/../a")` is. I don't count that, since a path's first problem decides.
