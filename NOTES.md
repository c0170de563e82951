# Notes

## Open questions
- Is a gap always a whole 4 KiB piece? I took it so. If I write a byte at offset 5,000 and cut the
  file to 4,500, its second piece keeps a block, just as if I had written zeros there. To free it,
  each piece would have to know which of its bytes were written.
- Does rule 18 cover a listing, or a rollback's list of the names that it discards? I took it that it
  doesn't, since those take as much for files as for folders. README.md says what to allow for them.

## Rules that must always hold
1. A snapshot's names and bytes never change.
2. A block is freed only when neither a snapshot nor the live tree uses it, and then it's freed at once.
3. The space predicted for deleting a snapshot is the space that comes back.
4. I read back what I wrote, and after a rollback I read exactly what the snapshot holds.
5. A change that's refused, even by a full disk, changes nothing.
6. Taking a snapshot is constant work on average, and never depends on my files. It may pause now
   and then, as the tables of snapshots grow. Deleting one looks at dead lists and never at my files.
7. A whole read that gives no `max_size` never takes memory for more than 1 GiB of a file, whatever
   size the file has.
8. A whole read gives me every byte of the file or is refused. It never gives me just a part.
9. The price of a group is exactly the space that comes back when I delete it, whether all at once
   or one by one in any order.
10. No call deletes a snapshot while it's pinned.
11. Deleting what a plan names gives me the room that I asked for, and wouldn't if I spared any one
    of them.
12. Groups, pins and plans need no block, and never look at my files. The work of a price, a group's
    deletion or a plan doesn't grow with the square of the number of snapshots.
13. After a restore, the live file has exactly the size, the bytes and the gaps that it has in the
    snapshot.
14. A restore changes no other file, and no pin.
15. A restore takes blocks only for the pieces that differ from the snapshot's, the indexes above
    those, and the pages of names that a write would need. Its time and memory don't grow with the
    size of the file's gaps.
16. Restoring a file that already has the snapshot's size, bytes and gaps does nothing, and needs no
    block.
17. A part of a file that's all gap takes no block, whatever was done to the file before. A file has
    just its written pieces and the indexes above them.
18. Using my folders, however many, deep or long-named, never adds more than the disk's size plus
    4 MiB to the memory that the stored names and bytes take. No call is refused for this.

## Other rules
- A path always starts from the root folder, with or without a leading `/`. Repeated and trailing
  slashes are ignored, and `.` and `..` are refused. Any other text is a name, compared byte by byte.
- Writing no bytes changes nothing, even past the end of a file. Zeros that are written take space,
  and only a gap doesn't. A piece counts as written until a cut takes off all of it.
- A cut is refused only if what it leaves doesn't fit. Like a write, it copies the piece that it
  falls in and the indexes above that, if a snapshot holds them and they still lead to data.
- The limit on a whole read goes only by the file's size in the version that's being read, whether
  that's live or a snapshot. It doesn't matter how large or full the disk is.
- Space is counted in whole blocks, whatever memory they take.
- A snapshot's name can be any text, and can be used again once that snapshot is deleted.
- A rollback past newer snapshots is refused as `newer_snapshots`, unless it's told to delete them.
  Then it's refused as `snapshot_pinned` if any of those is pinned. I can roll back to a pinned
  snapshot, and a rollback changes no pin.
- A group is any list of snapshots' names, and a repeated name counts once. An empty one costs 0.
  It's deleted whole or not at all. An unknown name is `no_such_snapshot`, even if another is pinned.
- Pins aren't counted: pinning twice or unpinning twice does nothing more. A new snapshot is never
  pinned, even if an earlier one had its name. A pin changes no price.
- A plan is for a number of free blocks in all, and is empty if that many are free. Otherwise it
  takes the unpinned snapshots from the oldest on until they're enough, and then spares each one that
  it can, from the newest back. It's refused as `disk_full` if all of them aren't enough.
- A restore is refused for the first of these: the snapshot is unknown, the path isn't a file there
  (as a read would say), a file can't be at that path now (as a write would say), or there isn't
  room. The blocks that the restore frees count as room. No file is too large for it.
- A restore compares the pieces at the same offset by what they read as, with zeros past the end of
  either file. A gap differs from written zeros. If the saved file needs more levels of indexes than
  the live one has, those take blocks too.
- A block that no snapshot holds may be rewritten in place. So the first change after a snapshot goes
  to a new block, and later ones reuse that block, even on a full disk.
- No blocks are kept in reserve. On a full disk, even a removal is refused if a snapshot holds the
  page that has the name. Taking and deleting snapshots, and rolling back, never need a block.
- A change that adds or moves a name may be refused with a few blocks still free, since it asks for
  enough to split every page on its way. A rename also counts a page twice if both names are under
  it, and a removal asks for a copy of each page on its way that a snapshot holds. Other changes are
  refused only if they need more blocks than there are.
