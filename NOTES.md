# Notes

## Rules that must always hold
1. A snapshot's names and bytes never change, and no call deletes a snapshot while it's pinned.
2. A block is freed only when neither a snapshot nor the live tree uses it, and then it's freed at once.
3. The price of a snapshot or a group is exactly the space that comes back when I delete it, whether
   all at once or one by one in any order.
4. Deleting what a plan names gives me the room that I asked for, and wouldn't if I spared any one
   of them.
5. Taking, pinning, pricing and deleting snapshots, and making a plan, need no block and never look
   at my files. Taking one is constant work on average, though it may pause as the tables of
   snapshots grow. The work of a price, a deletion or a plan doesn't grow with the square of the
   number of snapshots.
6. I read back what I wrote, and after a rollback I read exactly what the snapshot holds.
7. A change that's refused, even by a full disk, changes nothing.
8. A whole read gives me every byte of the file or is refused. With no `max_size`, it never takes
   memory for more than 1 GiB of the file, whatever size that has.
9. A restore gives the live file exactly the snapshot's size, bytes and gaps, and changes no other
   file and no pin. It takes blocks only for the pieces that differ, the indexes above those, and the
   pages of names that a write would need, so it does nothing if the file is already the same. Its
   time and memory don't grow with the size of the file's gaps.
10. A file takes blocks only for its written pieces and the indexes above them, whatever was done to
    it before. A piece is 4 KiB, and a gap is a whole piece that isn't written.
11. Using my folders, however many, deep or long-named, never adds more than the disk's size plus
    4 MiB to the memory that the stored names and bytes take, and no call is refused for this. That
    leaves out a listing, and a rollback's list of what it discards.

## Other rules
- A path always starts from the root folder, with or without a leading `/`. Repeated and trailing
  slashes are ignored, and `.` and `..` are refused. Any other text is a name, compared byte by byte.
- The first problem along a path decides the answer. So if /nope is missing, reading `/nope/../a`
  fails with `not_found` and `stat` gives none, though the path also has an invalid name.
- Writing no bytes changes nothing, even past the end of a file. Zeros that are written take space,
  and a piece counts as written until a cut takes off all of it.
- A block that no snapshot holds is rewritten in place, even on a full disk. A write or a cut copies
  the piece that it falls in and the indexes above that, if a snapshot holds them and they still lead
  to data.
- The limit on a whole read goes only by the file's size in the version that's being read, whether
  that's live or a snapshot. It doesn't matter how large or full the disk is.
- A snapshot's name can be any text, and can be used again once that snapshot is deleted.
- A rollback past newer snapshots is refused as `newer_snapshots` before their pins are looked at. I
  can roll back to a pinned snapshot.
- A group is any list of snapshots' names. A repeated name counts once, and an empty group costs 0.
- Pins aren't counted, so pinning twice or unpinning twice does nothing more. A pin changes no price.
- A restore compares pieces as if there were zeros past the end of either file. If the saved file
  needs more levels of indexes than the live one has, those take blocks too.
- No blocks are kept in reserve, and a rollback needs none. A removal asks for a copy of each page of
  names on its way that a snapshot holds, so a full disk can refuse it.
- A change that adds or moves a name asks for enough blocks to split every page on its way, and a
  rename counts a page twice if both names are under it. Other changes, including a cut, are refused
  only if what they leave doesn't fit.
