// Makes random histories of the one file /a, and works out the room that it should take from just
// its size and its written pieces. It knows nothing of how the package gets there.

import random { Rng }
import snapfs { FileSystem }
import ./model { File, Step }

// A block's level, and its number among those at that level. Level 0 has the pieces.
pub type Position = (Int, Int)

// Returns some pieces, and the indexes above them in a file of this size.
fn with_indexes(pieces: Set<Int>, size: Int) -> Set<Position> {
  height = [12, 22, 32, 42, 52].count(bits => size > 1 << bits)
  var positions = Set<Position>()
  for number in pieces {
    for level in 0..=height { positions.add((level, number >> (10 * level))) }
  }

  positions
}

// Returns the position of each block that a file should have.
pub fn positions_in(file: File) -> Set<Position> { with_indexes(file.pieces, file.size) }

// Returns what a piece reads as, or none for a gap.
pub fn piece_of(file: File, number: Int) -> List<u8>? {
  if file.pieces.has(number) { file.bytes(number * 4096, (number + 1) * 4096) } else { none }
}

// Returns what a restore should take if a snapshot holds all of the live tree. That's the saved
// file's blocks that differ, are above a difference or are missing, and the page of names.
pub fn room_to_restore(live: File, saved: File) -> Int {
  var differing = live.pieces.union(saved.pieces)
  differing.retain(number => piece_of(live, number) != piece_of(saved, number))
  if differing.is_empty() and live.size == saved.size { return 0 }

  kept = positions_in(live).difference(with_indexes(differing, saved.size))
  positions_in(saved).difference(kept).size + 1
}

// Most are near the start of one of a few pieces, so that changes often meet. Those are at the
// edges of an index's parts, and of every level.
fn random_offset(edit rng: Rng) -> Int {
  first = if rng.chance(0.5) { 0 } else { rng.between(1, 2) << (10 * rng.between(1, 4)) }
  piece = first + [0, 0, 1, 1, 2, 15, 16, 48][rng.below(8)]
  max(0, piece * 4096 + [0, 0, 0, -1, 1, 100][rng.below(6)])
}

// There are few kinds, so that a piece often reads as it did before.
fn random_bytes(edit rng: Rng) -> List<u8> {
  List.filled([1, 1, 3, 4096, 8193][rng.below(5)], u8(rng.below(2)))
}

pub fn random_step(edit rng: Rng) -> Step {
  snapshot = "s{rng.below(3)}"
  match rng.below(20) {
    0 => :write("/a", if rng.chance(0.5) { [] } else { random_bytes(edit rng) })
    1..=6 => :write_at("/a", random_offset(edit rng), random_bytes(edit rng))
    7..=11 => :resize("/a", random_offset(edit rng))
    12..=14 => :take_snapshot(snapshot)
    15 => :delete_snapshot(snapshot)
    else => :restore(snapshot, "/a")
  }
}

pub fn random_history(edit rng: Rng) -> List<Step> {
  [Step.write("/a", [])] + List.filled_by(60, _ => random_step(edit rng))
}

// Counts the live tree's blocks, apart from its one page of names.
pub fn blocks_in_live_file(fs: FileSystem) -> Int {
  fs.used_blocks() - fs.blocks_freed_by_deleting_group(fs.snapshots()) - 1
}
