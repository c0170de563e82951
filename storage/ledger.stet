// Says which blocks the live tree has, and which each snapshot holds. That's what birth times and
// dead lists save the pool from storing, so it's only here for proofs and tests.
//
// The live tree has every block that it was given and hasn't dropped. The pool's claims rely on it
// to change or drop no others, and the ledger notes whether it ever has. Tests can't see that note,
// so they use a *checked* ledger, which really stores its sets and panics at the first misuse.

import ./disk { Block, Time }
import ./timeline { SnapshotId }

pub type Ledger {
  pub readonly live: ProofOnly<SpecSet<Block>> = proof_only(SpecSet<Block>()),
  pub readonly held: ProofOnly<List<SpecSet<Block>>> = proof_only([SpecSet<Block>()]),  // By id.
  pub readonly is_misused: ProofOnly<Bool> = proof_only(false),
  pub readonly is_checked: Bool,
  real_live: Set<Block> = Set(),
  real_held: Map<SnapshotId, Set<Block>> = Map(),
}
  // The checks miss nothing that the proofs rely on.
  claim not (@is_checked and @is_misused)
  claim every method { @is_checked == old @is_checked }
  claim if @is_checked { is_copy(@real_live, @live) }
  claim every id, blocks in @real_held {
    @is_checked and Int(id) < @held.size and is_copy(blocks, @held[Int(id)])
  }

spec fn is_copy(real: Set<Block>, blocks: SpecSet<Block>) -> Bool {
  every block: Block { real.has(block) == blocks.has(block) }
}

pub fn Ledger.new(is_checked: Bool) -> Ledger { Ledger { is_checked } }

pub inline fn Ledger.add(edit self, block: Block) {
  if @is_checked { @real_live.add(block) }
  @live = proof_only(@live.with_key(block))
}

// The live tree is about to change this block.
pub inline fn Ledger.touch(edit self, block: Block) {
  if @is_checked and not @real_live.has(block) { panic("the live tree doesn't have this block") }
  @is_misused = proof_only(@is_misused or not @live.has(block))
}

pub inline fn Ledger.drop(edit self, block: Block) {
  @touch(block)
  if @is_checked { @real_live.swap_remove(block) }
  @live = proof_only(@live.without(block))
}

pub fn Ledger.take_snapshot(edit self, id: SnapshotId) {
  proved require Int(id) <= @held.size

  if @is_checked { @real_held[id] = @real_live }
  @held = proof_only(with_item(@held, Int(id), @live))
}

// The live tree has to have dropped all that was born after the snapshot's time.
pub fn Ledger.roll_back(edit self, id: SnapshotId, time: Time) {
  proved require Int(id) < @held.size

  if @is_checked {
    if @real_live.any(block => block.birth > time) { panic("a rollback missed a fresh block") }
    @real_live = @real_held[id]
  }

  @is_misused =
    proof_only(@is_misused or any block: Block { @live.has(block) and block.birth > time })
  @live = proof_only(@held[Int(id)])
}

// Replaces an item, or adds one at the end.
pub spec fn with_item<T: Exact>(items: [T], at: Int, item: T) -> [T] {
  if 0 <= at < items.size { items.with_item_at(at, item) } else { items + [item] }
}
