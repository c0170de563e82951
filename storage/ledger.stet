// Says which blocks the live tree has, and which each snapshot holds. That's what birth times and
// dead lists save the pool from storing, so it's only here for proofs.
//
// The live tree has every block that it was given and hasn't dropped. The pool's claims rely on it
// to change or drop no others, and the ledger notes whether it ever has.

import ./disk { Block, Time }
import ./timeline { SnapshotId }

pub type Ledger {
  pub readonly live: ProofOnly<SpecSet<Block>> = proof_only(SpecSet<Block>()),
  pub readonly held: ProofOnly<List<SpecSet<Block>>> = proof_only([SpecSet<Block>()]),  // By id.
  pub readonly is_misused: ProofOnly<Bool> = proof_only(false),
}

pub fn Ledger.new() -> Ledger { Ledger {} }

pub fn Ledger.add(edit self, block: Block) { @live = proof_only(@live.with_key(block)) }

// The live tree is about to change this block.
pub fn Ledger.touch(edit self, block: Block) {
  @is_misused = proof_only(@is_misused or not @live.has(block))
}

pub fn Ledger.drop(edit self, block: Block) {
  @touch(block)
  @live = proof_only(@live.without(block))
}

pub fn Ledger.take_snapshot(edit self, id: SnapshotId) {
  @held = proof_only(with_item(@held, Int(id), @live))
}

// The live tree has to have dropped all that was born after the snapshot's time.
pub fn Ledger.roll_back(edit self, id: SnapshotId, time: Time) {
  proved require Int(id) < @held.size

  @is_misused =
    proof_only(@is_misused or any block: Block { @live.has(block) and block.birth > time })
  @live = proof_only(@held[Int(id)])
}

// Replaces an item, or adds one at the end.
pub spec fn with_item<T: Exact>(items: [T], at: Int, item: T) -> [T] {
  if 0 <= at < items.size { items.with_item_at(at, item) } else { items + [item] }
}
