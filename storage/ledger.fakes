// Returns a snapshot's blocks from a checked ledger, or with none the live tree's.
pub fn recorded_blocks(ledger: Ledger, snapshot: SnapshotId?) -> Set<Block> {
  if snapshot is some(id) { ledger.real_held[id] } else { ledger.real_live }
}
