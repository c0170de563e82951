// Says whether all of memory, apart from these places, could be allocated.
pub fn is_all_else_free(pool: Pool, used: [Place]) -> Bool {
  disk.is_all_else_free(pool.disk, used)
}

// Returns the blocks that the claims take a snapshot to hold, or with none the live tree.
pub fn blocks_in_ledger(pool: Pool, snapshot: SnapshotId?) -> Set<Block> {
  ledger.recorded_blocks(pool.ledger, snapshot)
}
