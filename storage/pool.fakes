// Says whether all of memory, apart from these places, could be allocated.
pub fn is_all_else_free(pool: Pool, used: [Place]) -> Bool {
  disk.is_all_else_free(pool.disk, used)
}
