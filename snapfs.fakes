// Makes a file system that panics if its own code changes or drops a block that it doesn't have.
// It's slower, and each snapshot copies a set of all the live blocks.
pub fn checked_file_system(capacity: Capacity) -> FileSystem {
  var fs = FileSystem.new(capacity)
  fs.pool = Pool.new(capacity, is_checked: true)
  fs
}
