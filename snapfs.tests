// The tests that look inside a FileSystem. Those that only use its public calls are in tests/.

import ./tests/support/audit { audit, audit_cache }
import ./tests/support/histories { run_history }
import ./tests/support/moving_folders { shuffle_folders }

fn audit_all(fs: FileSystem) {
  audit(fs.pool, fs.names.root)
  audit_cache(fs.pool, fs.names.root, fs.cache)
}

test "after every step, the free blocks and the predictions match a walk of every tree" (
  seed: u32,
) {
  _ = run_history(seed, each(25, 150), 200, audit_all)
}

test "however folders are moved, a path leads where it should in every version" (seed: u32) {
  var fs = checked_file_system(1000)
  shuffle_folders(seed, edit fs, now => audit_cache(now.pool, now.names.root, now.cache))
}

test "a folder cache that keeps running out of memory changes no answer" (seed: u32) {
  var fs = checked_file_system(1000)
  fs.cache = FolderCache.new(3000)
  shuffle_folders(seed, edit fs, now => audit_cache(now.pool, now.names.root, now.cache))
}
