// Returns each path, its folder, and the time since which it answers.
pub fn all_remembered(cache: FolderCache) -> List<(Text, FolderId, Time)> {
  used = cache.table.slots.filter(slot => slot.folder != root_folder)
  used.map(slot => (slot.path.utf8_lossy(), slot.folder, slot.since))
}
