pub fn is_all_else_free(disk: Disk, used: [Place]) -> Bool {
  arena.is_all_else_free(disk.arena, used.map(place => (place.start(), place.size())))
}
