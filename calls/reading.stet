// The calls that read one version of the files, through a View.

part of snapfs

// Without a max_size, a whole read takes at most this many bytes.
const default_max_size = 1 << 30

// No List has room for more bytes than this.
const longest_list = 1 << 48

// Returns what's at a path, or none if nothing is.
pub fn View.stat(self, path: Str) -> Item? fails Problem {
  value = @version.value_at(path) catch :not_found | :not_a_folder { none }
  item_of(try value)
}

// Returns a folder's entries, in the order of their names' bytes.
pub fn View.list(self, path: Str) -> List<Entry> fails Problem {
  // Every record is asked for before any is read, so that their cache misses overlap.
  var records = List<disk.Place>()
  _ = @version.names.any_in(@version.pool, @version.folder_at(path), place => {
    @version.pool.prefetch(place)
    records.push(place)
    false
  })

  records.map(place => {
    name = record.name(@version.pool, place).utf8() else panic("a name comes from a Str")
    Entry { name, item: item_of(record.value(@version.pool, place)) }
  })
}

// Returns a whole file, with zeros for its gaps. Gaps let a file be far larger than the disk or
// memory, so one of more than max_size bytes is refused, which is 1 GiB by default. To read a
// larger one, use read_at, or raise max_size if there's memory for it.
pub fn View.read(self, path: Str, max_size: Int = default_max_size) -> List<u8> fails Problem {
  claim if @stat(path) returns some(:file(size)) {
    if size > max_size or size > 1 << 48 {
      fails :too_large
    } else {
      succeeds and result.size == size
    }
  }

  // A file is refused before any memory is taken for it.
  claim before File.read(whole, _) { whole.size <= max_size }

  file = as_file(@version.value_at(path))
  if file.size > min(max_size, longest_list) { fail :too_large }

  file.read(@version.pool)
}

// No other call loads a whole file, so none can go round that limit.
claim never uses File.read except [View.read]

// Whatever size someone gave a file, a read with no max_size never returns more than 1 GiB. It's
// refused only if the file is larger than that.
pub proof fn default_read_is_bounded(view: View, path: Str) {
  claim if view.read(path) returns bytes { bytes.size <= 1 << 30 }
  claim if view.stat(path) returns some(:file(size)) and view.read(path) fails :too_large {
    size > 1 << 30
  }
}

// Fills a buffer from an offset in a file, and returns how many bytes it read. That's less than the
// buffer's size only at the end of the file.
pub fn View.read_at(self, path: Str, offset: Int, edit buffer: [u8]) -> Int fails Problem {
  file = as_file(@version.value_at(path))
  start = FileSize.of(offset) else fail :out_of_range
  if start >= file.size { return 0 }

  count = min(buffer.size, file.size - start)
  file.read_at(@version.pool, start, edit buffer[..count])
  count
}

// The rest is private.

fn item_of(value: Value) -> Item {
  if value is :file(file) { :file(file.size) } else { :folder }
}
