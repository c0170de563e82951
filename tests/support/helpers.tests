// Small helpers that tests on several subjects share.

import snapfs { FileSystem, View, block_size }

pub fn text_at(view: View, path: Str) -> Text { view.read(path).utf8_lossy() }

pub fn names_in(view: View, path: Str) -> List<Text> { view.list(path).map(entry => entry.name) }

// Returns enough copies of a byte to fill this many pieces of a file.
pub fn filled_pieces(count: Int, byte: u8) -> List<u8> { List.filled(count * block_size, byte) }

pub fn sample() -> FileSystem {
  var fs = FileSystem.new(100)
  fs.make_folder("/docs")
  fs.write("/docs/plan", "first draft")
  fs.write("/todo", "shop")
  fs
}
