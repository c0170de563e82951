// A slow, plain file system, in which a snapshot is a whole copy. It calls nothing of the
// package's.

import snapfs { Problem }

pub type Step =
  | write(Text, List<u8>)
  | write_at(Text, Int, List<u8>)
  | resize(Text, Int)
  | make_folder(Text)
  | remove(Text)
  | rename(Text, Text)
  | restore(Text, Text)
  | take_snapshot(Text)
  | delete_snapshot(Text)
  | delete_group(List<Text>)
  | roll_back(Text, Bool)
  | pin(Text)
  | unpin(Text)

// A file is zeros, with each write laid over them in turn. That lets it be of any size. It also
// has the numbers of the 4 KiB pieces that were written in. The others are its gaps.
pub data Write { offset: Int, bytes: List<u8> }
pub data File { size: Int = 0, writes: List<Write> = [], pieces: Set<Int> = Set() }
pub type Node = file(File) | folder

// A path here is "/a/b", and the root folder's is "".
pub data Tree { nodes: Map<Text, Node> = Map.of_pairs([("", :folder)]) }
pub data Snapshot { name: Text, tree: Tree, is_pinned: Bool = false }
pub data Model { live: Tree = Tree {}, snapshots: List<Snapshot> = [] }

fn File.write(edit self, offset: Int, bytes: [u8]) {
  if bytes.is_empty() { return }

  @size = max(@size, offset + bytes.size)
  @writes.push(Write { offset, bytes })
  for number in offset / 4096..=(offset + bytes.size - 1) / 4096 { @pieces.add(number) }
}

fn File.resize(edit self, size: Int) {
  @size = size
  for edit write in @writes { write.bytes.truncate(max(0, size - write.offset)) }
  @pieces.retain(number => number * 4096 < size)
}

pub fn File.bytes(self, start: Int, end: Int) -> List<u8> {
  var out = List.filled(end - start, u8(0))
  for write in @writes {
    (low, high) = (max(write.offset, start), min(write.offset + write.bytes.size, end))
    if low < high {
      out[low - start..high - start].copy_from(write.bytes[low - write.offset..high - write.offset])
    }
  }

  out
}

pub fn Tree.children(self, folder: Str) -> List<Text> {
  @nodes.keys().filter(path => path != "" and path.cut_last('/').0 == folder).sorted()
}

fn Tree.find(self, path: Str) -> Node? {
  if path != "" and @existing(path.cut_last('/').0) is not :folder { fail Problem.not_a_folder }
  try @nodes.get(path)
}

fn Tree.existing(self, path: Str) -> Node { @find(path) else fail Problem.not_found }

pub fn Tree.file(self, path: Str) -> File fails Problem {
  :file(file) = @existing(path) else fail Problem.is_a_folder
  file
}

fn Tree.rename(edit self, old_path: Str, new_path: Str) {
  node = @existing(old_path)
  target = @find(new_path)
  if old_path == new_path { return }
  if new_path.starts_with("{old_path}/") { fail Problem.into_itself }
  if target is some(other) and (node is :folder or other is :folder) { fail Problem.already_exists }

  for path in @nodes.keys() {
    if path == old_path or path.starts_with("{old_path}/") {
      moved = @nodes.swap_remove(path) else panic("the path is a key")
      @nodes["{new_path}{path[old_path.size..]}"] = moved
    }
  }
}

fn Model.position(self, name: Str) -> Int {
  @snapshots.find_where(snapshot => snapshot.name == name) else fail Problem.no_such_snapshot
}

pub fn Model.saved_file(self, name: Str, path: Str) -> File fails Problem {
  @snapshots[@position(name)].tree.file(path)
}

pub fn Model.apply(edit self, step: Step) fails Problem {
  match step {
    :write(path, bytes) => {
      if @live.find(path) is some(:folder) { fail :is_a_folder }
      var file = File {}
      file.write(0, bytes)
      @live.nodes[path] = :file(file)
    }
    :write_at(path, offset, bytes) => {
      var file = @live.file(path)
      file.write(offset, bytes)
      @live.nodes[path] = :file(file)
    }
    :resize(path, size) => {
      var file = @live.file(path)
      file.resize(size)
      @live.nodes[path] = :file(file)
    }
    :make_folder(path) => {
      if @live.find(path) is not none { fail :already_exists }
      @live.nodes[path] = :folder
    }
    :remove(path) => {
      _ = @live.existing(path)
      if not @live.children(path).is_empty() { fail :folder_not_empty }
      @live.nodes.swap_remove(path)
    }
    :rename(old_path, new_path) => @live.rename(old_path, new_path)
    :restore(name, path) => {
      saved = @saved_file(name, path)
      if @live.find(path) is some(:folder) { fail :is_a_folder }
      @live.nodes[path] = :file(saved)
    }
    :take_snapshot(name) => {
      if @snapshots.any(snapshot => snapshot.name == name) { fail :snapshot_exists }
      @snapshots.push(Snapshot { name, tree: @live })
    }
    :delete_snapshot(name) => {
      if @snapshots[@position(name)].is_pinned { fail :snapshot_pinned }
      @snapshots.remove(@position(name))
    }
    :delete_group(names) => {
      positions = names.map(name => @position(name))
      if positions.any(position => @snapshots[position].is_pinned) { fail :snapshot_pinned }
      @snapshots.retain(snapshot => not names.has(snapshot.name))
    }
    :roll_back(name, delete_newer) => {
      position = @position(name)
      if position + 1 < @snapshots.size and not delete_newer { fail :newer_snapshots }
      if @snapshots[position + 1..].any(newer => newer.is_pinned) { fail :snapshot_pinned }
      @snapshots.truncate(position + 1)
      @live = @snapshots[position].tree
    }
    :pin(name) => @snapshots[@position(name)].is_pinned = true
    :unpin(name) => @snapshots[@position(name)].is_pinned = false
  }
}
