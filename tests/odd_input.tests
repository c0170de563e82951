// Whatever a caller passes, a call returns or is refused, and the snapshot stays as it was.

import snapfs { Entry, View, checked_file_system }
import ./support/histories { apply, problem_of }
import ./support/model { Step }

type Known = root | folder | file | inner | fresh | longest
type AnyPath = known(Known) | under(Known, Text) | other(Text)

fn Known.path(self) -> Text {
  match self {
    :root => "/"
    :inner => "/folder/inner"
    :longest => "/folder/{"n".repeat(1023)}"
    else => "/{@name}"
  }
}

fn AnyPath.spelled(self) -> Text {
  match self {
    :known(known) => known.path()
    :under(known, rest) => "{known.path()}/{rest}"
    :other(text) => text
  }
}

// Most are close to where a level of a file's tree ends, or an Int does.
type Level = Int where 0 <= it <= 5
type Number = edge(Level, i8) | greatest(u8) | least(u8) | other(Int)

fn Number.value(self) -> Int {
  match self {
    :edge(level, nudge) => (4096 << (10 * level)) + Int(nudge)
    :greatest(nudge) => Int.max_value() - Int(nudge)
    :least(nudge) => Int.min_value() + Int(nudge)
    :other(number) => number
  }
}

type Call { path: AnyPath, other: AnyPath, number: Number, bytes: List<u8>, choice: u8 }
type Calls = List<Call> where it.size <= 30
type Room = Int where 0 <= it <= 40

fn Call.step(self) -> Step {
  path = @path.spelled()
  match @choice % 17 {
    0 => :write(path, @bytes)
    1..=3 => :write_at(path, @number.value(), @bytes)
    4..=5 => :resize(path, @number.value())
    6 => :make_folder(path)
    7 => :remove(path)
    8 => :rename(path, @other.spelled())
    9 => :take_snapshot("of {path}")
    10 => :delete_snapshot("of {path}")
    11 => :roll_back("of {path}", true)
    12 => :delete_group(["of {path}", "of {@other.spelled()}"])
    13 => :pin("of {path}")
    14 => :restore("start", path)
    15 => :restore("of {@other.spelled()}", path)
    else => :unpin("of {path}")
  }
}

fn read_every_way(view: View, path: Str, number: Int) {
  var buffer = [u8(0); 300]
  _ = problem_of(() => { _ = view.stat(path) })
  _ = problem_of(() => { _ = view.list(path) })
  _ = problem_of(() => { _ = view.read(path, min(number, 10_000)) })
  _ = problem_of(() => { _ = view.read_at(path, number, edit buffer) })
}

test "no input causes a panic, or changes a snapshot" (calls: Calls, room: Room) {
  var fs = checked_file_system(3 + room)
  fs.make_folder("/folder")
  for path in ["/file", "/folder/inner"] { fs.write(path, path) }
  fs.take_snapshot("start")
  for call in calls {
    _ = problem_of(() => apply(edit fs, call.step()))
    _ = problem_of(() => { _ = fs.plan_for_free_blocks(call.number.value()) })
    read_every_way(fs.live(), call.path.spelled(), call.number.value())
    read_every_way(fs.snapshot("start"), call.other.spelled(), call.number.value())
  }

  for path in ["/file", "/folder/inner"] { expect fs.snapshot("start").read(path) == path.bytes }
  for name in fs.pinned_snapshots() { fs.unpin_snapshot(name) }
  fs.roll_back("start", delete_newer: true)
  expect fs.live().list("/folder") == [Entry { name: "inner", item: :file(13) }]
  expect fs.used_blocks() == 3
}
