import ./contents { File }
import ./record { Value }

table NameSize | size: Int {
  short        | 1
  usual        | 12
  longer       | 13
  longest      | 1023
}

type Folder = Int where 0 <= it <= 2
type Step = put(Folder, u8, NameSize, Value) | remove(u8)
type Entry { folder: Int, name: List<u8>, value: Value }

fn Entry.key(self) -> Key { Key(FolderId(@folder), @name) }

fn row_for(edit pool: Pool, entry: Entry) -> Row {
  Row { head: entry.key().head, record: record.create(edit pool, entry.name, entry.value) }
}

test "a page agrees with a sorted list" (steps: List<Step>) {
  var pool = Pool.new(1, is_checked: true), model = List<Entry>()
  var place = create(edit pool, 0, []).place
  for step in steps {
    match step {
      :put(folder, letter, name_size, value) => {
        entry = Entry { folder, name: List.filled(name_size.size, letter), value }
        (index, is_found) = Page(pool, place).search(pool, entry.key(), 0)
        if is_found {
          place = set_record(edit pool, place, index, row_for(edit pool, entry).record)
        } else if Page(pool, place).has_room(entry.name.size) {
          place = insert(edit pool, place, index, row_for(edit pool, entry))
        } else {
          continue
        }

        model.retain(other => other.folder != folder or other.name != entry.name)
        model.push(entry)
        model.sort_by(other => (other.folder, other.name[..]))
      }
      :remove(pick) => if not model.is_empty() {
        place = remove(edit pool, place, Int(pick) % model.size)
        model.remove(Int(pick) % model.size)
      }
    }

    page = Page(pool, place)
    expect page.count == model.size and page.used() == model.sum(entry => 25 + entry.name.size)
    for index, entry in model {
      expect page.head(index) == entry.key().head
      expect record.name(pool, page.record(index)) == entry.name
      expect record.value(pool, page.record(index)) == entry.value
    }
  }
}

test "a page can be filled to its last byte" {
  var pool = Pool.new(1, is_checked: true)
  var place = create(edit pool, 0, []).place
  names = [(1023, 'a'), (1023, 'b'), (1023, 'c'), (921, 'd')].map(((n, c)) => List.filled(n, u8(c)))
  for index, name in names {
    row = row_for(edit pool, Entry { folder: 1, name, value: :folder(2) })
    place = insert(edit pool, place, index, row)
  }

  page = Page(pool, place)
  expect page.used() == room and not page.has_room(0)
  for index, name in names { expect record.name(pool, page.record(index)) == name }
}

test "names whose heads all tie are still found" {
  var pool = Pool.new(1, is_checked: true)
  names = List.filled_by(
    each(1, few_ties, few_ties + 1, 100),
    number => "same start {(2 * number).zero_pad(3)}",
  )
  rows = names.map(name => {
    row_for(edit pool, Entry { folder: 1, name: name.bytes, value: :file(File {}) })
  })

  place = create(edit pool, 0, rows).place
  for number in 0..2 * names.size {
    name = "same start {number.zero_pad(3)}"
    expect Page(pool, place).search(pool, Key(1, name), 0) == ((number + 1) / 2, number % 2 == 0)
  }
}

test "heads never disagree with the order of keys" (a: FolderId, b: FolderId, x: [u8], y: [u8]) {
  (least, greatest) = heads_in(a)
  expect least <= Key(a, x).head <= greatest
  if a < b { expect greatest < heads_in(b).0 }
  if x.less(y) { expect Key(a, x).head <= Key(a, y).head }
}
