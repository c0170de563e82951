table NameSize | size: Int {
  short        | 1
  usual        | 12
  longest      | 1023
}

type Folder = Int where 0 <= it <= 2
type Step = put(Folder, u8, NameSize, Value) | remove(u8)
type Record { folder: Int, name: List<u8>, value: Value }

fn Record.key(self) -> Key { Key { folder: FolderId(u64(@folder)), name: @name } }

test "a page agrees with a sorted list" (steps: List<Step>) {
  var page = [u8(0); memory_size], model = List<Record>()
  for step in steps {
    match step {
      :put(folder, letter, name_size, new_value) => {
        record = Record { folder, name: List.filled(name_size.size, letter), value: new_value }
        if find(page, record.key()) is some(index) {
          set_value(edit page, index, new_value)
        } else if has_room(page, record.key()) {
          insert(edit page, first_after(page, record.key()), record.key(), new_value)
        } else {
          continue
        }

        model.retain(other => other.folder != folder or other.name != record.name)
        model.push(record)
        model.sort_by(other => (other.folder, other.name[..]))
      }
      :remove(pick) => if not model.is_empty() {
        remove(edit page, Int(pick) % model.size)
        model.remove(Int(pick) % model.size)
      }
    }

    expect count(page) == model.size and used(page) == model.sum(record => 25 + record.name.size)
    for index, record in model {
      expect key(page, index) == record.key() and value(page, index) == record.value
    }
  }
}

test "a page can be filled to its last byte" {
  var page = [u8(0); memory_size]
  names = [(1023, 'a'), (1023, 'b'), (1023, 'c'), (921, 'd')].map(((n, c)) => List.filled(n, u8(c)))
  for name in names {
    append(edit page, Key { folder: FolderId(1), name }, :folder(FolderId(2)))
  }

  expect used(page) == room and not has_room(page, Key { folder: FolderId(1), name: "" })
  for index, name in names { expect key(page, index).name == name }
}
