// Why a call was refused. A call that's refused has changed nothing.

pub table Problem  | message: Str {
  not_found        | "there's no such file or folder"
  already_exists   | "that name is taken"
  not_a_folder     | "a file was given where a folder is needed"
  is_a_folder      | "a folder was given where a file is needed"
  folder_not_empty | "the folder isn't empty"
  is_root          | "the root folder can't be removed, moved or replaced"
  into_itself      | "a folder can't be moved into itself"
  invalid_name     | "a path can't have . or .. in it"
  name_too_long    | "a name can't be longer than 1,023 bytes"
  out_of_range     | "an offset or a size is negative, or reaches past 2^62 bytes"
  too_large        | "the file is larger than max_size, or than a list can hold"
  disk_full        | "there aren't enough free blocks"
  no_such_snapshot | "no snapshot has that name"
  snapshot_exists  | "a snapshot already has that name"
  newer_snapshots  | "rolling back would delete newer snapshots, so it needs delete_newer"
  snapshot_pinned  | "that would delete a pinned snapshot"
}

Problem is Shown {
  fn text(self) -> Text { @message }
}
