// Notices that the input has changed while it was being read.
part of input

// A program can set `modified` back, as `cp -p` does, but not `changed`.
data Stamp { size: Int, modified: FileTime, changed: FileTime }

fn stamp_of(file: io.File) -> Stamp {
  details = file_details.metadata_of(file)
  Stamp { size: details.size, modified: details.modified, changed: details.changed }
}

// Whether it has changed in any way since this try began, even by gaining records.
pub fn Input.has_changed(self) -> Bool {
  @rest is some(opened) and stamp_of(opened.file) != opened.at_start
}

// Fails if the parts that were read may not belong together.
pub fn Input.check_unchanged(self) {
  some(opened) = @rest else return
  now = stamp_of(opened.file)
  if now == opened.at_start { return }

  is_excused = opened.counted is some(counted)
    and counted.has_only_gained(
      opened.at_start.size,
      now.size,
      (at, edit bytes) => opened.read(at, edit bytes),
    )
  if not is_excused { fail opened.file.error(:changed) }
}

// Lets a running model add records after `end`, which has to be said before the data is read. It
// costs two passes over the file, so it's only for one that has already changed (growing.stet).
pub fn Input.allow_new_records(edit self, end: Size) {
  require @is_retry, end <= @size

  counted = CountedPart.new(end, (at, edit bytes) => @read(at, edit bytes))
  some(opened) = edit @rest else panic("only a file is tried again")
  opened.counted = counted
}
