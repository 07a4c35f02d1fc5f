// The file that's being read. Any core can read any part of it, so it needn't be in memory.
import crc
import file_details
import io
import system { Disk, FileTime }

// This much of a file is held from the start, for its header.
const first_bytes = 64 * 1024

pub type Input {
  pub readonly size: Size,
  pub readonly held: List<u8>,  // the first bytes, which are never read again
  rest: Opened?,
}

type Opened {
  file: io.File,
  at_start: Stamp,
  is_restless: Bool,         // whether it changed during an earlier try
  settled: Settled? = none,  // none unless it may gain records
}

// A program can set `modified` back, as `cp -p` does, but not `changed`.
data Stamp { size: Int, modified: FileTime, changed: FileTime }

// The part of a NetCDF file that new records leave alone. It starts after their count.
data Settled { end: Size, checksum: u32 }

const record_count_end = 12

fn stamp_of(file: io.File) -> Stamp {
  details = file_details.metadata_of(file)
  Stamp { size: details.size, modified: details.modified, changed: details.changed }
}

pub fn Input.of(take bytes: List<u8>) -> Input {
  Input { size: bytes.size, held: bytes, rest: none }
}

// A pipe is read whole, since it can only be read once.
pub fn Input.open(path: Path) -> Input {
  file = io.open(path)
  if file.stat().kind is not :file { return Input.of(file.read_all()) }
  Input.start(file, is_restless: false)
}

fn Input.start(take file: io.File, is_restless: Bool) -> Input {
  at_start = stamp_of(file)
  var held = List.filled(first_bytes, u8(0))
  held.truncate(file.read_at(0, edit held))

  // A model that's still running adds a record before it counts it, so the size is taken last.
  size = if held.size < first_bytes { held.size } else { max(file.size(), first_bytes) }
  Input { size, held, rest: Opened { file, at_start, is_restless } }
}

// Keeps at least the first `size` bytes in memory, or all that there are.
pub fn Input.hold(edit self, size: Size) {
  claim @size == old @size and if succeeds { @held.size >= min(size, @size) }

  var held = List.filled(min(max(size, @held.size), @size), u8(0))
  @read(0, edit held)
  @held = held
}

pub inline fn Input.read(self, at: Size, edit bytes: [u8]) {
  require at + bytes.size <= @size

  if at + bytes.size <= @held.size {
    bytes.copy_from(@held[at..][..bytes.size])
  } else {
    @read_from_file(at, edit bytes)
  }
}

fn Input.read_from_file(self, at: Size, edit bytes: [u8]) {
  some(opened) = @rest else panic("an input with no file is held whole")
  known = @held[min(at, @held.size)..]
  bytes[..known.size].copy_from(known)
  opened.read(at + known.size, edit bytes[known.size..])
}

fn Opened.read(self, at: Size, edit bytes: [u8]) {
  match Disk.read_at(@file.handle, at, edit bytes) {
    :ok(found) => if found < bytes.size { fail @file.error(:changed) }
    :failed(reason) => fail @file.error(reason)
  }
}

// Lets a running model add records after `end`, which has to be said before the data is read.
//
// Only a checksum can tell that from a longer file being written over this one. It takes two more
// passes, so it's left until the file has changed once.
pub fn Input.allow_new_records(edit self, end: Size) {
  require end <= @size

  if @rest?.is_restless != true { return }
  checksum = checksum_to(end, (at, edit bytes) => @read(at, edit bytes))
  if edit @rest is some(opened) { opened.settled = Settled { end, checksum } }
}

fn checksum_to(end: Size, read: fn(Size, edit [u8]) fails io.Error) -> u32 {
  var buffer = List.filled(first_bytes, u8(0)), checksum = u32(0)
  for at in record_count_end..end by buffer.size {
    edit bytes = buffer[..min(first_bytes, end - at)]
    read(at, edit bytes)
    checksum = crc.crc32c(checksum, bytes)
  }

  checksum
}

// Fails if the parts that were read may not belong together.
pub fn Input.check_unchanged(self) {
  some(opened) = @rest else return
  now = stamp_of(opened.file)
  if now == opened.at_start { return }
  has_only_grown = now.size > opened.at_start.size
    and opened.settled is some(Settled { end, checksum })
    and checksum_to(end, (at, edit bytes) => opened.read(at, edit bytes)) == checksum
  if not has_only_grown { fail opened.file.error(:changed) }
}

// An input that changes can look damaged, so if `work` fails, a change gets the blame.
inline fn Input.blame_changes<E>(edit self, work: fn(edit Input) fails E | io.Error) {
  work(edit self) catch e {
    @check_unchanged()
    fail e
  }
}

const most_tries = 3

// Starts `work` again if the input changes under it, as `io.read` would, unless that keeps
// happening. The file stays open, since being moved or removed changes its stamp too.
pub inline fn Input.retry_if_changed<E>(edit self, work: fn(edit Input) fails E | io.Error) {
  for _ in 1..most_tries {
    @blame_changes(work) catch io.Error { reason: :changed, .. } {
      @start_again()
      continue
    }

    return
  }

  @blame_changes(work)
}

fn Input.start_again(edit self) {
  if @rest.take() is some(opened) { self = Input.start(take opened.file, is_restless: true) }
}
