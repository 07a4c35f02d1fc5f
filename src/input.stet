// The file that's being read. Any core can read any part of it, so it needn't be in memory.
import file_details
import io
import system { Disk, FileTime }
import ./growing { CountedPart }

part input/changes, input/retries

// This much of a file is held from the start, for its header.
const first_bytes = 64 * 1024

pub type Input {
  pub readonly size: Size,
  pub readonly held: List<u8>,          // the first bytes, which are never read again
  pub readonly is_retry: Bool = false,  // whether it changed during an earlier try
  rest: Opened?,
}

type Opened {
  file: io.File,
  at_start: Stamp,               // as it was when this try began
  counted: CountedPart? = none,  // none unless it may gain records
}

pub fn Input.of(take bytes: List<u8>) -> Input {
  Input { size: bytes.size, held: bytes, rest: none }
}

// A pipe is read whole, since it can only be read once.
pub fn Input.open(path: Path) -> Input {
  file = io.open(path)
  if file.stat().kind is not :file { return Input.of(file.read_all()) }
  Input.start(file, is_retry: false)
}

fn Input.start(take file: io.File, is_retry: Bool) -> Input {
  at_start = stamp_of(file)
  var held = List.filled(first_bytes, u8(0))
  held.truncate(file.read_at(0, edit held))

  // A model that's still running adds a record before it counts it, so the size is taken last.
  size = if held.size < first_bytes { held.size } else { max(file.size(), first_bytes) }
  Input { size, held, is_retry, rest: Opened { file, at_start } }
}

// Keeps at least the first `size` bytes in memory, or all that there are.
pub fn Input.hold(edit self, size: Size) {
  claim @size == old @size and if succeeds { @held.size >= min(size, @size) }

  var held = List.filled(min(max(size, @held.size), @size), u8(0))
  @read(0, edit held)
  @held = held
}

pub inline fn Input.read(self, at: Size, edit bytes: [u8]) {
  require at + bytes.size <= @size

  if at + bytes.size <= @held.size {
    bytes.copy_from(@held[at..][..bytes.size])
  } else {
    @read_from_file(at, edit bytes)
  }
}

fn Input.read_from_file(self, at: Size, edit bytes: [u8]) {
  some(opened) = @rest else panic("an input with no file is held whole")
  known = @held[min(at, @held.size)..]
  bytes[..known.size].copy_from(known)
  from = at + known.size
  edit unknown = bytes[known.size..]
  if opened.counted is some(counted) and from < counted.end {
    is_same = counted.read_checked(
      from,
      edit unknown,
      (start, edit pages) => opened.read(start, edit pages),
    )
    if not is_same { fail opened.file.error(:changed) }
  } else {
    opened.read(from, edit unknown)
  }
}

fn Opened.read(self, at: Size, edit bytes: [u8]) {
  match Disk.read_at(@file.handle, at, edit bytes) {
    :ok(found) => if found < bytes.size { fail @file.error(:changed) }
    :failed(reason) => fail @file.error(reason)
  }
}
