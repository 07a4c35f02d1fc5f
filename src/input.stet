// The file that's being read. Any core can read any part of it, so it needn't be in memory.
import io
import system { Disk }

// A file of up to this size is read whole. Of a larger one this much is, for its header.
const first_bytes = 64 * 1024

pub type Input {
  pub readonly size: Size,
  pub readonly held: List<u8>,  // the first bytes, which are never read again
  rest: Opened?,
}

type Opened { file: io.File, at_start: io.Stat, growth: Growth }

// What another program may do to the file without spoiling what's been read.
pub type Growth = never_grows | may_gain_records

// Adding a record to a NetCDF file changes nothing that was there but their count, which ends here.
const record_count_end = 12

pub fn Input.of(take bytes: List<u8>) -> Input {
  Input { size: bytes.size, held: bytes, rest: none }
}

// A pipe is read whole too, since it can only be read once.
pub fn Input.open(path: Path, growth: Growth = :may_gain_records) -> Input {
  file = io.open(path)
  at_start = file.stat()
  if at_start.kind is not :file or at_start.size <= first_bytes { return Input.of(file.read_all()) }

  // A model that's still running adds a record before it counts it, so the size is taken last.
  held = file.read_exact(0, first_bytes) else fail file.error(:changed)
  Input { size: max(file.size(), at_start.size), held, rest: Opened { file, at_start, growth } }
}

// Keeps at least the first `size` bytes in memory, or all that there are.
pub fn Input.hold(edit self, size: Size) {
  claim @size == old @size and if succeeds { @held.size >= min(size, @size) }

  var held = List.filled(min(max(size, @held.size), @size), u8(0))
  @read(0, edit held)
  @held = held
}

pub inline fn Input.read(self, at: Size, edit bytes: [u8]) {
  require at + bytes.size <= @size

  if at + bytes.size <= @held.size {
    bytes.copy_from(@held[at..][..bytes.size])
  } else {
    @read_from_file(at, edit bytes)
  }
}

fn Input.read_from_file(self, at: Size, edit bytes: [u8]) {
  some(Opened { file, .. }) = @rest else panic("an input with no file is held whole")
  known = @held[min(at, @held.size)..]
  bytes[..known.size].copy_from(known)
  match Disk.read_at(file.handle, at + known.size, edit bytes[known.size..]) {
    :ok(found) => if known.size + found < bytes.size { fail file.error(:changed) }
    :failed(reason) => fail file.error(reason)
  }
}

// Fails if the parts that were read may not belong together. A file that has grown is taken to have
// gained records if it still starts as it did, since a longer one may have been copied over it.
pub fn Input.check_unchanged(self) {
  some(Opened { file, at_start, growth }) = @rest else return
  now = file.stat()
  if now == at_start { return }
  if growth is :never_grows or now.size <= at_start.size { fail file.error(:changed) }
  start = file.read_exact(0, first_bytes) else fail file.error(:changed)
  if start[record_count_end..] != @held[record_count_end..first_bytes] { fail file.error(:changed) }
}

// An input that changes can look damaged, so if `work` fails, a change gets the blame.
pub inline fn Input.blame_changes<E>(edit self, work: fn(edit Input) fails E | io.Error) {
  work(edit self) catch e {
    @check_unchanged()
    fail e
  }
}

const most_tries = 3

// Starts `work` again if its input changes under it, as `io.read` would, unless that keeps
// happening.
pub inline fn retry_if_changed<E>(work: fn() fails E | io.Error) {
  for _ in 1..most_tries {
    work() catch io.Error { reason: :changed, .. } { continue }
    return
  }

  work()
}
