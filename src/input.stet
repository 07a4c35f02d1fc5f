// The file that's being read. Any core can read any part of it, so it needn't be in memory.
import cores
import crc
import file_details
import io
import system { Disk, FileTime }
import ./buffers

// This much of a file is held from the start, for its header.
const first_bytes = 64 * 1024

pub type Input {
  pub readonly size: Size,
  pub readonly held: List<u8>,  // the first bytes, which are never read again
  rest: Opened?,
}

type Opened {
  file: io.File,
  at_start: Stamp,
  is_restless: Bool,         // whether it changed during an earlier try
  settled: Settled? = none,  // none unless it may gain records
}

// A program can set `modified` back, as `cp -p` does, but not `changed`.
data Stamp { size: Int, modified: FileTime, changed: FileTime }

// The part of a NetCDF file that new records leave alone. It starts after their count, and has a
// checksum for each page.
data Settled { end: Size, checksums: List<u32> }

const record_count_end = 12
const page_bytes = 4096

fn stamp_of(file: io.File) -> Stamp {
  details = file_details.metadata_of(file)
  Stamp { size: details.size, modified: details.modified, changed: details.changed }
}

pub fn Input.of(take bytes: List<u8>) -> Input {
  Input { size: bytes.size, held: bytes, rest: none }
}

// A pipe is read whole, since it can only be read once.
pub fn Input.open(path: Path) -> Input {
  file = io.open(path)
  if file.stat().kind is not :file { return Input.of(file.read_all()) }
  Input.start(file, is_restless: false)
}

fn Input.start(take file: io.File, is_restless: Bool) -> Input {
  at_start = stamp_of(file)
  var held = List.filled(first_bytes, u8(0))
  held.truncate(file.read_at(0, edit held))

  // A model that's still running adds a record before it counts it, so the size is taken last.
  size = if held.size < first_bytes { held.size } else { max(file.size(), first_bytes) }
  Input { size, held, rest: Opened { file, at_start, is_restless } }
}

// Keeps at least the first `size` bytes in memory, or all that there are.
pub fn Input.hold(edit self, size: Size) {
  claim @size == old @size and if succeeds { @held.size >= min(size, @size) }

  var held = List.filled(min(max(size, @held.size), @size), u8(0))
  @read(0, edit held)
  @held = held
}

pub inline fn Input.read(self, at: Size, edit bytes: [u8]) {
  require at + bytes.size <= @size

  if at + bytes.size <= @held.size {
    bytes.copy_from(@held[at..][..bytes.size])
  } else {
    @read_from_file(at, edit bytes)
  }
}

fn Input.read_from_file(self, at: Size, edit bytes: [u8]) {
  some(opened) = @rest else panic("an input with no file is held whole")
  known = @held[min(at, @held.size)..]
  bytes[..known.size].copy_from(known)
  from = at + known.size
  if opened.settled is some(settled) and from < settled.end {
    opened.read_checked(settled, from, edit bytes[known.size..])
  } else {
    opened.read(from, edit bytes[known.size..])
  }
}

// Checks the pages that it reads, since a change that's undone wouldn't show at the end.
fn Opened.read_checked(self, settled: Settled, at: Size, edit bytes: [u8]) {
  first = (at - record_count_end) / page_bytes
  from = record_count_end + first * page_bytes
  to = min(from + (at + bytes.size - from).round_up(page_bytes), settled.end)
  var pages = List.filled(max(to, at + bytes.size) - from, u8(0))
  @read(from, edit pages)
  found = checksums_of(pages[..to - from])
  if settled.checksums[first..][..found.size] != found { fail @file.error(:changed) }
  bytes.copy_from(pages[at - from..][..bytes.size])
}

fn Opened.read(self, at: Size, edit bytes: [u8]) {
  match Disk.read_at(@file.handle, at, edit bytes) {
    :ok(found) => if found < bytes.size { fail @file.error(:changed) }
    :failed(reason) => fail @file.error(reason)
  }
}

// Lets a running model add records after `end`, which has to be said before the data is read.
//
// Only checksums can tell that from another file being written over this one. They take two more
// passes, so they're left until the file has changed once.
pub fn Input.allow_new_records(edit self, end: Size) {
  require end <= @size

  if @rest?.is_restless != true { return }
  checksums = checksums_to(end, (at, edit bytes) => @read(at, edit bytes))
  if edit @rest is some(opened) { opened.settled = Settled { end, checksums } }
}

fn checksums_to(end: Size, read: concurrent fn(Size, edit [u8]) fails io.Error) -> List<u32> {
  job_bytes = 64 * page_bytes
  jobs = cores.map(buffers.offsets(record_count_end, end, job_bytes), at => {
    var bytes = List.filled(min(job_bytes, end - at), u8(0))
    read(at, edit bytes)
    checksums_of(bytes)
  })

  jobs.flat_map(checksums => checksums)
}

fn checksums_of(pages: [u8]) -> List<u32> {
  pages.chunks(page_bytes).map(page => crc.crc32c(0, page))
}

// Fails if the parts that were read may not belong together.
pub fn Input.check_unchanged(self) {
  some(opened) = @rest else return
  now = stamp_of(opened.file)
  if now == opened.at_start { return }

  // A model may make room for a record and then fill it in, so the file needn't have grown.
  has_only_gained = opened.settled is some(Settled { end, checksums })
    and now.size > min(opened.at_start.size, end)
    and opened.counts_no_fewer(@held)
    and checksums_to(end, (at, edit bytes) => opened.read(at, edit bytes)) == checksums
  if not has_only_gained { fail opened.file.error(:changed) }
}

// Whether the file has the same format as when it started with `held`, and at least as many
// records. Their count is in the top four of the next eight bytes, or in all of them.
fn Opened.counts_no_fewer(self, held: [u8]) -> Bool {
  var start = [u8(0); record_count_end]
  @read(0, edit start)
  start[..4] == held[..4] and start.load_be64(4) >= held.load_be64(4)
}

// An input that changes can look damaged, so if `work` fails, a change gets the blame.
inline fn Input.blame_changes<E>(edit self, work: fn(edit Input) fails E | io.Error) {
  work(edit self) catch e {
    @check_unchanged()
    fail e
  }
}

const most_tries = 3

// Starts `work` again if the input changes under it, as `io.read` would, unless that keeps
// happening. The file stays open, since being moved or removed changes its stamp too.
pub inline fn Input.retry_if_changed<E>(edit self, work: fn(edit Input) fails E | io.Error) {
  for _ in 1..most_tries {
    @blame_changes(work) catch io.Error { reason: :changed, .. } {
      @start_again()
      continue
    }

    return
  }

  @blame_changes(work)
}

fn Input.start_again(edit self) {
  if @rest.take() is some(opened) { self = Input.start(take opened.file, is_restless: true) }
}
