// Lets a NetCDF file be read while a model is still adding records to it. That goes as follows.
//
// 1. On the first try, a new record is a change like any other, so the command starts again. Only
//    checksums can tell it from another file being written over this one, and a file that's left
//    alone shouldn't pay for their two passes.
// 2. On a later try, main reads the header and calls `Input.allow_new_records`. That notes a
//    checksum for each page of the records that the header counts (`CountedPart.new`).
// 3. Each read of those records is checked, since a change that's undone wouldn't show at the end
//    (`read_checked`). Whatever follows them is read as it's found.
// 4. Before anything is saved or printed, `Input.check_unchanged` finds that the file has changed,
//    and excuses that if it `has_only_gained`.
//
// The functions here are given `read`, which fills a buffer with the file's bytes from an offset.
import cores
import crc
import io
import ./buffers

// A file starts with four bytes for its format. The count of its records is in the top four of the
// next eight, or in all of them.
const format_bytes = 4
pub const record_count_end = 12

const page_bytes = 4096

// A file as far as the end of its counted records. New records change nothing there but the count.
pub type CountedPart {
  format_and_count: [u8; record_count_end],
  checksums: List<u32>,  // one for each page after those
  pub readonly end: Size,
}

pub fn CountedPart.new(
  end: Size,
  read: concurrent fn(Size, edit [u8]) fails io.Error,
) -> CountedPart {
  var format_and_count = [u8(0); record_count_end]
  read(0, edit format_and_count)
  CountedPart { format_and_count, checksums: checksums_to(end, read), end }
}

// Fills `bytes` from offset `at`, which is in this part. Returns false if a page has changed.
pub fn CountedPart.read_checked(
  self,
  at: Size,
  edit bytes: [u8],
  read: fn(Size, edit [u8]) fails io.Error,
) -> Bool {
  first = (at - record_count_end) / page_bytes
  from = record_count_end + first * page_bytes
  to = min(from + (at + bytes.size - from).round_up(page_bytes), @end)
  var pages = List.filled(max(to, at + bytes.size) - from, u8(0))
  read(from, edit pages)
  found = checksums_of(pages[..to - from])
  if @checksums[first..][..found.size] != found { return false }
  bytes.copy_from(pages[at - from..][..bytes.size])
  true
}

// Whether all that has happened to the file since the try began is the adding of records.
pub fn CountedPart.has_only_gained(
  self,
  size_then: Int,
  size_now: Int,
  read: concurrent fn(Size, edit [u8]) fails io.Error,
) -> Bool {
  // A model may make room for a record and then fill it in, so the file needn't have grown.
  if size_now <= min(size_then, @end) { return false }

  var now = [u8(0); record_count_end]
  read(0, edit now)
  now[..format_bytes] == @format_and_count[..format_bytes]
    and now.load_be64(format_bytes) >= @format_and_count.load_be64(format_bytes)
    and checksums_to(@end, read) == @checksums
}

fn checksums_to(end: Size, read: concurrent fn(Size, edit [u8]) fails io.Error) -> List<u32> {
  job_bytes = 64 * page_bytes
  jobs = cores.map(buffers.offsets(record_count_end, end, job_bytes), at => {
    var bytes = List.filled(min(job_bytes, end - at), u8(0))
    read(at, edit bytes)
    checksums_of(bytes)
  })

  jobs.flat_map(checksums => checksums)
}

fn checksums_of(pages: [u8]) -> List<u32> {
  pages.chunks(page_bytes).map(page => crc.crc32c(0, page))
}
