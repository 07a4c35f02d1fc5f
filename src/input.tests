import system { FakeDisk }
import tasks
import ./growing { record_count_end }

const size = 3 * first_bytes

fn contents() -> List<u8> { List.filled_by(size, i => u8(i % 251)) }

fn disk_with_file() -> FakeDisk {
  var disk = FakeDisk.new()
  disk.files["in"] = contents()
  disk
}

with Fs, Disk, FileInfo, FileControl = disk_with_file()

test "any part can be read, however much is held" {
  var input = Input.open("in")
  expect input.size == size and input.held.size == first_bytes
  input.hold(each(0, first_bytes + 5, 2 * size))

  var bytes = [u8(0); 10]
  all = contents()
  for at in [0, first_bytes - 10, first_bytes - 3, first_bytes, size - 10] {
    input.read(at, edit bytes)
    expect bytes == all[at..at + 10]
  }

  input.check_unchanged()
}

test "a file that shrinks is noticed" {
  input = Input.open("in")
  io.open_to_write("in").resize(size - 1)
  var bytes = [u8(0); 10]
  expect input.read(size - 10, edit bytes) fails io.Error { reason: :changed, .. }
  expect input.check_unchanged() fails io.Error { reason: :changed, .. }
}

test "a file that's overwritten is noticed" {
  input = Input.open("in")
  _ = tasks.sleep(5s)
  io.open_to_write("in").write_at(first_bytes, "new")
  expect input.check_unchanged() fails io.Error { reason: :changed, .. }
}

// Returns the input as it is for a second try, with all but its last 10 bytes in records.
fn with_records() -> Input {
  var input = Input.open("in")
  input.start_again()
  input.allow_new_records(size - 10)
  input
}

test "a file that gains records is read as it was, with the header that it had" {
  input = with_records()
  io.open_to_write("in").add("a new record")
  io.open_to_write("in").write_at(4, "count")

  var bytes = List.filled(input.size, u8(0))
  input.read(0, edit bytes)
  expect bytes == contents()
  input.check_unchanged()

  // A record that hadn't been counted may still be filled in.
  io.open_to_write("in").write_at(size - 10, "the rest")
  input.check_unchanged()
}

// What a model may do to the part of its file that wasn't counted.
type Write = append(u8) | fill(from_end: u8, byte: u8) | count

fn write_past_records(writes: [Write]) {
  file = io.open_to_write("in")
  for number, write in writes {
    _ = tasks.sleep(20ms)
    match write {
      :append(bytes) => file.add(List.filled(bytes, u8(0)))
      :fill(from_end, byte) => file.write_at(max(file.size() - 1 - from_end, size - 10), [byte])
      :count => file.write_at(4, u32(0x0500_0000 + number).be_bytes())
    }
  }
}

fn read_records(input: Input, from: Size = 0) -> List<u8> {
  var bytes = List.filled(size - 10 - from, u8(0))
  input.read(from, edit bytes)
  bytes
}

test "whatever is written past the counted records, they're read as they were" (
  before: List<Write>,
  after: List<Write>,
  from: u16,
) {
  input = with_records()
  write_past_records(before)
  expect read_records(input, 2 * Int(from)) == contents()[2 * Int(from)..size - 10]
  write_past_records(after)
  input.check_unchanged()
}

type Counted = Int where record_count_end <= it < size - 10

test "a change to the counted records is noticed, or was undone without being read" (
  writes: List<Write>,
  at: Counted,
  is_undone: Bool,
) {
  input = with_records()
  write_past_records(writes)
  _ = tasks.sleep(20ms)
  io.open_to_write("in").write_at(at, [255])
  found = read_records(input) catch io.Error { reason: :changed, .. } { return }
  if is_undone { io.open_to_write("in").write_at(at, [contents()[at]]) }
  input.check_unchanged() catch io.Error { reason: :changed, .. } { return }
  expect is_undone and found == contents()[..size - 10]
}

test "a count of records that falls is noticed" {
  input = with_records()
  _ = tasks.sleep(20ms)
  io.open_to_write("in").write_at(4, [0])
  expect input.check_unchanged() fails io.Error { reason: :changed, .. }
}

test "a file that grows is noticed if any of its data changes too" {
  input = with_records()
  io.open_to_write("in").add("more")
  at = each(record_count_end, first_bytes - 1, first_bytes, 2 * first_bytes + 20, size - 11)
  io.open_to_write("in").write_at(at, [255])
  expect input.check_unchanged() fails io.Error { reason: :changed, .. }
}

test "a header that changes before the checksum is taken is noticed" {
  var input = Input.open("in")
  input.start_again()
  io.open_to_write("in").add("more")
  io.open_to_write("in").write_at(record_count_end, [255])
  input.allow_new_records(size)
  expect input.check_unchanged() fails io.Error { reason: :changed, .. }
}

test "a file that grows is noticed on a first try, or if it isn't one that has records" {
  var input = Input.open("in")
  is_retry = each(false, true)
  if is_retry { input.start_again() }
  expect input.is_retry == is_retry
  io.open_to_write("in").add("more")
  expect input.check_unchanged() fails io.Error { reason: :changed, .. }
}

test "work starts again if the file changes, but not for ever" {
  changes = each(0, 2, 3)
  var runs = 0, last_size = 0, opened = Input.open("in")
  expected_runs = min(changes + 1, most_tries)
  opened.retry_if_changed((edit input) => {
    runs += 1
    if runs <= changes { io.open_to_write("in").resize(input.size - 1) }
    input.check_unchanged()
    last_size = input.size
  }) catch e {
    expect e.reason is :changed
  }

  expect runs == expected_runs
  expect last_size == if changes < most_tries { size - changes } else { 0 }
}

test "a file that's moved or removed meanwhile is still read" {
  var opened = Input.open("in"), bytes = List.filled(size, u8(0))
  _ = tasks.sleep(5s)
  if each(true, false) { io.rename("in", "done") } else { io.remove("in") }
  opened.retry_if_changed((edit input) => {
    input.read(0, edit bytes)
    input.check_unchanged()
  })

  expect bytes == contents()
}
