import system { FakeDisk }
import tasks

const size = 3 * first_bytes

fn contents() -> List<u8> { List.filled_by(size, i => u8(i % 251)) }

fn disk_with_file() -> FakeDisk {
  var disk = FakeDisk.new()
  disk.files["in"] = contents()
  disk
}

with Fs, Disk, FileInfo, FileControl = disk_with_file()

test "any part can be read, however much is held" {
  var input = Input.open("in")
  expect input.size == size and input.held.size == first_bytes
  input.hold(each(0, first_bytes + 5, 2 * size))

  var bytes = [u8(0); 10]
  all = contents()
  for at in [0, first_bytes - 10, first_bytes - 3, first_bytes, size - 10] {
    input.read(at, edit bytes)
    expect bytes == all[at..at + 10]
  }

  input.check_unchanged()
}

test "a file that shrinks is noticed" {
  input = Input.open("in")
  io.open_to_write("in").resize(size - 1)
  var bytes = [u8(0); 10]
  expect input.read(size - 10, edit bytes) fails io.Error { reason: :changed, .. }
  expect input.check_unchanged() fails io.Error { reason: :changed, .. }
}

test "a file that's overwritten is noticed" {
  input = Input.open("in")
  _ = tasks.sleep(5s)
  io.open_to_write("in").write_at(first_bytes, "new")
  expect input.check_unchanged() fails io.Error { reason: :changed, .. }
}

test "a file that grows is read as it was, with the header that it had" {
  input = Input.open("in")
  io.open_to_write("in").add("a new record")
  io.open_to_write("in").write_at(4, "count")

  var bytes = List.filled(input.size, u8(0))
  input.read(0, edit bytes)
  expect bytes == contents()
  input.check_unchanged()
}

test "a file that grows is noticed if it starts differently, or isn't one that grows" {
  (growth, at): (Growth, Int) = each(
    (:may_gain_records, record_count_end),
    (:may_gain_records, first_bytes - 1),
    (:never_grows, size),
  )

  input = Input.open("in", growth)
  io.open_to_write("in").add("more")
  io.open_to_write("in").write_at(at, [255])
  expect input.check_unchanged() fails io.Error { reason: :changed, .. }
}

test "work starts again if the file changes, but not for ever" {
  changes = each(0, 2, 3)
  var runs = 0, last_size = 0
  expected_runs = min(changes + 1, most_tries)
  retry_if_changed(() => {
    input = Input.open("in")
    runs += 1
    if runs <= changes { io.open_to_write("in").resize(input.size - 1) }
    input.check_unchanged()
    last_size = input.size
  }) catch e {
    expect e.reason is :changed
  }

  expect runs == expected_runs
  expect last_size == if changes < most_tries { size - changes } else { 0 }
}
