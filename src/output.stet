// The file that's being written. It's saved as `io.save` would save it: all or nothing, and
// durably.
//
// The disk is the slowest part of most commands, so a large file goes straight to a hidden draft,
// from all cores, and is synced while it's still being written.
import cores
import io
import system { Disk, FileId, FsError, OpenFile }
import tasks
import unix { FileInfo }
import ./buffers

pub type Output { sink: Sink, pub readonly size: Size = 0 }

type Sink = draft(Draft) | memory(List<u8>)

type Draft {
  file: FileId,
  name: Text,
  reserved: Size = 0,      // the file's size on the disk
  waiting: List<u8> = [],  // the last bytes that were added, which haven't been written yet
}

// Up to this size, there's nothing to gain from a draft.
const small_bytes = 64 * 1024

// `size` is roughly how much `write` will add.
pub fn save<E>(path: Path, size: Size, write: fn(edit Output) fails E | io.Error) {
  drafted = if size > small_bytes { open_draft(path) } else { none }
  some((_folder, file)) = drafted else {
    bytes = in_memory(write)  // A pipe couldn't take back what a failure or a wrong guess left.
    return io.save_or_print(path, add => add(bytes))
  }

  write_draft(path, file, write) catch e {
    _ = Disk.unlink(file)  // If that fails too, the next save removes it.
    fail e
  }

  io.sync_parent(path)
}

pub fn in_memory<E>(write: fn(edit Output) fails E) -> List<u8> {
  var output = Output { sink: :memory([]) }
  write(edit output)
  :memory(bytes) = take output.sink else panic("an output keeps its sink")
  bytes
}

// Returns the draft after its folder, which has to stay open. If the path isn't a plain file, or
// anything goes wrong, this leaves it to `io.save_or_print` to do the right thing or to say why
// not.
fn open_draft(path: Path) -> (OpenFile, OpenFile)? {
  name = try path.name()
  existing = io.stat_no_follow(path) catch _ { return none }
  if existing is some(stat) and stat.kind is not :file { return none }
  if path.display().ends_with("/") { return none }
  :ok(folder) = FileInfo.open_parent(path, :manage) else return none
  :ok(file) = Disk.draft(folder, name.bytes, :writable, none) else return none
  (folder, file)
}

fn write_draft<E>(path: Path, file: OpenFile, write: fn(edit Output) fails E | io.Error) {
  id = file.id()
  var output = Output { sink: :draft(Draft { file: id, name: path.display() }) }
  tasks.cancel_when(() => write(edit output), () => keep_syncing(id))

  :draft(draft) = edit output.sink else panic("an output keeps its sink")
  draft.flush(output.size)
  if draft.reserved > output.size {
    file.resize(output.size) catch reason { fail draft.error(reason) }
  }

  file.sync() catch reason { fail draft.error(reason) }
  match Disk.publish(file, false, false) {
    :done => {}
    :failed(reason) => fail draft.error(reason)
    else => fail draft.error(:other)
  }
}

// Keeps the disk busy until it's canceled. If a sync fails, so does every later write and sync of
// the file, so the writer reports that.
fn keep_syncing(file: FileId) {
  while tasks.sleep(2ms) is :woke { _ = Disk.sync_yielding(file, false) }
}

fn Draft.error(self, reason: FsError) -> io.Error { io.Error { path: @name, reason } }

fn Draft.write_at(self, at: Size, bytes: [u8]) {
  if Disk.write_at(@file, at, bytes) is :failed(reason) { fail @error(reason) }
}

// Writing is about twice as fast where the space has been set aside. It's only for speed, so if it
// fails, as it may on a disk that's nearly full, the writes are left to find out if that matters.
fn Draft.reserve(edit self, end: Size) {
  if end <= @reserved { return }
  _ = Disk.reserve(@file, @reserved, end - @reserved)
  @reserved = end
}

// `end` is the size of the output so far.
fn Draft.flush(edit self, end: Size) {
  @write_at(end - @waiting.size, @waiting)
  @waiting.clear()
}

// The system is quickest with writes that start and end at multiples of a large size.
pub const write_bytes = 256 * 1024

pub fn Output.add(edit self, bytes: [u8]) {
  match edit @sink {
    :memory(held) => held.extend(bytes)
    :draft(draft) => {
      end = @size + bytes.size
      if end > draft.reserved { draft.reserve(end + end / 4) }
      var at = @size
      while at < end {
        next = min(at - at % write_bytes + write_bytes, end)
        draft.waiting.extend(bytes[at - @size..next - @size])
        if next % write_bytes == 0 { draft.flush(next) }
        at = next
      }
    }
  }

  @size += bytes.size
}

pub fn Output.is_on_disk(self) -> Bool { @sink is :draft(_) }

// Takes back all but the first `size` bytes.
pub fn Output.truncate(edit self, size: Size) {
  require size <= @size

  match edit @sink {
    :memory(held) => held.truncate(size)
    :draft(draft) => draft.waiting.truncate(max(draft.waiting.size - (@size - size), 0))
  }

  @size = size
}

// Moves the output out of its place, as for a fold. It has to be put back.
pub fn Output.take(edit self) -> Output { replace(edit self, Output { sink: :memory([]) }) }

// A job fills one buffer again and again, for about this many bytes.
const job_bytes = 2 * 1024 * 1024

// Adds `size` bytes, which `fill` makes a part at a time, on all cores. It gets each part's offset.
pub fn Output.add_parts<E: Copy>(
  edit self,
  size: Size,
  part_bytes: Size,
  fill: concurrent fn(Size, edit [u8]) fails E | io.Error,
) {
  require part_bytes > 0

  (start, end) = (@size, @size + size)
  match edit @sink {
    :draft(draft) => {
      draft.flush(start)
      draft.reserve(end)
      step = job_bytes.round_up(part_bytes)
      _ = cores.map(buffers.offsets(start, end, step), first => {
        var buffer = List.filled(min(part_bytes, end - first), u8(0))
        for at in first..min(first + step, end) by part_bytes {
          edit part = buffer[..min(part_bytes, end - at)]
          fill(at, edit part)
          draft.write_at(at, part)
        }
      })
    }
    :memory(bytes) => {
      bytes.reserve(size)
      bytes = buffers.fold(
        buffers.offsets(start, end, part_bytes),
        bytes.take(),
        (at, edit part) => {
          buffers.resize(edit part, min(part_bytes, end - at))
          fill(at, edit part)
        },
        (edit whole, _, part) => whole.extend(part),
      )
    }
  }

  @size = end
}
