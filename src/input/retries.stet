// Starts a command again if its input changes.
part of input

const most_tries = 3

// Starts `work` again if the input changes under it, as `io.read` would, unless that keeps
// happening. The file stays open, since being moved or removed changes its stamp too.
pub inline fn Input.retry_if_changed<E>(edit self, work: fn(edit Input) fails E | io.Error) {
  for _ in 1..most_tries {
    @blame_changes(work) catch io.Error { reason: :changed, .. } {
      @start_again()
      continue
    }

    return
  }

  @blame_changes(work)
}

// An input that changes can look damaged, so if `work` fails, a change gets the blame.
inline fn Input.blame_changes<E>(edit self, work: fn(edit Input) fails E | io.Error) {
  work(edit self) catch e {
    @check_unchanged()
    fail e
  }
}

fn Input.start_again(edit self) {
  if @rest.take() is some(opened) { self = Input.start(take opened.file, is_retry: true) }
}
