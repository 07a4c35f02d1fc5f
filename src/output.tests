import system { FakeDisk }

with Fs, Disk, FileInfo, FileControl = FakeDisk.new()

// A size of about a quarter of a write each, so that some steps end just at a write's end.
type Step = add(Quarters, Bool) | add_parts(Quarters, Bool) | take_back(Quarters, Bool)
type Quarters = Int where 0 <= it <= 9

test "a draft ends up with the same bytes as a list would" (steps: [Step; 5], is_draft: Bool) {
  set_time_limit(120s)
  var expected = List<u8>()
  save("out", if is_draft { 2 * small_bytes } else { 0 }, (edit out) => {
    for number, step in steps {
      (:add(quarters, is_odd) | :add_parts(quarters, is_odd) | :take_back(quarters, is_odd)) = step
      size = quarters * write_bytes / 4 + Int(is_odd)
      match step {
        :add(_, _) => {
          out.add(List.filled(size, u8(number)))
          expected.grow_by(size, u8(number))
        }
        :add_parts(_, _) => {
          out.add_parts(size, 100_000, (at, edit part) => part.fill(u8(at % 251)))
          end = expected.size + size
          for at in expected.size..end by 100_000 {
            expected.grow_to(min(at + 100_000, end), u8(at % 251))
          }
        }
        :take_back(_, _) => {
          out.truncate(max(out.size - size, 0))
          expected.truncate(max(expected.size - size, 0))
        }
      }
    }
  })

  expect io.read("out") == expected
  expect io.list_names(".") == ["out"]
}

type Mishap {}

test "a failure leaves the old file, and no draft" {
  io.save("out", "old")
  expect save("out", 2 * small_bytes, (edit out) => {
    out.add(List.filled(2 * write_bytes, u8(1)))
    fail Mishap {}
  }) fails Mishap {}

  expect io.read_text("out") == "old" and io.list_names(".") == ["out"]
}
