import io
import system { FakeDisk }
import ./samples { climate_file, header_of, usual }

with Fs, Disk, FileInfo, FileControl = FakeDisk.new()

test "a wrong guess makes no difference to the plans or the rounded file" {
  // The bytes after its data make the file long enough for a head start.
  input = Input.of(climate_file() + List.filled(3 * write_bytes, u8(7)))
  header = header_of(input.held)
  survey = Survey.new(header, usual)
  plans = survey.plans_from_full_count(input)
  var expected = List.filled(input.size, u8(0)), guesses = copy plans
  read_rounded(input, plans, 0, edit expected)

  guesses[2].kept = each(0, plans[2].kept, 23)
  output.save("rounded", each(0, input.size), (edit out) => {
    expect round(input, survey, guesses, edit out) == plans
  })

  expect io.read("rounded") == expected
}
