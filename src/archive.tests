import io
import system { FakeDisk }
import ./samples { climate_file, header_of, usual }

with Fs, Disk, FileInfo, FileControl = FakeDisk.new()

test "a wrong guess makes no difference to the plans or the packed file" {
  (input, wrong_width) = (Input.of(climate_file()), each(0, 23))
  header = header_of(input.held)
  survey = Survey.new(header, usual)
  plans = survey.plans_from_full_count(input)
  expected = output.in_memory((edit out) => { _ = pack(input, header, survey, plans, edit out) })

  var guesses = copy plans
  for number in each([0, 1, 2, 3, 4][..], [2][..]) { guesses[number].kept = wrong_width }
  output.save("packed", each(0, input.size), (edit out) => {
    expect pack(input, header, survey, guesses, edit out) == plans
  })

  expect io.read("packed") == expected
}
