// The keepbits command.
import cli
import io
import system { Stdout }
import ./archive
import ./bounds { MaxError }
import ./chart
import ./cut { Share }
import ./field
import ./input { Input }
import ./netcdf { Header }
import ./output
import ./plan { Plan }
import ./request { Ceiling, Request, Width }
import ./rewriting
import ./survey { Survey }
import ./unpacking

// Nothing is written but by a save, and only once its file has been found not to be the input.
claim never uses files except [files.read, output.save, output.Output.add, output.Output.add_parts]

claim before output.save(saved, _, _) {
  any io.open(source) returned _ { io.is_same_file(source, saved) returned false }
}

// Nothing is printed after a save, unless its file was first found not to be standard output.
claim never uses Stdout except [print, output.save, cli.read, cli.report]

claim before print(_) {
  every output.save(saved, _, _) returned _ {
    io.is_same_file(saved, standard_output) returned false
  }
}

const standard_output: Path = "/dev/stdout"

// Finds the bits of a NetCDF file's floats that carry real information, and keeps only those.
type Command =
  | measure(input: cli.File, Options)  // chart each variable's information and its cut
  // write a NetCDF file with the noise rounded away
  | round(input: cli.File, output: cli.File, Options)
  | pack(input: cli.File, output: cli.File, Options)  // round, and pack what remains by bit plane
  | unpack(input: cli.File, output: cli.File)  // turn a packed file into the rounded NetCDF file

data Options {
  // how much of the information to keep, as 0.99 or 99%
  share: Share = Share { millionths: 990_000 },
  along: Text?,               // the dimension to pair cells along, in place of a variable's last
  keep: List<(Text, Width)>,  // give a variable this many fraction bits, or all
  max_bits: Ceiling?,         // lower any wider cut to this many fraction bits, from 0 to 52
  max_error: List<MaxError>,  // add bits to stay within tas=0.05, tas=0.5%, or 0.5% everywhere
  errors: Bool,               // report how far each variable's values move
}

Command is cli.Cli

Options is cli.Cli {
  share as "-s --share SHARE",
  along as "--along DIMENSION",
  keep as "--keep VARIABLE=BITS",
  max_bits as "--max-bits BITS",
  max_error as "--max-error BOUND"
}

type SameFile {}

fn main() -> u8 {
  command = cli.read<Command>("keepbits") catch e { return cli.report(e) }
  run(command) catch e {
    return match e {
      netcdf.Problem(problem) => io.report(1, "keepbits: can't use the input: {problem.message}")
      unpacking.Problem(problem) => io.report(1, "keepbits: can't use the input: {problem.message}")
      request.Mistake(mistake) => io.report(2, "keepbits: {mistake}")
      SameFile(_) => io.report(2, "keepbits: the output would replace the input")
      io.Error(error) => io.report(3, "keepbits: {error}")
    }
  }

  0
}

fn run(command: Command) {
  var input = match command {
    :measure(from, _) => Input.open(from.path())
    :round(from, to, _) | :pack(from, to, _) | :unpack(from, to) =>
      open_unless_output(from.path(), to.path())
  }

  input.retry_if_changed((edit opened) => match command {
    :measure(_, options) => measure(edit opened, options)
    :round(_, to, options) => write_rounded(edit opened, to.path(), :netcdf, options)
    :pack(_, to, options) => write_rounded(edit opened, to.path(), :packed, options)
    :unpack(_, to) => unpack(edit opened, to.path())
  })
}

fn measure(edit input: Input, options: Options) {
  claim before draw_charts(charted, _) {
    last Survey.plans_from_full_count returned plans and identical(plans, charted)
  }

  header = read_header_and_prepare_input(edit input)
  plans = survey_for(header, options).plans_from_full_count(input)
  input.check_unchanged()
  print(draw_charts(plans, options))
}

type Format = netcdf | packed

fn write_rounded(edit input: Input, to: Path, format: Format, options: Options) {
  claim before draw_charts(charted, _) {
    match format {
      :netcdf => last rewriting.round returned plans and identical(plans, charted)
      :packed => last archive.pack returned plans and identical(plans, charted)
    }
  }

  header = read_header_and_prepare_input(edit input)
  survey = survey_for(header, options)
  var plans = List<Plan>(), size = 0
  output.save(to, input.size, (edit out) => {
    guesses = survey.plans_from_sample(input)
    plans = match format {
      :netcdf => rewriting.round(input, survey, guesses, edit out)
      :packed => archive.pack(input, header, survey, guesses, edit out)
    }

    input.check_unchanged()
    size = out.size
  })

  var report = draw_charts(plans, options)
  if format is :packed { report.add("\n{packing_summary(input.size, size)}\n") }
  print_apart_from(to, report)
}

fn unpack(edit input: Input, to: Path) {
  index = unpacking.read_index(edit input)
  output.save(to, index.file_size, (edit out) => {
    index.rebuild(input, edit out)
    input.check_unchanged()
  })
}

// Rounding can't be undone, so the input is never replaced.
fn open_unless_output(path: Path, to: Path) -> Input {
  if io.is_same_file(path, to) { fail SameFile {} }
  Input.open(path)
}

// The header says how the cells are best read: from memory if they're scattered, and allowing for
// new records if the file has already changed once.
fn read_header_and_prepare_input(edit input: Input) -> Header {
  header = netcdf.read_header(edit input, 0, input.size, input.size)
  field.hold_if_scattered(edit input, header.fields())
  if input.is_retry { input.allow_new_records(header.data_end) }
  header
}

fn survey_for(header: Header, options: Options) -> Survey {
  request = Request {
    share: options.share,
    along: options.along,
    widths: Map.of_pairs(options.keep),
    ceiling: options.max_bits?.bits,
    max_errors: options.max_error,
    wants_errors: options.errors,
  }

  Survey.new(header, request)
}

fn draw_charts(plans: [Plan], options: Options) -> Text {
  if plans.is_empty() { return "No variable holds floats.\n" }
  plans.map(one => chart.draw(one, options.share)).join("\n")
}

fn packing_summary(before: Size, after: Size) -> Text {
  percent = (100.0 * F64(after) / F64(before)).to_fixed(1)
  "Packed {before.with_commas()} bytes into {after.with_commas()} ({percent}%)."
}

inline fn print_apart_from(saved: Path, lines: Str) {
  if io.is_same_file(saved, standard_output) {
    io.print_error(lines.trim_suffix("\n"))
  } else {
    print(lines)
  }
}

fn print(lines: Str) { io.with_stdout(add => add(lines)) }
