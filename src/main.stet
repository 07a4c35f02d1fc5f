// The keepbits command.
import cli
import io
import ./archive
import ./chart
import ./cut { Share }
import ./field
import ./input { Input }
import ./netcdf { Header }
import ./plan { Plan, Request, Width }

// Nothing is written but by a save, and only once its file has been found not to be the input.
claim never uses files except [files.read, io.save]

claim before io.save(saved, _, _) {
  any io.read(source, _) returned _ { io.is_same_file(source, saved) returned false }
}

// Finds the bits of a NetCDF file's floats that carry real information, and keeps only those.
type Command =
  | measure(input: cli.File, Options)  // chart each variable's information and its cut
  // write a NetCDF file with the noise rounded away
  | round(input: cli.File, output: cli.File, Options)
  | pack(input: cli.File, output: cli.File, Options)  // round, and pack what remains by bit plane
  | unpack(input: cli.File, output: cli.File)  // turn a packed file into the rounded NetCDF file

data Options {
  // how much of the information to keep, as 0.99 or 99%
  share: Share = Share { millionths: 990_000 },
  along: Text?,               // the dimension to pair cells along, in place of a variable's last
  keep: List<(Text, Width)>,  // give a variable this many fraction bits, or all
}

Command is cli.Cli

Options is cli.Cli {
  share as "-s --share SHARE", along as "--along DIMENSION", keep as "--keep VARIABLE=BITS"
}

type SameFile {}

fn main() -> u8 {
  command = cli.read<Command>("keepbits") catch e { return cli.report(e) }
  run(command) catch e {
    return match e {
      netcdf.Problem(problem) => io.report(1, "keepbits: can't use the input: {problem.message}")
      archive.Problem(problem) => io.report(1, "keepbits: can't use the input: {problem.message}")
      plan.Mistake(mistake) => io.report(2, "keepbits: {mistake}")
      SameFile(_) => io.report(2, "keepbits: the output would replace the input")
      io.Error(error) => io.report(3, "keepbits: {error}")
    }
  }

  0
}

fn run(command: Command) {
  match command {
    :measure(input, options) => measure(input.path(), options)
    :round(input, output, options) => round(input.path(), output.path(), options)
    :pack(input, output, options) => pack(input.path(), output.path(), options)
    :unpack(input, output) => unpack(input.path(), output.path())
  }
}

fn measure(path: Path, options: Options) {
  var input = Input.open(path)
  header = netcdf.load_header(edit input)
  field.hold_if_scattered(edit input, header.fields())
  plans = plans_for(input, header, options)
  input.check_unchanged()
  print_charts(plans, options)
}

fn round(input: Path, output: Path, options: Options) {
  var file = read_unless_output(input, output)
  plans = plans_for(Input.of(copy file), netcdf.read_header(file, file.size), options)
  for one in plans { one.round(edit file) }
  io.save(output, file)
  print_charts(plans, options)
}

fn pack(input: Path, output: Path, options: Options) {
  var file = read_unless_output(input, output)
  header = netcdf.read_header(file, file.size)
  plans = plans_for(Input.of(copy file), header, options)
  for one in plans { one.round(edit file) }
  packed = archive.pack(file, header, plans.map(one => one.kept))
  io.save(output, packed)

  print_charts(plans, options)
  percent = (100.0 * F64(packed.size) / F64(file.size)).to_fixed(1)
  Console.print(
    "\nPacked {file.size.with_commas()} bytes into {packed.size.with_commas()} ({percent}%)."
  )
}

fn unpack(input: Path, output: Path) {
  io.save(output, archive.unpack(read_unless_output(input, output)))
}

// Rounding can't be undone, so the input is never replaced.
fn read_unless_output(input: Path, output: Path) -> List<u8> {
  if io.is_same_file(input, output) { fail SameFile {} }
  io.read(input)
}

fn plans_for(input: Input, header: Header, options: Options) -> List<Plan> {
  request = Request {
    share: options.share,
    along: options.along,
    widths: Map.of_pairs(options.keep),
  }

  plan.make_plans(input, header, request)
}

fn print_charts(plans: [Plan], options: Options) {
  if plans.is_empty() { Console.print("No variable holds floats.") }
  io.with_stdout(add => add(plans.map(one => chart.draw(one, options.share)).join("\n")))
}
