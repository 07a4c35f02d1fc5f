// The keepbits command. Only this module reads and writes files.
import cli
import io
import ./chart
import ./cut { Share }
import ./netcdf
import ./plan { Plan, Request, Width }

// Finds the bits of a NetCDF file's floats that carry real information, and keeps only those.
type Command =
  | measure(input: cli.File, Options)  // chart each variable's information and its cut
  // write a NetCDF file with the noise rounded away
  | round(input: cli.File, output: cli.File, Options)

data Options {
  // how much of the information to keep, as 0.99 or 99%
  share: Share = Share { millionths: 990_000 },
  along: Text?,               // the dimension to pair cells along, in place of a variable's last
  keep: List<(Text, Width)>,  // give a variable this many fraction bits, or all
}

Command is cli.Cli

Options is cli.Cli {
  share as "-s --share SHARE", along as "--along DIMENSION", keep as "--keep VARIABLE=BITS"
}

type SameFile {}

fn main() -> u8 {
  command = cli.read<Command>("keepbits") catch e { return cli.report(e) }
  run(command) catch e {
    return match e {
      netcdf.Problem(problem) => io.report(1, "keepbits: can't use the input: {problem.message}")
      plan.Mistake(mistake) => io.report(2, "keepbits: {mistake}")
      SameFile(_) => io.report(2, "keepbits: the output would replace the input")
      io.Error(error) => io.report(3, "keepbits: {error}")
    }
  }

  0
}

fn run(command: Command) {
  match command {
    :measure(input, options) => print_charts(plans_for(io.read(input.path()), options), options)
    :round(input, output, options) => {
      var file = read_apart(input.path(), output.path())
      plans = plans_for(file, options)
      for one in plans { one.round(edit file) }
      io.save(output.path(), file)
      print_charts(plans, options)
    }
  }
}

// Rounding can't be undone, so the input is never replaced.
fn read_apart(input: Path, output: Path) -> List<u8> {
  if io.is_same_file(input, output) { fail SameFile {} }
  io.read(input)
}

fn plans_for(file: [u8], options: Options) -> List<Plan> {
  request = Request {
    share: options.share,
    along: options.along,
    widths: Map.of_pairs(options.keep),
  }

  plan.make_plans(file, netcdf.read_header(file, file.size), request)
}

fn print_charts(plans: [Plan], options: Options) {
  if plans.is_empty() { Console.print("No variable holds floats.") }
  io.with_stdout(add => add(plans.map(one => chart.draw(one, options.share)).join("\n")))
}
