// Another program changes the input, or adds records to it, while a command runs.
import crc
import file_details
import io
import sim
import tasks
import server/scenarios { CommandResult, read_file_bytes, run_command }
import ../input { Input }
import ../main { refusal, with_tool }
import ../netcdf
import ../samples { Sample, netcdf_file, signal_and_noise }

// With a record for each 1,000 cells. Each seed gives another cut.
fn records_file(records: Size, seed: Int) -> List<u8> {
  numbers = signal_and_noise(1000 * records, 2 + seed, seed)
  wave = Sample { name: "wave", dimensions: [0, 1], numbers }
  netcdf_file([("time", 0), ("x", 1000)], [wave], records)
}

fn command_line(command: Str) -> Text {
  if command == "measure" { "measure in" } else { "{command} in out" }
}

// What a command prints, and the checksum of what it writes.
data Outcome { printed: CommandResult, written: u32? }

fn outcome_of(command: Str) -> Outcome {
  scenarios.remove_file("out")
  printed = run_command(command_line(command))
  Outcome { printed, written: read_file_bytes("out").map(bytes => crc.crc32(0, bytes)) }
}

fn undisturbed(command: Str, contents: [u8]) -> Outcome {
  scenarios.write_file("in", contents)
  outcome = outcome_of(command)
  expect outcome.printed.exit_code == 0
  outcome
}

// Returns the input that the command needs for this file, which is too large to be read whole.
fn input_for(command: Str, file: [u8]) -> List<u8> {
  scenarios.write_file("in", file)
  if command == "unpack" {
    expect run_command("pack in packed --keep wave=all").exit_code == 0
  }

  contents =
    read_file_bytes(if command == "unpack" { "packed" } else { "in" }) else panic("no file")
  expect contents.size > 64 * 1024
  contents
}

// Writes over the input in place, as another program would. Some, like `cp -p`, then set its time.
fn overwrite_input(contents: [u8], keeps_time: Bool = false) {
  _ = tasks.sleep(1s)
  scenarios.main_host()
    .run_function(
      () => {
        file = io.open_to_write("in")
        modified = file.stat().modified
        file.write_at(0, contents)
        file.resize(contents.size)
        if keeps_time { file_details.set_metadata(file, modified: modified) }
      } catch e {
        panic("couldn't change the input: {e}")
      }
    )
}

// Changes the input before each of the command's file operations in turn, and lists the outcomes
// without repeats.
fn outcomes_of_change(
  command: Str,
  first: [u8],
  second: [u8],
  keeps_time: Bool = false,
) -> List<Outcome> {
  var outcomes = List<Outcome>(), operation = 1
  loop {
    scenarios.write_file("in", first)
    (outcome, change) = sim.pause_at_file_operation(
      operation,
      1m,
      () => outcome_of(command),
      _ => overwrite_input(second, keeps_time),
    )

    if change is none { return outcomes }
    if outcomes.last() != outcome { outcomes.push(outcome) }
    operation += 1
  }
}

// The command starts again, unless it has finished reading. After that, only `measure` is done with
// files.
fn expect_no_mixing(command: Str, first: [u8], second: [u8], keeps_time: Bool = false) {
  var expected: List<Outcome> = [undisturbed(command, second)]
  if command != "measure" { expected.push(undisturbed(command, first)) }
  expect outcomes_of_change(command, first, second, keeps_time) == expected
}

test "an input that's replaced at any moment is never mixed with the old one" with scenarios {
  command = each("measure", "round", "pack", "unpack")
  records = each(29, 30, 35)  // The last is longer than the first input even when packed.
  with_tool(() => {
    (first, second) =
      (input_for(command, records_file(30, 1)), input_for(command, records_file(records, 2)))
    expect_no_mixing(command, first, second)
  })
}

test "the errors are those of the file that's written, whenever the input is replaced"
    with scenarios {
  command = "{each("round", "pack")} --max-error 0.1%"
  with_tool(() => expect_no_mixing(command, records_file(30, 1), records_file(30, 2)))
}

test "a longer rerun that starts the same isn't mixed with the first run" with scenarios {
  (first, rerun) = (records_file(30, 1), records_file(31, 2))
  second = concat([rerun[..100], first[100..80_000], rerun[80_000..]])
  with_tool(() => expect_no_mixing("round", first, second))
}

test "a rerun of the same size and time isn't mixed with the first run" with scenarios {
  with_tool(
    () => expect_no_mixing("round", records_file(30, 1), records_file(30, 2), keeps_time: true)
  )
}

test "no change to a cell goes unnoticed, whatever the input's new size and time" with scenarios {
  set_time_limit(120s)
  command = each("measure", "round", "pack", "unpack")
  (cell, records, keeps_time) = (each(0, 20_000, 29_999), each(30, 31), each(false, true))
  var changed = records_file(records, 1)
  changed[changed.size - 4 * (1000 * records - cell)] ^= 0x80
  with_tool(() => {
    (first, second) = (input_for(command, records_file(30, 1)), input_for(command, changed))
    expect_no_mixing(command, first, second, keeps_time)
  })
}

test "an input that gains a record is read whole, with it or without" with scenarios {
  command = each("measure", "round", "pack")
  with_tool(() => expect_no_mixing(command, records_file(30, 1), records_file(31, 1)))
}

// A program that only reads a header. The real one's retry could excuse a change that came before
// its checksums were taken, so the header has to be of one moment without their help.
fn print_second_dimension() -> u8 {
  {
    var input = Input.open("in")
    dimension = netcdf.read_header(edit input, 0, input.size, input.size).dimensions[1]
    Console.print("{dimension.name} {dimension.length}")
  } catch _ {
    return 1
  }

  0
}

test "a long header that changes while it's read is never a mix of the two" with scenarios {
  long: (Text, Int) = ("x".repeat(100_000), 1)
  (first, second) = (netcdf_file([long, ("old", 2)], []), netcdf_file([long, ("new", 3)], []))
  scenarios.run(print_second_dimension, autostart: false, () => {
    expect outcomes_of_change("measure", first, second).map(outcome => outcome.printed.stdout)
      == ["new 3\n", "old 2\n"]
  })
}

// Runs the command, and calls `change` before every other one of its file operations.
fn run_while_changing(command: Str, change: concurrent fn()) -> CommandResult {
  process = scenarios.start_command(command_line(command))
  while process.exit_code() is none {
    _ = sim.pause_at_file_operation(
      2,
      1m,
      () => {
        scenarios.set_disk_fault(:ok, optional: true)
        process.wait_for_exit(2s)
      },
      _ => {
        change()

        // This holds the command up until the next pause has been set.
        scenarios.set_disk_fault(:stalled("in"), optional: true)
      },
    )
  }

  scenarios.set_disk_fault(:ok, optional: true)
  exit_code = process.exit_code() else panic("it has ended")
  CommandResult { exit_code, stdout: process.stdout(), stderr: process.stderr() }
}

fn input_records() -> Size { (read_file_bytes("in") else panic("no input")).load_be32(4) }

test "an input that keeps gaining records is measured as it was at one moment" with scenarios {
  command = each("measure", "round", "pack")
  with_tool(() => {
    scenarios.write_file("in", records_file(30, 1))
    printed =
      run_while_changing(command, () => overwrite_input(records_file(input_records() + 1, 1)))
    expect printed.exit_code == 0
    (_, some(shape)) = printed.stdout.cut_text("time ") else panic("no chart")
    records = shape.cut(' ').0.to_int() else panic("no count of records")
    expect 30 <= records < input_records()
    expect printed.stdout.starts_with(
      undisturbed("measure", records_file(records, 1)).printed.stdout
    )
  })
}

test "a record that's being filled in doesn't disturb those that are counted" with scenarios {
  command = each("measure", "round", "pack")
  counted = records_file(30, 1)
  with_tool(() => {
    charts = undisturbed("round", counted).printed.stdout
    rounded = read_file_bytes("out") else panic("round wrote nothing")
    scenarios.remove_file("out")

    scenarios.write_file("in", counted + List.filled(4000, u8(0)))
    printed = run_while_changing(command, () => {
      var contents = read_file_bytes("in") else panic("no input")
      contents[counted.size + (contents[counted.size..].find(0) else panic("it's full"))] = 0x3f
      overwrite_input(contents)
    })

    expect printed.exit_code == 0 and printed.stdout.starts_with(charts)
    if command == "measure" { return }
    if command == "pack" {
      expect run_command("unpack out unpacked") == CommandResult {}
    }

    written = read_file_bytes(if command == "pack" { "unpacked" } else { "out" })
    expect written?.starts_with(rounded) == true
  })
}

test "an input that keeps changing is given up on, and the old output stays" with scenarios {
  command = each("measure", "round", "pack", "unpack")
  with_tool(() => {
    contents = input_for(command, records_file(30, 1))
    scenarios.write_file("in", contents)
    scenarios.write_file("out", "old")
    expect run_while_changing(command, () => overwrite_input(contents))
      == refusal(3, "\"in\": it has changed since it was read")
    expect scenarios.read_file("out") == "old"
  })
}
