// Helpers that run the real main on a simulated machine. The tests that use them are in
// end_to_end/, in a file for each rule.
import crc
import server/scenarios { CommandResult, read_file_bytes, run_command }

// Runs `scene` on a machine that has the command, and no files.
pub fn with_tool(scene: fn()) { scenarios.run(main, autostart: false, scene) }

// The same, with this file as in.nc.
pub fn with_input(file: [u8], scene: fn()) {
  with_tool(() => {
    scenarios.write_file("in.nc", file)
    scene()
  })
}

// Returns the charts of in.nc, which have to be the same from each command. Leaves it rounded in
// out.nc, which has to be what unpacking gives.
pub fn charts_with(options: Str) -> Text {
  measured = run_command("measure in.nc {options}")
  expect measured.exit_code == 0 and run_command("round in.nc out.nc {options}") == measured
  expect run_command("pack in.nc packed {options}").stdout.starts_with("{measured.stdout}\nPacked ")
  expect run_command("unpack packed unpacked.nc") == CommandResult {}
  expect read_file_bytes("unpacked.nc") == read_file_bytes("out.nc")
  measured.stdout
}

// Expects `round`, and `pack` and then `unpack`, to turn in.nc into this file.
pub fn expect_written(expected: [u8], options: Str = "") {
  _ = charts_with(options)
  expect read_file_bytes("out.nc") == expected
}

pub fn checksum_of(path: Str) -> u32 { crc.crc32(0, read_file_bytes(path) else panic("no {path}")) }

pub fn refusal(exit_code: u8, message: Str) -> CommandResult {
  CommandResult { exit_code, stderr: "keepbits: {message}\n" }
}

// Scales by a power of two, and lets the processor round. It shares no code with the program.
pub fn plain_rounded(number: F64, kept: Int) -> F64 {
  if number == -999.9 { return number }
  scale = kept + 1 - number.frexp().1
  number.ldexp(scale).round_half_even().ldexp(-scale)
}
