// The cut that the share and --keep give, and what it can lose.
import server/scenarios { CommandResult, read_file_bytes, run_command }
import ../main { charts_with, expect_written, with_input, with_tool }
import ../samples { mixed_file }
import ./inputs { file_of, file_with_no_floats, wave_file }

test "measure charts each variable's cut" with scenarios {
  with_input(wave_file(), () => {
    expect run_command("measure in.nc").stdout
      .ends_with("Keeps 5 of 23 fraction bits, the fewest that reach 99% of the information.\n")
    expect run_command("measure in.nc --share 0.5").stdout.contains("Keeps 3 of 23")
    expect run_command("measure in.nc --keep wave=9").stdout.contains("Keeps 9 of 23")
    expect run_command("measure in.nc --keep wave=all").stdout.contains("Keeps 23 of 23")

    scenarios.write_file("mixed.nc", mixed_file())
    scenarios.write_file("flag.nc", file_with_no_floats())
    expect run_command("measure mixed.nc").stdout.count("Left exact") == 3
    expect run_command("measure flag.nc") == CommandResult { stdout: "No variable holds floats.\n" }
  })
}

test "rounding again at the width that was measured changes nothing" with scenarios {
  with_input(wave_file(), () => {
    expect run_command("round in.nc once.nc").exit_code == 0
    expect run_command("round once.nc twice.nc --keep wave=5").exit_code == 0
    expect read_file_bytes("once.nc") != read_file_bytes("in.nc")
    expect read_file_bytes("twice.nc") == read_file_bytes("once.nc")
  })
}

test "fraction bits that never change are dropped, unless an option keeps them" with scenarios {
  file = file_of("a", List.filled(500, 12.0) + List.filled(500, 24.0))
  with_input(file, () => {
    expect_written(file_of("a", List.filled(500, 8.0) + List.filled(500, 32.0)), "--share 100%")
    expect_written(file, each("--keep a=all", "--max-error a=0"))
  })
}

test "a rounded file can be rounded further, unless a bound stops that" with scenarios {
  with_tool(() => {
    scenarios.write_file("wave.nc", wave_file())
    expect run_command("round wave.nc in.nc --share 50%").exit_code == 0
    rounded = read_file_bytes("in.nc") else panic("round wrote nothing")
    _ = charts_with("--share 50%")
    expect read_file_bytes("out.nc") != rounded
    expect_written(rounded, "--share 50% --max-error 0%")
  })
}
