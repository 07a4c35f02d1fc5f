// These tests run the real main on a simulated machine.
import crc
import server/scenarios { CommandResult, check_all_or_nothing, read_file_bytes, run_command }
import ./floats { Precision }
import ./netcdf { Value }
import ./samples { Sample, climate_file, mixed_file, netcdf_file, signal_and_noise }

fn with_tool(scene: fn()) {
  wave = Sample { name: "wave", dimensions: [0], numbers: signal_and_noise(2000, 5) }
  flag = Sample { name: "flag", dimensions: [0], numbers: [1.0], precision: none }
  scenarios.run(main, autostart: false, files: [("notes.txt", "hello")], () => {
    scenarios.write_file("wave.nc", netcdf_file([("x", 2000)], [wave]))
    scenarios.write_file("flag.nc", netcdf_file([("x", 1)], [flag]))
    scenarios.write_file("mixed.nc", mixed_file())
    scene()
  })
}

fn refusal(exit_code: u8, message: Str) -> CommandResult {
  CommandResult { exit_code, stderr: "keepbits: {message}\n" }
}

test "measure charts each variable's cut" with scenarios {
  with_tool(() => {
    expect run_command("measure wave.nc").stdout
      .ends_with("Keeps 5 of 23 fraction bits, the fewest that reach 99% of the information.\n")
    expect run_command("measure wave.nc --share 0.5").stdout.contains("Keeps 3 of 23")
    expect run_command("measure wave.nc --keep wave=9").stdout.contains("Keeps 9 of 23")
    expect run_command("measure wave.nc --keep wave=all").stdout.contains("Keeps 23 of 23")
    expect run_command("measure mixed.nc").stdout.count("Left exact") == 3
    expect run_command("measure flag.nc") == CommandResult { stdout: "No variable holds floats.\n" }
  })
}

// Has a fixed variable and a record variable to round, among others that have to stay as they are.
fn small_file(numbers: [F64], precision: Precision) -> List<u8> {
  attributes: List<(Text, Value)> = [("_FillValue", :numbers([-999.9]))]
  netcdf_file(
    [("time", 0), ("x", 2), ("y", 4)],
    [
      Sample { name: "fixed", dimensions: [2], numbers, precision, attributes },
      Sample { name: "x", dimensions: [1], numbers: [0.1, 0.2], precision },
      Sample { name: "flag", dimensions: [0], numbers: [1.0, 3.0], precision: none },
      Sample { name: "moving", dimensions: [0, 1], numbers, precision, attributes },
    ],
    records: 2,
  )
}

const three_bits = "--keep fixed=3 --keep moving=3"

test "round changes the values, and nothing else in the file" with scenarios {
  precision = each(Precision.all)
  with_tool(() => {
    original = small_file([8.5, -999.9, -9.5, 12.3], precision)
    scenarios.write_file("in.nc", original)
    expect run_command("round in.nc out.nc {three_bits}")
      == run_command("measure in.nc {three_bits}")
    expect read_file_bytes("out.nc") == small_file([8.0, -999.9, -10.0, 12.0], precision)
    expect read_file_bytes("in.nc") == original
  })
}

test "rounding again at the width that was measured changes nothing" with scenarios {
  with_tool(() => {
    expect run_command("round wave.nc once.nc").exit_code == 0
    expect run_command("round once.nc twice.nc --keep wave=5").exit_code == 0
    expect read_file_bytes("once.nc") != read_file_bytes("wave.nc")
    expect read_file_bytes("twice.nc") == read_file_bytes("once.nc")
  })
}

test "pack and unpack give the same file as round" with scenarios {
  arguments =
    each("wave.nc out", "wave.nc out --share 50%", "mixed.nc out --keep a=0", "flag.nc out")
  with_tool(() => {
    expect run_command("pack {arguments}").stdout.contains("\nPacked ")
    expect run_command("unpack out unpacked.nc") == CommandResult {}
    expect run_command("round {arguments}").exit_code == 0
    expect read_file_bytes("unpacked.nc") == read_file_bytes("out")
  })
}

fn checksum_of(path: Str) -> u32 { crc.crc32(0, read_file_bytes(path) else panic("no {path}")) }

// These checksums are of what the first version wrote, so the files that it packed still open.
test "the charts and both kinds of file are the same as ever" with scenarios {
  (options, expected): (Text, [u32; 3]) = each(
    ("", [692858358, 163941683, 1677429839]),
    ("--along lat --keep deep=52 --keep rain=0", [507114067, 2552698546, 902018493]),
    (
      "--along time --keep air=22 --keep sea=23 --keep deep=40",
      [3948121295, 4074424564, 1133484218],
    ),
  )

  with_tool(() => {
    scenarios.write_file("in.nc", climate_file())
    charts = run_command("round in.nc rounded.nc {options}").stdout
    expect run_command("pack in.nc packed {options}").stdout.starts_with(charts)
    expect run_command("unpack packed unpacked.nc") == CommandResult {}
    expect [crc.crc32(0, charts), checksum_of("rounded.nc"), checksum_of("packed")] == expected
    expect read_file_bytes("unpacked.nc") == read_file_bytes("rounded.nc")
  })
}

test "a damaged packed file is refused, and nothing is written" with scenarios {
  with_tool(() => {
    expect run_command("pack wave.nc packed").exit_code == 0
    packed = read_file_bytes("packed") else panic("pack wrote nothing")
    scenarios.write_file("packed", packed[..packed.size - 1])
    expect run_command("unpack packed out.nc")
      == refusal(1, "can't use the input: it's damaged or incomplete")
    expect read_file_bytes("out.nc") is none
  })
}

test "the input is never replaced" with scenarios {
  command = each("round", "pack", "unpack")
  with_tool(() => {
    expect run_command("{command} wave.nc ./wave.nc")
      == refusal(2, "the output would replace the input")
  })
}

test "whatever fails, the output is whole or isn't there" with scenarios {
  command = each("round", "pack")
  with_tool(() => check_all_or_nothing("{command} mixed.nc out.nc --keep a=1"))
}

test "whatever fails, an output that's written in parts is whole or isn't there" with scenarios {
  set_time_limit(120s)
  command = each("round in.nc", "pack in.nc", "unpack packed")
  with_tool(() => {
    scenarios.write_file("in.nc", climate_file())
    expect run_command("pack in.nc packed").exit_code == 0
    check_all_or_nothing("{command} out.nc")
  })
}

test "a long header is read to its end" with scenarios {
  attributes: List<(Text, Value)> = [("history", :text("x".repeat(300_000)))]
  wave = Sample { name: "wave", dimensions: [0], numbers: signal_and_noise(2000, 5), attributes }
  file = netcdf_file([("x", 2000)], [wave])
  with_tool(() => {
    scenarios.write_file("long.nc", file)
    expect run_command("measure long.nc") == run_command("measure wave.nc")
    expect run_command("pack long.nc packed --keep wave=all").exit_code == 0
    expect run_command("unpack packed unpacked.nc") == CommandResult {}
    expect read_file_bytes("unpacked.nc") == file

    scenarios.write_file("long.nc", file[..290_000])
    expect run_command("measure long.nc")
      == refusal(1, "can't use the input: it's shorter than its header says")
  })
}

test "each kind of failure has its exit code" with scenarios {
  with_tool(() => {
    expect run_command("measure notes.txt")
      == refusal(1, "can't use the input: it isn't a NetCDF file")
    expect run_command("measure wave.nc --along y")
      == refusal(2, "--along: the file has no dimension y")
    expect run_command("measure wave.nc --share 99").exit_code == 2
    expect run_command("measure wave.nc --keep wave=-1").exit_code == 2
    expect run_command("measure absent.nc") == refusal(3, "\"absent.nc\": no such file or folder")
  })
}
