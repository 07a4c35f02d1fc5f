// A command that fails says why, and leaves nothing half written.
import server/scenarios { check_all_or_nothing, read_file_bytes, run_command }
import ../main { refusal, with_input }
import ../samples { climate_file, mixed_file }
import ./inputs { levels_file, stations_file, wave_file }

test "each kind of failure has its exit code" with scenarios {
  with_input(wave_file(), () => {
    scenarios.write_file("notes.txt", "hello")
    expect run_command("measure notes.txt")
      == refusal(1, "can't use the input: it isn't a NetCDF file")
    expect run_command("measure in.nc --along y")
      == refusal(2, "--along: the file has no dimension y")
    expect run_command("measure in.nc --share 99").exit_code == 2
    expect run_command("measure in.nc --keep wave=-1").exit_code == 2
    expect run_command("measure absent.nc") == refusal(3, "\"absent.nc\": no such file or folder")
  })
}

test "the input is never replaced" with scenarios {
  command = each("round", "pack", "unpack")
  with_input(wave_file(), () => {
    expect run_command("{command} in.nc ./in.nc")
      == refusal(2, "the output would replace the input")
    expect read_file_bytes("in.nc") == wave_file()
  })
}

test "a header with a flipped bit is refused, and nothing is written" with scenarios {
  command = each("measure in.nc", "round in.nc out", "pack in.nc out")
  var damaged = copy levels_file
  damaged[12] ^= 0x40
  with_input(damaged, () => {
    expect run_command(command)
      == refusal(1, "can't use the input: it's shorter than its header says")
    expect read_file_bytes("out") is none
  })
}

test "a file that isn't packed is refused by unpack, and nothing is written" with scenarios {
  with_input(stations_file, () => {
    expect run_command("unpack in.nc out.nc")
      == refusal(1, "can't use the input: it isn't a packed file")
    expect read_file_bytes("out.nc") is none
  })
}

test "a damaged packed file is refused, and nothing is written" with scenarios {
  with_input(wave_file(), () => {
    expect run_command("pack in.nc packed").exit_code == 0
    packed = read_file_bytes("packed") else panic("pack wrote nothing")
    scenarios.write_file("packed", packed[..packed.size - 1])
    expect run_command("unpack packed out.nc")
      == refusal(1, "can't use the input: it's damaged or incomplete")
    expect read_file_bytes("out.nc") is none
  })
}

test "whatever fails, the output is whole or isn't there" with scenarios {
  command = each("round", "pack")
  with_input(mixed_file(), () => check_all_or_nothing("{command} in.nc out.nc --keep a=1"))
}

test "whatever fails, an output that's written in parts is whole or isn't there" with scenarios {
  set_time_limit(120s)
  command = each("round in.nc", "pack in.nc", "unpack packed")
  with_input(climate_file(), () => {
    expect run_command("pack in.nc packed").exit_code == 0
    check_all_or_nothing("{command} out.nc")
  })
}
