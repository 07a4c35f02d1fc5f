// These tests run the real main on a simulated machine.
import server/scenarios { CommandResult, run_command }
import ./samples { Sample, mixed_file, netcdf_file, signal_and_noise }

fn with_tool(scene: fn()) {
  wave = Sample { name: "wave", dimensions: [0], numbers: signal_and_noise(2000, 5) }
  flag = Sample { name: "flag", dimensions: [0], numbers: [1.0], precision: none }
  scenarios.run(main, autostart: false, files: [("notes.txt", "hello")], () => {
    scenarios.write_file("wave.nc", netcdf_file([("x", 2000)], [wave]))
    scenarios.write_file("flag.nc", netcdf_file([("x", 1)], [flag]))
    scenarios.write_file("mixed.nc", mixed_file())
    scene()
  })
}

fn refusal(exit_code: u8, message: Str) -> CommandResult {
  CommandResult { exit_code, stderr: "keepbits: {message}\n" }
}

test "measure charts each variable's cut" with scenarios {
  with_tool(() => {
    expect run_command("measure wave.nc").stdout
      .ends_with("Keeps 5 of 23 fraction bits, the fewest that reach 99% of the information.\n")
    expect run_command("measure wave.nc --share 0.5").stdout.contains("Keeps 3 of 23")
    expect run_command("measure wave.nc --keep wave=9").stdout.contains("Keeps 9 of 23")
    expect run_command("measure wave.nc --keep wave=all").stdout.contains("Keeps 23 of 23")
    expect run_command("measure mixed.nc").stdout.count("Left exact") == 3
    expect run_command("measure flag.nc") == CommandResult { stdout: "No variable holds floats.\n" }
  })
}

test "each kind of failure has its exit code" with scenarios {
  with_tool(() => {
    expect run_command("measure notes.txt")
      == refusal(1, "can't use the input: it isn't a NetCDF file")
    expect run_command("measure wave.nc --along y")
      == refusal(2, "--along: the file has no dimension y")
    expect run_command("measure wave.nc --share 99").exit_code == 2
    expect run_command("measure wave.nc --keep wave=-1").exit_code == 2
    expect run_command("measure absent.nc") == refusal(3, "\"absent.nc\": no such file or folder")
  })
}
