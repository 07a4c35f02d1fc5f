// The input files that several tests use. test/data/README.md says what the embedded ones hold.
import ../netcdf { Value }
import ../samples { Sample, netcdf_file, signal_and_noise }

pub const air_file: [u8] = embed "../../test/data/air.nc"
pub const faint_file: [u8] = embed "../../test/data/faint.nc"
pub const flags_file: [u8] = embed "../../test/data/flags.nc"
pub const hundred_pairs_file: [u8] = embed "../../test/data/hundred_pairs.nc"
pub const ice_file: [u8] = embed "../../test/data/ice.nc"
pub const levels_file: [u8] = embed "../../test/data/levels.nc"
pub const odd_cells_file: [u8] = embed "../../test/data/odd_cells.nc"
pub const rain_file: [u8] = embed "../../test/data/rain.nc"
pub const repeated_file: [u8] = embed "../../test/data/repeated.nc"
pub const sea_file: [u8] = embed "../../test/data/sea.nc"
pub const stations_file: [u8] = embed "../../test/data/stations.nc"

// A file with one variable of floats, along x.
pub fn file_of(name: Str, numbers: [F64], attributes: [(Text, Value)] = []) -> List<u8> {
  netcdf_file([("x", numbers.size)], [Sample { name, dimensions: [0], numbers, attributes }])
}

// The variable `wave`, which has 5 real fraction bits.
pub fn wave_file() -> List<u8> { file_of("wave", signal_and_noise(2000, 5)) }

pub fn file_with_no_floats() -> List<u8> {
  netcdf_file(
    [("x", 1)],
    [Sample { name: "flag", dimensions: [0], numbers: [1.0], precision: none }],
  )
}
