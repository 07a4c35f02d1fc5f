// The layout of a float's bits.
//
// The rules are written for a Cell, which is a value's bits moved to the top of a 64-bit word. The
// sign is then the highest bit at either precision. A bit's position counts from the top: 0 is the
// sign, and the exponent and the fraction follow. The busy loops work on the file's own bytes.
import printf

pub type Cell = u64
pub type FractionBits = Int where 0 <= it <= 52

pub table Precision | bytes: Size | exponent_bits: Size | fraction_bits: FractionBits {
  float32           | 4           | 8                   | 23
  float64           | 8           | 11                  | 52
}

pub const sign_bit: u64 = 1 << 63

pub fn Precision.bits(self) -> Size { 8 * @bytes }

// The number of bits in the sign and the exponent, which are always kept.
pub fn Precision.fraction_start(self) -> Size { 1 + @exponent_bits }

// Returns the cell of this precision that's nearest to the number.
pub fn Precision.cell(self, number: F64) -> Cell {
  match self {
    :float32 => u64(F32(number).bits()) << 32
    :float64 => number.bits()
  }
}

pub fn Precision.number(self, cell: Cell) -> F64 {
  match self {
    :float32 => F64(F32.from_bits(u32(cell >> 32)))
    :float64 => F64.from_bits(cell)
  }
}

pub spec fn Precision.is_cell(self, cell: Cell) -> Bool { self is :float64 or u32.wrap(cell) == 0 }

pub spec fn Precision.is_finite(self, cell: Cell) -> Bool {
  match self {
    :float32 => F32.from_bits(u32(cell >> 32)).is_finite()
    :float64 => F64.from_bits(cell).is_finite()
  }
}

// Reads one of the cells in a file's big-endian bytes.
pub inline fn Precision.load(self, bytes: [u8], index: Size) -> Cell {
  match self {
    :float32 => u64(bytes.load_be32(4 * index)) << 32
    :float64 => bytes.load_be64(8 * index)
  }
}

pub fn Precision.largest(self) -> Cell {
  match self {
    :float32 => 0x7f7f_ffff_0000_0000
    :float64 => 0x7fef_ffff_ffff_ffff
  }
}

// Returns an integer that sorts as the float does. Both zeros have the rank 0, and infinities and
// NaNs rank beyond every finite number.
pub inline fn rank(cell: Cell) -> Int {
  magnitude = Int(cell & ~sign_bit)
  if cell >= sign_bit { -magnitude } else { magnitude }
}

// Returns the double that's nearest to the shortest decimal that reads back as the float.
//
// `F32.shortest_f64` won't do, since it passes over a decimal that's midway between two floats, as
// 9e9 is.
pub fn shortest_decimal(float: F32) -> F64 {
  require float.is_finite()

  for places in 0..9 {
    (mantissa, exponent) = printf.format_double(F64(float.abs()), 'e', places).cut('e')
    (some(nearest), some(power)) = (mantissa.replace(".", "").to_int(), exponent?.to_int())
      else panic("%e writes digits and an exponent")

    // Floats are further apart above a power of two, so there the next decimal up may be the one.
    for digits in [nearest, nearest + 1] {
      decimal = "{digits}e{power - places}"
      if decimal.to_f32() == float.abs() and decimal.to_float() is some(double) {
        return double.copysign(F64(float))
      }
    }
  }

  panic("nine digits tell any two floats apart")
}

// A cell's bytes are in the file from its highest down.
pub proof fn loads_bytes(precision: Precision, bytes: [u8], index: Size) {
  require precision.bytes * (index + 1) <= bytes.size

  spec cell = precision.load(bytes, index)
  claim every k in 0..precision.bytes {
    bytes[precision.bytes * index + k] == u8.wrap(cell >> (56 - 8 * k))
  }

  claim match precision {
    :float32 => cell.swap_bytes() == bytes.load_le32(4 * index) and u32.wrap(cell) == 0
    :float64 => cell.swap_bytes() == bytes.load_le64(8 * index)
  }
}
