// Chooses how many fraction bits reach a share of the information.
import ./information { Information }

pub const whole = 1_000_000
pub type Millionths = Int where 0 <= it <= whole

pub data Share { millionths: Millionths }

// A share is written as 0.99 or 99%. A bare 99 is refused, so that 0.99 can mean only one thing.
pub Share is FromText {
  fn read(text: Str) -> Share? {
    units = if text.strip_suffix("%") is some(percent) {
      (try Percent.read(percent)).units
    } else {
      (try Fraction.read(text)).units
    }

    Share { millionths: try Millionths.of(units) }
  }
}

Share is Shown {
  fn text(self) -> Text {
    "{Percent.units(@millionths).text().without_trailing_zeros()}%"
  }
}

type Fraction = Decimal(6)
type Percent = Decimal(4)

// Whether the leading bits hold the share of all the bits' information.
pub spec fn reaches(bits: [Information], leading: Int, share: Share) -> Bool {
  0 <= leading <= bits.size and bits[..leading].sum() * whole >= bits.sum() * share.millionths
}

pub spec fn is_cut(kept: Int, bits: [Information], fraction_start: Int, share: Share) -> Bool {
  reaches(bits, fraction_start + kept, share)
    and every fewer in 0..kept { not reaches(bits, fraction_start + fewer, share) }
}

// The sign and the exponent, which come before `fraction_start`, count toward the share.
pub fn fewest_fraction_bits(bits: [Information], fraction_start: Size, share: Share) -> Size {
  require fraction_start <= bits.size <= 64
  claim is_cut(result, bits, fraction_start, share)

  for end in fraction_start..bits.size {
    if total(bits[..end]) * whole >= total(bits) * share.millionths { return end - fraction_start }
  }

  bits.size - fraction_start
}

pub fn total(bits: [Information]) -> Int { bits.sum(bit => Int(bit)) }
