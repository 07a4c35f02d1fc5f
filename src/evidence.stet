// Judges whether a variable's measurements are enough for the share to cut it.
import ./information { Information, Profile }

pub data Evidence { missing_cells: Int, pairs: Int, along: Text?, profile: Profile }

pub fn Evidence.information(self) -> List<Information> { @profile.bits.map(bit => bit.real) }

// Why a variable is left exact. The grid is, whatever its evidence.
pub type WhyExact = grid | constant | too_few_pairs | noise | faint

// The share only cuts a variable with this many pairs, and a bit that has this much information.
// Less can come from a few odd cells, from noise that's repeated, or from luck.
const pairs_to_cut = 100
const information_to_cut = information.one_bit / 20

// With this many pairs, a hundredth of a bit can be told from chance. If fewer show no information,
// that doesn't mean that the variable is noise.
const pairs_to_find_noise = 1000

// Returns none if there's enough evidence for a cut.
pub fn Evidence.why_too_little(self) -> WhyExact? {
  if @pairs < pairs_to_cut { return :too_few_pairs }
  if @profile.bits.any(bit => bit.real >= information_to_cut) { return none }
  if @profile.bits.any(bit => bit.real > 0) { return :faint }
  if not @profile.bits.any(bit => bit.varies) { return :constant }
  if @pairs < pairs_to_find_noise { :too_few_pairs } else { :noise }
}

// The two spec functions below state the rule that the code above is proved to follow. They repeat
// its numbers on purpose. If they used the constants, a slip in one would change the rule along
// with the code, and the proofs would still pass.

pub spec fn Evidence.is_enough(self) -> Bool {
  @pairs >= 100 and any bit in @profile.bits { 100 * bit.real >= 5 * information.one_bit }
}

// Whether this is the reason to give, for evidence that isn't enough.
pub spec fn Evidence.falls_short_by(self, why: WhyExact) -> Bool {
  if @pairs < 100 {
    why is :too_few_pairs
  } else if any bit in @profile.bits { bit.real > 0 } {
    why is :faint
  } else if @pairs >= 1000 and any bit in @profile.bits { bit.varies } {
    why is :noise
  } else {
    why is :constant | :too_few_pairs
  }
}
