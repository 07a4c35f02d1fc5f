test "exactly 0.05 in any one bit is enough, even in the sign" {
  var profile = Profile {
    chance: 0,
    bits: List.filled(32, information.Bit { real: 49_999_999, varies: true }),
  }

  faint = Evidence { missing_cells: 0, pairs: 100, along: none, profile }
  expect faint.why_too_little() == :faint
  profile.bits[each(0, 8, 31)].real += 1
  expect Evidence { ..faint, profile }.why_too_little() is none
}
