import ./evidence { Evidence }
import ./field { Field }
import ./information { Profile }
import ./missing { Missing }
import ./netcdf { Dimension }

const share = Share { millionths: 990_000 }

fn example() -> Plan {
  var bits = List.filled_by(32, position => Bit { real: 0, varies: position >= 8 })
  for i, real in [1_000_000_000, 500_000_000, 20_000_000, 5_000] { bits[8 + i].real = real }
  Plan {
    name: "tas",
    shape: [Dimension { name: "lat", length: 50 }, Dimension { name: "lon", length: 100 }],
    field: Field { precision: :float32, start: 0, slab_cells: 5000, slabs: 1, slab_stride: 20_000 },
    missing: Missing.new(:float32),
    evidence: Evidence {
      missing_cells: 7,
      pairs: 4940,
      along: "lon",
      profile: Profile { chance: 1_897_000, bits },
    },
    reason: :share,
    kept: 2,
  }
}

test "a whole chart" {
  expect draw(example(), share) == """
    tas: float32, lat 50 × lon 100
      Cells: 5,000. Missing: 7. Pairs of neighbors along lon: 4,940.
      bit             information, less 0.001897000 for chance       share so far
      sign            never changes
      exponent 1-7    never changes
      exponent 8      1.000000 ████████████████████████████████████      65.7892%
      fraction 1      0.500000 ██████████████████                        98.6838%
      fraction 2      0.020000 ▊                                         99.9996%
      ─────────── cut ───────────────────────────────────────────────────────────
      fraction 3      0.000005 ▏                                        100.0000%
      fraction 4-23   no better than chance
      Keeps 2 of 23 fraction bits, the fewest that reach 99% of the information.

    """
}

test "the cut splits a run of noise, and is drawn at either end" {
  expect draw(Plan { ..example(), reason: :chosen, kept: 10 }, share)
    .contains("4-10   no better than chance\n  ───")
  expect draw(Plan { ..example(), reason: :chosen, kept: each(0, 23) }, share).count(" cut ") == 1
}

test "a lowered chart is cut where --keep would cut it, and says what decided last" {
  lowered = Plan { ..example(), kept: 1, lowered_from: 3 }
  expect draw(lowered, share)
    == draw(Plan { ..example(), reason: :chosen, kept: 1 }, share)
      .replace("as --keep asks", "lowered from 3 by --max-bits")
  expect draw(Plan { ..lowered, kept: 2, raised_from: 1 }, share)
    .ends_with("  Keeps 2 of 23 fraction bits, raised from 1 to stay within --max-error.\n")
}

test "a variable that isn't cut says why" {
  expect draw(Plan { ..example(), reason: :exact(:grid), shape: [] }, share)
    == "tas: float32\n  Left exact, since it describes the grid.\n"
  expect draw(Plan { ..example(), reason: :exact(:constant) }, share)
    .ends_with("it never changes.\n")
  expect draw(Plan { ..example(), reason: :exact(:too_few_pairs) }, share).contains("too few pairs")
  expect draw(Plan { ..example(), reason: :exact(:noise) }, share)
    .ends_with("4,940.\n  Left exact, since no bit does better than chance.\n")
}

test "the tiny amounts that a huge field can show don't look like zero" {
  var huge = example()
  huge.evidence.profile.chance = 37
  huge.evidence.profile.bits[11].real = 400
  expect draw(huge, share).contains("less 0.000000037") and draw(huge, share).contains("< 1e-6   ▏")
}

test "a name can't send control codes to the terminal" {
  expect not draw(Plan { ..example(), name: "a\u{1b}[2J" }, share).has(0x1b)
}

test "the errors follow the line on the width" {
  errors = Errors { moved: 55_288, largest: Precision.float32.cell(0.0625), relative: 244 }
  expect draw(Plan { ..example(), errors }, share)
    == draw(example(), share)
      + "  Cells moved: 55,288. Largest error: 6.25e-02. Largest relative error: 0.0244%.\n"
  expect errors_line(Errors {}, :float64)
    == "  Cells moved: 0. Largest error: 0.00e+00. Largest relative error: 0.0000%.\n"
}

test "the largest error is rounded up from its exact value" {
  (number, expected): (F64, Text) = each(
    (64.0, "6.40e+01"),
    (64.0.nextafter(65.0), "6.41e+01"),
    (0.1, "1.01e-01"),  // This double is a little over a tenth,
    (0.3, "3.00e-01"),  // and this one is a little under three.
    (999.0, "9.99e+02"),
    (999.5, "1.00e+03"),
    (0.9995, "1.00e+00"),
    (1e22, "1.00e+22"),
    (F64.from_bits(1), "4.95e-324"),
    (F64.max_value(), "1.80e+308"),
  )

  expect rounded_up(number) == expected
}
