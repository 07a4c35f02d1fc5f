fn kept_for(bits: [Information], share: Str) -> Int {
  fewest_fraction_bits(bits, 2, Share.read(share) else panic("not a share"))
}

test "a share that's met exactly is reached" {
  bits: List<Information> = [10, 40, 30, 19, 0, 1, 0, 0]
  expect ["0", "50%", "50.0001%", "80%", "99%", "0.990001", "1"].map(share => kept_for(bits, share))
    == [0, 0, 1, 1, 2, 4, 4]
}

test "no bits are needed for no information, and all of them if it's in the last" {
  expect kept_for([0, 0, 0, 0], "100%") == 0
  expect kept_for([0, 0, 0, 1], "0.0001%") == 2
}

test "shares as people write them" {
  expect Share.read("0.99") == Share { millionths: 990_000 }
  expect Share.read("99.99%") == Share { millionths: 999_900 }
  expect Share.read(each("99", "100.1%", "-0.5", "", "%", "nan", "0.9999999")) is none
  expect "{Share { millionths: 999_000 }} {Share { millionths: whole }}" == "99.9% 100%"
}

test "a share reads back as it's shown" (share: Share) { expect Share.read("{share}") == share }
