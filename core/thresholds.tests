test "a random integer passes from the cutoff up" {
  half = Threshold.one_in(2)
  expect half.cutoff == 0x80_0000_0000_0000
  expect half.keeps(0x80_0000_0000_0000) and not half.keeps(0x7f_ffff_ffff_ffff)
  expect Threshold.keep_all().keeps(0) and not Threshold.keep_none().keeps(outcomes - 1)
}

test "a count becomes the nearest threshold" {
  expect Threshold.one_in(1) == Threshold.keep_all()
  expect Threshold.one_in(3).cutoff == 0xaa_aaaa_aaaa_aaab
  expect Threshold.one_in(10).cutoff == 0xe6_6666_6666_6666
  expect Threshold.one_in(outcomes).cutoff == outcomes - 1
}

test "a rate becomes the nearest threshold" {
  expect Threshold.from_rate(1.0) == Threshold.keep_all()
  expect Threshold.from_rate(each(0.0, -0.0)) == Threshold.keep_none()
  expect Threshold.from_rate(0.25).cutoff == 0xc0_0000_0000_0000
  expect Threshold.from_rate(each(1.0, 1.25) / F64(outcomes)).cutoff == outcomes - 1
  expect Threshold.from_rate(1.75 / F64(outcomes)).cutoff == outcomes - 2
}

test "a count that isn't a rate is refused" {
  expect Threshold.one_in(each(0, -1, Int.min_value())) fails :out_of_range
  expect Threshold.one_in(each(outcomes + 1, Int.max_value())) fails :too_small
}

test "a number that isn't a rate is refused" {
  expect Threshold.from_rate(each(-0.1, 1.1, 0.0 / 0.0, F64.infinity())) fails :out_of_range
  expect Threshold.from_rate(1e-18) fails :too_small
}

test "a refusal says what a rate must be" {
  expect "{BadRate.out_of_range}" == "a sampling rate must be between 0 and 1"
  expect "{BadRate.too_small}" == "a sampling rate must be 0, or at least 1 in 2^56"
}

test "the weight is the inverse of the rate" (threshold: Threshold) {
  if threshold == Threshold.keep_none() {
    expect threshold.rate() == 0.0 and threshold.weight() == F64.infinity()
  } else {
    expect (threshold.rate() * threshold.weight() - 1.0).abs() < 1e-15
  }
}

test "one in a power of two has exactly that weight" {
  count = 1 << each(0..=56)
  expect Threshold.one_in(count).weight() == F64(count)
}

test "the stricter threshold is the one with the lower rate" {
  (common, rare) = (Threshold.one_in(2), Threshold.one_in(50))
  expect common.stricter(rare) == rare and rare.stricter(common) == rare
}

test "a low rate is as near as a threshold can be" {
  expect Threshold.from_rate(1e-4).cutoff == outcomes - 7_205_759_403_793
  expect Threshold.from_rate(1e-9).cutoff == outcomes - 72_057_594
}

test "a rate that's a power of two is exact" {
  power = each(0..=56)
  expect Threshold.from_rate(1.0 / F64(1 << power)).cutoff == outcomes - (outcomes >> power)
}
