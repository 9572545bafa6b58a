test choose {
  1_843_200, 115_200, 0             => 1
  1_843_200, 9600, 0                => 12
  1_843_200, 110, 200               => 1047
  1_843_200, 56_000, 200            => none  // The nearest is 57,600, which is 2.86% off.
  1_843_200, 56_000, 286            => 2
  1_843_200, 230_400, 200           => none
  1_843_200, 1, 200                 => none
  1_843_200, 0, 65_535              => none
  16_000_000, 115_200, 200          => none
  48_000_000, 115_200, 200          => 26
  4_294_967_295, 4_294_967_295, 200 => none
  4_294_967_295, 4096, 1            => 65_535
}

test "a speed at the very edge of the tolerance is accepted, on either side" {
  expect choose(1_632_000, 100_000, 200) == 1 and choose(1_632_001, 100_000, 200) is none
  expect choose(1_568_000, 100_000, 200) == 1 and choose(1_567_999, 100_000, 200) is none
}

test "the closest speed wins, even where rounding the divisor would pick another" {
  // The exact divisor is 1.4, but 70 is closer to 100 than 140 is.
  expect choose(2240, 100, 5000) == 2
}

test "a tie goes to the faster divisor" {
  // 25 gives 5200 baud, and 26 gives 5000.
  expect choose(2_080_000, 5100, 200) == 25
  expect choose(2_080_001, 5100, 200) == 26
}

test "it agrees with trying every divisor" {
  clock_hz = each(Hertz(1_843_200), 16_000_000, 48_000_000)
  baud = each(u32(2), 45, 300, 31_250, 74_880, 115_200, 250_000, 921_600, 3_000_000)
  errors = List.filled_by(65_535, at => (F64(clock_hz) / F64(16 * (at + 1)) - F64(baud)).abs())
  best = errors.find_min_by(error => error) else panic("there are divisors")
  expected: Divisor? = if errors[best] <= 0.02 * F64(baud) { Divisor(best + 1) } else { none }
  expect choose(clock_hz, baud, 200) == expected
}
