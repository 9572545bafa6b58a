// Chooses the clock divisor for a speed. The port runs at clock_hz / (16 * divisor) bits a second.

const ticks_per_bit = 16
const max_divisor = 65_535

pub type Divisor = u16 where it >= 1
pub type Hertz = u32 where it >= 1

// How far the real speed may be from the requested one, in hundredths of a percent.
pub type Tolerance = u16

// Returns the divisor whose speed is closest to `baud`, or none if even that is out of tolerance.
pub fn choose(clock_hz: Hertz, baud: u32, tolerance: Tolerance) -> Divisor? {
  claim if result is some(chosen) { matches(clock_hz, baud, tolerance, chosen) }
  claim if result is none {
    every divisor in 1..=65_535 { not matches(clock_hz, baud, tolerance, divisor) }
  }

  claim if result is some(chosen) { is_closest(clock_hz, baud, chosen) }
  claim if result is some(chosen) { wins_ties(clock_hz, baud, chosen) }

  if baud == 0 { return none }
  best = closest(clock_hz, baud)
  proof none_is_better(clock_hz, baud, tolerance, best)
  needed_hz = ticks_per_bit * Int(baud) * best
  if (clock_hz - needed_hz).abs() * 10_000 <= tolerance * needed_hz { best } else { none }
}

fn closest(clock_hz: Hertz, baud: u32) -> Divisor {
  require baud > 0
  claim is_closest(clock_hz, baud, result)
  claim wins_ties(clock_hz, baud, result)

  ticks = ticks_per_bit * Int(baud)
  fast = clock_hz / ticks
  if fast < 1 { return 1 }
  if fast >= max_divisor { return max_divisor }

  // Rounding the quotient would sometimes pick the worse one, as speed isn't linear in the divisor.
  slow = fast + 1
  excess = clock_hz % ticks
  Divisor(if excess * slow <= (ticks - excess) * fast { fast } else { slow })
}

// The divisor's error in bits a second, multiplied by 16 * divisor to keep it whole.
spec fn scaled_error(clock_hz: Int, baud: Int, divisor: Int) -> Int {
  (clock_hz - 16 * divisor * baud).abs()
}

// error / baud <= tolerance / 10,000
pub spec fn matches(clock_hz: Int, baud: Int, tolerance: Int, divisor: Int) -> Bool {
  scaled_error(clock_hz, baud, divisor) * 10_000 <= tolerance * 16 * divisor * baud
}

// The error with `divisor` is no more than the error with `other`.
spec fn is_as_close(clock_hz: Int, baud: Int, divisor: Int, other: Int) -> Bool {
  scaled_error(clock_hz, baud, divisor) * other <= scaled_error(clock_hz, baud, other) * divisor
}

pub spec fn is_closest(clock_hz: Int, baud: Int, divisor: Int) -> Bool {
  every other in 1..=65_535 { is_as_close(clock_hz, baud, divisor, other) }
}

// No faster divisor is as close as this one.
pub spec fn wins_ties(clock_hz: Int, baud: Int, divisor: Int) -> Bool {
  every faster in 1..divisor { not is_as_close(clock_hz, baud, faster, divisor) }
}

// If the closest divisor is out of tolerance, then they all are.
proof fn none_is_better(clock_hz: Int, baud: Int, tolerance: Int, best: Int) {
  require best >= 1, is_closest(clock_hz, baud, best)
  claim every other in 1..=65_535 {
    if matches(clock_hz, baud, tolerance, other) { matches(clock_hz, baud, tolerance, best) }
  }
}
