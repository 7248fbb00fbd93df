// A station's repeated readings, which only have a mean if they agree.

// In mGal. The Earth's whole gravity is under 1,000,000, so absolute and relative readings both
// fit.
pub type Gravity = F64 where -2e6 <= it <= 2e6

// Readings may be 1 mGal apart, and a millionth more. The last half billionth is more than floats
// can add to a difference that's exactly that in the file's decimals.
const widest_spread = 1.000_001_000_5

pub type Readings {
  pub readonly count: Size = 0,
  pub readonly lowest: Gravity = 2e6,
  pub readonly highest: Gravity = -2e6,
  total: F64 = 0.0,
  added: ProofOnly<List<Gravity>> = proof_only([]),
}
  claim @count == @added.size, identical(@total, total_of(@added))
  claim every reading in @added { @lowest <= reading <= @highest }
  claim if @count == 0 {
    @lowest == 2e6 and @highest == -2e6
  } else {
    (any low in @added { identical(low, @lowest) })
      and any high in @added { identical(high, @highest) }
  }

pub fn Readings.new() -> Readings {
  claim result.added.size == 0

  Readings {}
}

pub fn Readings.add(edit self, reading: Gravity) {
  claim identical(@added, old @added + [reading])

  if reading <= @lowest { @lowest = reading }
  if reading >= @highest { @highest = reading }
  @count += 1
  @total += reading
  @added = proof_only(@added + [reading])
}

// It's none if there are no readings, or they disagree.
pub fn Readings.mean(self) -> F64? {
  claim (result is not none) == (@added.size > 0 and do_agree(@added))
  claim if result is some(mean) { identical(mean, total_of(@added) / F64(@count)) }

  if @count == 0 or @highest - @lowest > widest_spread { return none }
  @total / F64(@count)
}

spec fn do_agree(readings: [Gravity]) -> Bool {
  every a in readings {
    every b in readings { a - b <= 1.000_001_000_5 }
  }
}

spec fn total_of(readings: [Gravity]) -> F64 {
  last = readings.last() else return 0.0
  total_of(readings[..readings.size - 1]) + last
}
