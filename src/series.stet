// Estimates the pull of a cell or a block, and bounds the error. Lengths are in its own side.
//
// A point of ground at distance r pulls f = 1 / r - 1 / sqrt(r^2 + u), where u is its rise squared
// (see prism.stet). Over a block, u is its mean plus d, where d = 2 rise h + g (see tiles.stet).
// With s = sqrt(r^2 + the mean), a block's pull is the mean of three terms:
//
//   1. f at the mean, which is all there is to a cell. It's a series in 1 / r.
//   2. d / (2 s^3). 1 / s^3 is fitted by a quadratic over the block, whose product with d follows
//      from the spreads of h and g. By Cauchy-Schwarz, the error is at most the root mean square of
//      what the fit misses times that of d, in each of their linear, quadratic and remaining parts.
//   3. About -3 d^2 / (8 s^5), with s taken at the center. Cauchy-Schwarz bounds the effect of how
//      s varies, and the factor of d^2 changes with d by at most 5 |d| / (6 r^2) of itself.
//
// The root mean squares depend only on where the station is. The constants that bound them were
// found numerically, and series.tests checks each one.
import ./rows { Lane, Row, lanes, zeros }
import ./tiles { Block, Spread }

// The series and their bounds only hold from this far from the center.
pub const least_distance: F32 = 2.0

// A cell's estimate is wrong by at most this share of it.
pub const cell_error: F32 = 0.00025

// A pull, and a bound on its error.
pub data Estimate { pull: F32, error: F32 }
pub data Sum { pull: F64, error: F64 }

// A block may be wrong by this share of its own pull, plus this many meters.
pub data Allowance { relative: F32, absolute: F32 }

pub inline fn is_far_enough(x: F32, y: F32) -> Bool {
  x * x + y * y >= least_distance * least_distance
}

pub inline fn Allowance.allows(self, guess: Estimate, center: Sight<F32>, per_meter: F32) -> Bool {
  is_far_enough(center.x, center.y)
    & (guess.error <= guess.pull.mul_add(@relative, @absolute * per_meter))
}

// A block's center as a station sees it: where it is, f there, 1 / r^2, 1 / s and r / s. Working it
// out is a long wait for roots, so that has a short loop of its own, where many waits overlap.
pub data Sight<T> { x: T, y: T, rise: T, pull: T, a2: T, b: T, q: T }

pub const no_sights: Sight<Row> = Sight {
  x: zeros,
  y: zeros,
  rise: zeros,
  pull: zeros,
  a2: zeros,
  b: zeros,
  q: zeros,
}

pub inline fn sight_at(all: Sight<Row>, k: Lane) -> Sight<F32> {
  Sight {
    x: all.x[k],
    y: all.y[k],
    rise: all.rise[k],
    pull: all.pull[k],
    a2: all.a2[k],
    b: all.b[k],
    q: all.q[k],
  }
}

// So many are worked out before they're used.
pub const sight_count = 16

pub inline fn look(edit all: Sight<Row>, sight_of: fn(Lane) -> Sight<F32>) {
  for k in 0..lanes {
    one = sight_of(k)
    (all.x[k], all.y[k], all.rise[k]) = (one.x, one.y, one.rise)
    (all.pull[k], all.a2[k], all.b[k], all.q[k]) = (one.pull, one.a2, one.b, one.q)
  }
}

// The center is at x, y from the station, and the mean height is `rise` above it. The two terms of
// f nearly cancel far away, so it's written without a subtraction.
pub inline fn sight(x: F32, y: F32, rise: F32, hh: F32) -> Sight<F32> {
  (r2, u) = (x.mul_add(x, y * y), rise.mul_add(rise, hh))
  (level, slant) = (r2.sqrt(), (r2 + u).sqrt())
  both = level + slant
  scale = 1.0 / (level * slant * both)
  over_both = both * scale
  (a, b) = (slant * over_both, level * over_both)
  Sight { x, y, rise, pull: u * scale, a2: a * a, b, q: level * b }
}

// The second-order part of the first term, as a share of f, times r^2.
inline fn bend(cosine: F32) -> F32 {
  cosine
    .mul_add(1.0 / 8.0, 1.0 / 8.0)
    .mul_add(cosine, 1.0 / 24.0)
    .mul_add(cosine, 1.0 / 24.0)
    .mul_add(cosine, 1.0 / 24.0)
}

pub inline fn of_cell(center: Sight<F32>) -> F32 {
  Sight { x, y, a2, q, .. } = center
  q2 = q * q
  q4 = q2 * q2

  // The fourth and sixth orders are fitted. They differ between a cell's axes and its diagonals.
  skew = x * y * a2
  along = q4.mul_add(0.1097, -0.0743).mul_add(q4, q2.mul_add(0.0266, -0.0069))
  across = a2.mul_add(0.4391, 0.099).mul_add(q4, 0.4583).mul_add(q4, 0.0993)
  fourth = (skew * skew).mul_add(across, along)
  (center.pull * a2).mul_add(fourth.mul_add(a2, bend(q)), center.pull)
}

// Passes `has_gaps` on as a constant, so that `weigh` is compiled twice, and ground without gaps
// skips their terms in `of_block`. With a variable there, a rough grid takes over 40% longer.
pub inline fn by_gaps(has_gaps: Bool, weigh: fn(Bool) -> u16) -> u16 {
  if has_gaps { weigh(true) } else { weigh(false) }
}

pub inline fn of_block(block: Block<F32>, center: Sight<F32>, has_gaps: Bool) -> Estimate {
  Sight { x, y, rise, a2, b, q, .. } = center
  (xx, xy, yy, b2, q2) = (x * x, x * y, y * y, b * b, q * q)

  skew = xy * a2
  fourth = (skew * skew).mul_add(0.7, 0.05) * (q2 * q2)
  pull_a2 = center.pull * a2
  whole = pull_a2.mul_add(fourth.mul_add(a2, bend(q)), center.pull)
  first = Estimate { pull: whole, error: pull_a2 * a2 * first_misfit }
  level = if has_gaps { without_gaps(first, block, center) } else { first }

  // The fit's slope is not quite that at the center, since the cubic terms lean too.
  twice = rise + rise
  d = tiles.plus(block.g, twice, block.h)
  (x_tilt, y_tilt) = (x * d.x, y * d.y)
  lean = x_tilt.mul_add(yy, y_tilt * xx).mul_add(b2, q2.mul_add(1.5, -1.0) * (x_tilt + y_tilt))
  tilt = lean.mul_add(b2 * (7.0 / 12.0), x_tilt + y_tilt)
  second = (radial(d, xx, xy, yy) * b2).mul_add(-5.0, tilt.mul_add(2.0, d.xx + d.yy))

  squares = if has_gaps { block.hh * block.known } else { block.hh }
  variance = twice.mul_add(twice.mul_add(squares, block.hg + block.hg), block.gg)

  // |d| is at most `swing` x relief, and the root mean square of d^2 at most `swing`^2 x bulk.
  swing = twice.abs() + block.relief
  second_error = twice.abs().mul_add(block.h_roughness, block.g_roughness)
    * b2.mul_add(0.5 * second_misfit * second_growth, 0.5 * second_misfit)
  third_error = (swing * block.relief).mul_add(a2, b) * (swing * swing * block.bulk)
    * a2.mul_add(third_misfit * third_growth, third_misfit)

  b5 = b2 * b2 * b
  Estimate {
    pull: b5.mul_add(variance.mul_add(0.5, second) * -0.75, level.pull),
    error: b5.mul_add(second_error.mul_add(b, third_error), level.error),
  }
}

// The first term's series is off by at most this much of f / r^4.
const first_misfit: F32 = 0.025

// What a quadratic misses of 1 / s^3 is at most misfit x (1 + growth / s^2) / s^6.
const second_misfit: F32 = 0.41
const second_growth: F32 = 1.1

// 3 / (8 s^5) differs from its value at the center by at most misfit x (1 + growth / r^2) / s^6,
// and 5 / (16 s^5 r^2) is at most misfit x (1 + growth / r^2) / (s^5 r^2).
const third_misfit: F32 = 0.55
const third_growth: F32 = 2.9

// What a quadratic misses of f is at most misfit x (1 + growth / r^2) x f / r^3.
const gap_misfit: F32 = 0.65
const gap_growth: F32 = 1.1

// Corrects the first term for a block that's only partly known, by the spread of m.
inline fn without_gaps(whole: Estimate, block: Block<F32>, center: Sight<F32>) -> Estimate {
  (x, y, a2, q, m) = (center.x, center.y, center.a2, center.q, block.m)
  three_powers = q.mul_add(q, q + 1.0)
  five_powers = (q * q * q).mul_add(q + 1.0, three_powers)
  slope = (m.xx + m.yy).mul_add(0.5, x.mul_add(m.x, y * m.y))
  shift = (radial(m, x * x, x * y, y * y) * a2).mul_add(1.5 * five_powers, -slope * three_powers)

  deviation = (block.known.mul_add(-block.known, block.known) * a2).sqrt()
  misfit = a2.mul_add(gap_misfit * gap_growth, gap_misfit)
  Estimate {
    pull: (center.pull * a2).mul_add(shift, whole.pull * block.known),
    error: (center.pull * a2).mul_add(deviation * misfit, whole.error * block.known),
  }
}

// The quadratic part of a spread along the line from the station, times r^2.
inline fn radial(spread: Spread<F32>, xx: F32, xy: F32, yy: F32) -> F32 {
  xx.mul_add(spread.xx, xy.mul_add(spread.xy, yy * spread.yy))
}
