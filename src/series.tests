import random
import ./area { Area, area_side }
import ./plain

type Shape = level | slope | bowl | rough | spike | cliff | ripple

// The first `side` x `side` cells of an area, around height 0. About `gaps` of 256 are missing.
fn cells(shape: Shape, side: Int, relief: F64, gaps: u8, edit rng: random.Rng) -> Area {
  var area = Area {}
  peak = rng.below(side * side)
  for i in 0..side * side {
    (x, y) = ((F64(i % side) + 0.5) / F64(side) - 0.5, (F64(i / side) + 0.5) / F64(side) - 0.5)
    height = match shape {
      :level => 0.0
      :slope => x + y
      :bowl => 4.0 * x * x + x * y
      :rough => rng.float() - 0.5
      :spike => if i == peak { 1.0 } else { 0.0 }
      :cliff => if x < 0.0 { -1.0 } else { 1.0 }
      :ripple => 20.0 * x * x * x - 3.0 * x
    }

    is_gap = i != peak and rng.below(256) < gaps
    area.cells[i / side * area_side + i % side] = if is_gap {
      F32.nan()
    } else {
      F32(height * relief)
    }
  }

  area
}

// The pull of those cells, in their own sides, with the block's center at x, y from the station.
fn plain_pull(area: Area, side: Int, x: F64, y: F64, height: F64) -> F64 {
  var sum = 0.0
  for i in 0..side * side {
    ground = area.cells[i / side * area_side + i % side]
    if ground.is_nan() { continue }
    (west, north) = ((x - 0.5) * F64(side) + F64(i % side), (y - 0.5) * F64(side) + F64(i / side))
    sum += plain.prism_pull(west, north, 1.0, F64(ground) - height)
  }

  sum
}

fn estimate(block: Block<F32>, x: F32, y: F32, rise: F32, has_gaps: Bool) -> Estimate {
  of_block(block, sight(x, y, rise, block.hh), has_gaps)
}

fn first_block(area: Area, side: Int) -> Block<F32> {
  var quarters = [tiles.empty_tile; 4], tile = tiles.empty_tile
  _ = tiles.of_cells(area, 0, 0, 1.0, edit quarters[0])
  tiles.of_quarters(quarters, 4.0, edit tile)
  tiles.block_at(if side == 4 { quarters[0] } else { tile }, 0)
}

test "a block's estimate is within its own error bound" (seed: u32, shape: Shape, gaps: u8) {
  var rng = random.new(seed)
  side = 4 << rng.below(2)
  relief = [0.1, 3.0, 40.0][rng.below(3)]
  area = cells(shape, side, relief, if rng.below(2) == 0 { 0 } else { gaps }, edit rng)
  block = first_block(area, side)
  for distance in [2.0, 3.0, 6.0, 50.0] {
    for height in [0.0, relief, -25.0, 900.0] {
      angle = [0.0, 0.785, rng.float() * 6.3][rng.below(3)]
      (x, y) = (F32(distance * angle.cos()), F32(distance * angle.sin()))
      guess = estimate(block, x, y, (block.height - F32(height)) / F32(side), block.known < 1.0)
      exact = plain_pull(area, side, F64(x), F64(y), height) / F64(side)

      // The last two terms allow for rounding, in the estimate and in the plain sum.
      expect (F64(guess.pull) - exact).abs() <= F64(guess.error) + exact * 3e-6 + 1e-11
    }
  }
}

// Stations all around a block, from level with it to far below. `u` is the rise squared.
fn each_station(check: fn(F64, F64, F64)) {
  distance = each(2.0, 2.2, 2.5, 3.0, 4.0, 8.0)
  for degrees in [0.0, 15.0, 30.0, 38.0, 45.0] {
    for cosine in [0.002, 0.3, 0.5, 0.65, 0.8, 0.9, 0.96, 0.999] {
      angle = degrees.to_radians()
      check(
        distance * angle.cos(),
        distance * angle.sin(),
        distance * distance * (1.0 / cosine / cosine - 1.0),
      )
    }
  }
}

test "a cell's and a level block's estimates are within their bounds" {
  each_station((x, y, u) => {
    exact = plain.prism_pull(x - 0.5, y - 0.5, 1.0, u.sqrt())
    expect F64(of_cell(sight(F32(x), F32(y), F32(u.sqrt()), 0.0)))
      .is_near(exact, exact * F64(cell_error))
    guess = estimate(level_block, F32(x), F32(y), F32(u.sqrt()), false)
    expect F64(guess.pull).is_near(exact, F64(guess.error) + exact * 2e-6)
  })
}

const level_block = Block { ..tiles.block_at(tiles.empty_tile, 0), known: 1.0 }

// The mean of f over a block, by Gauss's rule with five points each way.
fn mean(f: fn(F64, F64) -> F64) -> F64 {
  rule = [
    (0.0, 0.28444444444444444),
    (0.26923465505284155, 0.23931433524968324),
    (-0.26923465505284155, 0.23931433524968324),
    (0.453089922969332, 0.11846344252809454),
    (-0.453089922969332, 0.11846344252809454),
  ]
  rule.sum(((p, p_weight)) => rule.sum(((s, s_weight)) => p_weight * s_weight * f(p, s)))
}

fn root_mean_square(f: fn(F64, F64) -> F64) -> F64 { mean((p, s) => f(p, s).powi(2)).sqrt() }

// Real errors are mostly far below their bounds, so comparing sums wouldn't notice a wrong
// constant.
test "the constants bound what the series miss" {
  each_station((x, y, u) => {
    (r2, s2) = (x * x + y * y, x * x + y * y + u)

    // The second term. These are the parts of 1 / s^3, as shares of its value at the center.
    parts =
      List.filled_by(6, i => mean((p, s) => slant_ratio(x, y, u, p, s).powi(3) * basis(i, p, s)))
    rest = root_mean_square((p, s) => {
      slant_ratio(x, y, u, p, s).powi(3) - List.filled_by(6, i => parts[i] * basis(i, p, s)).sum()
    })

    allowed = F64(second_misfit) * (1.0 + F64(second_growth) / s2) / s2.pow(1.5)
    misses = List.filled_by(5, i => parts[i + 1] - fitted_part(i + 1, x, y, u))
    expect rest <= allowed + 1e-12
    expect misses[0].hypot(misses[1]) <= 0.16 * allowed + 1e-6 / s2.sqrt()
    expect misses[2].hypot(misses[3]).hypot(misses[4]) <= 0.5 * allowed + 1e-6 / s2

    // The third term.
    third = F64(third_misfit) * (1.0 + F64(third_growth) / r2)
    expect 0.375 * root_mean_square((p, s) => slant_ratio(x, y, u, p, s).powi(5) - 1.0)
      <= third / s2.sqrt()
    expect 0.3125 * root_mean_square(
      (p, s) => slant_ratio(x, y, u, p, s).powi(5) * slant_ratio(x, y, 0.0, p, s).powi(2)
    ) <= third

    // The gaps' term, against the Taylor series of f.
    q = (r2 / s2).sqrt()
    f = 1.0 / r2.sqrt() - 1.0 / s2.sqrt()
    (three, five) = (1.0 + q + q * q, 1.0 + q + q * q + q.powi(3) + q.powi(4))
    gaps = root_mean_square((p, s) => {
      along = x * p + y * s
      taylor =
        1.0 + (1.5 * five * along * along / r2 - three * (along + (p * p + s * s) / 2.0)) / r2
      (slant_ratio(x, y, 0.0, p, s) / r2.sqrt() - slant_ratio(x, y, u, p, s) / s2.sqrt()) / f
        - taylor
    })

    expect gaps <= F64(gap_misfit) * (1.0 + F64(gap_growth) / r2) / r2.pow(1.5)
  })
}

// s at the center over s at the point p, s of the block.
fn slant_ratio(x: F64, y: F64, u: F64, p: F64, s: F64) -> F64 {
  ((x * x + y * y + u) / ((x + p).powi(2) + (y + s).powi(2) + u)).sqrt()
}

// The polynomials of a Spread, after a constant, each with a mean square of 1.
const norms = [1.0, 12.0.sqrt(), 12.0.sqrt(), 180.0.sqrt(), 6.0, 180.0.sqrt()]

fn basis(i: Int, p: F64, s: F64) -> F64 {
  [1.0, p, s, p * p - 1.0 / 12.0, 2.0 * p * s, s * s - 1.0 / 12.0][i] * norms[i]
}

// What the code takes that part of 1 / s^3 to be, from its answer to a large d of just that shape.
fn fitted_part(i: Int, x: F64, y: F64, u: F64) -> F64 {
  size = 1e15
  var g = [F32(0); 6]
  g[i] = F32(size / norms[i])
  block = Block { ..level_block, g: Spread { x: g[1], y: g[2], xx: g[3], xy: g[4], yy: g[5] } }
  pull = estimate(block, F32(x), F32(y), F32(u.sqrt()), false).pull
    - estimate(level_block, F32(x), F32(y), F32(u.sqrt()), false).pull
  F64(pull) / size * 2.0 * (x * x + y * y + u).pow(1.5)
}

fn seen_at(distance: F32) -> Sight<F32> { sight(distance, 0.0, 1.0, 0.0) }

test "a block is only allowed from two sides away, and if its error fits" {
  allowance = Allowance { relative: 0.01, absolute: 3.0 }
  expect allowance.allows(Estimate { pull: 100.0, error: 1.29 }, seen_at(2.0), 0.1)
  expect not allowance.allows(Estimate { pull: 100.0, error: 1.31 }, seen_at(2.0), 0.1)
  expect not allowance.allows(
    Estimate { pull: 100.0, error: 0.0 },
    seen_at(each(1.99, 0.0, F32.nan())),
    0.1,
  )
  expect not allowance.allows(Estimate { pull: 100.0, error: F32.nan() }, seen_at(2.0), 0.1)
}
