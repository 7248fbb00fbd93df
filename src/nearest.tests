import random
import ./plain

fn check(x: F64, y: F64, rise: F32) {
  view = Viewpoint { x, y, height: 0.0 }
  (left, top) = first_cell(view)
  for k, pull in weigh([rise; lanes], view, 1.0).pulls {
    exact = plain.prism_pull(F64(left + k % 4) - x, F64(top + k / 4) - y, 1.0, F64(rise))

    // The last term allows for rounding in the plain formula.
    expect F64(pull)
      .is_near(exact, 1e-6 * (exact + min(F64(rise).abs(), 1.0)) + 1e-14 * (1.0 + F64(rise).abs()))
  }
}

test "the nearest cells agree with the textbook formula, also on a cell's edge or corner" {
  x = each(-7.5, -1.0, -0.3, -5e-324, 0.0, 1e-9, 1e-3, 0.4999)
  for y in [-1.0, -0.5, 1e-5, 6.25] {
    for rise in [1e-30, 1e-7, 1e-3, -0.4, 30.0, 2.4e6] { check(x, y, F32(rise)) }
  }
}

test "the nearest cells agree with the textbook formula anywhere" (seed: u32) {
  var rng = random.new(seed)
  check(rng.float() * 9.0, rng.float().powi(5), F32(10.0.pow(rng.float() * 8.0 - 5.0)))
}

test "gaps and level ground have no pull" {
  view = Viewpoint { x: each(3.0, 3.3), y: 8.0, height: 512.25 }
  expect weigh([each(F32.nan(), 512.25); lanes], view, 10.0).pulls == [0.0; lanes]
}
