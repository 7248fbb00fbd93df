import math { tau }
import ./plain

test "a thin, wide cell pulls like an endless slab" {
  expect pull(-0.5, -0.5, 1e-5).is_near(tau * 1e-5, 1e-9)
}

test "a distant cell pulls like its defining integral, summed in small squares" {
  var total = 0.0
  for i in 0..100 {
    for j in 0..100 {
      r = (2.005 + F64(i) / 100.0).hypot(-0.295 + F64(j) / 100.0)
      total += (1.0 / r - 1.0 / r.hypot(1.5)) / 10_000.0
    }
  }

  expect pull(2.0, -0.3, 1.5).is_near(total, 1e-6)
}

test "a prism's pull agrees with the textbook formula, also on a cell's edge or corner" {
  x = each(-7.5, -1.0, -0.3, -5e-324, 0.0, 1e-9, 2.0)
  y = each(-1.0, -0.5, 0.0, 6.25)
  rise = each(1e-7, 0.4, 30.0, 2e6)
  expect pull(x, y, rise).is_near(plain.prism_pull(x, y, 1.0, rise), 1e-8)
}

test "a valley counts as a hill does, and level ground not at all" (x: i8, y: i8, rise: i16) {
  (across, along, up) = (F64(x) / 16.0, F64(y) / 16.0, F64(rise) / 1000.0)
  expect pull(across, along, up) == pull(across, along, -up)
  expect (pull(across, along, up) > 0.0) == (rise != 0)
}
