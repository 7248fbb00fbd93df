import random
import ./grid { Place }

// A reading over rock of the given density, from the textbook's constants.
fn sample(height: F64, pull: F64, rock: F64, anomaly: F64 = 0.0) -> Sample {
  reading = 979_000.0 - 0.3086 * height + rock * (0.04193586 * height - 0.0066743 * pull) + anomaly
  place = Place { east: 0.0, north: 0.0, height }
  Sample { station: Station { place, reading }, pull }
}

fn hillside(rock: F64) -> List<Sample> {
  [sample(100.0, 40.0, rock), sample(150.0, 90.0, rock), sample(320.0, 55.0, rock)]
}

test "the rock's own density is found, and leaves the readings level" {
  rock = each(0.917, 2.0, 2.67, 5.2)
  density = choose(hillside(rock))
  expect density.is_near(rock, 1e-6)
  expect hillside(rock).all(one => one.corrected(density).is_near(979_000.0, 1e-4))
}

test "no other density leaves less correlation" (seed: u32, extra: u8) {
  var rng = random.new(seed)
  samples = List.filled_by(3 + Int(extra) % 30, i => {
    sample(F64(i) * 50.0 + rng.float() * 20.0, rng.float() * 80.0, 2.4, anomaly: rng.float())
  })

  least = (correlation(samples, choose(samples)) else panic("the samples vary")).abs()
  expect least < 1e-4
  for step in 1..=100 {
    other = correlation(samples, F64(step) / 20.0) else panic("the samples vary")
    expect least <= other.abs()
  }
}

test "too light a rock leaves the hills in the readings, and too heavy a one inverts them" {
  expect correlation(hillside(2.5), 2.0) is some(light) and 0.99 < light <= 1.0
  expect correlation(hillside(2.5), 3.0) is some(heavy) and -1.0 <= heavy < -0.99
}

test "no density is made up" {
  expect choose([]) fails :too_few(0)
  expect choose(hillside(2.0)[..2]) fails :too_few(2)
  expect choose(hillside(each(-1.0, 26.0))) fails :impossible(_)

  level = [sample(0.1, 1.0, 2.0), sample(0.1, 2.0, 2.0), sample(0.1, 7.0, 2.0)]
  expect choose(level) fails :same_height
  expect correlation(level, 2.0) is none
}
