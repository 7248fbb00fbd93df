// Chooses the rock's density by Nettleton's method: with the right one, the corrected readings no
// longer follow the shape of the hills.
import ./gravity { Density }
import ./survey { Station }

// A station, with the terrain's pull there in meters.
pub data Sample { station: Station, pull: F64 }

// Any two points lie on a line, so their correlation says nothing.
pub const fewest_samples = 3

// No survey is taken to be more precise than this, in mGal, however well a few stations fit.
const least_scatter = 0.01

// In mGal for each meter and each g/cm³, to the four figures that define an uncertainty.
const slab_factor = 0.04194

// Why no density can be chosen.
pub type NoDensity = too_few(Size) | same_height | impossible(F64)

// The complete Bouguer anomaly, in mGal.
pub fn Sample.corrected(self, density: F64) -> F64 { @without_rock() + @rock_correction(density) }

fn Sample.height(self) -> F64 { @station.place.height }

fn Sample.without_rock(self) -> F64 { @station.reading + gravity.free_air(@station.place.height) }

fn Sample.rock_correction(self, density: F64) -> F64 {
  gravity.slab(@station.place.height, density) + gravity.terrain(@pull, density)
}

// A corrected reading is linear in the density, and so is its covariance with height. So there's no
// search: one density makes the correlation zero.
pub fn choose(samples: [Sample]) -> Density {
  if samples.size < fewest_samples { fail NoDensity.too_few(samples.size) }

  if samples.all(sample => sample.height() == samples[0].height()) { fail NoDensity.same_height }

  without_rock = covariance(samples, Sample.without_rock, Sample.height)
  per_density = covariance(samples, sample => sample.rock_correction(1.0), Sample.height)
  if per_density == 0.0 { fail NoDensity.same_height }

  density = -without_rock / per_density
  Density.of(density) else fail NoDensity.impossible(density)
}

// The standard error of the density that was chosen from these samples, in g/cm³.
pub fn uncertainty(samples: [Sample], density: Density) -> F64 {
  require samples.size >= fewest_samples

  count = F64(samples.size)
  squares = count * variance(samples, sample => sample.corrected(density))
  scatter = max((squares / (count - 2.0)).sqrt(), least_scatter)
  relief = (count * variance(samples, Sample.height)).sqrt()
  scatter / (slab_factor * relief)
}

// Pearson's correlation of the corrected readings with height. It's none if there are too few
// samples, or if either varies by no more than rounding could.
pub fn correlation(samples: [Sample], density: Density) -> F64? {
  if samples.size < fewest_samples { return none }

  height_spread = variance(samples, Sample.height).sqrt()
  corrected_spread = variance(samples, sample => sample.corrected(density)).sqrt()
  if height_spread < 1e-6 or corrected_spread < 1e-6 { return none }
  covariance(samples, sample => sample.corrected(density), Sample.height)
    / (height_spread * corrected_spread)
}

inline fn variance(samples: [Sample], x: pure fn(Sample) -> F64) -> F64 {
  covariance(samples, x, x)
}

// The means come off first, since a reading may be a million times as large as its variation.
inline fn covariance(samples: [Sample], x: fn(Sample) -> F64, y: fn(Sample) -> F64) -> F64 {
  require samples.size > 0

  var x_sum = 0.0, y_sum = 0.0, total = 0.0
  for sample in samples { (x_sum, y_sum) = (x_sum + x(sample), y_sum + y(sample)) }
  count = F64(samples.size)
  (x_mean, y_mean) = (x_sum / count, y_sum / count)
  for sample in samples { total += (x(sample) - x_mean) * (y(sample) - y_mean) }
  total / count
}
