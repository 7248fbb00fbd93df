// The corrections that turn a reading into a complete Bouguer anomaly. All are in mGal.
import math { tau }

// In g/cm³. Nothing on Earth is denser, so a figure in kg/m³ is caught.
pub type Density = F64 where 0.0 < it <= 25.0, "has to be above 0 and at most 25, in g/cm3"

// The usual figure for the upper crust.
pub const standard_density: Density = 2.67

// G, in mGal for each meter of pull and each g/cm³.
const attraction = 6.6743e-3

// How much gravity weakens with each meter of height.
const free_air_gradient = 0.3086

pub fn free_air(height: F64) -> F64 { free_air_gradient * height }

// Takes away an endless slab of rock between the station and sea level.
pub fn slab(height: F64, density: F64) -> F64 { -tau * attraction * density * height }

// Makes up for the hills above that slab's top, and the valleys that are cut into it.
pub fn terrain(pull: F64, density: F64) -> F64 { attraction * density * pull }

// The textbook figure is 0.04193 mGal for each meter and each g/cm³.
expect slab(100.0, 1.0).is_near(-4.193, 0.001)
expect terrain(tau * 100.0, 2.0).is_near(8.387, 0.001)
