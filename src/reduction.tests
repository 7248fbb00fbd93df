import ./grid { Raster }
import ./landscapes { place_at, terrain_at }
import ./patchworks { Patch, Patchwork }
import ./plain

fn reduce_on(
  ground: Raster,
  stations: [Station],
  margin: Margin,
  given: Density?,
  profile: Profile = :whole_survey,
) -> Reduction {
  terrain = terrain_at(ground, stations.map(station => station.place))
  reduce(:summed(ground.grid, terrain), stations, margin, given, profile)
}

// Hills of 30 x 30 cells of 20 m, with one gap.
fn hills() -> Raster {
  var ground = landscapes.make(:hills, 30, 30, 20.0, 120.0, 1)
  ground.heights[8 * 30 + 22] = F32.nan()
  ground
}

// A station on the ground, whose reading is that of rock of density 2.3, plus `error`.
fn station_at(ground: Raster, column: Int, row: Int, error: F64 = 0.0) -> Station {
  height = F64(ground.heights[row * 30 + column])
  place = place_at(ground, F64(column) + 0.5, F64(row) + 0.5, height)
  rock = 0.04193586 * height - 0.0066743 * plain.total_pull(ground, place)
  Station { place, reading: 2.3 * rock - 0.3086 * height + error }
}

fn inner_stations(ground: Raster) -> List<Station> {
  [(6, 6), (15, 14), (7, 23), (23, 22)].map(((column, row)) => station_at(ground, column, row))
}

test "a survey over uniform rock gives that rock's density, and no anomaly" {
  reduction = reduce_on(hills(), inner_stations(hills()), 100.0, none)
  expect reduction.density.is_near(2.3, 0.001)
  expect reduction.outcomes.all(outcome => outcome.sample.corrected(2.3).abs() < 0.001)
}

test "a station by the edge or a gap doesn't move the density, whatever it reads" {
  ground = hills()
  alone = reduce_on(ground, inner_stations(ground), 100.0, none)

  var stations = inner_stations(ground)
  (column, row) = each((4, 15), (25, 15), (15, 4), (15, 25), (19, 9))
  stations.insert(1, station_at(ground, column, row, error: 500.0))
  joined = reduce_on(ground, stations, 100.0, none)

  expect joined.density == alone.density
  expect joined.trusted_count == 4
  expect joined.outcomes.map(outcome => outcome.flags.lacks_terrain())
    == [false, true, false, false, false]
}

test "a station that's just far enough from the edge moves the density" {
  stations = inner_stations(hills()) + [station_at(hills(), 5, 15, error: 1.0)]
  expect not reduce_on(hills(), stations, 100.0, none).density.is_near(2.3, 0.01)
}

test "if every station is near the edge, a density has to be given" {
  expect reduce_on(hills(), inner_stations(hills()), 1000.0, none) fails :too_few(0)

  reduction = reduce_on(hills(), inner_stations(hills()), 1000.0, 2.0)
  expect (reduction.density, reduction.trusted_count) == (2.0, 0)
  expect reduction.correlation is none
}

test "filling a gap lets a station help choose the density, and one by the edge still can't" {
  ground = hills()
  stations =
    inner_stations(ground) + [station_at(ground, 19, 9), station_at(ground, 4, 15, error: 500.0)]
  width = each(1, 2)
  patches = [
    Patch {
      left: 44,
      top: 16,
      fine: landscapes.grid_of(width, 2, 10.0, (_, _) => stations[4].place.height),
    },
    Patch {
      left: 8,
      top: 30,
      fine: landscapes.grid_of(2, 2, 10.0, (_, _) => stations[5].place.height),
    },
  ]

  pieced = Patchwork { main: ground, cuts: 2, patches }.mosaic()
  reduction = reduce(:pieced(pieced), stations, 100.0, none, :whole_survey)
  expect reduction.outcomes.map(outcome => outcome.flags.lacks_terrain())
    == [false, false, false, false, width == 1, true]
  expect (reduction.trusted_count, reduction.on_insets) == (3 + width, some(1))
  expect reduction.density.is_near(2.3, 0.001)
}

fn only(numbers: [Size]) -> Profile { :only(Set.of(numbers)) }

// The inset is a pit under the second of the inner stations.
fn reduce_hills(
  stations: [Station],
  given: Density?,
  profile: Profile,
  has_inset: Bool,
) -> Reduction {
  ground = hills()
  if not has_inset { return reduce_on(ground, stations, 100.0, given, profile) }
  floor = station_at(ground, 15, 14).place.height - 3.0
  patches = [Patch { left: 30, top: 28, fine: landscapes.grid_of(2, 2, 10.0, (_, _) => floor) }]
  pieced = Patchwork { main: ground, cuts: 2, patches }.mosaic()
  reduce(:pieced(pieced), stations, 100.0, given, profile)
}

test "a profile gives what it would alone, whatever the other stations read" {
  ground = hills()
  has_inset = each(false, true)
  given: Density? = each(none, some(2.0))
  line = inner_stations(ground) + [station_at(ground, 12, 18, error: 0.2)]
  alone = reduce_hills(line, given, :whole_survey, has_inset)

  other = station_at(ground, 10, 10, error: each(0.0, 1.0, -1e6))
  stations = [other, line[0], line[1], other, line[2], line[3], line[4], other]
  joined = reduce_hills(stations, given, only([6, 1, 5, 2, 4]), has_inset)

  expect (joined.density, joined.correlation) == (alone.density, alone.correlation)
  expect joined.trusted_count == 5
  expect joined.outcomes == reduce_hills(stations, 2.0, :whole_survey, has_inset).outcomes
}

test "a station by the edge or a gap doesn't help, even if it's in the profile" {
  ground = hills()
  has_inset = each(false, true)
  (column, row) = each((4, 15), (19, 9))
  stations = inner_stations(ground) + [station_at(ground, column, row, error: 500.0)]

  expect reduce_hills(stations, none, only([0, 1, 2, 4]), has_inset)
    == reduce_hills(stations, none, only([0, 1, 2]), has_inset)
  expect reduce_hills(stations, none, only([0, 1, 4]), has_inset) fails :too_few(2)
}
