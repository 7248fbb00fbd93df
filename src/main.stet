// The command: reads the survey and its grids, and prints the report.
import cli
import cores
import io
import ./ascii_grid { Source }
import ./assessment { Topography }
import ./density { NoDensity }
import ./flags { Margin }
import ./gravity { Density }
import ./grid { Grid, Raster }
import ./input { Invalid }
import ./inset { Inset }
import ./messages { Failure }
import ./mosaic { Mosaic }
import ./profile { Profile }
import ./reduction
import ./report
import ./scan
import ./survey { Station, Survey }
import ./terrain { Terrain }

// Removes the pull of the surrounding terrain from gravity readings.
data Options {
  stations: cli.File,  // CSV with station, easting, northing and height, in meters
  readings: cli.File,  // CSV with station and gravity, in mGal
  grid: cli.File,  // elevations in the Esri ASCII format (.asc), in meters
  insets: List<cli.File>,  // a finer grid to set into GRID. Where several overlap, the first counts
  margin: Margin = 1000.0,  // flag stations within this many meters of the grid's edge or a gap
  density: Density?,  // use this density, in g/cm3, and don't choose one
  profile: profile.NameList?,  // choose the density from these stations, separated by commas
}

Options is cli.Cli {
  stations as "STATIONS"
  readings as "READINGS"
  grid as "GRID"
  insets as "--inset FILE"
  margin as "--margin METERS"
  density as "--density DENSITY"
  profile as "--profile NAMES"
}

fn read(file: cli.File) -> List<u8> {
  io.read(file.path()) catch e { fail Failure { exit_code: 2, message: e.unquoted() } }
}

fn naming<T: Owned>(file: cli.File, parse: fn() -> T fails Invalid) -> T {
  parse() catch e {
    fail Failure { exit_code: 1, message: "{file.text()}: {e.message}" }
  }
}

fn load_survey(options: Options) -> Survey {
  stations = read(options.stations)
  readings = read(options.readings) catch failure {
    // A fault in the first file is reported first.
    _ = naming(options.stations, () => survey.parse_stations(to_text(stations)))
    fail failure
  }

  if (stations.utf8(), readings.utf8()) is (some(first), some(second)) {
    if survey.parse_simple(first, second) is some(simple) { return simple }
  }

  places = naming(options.stations, () => survey.parse_stations(to_text(stations)))
  naming(options.readings, () => survey.parse_readings(to_text(readings), places))
}

fn find_profile(options: Options, whole: Survey) -> Profile {
  claim if succeeds { (result is :whole_survey) == (options.profile is none) }

  list = options.profile else return :whole_survey
  profile.find(profile.names_in(list), whole) catch e {
    fail Failure { exit_code: 1, message: "--profile: \"{e.name}\" isn't one of the stations" }
  }
}

// A plain file is read in pieces. A pipe is read whole, and so is a file that changes meanwhile.
fn read_grid<T: Owned>(file: cli.File, use: fn(take Source) -> T fails Invalid | io.Error) -> T {
  {
    if io.stat(file.path()) is some(stat) and stat.kind is :file and stat.size > 0 {
      if read_in_pieces(file.path(), use) is some(found) { return found }
    }

    use(:memory(io.read(file.path())))
  } catch e {
    fail match e {
      Invalid(problem) => Failure { exit_code: 1, message: "{file.text()}: {problem.message}" }
      io.Error(problem) => Failure { exit_code: 2, message: problem.unquoted() }
    }
  }
}

// It's none if the file changed.
fn read_in_pieces<T: Owned>(path: Path, use: fn(take Source) -> T fails Invalid | io.Error) -> T? {
  watched = io.open(path)
  {
    var problem: Invalid? = none
    found = watched.fail_if_changed(() => {
      some(use(:file(io.open(path)))) catch Invalid(e) {
        problem = e
        none
      }
    })

    if problem is some(e) { fail e }
    found
  } catch io.Error { reason: :changed, .. } {
    none
  }
}

fn sum_from(take source: Source, stations: [Station]) -> (Grid, Terrain) {
  claim every heights: List<F32> {
    if succeeds and terrain.are_passes_right(heights) {
      result.1.gaps.has_all(result.0, heights) and every i, station in stations {
        result.1.is_right(i, result.0, heights, result.0.viewpoint(station.place), 1.0)
      }
    }
  }

  file = ascii_grid.open(source)
  ground = file.ground
  (ground, terrain.sum(ground, stations, plan => scan.all_areas(file, plan)))
}

fn read_raster(file: cli.File) -> Raster {
  read_grid(file, source => ascii_grid.open(source).read_all())
}

fn load_mosaic(options: Options) -> Mosaic {
  require not options.insets.is_empty()

  regional = read_raster(options.grid)
  var chosen: inset.Cuts? = none, insets = List<Frozen<Inset>>()
  for file in options.insets {
    fine = read_raster(file)
    cuts = chosen else naming(file, () => inset.choose_cuts(regional.grid, fine.grid))
    insets.push(Frozen.of(naming(file, () => inset.fit(regional.grid, cuts, fine))))
    chosen = cuts
  }

  cuts = chosen else panic("the first inset has chosen")
  for i, file in options.insets {
    if insets[i].datum_error(regional, cuts) is some(mean) {
      messages.warn(:other_datum(file.text(), mean))
    }
  }

  Mosaic(regional, cuts, insets)
}

fn load_topography(options: Options, stations: [Station]) -> Topography {
  claim if succeeds { (result is :summed(_, _)) == options.insets.is_empty() }
  claim if succeeds and result is :summed(ground, sums) {
    any sum_from(_, summed) returned found {
      identical(summed, stations) and identical(found, (ground, sums))
    }
  }

  claim if succeeds and result is :pieced(pieced) {
    last load_mosaic returned found and identical(found, pieced)
  }

  if not options.insets.is_empty() { return :pieced(load_mosaic(options)) }
  (ground, sums) = read_grid(options.grid, source => sum_from(source, stations))
  :summed(ground, sums)
}

fn to_text(contents: [u8]) -> Str { contents.utf8() else fail Invalid("it isn't UTF-8 text") }

// Huge pages save a few percent on a large grid, but would double the time for a small one.
fn choose_pages(grid_file: cli.File) {
  // If the file can't be read, that's reported later.
  stat = io.stat(grid_file.path()) catch _ { none }
  if (stat?.size else 0) > 32_000_000 { cores.use_huge_pages() }
}

fn run(options: Options) {
  // What's proved of each stage is about the values that the next one gets.
  claim before reduction.reduce(land, stations, margin, _, _) {
    identical(margin, options.margin)
      and last load_topography(loaded, summed) returned found
      and identical((loaded, summed, found), (options, stations, land))
  }

  claim before reduction.reduce(_, _, _, _, used) {
    last find_profile returned found and identical(found, used)
  }

  claim before report.write(reduced, _, _, _) {
    last reduction.reduce returned found and identical(found, reduced)
  }

  claim if succeeds { report.write called }

  choose_pages(options.grid)
  whole = load_survey(options)
  picked = find_profile(options, whole)
  reduced = reduction.reduce(
    load_topography(options, whole.stations),
    whole.stations,
    options.margin,
    options.density,
    picked,
  ) catch NoDensity(problem) {
    fail messages.no_density(problem, options.margin, picked)
  }

  // The report is printed from inside a parallel call, where `with_stdout`'s own function can't be
  // used. It still says whether any output was lost.
  io.with_stdout(_ => {
    _ = report.write(reduced, whole.names, bytes => Stdout.write(bytes))
  }) catch e {
    fail Failure { exit_code: 3, message: "the output is incomplete: {e.text()}" }
  }

  for warning in reduced.warnings() { messages.warn(warning) }
}

fn main() -> u8 {
  options = cli.read<Options>(messages.program_name) catch e { return cli.report(e) }
  run(options) catch failure { return failure.report() }

  0
}
