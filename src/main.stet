// The command: reads the survey and its grids, and prints the report.
import cli
import cores
import io
import ./density { NoDensity }
import ./flags { Margin }
import ./gravity { Density }
import ./loading { load_survey, load_topography }
import ./messages { Failure }
import ./profile { Profile }
import ./reduction
import ./report
import ./survey { Survey }

// Removes the pull of the surrounding terrain from gravity readings.
data Options {
  stations: cli.File,  // CSV with station, easting, northing and height, in meters
  readings: cli.File,  // CSV with station and gravity, in mGal
  grid: cli.File,  // elevations in the Esri ASCII format (.asc), in meters
  insets: List<cli.File>,  // a finer grid to set into GRID. Where several overlap, the first counts
  margin: Margin = 1000.0,  // flag stations within this many meters of the grid's edge or a gap
  density: Density?,  // use this density, in g/cm3, and don't choose one
  profile: profile.NameList?,  // choose the density from these stations, separated by commas
}

Options is cli.Cli {
  stations as "STATIONS"
  readings as "READINGS"
  grid as "GRID"
  insets as "--inset FILE"
  margin as "--margin METERS"
  density as "--density DENSITY"
  profile as "--profile NAMES"
}

fn find_profile(options: Options, whole: Survey) -> Profile {
  claim if succeeds { (result is :whole_survey) == (options.profile is none) }

  list = options.profile else return :whole_survey
  profile.find(profile.names_in(list), whole) catch e {
    fail Failure { exit_code: 1, message: "--profile: \"{e.name}\" isn't one of the stations" }
  }
}

// Huge pages save a few percent on a large grid, but would double the time for a small one.
fn choose_pages(grid_file: cli.File) {
  // If the file can't be read, that's reported later.
  stat = io.stat(grid_file.path()) catch _ { none }
  if (stat?.size else 0) > 32_000_000 { cores.use_huge_pages() }
}

fn run(options: Options) {
  // What's proved of each stage is about the values that the next one gets.
  claim before reduction.reduce(land, stations, margin, _, _) {
    identical(margin, options.margin)
      and last load_topography(_, insets, summed) returned found
      and identical(insets, options.insets)
      and identical((summed, found), (stations, land))
  }

  claim before reduction.reduce(_, _, _, _, used) {
    last find_profile returned found and identical(found, used)
  }

  claim before report.write(reduced, _, _, _) {
    last reduction.reduce returned found and identical(found, reduced)
  }

  claim if succeeds { report.write called }

  choose_pages(options.grid)
  whole = load_survey(options.stations, options.readings)
  picked = find_profile(options, whole)
  reduced = reduction.reduce(
    load_topography(options.grid, options.insets, whole.stations),
    whole.stations,
    options.margin,
    options.density,
    picked,
  ) catch NoDensity(problem) {
    fail messages.no_density(problem, options.margin, picked)
  }

  // The report is printed from inside a parallel call, where `with_stdout`'s own function can't be
  // used. It still says whether any output was lost.
  io.with_stdout(_ => {
    _ = report.write(reduced, whole.names, bytes => Stdout.write(bytes))
  }) catch e {
    fail Failure { exit_code: 3, message: "the output is incomplete: {e.text()}" }
  }

  for warning in reduced.warnings() { messages.warn(warning) }
}

fn main() -> u8 {
  options = cli.read<Options>(messages.program_name) catch e { return cli.report(e) }
  run(options) catch failure { return failure.report() }

  0
}
