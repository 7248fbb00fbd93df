// Reads the files that the command line names. A failure says which one is at fault.
import cli
import io
import ./ascii_grid { Source }
import ./assessment { Topography }
import ./full_csv
import ./grid { Grid, Raster }
import ./input { Invalid }
import ./inset { Cuts, Inset }
import ./messages { Failure }
import ./mosaic { Mosaic }
import ./scan
import ./simple_csv
import ./survey { Station, Survey }
import ./terrain { Terrain }

pub fn load_survey(stations_file: cli.File, readings_file: cli.File) -> Survey {
  stations = read_bytes(stations_file)
  readings = read_bytes(readings_file) catch failure {
    // A fault in the first file is reported first.
    _ = blaming(stations_file, () => full_csv.parse_stations(to_text(stations)))
    fail failure
  }

  // The simple reader is much quicker, and leaves all that's unusual to the full one.
  if (stations.utf8(), readings.utf8()) is (some(first), some(second)) {
    if simple_csv.parse(first, second) is some(simple) { return simple }
  }

  places = blaming(stations_file, () => full_csv.parse_stations(to_text(stations)))
  blaming(readings_file, () => full_csv.parse_readings(to_text(readings), places))
}

fn read_bytes(file: cli.File) -> List<u8> { blaming(file, () => io.read(file.path())) }

fn to_text(contents: [u8]) -> Str { contents.utf8() else fail Invalid("it isn't UTF-8 text") }

pub fn load_topography(
  grid_file: cli.File,
  inset_files: [cli.File],
  stations: [Station],
) -> Topography {
  claim if succeeds { (result is :summed(_, _)) == inset_files.is_empty() }
  claim if succeeds and result is :summed(ground, sums) {
    any sum_from(_, summed) returned found {
      identical(summed, stations) and identical(found, (ground, sums))
    }
  }

  claim if succeeds and result is :pieced(pieced) {
    last load_mosaic returned found and identical(found, pieced)
  }

  if not inset_files.is_empty() { return :pieced(load_mosaic(grid_file, inset_files)) }
  (ground, sums) = read_grid(grid_file, source => sum_from(source, stations))
  :summed(ground, sums)
}

fn sum_from(take source: Source, stations: [Station]) -> (Grid, Terrain) {
  claim every heights: List<F32> {
    if succeeds and terrain.are_passes_right(heights) {
      result.1.gaps.has_all(result.0, heights) and every i, station in stations {
        result.1.is_right(i, result.0, heights, result.0.viewpoint(station.place), 1.0)
      }
    }
  }

  file = ascii_grid.open(source)
  ground = file.ground
  (ground, terrain.sum(ground, stations, plan => scan.all_areas(file, plan)))
}

fn load_mosaic(grid_file: cli.File, inset_files: [cli.File]) -> Mosaic {
  require not inset_files.is_empty()

  regional = read_raster(grid_file)
  var chosen: Cuts? = none, insets = List<Frozen<Inset>>()
  for file in inset_files {
    fine = read_raster(file)
    cuts = chosen else blaming(file, () => inset.choose_cuts(regional.grid, fine.grid))
    insets.push(Frozen.of(blaming(file, () => inset.fit(regional.grid, cuts, fine))))
    chosen = cuts
  }

  cuts = chosen else panic("the first inset has chosen")
  for i, file in inset_files {
    if insets[i].datum_error(regional, cuts) is some(mean) {
      messages.warn(:other_datum(file.text(), mean))
    }
  }

  Mosaic(regional, cuts, insets)
}

fn read_raster(file: cli.File) -> Raster {
  read_grid(file, source => ascii_grid.open(source).read_all())
}

// A plain file is read in pieces. A pipe is read whole, and so is a file that changes meanwhile.
fn read_grid<T: Owned>(file: cli.File, use: fn(take Source) -> T fails Invalid | io.Error) -> T {
  blaming(file, () => {
    if io.stat(file.path()) is some(stat) and stat.kind is :file and stat.size > 0 {
      match take read_in_pieces(file.path(), use) {
        :read(found) => return found
        :invalid(problem) => fail problem
        :changed => {}
      }
    }

    use(:memory(io.read(file.path())))
  })
}

type Attempt<T> = read(T) | invalid(Invalid) | changed

// A file that's being rewritten may look invalid. `fail_if_changed` only looks for a change if its
// closure returns, so an `Invalid` has to leave that closure as a result, and not as a failure.
fn read_in_pieces<T: Owned>(
  path: Path,
  use: fn(take Source) -> T fails Invalid | io.Error,
) -> Attempt<T> {
  watched = io.open(path)
  watched.fail_if_changed(() => {
    Attempt.read(use(:file(io.open(path)))) catch Invalid(problem) { :invalid(problem) }
  }) catch io.Error { reason: :changed, .. } {
    :changed
  }
}

fn blaming<T: Owned>(file: cli.File, work: fn() -> T fails Invalid | io.Error) -> T {
  work() catch e {
    fail match e {
      Invalid(problem) => Failure { exit_code: 1, message: "{file.text()}: {problem.message}" }
      io.Error(problem) => Failure { exit_code: 2, message: problem.unquoted() }
    }
  }
}
