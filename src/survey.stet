// A survey's stations, each with its name and its reading. simple_csv.stet and full_csv.stet read
// one from its two files.
import ./grid { Place }

// The columns that each file needs.
pub const station_columns: List<Str> = ["station", "easting", "northing", "height"]
pub const reading_columns: List<Str> = ["station", "gravity"]

// `reading` is the mean of the station's readings.
pub data Station { place: Place, reading: F64 }

// The stations are in the order of their file.
pub data Survey { names: Names, stations: List<Station> }

// The stations' names, end to end.
pub type Names { letters: Text = "", ends: List<Size> = [] }

pub fn Names.new() -> Names { Names {} }

pub fn Names.count(self) -> Size { @ends.size }

pub fn Names.at(self, index: Size) -> Str {
  @letters[(if index == 0 { 0 } else { @ends[index - 1] })..@ends[index]]
}

pub fn Names.push(edit self, name: Str) {
  @letters.add(name)
  @ends.push(@letters.size)
}

// Puts pieces of a survey together, in order.
pub fn join(take pieces: List<Survey>) -> Survey {
  count = pieces.sum(piece => piece.stations.size)
  var whole = Survey { names: Names(), stations: [] }
  whole.stations.reserve(count)
  whole.names.ends.reserve(count)
  for piece in take pieces {
    for end in piece.names.ends { whole.names.ends.push(whole.names.letters.size + end) }
    whole.names.letters.add(piece.names.letters)
    whole.stations.extend(piece.stations)
  }

  whole
}
