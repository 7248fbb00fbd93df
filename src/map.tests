import ./density { Sample }
import ./survey { Station }

// At sea level on level ground, the corrected value is the reading.
fn outcome(east: F64, north: F64, reading: F64, flags: Flags = Flags {}) -> Outcome {
  station = Station { place: Place { east, north, height: 0.0 }, reading }
  Outcome { sample: Sample { station, pull: 0.0 }, flags }
}

test "north is up, east is right, and the highest value is darkest" {
  lines =
    draw([outcome(0.0, 0.0, 1.0), outcome(360.0, 40.0, 2.0)], 2.0).lines().map(line => copy line)
  expect lines[0].ends_with("at 0.0 E, 40.0 N, and a character is 10.0 by 20.0 m")
  expect lines[1] == "Corrected gravity".pad_end(41) + "Stations"
  expect lines[3].ends_with("@|  |{" ".repeat(36)}o|")
  expect lines[5].starts_with("|.") and lines[5].ends_with("|o{" ".repeat(36)}|")
  expect lines[7].starts_with("1.000 .:-=+*#%@ 2.000 mGal")
}

test "a station that lacks terrain is marked, over any other, and isn't shaded" {
  edge = Flags { edge: 1.0 }
  line = [
    outcome(0.0, 0.0, 99.0, edge),
    outcome(0.0, 0.0, 1.0),
    outcome(0.1, 0.0, 2.0, Flags { height: 3.0 }),
    outcome(0.3, 0.0, 99.0, edge),
  ]
  expect draw(line, 2.0).contains("|.@  |             |X? X|\n")
}

test "one station is enough for a map" {
  expect draw([outcome(5.0, 5.0, 1.0)], 2.0).contains("|.|                |o|\n")
  expect not draw([outcome(5.0, 5.0, 1.0, Flags { gap: 0.0 })], 2.0).contains("mGal")
}

test "the maps fit in 80 columns, wherever the stations are" (first: Place, others: List<Place>) {
  outcomes = (others + [first]).map(place => outcome(place.east, place.north, place.height))
  map = draw(outcomes, 2.0)
  pictures = map.lines().filter(line => line.starts_with("|"))
  expect 1 <= pictures.size <= most_rows
  expect pictures.all(line => line.size <= 80)
  expect pictures.any(line => line.contains("o"))
}
