// How the command maps and lists the stations that are outside the grid.
import random
import server/scenarios { CommandResult }
import ../main {
  Inputs, given, knoll_grid, knoll_places, knoll_readings, run_on, slope, summit, survey_of,
  with_tool,
}

const all_outside_report: Str = embed "../../test/golden/all_outside.txt"

test "a station past a corner is listed with its distance from that corner" with scenarios {
  with_tool(() => {
    pair = survey_of("A,460,380,520\nB,360,380,530", "A,4100.5\nB,4098.4", slope.grid)
    expect run_on(pair, given) == CommandResult { stdout: all_outside_report }
  })
}

const distant_report: Str = embed "../../test/golden/distant.txt"

test "a station outside the grid is left off the map, and one by its edge isn't" with scenarios {
  with_tool(() => {
    with_base = survey_of(
      "A,150,150,520\nB,250,150,530\nC,380,150,540\nbase,-3000,-4000,520",
      "A,4100.5\nB,4098.4\nC,4096.3\nbase,4100.9",
      slope.grid,
    )
    expect run_on(with_base, given) == CommandResult { stdout: distant_report }
  })
}

fn map_in(result: CommandResult) -> Text {
  (_, some(rest)) = result.stdout.cut_text("\nMap, ") else panic("there's a report")
  rest.cut_text("\n\n").0
}

// The knoll's grid reaches from 0 to 700 m both ways.
test "while a station is on the grid, no stations outside it change the map" (seed: u32)
    with scenarios {
  var rng = random.new(seed), places = List<Text>(), values = List<Text>()

  // If it starts at the last, the only station on the grid is flagged `edge` too.
  first = [0, 0, 4, 7][rng.below(4)]
  for i in first..knoll_places.size {
    places.push(knoll_places[i])
    values.push("{knoll_places[i].cut(',').0},{knoll_readings[i]}")
  }

  options = if first == 0 { "" } else { "--density 2.5" }
  insets: List<(Text, Text)> = if rng.below(2) == 0 {
    []
  } else {
    [("fine.asc", summit(["12 11"]))]
  }

  with_tool(() => {
    on_grid = survey_of(places.join("\n"), values.join("\n"), knoll_grid)
    alone = map_in(run_on(Inputs { ..on_grid, insets }, options))
    for i in 0..=rng.below(3) {
      var east = -(10.0.powi(rng.below(11) - 3)), north = F64(rng.below(1500) - 400)
      for _ in 0..rng.below(4) { (east, north) = (700.0 - north, east) }
      places.insert(rng.below(places.size + 1), "base {i},{east},{north},{rng.below(900)}")
      values.push("base {i},{rng.below(5000)}")
    }

    with_bases = survey_of(places.join("\n"), values.join("\n"), knoll_grid)
    expect map_in(run_on(Inputs { ..with_bases, insets }, options)) == alone
  })
}
