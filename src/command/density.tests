// How the command chooses the density, and when it warns about it.
import random
import server/scenarios { CommandResult, run_command }
import ../main {
  Inputs, asc, given, hill, knoll, knoll_grid, knoll_line, knoll_places, knoll_with, refusal,
  run_on, set_up, summit, survey_of, too_few_refusal, uncertainty_warning, with_tool,
}

test "a given density is used, even if no station could choose one" with scenarios {
  with_tool(() => {
    result = run_command("{set_up(hill)} --density 2")
    expect (result.exit_code, result.stderr) == (0, "")
    expect result.stdout.starts_with("Density: 2.000 g/cm3, as given\n")
    expect result.stdout.contains("with height: undefined\n")
  })
}

test "a density that can't be chosen is refused, and an unusual one gets a warning" with scenarios {
  with_tool(() => {
    expect run_command(set_up(hill)) == too_few_refusal()

    impossible = run_on(Inputs { ..hill, readings: hill.readings.replace("43.5", "30") })
    expect (impossible.exit_code, impossible.stdout) == (1, "")
    expect impossible.stderr.contains("which no rock has")

    unusual = run_on(Inputs { ..hill, readings: hill.readings.replace("43.5", "46") })
    expect unusual.exit_code == 0
    expect unusual.stderr.contains("is unusual for rock")
  })
}

test "a density is refused if every station is within the usual margin" with scenarios {
  with_tool(() => { expect run_command(set_up(knoll_line)) == too_few_refusal() })
}

test "a best fit that's negative is refused" with scenarios {
  with_tool(() => {
    expect run_on(knoll_with([99.635, 97.789, 95.59, 98.153, 99.636])) == refusal(
      1,
      "can't choose a density: the best fit is -1.505 g/cm3, which no rock has. Give one with --density",
    )
  })
}

fn unusual_warning(rock: Str) -> Text {
  "terrain-correct: warning: {rock} g/cm3 is unusual for rock. A buried body or a regional trend may follow the hills\n"
}

const unusual_report: Str = embed "../../test/golden/unusual.txt"

test "a density that's too light for rock is used, with a warning" with scenarios {
  with_tool(() => {
    expect run_on(knoll_with([99.742, 98.451, 96.894, 98.71, 99.741]))
      == CommandResult { stdout: unusual_report, stderr: unusual_warning("1.264") }
  })
}

fn run_profile(inputs: Inputs, names: Str, options: Str = "") -> CommandResult {
  run_on(inputs, "--profile '{names}' {options}")
}

const profile_report: Str = embed "../../test/golden/profile.txt"

test "the density comes from the profile, apart from a station by the edge" with scenarios {
  with_tool(() => {
    expect run_profile(knoll, "P1,P2,P3,P4,P5") == CommandResult { stdout: profile_report }
    expect run_profile(knoll, "road,P1,P2,P3,P4,P5") == CommandResult { stdout: profile_report }
  })
}

test "if --profile is repeated, the last one counts" with scenarios {
  with_tool(() => {
    expect run_profile(knoll, "ore 1", "--profile P1,P2,P3,P4,P5")
      == CommandResult { stdout: profile_report }
  })
}

const shuffled_report: Str = embed "../../test/golden/profile_shuffled.txt"

test "a profile's names may be out of order, repeated and among spaces" with scenarios {
  with_tool(() => {
    inputs = knoll_with([99.775, 98.717, 97.390, 98.904, 99.790, 99.592, 100.595, 99.988])
    expect run_profile(inputs, "P4, ore 1 ,P1,P3,P4")
      == CommandResult { stdout: shuffled_report, stderr: uncertainty_warning("0.82") }
  })
}

const given_report: Str = embed "../../test/golden/profile_given.txt"

test "with a given density, the correlation is still the profile's" with scenarios {
  with_tool(() => {
    inputs = knoll_with([99.797, 98.754, 97.506, 98.983, 99.789, 99.590, 100.586, 100.025])
    expect run_profile(inputs, "P1,P2,P3,P4,P5", "--density 2.69")
      == CommandResult { stdout: given_report }
    expect run_profile(inputs, "P1,P3,road", "--density 2.69")
      == CommandResult { stdout: given_report.replace("-0.924", "undefined") }
  })
}

const profile_inset_report: Str = embed "../../test/golden/profile_inset.txt"

test "a profile works with insets" with scenarios {
  with_tool(() => {
    inputs = knoll_with([99.782, 98.720, 97.350, 98.937, 99.795, 99.570, 100.604, 100.015])
    insets: List<(Text, Text)> = [("inset.asc", summit(["12 11", "11 10"]))]
    expect run_profile(Inputs { ..inputs, insets }, "P1,P2,P3,P4,P5")
      == CommandResult { stdout: profile_inset_report }
  })
}

const profile_gap_report: Str = embed "../../test/golden/profile_gap.txt"

test "with insets, a profile's stations by a gap or the edge don't help" with scenarios {
  with_tool(() => {
    holed = survey_of(
      "{knoll_places[..5].join("\n")}\npond,350,230,4\nroad,50,550,0",
      "P1,99.799\nP2,98.881\nP3,97.71\nP4,99.06\nP5,99.802\npond,101.928\nroad,97.859",
      knoll_grid.replace("4 2 0 0\n0 0 0 0", "4 2 0 0\n0 0 0 -9999"),
    )
    inputs = Inputs { ..holed, insets: [("inset.asc", summit(["12 11", "11 10"]))] }
    expect run_profile(inputs, "P3,P4,P5", "--profile road,pond,P1,P2,P3,P4")
      == CommandResult { stdout: profile_gap_report }
  })
}

test "a profile's first unknown name is reported in full" with scenarios {
  with_tool(() => {
    options = each("", "--density 2")
    expect run_profile(knoll, "P1,P2,p3,P4", options)
      == refusal(1, `--profile: "p3" isn't one of the stations`)

    long = "the second benchmark on the north side of the old mill"
    expect run_profile(knoll, "P1,{long},p3", options)
      == refusal(1, "--profile: \"{long}\" isn't one of the stations")
  })
}

test "an empty name in a profile is a wrong command line" with scenarios {
  with_tool(() => {
    expect run_profile(knoll, each("P1,,P2,P3", "", "p3, ,P1"))
      == refusal(2, "--profile: has an empty name (see --help)")
  })
}

fn profile_refusal(reason: Str) -> CommandResult {
  refusal(1, "can't choose a density from the profile: {reason}. Give one with --density")
}

test "a profile that gives no density gets the blame, though the survey has one" with scenarios {
  with_tool(() => {
    expect run_on(knoll).exit_code == 0
    for names in ["P1,P3,P1", "P1,P3,road"] {
      expect run_profile(knoll, names) == profile_refusal(
        "it takes 3 stations that are at least 100 m (--margin) from the grid's edge and from gaps, and the profile has 2"
      )
    }

    inputs = knoll_with([99.783, 98.761, 90.0, 98.949, 99.765, 99.618, 100.587, 99.992])
    impossible = run_profile(inputs, "P1,P2,P3")
    expect (impossible.exit_code, impossible.stdout) == (1, "")
    expect impossible.stderr.contains("from the profile: the best fit is -")

    level = survey_of(
      "A,150,150,0\nB,250,150,0\nC,350,150,0\nD,350,350,12",
      "A,100\nB,100\nC,100\nD,97.5",
      knoll_grid,
    )
    expect run_profile(level, "A,B,C") == profile_refusal("the stations' heights don't vary enough")
  })
}

const low_relief_report: Str = embed "../../test/golden/low_relief.txt"

test "a density from too little relief gets a warning, however well it fits" with scenarios {
  with_tool(() => {
    low = survey_of(
      "A,150,150,0\nB,250,150,0.5\nC,350,150,1",
      "A,100\nB,99.898\nC,99.792",
      asc(["0 0 0.5 1 1"; 3]),
    )
    expect run_on(low)
      == CommandResult { stdout: low_relief_report, stderr: uncertainty_warning("0.34") }
    expect run_on(low, "--density 2.4").stderr == ""
  })
}

const noisy_report: Str = embed "../../test/golden/profile_noisy.txt"

test "a density from a profile with a bad reading gets a warning" with scenarios {
  with_tool(() => {
    inputs = knoll_with([99.783, 99.061, 97.463, 98.949, 99.765, 99.618, 100.587, 99.992])
    expect run_profile(inputs, "P1,P2,P3,P4,P5,road")
      == CommandResult { stdout: noisy_report, stderr: uncertainty_warning("0.43") }
  })
}

// Random numbers whose squares add up to 1, and which are uncorrelated with each of `others`.
fn unit_vector(others: [List<F64>], edit rng: random.Rng) -> List<F64> {
  var vector = others[0].map(_ => rng.float())
  for other in others {
    shared = List.filled_by(other.size, i => vector[i] * other[i]).sum() / other.sum(x => x * x)
    for i, edit x in vector { x -= shared * other[i] }
  }

  length = vector.sum(x => x * x).sqrt()
  vector.map(x => x / length)
}

// It starts from the uncertainty, and makes a profile with the scatter and relief for that. The
// stations are far above a speck of a grid, so they all have the same terrain correction.
test "a density gets the warning just if it's uncertain by over 0.1, by its own stations" (
  seed: u32,
) with scenarios {
  var rng = random.new(seed)
  uncertainty = [0.03, 0.0995, 0.1005, F64(11 + rng.below(200)) / 100.0][rng.below(4)]
  (count, scatter) = (3 + rng.below(9), [0.0, 0.004, 0.02, 0.9][rng.below(4)])
  relief = max(scatter, 0.01) / (0.04194 * uncertainty)
  rock = [2.4, 5.0][rng.below(2)]
  level = List.filled(count, 1.0)
  hills = unit_vector([level], edit rng)
  noise = unit_vector([level, hills], edit rng)

  // Neither of these helps: the first is flagged, and the second isn't in the profile.
  var places = "far,9,9,0\nother,0.005,0.005,0", values = "far,77\nother,-77", names = "far"
  for i in 0..count {
    height = 1000.0 + relief * hills[i]
    reading = (0.04193586 * rock - 0.3086) * height + scatter * F64(count - 2).sqrt() * noise[i]
    places.add("\nS{i},0.005,0.005,{height}")
    values.add("\nS{i},{reading}")
    names.add(",S{i}")
  }

  var inputs = survey_of(places, values, asc(["0"], cell_size: 0.02))
  if rng.below(2) == 1 {
    inputs.insets.push(("fine.asc", asc(["0"], cell_size: 0.01)))
  }

  with_tool(() => {
    result = run_profile(inputs, names, "--margin 0.001")
    expect result.exit_code == 0
    expect result.stderr
      == (if rock == 5.0 { unusual_warning("5.000") } else { "" })
        + (if uncertainty > 0.1 { uncertainty_warning(uncertainty.to_fixed(2)) } else { "" })
  })
}
