// Takes a whole survey from its readings to its corrected values.
import ./assessment { Assessment, Outcome, Topography, are_assessed, are_pulls_whole }
import ./density { Sample }
import ./flags { Margin }
import ./gravity { Density }
import ./messages { Warning }
import ./profile { Profile }
import ./survey { Station }

// Nearly all rock is in this range, in g/cm³.
const lightest_rock = 1.6
const heaviest_rock = 3.2

// A chosen density that's less sure than this, in g/cm³, gets a warning.
const most_uncertainty = 0.1

// Where the density came from. An uncertainty is in g/cm³.
pub type Origin = given | chosen(uncertainty: F64)

pub data Reduction {
  outcomes: List<Outcome>,  // one for each station, in order
  on_insets: Size?,         // how many stations stand on one, if there are any insets
  density: Density,
  origin: Origin,
  trusted_count: Size,  // the profile's stations that have terrain all around
  correlation: F64?,    // of their corrected values with height
}

// Chooses the density from the profile, unless it's given.
pub fn reduce(
  land: Topography,
  stations: [Station],
  margin: Margin,
  given: Density?,
  profile: Profile,
) -> Reduction {
  // No station near the edge or a gap helps to choose the density, and each one is flagged.
  claim before density.choose(helpers) {
    every helper in helpers { land.surrounds(helper.station.place, margin) }
  }

  claim if succeeds { are_assessed(result.outcomes, land, stations, margin) }
  claim if succeeds and land is :summed(ground, terrain) {
    are_pulls_whole(result.outcomes, ground, terrain)
  }

  // The density and the correlation are the profile's.
  claim if succeeds and given is none {
    last density.choose returned chosen and identical(chosen, result.density)
  }

  claim if succeeds {
    every density.choose(helpers) returned _ {
      identical(helpers, helpers_of(result.outcomes, profile))
    }
  }

  claim if succeeds {
    last density.correlation(helpers, rock) returned found
      and identical(helpers, helpers_of(result.outcomes, profile))
      and identical((rock, found), (result.density, result.correlation))
  }

  // So is the uncertainty, which every chosen density has.
  claim if succeeds { (result.origin is :given) == (given is not none) }
  claim if succeeds and result.origin is :chosen(amount) {
    last density.uncertainty(helpers, rock) returned found
      and identical(helpers, helpers_of(result.outcomes, profile))
      and identical((rock, found), (result.density, amount))
  }

  Assessment { outcomes, on_insets } = take assessment.assess(land, stations, margin)
  trusted = trusted_samples(outcomes, profile)
  rock = given else density.choose(trusted)
  Reduction {
    outcomes,
    on_insets,
    density: rock,
    origin: if given is none { :chosen(density.uncertainty(trusted, rock)) } else { :given },
    trusted_count: trusted.size,
    correlation: density.correlation(trusted, rock),
  }
}

// The reasons to doubt a chosen density. A given one isn't judged.
pub fn Reduction.warnings(self) -> List<Warning> {
  :chosen(uncertainty) = @origin else return []
  var found = List<Warning>()
  if not (lightest_rock <= @density <= heaviest_rock) { found.push(:unusual_rock(@density)) }
  if uncertainty > most_uncertainty { found.push(:uncertain_density(uncertainty)) }
  found
}

// They're in the survey's order, so that the order of a profile's names can't affect the rounding.
fn trusted_samples(outcomes: [Outcome], profile: Profile) -> List<Sample> {
  claim identical(result, helpers_of(outcomes, profile))

  var trusted = List<Sample>()
  trusted.reserve(outcomes.size)
  for i, outcome in outcomes {
    if profile.has(i) and not outcome.flags.lacks_terrain() { trusted.push(outcome.sample) }
  }

  trusted
}

// The samples of the profile's stations that aren't flagged `edge` or `gap`, once each.
spec fn helpers_of(outcomes: [Outcome], profile: Profile) -> [Sample] {
  last = outcomes.last() else return []
  number = outcomes.size - 1
  is_listed = profile is not :only(numbers) or numbers.has(number)
  helps = is_listed and last.flags.edge is none and last.flags.gap is none
  helpers_of(outcomes[..number], profile) + if helps { [last.sample] } else { [] }
}

// Nothing about a station outside the profile changes what the density is chosen from.
pub proof fn others_are_ignored(a: [Outcome], b: [Outcome], profile: Profile) {
  require a.size == b.size
  require every i in 0..a.size {
    if profile.has(i) { identical(a[i], b[i]) }
  }

  claim identical(helpers_of(a, profile), helpers_of(b, profile))

  if a.size > 0 {
    others_are_ignored(a[..a.size - 1], b[..b.size - 1], profile)
  }
}
