// Takes a whole survey from its readings to its corrected values.
import parallel
import ./density { Sample }
import ./flags { Flags, Margin, is_clear_in_mosaic, is_well_inside, least_room }
import ./gaps { Gaps, is_clear_of_gaps }
import ./gravity { Density }
import ./grid { Grid }
import ./layered
import ./mosaic { Mosaic, Surroundings }
import ./nearest
import ./profile { Profile }
import ./survey { Station }
import ./terrain { Terrain }

pub data Outcome { sample: Sample, flags: Flags }

pub data Reduction {
  outcomes: List<Outcome>,  // one for each station, in order
  density: Density,
  is_density_given: Bool,
  trusted_count: Size,       // the profile's stations that have terrain all around
  correlation: F64?,         // of their corrected values with height
  uncertainty: F64? = none,  // of the density, unless it was given
  on_insets: Size? = none,   // how many stations stand on one, if there are any insets
}

// Chooses the density from the profile, unless it's given.
pub fn reduce(
  ground: Grid,
  terrain: Terrain,
  stations: [Station],
  margin: Margin,
  given: Density?,
  profile: Profile,
) -> Reduction {
  // No station near the edge helps to choose the density, and each one is flagged.
  claim before density.choose(helpers) {
    every helper in helpers { is_well_inside(ground, helper.station.place, margin) }
  }

  // Nor does one that's near a gap.
  claim before density.choose(helpers) {
    every heights: List<F32> {
      if terrain.gaps.has_all(ground, heights) {
        every helper in helpers {
          is_clear_of_gaps(
            ground,
            heights,
            ground.viewpoint(helper.station.place),
            least_room(margin),
          )
        }
      }
    }
  }

  claim if succeeds and given is none {
    last density.choose returned chosen and identical(chosen, result.density)
  }

  // The density and the correlation are the profile's.
  claim if succeeds {
    every density.choose(helpers) returned _ {
      identical(helpers, helpers_of(result.outcomes, profile))
    }
  }

  claim if succeeds {
    last density.correlation(helpers, rock) returned found
      and identical(helpers, helpers_of(result.outcomes, profile))
      and identical((rock, found), (result.density, result.correlation))
  }

  // So is the uncertainty, which every chosen density has.
  claim if succeeds { (result.uncertainty is none) == (given is not none) }
  claim if succeeds and result.uncertainty is some(amount) {
    last density.uncertainty(helpers, rock) returned found
      and identical(helpers, helpers_of(result.outcomes, profile))
      and identical((rock, found), (result.density, amount))
  }

  claim if succeeds { are_assessed(result.outcomes, stations, ground, margin) }
  claim if succeeds {
    are_near_gaps_flagged(result.outcomes, ground, terrain, margin)
  }

  // A station's pull is that of its own 16 nearest cells, plus that of all the others.
  claim if succeeds {
    every i, outcome in result.outcomes {
      view = ground.viewpoint(outcome.sample.station.place)
      near = nearest.weigh(terrain.nearest_cells(i), view, ground.cell_size)
      identical(outcome.sample.pull, near.total(view) + terrain.outer_pull(i))
    }
  }

  conclude(assess_all(ground, terrain, stations, margin), given, profile)
}

// The same with insets.
pub fn reduce_mosaic(
  pieced: Mosaic,
  stations: [Station],
  margin: Margin,
  given: Density?,
  profile: Profile,
) -> Reduction {
  // No station near the edge or a gap helps to choose the density, and each one is flagged.
  claim before density.choose(helpers) {
    every helper in helpers {
      is_well_inside(pieced.main.grid, helper.station.place, margin)
        and is_clear_in_mosaic(pieced, helper.station.place, least_room(margin))
    }
  }

  claim if succeeds and given is none {
    last density.choose returned chosen and identical(chosen, result.density)
  }

  // The density and the correlation are the profile's.
  claim if succeeds {
    every density.choose(helpers) returned _ {
      identical(helpers, helpers_of(result.outcomes, profile))
    }
  }

  claim if succeeds {
    last density.correlation(helpers, rock) returned found
      and identical(helpers, helpers_of(result.outcomes, profile))
      and identical((rock, found), (result.density, result.correlation))
  }

  // So is the uncertainty, which every chosen density has.
  claim if succeeds { (result.uncertainty is none) == (given is not none) }
  claim if succeeds and result.uncertainty is some(amount) {
    last density.uncertainty(helpers, rock) returned found
      and identical(helpers, helpers_of(result.outcomes, profile))
      and identical((rock, found), (result.density, amount))
  }

  claim if succeeds {
    are_assessed(result.outcomes, stations, pieced.main.grid, margin)
  }

  claim if succeeds { are_flagged_in_mosaic(result.outcomes, pieced, margin) }

  around = parallel.map(stations, station => pieced.surroundings(station.place))
  outcomes = assess_all_in_mosaic(pieced, stations, around, margin)
  Reduction {
    ..conclude(outcomes, given, profile),
    on_insets: around.count(own => own.is_on_inset),
  }
}

fn conclude(take outcomes: List<Outcome>, given: Density?, profile: Profile) -> Reduction {
  trusted = trusted_samples(outcomes, profile)
  rock = given else density.choose(trusted)
  Reduction {
    outcomes,
    density: rock,
    is_density_given: given is not none,
    trusted_count: trusted.size,
    correlation: density.correlation(trusted, rock),
    uncertainty: if given is none { density.uncertainty(trusted, rock) } else { none },
  }
}

// They're in the survey's order, so that the order of a profile's names can't affect the rounding.
fn trusted_samples(outcomes: [Outcome], profile: Profile) -> List<Sample> {
  claim identical(result, helpers_of(outcomes, profile))

  var trusted = List<Sample>()
  trusted.reserve(outcomes.size)
  for i, outcome in outcomes {
    invariant identical(trusted, helpers_of(outcomes[..i], profile))

    if profile.has(i) and not outcome.flags.lacks_terrain() { trusted.push(outcome.sample) }
  }

  trusted
}

// The samples of the profile's stations that aren't flagged `edge` or `gap`, once each.
spec fn helpers_of(outcomes: [Outcome], profile: Profile) -> [Sample] {
  last = outcomes.last() else return []
  number = outcomes.size - 1
  is_listed = profile is not :only(numbers) or numbers.has(number)
  helps = is_listed and last.flags.edge is none and last.flags.gap is none
  helpers_of(outcomes[..number], profile) + if helps { [last.sample] } else { [] }
}

// Nothing about a station outside the profile changes what the density is chosen from.
pub proof fn others_are_ignored(a: [Outcome], b: [Outcome], profile: Profile) {
  require a.size == b.size
  require every i in 0..a.size {
    if profile.has(i) { identical(a[i], b[i]) }
  }

  claim identical(helpers_of(a, profile), helpers_of(b, profile))

  if a.size > 0 {
    others_are_ignored(a[..a.size - 1], b[..b.size - 1], profile)
  }
}

// Each station has its outcome, which is flagged for the edge unless the station is well inside.
pub spec fn are_assessed(
  outcomes: [Outcome],
  stations: [Station],
  ground: Grid,
  margin: Margin,
) -> Bool {
  outcomes.size == stations.size and every i, outcome in outcomes {
    identical(outcome.sample.station, stations[i])
      and (outcome.flags.edge is none)
        == is_well_inside(ground, outcome.sample.station.place, margin)
  }
}

spec fn are_near_gaps_flagged(
  outcomes: [Outcome],
  ground: Grid,
  terrain: Terrain,
  margin: Margin,
) -> Bool {
  every heights: List<F32> {
    every outcome in outcomes {
      if terrain.gaps.has_all(ground, heights) and outcome.flags.gap is none {
        is_clear_of_gaps(
          ground,
          heights,
          ground.viewpoint(outcome.sample.station.place),
          least_room(margin),
        )
      }
    }
  }
}

fn assess_all(
  ground: Grid,
  terrain: Terrain,
  stations: [Station],
  margin: Margin,
) -> List<Outcome> {
  claim are_assessed(result, stations, ground, margin)
  claim are_near_gaps_flagged(result, ground, terrain, margin)
  claim every i, outcome in result {
    view = ground.viewpoint(outcome.sample.station.place)
    near = nearest.weigh(terrain.nearest_cells(i), view, ground.cell_size)
    identical(outcome.sample.pull, near.total(view) + terrain.outer_pull(i))
  }

  parallel.filled_by(stations.size, i => {
    station = stations[i]
    view = ground.viewpoint(station.place)
    near = nearest.weigh(terrain.nearest_cells(i), view, ground.cell_size)
    Outcome {
      sample: Sample { station, pull: near.total(view) + terrain.outer_pull(i) },
      flags: flags.assess(ground, terrain.gaps, near, station.place, margin),
    }
  })
}

spec fn are_flagged_in_mosaic(outcomes: [Outcome], pieced: Mosaic, margin: Margin) -> Bool {
  every outcome in outcomes {
    outcome.flags.gap is not none
      or is_clear_in_mosaic(pieced, outcome.sample.station.place, least_room(margin))
  }
}

fn assess_all_in_mosaic(
  pieced: Mosaic,
  stations: [Station],
  around: [Surroundings],
  margin: Margin,
) -> List<Outcome> {
  claim are_assessed(result, stations, pieced.main.grid, margin)
  claim are_flagged_in_mosaic(result, pieced, margin)

  pulls = layered.pulls(pieced, stations)
  var all_gaps = List<Gaps>()
  for number in 0..pieced.layers.size { all_gaps.push(pieced.gaps_of(number)) }
  parallel.filled_by(stations.size, i => Outcome {
    sample: Sample { station: stations[i], pull: pulls[i] },
    flags: flags.assess_in_mosaic(pieced, all_gaps, around[i], stations[i].place, margin),
  })
}
