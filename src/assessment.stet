// Gives each station the terrain's pull there and its flags, neither of which needs a density.
import parallel
import ./density { Sample }
import ./flags { Flags, Margin, is_clear_in_mosaic, is_well_inside, least_room }
import ./gaps { Gaps, is_clear_of_gaps }
import ./grid { Grid, Place }
import ./layered
import ./mosaic { Mosaic }
import ./nearest
import ./survey { Station }
import ./terrain { Terrain }

// A grid without insets is summed as it's read, so only its sums are kept.
pub type Topography = summed(Grid, Terrain) | pieced(Mosaic)

pub data Outcome { sample: Sample, flags: Flags }

pub data Assessment {
  outcomes: List<Outcome>,  // one for each station, in order
  on_insets: Size?,         // how many stations stand on one, if there are any insets
}

pub fn assess(land: Topography, stations: [Station], margin: Margin) -> Assessment {
  claim are_assessed(result.outcomes, land, stations, margin)
  claim if land is :summed(ground, terrain) { are_pulls_whole(result.outcomes, ground, terrain) }

  match land {
    :summed(ground, terrain) => assess_on_grid(ground, terrain, stations, margin)
    :pieced(pieced) => assess_on_mosaic(pieced, stations, margin)
  }
}

fn assess_on_grid(
  ground: Grid,
  terrain: Terrain,
  stations: [Station],
  margin: Margin,
) -> Assessment {
  claim are_edges_flagged(result.outcomes, stations, ground, margin)
  claim are_gaps_flagged(result.outcomes, ground, terrain, margin)
  claim are_pulls_whole(result.outcomes, ground, terrain)

  outcomes = parallel.filled_by(stations.size, i => {
    station = stations[i]
    view = ground.viewpoint(station.place)
    near = nearest.weigh(terrain.nearest_cells(i), view, ground.cell_size)
    Outcome {
      sample: Sample { station, pull: near.total(view) + terrain.outer_pull(i) },
      flags: flags.assess(ground, terrain.gaps, near, station.place, margin),
    }
  })

  Assessment { outcomes, on_insets: none }
}

fn assess_on_mosaic(pieced: Mosaic, stations: [Station], margin: Margin) -> Assessment {
  claim are_edges_flagged(result.outcomes, stations, pieced.main.grid, margin)
  claim are_gaps_flagged_in_mosaic(result.outcomes, pieced, margin)

  around = parallel.map(stations, station => pieced.surroundings(station.place))
  pulls = layered.pulls(pieced, stations)
  var all_gaps = List<Gaps>()
  for number in 0..pieced.layers.size { all_gaps.push(pieced.gaps_of(number)) }
  outcomes = parallel.filled_by(stations.size, i => Outcome {
    sample: Sample { station: stations[i], pull: pulls[i] },
    flags: flags.assess_in_mosaic(pieced, all_gaps, around[i], stations[i].place, margin),
  })

  Assessment { outcomes, on_insets: around.count(own => own.is_on_inset) }
}

// The rest says what's claimed of the outcomes.

pub spec fn are_assessed(
  outcomes: [Outcome],
  land: Topography,
  stations: [Station],
  margin: Margin,
) -> Bool {
  match land {
    :summed(ground, terrain) => are_edges_flagged(outcomes, stations, ground, margin)
      and are_gaps_flagged(outcomes, ground, terrain, margin)
    :pieced(pieced) => are_edges_flagged(outcomes, stations, pieced.main.grid, margin)
      and are_gaps_flagged_in_mosaic(outcomes, pieced, margin)
  }
}

// Neither the edge nor a gap is within the margin of the place.
pub spec fn Topography.surrounds(self, place: Place, margin: Margin) -> Bool {
  match self {
    :summed(ground, terrain) =>
      is_well_inside(ground, place, margin) and is_clear_on_grid(ground, terrain, place, margin)
    :pieced(pieced) => is_well_inside(pieced.main.grid, place, margin)
      and is_clear_in_mosaic(pieced, place, least_room(margin))
  }
}

// Each station has its outcome, which is flagged for the edge unless the station is well inside.
spec fn are_edges_flagged(
  outcomes: [Outcome],
  stations: [Station],
  ground: Grid,
  margin: Margin,
) -> Bool {
  outcomes.size == stations.size and every i, outcome in outcomes {
    identical(outcome.sample.station, stations[i])
      and (outcome.flags.edge is none)
        == is_well_inside(ground, outcome.sample.station.place, margin)
  }
}

spec fn is_clear_on_grid(ground: Grid, terrain: Terrain, place: Place, margin: Margin) -> Bool {
  every heights: List<F32> {
    if terrain.gaps.has_all(ground, heights) {
      is_clear_of_gaps(ground, heights, ground.viewpoint(place), least_room(margin))
    }
  }
}

spec fn are_gaps_flagged(
  outcomes: [Outcome],
  ground: Grid,
  terrain: Terrain,
  margin: Margin,
) -> Bool {
  every outcome in outcomes {
    outcome.flags.gap is not none
      or is_clear_on_grid(ground, terrain, outcome.sample.station.place, margin)
  }
}

spec fn are_gaps_flagged_in_mosaic(outcomes: [Outcome], pieced: Mosaic, margin: Margin) -> Bool {
  every outcome in outcomes {
    outcome.flags.gap is not none
      or is_clear_in_mosaic(pieced, outcome.sample.station.place, least_room(margin))
  }
}

// A station's pull is that of its own 16 nearest cells, plus that of all the others.
pub spec fn are_pulls_whole(outcomes: [Outcome], ground: Grid, terrain: Terrain) -> Bool {
  every i, outcome in outcomes {
    view = ground.viewpoint(outcome.sample.station.place)
    near = nearest.weigh(terrain.nearest_cells(i), view, ground.cell_size)
    identical(outcome.sample.pull, near.total(view) + terrain.outer_pull(i))
  }
}
