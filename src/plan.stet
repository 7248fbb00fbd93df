// Sorts the stations by area, so that a pass can find those that have an area in their zone.
import ./area { area_side, step_at }
import ./coarse { Zone, has_area }
import ./grid { Grid }
import ./nearest { Corner }
import ./series { Allowance }
import ./stances { Visitor }
import ./survey { Station }

part proofs/plan

// A station's zone is its own area and those within `reach` of it. One that's outside the grid
// takes the nearest area as its own. The visitors are the stations in the order of their own areas.
pub type Plan {
  pub readonly ground: Grid,
  pub readonly allowance: Allowance,
  pub readonly portion: F64,  // of the absolute tolerance, if other grids need some of it
  reach: Size,
  pub readonly visitors: List<Visitor>,
  pub readonly ranks: List<u32>,  // each station's place among the visitors
  starts: List<u32>,              // the first visitor from each slice of each area
}
  claim @reach > 0, @ranks.size == @visitors.size, every rank in @ranks { rank < @visitors.size }
  claim are_sorted(@ground, @visitors, @starts)

// Within an area, they go from west to east in this many steps, which keeps neighbors together.
const slices = 4

pub fn Plan.new(
  ground: Grid,
  stations: [Station],
  reach: Size,
  allowance: Allowance,
  portion: F64 = 1.0,
) -> Plan {
  require reach > 0
  claim identical(result.ground, ground),
    identical(result.portion, portion),
    result.ranks.size == stations.size
  claim every station in 0..stations.size {
    result.visitors[result.ranks[station]].is_at(ground.viewpoint(stations[station].place))
  }

  var ranks = List.filled_by(
    stations.size,
    station => u32(slice_at(ground, nearest.corner_of(ground.viewpoint(stations[station].place)))),
  )
  spec keys = ranks
  var starts = ends_of(ranks, slices * area.areas_across(ground) * area.areas_down(ground) + 1)

  // Each end goes back to its start.
  var visitors = List.filled(stations.size, Visitor {
    corner: Corner { x: 0, y: 0 },
    x_rest: 0.0,
    y_rest: 0.0,
    height: 0.0,
  })

  proof sort_begins(ground, keys, ranks, starts, visitors)
  for station in reverse 0..stations.size {
    // The later stations have their places.
    invariant is_sorted_from(ground, keys, station, ranks, starts, visitors)

    spec (ranks_before, starts_before, visitors_before) = (ranks, starts, visitors)
    visitor = Visitor(ground.viewpoint(stations[station].place))
    edit start = starts[Int(ranks[station])]
    start -= 1
    ranks[station] = start
    visitors[Int(start)] = visitor
    proof one_more_sorted(
      ground, keys, station, visitor, ranks_before, starts_before, visitors_before, ranks, starts,
      visitors,
    )
  }

  proof sort_ends(ground, keys, ranks, starts, visitors)
  scaled = Allowance { ..allowance, absolute: allowance.absolute * F32(portion) }
  Plan { ground, allowance: scaled, portion, reach, visitors, ranks, starts }
}

inline fn slice_at(ground: Grid, corner: Corner) -> Size {
  claim result == slice_of(ground, corner)

  across = area.areas_across(ground)
  step_at(corner.y, area_side, area.areas_down(ground)) * across * slices
    + step_at(corner.x, area_side / slices, across * slices)
}

// For each key below `size`, how many of the keys are no greater.
fn ends_of(keys: [u32], size: Size) -> List<u32> {
  claim result.size == size, every key in keys { key < size }
  claim every key in 0..size { result[key] == count_below(keys, key + 1) }

  var ends = List.filled(size, u32(0))
  for i, own in keys {
    invariant ends.size == size, every key in keys[..i] { key < size }
    invariant every key in 0..size { ends[key] == count_of(keys, i, key) }

    ends[Int(own)] += 1
  }

  for i in 1..size {
    invariant every key in 0..size {
      ends[key] == if key < i { count_below(keys, key + 1) } else { count_of(keys, keys.size, key) }
    }

    ends[i] += ends[i - 1]
  }

  ends
}

pub spec fn Plan.is_in_zone(self, rank: Int, column: Int, row: Int) -> Bool {
  0 <= rank < @visitors.size
    and area.has(@ground, column, row)
    and (column - own_column(@ground, @visitors[rank].corner)).abs() <= @reach
    and (row - own_row(@ground, @visitors[rank].corner)).abs() <= @reach
}

spec fn own_column(ground: Grid, corner: Corner) -> Int {
  (corner.x / area_side).clamp(0, area.areas_across(ground) - 1)
}

spec fn own_row(ground: Grid, corner: Corner) -> Int {
  (corner.y / area_side).clamp(0, area.areas_down(ground) - 1)
}

pub spec fn Plan.is_zone(self, rank: Int, zone: Zone<u32>) -> Bool {
  every column: Size, row: Size {
    has_area(zone, column, row) == @is_in_zone(rank, column, row)
  }
}

pub fn Plan.zone_of(self, rank: Size) -> Zone<u32> {
  claim @is_zone(rank, result)

  corner = @visitors[rank].corner
  @zone_around(
    step_at(corner.x, area_side, area.areas_across(@ground)),
    step_at(corner.y, area_side, area.areas_down(@ground)),
  )
}

fn Plan.zone_around(self, column: Int, row: Int) -> Zone<u32> {
  Zone {
    west: u32(max(column - @reach, 0)),
    east: u32(min(column + @reach, area.areas_across(@ground) - 1)),
    north: u32(max(row - @reach, 0)),
    south: u32(min(row + @reach, area.areas_down(@ground) - 1)),
  }
}

// The rows of areas from which visitors come to an area, as a range. It's in the zones of just the
// stations that are in its own.
pub fn Plan.rows_around(self, row: Size) -> (Size, Size) {
  claim result.1 <= area.areas_down(@ground)
  claim every rank in 0..@visitors.size {
    every column: Size {
      if @is_in_zone(rank, column, row) { result.0 <= @row_of(rank) < result.1 }
    }
  }

  claim every home in result.0..result.1 { @is_in_reach(home, row) }

  (max(row - @reach, 0), min(row + @reach + 1, area.areas_down(@ground)))
}

pub spec fn Plan.is_in_reach(self, home: Int, row: Int) -> Bool { (home - row).abs() <= @reach }

pub spec fn Plan.row_of(self, rank: Int) -> Int {
  if 0 <= rank < @visitors.size { own_row(@ground, @visitors[rank].corner) } else { -1 }
}

// The visitors that come to an area from one of those rows, as a range.
pub fn Plan.visitors_from(self, home: Size, column: Size, row: Size) -> (Size, Size) {
  proved require area.has(@ground, column, row),
    home < area.areas_down(@ground),
    @is_in_reach(home, row)
  claim result.1 <= @visitors.size
  claim every rank in 0..@visitors.size {
    (result.0 <= rank < result.1) == (@row_of(rank) == home and @is_in_zone(rank, column, row))
  }

  (zone, first) = (@zone_around(column, row), home * area.areas_across(@ground))
  (from, to) = (slices * (first + Int(zone.west)), slices * (first + Int(zone.east) + 1))
  prove every rank in 0..@visitors.size {
    (from <= slice_of(@ground, @visitors[rank].corner) < to)
      == (@row_of(rank) == home and @is_in_zone(rank, column, row))
  }

  (Int(@starts[from]), Int(@starts[to]))
}

// The walk beyond the zone needn't leave out the 16 nearest cells.
pub proof fn Plan.nearest_cells_are_in_zone(self, rank: Int, x: Int, y: Int) {
  require 0 <= rank < @visitors.size, @visitors[rank].corner.is_near(x, y)
  require x >= 0, y >= 0, area.has(@ground, x / area_side, y / area_side)
  claim @is_in_zone(rank, x / area_side, y / area_side)
}
