// Where a station stands, in the form that each stage of the sums needs. All count in cells.
//
//   Viewpoint  is the exact place, in F64s from the grid's northwest corner (grid.stet). The flags
//              and the 16 nearest cells go by it, and the other three are made from it.
//   Visitor    is the nearest corner of a cell in whole numbers, and the rest in F32s. A plan keeps
//              one for each station, which *visits* the areas of its zone (plan.stet).
//   Viewer     is a Visitor in F32s from the corner of one area, for the walk over that area's
//              cells and fine blocks (fine.stet).
//   Observer   is the place in pairs of F32s from the grid's corner, for the walk over the distant
//              blocks (coarse.stet).
import ./grid { Viewpoint }
import ./nearest { Corner }

// How far a station is from the corner of a cell that's nearest to it, along one axis.
pub type Rest = F32 where -1.0 <= it <= 1.0

// A station, as the corner of a cell that's nearest to it and the rest of the way from there.
pub data Visitor { corner: Corner, x_rest: Rest, y_rest: Rest, height: F32 }

// The height is rounded as the grid's are, so that ground at the station's height is level.
pub inline fn Visitor.new(view: Viewpoint) -> Visitor {
  claim result.is_at(view)

  (x, y) = (nearest.corner_at(view.x), nearest.corner_at(view.y))
  Visitor {
    corner: nearest.corner_of(view),
    x_rest: F32(view.x - x),
    y_rest: F32(view.y - y),
    height: F32(view.height),
  }
}

pub spec fn Visitor.is_at(self, view: Viewpoint) -> Bool {
  @corner.is_nearest_to(view)
    and identical(@x_rest, F32(view.x - nearest.corner_at(view.x)))
    and identical(@y_rest, F32(view.y - nearest.corner_at(view.y)))
    and identical(@height, F32(view.height))
}

// The station as it's seen from the area whose corner is at `left` and `top`.
pub inline fn Visitor.viewer(self, left: Size, top: Size) -> Viewer {
  Viewer(Corner { x: @corner.x - left, y: @corner.y - top }, @x_rest, @y_rest, @height)
}

pub spec fn Visitor.is_seen_as(self, viewer: Viewer, left: Int, top: Int) -> Bool {
  viewer.corner.x == @corner.x - left
    and viewer.corner.y == @corner.y - top
    and identical((viewer.x_rest, viewer.y_rest, viewer.height), (@x_rest, @y_rest, @height))
}

pub inline fn Visitor.observer(self) -> Observer {
  Observer(F64(@corner.x) + F64(@x_rest), F64(@corner.y) + F64(@y_rest), @height)
}

// A station, in cells from the area's northwest corner. x and y are its nearest corner.
pub type Viewer {
  pub readonly x: F32,
  pub readonly y: F32,
  pub readonly x_rest: Rest,
  pub readonly y_rest: Rest,
  pub readonly height: F32,
  pub readonly corner: ProofOnly<Corner>,
}
  claim identical(@x, F32(@corner.x)), identical(@y, F32(@corner.y))

pub inline fn Viewer.new(corner: Corner, x_rest: Rest, y_rest: Rest, height: F32) -> Viewer {
  Viewer { x: F32(corner.x), y: F32(corner.y), x_rest, y_rest, height, corner: proof_only(corner) }
}

// A station, in cells from the grid's northwest corner. The rests make up what x and y lost to
// rounding, so that F32 is precise enough on any grid.
pub data Observer { x: F32, y: F32, x_rest: F32, y_rest: F32, height: F32 }

pub inline fn Observer.new(x: F64, y: F64, height: F32) -> Observer {
  Observer {
    x: F32(x),
    y: F32(y),
    x_rest: F32(x - F64(F32(x))),
    y_rest: F32(y - F64(F32(y))),
    height,
  }
}
