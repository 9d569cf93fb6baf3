// Fits a leg and its surroundings into a sketch. The leg points up the page, so that port is on the
// reader's left.
import ./chart
import ./geometry { Point, Segment }

// The sketch is a square of this size.
pub const side = 300.0

// What's fitted stays this far inside the edge.
const padding = 36.0

// A place on the sketch, with y running down the page.
pub data Spot { x: F64, y: F64 }

pub Spot is vector

pub fn Spot.length(self) -> F64 { @x.hypot(@y) }

pub fn Spot.is_inside(self, inset: F64) -> Bool {
  inset <= @x <= side - inset and inset <= @y <= side - inset
}

pub data Bounds { low: Spot, high: Spot }

pub fn Bounds.around(spots: [Spot]) -> Bounds {
  require spots.size > 0

  var low = spots[0], high = spots[0]
  for spot in spots {
    low = Spot { x: min(low.x, spot.x), y: min(low.y, spot.y) }
    high = Spot { x: max(high.x, spot.x), y: max(high.y, spot.y) }
  }

  Bounds { low, high }
}

pub fn Bounds.box(centre: Spot, half_width: F64, half_height: F64) -> Bounds {
  half = Spot { x: half_width, y: half_height }
  Bounds { low: centre - half, high: centre + half }
}

pub fn Bounds.centre(self) -> Spot { (@low + @high) / 2.0 }

pub fn Bounds.overlaps(self, other: Bounds) -> Bool {
  @low.x <= other.high.x
    and other.low.x <= @high.x
    and @low.y <= other.high.y
    and other.low.y <= @high.y
}

// `centre` is in lengths of the leg, and `zoom` is the leg's length on the sketch.
pub type Frame { leg: Segment, centre: Spot, zoom: F64 }

// In lengths of the leg, which runs from (0, 0) up to (0, -1).
fn course_up(leg: Segment, point: Point) -> Spot {
  Spot { x: -F64(leg.side(point)), y: -F64(leg.progress(point)) }
    / F64(geometry.squared_distance(leg.from, leg.to))
}

// Takes in each of the points, unless it's so far off that the leg would be too small to read.
pub fn Frame.new(leg: Segment, points: [Point]) -> Frame {
  require leg.from != leg.to

  middle = Spot { x: 0.0, y: -0.5 }
  spots = ([leg.from, leg.to] + points).map(point => course_up(leg, point))
  bounds = Bounds.around(spots.filter(spot => (spot - middle).length() <= 2.5))
  size = bounds.high - bounds.low
  Frame { leg, centre: bounds.centre(), zoom: (side - 2.0 * padding) / max(size.x, size.y) }
}

pub fn Frame.place(self, point: Point) -> Spot {
  (course_up(@leg, point) - @centre) * @zoom + Spot { x: side / 2.0, y: side / 2.0 }
}

// A step of length 1 toward true north.
pub fn Frame.north(self) -> Spot {
  step = Spot { x: F64(@leg.from.x - @leg.to.x), y: F64(@leg.from.y - @leg.to.y) }
  step / step.length()
}

// A step of length 1 toward a true direction.
pub fn Frame.step_toward(self, degrees: F64) -> Spot {
  north = @north()
  east = Spot { x: -north.y, y: north.x }
  north * degrees.to_radians().cos() + east * degrees.to_radians().sin()
}

// How long a distance is on the sketch.
pub fn Frame.scaled(self, metres: F64) -> F64 { metres * @zoom / chart.metres(@leg) }

// Goes from a spot that's inside toward another, and stops `inset` short of the sketch's edge.
pub fn toward(from: Spot, to: Spot, inset: F64) -> Spot {
  var share = 1.0
  for (start, end) in [(from.x, to.x), (from.y, to.y)] {
    stop = end.clamp(inset, side - inset)
    if stop != end { share = min(share, (stop - start) / (end - start)) }
  }

  from + (to - from) * share
}
