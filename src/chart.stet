// A Mercator chart of the WGS 84 ellipsoid, on which a steady heading is a straight line. One unit
// of its grid is a millionth of a degree of longitude, which is 11 cm at most.
import ./compass { Direction }
import ./geometry { Coordinate, Offset, Point, Reach, Segment, Shape, Side }

// A Mercator chart can't reach the poles.
pub const max_latitude = 85.0
pub const metres_per_mile = 1852.0

// Snapping two places to the grid changes the distance between them by less than this.
pub const snapping_units = 2

const units_per_degree = 1_000_000.0
const equator_radius = 6_378_137.0
const eccentricity = 0.0818191908426
const shortest_degree_of_latitude = 110_574.0

fn snap(units: F64) -> Coordinate {
  units.round().to_int() else panic("a position on the chart is a finite number")
}

// The longitude may run on past 180°, so that a chart can span that meridian.
pub fn plot(latitude: F64, longitude: F64) -> Point {
  require latitude.abs() <= max_latitude, longitude.abs() <= 360.0

  sine = latitude.to_radians().sin()
  northing = sine.atanh() - eccentricity * (eccentricity * sine).atanh()
  Point { x: snap(longitude * units_per_degree), y: snap(northing.to_degrees() * units_per_degree) }
}

pub fn latitude_of(point: Point) -> F64 {
  northing = (F64(point.y) / units_per_degree).to_radians()
  var sine = 0.0

  // Each round gains more than two digits.
  for _ in 0..6 {
    sine = (northing + eccentricity * (eccentricity * sine).atanh()).tanh()
  }

  sine.asin().to_degrees()
}

pub fn longitude_of(point: Point) -> F64 {
  (F64(point.x) / units_per_degree + 180.0).floor_mod(360.0) - 180.0
}

pub fn metres_per_unit(latitude: F64) -> F64 {
  angle = latitude.to_radians()
  radius = equator_radius * angle.cos() / (1.0 - (eccentricity * angle.sin()).powi(2)).sqrt()
  radius * (1.0 / units_per_degree).to_radians()
}

// The true direction, unrounded.
pub fn degrees(line: Segment) -> F64 {
  F64(line.to.x - line.from.x).atan2(F64(line.to.y - line.from.y)).to_degrees()
}

pub fn direction(line: Segment) -> Direction { compass.direction_of(degrees(line)) }

// The point is that share of the way along the line, to the nearest unit of the grid.
spec fn is_along(line: Segment, share: F64, point: Point) -> Bool {
  (F64(point.x - line.from.x) - F64(line.to.x - line.from.x) * share).abs() <= 0.501
    and (F64(point.y - line.from.y) - F64(line.to.y - line.from.y) * share).abs() <= 0.501
}

fn point_along(line: Segment, share: F64) -> Point {
  require 0.0 <= share <= 1.0

  claim is_along(line, share, result)

  Point {
    x: snap(F64(line.from.x) + F64(line.to.x - line.from.x) * share),
    y: snap(F64(line.from.y) + F64(line.to.y - line.from.y) * share),
  }
}

// In metres for each unit. The chart's scale changes along a line, so this averages it.
fn mean_scale(line: Segment) -> F64 {
  pieces = 16
  var scales = 0.0
  for piece in 0..pieces {
    scales += metres_per_unit(latitude_of(point_along(line, (F64(piece) + 0.5) / F64(pieces))))
  }

  scales / F64(pieces)
}

fn units_long(line: Segment) -> F64 { F64(geometry.squared_distance(line.from, line.to)).sqrt() }

// The length over the ground.
pub fn metres(line: Segment) -> F64 { units_long(line) * mean_scale(line) }

pub fn whole_metres(line: Segment) -> Int {
  metres(line).round().to_int() else panic("a distance on the chart is finite")
}

pub fn metres_rounded_down(line: Segment) -> Int {
  metres(line).floor().to_int() else panic("a distance on the chart is finite")
}

// It's none off the grid, and half way round the world, where the plan could come round again.
fn step_from(start: Point, heading: F64, units: Int) -> Point? {
  (east, north) = (F64(units) * heading.to_radians().sin(), F64(units) * heading.to_radians().cos())
  if east.abs() >= 180.0 * units_per_degree { return none }

  Point {
    x: try Coordinate.of(try (F64(start.x) + east).round().to_int()),
    y: try Coordinate.of(try (F64(start.y) + north).round().to_int()),
  }
}

// Where a steady heading leads after this distance, or none if the chart ends first. The scale
// changes on the way, so this searches for the line that's long enough.
pub fn destination(start: Point, heading: F64, distance: F64) -> Point? {
  var short = 0, long = geometry.max_reach
  while long - short > 1 {
    middle = (short + long) / 2
    is_short = step_from(start, heading, middle) is some(end)
      and metres(Segment { from: start, to: end }) < distance
    if is_short { short = middle } else { long = middle }
  }

  step_from(start, heading, long)
}

// How much of a line comes before its last stretch. That stretch has a scale of its own, which
// depends on where it begins, so this starts from the whole line's and corrects it twice.
fn share_before(line: Segment, last_metres: F64) -> F64 {
  if metres(line) <= last_metres { return 0.0 }

  var share = 0.0
  for _ in 0..3 {
    stretch = Segment { from: point_along(line, share), to: line.to }
    share = max(1.0 - last_metres / (units_long(line) * mean_scale(stretch)), 0.0)
  }

  share
}

// The line without its last stretch. If that's all of it, only its start is left.
pub fn shortened(line: Segment, by_metres: F64) -> Segment {
  claim result.from == line.from
  claim 0.0 <= share_before(line, by_metres) <= 1.0
  claim is_along(line, share_before(line, by_metres), result.to)

  Segment { from: line.from, to: point_along(line, share_before(line, by_metres)) }
}

fn most_poleward(shape: Shape) -> Point {
  claim shape.corners.has(result)
  claim every corner in shape.corners { corner.y.abs() <= result.y.abs() }

  shape.corners.max_by(corner => corner.y.abs()) else panic("a shape has a corner")
}

// The fewest metres to a unit, anywhere within this distance of the shape.
fn least_scale(shape: Shape, distance: F64) -> F64 {
  poleward = latitude_of(most_poleward(shape)).abs() + distance / shortest_degree_of_latitude
  metres_per_unit(min(poleward, max_latitude))
}

fn reach_for(units: F64) -> Reach {
  require units >= 0.0

  claim is_rounded_outward(units, result)

  units.ceil().to_int_clamped(0, geometry.max_reach - snapping_units) + snapping_units
}

// The largest reach already covers the whole chart.
spec fn is_rounded_outward(units: F64, reach: Reach) -> Bool {
  (F64(reach - 2) >= units or reach == geometry.max_reach) and F64(reach - 3) <= units
}

// A distance round a shape, in the grid's units. It's never too short.
pub fn reach_around(shape: Shape, distance: F64) -> Reach {
  require distance >= 0.0

  claim is_rounded_outward(distance / least_scale(shape, distance), result)

  reach_for(distance / least_scale(shape, distance))
}

fn point_at(line: Segment, progress: Int) -> Point {
  squared_length = geometry.squared_distance(line.from, line.to)
  if progress <= 0 { return line.from }
  if progress >= squared_length { return line.to }
  point_along(line, F64(progress) / F64(squared_length))
}

fn nearest_point(line: Segment, point: Point) -> Point { point_at(line, line.progress(point)) }

// The path from a line to a shape, and the square of its exact length. The path's ends are snapped
// to the grid, so its own length would break a tie by chance.
data Gap { path: Segment, squared_length: Int }

// The shortest paths from a line to each corner of a shape, and from each of its ends to each edge.
fn gaps_to(line: Segment, shape: Shape) -> List<Gap> {
  var gaps = List<Gap>()
  for at, corner in shape.corners {
    gaps.push(Gap {
      path: Segment { from: nearest_point(line, corner), to: corner },
      squared_length: line.squared_gap(corner),
    })

    edge = shape.edge(at)
    for end in [line.from, line.to] {
      gaps.push(Gap {
        path: Segment { from: end, to: nearest_point(edge, end) },
        squared_length: edge.squared_gap(end),
      })
    }
  }

  gaps
}

// The shortest path from a line to a shape's outline, and the earliest of equals. From a spot
// that's inside the shape, it leads out to the outline. It doesn't look for crossings, so if the
// line crosses an edge, this is still the shortest path to a corner or from an end of the line.
pub fn closest_approach(line: Segment, shape: Shape) -> Segment {
  gaps_to(line, shape).min_by(gap => (gap.squared_length, line.progress(gap.path.from)))?.path
    else panic("a shape has a corner")
}

// Where a line first touches a shape, or misses it by a gap that rounds to 0 m, since that may come
// from plotting alone.
pub fn first_touch_or_near_miss(line: Segment, shape: Shape) -> Point? {
  claim if shape.touches(line) { result is not none }

  near = F64(reach_around(shape, 0.5))  // This only saves measuring every gap in metres.
  var places = gaps_to(line, shape)
    .filter(gap => units_long(gap.path) <= near and whole_metres(gap.path) == 0)
    .map(gap => gap.path.from)
  if shape.first_touch(line) is some(progress) { places.push(point_at(line, progress)) }
  places.min_by(place => line.progress(place))
}

// A line as far as the place that `progress` measures.
fn first_stretch(line: Segment, progress: Int) -> Segment {
  Segment { from: line.from, to: point_at(line, progress) }
}

// A line as far as where it first comes within reach of a shape, less a unit or so. If it starts
// within reach, only its start is left.
pub fn clear_stretch(line: Segment, shape: Shape, reach: Reach) -> Segment {
  claim result.from == line.from
  claim result.to == line.from or not shape.is_within(reach, result)

  var clear = 0, entered = geometry.squared_distance(line.from, line.to)
  unit = max(entered.isqrt(), 1)  // This is the progress that one unit of the grid makes.
  while entered - clear > unit {
    invariant clear == 0 or not shape.is_within(reach, first_stretch(line, clear))

    middle = (clear + entered) / 2
    is_entered = shape.is_within(reach, first_stretch(line, middle))
    if is_entered { entered = middle } else { clear = middle }
  }

  first_stretch(line, clear)
}

// The path from a line, square to it, to a place that's abeam.
pub fn gap_abeam(line: Segment, side: Side, spot: Offset) -> Segment {
  squared_length = F64(geometry.squared_distance(line.from, line.to))
  (east, north) = (F64(line.to.x - line.from.x), F64(line.to.y - line.from.y))
  along = F64(spot.along) / squared_length
  to_port = F64(if side is :port { spot.off } else { -spot.off }) / squared_length
  Segment {
    from: point_at(line, spot.along),
    to: Point {
      x: snap(F64(line.from.x) + east * along - north * to_port),
      y: snap(F64(line.from.y) + north * along + east * to_port),
    },
  }
}
