type Latitude = Int where -84_000 <= it <= 84_000  // These are thousandths of a degree.
type Longitude = Int where -179_999 <= it <= 179_999
type Metres = Int where 0 <= it <= 20_000

fn line(from_north: F64, from_east: F64, to_north: F64, to_east: F64) -> Segment {
  Segment { from: plot(from_north, from_east), to: plot(to_north, to_east) }
}

// The answers come from integrating the ellipsoid's radii of curvature, outside this program.
test "courses and distances match a reference" {
  (leg, course, length) = each(
    (line(12.6, -61.41, 12.65, -61.39), 2144, 5942.9),
    (line(13.0, -61.25, 12.6, -61.42), 20264, 47946.4),
    (line(-16.8, 179.9, -16.9, 180.2), 10909, 33832.3),
    (line(59.5, 5.0, 60.1, 4.2), 32610, 80529.5),
  )
  expect direction(leg) == course
  expect direction(leg.reversed()) == (course + 18_000) % 36_000
  expect (metres(leg) - length).abs() < 0.3
}

test "a position reads back from the chart" (north: Latitude, east: Longitude) {
  point = plot(F64(north) / 1000.0, F64(east) / 1000.0)
  expect (latitude_of(point) - F64(north) / 1000.0).abs() < 1e-6
  expect (longitude_of(point) - F64(east) / 1000.0).abs() < 1e-6
}

// Walks over the ellipsoid in short steps, without the chart's formulas.
fn walk(latitude: F64, course: Direction, distance: F64) -> Point {
  angle = (F64(course) / 100.0).to_radians()
  step = distance / 20_000.0
  var north = latitude.to_radians(), east = 0.0
  for _ in 0..20_000 {
    bulge = (1.0 - 0.00669437999014 * north.sin().powi(2)).sqrt()
    east += step * angle.sin() * bulge / (6_378_137.0 * north.cos())
    north += step * angle.cos() * bulge.powi(3) / 6_335_439.327
  }

  plot(north.to_degrees(), east.to_degrees())
}

test "a margin reaches its full distance every way" (
  north: Latitude,
  way: Direction,
  margin: Metres,
) {
  latitude = F64(north) / 1000.0
  rock = Shape { corners: [plot(latitude, 0.0)] }
  reach = reach_around(rock, F64(margin))
  edge = walk(latitude, way, F64(margin))
  expect rock.is_within(reach, Segment { from: edge, to: edge })

  // A wide margin near a pole is generous, since the scale changes fastest there.
  slack = if latitude.abs() < 20.0 { 1.003 } else { 1.06 }
  beyond = walk(latitude, way, F64(margin) * slack + 0.6)
  expect not rock.is_within(reach, Segment { from: beyond, to: beyond })
}

test "a long reef's margin reaches its full distance from either end" (
  first: Latitude,
  second: Latitude,
  way: Direction,
  margin: Metres,
) {
  latitudes = [F64(first) / 1000.0, F64(second) / 1000.0]
  reach = reach_around(Shape { corners: latitudes.map(north => plot(north, 0.0)) }, F64(margin))
  for north in latitudes {
    edge = walk(north, way, F64(margin))
    expect geometry.squared_distance(plot(north, 0.0), edge) <= reach * reach
  }
}

test "a line is shortened from its end" {
  leg = line(12.6, -61.41, 12.65, -61.39)
  expect (metres(leg) - metres(shortened(leg, 500.0)) - 500.0).abs() < 0.2
  expect shortened(leg, 50_000.0) == Segment { from: leg.from, to: leg.from }
}

// How far the cut in a sight line is from the end of a walk back from its landmark.
fn error_of_cut(latitude: F64, way: Direction, overlooks: Metres, rest: Metres) -> F64 {
  sight = Segment { from: walk(latitude, way, F64(overlooks + rest)), to: plot(latitude, 0.0) }
  cut = shortened(sight, F64(overlooks))
  metres(Segment { from: cut.to, to: walk(latitude, way, F64(overlooks)) })
}

test "a sight line is cut short by just what its landmark overlooks" (
  north: Latitude,
  way: Direction,
  overlooks: Metres,
  rest: Metres,
) {
  expect error_of_cut(F64(north) / 1000.0, way, overlooks, rest) < 0.5
}

test "the cut is right on a long sight line, whose scale changes" {
  expect error_of_cut(0.819, 0, 18_742, 19_217) < 0.5
  expect error_of_cut(each(12.6, 60.0, -84.0), each(0, 18_000), each(2222, 20_000), 20_000) < 0.5
}

test "the closest approach may be to a corner or to the middle of an edge" {
  leg = Segment { from: Point { x: 0, y: 0 }, to: Point { x: 0, y: 100 } }
  beside = Shape { corners: [Point { x: 50, y: 0 }, Point { x: 20, y: 40 }] }
  ahead = Shape { corners: [Point { x: -50, y: 130 }, Point { x: 50, y: 130 }] }
  expect closest_approach(leg, beside)
    == Segment { from: Point { x: 0, y: 40 }, to: Point { x: 20, y: 40 } }
  expect closest_approach(leg, ahead) == Segment { from: leg.to, to: Point { x: 0, y: 130 } }
}

test "the closest approach is to the outline from inside it, and doesn't find a crossing" {
  cay = Shape {
    corners: [Point { x: -50, y: -10 }, Point { x: 50, y: -10 }, Point { x: 0, y: 90 }],
  }

  inland = Point { x: 0, y: 0 }
  expect closest_approach(Segment { from: inland, to: inland }, cay).to == Point { x: 0, y: -10 }

  leg = Segment { from: Point { x: 0, y: 0 }, to: Point { x: 0, y: 100 } }
  bar = Shape { corners: [Point { x: -20, y: 50 }, Point { x: 30, y: 50 }] }
  expect closest_approach(leg, bar).to == bar.corners[0]
}

type Stride = Int where -999 <= it <= 999
type Strides = Int where -3 <= it <= 12

// On a slanting leg, the place that's level with a corner lies between the grid's points.
test "of a wall's equally close spots, the closest approach is to the first" (
  stride: (Stride, Stride),
  aside: (Stride, Stride),
  ends: (Strides, Strides),
) {
  if stride.0 * aside.1 == stride.1 * aside.0 { return }  // The wall is in line with the leg.

  leg = Segment { from: Point { x: 0, y: 0 }, to: Point { x: 10 * stride.0, y: 10 * stride.1 } }
  wall = Shape {
    corners: [ends.0, ends.1].map(n => Point {
      x: aside.0 + n * stride.0,
      y: aside.1 + n * stride.1,
    }),
  }

  for way in [leg, leg.reversed()] {
    level = min(way.progress(wall.corners[0]), way.progress(wall.corners[1]))
    first = F64(level.clamp(0, way.progress(way.to))) / units_long(way)
    expect (F64(way.progress(closest_approach(way, wall).from)) / units_long(way) - first).abs()
      < 2.0
  }
}

test "a step in a line's direction goes along it" (leg: Segment) {
  (east, north) = (F64(leg.to.x - leg.from.x), F64(leg.to.y - leg.from.y))
  length = east.hypot(north)

  // A direction is rounded down, so the line is within half a hundredth of the middle of its range.
  angle = ((F64(direction(leg)) + 0.5) / 100.0).to_radians()
  miss = (length * angle.sin() - east).hypot(length * angle.cos() - north)
  expect miss <= length * 0.005001.to_radians()
}

type AnyLatitude = Int where -85 <= it <= 85
type Miles = Int where 1 <= it <= 100

test "a destination is at its heading and distance, at any latitude" (
  latitude: AnyLatitude,
  heading: compass.WholeDegrees,
  miles: Miles,
) {
  (start, distance) = (plot(F64(latitude), -61.0), F64(miles) * 1852.0)
  end = destination(start, F64(heading), distance) else panic("it's on the chart")
  line = Segment { from: start, to: end }
  expect compass.turn(direction(line), heading * 100).abs() <= 1
  expect distance <= metres(line) < distance + 0.2
}

test "there's no destination over a pole, half way round the world or off the grid" {
  expect destination(plot(85.0, 0.0), 0.0, 600_000.0) is none
  expect destination(plot(0.0, 0.0), 270.0, 20_100_000.0) is none
  expect destination(plot(0.0, 350.0), 90.0, 6_000_000.0) is none

  // From 85°N to the equator is 9,443.5 km along the meridian.
  end = destination(plot(85.0, 0.0), 180.0, 9_443_500.0) else panic("it's on the chart")
  expect latitude_of(end).abs() < 0.02
}
