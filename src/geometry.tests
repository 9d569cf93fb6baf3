// On a small grid, lines often share a corner, lie along each other or have no length.
type Small = Int where -4 <= it <= 4
type Pair = (Small, Small)

fn point(pair: (Coordinate, Coordinate)) -> Point { Point { x: pair.0, y: pair.1 } }

fn line(from: (Coordinate, Coordinate), to: (Coordinate, Coordinate)) -> Segment {
  Segment { from: point(from), to: point(to) }
}

fn shape(corners: [(Coordinate, Coordinate)]) -> Shape { Shape { corners: corners.map(point) } }

// An island with a bay that opens to the north.
fn horseshoe() -> Shape {
  shape([(0, 0), (30, 0), (30, 30), (20, 30), (20, 10), (10, 10), (10, 30), (0, 30)])
}

test "a line touches a shape that it crosses, grazes or lies in" {
  expect horseshoe().touches(line((-5, 5), (35, 5)))
  expect horseshoe().touches(line((-5, 5), (5, -5)))
  expect horseshoe().touches(line((-5, 0), (35, 0)))
  expect horseshoe().touches(line((2, 10), (3, 10)))
}

test "a line into a bay, or in line with a shore, doesn't touch it" {
  expect not horseshoe().touches(line((15, 11), (15, 50)))
  expect not horseshoe().touches(line((-9, 30), (-1, 30)))
  expect not horseshoe().touches(line((-5, 4), (4, -5)))
}

test "an outline that's traced twice still has an inside" {
  twice = Shape { corners: horseshoe().corners + horseshoe().corners }
  expect twice.touches(line((2, 2), (3, 3)))
}

test "the grid's far corners don't overflow" {
  far = 400_000_000
  diagonal = line((-far, -far), (far, far))
  expect shape([(-far, far)]).is_within(max_reach, diagonal)
  expect shape([(-far, far)]).is_within(565_685_425, diagonal)
  expect not shape([(-far, far)]).is_within(565_685_424, diagonal)
}

// The least of a function that has one valley between 0 and 1.
fn least(height: fn(F64) -> F64) -> F64 {
  var low = 0.0, high = 1.0
  for _ in 0..32 {
    third = (high - low) / 3.0
    if height(low + third) < height(high - third) { high -= third } else { low += third }
  }

  height(low)
}

fn mix(from: Int, to: Int, share: F64) -> F64 { F64(from) + F64(to - from) * share }

// Finds the gap by sliding along both segments, with no cross products.
fn searched_gap(a: Segment, b: Segment) -> F64 {
  least(s => least(t => {
    east = mix(a.from.x, a.to.x, s) - mix(b.from.x, b.to.x, t)
    north = mix(a.from.y, a.to.y, s) - mix(b.from.y, b.to.y, t)
    (east * east + north * north).sqrt()
  }))
}

test "two lines are as close as a search finds them" (a: Pair, b: Pair, c: Pair, d: Pair) {
  gap = searched_gap(line(a, b), line(c, d))
  expect line(a, b).meets(line(c, d)) == (gap < 0.0002)
  for reach in 0..12 {
    expect shape([c, d]).is_within(reach, line(a, b)) == (gap < F64(reach) + 0.0002)
  }
}

test "a point is inside if the outline turns round it" (first: Pair, rest: List<Pair>, eye: Pair) {
  outline = Shape { corners: [point(first)] + rest.map(pair => point(pair)) }
  here = line(eye, eye)
  var turned = 0.0, is_on_edge = false
  for at, from in outline.corners {
    to = outline.corners[(at + 1) % outline.corners.size]
    (ax, ay, bx, by) = (from.x - eye.0, from.y - eye.1, to.x - eye.0, to.y - eye.1)
    if ax * by == ay * bx and ax * bx + ay * by <= 0 { is_on_edge = true }
    turned += F64(ax * by - ay * bx).atan2(F64(ax * bx + ay * by))
  }

  expect outline.touches(here) == (is_on_edge or turned.abs() > 3.0)
  for reach in 0..4 {
    expect outline.is_near(reach, point(eye)) == outline.is_within(reach, here)
  }
}
