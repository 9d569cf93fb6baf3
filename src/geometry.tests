// On a small grid, lines often share a corner, lie along each other or have no length.
type Small = Int where -4 <= it <= 4
type Pair = (Small, Small)

fn point(pair: (Coordinate, Coordinate)) -> Point { Point { x: pair.0, y: pair.1 } }

fn line(from: (Coordinate, Coordinate), to: (Coordinate, Coordinate)) -> Segment {
  Segment { from: point(from), to: point(to) }
}

fn shape(corners: [(Coordinate, Coordinate)]) -> Shape { Shape { corners: corners.map(point) } }

// An island with a bay that opens to the north.
fn horseshoe() -> Shape {
  shape([(0, 0), (30, 0), (30, 30), (20, 30), (20, 10), (10, 10), (10, 30), (0, 30)])
}

test "a line touches a shape that it crosses, grazes or lies in" {
  expect horseshoe().touches(line((-5, 5), (35, 5)))
  expect horseshoe().touches(line((-5, 5), (5, -5)))
  expect horseshoe().touches(line((-5, 0), (35, 0)))
  expect horseshoe().touches(line((2, 10), (3, 10)))
}

test "a line into a bay, or in line with a shore, doesn't touch it" {
  expect not horseshoe().touches(line((15, 11), (15, 50)))
  expect not horseshoe().touches(line((-9, 30), (-1, 30)))
  expect not horseshoe().touches(line((-5, 4), (4, -5)))
}

test "an outline that's traced twice still has an inside" {
  twice = Shape { corners: horseshoe().corners + horseshoe().corners }
  expect twice.touches(line((2, 2), (3, 3)))
}

test "the grid's far corners don't overflow" {
  far = 400_000_000
  diagonal = line((-far, -far), (far, far))
  expect shape([(-far, far)]).is_within(max_reach, diagonal)
  expect shape([(-far, far)]).is_within(565_685_425, diagonal)
  expect not shape([(-far, far)]).is_within(565_685_424, diagonal)
}

// The least of a function that has one valley between 0 and 1.
fn least(height: fn(F64) -> F64) -> F64 {
  var low = 0.0, high = 1.0
  for _ in 0..32 {
    third = (high - low) / 3.0
    if height(low + third) < height(high - third) { high -= third } else { low += third }
  }

  height(low)
}

fn mix(from: Int, to: Int, share: F64) -> F64 { F64(from) + F64(to - from) * share }

// Finds the gap by sliding along both segments, with no cross products.
fn searched_gap(a: Segment, b: Segment) -> F64 {
  least(s => least(t => {
    east = mix(a.from.x, a.to.x, s) - mix(b.from.x, b.to.x, t)
    north = mix(a.from.y, a.to.y, s) - mix(b.from.y, b.to.y, t)
    (east * east + north * north).sqrt()
  }))
}

test "two lines are as close as a search finds them" (a: Pair, b: Pair, c: Pair, d: Pair) {
  gap = searched_gap(line(a, b), line(c, d))
  expect line(a, b).meets(line(c, d)) == (gap < 0.0002)
  for reach in 0..12 {
    expect shape([c, d]).is_within(reach, line(a, b)) == (gap < F64(reach) + 0.0002)
  }
}

test "a point is inside if the outline turns round it" (first: Pair, rest: List<Pair>, eye: Pair) {
  outline = Shape { corners: [point(first)] + rest.map(pair => point(pair)) }
  here = line(eye, eye)
  var turned = 0.0, is_on_edge = false
  for at, from in outline.corners {
    to = outline.corners[(at + 1) % outline.corners.size]
    (ax, ay, bx, by) = (from.x - eye.0, from.y - eye.1, to.x - eye.0, to.y - eye.1)
    if ax * by == ay * bx and ax * bx + ay * by <= 0 { is_on_edge = true }
    turned += F64(ax * by - ay * bx).atan2(F64(ax * bx + ay * by))
  }

  expect outline.touches(here) == (is_on_edge or turned.abs() > 3.0)
  for reach in 0..4 {
    expect outline.is_near(reach, point(eye)) == outline.is_within(reach, here)
  }
}

fn triangle(
  a: (Coordinate, Coordinate),
  b: (Coordinate, Coordinate),
  c: (Coordinate, Coordinate),
) -> Triangle {
  Triangle { a: point(a), b: point(b), c: point(c) }
}

test "a triangle finds a shape that's wholly inside it, or all round it" {
  wide = each(triangle((-99, -9), (99, -9), (0, 99)), triangle((99, -9), (-99, -9), (0, 99)))
  expect wide.comes_within(0, horseshoe())
  expect triangle((1, 1), (5, 1), (1, 5)).comes_within(0, horseshoe())

  in_the_bay = triangle((12, 12), (18, 12), (15, 50))
  expect in_the_bay.comes_within(2, horseshoe()) and not in_the_bay.comes_within(1, horseshoe())
}

test "a flat triangle reaches no further than its corners" {
  flat = triangle((0, 0), (0, 4), (0, 16))
  expect flat.comes_within(0, shape([(0, 16)])) and not flat.comes_within(3, shape([(0, 20)]))
}

// Lines from one corner sweep the whole triangle. On this finer grid, they're under 12 units apart.
test "a triangle is as close to a shape as the closest line of a fan across it" (
  corners: [Pair; 3],
  outline: [Pair; 3],
) {
  [a, b, c] = corners
  reef = shape(outline[..each(1..=3)].map(((x, y)) => (x * 60, y * 60)))
  fan = List.filled_by(
    61,
    at => line((a.0 * 60, a.1 * 60), (b.0 * (60 - at) + c.0 * at, b.1 * (60 - at) + c.1 * at)),
  )
  area = Triangle { a: fan[0].from, b: fan[0].to, c: fan[60].to }
  for reach in [0, 20, 90] {
    if area.comes_within(reach, reef) {
      expect fan.any(ray => reef.is_within(reach + 6, ray))
    } else {
      expect not fan.any(ray => reef.is_within(reach, ray))
    }
  }
}
