// Proves that `Triangle.comes_within` misses nothing. Given a place in the triangle and one on an
// edge that are within reach, we slide both toward the edge's first corner, so that the gap only
// shrinks. Either that corner is inside the triangle, or the first place gets to a side on the way.
part of geometry

// A place that's a weighted mean of a triangle's corners, and one that's `on_edge` steps along an
// edge. There are as many steps as the weights add up to.
pub spec data Mix { of_a: Int, of_b: Int, of_c: Int, on_edge: Int }

spec fn Mix.steps(self) -> Int { @of_a + @of_b + @of_c }
spec fn Mix.least(self) -> Int { min(@of_a, min(@of_b, @of_c)) }
spec fn Mix.is_on_edge(self) -> Bool { 0 <= @on_edge <= @steps() }

// The one place is in the triangle or on a side of it, and the other is between the edge's ends.
pub spec fn Mix.is_on_both(self) -> Bool { @least() >= 0 and @steps() > 0 and @is_on_edge() }

spec fn Mix.east(self, area: Triangle, edge: Segment) -> Int {
  area.a.x * @of_a + area.b.x * @of_b + area.c.x * @of_c - edge.x_at(@on_edge, @steps())
}

spec fn Mix.north(self, area: Triangle, edge: Segment) -> Int {
  area.a.y * @of_a + area.b.y * @of_b + area.c.y * @of_c - edge.y_at(@on_edge, @steps())
}

pub spec fn Mix.is_within(self, reach: Int, area: Triangle, edge: Segment) -> Bool {
  is_no_longer(@east(area, edge), @north(area, edge), @steps() * reach)
}

// If any place in a triangle is within reach of any place on an outline, the triangle is found to
// be.
pub proof fn no_place_in_a_triangle_is_missed(
  area: Triangle,
  shape: Shape,
  corner: Int,
  reach: Reach,
  start: Mix,
) {
  require 0 <= corner < shape.corners.size, start.is_on_both()
  require start.is_within(reach, area, shape.edge(corner))
  claim area.comes_within(reach, shape)

  edge = shape.edge(corner)
  if start.least() == 0 {
    a_place_on_a_side_is_found(area, shape, corner, reach, start)
  } else if not area.surrounds(edge.from) {
    goal = mix_at(area, edge.from)
    mix_at_has_no_gap(area, edge)
    slide_to_a_side(area, shape, corner, reach, start, goal)
  }
}

// The weights that give a point. A flat triangle gets weights that add up to 0, which stand for a
// way to change the others without moving the place.
spec fn mix_at(area: Triangle, point: Point) -> Mix {
  opaque

  claim result.on_edge == 0 and result.steps() >= 0
  claim result.steps() > 0 or result.least() < 0
  claim if result.least() > 0 { area.surrounds(point) }

  (a, b, c) = (area.a, area.b, area.c)
  of_a = Segment { from: b, to: c }.side(point)
  of_b = Segment { from: c, to: a }.side(point)
  of_c = Segment { from: a, to: b }.side(point)
  if of_a + of_b + of_c > 0 { return Mix { of_a, of_b, of_c, on_edge: 0 } }
  if of_a + of_b + of_c < 0 {
    return Mix { of_a: -of_a, of_b: -of_b, of_c: -of_c, on_edge: 0 }
  }

  if a.x != b.x {
    return Mix { of_a: c.x - b.x, of_b: a.x - c.x, of_c: b.x - a.x, on_edge: 0 }
  }

  if a.y != b.y {
    return Mix { of_a: c.y - b.y, of_b: a.y - c.y, of_c: b.y - a.y, on_edge: 0 }
  }

  Mix { of_a: 1, of_b: -1, of_c: 0, on_edge: 0 }
}

proof fn mix_at_has_no_gap(area: Triangle, edge: Segment) {
  claim mix_at(area, edge.from).east(area, edge) == 0
  claim mix_at(area, edge.from).north(area, edge) == 0
}

proof fn a_place_on_a_side_is_found(
  area: Triangle,
  shape: Shape,
  corner: Int,
  reach: Reach,
  mix: Mix,
) {
  require 0 <= corner < shape.corners.size, mix.is_on_both(), mix.least() == 0
  require mix.is_within(reach, area, shape.edge(corner))
  claim area.comes_within(reach, shape)

  (side, on_side) = if mix.of_c == 0 {
    (Segment { from: area.a, to: area.b }, mix.of_b)
  } else if mix.of_a == 0 {
    (Segment { from: area.b, to: area.c }, mix.of_c)
  } else {
    (Segment { from: area.c, to: area.a }, mix.of_a)
  }

  places = Places { on_a: on_side, on_b: mix.on_edge, steps: mix.steps() }
  no_way_into_a_margin_is_missed(shape, corner, reach, side, places)
}

spec fn Mix.sides_passed(self) -> Int { Int(@of_a < 0) + Int(@of_b < 0) + Int(@of_c < 0) }

// Draws the goal back to each side that it lies beyond, until it's on the triangle.
proof fn slide_to_a_side(
  area: Triangle,
  shape: Shape,
  corner: Int,
  reach: Reach,
  start: Mix,
  goal: Mix,
) {
  require 0 <= corner < shape.corners.size
  require start.least() > 0, start.is_on_edge(), start.is_within(reach, area, shape.edge(corner))
  require goal.least() <= 0, goal.is_on_edge(), goal.is_within(reach, area, shape.edge(corner))
  require goal.steps() > 0 or goal.least() < 0
  decreases goal.sides_passed()
  claim area.comes_within(reach, shape)

  if goal.least() == 0 {
    a_place_on_a_side_is_found(area, shape, corner, reach, goal)
  } else {
    (beyond, short) = weights_to_a_side(start, goal)
    a_mix_stays_within(area, shape.edge(corner), reach, start, beyond, goal, short)
    slide_to_a_side(area, shape, corner, reach, start, mix_of(start, beyond, goal, short))
  }
}

// How far the goal lies beyond one of the sides, and how far short of that side the start is.
spec fn weights_to_a_side(start: Mix, goal: Mix) -> (Int, Int) {
  if goal.of_a < 0 { return (-goal.of_a, start.of_a) }
  if goal.of_b < 0 { return (-goal.of_b, start.of_b) }
  (-goal.of_c, start.of_c)
}

spec fn mix_of(p: Mix, of_p: Int, q: Mix, of_q: Int) -> Mix {
  opaque
  Mix {
    of_a: p.of_a * of_p + q.of_a * of_q,
    of_b: p.of_b * of_p + q.of_b * of_q,
    of_c: p.of_c * of_p + q.of_c * of_q,
    on_edge: p.on_edge * of_p + q.on_edge * of_q,
  }
}

proof fn a_mix_stays_within(
  area: Triangle,
  edge: Segment,
  reach: Reach,
  p: Mix,
  of_p: Int,
  q: Mix,
  of_q: Int,
) {
  spec both = mix_of(p, of_p, q, of_q)

  require of_p > 0, of_q > 0, p.is_on_both(), q.is_on_edge()
  require p.is_within(reach, area, edge), q.is_within(reach, area, edge)

  claim both.is_within(reach, area, edge)
  claim both.is_on_edge() and both.steps() > 0

  prove both.steps() == p.steps() * of_p + q.steps() * of_q
  prove both.east(area, edge) == p.east(area, edge) * of_p + q.east(area, edge) * of_q
  prove both.north(area, edge) == p.north(area, edge) * of_p + q.north(area, edge) * of_q
  scaling_keeps_within(p.east(area, edge), p.north(area, edge), p.steps() * reach, of_p)
  scaling_keeps_within(q.east(area, edge), q.north(area, edge), q.steps() * reach, of_q)
  triangle_inequality(
    p.east(area, edge) * of_p,
    p.north(area, edge) * of_p,
    p.steps() * reach * of_p,
    q.east(area, edge) * of_q,
    q.north(area, edge) * of_q,
    q.steps() * reach * of_q,
  )
}
