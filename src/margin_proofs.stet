// Proves that there's no way into a margin but those that `is_within` tests. Given two places that
// are within reach, we slide both along their segments, never letting them get out of reach, until
// they come together or one gets to an end.
part of geometry

// A place on each of two segments. Either may lie beyond its segment's ends.
pub spec data Places { on_a: Int, on_b: Int, steps: Int }

pub spec fn Places.are_on_both(self) -> Bool { 0 <= @on_a <= @steps and 0 <= @on_b <= @steps }
spec fn Places.are_between_ends(self) -> Bool { 0 < @on_a < @steps and 0 < @on_b < @steps }

spec fn Places.east(self, a: Segment, b: Segment) -> Int {
  a.x_at(@on_a, @steps) - b.x_at(@on_b, @steps)
}

spec fn Places.north(self, a: Segment, b: Segment) -> Int {
  a.y_at(@on_a, @steps) - b.y_at(@on_b, @steps)
}

spec fn is_no_longer(x: Int, y: Int, length: Int) -> Bool {
  opaque
  square(x) + square(y) <= square(length)
}

pub spec fn Places.are_within(self, reach: Int, a: Segment, b: Segment) -> Bool {
  is_no_longer(@east(a, b), @north(a, b), @steps * reach)
}

// If any place on a line is within reach of any place on an outline, the line is found to be.
pub proof fn no_way_into_a_margin_is_missed(
  shape: Shape,
  corner: Int,
  reach: Reach,
  line: Segment,
  places: Places,
) {
  require 0 <= corner < shape.corners.size, places.steps > 0, places.are_on_both()
  require places.are_within(reach, line, shape.edge(corner))
  claim shape.is_within(reach, line)

  close_segments_meet_or_have_an_end_within(line, shape.edge(corner), reach, places)
}

proof fn close_segments_meet_or_have_an_end_within(
  a: Segment,
  b: Segment,
  reach: Reach,
  start: Places,
) {
  require start.steps > 0, start.are_on_both(), start.are_within(reach, a, b)
  claim a.meets(b) or a.has_end_within(reach, b)

  goal = meeting(a, b)
  meeting_has_no_gap(a, b)
  if not start.are_between_ends() {
    an_end_is_found(a, b, reach, start)
  } else if goal.are_on_both() {
    no_crossing_is_missed(a, b, goal.on_a, goal.on_b, goal.steps)
  } else {
    slide_to_an_end(a, b, reach, start, goal)
  }
}

// Where the two lines would cross if they went on. Parallel lines get 0 steps, which stands for a
// way to slide along both that doesn't change the gap.
spec fn meeting(a: Segment, b: Segment) -> Places {
  opaque

  claim result.steps >= 0 and (result.steps > 0 or not result.are_on_both())

  steps = a.side(b.from) - a.side(b.to)
  if steps > 0 {
    return Places { on_a: -b.side(a.from), on_b: a.side(b.from), steps }
  }

  if steps < 0 {
    return Places { on_a: b.side(a.from), on_b: -a.side(b.from), steps: -steps }
  }

  if a.from.x != a.to.x {
    return Places { on_a: b.to.x - b.from.x, on_b: a.to.x - a.from.x, steps }
  }

  if a.from.y != a.to.y {
    return Places { on_a: b.to.y - b.from.y, on_b: a.to.y - a.from.y, steps }
  }

  Places { on_a: 1, on_b: 0, steps }
}

proof fn meeting_has_no_gap(a: Segment, b: Segment) {
  claim meeting(a, b).east(a, b) == 0
  claim meeting(a, b).north(a, b) == 0
}

proof fn an_end_is_found(a: Segment, b: Segment, reach: Reach, places: Places) {
  require places.steps > 0, places.are_on_both(), not places.are_between_ends()
  require places.are_within(reach, a, b)
  claim a.has_end_within(reach, b)

  if places.on_b == 0 or places.on_b == places.steps {
    an_end_of_b_is_found(a, b, reach, places)  // Otherwise it's an end of `a`, so the two swap.
  } else {
    an_end_of_b_is_found(b, a, reach, Places { ..places, on_a: places.on_b, on_b: places.on_a })
  }
}

proof fn an_end_of_b_is_found(a: Segment, b: Segment, reach: Reach, places: Places) {
  require places.steps > 0, places.are_on_both(), places.on_b == 0 or places.on_b == places.steps
  require places.are_within(reach, a, b)
  claim a.passes_within(reach, b.from) or a.passes_within(reach, b.to)

  if places.on_b == 0 {
    a_point_is_found(a, reach, b.from, places.on_a, places.steps)
  } else {
    a_point_is_found(a, reach, b.to, places.on_a, places.steps)
  }
}

proof fn a_point_is_found(line: Segment, reach: Reach, point: Point, step: Int, steps: Int) {
  require steps > 0, 0 <= step <= steps
  require is_no_longer(
    line.x_at(step, steps) - point.x * steps,
    line.y_at(step, steps) - point.y * steps,
    steps * reach,
  )
  claim line.passes_within(reach, point)

  no_close_pass_is_missed(line, reach, point, step, steps)
}

spec fn Places.ends_passed(self) -> Int {
  Int(@on_a < 0) + Int(@on_a > @steps) + Int(@on_b < 0) + Int(@on_b > @steps)
}

// Draws the goal back to each end that it lies beyond, until it's on both segments.
proof fn slide_to_an_end(a: Segment, b: Segment, reach: Reach, start: Places, goal: Places) {
  require start.are_between_ends(), not goal.are_between_ends()
  require start.are_within(reach, a, b), goal.are_within(reach, a, b)
  require goal.steps >= 0, goal.steps > 0 or not goal.are_on_both()
  decreases goal.ends_passed()
  claim a.has_end_within(reach, b)

  if goal.are_on_both() {
    an_end_is_found(a, b, reach, goal)
  } else {
    (beyond, short) = weights_to_an_end(start, goal)
    a_blend_stays_within(a, b, reach, start, beyond, goal, short)
    slide_to_an_end(a, b, reach, start, blend(start, beyond, goal, short))
  }
}

// How far the goal lies beyond one of the ends, and how far short of that end the start is.
spec fn weights_to_an_end(start: Places, goal: Places) -> (Int, Int) {
  if goal.on_a < 0 { return (-goal.on_a, start.on_a) }
  if goal.on_b < 0 { return (-goal.on_b, start.on_b) }
  if goal.on_a > goal.steps { return (goal.on_a - goal.steps, start.steps - start.on_a) }
  (goal.on_b - goal.steps, start.steps - start.on_b)
}

spec fn blend(p: Places, of_p: Int, q: Places, of_q: Int) -> Places {
  opaque
  Places {
    on_a: p.on_a * of_p + q.on_a * of_q,
    on_b: p.on_b * of_p + q.on_b * of_q,
    steps: p.steps * of_p + q.steps * of_q,
  }
}

proof fn a_blend_stays_within(
  a: Segment,
  b: Segment,
  reach: Reach,
  p: Places,
  of_p: Int,
  q: Places,
  of_q: Int,
) {
  require of_p >= 0, of_q >= 0, p.steps >= 0, q.steps >= 0
  require p.are_within(reach, a, b), q.are_within(reach, a, b)
  claim blend(p, of_p, q, of_q).are_within(reach, a, b)

  both = blend(p, of_p, q, of_q)
  prove both.east(a, b) == p.east(a, b) * of_p + q.east(a, b) * of_q
  prove both.north(a, b) == p.north(a, b) * of_p + q.north(a, b) * of_q
  scaling_keeps_within(p.east(a, b), p.north(a, b), p.steps * reach, of_p)
  scaling_keeps_within(q.east(a, b), q.north(a, b), q.steps * reach, of_q)
  triangle_inequality(
    p.east(a, b) * of_p,
    p.north(a, b) * of_p,
    p.steps * reach * of_p,
    q.east(a, b) * of_q,
    q.north(a, b) * of_q,
    q.steps * reach * of_q,
  )
}

proof fn scaling_keeps_within(x: Int, y: Int, length: Int, factor: Int) {
  require is_no_longer(x, y, length)
  claim is_no_longer(x * factor, y * factor, length * factor.abs())

  mul_monotonic(square(x) + square(y), square(length), square(factor))
}

proof fn triangle_inequality(ax: Int, ay: Int, a: Int, bx: Int, by: Int, b: Int) {
  require a >= 0, b >= 0, is_no_longer(ax, ay, a), is_no_longer(bx, by, b)
  claim is_no_longer(ax + bx, ay + by, a + b)

  cross_is_at_most_lengths(ax, ay, -by, bx)
  mul_monotonic(square(bx) + square(by), square(b), square(ax) + square(ay))
  mul_monotonic(square(ax) + square(ay), square(a), square(b))
  roots_keep_order(ax * bx + ay * by, a * b)
}

proof fn roots_keep_order(a: Int, b: Int) {
  require b >= 0, square(a) <= square(b)
  claim a <= b
}
