// Proofs that the tests by cross and dot products miss nothing. They speak of the place that's
// `step` out of `steps` along a segment, which may lie between the grid's points.
part of geometry

// These coordinates are multiplied by `steps`, to keep them whole.
spec fn Segment.x_at(self, step: Int, steps: Int) -> Int { @from.x * (steps - step) + @to.x * step }
spec fn Segment.y_at(self, step: Int, steps: Int) -> Int { @from.y * (steps - step) + @to.y * step }
spec fn square(n: Int) -> Int { n * n }

// Two segments that have a place in common are always found to meet.
pub proof fn no_crossing_is_missed(a: Segment, b: Segment, step_a: Int, step_b: Int, steps: Int) {
  require steps > 0, 0 <= step_a <= steps, 0 <= step_b <= steps
  require a.x_at(step_a, steps) == b.x_at(step_b, steps)
  require a.y_at(step_a, steps) == b.y_at(step_b, steps)
  claim a.meets(b)

  shared_place_splits_the_ends(a, b, step_a, step_b, steps)
  shared_place_splits_the_ends(b, a, step_b, step_a, steps)
}

proof fn shared_place_splits_the_ends(
  a: Segment,
  b: Segment,
  step_a: Int,
  step_b: Int,
  steps: Int,
) {
  require steps > 0, 0 <= step_b <= steps
  require a.x_at(step_a, steps) == b.x_at(step_b, steps)
  require a.y_at(step_a, steps) == b.y_at(step_b, steps)
  claim not a.has_on_one_side(b)

  // The shared place is on neither side of `a`, and its side is a weighted mean of the ends' sides.
  mean_keeps_the_sign(a.side(b.from), a.side(b.to), steps - step_b, step_b)
}

proof fn mean_keeps_the_sign(a: Int, b: Int, weight_a: Int, weight_b: Int) {
  require weight_a >= 0, weight_b >= 0, weight_a + weight_b > 0
  claim if a > 0 and b > 0 { a * weight_a + b * weight_b > 0 }
  claim if a < 0 and b < 0 { a * weight_a + b * weight_b < 0 }
}

spec fn Segment.squared_gap_at(self, step: Int, steps: Int, point: Point) -> Int {
  square(@x_at(step, steps) - point.x * steps) + square(@y_at(step, steps) - point.y * steps)
}

// If any place on a line is within reach of a point, the line is found to pass within reach of it.
pub proof fn no_close_pass_is_missed(
  line: Segment,
  reach: Reach,
  point: Point,
  step: Int,
  steps: Int,
) {
  require steps > 0, 0 <= step <= steps
  require line.squared_gap_at(step, steps, point) <= square(steps) * square(reach)
  claim line.passes_within(reach, point)

  prove line.reversed().squared_gap_at(steps - step, steps, point)
    == line.squared_gap_at(step, steps, point)

  if line.progress(point) <= 0 {
    start_is_closest(line, point, step, steps)
  } else if line.reversed().progress(point) <= 0 {
    start_is_closest(line.reversed(), point, steps - step, steps)
  } else {
    squared_length = squared_distance(line.from, line.to)
    perpendicular_is_shortest(line, point, step, steps)
    mul_monotonic(
      line.squared_gap_at(step, steps, point),
      square(steps) * square(reach),
      squared_length,
    )
    cancel_square(steps, square(line.side(point)), square(reach) * squared_length)
  }
}

proof fn start_is_closest(line: Segment, point: Point, step: Int, steps: Int) {
  require step >= 0, steps > 0, line.progress(point) <= 0
  claim square(steps) * squared_distance(line.from, point)
    <= line.squared_gap_at(step, steps, point)

  // The law of cosines.
  prove line.squared_gap_at(step, steps, point)
    == square(steps) * squared_distance(line.from, point)
      + square(step * (line.to.x - line.from.x))
      + square(step * (line.to.y - line.from.y))
      - 2 * step * steps * line.progress(point)

  square_is_not_negative(step * (line.to.x - line.from.x))  // Neither this square
  square_is_not_negative(step * (line.to.y - line.from.y))  // nor this one takes from the gap,
  mul_nonnegative(step * steps, -line.progress(point))      // and nor does the last term.
}

proof fn perpendicular_is_shortest(line: Segment, point: Point, step: Int, steps: Int) {
  claim square(steps) * square(line.side(point))
    <= line.squared_gap_at(step, steps, point) * squared_distance(line.from, line.to)

  east = point.x * steps - line.x_at(step, steps)
  north = point.y * steps - line.y_at(step, steps)
  prove line.squared_gap_at(step, steps, point) == square(east) + square(north)
  prove (line.to.x - line.from.x) * north - (line.to.y - line.from.y) * east
    == steps * line.side(point)
  cross_is_at_most_lengths(line.to.x - line.from.x, line.to.y - line.from.y, east, north)
  square_of_product(steps, line.side(point))
}

// By Lagrange's identity, the difference is the square of the dot product.
proof fn cross_is_at_most_lengths(ax: Int, ay: Int, bx: Int, by: Int) {
  claim square(ax * by - ay * bx) <= (square(bx) + square(by)) * (square(ax) + square(ay))

  prove (square(bx) + square(by)) * (square(ax) + square(ay))
    == square(ax * by - ay * bx) + square(ax * bx + ay * by)
}

proof fn square_of_product(a: Int, b: Int) { claim square(a * b) == square(a) * square(b) }

proof fn square_is_not_negative(n: Int) { claim square(n) >= 0 }

proof fn cancel_square(factor: Int, a: Int, b: Int) {
  require factor > 0, square(factor) * a <= square(factor) * b
  claim a <= b
}
