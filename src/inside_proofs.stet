// Proves that `encloses` means what a sailor would: the open sea is outside, and you can only get
// from outside to inside, or back, by crossing the shore.
part of geometry

// What one edge adds to the count of windings round a point.
spec fn Segment.winding(self, point: Point) -> Int {
  winding_at(point.y, @from.y, @to.y, @side(point))
}

spec fn winding_at(y: Int, from_y: Int, to_y: Int, side: Int) -> Int {
  Int(from_y <= y < to_y and side > 0) - Int(to_y <= y < from_y and side < 0)
}

spec fn Shape.windings(self, point: Point, edges: Int) -> Int {
  require 0 <= edges <= @corners.size

  if edges == 0 {
    0
  } else {
    @windings(point, edges - 1) + @edge(edges - 1).winding(point)
  }
}

// 1 if the line passes clean through the edge from its right to its left, and -1 the other way.
spec fn Segment.crossing(self, edge: Segment) -> Int {
  crossing_of(edge.side(@from), edge.side(@to), @side(edge.from), @side(edge.to))
}

spec fn crossing_of(start: Int, end: Int, first: Int, second: Int) -> Int {
  Int(start < 0 < end and second < 0 < first) - Int(end < 0 < start and first < 0 < second)
}

spec fn Shape.crossings(self, line: Segment, edges: Int) -> Int {
  require 0 <= edges <= @corners.size

  if edges == 0 {
    0
  } else {
    @crossings(line, edges - 1) + line.crossing(@edge(edges - 1))
  }
}

// Wherever the line meets the outline, it passes clean through an edge.
spec fn Shape.is_not_grazed_by(self, line: Segment) -> Bool {
  every corner in 0..@corners.size {
    if line.meets(@edge(corner)) { line.crossing(@edge(corner)) != 0 }
  }
}

// Sail in from anywhere north of the outline. You're inside unless you've crossed it as often from
// left to right as from right to left.
pub proof fn inside_is_across_the_shore(shape: Shape, line: Segment) {
  require every corner in shape.corners { corner.y < line.from.y }
  require shape.is_not_grazed_by(line)
  claim shape.encloses(line.to) == (shape.crossings(line, shape.corners.size) != 0)

  nothing_winds_round_open_sea(shape, line.from, shape.corners.size)
  crossings_change_the_windings(shape, line, shape.corners.size)
}

// So `touches` is right to ask about only one end of a line that stays off the outline.
pub proof fn only_the_shore_leads_inside(shape: Shape, line: Segment) {
  require every corner in 0..shape.corners.size { not line.meets(shape.edge(corner)) }
  claim shape.encloses(line.from) == shape.encloses(line.to)

  nothing_is_crossed_unmet(shape, line, shape.corners.size)
  crossings_change_the_windings(shape, line, shape.corners.size)
}

// A leg gets the same warnings whichever way it's sailed.
pub proof fn either_way_is_the_same(shape: Shape, reach: Reach, line: Segment) {
  claim shape.touches(line) == shape.touches(line.reversed())
  claim shape.is_within(reach, line) == shape.is_within(reach, line.reversed())

  if every corner in 0..shape.corners.size { not line.meets(shape.edge(corner)) } {
    only_the_shore_leads_inside(shape, line)
  }
}

proof fn nothing_winds_round_open_sea(shape: Shape, point: Point, edges: Int) {
  require 0 <= edges <= shape.corners.size, every corner in shape.corners { corner.y < point.y }
  claim shape.windings(point, edges) == 0

  if edges > 0 { nothing_winds_round_open_sea(shape, point, edges - 1) }
}

proof fn nothing_is_crossed_unmet(shape: Shape, line: Segment, edges: Int) {
  require 0 <= edges <= shape.corners.size
  require every corner in 0..shape.corners.size { not line.meets(shape.edge(corner)) }
  claim shape.crossings(line, edges) == 0

  if edges > 0 { nothing_is_crossed_unmet(shape, line, edges - 1) }
}

// Windings are counted along a ray that runs east. As its start moves along the line, the ray
// sweeps over some corners. This is 1 for one that's swept northward, and -1 for southward.
spec fn Segment.sweep(self, corner: Point) -> Int {
  sweep_at(corner.y, @from.y, @to.y, @side(corner))
}

spec fn sweep_at(y: Int, from_y: Int, to_y: Int, side: Int) -> Int {
  Int(from_y < y <= to_y and side < 0) - Int(to_y < y <= from_y and side > 0)
}

// Each corner ends one edge and starts the next, so round a whole outline the sweeps cancel.
proof fn crossings_change_the_windings(shape: Shape, line: Segment, edges: Int) {
  require 1 <= edges <= shape.corners.size, shape.is_not_grazed_by(line)
  claim shape.windings(line.to, edges) - shape.windings(line.from, edges)
    == shape.crossings(line, edges)
      + line.sweep(shape.corners[0])
      - line.sweep(shape.edge(edges - 1).to)

  if edges > 1 { crossings_change_the_windings(shape, line, edges - 1) }
  a_crossing_changes_the_winding(line, shape.edge(edges - 1))
}

proof fn a_crossing_changes_the_winding(line: Segment, edge: Segment) {
  require not line.meets(edge) or line.crossing(edge) != 0
  claim edge.winding(line.to) - edge.winding(line.from)
    == line.crossing(edge) + line.sweep(edge.from) - line.sweep(edge.to)

  if not line.meets(edge) { unmet_segments_are_clear(line, edge) }
  heights_and_sides_agree(
    End { y: line.from.y, side: edge.side(line.from) },
    End { y: line.to.y, side: edge.side(line.to) },
    End { y: edge.from.y, side: line.side(edge.from) },
    End { y: edge.to.y, side: line.side(edge.to) },
  )
}

// From the sides of two segments' ends: one is all to one side of the other, or they're in line.
spec fn are_clear(start: Int, end: Int, first: Int, second: Int) -> Bool {
  min(start, end) > 0
    or max(start, end) < 0
    or min(first, second) > 0
    or max(first, second) < 0
    or (start == 0 and end == 0 and first == 0 and second == 0)
}

proof fn unmet_segments_are_clear(line: Segment, edge: Segment) {
  require not line.meets(edge)
  claim are_clear(
    edge.side(line.from),
    edge.side(line.to),
    line.side(edge.from),
    line.side(edge.to),
  )

  place = meeting(line, edge)
  meeting_has_no_gap(line, edge)  // If they weren't clear, that place would be on both.
  if place.are_on_both() {
    no_crossing_is_missed(line, edge, place.on_a, place.on_b, place.steps)
  }
}

// An end of one segment: its height, and its side of the other segment.
spec data End { y: Int, side: Int }

spec fn moment(weight: Int, arm: Int) -> Int {
  opaque

  claim (result > 0) == ((weight > 0 and arm > 0) or (weight < 0 and arm < 0))
  claim (result == 0) == (weight == 0 or arm == 0)

  weight * arm
}

// If each end is weighted by the side of its segment's other end, the segments from p to q and from
// a to b balance about any height.
spec fn balance(p: End, q: End, a: End, b: End, height: Int) -> Bool {
  moment(q.side, p.y - height) - moment(p.side, q.y - height)
    == moment(a.side, b.y - height) - moment(b.side, a.y - height)
}

// The signs of the moments rule out each order of heights in which the claim would fail.
proof fn heights_and_sides_agree(p: End, q: End, a: End, b: End) {
  require balance(p, q, a, b, p.y), balance(p, q, a, b, q.y)
  require balance(p, q, a, b, a.y), balance(p, q, a, b, b.y)
  require if p.y == q.y and q.y == a.y and a.y == b.y { p.side == 0 }
  require are_clear(p.side, q.side, a.side, b.side)
    or crossing_of(p.side, q.side, a.side, b.side) != 0
  claim winding_at(q.y, a.y, b.y, q.side) - winding_at(p.y, a.y, b.y, p.side)
    == crossing_of(p.side, q.side, a.side, b.side)
      + sweep_at(a.y, p.y, q.y, a.side)
      - sweep_at(b.y, p.y, q.y, b.side)
}
