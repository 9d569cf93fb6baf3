// Plane geometry on a grid of whole numbers. No test of touching rounds, so a line that only grazes
// a corner always counts as touching it.
part geometry_proofs, inside_proofs, margin_proofs, abeam_proofs, triangle_proofs

pub type Coordinate = Int where -400_000_000 <= it <= 400_000_000

// No two points on the grid are further apart than this.
pub const max_reach = 1_200_000_000

claim every a: Point {
  every b: Point { squared_distance(a, b) <= max_reach * max_reach }
}

pub type Reach = Int where 0 <= it <= max_reach

pub data Point { x: Coordinate, y: Coordinate }
pub data Segment { from: Point, to: Point }

// One corner makes a spot, two make a line, and more make an area, which closes by itself.
pub data Shape { corners: List<Point> } where corners.size > 0

pub fn Segment.reversed(self) -> Segment { Segment { from: @to, to: @from } }

// The cross product: positive if the point is left of the line, and negative if it's right of it.
pub fn Segment.side(self, point: Point) -> Int {
  (@to.x - @from.x) * (point.y - @from.y) - (@to.y - @from.y) * (point.x - @from.x)
}

// The dot product: 0 for a point level with the start, and the squared length at the end.
pub fn Segment.progress(self, point: Point) -> Int {
  (@to.x - @from.x) * (point.x - @from.x) + (@to.y - @from.y) * (point.y - @from.y)
}

pub fn squared_distance(a: Point, b: Point) -> Int {
  (b.x - a.x) * (b.x - a.x) + (b.y - a.y) * (b.y - a.y)
}

fn Segment.has_on_one_side(self, other: Segment) -> Bool {
  start = @side(other.from)
  end = @side(other.to)
  (start > 0 and end > 0) or (start < 0 and end < 0)
}

fn Segment.is_left_of_or_below(self, other: Segment) -> Bool {
  max(@from.x, @to.x) < min(other.from.x, other.to.x)
    or max(@from.y, @to.y) < min(other.from.y, other.to.y)
}

pub fn Segment.meets(self, other: Segment) -> Bool {
  not @is_left_of_or_below(other)
    and not other.is_left_of_or_below(self)
    and not @has_on_one_side(other)
    and not other.has_on_one_side(self)
}

pub fn Segment.passes_within(self, reach: Reach, point: Point) -> Bool {
  progress = @progress(point)
  squared_length = squared_distance(@from, @to)
  if progress <= 0 { return squared_distance(@from, point) <= reach * reach }
  if progress >= squared_length { return squared_distance(@to, point) <= reach * reach }

  side = i128(@side(point))
  side * side <= i128(reach * reach) * i128(squared_length)
}

// The square of the distance to a point. Only the answer is rounded, so equal distances stay equal.
pub fn Segment.squared_gap(self, point: Point) -> Int {
  progress = @progress(point)
  squared_length = squared_distance(@from, @to)
  if progress <= 0 { return squared_distance(@from, point) }
  if progress >= squared_length { return squared_distance(@to, point) }

  side = i128(@side(point))
  Int(side * side / squared_length)
}

// The edge from this corner to the next.
pub fn Shape.edge(self, corner: Int) -> Segment {
  require 0 <= corner < @corners.size

  claim result.from == @corners[corner] and result.to == @corners[(corner + 1) % @corners.size]

  next = if corner + 1 == @corners.size { 0 } else { corner + 1 }
  Segment { from: @corners[corner], to: @corners[next] }
}

// Counts how often the outline winds round the point, so that where an outline overlaps itself, the
// overlap is still inside. A point on the outline may go either way.
pub fn Shape.encloses(self, point: Point) -> Bool {
  claim result == (@windings(point, @corners.size) != 0)

  var windings = 0
  for corner in 0..@corners.size {
    edge = @edge(corner)
    if edge.from.y <= point.y < edge.to.y and edge.side(point) > 0 { windings += 1 }
    if edge.to.y <= point.y < edge.from.y and edge.side(point) < 0 { windings -= 1 }
  }

  windings != 0
}

// Whether any part of the line is on the outline or inside it.
pub fn Shape.touches(self, line: Segment) -> Bool {
  claim result
    == (@encloses(line.from) or any corner in 0..@corners.size { line.meets(@edge(corner)) })

  for corner in 0..@corners.size {
    if line.meets(@edge(corner)) { return true }
  }

  @encloses(line.from)
}

// Two segments that don't meet are closest at an end of one of them.
fn Segment.has_end_within(self, reach: Reach, other: Segment) -> Bool {
  @passes_within(reach, other.from)
    or @passes_within(reach, other.to)
    or other.passes_within(reach, @from)
    or other.passes_within(reach, @to)
}

// Whether any part of the line is inside the shape, or no more than `reach` from it.
pub fn Shape.is_within(self, reach: Reach, line: Segment) -> Bool {
  claim result
    == (@touches(line)
      or any corner in 0..@corners.size { line.has_end_within(reach, @edge(corner)) })

  for corner in 0..@corners.size {
    if line.has_end_within(reach, @edge(corner)) { return true }
  }

  @touches(line)
}

// The same test for a single point, in a quarter of the work.
pub fn Shape.is_near(self, reach: Reach, point: Point) -> Bool {
  claim result
    == (@encloses(point)
      or any corner in 0..@corners.size { @edge(corner).passes_within(reach, point) })

  for corner in 0..@corners.size {
    if @edge(corner).passes_within(reach, point) { return true }
  }

  @encloses(point)
}

// Its corners may run either way round, or lie in line.
pub data Triangle { a: Point, b: Point, c: Point }

fn Triangle.sides(self) -> [Segment; 3] {
  [Segment { from: @a, to: @b }, Segment { from: @b, to: @c }, Segment { from: @c, to: @a }]
}

fn Triangle.surrounds(self, point: Point) -> Bool {
  [ab, bc, ca] = @sides()
  (first, second, third) = (ab.side(point), bc.side(point), ca.side(point))
  min(first, min(second, third)) > 0 or max(first, max(second, third)) < 0
}

// Whether any part of the triangle is inside the shape, or no more than `reach` from it. A shape
// that's clear of all three sides is wholly inside or wholly outside.
pub fn Triangle.comes_within(self, reach: Reach, shape: Shape) -> Bool {
  [ab, bc, ca] = @sides()
  shape.is_within(reach, ab)
    or shape.is_within(reach, bc)
    or shape.is_within(reach, ca)
    or shape.corners.any(corner => @surrounds(corner))
}

pub type Side = port | starboard

// How far a place lies off to one side of a line, and how far along it. Like `side` and `progress`,
// both are multiplied by the line's length.
pub data Offset { off: Int, along: Int }

fn Segment.offset(self, side: Side, point: Point) -> Offset {
  off = match side {
    :port => @side(point)
    :starboard => -@side(point)
  }

  Offset { off, along: @progress(point) }
}

// The place between two others that's this far along. It's rounded down, so that it never seems
// further off than it is.
fn between(behind: Offset, ahead: Offset, along: Int) -> Offset {
  require behind.along <= along <= ahead.along, behind.along < ahead.along

  sum = i128(behind.off) * (ahead.along - along) + i128(ahead.off) * (along - behind.along)
  Offset { off: Int(sum.floor_div(ahead.along - behind.along)), along }
}

// The ends of the part of an edge that's square to some place on the line.
fn Segment.ends_abeam(self, side: Side, edge: Segment) -> List<Offset> {
  (a, b) = (@offset(side, edge.from), @offset(side, edge.to))
  (behind, ahead) = if a.along <= b.along { (a, b) } else { (b, a) }
  last = squared_distance(@from, @to)
  if ahead.along < 0 or behind.along > last { return [] }

  [
    if behind.along >= 0 { behind } else { between(behind, ahead, 0) },
    if ahead.along <= last { ahead } else { between(behind, ahead, last) },
  ]
}

fn Segment.is_in_reach(self, reach: Reach, spot: Offset) -> Bool {
  spot.off >= 0 and i128(spot.off) * spot.off <= i128(reach * reach) * squared_distance(@from, @to)
}

// The closest place that's abeam on one side and within reach, and the earliest of equals. The line
// mustn't touch the shape, so that each edge is closest at an end of the part that's abeam.
pub fn Shape.closest_abeam(self, line: Segment, side: Side, reach: Reach) -> Offset? {
  claim every corner in 0..@corners.size {
    line.ends_abeam(side, @edge(corner)) returns _
      and every end in line.ends_abeam(side, @edge(corner)) {
        if line.is_in_reach(reach, end) { result is some(spot) and spot.off <= end.off }
      }
  }

  var spots = List<Offset>()
  for corner in 0..@corners.size {
    invariant every done in 0..corner {
      line.ends_abeam(side, @edge(done)) returns _
        and every end in line.ends_abeam(side, @edge(done)) { spots.has(end) }
    }

    spots += line.ends_abeam(side, @edge(corner))
  }

  spots.filter(spot => line.is_in_reach(reach, spot)).min_by(spot => (spot.off, spot.along))
}

// How far along the line it first meets an edge, measured as `progress` is, and rounded down.
fn Segment.first_meeting(self, edge: Segment) -> Int? {
  claim (result is not none) == @meets(edge)

  if not @meets(edge) { return none }

  (a, b) = (@offset(:port, edge.from), @offset(:port, edge.to))
  if a.off == b.off { return max(min(a.along, b.along), 0) }  // The edge lies along the line.

  Int((i128(a.along) * b.off - i128(b.along) * a.off).floor_div(b.off - a.off))
}

// How far along the line it's first on the outline or inside it, measured as `progress` is.
pub fn Shape.first_touch(self, line: Segment) -> Int? {
  claim (result is not none) == @touches(line)

  if @encloses(line.from) { return 0 }

  var meetings = List<Int>()
  for corner in 0..@corners.size {
    invariant meetings.is_empty() == every done in 0..corner { not line.meets(@edge(done)) }

    if line.first_meeting(@edge(corner)) is some(along) { meetings.push(along) }
  }

  meetings.min()
}
