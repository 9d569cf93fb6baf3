// Proves that `closest_abeam` misses no side. Along an edge, the distance off changes steadily, so
// it's least at an end of the part that's abeam. That end is on the same side as the rest, or the
// edge would cross the line.
part of geometry

// The way from the place on the line to the place on the edge is square to the line, on that side.
pub spec fn Places.are_abeam(self, side: Side, line: Segment, edge: Segment) -> Bool {
  (line.to.x - line.from.x) * @east(line, edge) + (line.to.y - line.from.y) * @north(line, edge)
      == 0
    and @off(side, line, edge) > 0
}

// As in an Offset, but multiplied by `steps`.
spec fn Places.off(self, side: Side, line: Segment, edge: Segment) -> Int {
  to_port =
    (line.to.y - line.from.y) * @east(line, edge) - (line.to.x - line.from.x) * @north(line, edge)
  if side is :port { to_port } else { -to_port }
}

// If any place on an outline is abeam and within reach, one is found on that side, no further off.
pub proof fn no_side_is_missed(
  shape: Shape,
  corner: Int,
  line: Segment,
  side: Side,
  reach: Reach,
  places: Places,
) {
  require 0 <= corner < shape.corners.size, places.steps > 0, places.are_on_both()
  require not shape.touches(line), shape.closest_abeam(line, side, reach) returns _
  require places.are_abeam(side, line, shape.edge(corner))
  require places.are_within(reach, line, shape.edge(corner))
  claim shape.closest_abeam(line, side, reach) is some(spot)
    and spot.off * places.steps <= places.off(side, line, shape.edge(corner))

  edge = shape.edge(corner)
  an_end_is_no_further(line, edge, side, places)
  ends = line.ends_abeam(side, edge)
  end = if ends[0].off <= ends[1].off { ends[0] } else { ends[1] }
  a_nearer_spot_is_in_reach(line, edge, side, reach, places, end)
}

proof fn a_nearer_spot_is_in_reach(
  line: Segment,
  edge: Segment,
  side: Side,
  reach: Reach,
  places: Places,
  spot: Offset,
) {
  require places.steps > 0, places.are_within(reach, line, edge)
  require spot.off >= 0, spot.off * places.steps <= places.off(side, line, edge)
  claim line.is_in_reach(reach, spot)

  (east, north) = (places.east(line, edge), places.north(line, edge))
  squared_length = squared_distance(line.from, line.to)
  off = places.off(side, line, edge)
  cross_is_at_most_lengths(line.to.x - line.from.x, line.to.y - line.from.y, east, north)
  prove square(off) <= (square(east) + square(north)) * squared_length
  mul_monotonic(square(east) + square(north), square(places.steps * reach), squared_length)
  squares_keep_order(spot.off * places.steps, off)
  cancel_square(places.steps, square(spot.off), square(reach) * squared_length)
}

proof fn squares_keep_order(a: Int, b: Int) {
  require 0 <= a <= b
  claim square(a) <= square(b)
}

proof fn an_end_is_no_further(line: Segment, edge: Segment, side: Side, places: Places) {
  require places.steps > 0, places.are_on_both(), places.are_abeam(side, line, edge)
  require not line.meets(edge), line.ends_abeam(side, edge) returns _
  claim line.ends_abeam(side, edge) is [first, second]
    and min(first.off, second.off) >= 0
    and min(first.off, second.off) * places.steps <= places.off(side, line, edge)

  (a, b) = (line.offset(side, edge.from), line.offset(side, edge.to))
  (of_a, of_b) = (places.steps - places.on_b, places.on_b)
  last = squared_distance(line.from, line.to)
  prove a.off * of_a + b.off * of_b == places.off(side, line, edge)
  prove a.along * of_a + b.along * of_b == places.on_a * last
  mul_nonnegative(places.on_a, last)
  an_unmet_edge_keeps_clear(line, edge, side)
  if a.along <= b.along {
    a_cut_edge_has_a_nearer_end(a, of_a, b, of_b, last)
  } else {
    a_cut_edge_has_a_nearer_end(b, of_b, a, of_a, last)
  }
}

// How far off the line through two places is at some distance along, times the distance between.
spec fn off_at(a: Offset, b: Offset, along: Int) -> Int {
  a.off * (b.along - along) + b.off * (along - a.along)
}

spec fn keeps_clear(a: Offset, b: Offset, last: Int) -> Bool {
  are_clear(off_at(a, b, 0), off_at(a, b, last), a.off, b.off)
}

proof fn an_unmet_edge_keeps_clear(line: Segment, edge: Segment, side: Side) {
  require not line.meets(edge), line.from != line.to
  claim keeps_clear(
    line.offset(side, edge.from),
    line.offset(side, edge.to),
    squared_distance(line.from, line.to),
  )

  (a, b) = (line.offset(side, edge.from), line.offset(side, edge.to))
  last = squared_distance(line.from, line.to)
  unmet_segments_are_clear(line, edge)
  if side is :port {
    prove off_at(a, b, 0) == -moment(last, edge.side(line.from))
    prove off_at(a, b, last) == -moment(last, edge.side(line.to))
  } else {
    prove off_at(a, b, 0) == moment(last, edge.side(line.from))
    prove off_at(a, b, last) == moment(last, edge.side(line.to))
  }
}

// The weights give a place that's abeam, between `behind` and `ahead`.
proof fn a_cut_edge_has_a_nearer_end(
  behind: Offset,
  of_behind: Int,
  ahead: Offset,
  of_ahead: Int,
  last: Int,
) {
  spec steps = of_behind + of_ahead
  spec off = behind.off * of_behind + ahead.off * of_ahead
  spec along = behind.along * of_behind + ahead.along * of_ahead

  require of_behind >= 0, of_ahead >= 0, steps > 0, behind.along <= ahead.along
  require off > 0, 0 <= along <= steps * last, keeps_clear(behind, ahead, last)

  claim ahead.along >= 0 and behind.along <= last
  claim min(
    off_of_cut(behind, ahead, behind, max(behind.along, 0)),
    off_of_cut(behind, ahead, ahead, min(ahead.along, last)),
  ) >= 0
  claim min(
    off_of_cut(behind, ahead, behind, max(behind.along, 0)),
    off_of_cut(behind, ahead, ahead, min(ahead.along, last)),
  ) * steps <= off

  span = ahead.along - behind.along
  (start, end) = (max(behind.along, 0), min(ahead.along, last))
  if span > 0 {
    // The place is further off than the start by the edge's slope, times the distance between them.
    prove off_at(behind, ahead, start) * steps + (ahead.off - behind.off) * (along - start * steps)
      == span * off

    // An edge that keeps clear doesn't change sides while it's abeam.
    prove off_at(behind, ahead, start) > 0 and off_at(behind, ahead, end) > 0
    if behind.off <= ahead.off {
      rounding_down_is_no_further(off_at(behind, ahead, start), span, steps, off)
    } else {
      rounding_down_is_no_further(off_at(behind, ahead, end), span, steps, off)
    }
  }
}

// A corner stays as it is, unless the edge is cut somewhere else.
spec fn off_of_cut(behind: Offset, ahead: Offset, corner: Offset, along: Int) -> Int {
  if along == corner.along or ahead.along <= behind.along { return corner.off }
  off_at(behind, ahead, along).floor_div(ahead.along - behind.along)
}

proof fn rounding_down_is_no_further(sum: Int, span: Int, steps: Int, off: Int) {
  require span > 0, steps > 0, sum * steps <= span * off
  claim sum.floor_div(span) * steps <= off
}
