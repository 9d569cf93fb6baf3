// Finds the hazards that a leg has to warn of, and those that are only worth a note.
import ./chart
import ./compass { Angle }
import ./geometry { Places, Point, Segment, Side }
import ./plan { Hazard }

// A hazard gets a note if the leg comes this close to its margin.
const nearby_metres = 0.5 * chart.metres_per_mile

// A warning says where its margin begins if it would otherwise be later than the margin plus this.
const late_metres = 100.0

// Where a margin begins is rounded down to a multiple of this.
const watch_step = 50

// Where a leg is closest to a hazard, in metres, and how the hazard lies from the bow there. One
// that's on the track is 0 m off and dead ahead, where the leg first meets it.
pub data Approach { along: Int, off: Int, from_bow: Angle }

// Where a hazard is closest on one beam, in metres.
pub data Beam { side: Side, along: Int, off: Int }

pub data Notice {
  hazard: Size,  // This is an index into the plan's hazards.
  is_warning: Bool,
  approach: Approach,
  beams: List<Beam> = [],  // These are the sides on which it's abeam inside its margin, port first.
  watch_after: Int? = none,  // This is where its margin begins, if that's long before the approach.
}

pub fn comes_within(leg: Segment, hazard: Hazard, metres: F64) -> Bool {
  hazard.shape.is_within(chart.reach_around(hazard.shape, metres), leg)
}

// Rule 4, from the boat's side: some place on the leg is in the margin of some place on the
// outline.
pub proof fn entering_a_margin_is_found(leg: Segment, hazard: Hazard, corner: Int, places: Places) {
  spec reach = chart.reach_around(hazard.shape, hazard.margin)

  require hazard.margin >= 0.0, chart.reach_around(hazard.shape, hazard.margin) returns _
  require 0 <= corner < hazard.shape.corners.size, places.steps > 0, places.are_on_both()
  require places.are_within(reach, leg, hazard.shape.edge(corner))

  claim is_found_both_ways(leg, hazard)

  geometry.no_way_into_a_margin_is_missed(hazard.shape, corner, reach, leg, places)
  geometry.either_way_is_the_same(hazard.shape, reach, leg)
}

// A leg may also lie wholly inside a reef, far from its outline.
pub proof fn starting_on_a_reef_is_found(leg: Segment, hazard: Hazard) {
  require hazard.margin >= 0.0, chart.reach_around(hazard.shape, hazard.margin) returns _
  require hazard.shape.encloses(leg.from)
  claim is_found_both_ways(leg, hazard)

  reach = chart.reach_around(hazard.shape, hazard.margin)
  geometry.either_way_is_the_same(hazard.shape, reach, leg)
}

spec fn is_found_both_ways(leg: Segment, hazard: Hazard) -> Bool {
  comes_within(leg, hazard, hazard.margin) and comes_within(leg.reversed(), hazard, hazard.margin)
}

// Rule 7, from the boat's side: some place on the outline is square to some place on the leg, and
// in the margin.
pub proof fn passing_abeam_is_found(
  leg: Segment,
  hazard: Hazard,
  notice: Notice,
  side: Side,
  corner: Int,
  places: Places,
) {
  spec reach = chart.reach_around(hazard.shape, hazard.margin)

  require notice.approach.off != 0, has_every_beam(leg, hazard, notice)
  require 0 <= corner < hazard.shape.corners.size, places.steps > 0, places.are_on_both()
  require places.are_abeam(side, leg, hazard.shape.edge(corner))
  require places.are_within(reach, leg, hazard.shape.edge(corner))

  claim any beam in notice.beams { beam.side == side }

  geometry.no_side_is_missed(hazard.shape, corner, leg, side, reach, places)
}

// A hazard that's on the track needs no side.
pub spec fn has_every_beam(leg: Segment, hazard: Hazard, notice: Notice) -> Bool {
  notice.approach.off == 0
    or (not hazard.shape.touches(leg)
      and has_beam_if_abeam(leg, hazard, :port, notice.beams)
      and has_beam_if_abeam(leg, hazard, :starboard, notice.beams))
}

spec fn has_beam_if_abeam(leg: Segment, hazard: Hazard, side: Side, found: [Beam]) -> Bool {
  if not (hazard.margin >= 0.0 and chart.reach_around(hazard.shape, hazard.margin) returns _) {
    return false
  }

  reach = chart.reach_around(hazard.shape, hazard.margin)
  hazard.shape.closest_abeam(leg, side, reach) returns _
    and (hazard.shape.closest_abeam(leg, side, reach) is none
      or any beam in found { beam.side == side })
}

// Rule 8. The leg is outside the margin for as long as a warning says that I needn't watch. If it
// doesn't say, that lasts until the margin plus 100 m before its first sentence's distance.
spec fn is_in_time(leg: Segment, hazard: Hazard, first_sentence: Int, watch: Int?) -> Bool {
  if not (hazard.margin >= 0.0 and chart.reach_around(hazard.shape, hazard.margin) returns _) {
    return false
  }

  reach = chart.reach_around(hazard.shape, hazard.margin)
  if not (chart.clear_stretch(leg, hazard.shape, reach) returns _) { return false }

  clear = chart.clear_stretch(leg, hazard.shape, reach)
  if not (chart.metres_rounded_down(clear) returns _) { return false }

  entry = chart.metres_rounded_down(clear).floor_div(50) * 50
  clear.from == leg.from
    and (clear.to == leg.from or not comes_within(clear, hazard, hazard.margin))
    and if watch is some(after) {
      after == entry
    } else {
      F64(first_sentence - entry) <= hazard.margin + 100.0
    }
}

// Lists the warnings and then the notes. Each are in the order that the leg comes to them, and ties
// keep the plan's order.
pub fn notices(hazards: [Hazard], leg: Segment) -> List<Notice> {
  claim every index, hazard in hazards {
    comes_within(leg, hazard, hazard.margin) == warns_of(result, index)
  }

  claim every notice in result { gives_every_side(hazards, leg, notice) }
  claim every notice in result { comes_in_time(hazards, leg, notice) }

  var found = List<Notice>()
  for index, hazard in hazards {
    invariant every notice in found { notice.hazard < index }

    is_warning = comes_within(leg, hazard, hazard.margin)
    if is_warning or comes_within(leg, hazard, hazard.margin + nearby_metres) {
      closest = approach(leg, hazard)
      found.push(Notice {
        hazard: index,
        is_warning,
        approach: closest,
        beams: if is_warning { beams(leg, hazard) } else { [] },
        watch_after: if is_warning { watch_after(leg, hazard, closest.along) } else { none },
      })
    }
  }

  found.sorted_by(notice => (not notice.is_warning, notice.watch_after else notice.approach.along))
}

pub spec fn warns_of(found: [Notice], hazard: Int) -> Bool {
  any notice in found { notice.hazard == hazard and notice.is_warning }
}

pub spec fn gives_every_side(hazards: [Hazard], leg: Segment, notice: Notice) -> Bool {
  hazards.get(notice.hazard) is some(hazard)
    and (not notice.is_warning or has_every_beam(leg, hazard, notice))
}

pub spec fn comes_in_time(hazards: [Hazard], leg: Segment, notice: Notice) -> Bool {
  hazards.get(notice.hazard) is some(hazard)
    and (not notice.is_warning
      or is_in_time(leg, hazard, notice.approach.along, notice.watch_after))
}

fn approach(leg: Segment, hazard: Hazard) -> Approach {
  claim if hazard.shape.touches(leg) { result.off == 0 }

  if chart.first_meeting(leg, hazard.shape) is some(place) {
    return Approach { along: metres_to(leg, place), off: 0, from_bow: 0 }
  }

  gap = chart.closest_approach(leg, hazard.shape)
  Approach {
    along: metres_to(leg, gap.from),
    off: chart.whole_metres(gap),
    from_bow: compass.turn(chart.direction(leg), chart.direction(gap)),
  }
}

fn beams(leg: Segment, hazard: Hazard) -> List<Beam> {
  claim if not hazard.shape.touches(leg) {
    has_beam_if_abeam(leg, hazard, :port, result)
      and has_beam_if_abeam(leg, hazard, :starboard, result)
  }

  if hazard.shape.touches(leg) { return [] }

  reach = chart.reach_around(hazard.shape, hazard.margin)
  var found = List<Beam>()
  for side in Side.all {
    spot = hazard.shape.closest_abeam(leg, side, reach) else continue
    gap = chart.way_abeam(leg, side, spot)
    found.push(Beam { side, along: metres_to(leg, gap.from), off: chart.whole_metres(gap) })
  }

  found
}

fn watch_after(leg: Segment, hazard: Hazard, closest_after: Int) -> Int? {
  claim is_in_time(leg, hazard, closest_after, result)

  clear = chart.clear_stretch(leg, hazard.shape, chart.reach_around(hazard.shape, hazard.margin))
  entry = chart.metres_rounded_down(clear).floor_div(watch_step) * watch_step
  if F64(closest_after - entry) > hazard.margin + late_metres { entry } else { none }
}

fn metres_to(leg: Segment, place: Point) -> Int {
  chart.whole_metres(Segment { from: leg.from, to: place })
}
