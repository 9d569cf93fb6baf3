// Finds the hazards that a leg has to warn of, and those that are only worth a note.
import ./chart
import ./compass { Angle }
import ./geometry { Places, Segment }
import ./plan { Hazard }

// A hazard gets a note if the leg comes this close to its margin.
const nearby_metres = 0.5 * chart.metres_per_mile

// Where a leg is closest to a hazard, in metres, and how the hazard lies from the bow there.
pub data Approach { along: Int, off: Int, from_bow: Angle }

// `hazard` is an index into the plan's hazards. There's no approach if the leg runs over it.
pub data Notice { hazard: Size, is_warning: Bool, approach: Approach? }

pub fn comes_within(leg: Segment, hazard: Hazard, metres: F64) -> Bool {
  hazard.shape.is_within(chart.reach_around(hazard.shape, metres), leg)
}

// Rule 4, from the boat's side: some place on the leg is in the margin of some place on the
// outline.
pub proof fn entering_a_margin_is_found(leg: Segment, hazard: Hazard, corner: Int, places: Places) {
  spec reach = chart.reach_around(hazard.shape, hazard.margin)

  require hazard.margin >= 0.0, chart.reach_around(hazard.shape, hazard.margin) returns _
  require 0 <= corner < hazard.shape.corners.size, places.steps > 0, places.are_on_both()
  require places.are_within(reach, leg, hazard.shape.edge(corner))

  claim is_found_both_ways(leg, hazard)

  geometry.no_way_into_a_margin_is_missed(hazard.shape, corner, reach, leg, places)
  geometry.either_way_is_the_same(hazard.shape, reach, leg)
}

// A leg may also lie wholly inside a reef, far from its outline.
pub proof fn starting_on_a_reef_is_found(leg: Segment, hazard: Hazard) {
  require hazard.margin >= 0.0, chart.reach_around(hazard.shape, hazard.margin) returns _
  require hazard.shape.encloses(leg.from)
  claim is_found_both_ways(leg, hazard)

  reach = chart.reach_around(hazard.shape, hazard.margin)
  geometry.either_way_is_the_same(hazard.shape, reach, leg)
}

spec fn is_found_both_ways(leg: Segment, hazard: Hazard) -> Bool {
  comes_within(leg, hazard, hazard.margin) and comes_within(leg.reversed(), hazard, hazard.margin)
}

// Lists the warnings and then the notes. Each are in the order that the leg passes them, except
// that hazards on the track come first.
pub fn notices(hazards: [Hazard], leg: Segment) -> List<Notice> {
  claim every index, hazard in hazards {
    comes_within(leg, hazard, hazard.margin) == warns_of(result, index)
  }

  var found = List<Notice>()
  for index, hazard in hazards {
    invariant every notice in found { notice.hazard < index }

    is_warning = comes_within(leg, hazard, hazard.margin)
    if is_warning or comes_within(leg, hazard, hazard.margin + nearby_metres) {
      found.push(Notice { hazard: index, is_warning, approach: approach(leg, hazard) })
    }
  }

  found.sorted_by(notice => (not notice.is_warning, notice.approach?.along else -1))
}

pub spec fn warns_of(found: [Notice], hazard: Int) -> Bool {
  any notice in found { notice.hazard == hazard and notice.is_warning }
}

fn approach(leg: Segment, hazard: Hazard) -> Approach? {
  if hazard.shape.touches(leg) { return none }

  gap = chart.closest_approach(leg, hazard.shape)
  Approach {
    along: chart.whole_metres(Segment { from: leg.from, to: gap.from }),
    off: chart.whole_metres(gap),
    from_bow: compass.turn(chart.direction(leg), chart.direction(gap)),
  }
}
