// Finds the hazards that a leg has to warn of, and those that are only worth a note.
import ./chart
import ./compass { Angle }
import ./geometry { Segment }
import ./plan { Hazard }

// A hazard gets a note if the leg comes this close to its margin.
const nearby_metres = 0.5 * chart.metres_per_mile

// Where a leg is closest to a hazard, in metres, and how the hazard lies from the bow there.
pub data Approach { along: Int, off: Int, from_bow: Angle }

// `hazard` is an index into the plan's hazards. There's no approach if the leg runs over it.
pub data Notice { hazard: Size, is_warning: Bool, approach: Approach? }

pub fn comes_within(leg: Segment, hazard: Hazard, metres: F64) -> Bool {
  hazard.shape.is_within(chart.reach_around(hazard.shape, metres), leg)
}

// Lists the warnings and then the notes. Each are in the order that the leg passes them, except
// that hazards on the track come first.
pub fn notices(hazards: [Hazard], leg: Segment) -> List<Notice> {
  claim every index, hazard in hazards {
    comes_within(leg, hazard, hazard.margin) == warns_of(result, index)
  }

  var found = List<Notice>()
  for index, hazard in hazards {
    invariant every notice in found { notice.hazard < index }

    is_warning = comes_within(leg, hazard, hazard.margin)
    if is_warning or comes_within(leg, hazard, hazard.margin + nearby_metres) {
      found.push(Notice { hazard: index, is_warning, approach: approach(leg, hazard) })
    }
  }

  found.sorted_by(notice => (not notice.is_warning, notice.approach?.along else -1))
}

pub spec fn warns_of(found: [Notice], hazard: Int) -> Bool {
  any notice in found { notice.hazard == hazard and notice.is_warning }
}

fn approach(leg: Segment, hazard: Hazard) -> Approach? {
  if hazard.shape.touches(leg) { return none }

  gap = chart.closest_approach(leg, hazard.shape)
  Approach {
    along: chart.whole_metres(Segment { from: leg.from, to: gap.from }),
    off: chart.whole_metres(gap),
    from_bow: compass.turn(chart.direction(leg), chart.direction(gap)),
  }
}
