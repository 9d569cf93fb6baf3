// Finds the hazards that a leg has to warn of, and those that are only worth a note.
part hazards_proofs

import ./chart
import ./compass { Angle }
import ./geometry { Places, Point, Segment, Side }
import ./plan { Hazard }

// A hazard gets a note if the leg comes this close to its margin.
const nearby_metres = 0.5 * chart.metres_per_mile

// A warning says where its margin begins if it would otherwise be later than the margin plus this.
const late_metres = 100.0

// Where a margin begins is rounded down to a multiple of this.
const watch_step = 50

// A hazard that's off the track is so many metres away, at an angle from the leg's direction.
pub type Placement = on_the_track | off_the_track(metres: Int, from_ahead: Angle)

// How many metres along the leg a hazard is closest, or is first met if it's on the track.
pub data Approach { along: Int, placement: Placement }

// Where a hazard is closest on one beam, in metres.
pub data Beam { side: Side, along: Int, off: Int }

pub data Notice {
  hazard: Size,  // This is an index into the plan's hazards.
  is_warning: Bool,
  approach: Approach,
  beams: List<Beam> = [],  // These are the sides on which it's abeam inside its margin, port first.
  watch_after: Int? = none,  // This is where its margin begins, if that's long before the approach.
}

// Lists the warnings and then the notes. Each are in the order that the leg comes to them, and ties
// keep the plan's order.
pub fn notices(hazards: [Hazard], leg: Segment) -> List<Notice> {
  claim every index, hazard in hazards {
    comes_within(leg, hazard, hazard.margin) == warns_of(result, index)
  }

  claim every notice in result { is_sound_notice(hazards, leg, notice) }

  var found = List<Notice>()
  for index, hazard in hazards {
    invariant every notice in found { notice.hazard < index }

    is_warning = comes_within(leg, hazard, hazard.margin)
    if is_warning or comes_within(leg, hazard, hazard.margin + nearby_metres) {
      closest = approach(leg, hazard)
      found.push(Notice {
        hazard: index,
        is_warning,
        approach: closest,
        beams: if is_warning { beams(leg, hazard) } else { [] },
        watch_after: if is_warning { watch_after(leg, hazard, closest.along) } else { none },
      })
    }
  }

  found.sorted_by(notice => (not notice.is_warning, notice.watch_after else notice.approach.along))
}

pub fn comes_within(leg: Segment, hazard: Hazard, metres: F64) -> Bool {
  hazard.shape.is_within(chart.reach_around(hazard.shape, metres), leg)
}

fn approach(leg: Segment, hazard: Hazard) -> Approach {
  claim if hazard.shape.touches(leg) { result.placement is :on_the_track }

  if chart.first_touch_or_near_miss(leg, hazard.shape) is some(place) {
    return Approach { along: metres_to(leg, place), placement: :on_the_track }
  }

  gap = chart.closest_approach(leg, hazard.shape)
  from_ahead = compass.turn(chart.direction(leg), chart.direction(gap))
  Approach {
    along: metres_to(leg, gap.from),
    placement: :off_the_track(chart.whole_metres(gap), from_ahead),
  }
}

fn beams(leg: Segment, hazard: Hazard) -> List<Beam> {
  claim if not hazard.shape.touches(leg) {
    has_beam_if_abeam(leg, hazard, :port, result)
      and has_beam_if_abeam(leg, hazard, :starboard, result)
  }

  if hazard.shape.touches(leg) { return [] }

  reach = chart.reach_around(hazard.shape, hazard.margin)
  var found = List<Beam>()
  for side in Side.all {
    spot = hazard.shape.closest_abeam(leg, side, reach) else continue
    gap = chart.gap_abeam(leg, side, spot)
    found.push(Beam { side, along: metres_to(leg, gap.from), off: chart.whole_metres(gap) })
  }

  found
}

fn watch_after(leg: Segment, hazard: Hazard, closest_after: Int) -> Int? {
  claim is_in_time(leg, hazard, closest_after, result)

  clear = chart.clear_stretch(leg, hazard.shape, chart.reach_around(hazard.shape, hazard.margin))
  entry = chart.metres_rounded_down(clear).floor_div(watch_step) * watch_step
  if F64(closest_after - entry) > hazard.margin + late_metres { entry } else { none }
}

fn metres_to(leg: Segment, place: Point) -> Int {
  chart.whole_metres(Segment { from: leg.from, to: place })
}
