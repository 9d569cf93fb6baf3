// What src/hazards.stet claims of its warnings, and the proofs that take those claims to rules 4
// and 7.
part of hazards

// The hazard's margin can be plotted. A spec has to say so before it uses that reach, since the
// prover can't follow the chart's trigonometry far enough to see that it never panics.
pub spec fn has_reach(hazard: Hazard) -> Bool {
  hazard.margin >= 0.0 and chart.reach_around(hazard.shape, hazard.margin) returns _
}

pub spec fn warns_of(found: [Notice], hazard: Int) -> Bool {
  any notice in found { notice.hazard == hazard and notice.is_warning }
}

// The notice is about one of these hazards, and if it's a warning, it keeps rules 7 and 8.
pub spec fn is_sound_notice(hazards: [Hazard], leg: Segment, notice: Notice) -> Bool {
  hazards.get(notice.hazard) is some(hazard)
    and (not notice.is_warning
      or (has_every_beam(leg, hazard, notice)
        and is_in_time(leg, hazard, notice.approach.along, notice.watch_after)))
}

// Rule 7. A hazard that's on the track needs no side.
pub spec fn has_every_beam(leg: Segment, hazard: Hazard, notice: Notice) -> Bool {
  notice.approach.placement is :on_the_track
    or (not hazard.shape.touches(leg)
      and has_beam_if_abeam(leg, hazard, :port, notice.beams)
      and has_beam_if_abeam(leg, hazard, :starboard, notice.beams))
}

spec fn has_beam_if_abeam(leg: Segment, hazard: Hazard, side: Side, found: [Beam]) -> Bool {
  if not has_reach(hazard) { return false }

  reach = chart.reach_around(hazard.shape, hazard.margin)
  hazard.shape.closest_abeam(leg, side, reach) returns _
    and (hazard.shape.closest_abeam(leg, side, reach) is none
      or any beam in found { beam.side == side })
}

// Rule 8. The leg is outside the margin for as long as a warning says that I needn't watch. If it
// doesn't say, that lasts until the margin plus 100 m before its first sentence's distance.
spec fn is_in_time(leg: Segment, hazard: Hazard, first_sentence: Int, watch: Int?) -> Bool {
  if not has_reach(hazard) { return false }

  reach = chart.reach_around(hazard.shape, hazard.margin)
  if not (chart.clear_stretch(leg, hazard.shape, reach) returns _) { return false }

  clear = chart.clear_stretch(leg, hazard.shape, reach)
  if not (chart.metres_rounded_down(clear) returns _) { return false }

  entry = chart.metres_rounded_down(clear).floor_div(50) * 50
  clear.from == leg.from
    and (clear.to == leg.from or not comes_within(clear, hazard, hazard.margin))
    and if watch is some(after) {
      after == entry
    } else {
      F64(first_sentence - entry) <= hazard.margin + 100.0
    }
}

// Rule 4, from the boat's side: some place on the leg is in the margin of some place on the
// outline.
pub proof fn entering_a_margin_is_found(leg: Segment, hazard: Hazard, corner: Int, places: Places) {
  spec reach = chart.reach_around(hazard.shape, hazard.margin)

  require has_reach(hazard)
  require 0 <= corner < hazard.shape.corners.size, places.steps > 0, places.are_on_both()
  require places.are_within(reach, leg, hazard.shape.edge(corner))

  claim is_found_both_ways(leg, hazard)

  geometry.no_way_into_a_margin_is_missed(hazard.shape, corner, reach, leg, places)
  geometry.either_way_is_the_same(hazard.shape, reach, leg)
}

// A leg may also lie wholly inside a reef, far from its outline.
pub proof fn starting_on_a_reef_is_found(leg: Segment, hazard: Hazard) {
  require has_reach(hazard)
  require hazard.shape.encloses(leg.from)
  claim is_found_both_ways(leg, hazard)

  reach = chart.reach_around(hazard.shape, hazard.margin)
  geometry.either_way_is_the_same(hazard.shape, reach, leg)
}

spec fn is_found_both_ways(leg: Segment, hazard: Hazard) -> Bool {
  comes_within(leg, hazard, hazard.margin) and comes_within(leg.reversed(), hazard, hazard.margin)
}

// Rule 7, from the boat's side: some place on the outline is square to some place on the leg, and
// in the margin.
pub proof fn passing_abeam_is_found(
  leg: Segment,
  hazard: Hazard,
  notice: Notice,
  side: Side,
  corner: Int,
  places: Places,
) {
  spec reach = chart.reach_around(hazard.shape, hazard.margin)

  require notice.approach.placement is not :on_the_track, has_every_beam(leg, hazard, notice)
  require 0 <= corner < hazard.shape.corners.size, places.steps > 0, places.are_on_both()
  require places.are_abeam(side, leg, hazard.shape.edge(corner))
  require places.are_within(reach, leg, hazard.shape.edge(corner))

  claim any beam in notice.beams { beam.side == side }

  geometry.no_side_is_missed(hazard.shape, corner, leg, side, reach, places)
}
